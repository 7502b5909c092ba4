import test_tabs { css }
import server/scenarios { TestClient, anonymous, becomes_true }
import ../share/samples { herders }
import ./helpers {
  add_village, count_again, delete_form, joined, officer, plan_help, record, seen_listing,
  set_aside, set_place,
}
import ./main { play }

with scenarios

test "a field worker adds a village, and is told if it's already listed" with test_tabs {
  play(() => {
    tab = joined("ann").open_tab("/")
    for name in ["Sabon Gari", " sabon  GARI"] {
      tab.visit("/")
      tab.click("Add a village")
      tab.type("Village name", name)
      tab.click("Add village")
    }

    expect tab.has_text(css("dialog"), "Sabon Gari is already listed.")
    tab.type("District (optional)", "Dakoro")
    tab.click("Add village")
    expect tab.has_text(css("hgroup"), "Dakoro") and tab.is_visible("Record a group")
  })
}

test "a visitor can't see or add a village" {
  play(() => {
    expect anonymous().send(Server.villages.list()) fails e and e.kind is :signed_out
    expect anonymous().send(Server.villages.add(Place { name: "Sabon" })) fails e
      and e.kind is :signed_out
  })
}

test "an officer renames a village, which keeps its plan, and then removes it" with test_tabs {
  play(() => {
    olga = officer()
    (tudu, _) = (add_village(olga, "Tuud"), add_village(olga, "Sabon"))
    plan_help(olga, tudu, [:june])
    tab = olga.open_tab("/villages/{tudu}")
    tab.click("Edit village")
    tab.type("Village name", "sabon")
    tab.click("Save")
    expect tab.has_text(css("dialog"), "Sabon is already listed.")
    tab.type("Village name", "Tudu")
    tab.click("Save")
    expect tab.texts(css("h1")) == ["Tudu"] and tab.count(css(".band .planned")) == 1

    tab.click("Edit village")
    tab.click("Remove")
    tab.click("Remove village")
    expect tab.address() == "/" and olga.send(Server.villages.list()).size == 1
  })
}

test "a field worker can't edit or remove a village, and nobody can remove one that has forms"
    with test_tabs {
  play(() => {
    (ann, olga, place) = (joined("ann"), officer(), Place { name: "Tudu" })
    id = add_village(ann, "Tudu")
    removing = Server.villages.remove(seen_listing(olga, id))
    expect not ann.open_tab("/villages/{id}").is_visible("Edit village")
    expect ann.send(Server.villages.update(id, Edit.of(place, place))) fails e
      and e.kind is :forbidden
    expect ann.send(removing) fails e and e.kind is :forbidden

    _ = record(ann, id, "Herders", herders)
    expect olga.send(removing) fails e and e.message == "Tudu has forms, so it can't be removed."
    office = olga.open_tab("/villages/{id}")
    office.click("Edit village")
    expect not office.is_visible("Remove")
    plan_help(olga, id, [:june])
    expect olga.send(removing) fails e and e.code == "changed_elsewhere"
  })
}

test "a village whose only form is set aside can't be removed until that's deleted" with test_tabs {
  play(() => {
    (ann, olga) = (joined("ann"), officer())
    id = add_village(ann, "Tudu")
    form_id = record(ann, id, "Herders", herders)
    set_aside(olga, form_id, "Last year's")
    removing = Server.villages.remove(seen_listing(olga, id))
    expect olga.send(removing) fails e and e.message == "Tudu has forms, so it can't be removed."
    office = olga.open_tab("/villages/{id}")
    office.click("Edit village")
    expect office.is_visible("Save") and not office.is_visible("Remove")

    count_again(olga, form_id)
    delete_form(ann, form_id)
    expect becomes_true(15s, () => office.is_visible("Remove"))
    olga.send(removing)
  })
}

test "a village that has changed isn't overwritten or removed from a screen that's behind" {
  play(() => {
    (olga, omar, as_it_was) = (officer(), officer("omar"), Place { name: "Tuud" })
    id = add_village(olga, "Tuud")
    removing = Server.villages.remove(seen_listing(omar, id))
    changed = each(Place { name: "Tudu" }, Place { name: "Tuud", district: "Dakoro" })
    expect olga.send(Server.villages.update(id, Edit.of(as_it_was, changed))) == changed

    late_edit = Edit.of(as_it_was, Place { name: "Toudou" })
    expect omar.send(Server.villages.update(id, late_edit)) fails e
      and e.code == "changed_elsewhere"
    expect omar.send(removing) fails e and e.code == "changed_elsewhere"
    expect omar.send(Server.villages.one(id)).place == changed
  })
}

test "an officer is told that a village was edited meanwhile, and can then keep their own edit"
    with test_tabs {
  play(() => {
    (olga, omar) = (officer(), officer("omar"))
    id = add_village(olga, "Tuud")
    tab = omar.open_tab("/villages/{id}")
    tab.click("Edit village")
    tab.type("Village name", "Toudou")
    set_place(olga, id, "Tudu", "")
    tab.click("Save")
    expect tab.has_text(css("dialog"), "while you were editing")
    expect olga.send(Server.villages.one(id)).place.name == "Tudu"

    tab.click("Keep mine")
    tab.click("Save")
    expect olga.send(Server.villages.one(id)).place.name == "Toudou"
  })
}
