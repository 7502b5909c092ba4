// People read, correct and delete a form.
import calls { Edit }
import test_tabs { css }
import server/scenarios { TestClient, wait }
import ../share/samples { farmers, herders }
import ./forms { Entry }
import ./helpers {
  add_village, count_again, delete_on_screen, entry, joined, officer, plan_help, recount, seen_form,
  set_aside,
}
import ./main { play }
import ./roles { Role }

with scenarios, test_tabs

fn add_herders(worker: TestClient) -> Text {
  noted = entry("Herders", herders, notes: "The well is dry.")
  worker.send(Server.forms.add(add_village(worker, "Tudu"), noted))
}

test "the author corrects a form, and then deletes it" {
  play(() => {
    ann = joined("ann")
    tab = ann.open_tab("/forms/{add_herders(ann)}")
    expect tab.is_visible("Met on Feb 20, 2027 · 12 people · Recorded by ann")
    tab.click("Edit")
    tab.type("March", "0")
    tab.type("June", "6")
    tab.click("Save form")
    expect tab.is_visible("Hardest: Apr–Jun") and tab.is_visible("The well is dry.")

    delete_on_screen(tab)
    expect tab.is_visible("No group is counted here yet.")
  })
}

test "others can read a form but not edit it, and only officers see its notes" {
  play(() => {
    id = add_herders(joined("ann"))
    role = each(Role.field_worker, Role.officer)
    tab = joined("bo", role).open_tab("/forms/{id}")
    expect tab.is_visible("Hardest: Mar–May")
    expect not tab.is_visible("Edit") and not tab.is_visible("Delete")
    expect tab.is_visible("The well is dry.") == (role is :officer)
    tab.visit("/forms/{id}/edit")
    expect tab.is_visible("Only the person who recorded a form can change it.")
  })
}

test "a form shows what its village's plan covers" {
  play(() => {
    ann = joined("ann")
    id = add_herders(ann)
    plan_help(officer(), ann.send(Server.forms.one(id)).village_id, [:may, :june])
    expect ann.open_tab("/forms/{id}").texts(css("article .share"))
      == ["35% 7 of 20 Partly reached"]
  })
}

test "Cancel drops a correction" {
  play(() => {
    ann = joined("ann")
    tab = ann.open_tab("/forms/{add_herders(ann)}/edit")
    tab.type("March", "0")
    tab.click("Cancel")
    tab.click("Edit")
    expect tab.value("March") == "4"
  })
}

test "a correction doesn't silently replace one from another device" {
  play(() => {
    ann = joined("ann")
    id = ann.send(Server.forms.add(add_village(ann, "Tudu"), entry("Herders", herders)))
    tab = ann.open_tab("/forms/{id}/edit")
    tab.type("March", "0")
    tab.type("June", "6")
    recount(ann, id, farmers)
    wait(15s)
    tab.click("Save form")
    expect tab.has_text(css("main form"), "while you were editing")
    expect ann.send(Server.forms.to_edit(id)).answers.beans == farmers

    tab.click("Keep mine")
    tab.click("Save form")
    expect ann.send(Server.forms.to_edit(id)).answers.beans == [0, 1, 0, 6, 5, 6, 0, 0, 0, 0, 1, 1]
  })
}

test "a form that has just been counted again isn't deleted by someone who saw it set aside" {
  play(() => {
    (ann, olga) = (joined("ann"), officer())
    id = add_herders(ann)
    set_aside(olga, id, "Asked last year")
    while_set_aside = seen_form(ann, id)
    count_again(olga, id)
    expect ann.send(Server.forms.delete(id, while_set_aside)) fails e
      and e.code == "changed_elsewhere"
    expect olga.send(Server.forms.list(false)).size == 1
  })
}

test "a form that's corrected while its author is asked to confirm stops the delete once" {
  play(() => {
    ann = joined("ann")
    id = add_herders(ann)
    tab = ann.open_tab("/forms/{id}")
    tab.click("Delete")
    recount(ann, id, farmers)
    wait(each(0s, 15s))  // Her screen may or may not have caught up.
    tab.click("Delete form")
    expect tab.has_text(css("body"), "has changed since")
    expect ann.send(Server.forms.list(false)).size == 1

    delete_on_screen(tab)
    expect ann.send(Server.forms.list(false)).is_empty()
  })
}

test "a form that's set aside while its author is asked to confirm stays, and she's told why" {
  play(() => {
    (ann, olga) = (joined("ann"), officer())
    id = add_herders(ann)
    tab = ann.open_tab("/forms/{id}")
    tab.click("Delete")
    set_aside(olga, id, "Made up")
    if each(false, true) {
      wait(15s)  // Her screen catches up, and drops the question.
    } else {
      tab.click("Delete form")
    }

    expect not tab.is_visible("Delete form")
    expect tab.has_text(css("body"), "A form that's set aside can't be deleted")
    expect olga.send(Server.forms.one(id)).form.set_aside?.reason == "Made up"
  })
}

test "a form isn't set aside by an officer who hasn't read its latest notes" {
  play(() => {
    (ann, olga) = (joined("ann"), officer())
    id = add_herders(ann)
    tab = olga.open_tab("/forms/{id}")
    tab.click("Set aside")
    tab.type("Reason", "It doesn't say who spoke")
    was = ann.send(Server.forms.to_edit(id))
    _ = ann.send(Server.forms.update(id, Edit.of(was, Entry { ..was, notes: "They all spoke." })))
    wait(each(0s, 15s))
    tab.click("Set form aside")
    expect tab.has_text(css("body"), "has changed since")
    expect olga.send(Server.forms.one(id)).form.set_aside is none

    tab.click("Set form aside")
    expect olga.send(Server.forms.one(id)).form.set_aside is not none
  })
}
