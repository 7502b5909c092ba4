// People read, correct and delete a form.
import calls { Edit }
import test_tabs { css }
import server/scenarios { TestClient, wait }
import ./forms { Entry }
import ./helpers { add_herders, delete_on_screen, joined, officer, plan_help }
import ./main { play }
import ./roles { Role }

with scenarios, test_tabs

test "the author corrects a form, and then deletes it" {
  play(() => {
    ann = joined("ann")
    tab = ann.open_tab("/forms/{add_herders(ann)}")
    expect tab.is_visible("Met on Feb 20, 2027 · 12 people · Recorded by ann")
    tab.click("Edit")
    tab.type("March", "0")
    tab.type("June", "6")
    tab.click("Save form")
    expect tab.is_visible("Hardest: Apr–Jun") and tab.is_visible("The well is dry.")

    delete_on_screen(tab)
    expect tab.is_visible("No group is counted here yet.")
  })
}

test "others can read a form but not edit it, and only officers see its notes" {
  play(() => {
    id = add_herders(joined("ann"))
    role = each(Role.field_worker, Role.officer)
    tab = joined("bo", role).open_tab("/forms/{id}")
    expect tab.is_visible("Hardest: Mar–May")
    expect not tab.is_visible("Edit") and not tab.is_visible("Delete")
    expect tab.is_visible("The well is dry.") == (role is :officer)
    tab.visit("/forms/{id}/edit")
    expect tab.is_visible("Only the person who recorded a form can change it.")
  })
}

test "a form shows what its village's plan covers" {
  play(() => {
    ann = joined("ann")
    id = add_herders(ann)
    plan_help(officer(), ann.send(Server.forms.one(id)).village_id, [:may, :june])
    expect ann.open_tab("/forms/{id}").texts(css("article .share"))
      == ["35% 7 of 20 Partly reached"]
  })
}

test "Cancel drops a correction" {
  play(() => {
    ann = joined("ann")
    tab = ann.open_tab("/forms/{add_herders(ann)}/edit")
    tab.type("March", "0")
    tab.click("Cancel")
    tab.click("Edit")
    expect tab.value("March") == "4"
  })
}
