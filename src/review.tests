import test_tabs { css }
import server/scenarios
import ../share/samples { farmers, herders }
import ./forms
import ./helpers {
  add_sabon, add_village, count_again, delete_form, delete_on_screen, entry, joined, officer,
  plan_help, record, recount, seen_form, set_aside, set_aside_on_screen,
}
import ./main { play }

with scenarios

const why_it_stays =
  "A form that's set aside can't be deleted until an officer or an admin counts it again."

test "a form that's set aside leaves the findings, in plain sight, until it counts again"
    with test_tabs {
  play(() => {
    olga = officer()
    sabon = add_sabon(joined("ann"))
    plan_help(olga, sabon, [:june, :july, :august])
    tab = olga.open_tab("/villages/{sabon}")
    tab.click("Women traders")
    set_aside_on_screen(tab, "Only men spoke")
    expect tab.is_visible("This form isn't counted. Set aside by olga: Only men spoke")

    tab.click("Sabon Gari")
    expect tab.texts(css("article h3")) == ["Herders", "Farmers"] and tab.is_visible("43%")
    expect tab.texts(css(".set-aside li")) == ["Women traders Set aside by olga: Only men spoke"]
    tab.click("Move the start to April")
    expect tab.is_visible("Keep the start in April.")

    tab.click("Women traders")
    tab.click("Count it again")
    tab.click("Sabon Gari")
    expect tab.count(css("article")) == 3 and tab.count(css(".set-aside")) == 0
  })
}

test "a form that's set aside shows its beans on its own screen, but no coverage" with test_tabs {
  play(() => {
    (ann, olga) = (joined("ann"), officer())
    tudu = add_village(ann, "Tudu")
    id = record(ann, tudu, "Herders", herders)
    plan_help(olga, tudu, [:may, :june])
    tab = olga.open_tab("/forms/{id}")
    set_aside_on_screen(tab, "Only men spoke")
    expect tab.count(css(".bean")) == 20 and tab.count(css(".share")) == 0

    tab.click("Count it again")
    expect tab.texts(css("article .share")) == ["35% 7 of 20 Partly reached"]
  })
}

test "a field worker can't decide whether a form counts, even their own" with test_tabs {
  play(() => {
    (ann, olga) = (joined("ann"), officer())
    id = record(ann, add_village(ann, "Tudu"), "Herders", herders)
    expect not ann.open_tab("/forms/{id}").is_visible("Set aside")
    expect set_aside(ann, id, "Old") fails e and e.kind is :forbidden

    set_aside(olga, id, "Old")
    expect count_again(ann, id) fails e and e.kind is :forbidden
    recount(ann, id, farmers)
    expect seen_form(ann, id).value.form.set_aside is not none
  })
}

test "a group whose form is set aside can be recorded again, but never counts twice" {
  play(() => {
    (ann, olga) = (joined("ann"), officer())
    tudu = add_village(ann, "Tudu")
    first = record(ann, tudu, "Herders", herders)
    set_aside(olga, first, "Last year's")
    _ = record(joined("bo"), tudu, "herders", farmers)
    recount(ann, first, farmers)
    expect count_again(olga, first) fails e
      and e.message == "Another form for “herders” counts now. Set that one aside first."
  })
}

test "a form that's set aside can't be deleted until it counts again" with test_tabs {
  play(() => {
    (ann, olga) = (joined("ann"), officer())
    tudu = add_village(ann, "Tudu")
    first = ann.send(Server.forms.add(tudu, entry("Herders", herders, notes: "Musa is in debt.")))
    set_aside(olga, first, "Made up")
    expect delete_form(ann, first) fails e and e.message == why_it_stays

    tab = ann.open_tab("/forms/{first}")
    expect not tab.is_visible("Delete") and tab.has_text(css("main"), why_it_stays)
    tab.click("Edit")
    tab.type("Field notes (optional)", "")
    tab.click("Save form")
    expect olga.send(Server.forms.one(first)).notes == ""

    second = record(ann, tudu, "Herders", herders)
    tab.visit("/villages/{tudu}")
    expect tab.texts(css("article h3")) == ["Herders"]
    expect tab.texts(css(".set-aside li")) == ["Herders Set aside by olga: Made up"]

    delete_form(ann, second)
    count_again(olga, first)
    tab.visit("/forms/{first}")
    expect not tab.has_text(css("main"), why_it_stays)
    delete_on_screen(tab)
    expect olga.send(Server.forms.list(false)).is_empty()
  })
}
