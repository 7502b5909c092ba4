// A field worker fills in a form.
import test_tabs { BrowserTab, css }
import server/scenarios { TestClient, wait }
import ../share/beans { Beans, Count }
import ../share/months { Month }
import ../share/samples { herders }
import ./forms
import ./helpers { add_village, joined, officer, record, set_disabled, sign_in_by_form }
import ./main { play }
import ./villages

with scenarios, test_tabs

// Fills in all but the last two beans.
fn begin_form(worker: TestClient, village_id: Str) -> BrowserTab {
  tab = worker.open_tab("/villages/{village_id}")
  tab.click("Record a group")
  tab.type("Group", "Fishers")
  tab.type("People present", "14")
  tab.type("January", "8")
  tab.type("December", "10")
  tab
}

test "a field worker types some counts, taps in the rest, and saves" {
  play(() => {
    ann = joined("ann")
    tudu = add_village(ann, "Tudu")
    tab = begin_form(ann, tudu)
    expect tab.is_visible("2 beans left to place") and tab.count(css(".handful .bean")) == 2
    tab.click("Take a bean from December")
    for _ in 0..3 { tab.click("Add a bean to February") }
    expect tab.texts(css(".hand")) == ["All twenty beans placed Hardest: Dec–Feb"]
    expect tab.count(css("[aria-label='Add a bean to February'] .bean")) == 3
    expect tab.is_disabled("Add a bean to June") and tab.is_disabled("Take a bean from June")

    tab.click("Save form")
    expect tab.address() == "/villages/{tudu}"
    saved = copy ann.send(Server.villages.one(tudu)).forms[0].answers
    expect saved.beans == [8, 3, 0, 0, 0, 0, 0, 0, 0, 0, 0, 9]
    expect saved.attendance == 14 and "{saved.held_on}" == "2027-03-01"

    tab.click("Record a group")
    expect tab.is_visible("20 beans left to place") and tab.value("Group") == ""
    expect tab.is_visible("Already recorded here: Fishers.")
  })
}

test "a form with too few or too many beans isn't saved, and says why" {
  play(() => {
    ann = joined("ann")
    tudu = add_village(ann, "Tudu")
    tab = begin_form(ann, tudu)
    (typed, hint) = each(("1", "1 bean left to place"), ("5", "3 beans too many"))
    tab.type("March", typed)
    tab.click("Save form")
    expect tab.is_visible(hint) and tab.is_visible("Place exactly twenty beans.")
    expect ann.send(Server.villages.one(tudu)).forms.is_empty()
  })
}

test "the refusal goes once the last beans are tapped in" {
  play(() => {
    ann = joined("ann")
    tab = begin_form(ann, add_village(ann, "Tudu"))
    tab.click("Save form")
    expect tab.has_text(css(".in-view"), "Place exactly twenty beans.")
    for _ in 0..2 { tab.click("Add a bean to May") }
    expect not tab.has_text(css(".in-view"), "Place exactly")
  })
}

test "a month that's cleared counts as none, and one that's far too high as too many" {
  play(() => {
    ann = joined("ann")
    tudu = add_village(ann, "Tudu")
    tab = begin_form(ann, tudu)
    tab.type("March", "30")
    expect tab.is_visible("28 beans too many")
    tab.type("March", "two")
    expect tab.is_visible("Check the count for March")
    tab.type("March", "")
    tab.type("April", "2")
    tab.click("Save form")
    expect ann.send(Server.villages.one(tudu)).forms.size == 1
  })
}

test "if someone else records the group first, the worker is told and keeps their beans" {
  play(() => {
    ann = joined("ann")
    tudu = add_village(ann, "Tudu")
    tab = begin_form(ann, tudu)
    _ = record(joined("bo"), tudu, "Fishers", herders)
    tab.type("March", "2")
    tab.click("Save form")
    expect tab.has_text(css(".meeting"), "bo has already recorded “Fishers”")
    expect tab.value("December") == "10"
  })
}

test "a half-filled form survives a reload" {
  play(() => {
    ann = joined("ann")
    tab = begin_form(ann, add_village(ann, "Tudu"))
    tab.click("Add a bean to June")
    wait(2s)
    tab.reload()
    expect tab.value("Group") == "Fishers" and tab.value("June") == "1"
    expect tab.is_visible("1 bean left to place")
  })
}

test "a half-filled form lasts through a sign-out, and only its author is shown it" {
  play(() => {
    (ann, _) = (joined("ann"), joined("bo"))
    address = "/villages/{add_village(ann, "Tudu")}/record"
    tab = ann.open_tab(address)
    typing = [("Group", "Widows"), ("March", "7"), ("Field notes (optional)", "The well is dry")]
    for (field, text) in typing { tab.type(field, text) }
    wait(2s)

    tab.click("Sign out")
    sign_in_by_form(tab, "bo", "a-password")
    tab.visit(address)
    expect typing.map(((field, _)) => tab.value(field)) == ["", "0", ""]
    expect not tab.screen().contains("well is dry")

    tab.click("Sign out")
    sign_in_by_form(tab, "ann", "a-password")
    tab.visit(address)
    for (field, text) in typing { expect tab.value(field) == text }
  })
}

test "a worker who's disabled before she saves has her typing back once she's enabled" {
  play(() => {
    (ann, olga) = (joined("ann"), officer())
    tab = ann.open_tab("/villages/{add_village(ann, "Tudu")}/record")
    typing = [("Group", "Widows"), ("People present", "9"), ("March", "20")]
    for (field, text) in typing { tab.type(field, text) }
    set_disabled(olga, "ann", true)
    tab.click("Save form")
    expect tab.is_visible("Your session has ended.") and tab.is_visible("Sign in")
    expect not tab.is_visible("Group") and not tab.is_visible("Save form")

    set_disabled(olga, "ann", false)
    sign_in_by_form(tab, "ann", "a-password")
    for (field, text) in typing { expect tab.value(field) == text }
    expect olga.send(Server.forms.list(false)).is_empty()
    tab.click("Save form")
    expect olga.send(Server.forms.list(false)).map(it => it.form.answers.group) == ["Widows"]
  })
}

test "a form is saved once over a poor connection" {
  play(() => {
    ann = joined("ann")
    tudu = add_village(ann, "Tudu")
    tab = begin_form(ann, tudu)
    tab.type("March", "2")
    tab.set_network(each(:lost_request(1), :lost_reply(1), :repeat(5s)))
    tab.click("Save form")
    wait(45s)
    expect ann.send(Server.villages.one(tudu)).forms.size == 1
    expect tab.address() == "/villages/{tudu}"
  })
}

test "a form that couldn't be sent can be saved when the signal is back" {
  play(() => {
    ann = joined("ann")
    tudu = add_village(ann, "Tudu")
    tab = begin_form(ann, tudu)
    tab.type("March", "2")
    tab.set_network(:offline)
    tab.click("Save form")
    wait(5m)
    tab.set_network(:ok)
    tab.click("Save form")
    expect ann.send(Server.villages.one(tudu)).forms.size == 1
  })
}

test "a month that's left blank has no beans when the form is sent with Enter" {
  play(() => {
    ann = joined("ann")
    tudu = add_village(ann, "Tudu")
    tab = begin_form(ann, tudu)
    tab.type("April", "2")
    tab.type("March", "")
    tab.press("enter")
    expect ann.send(Server.villages.one(tudu)).groups.map(group => group.beans)
      == [[8, 0, 0, 2, 0, 0, 0, 0, 0, 0, 0, 10]]
  })
}

type Sending = by_button | by_enter | after_reload

test "a blank month has no beans, on a new form or a correction, however it's sent" (
  blank: Month,
  is_correction: Bool,
  sending: Sending,
) {
  set_time_limit(2m)
  play(() => {
    ann = joined("ann")
    tudu = add_village(ann, "Tudu")
    id = record(ann, tudu, "Herders", herders)
    tab = ann.open_tab(if is_correction { "/forms/{id}/edit" } else { "/villages/{tudu}/record" })
    tab.type("Group", "Fishers")
    tab.type("People present", "14")
    beans = Month.all.map(month => if month == blank.previous() { 20 } else { 0 })
    for at, month in Month.all { tab.type(month.title, "{beans[at]}") }
    tab.type(blank.title, "")
    if sending is :after_reload {
      wait(2s)
      tab.reload()
    }

    if sending is :by_enter { tab.press("enter") } else { tab.click("Save form") }
    saved = ann.send(Server.villages.one(tudu)).groups.first_where(group => group.name == "Fishers")
    expect saved?.beans == Beans(beans.map(count => Count(count)))
  })
}

test "a count that's typed in Arabic digits is taken from the beans that are left" {
  play(() => {
    ann = joined("ann")
    tab = begin_form(ann, add_village(ann, "Tudu"))
    tab.type("March", "٢")
    expect tab.is_visible("All twenty beans placed")
  })
}

test "the page says that all twenty are placed just when the form can be saved" {
  set_time_limit(5m)
  play(() => {
    ann = joined("ann")
    tudu = add_village(ann, "Tudu")
    tab = begin_form(ann, tudu)
    tab.type("May", each("0", "2"))
    zero = each(Char('0'), '٠', '۰', '०', '０')
    digit = Char.of(Int(zero) + each(0, 2)) else panic("the digits are in a row")
    tab.type(
      "March",
      each("{digit}", "\u{a0}{digit}", "-{digit}", "{digit}.5", "{digit}{zero}0000", "{digit}x"),
    )
    is_said_to_be_done = tab.is_visible("All twenty beans placed")
    tab.press("enter")
    expect is_said_to_be_done == not ann.send(Server.villages.one(tudu)).forms.is_empty()
  })
}

test "an impossible date or number of people has its limit beside it, and the typing is kept" {
  play(() => {
    ann = joined("ann")
    tudu = add_village(ann, "Tudu")
    id = record(ann, tudu, "Herders", herders)
    is_correction = each(false, true)
    tab = if is_correction { ann.open_tab("/forms/{id}/edit") } else { begin_form(ann, tudu) }
    if not is_correction { tab.type("March", "2") }
    tab.type("Group", "Fishers")
    (day, people) =
      each(("1999-12-31", "10000"), ("2000-01-01", "10001"), ("1027-01-05", "9007199254740993"))
    tab.type("Date of meeting", day)
    tab.type("People present", people)
    tab.click("Save form")
    expect tab.count(css(".meeting > :nth-child(2) .field-error"), showing: "1 January 2000")
      == Int(day != "2000-01-01")
    expect tab.count(css(".meeting > :nth-child(3) .field-error"), showing: "10,000")
      == Int(people != "10000")
    expect tab.value("Date of meeting") == day and tab.value("People present") == people
    expect ann.send(Server.villages.one(tudu)).groups.map(group => group.name) == ["Herders"]

    tab.type("Date of meeting", "2000-01-01")
    tab.type("People present", "10000")
    tab.click("Save form")
    expect ann.send(Server.villages.one(tudu)).groups.any(group => group.name == "Fishers")
  })
}

// Stet refuses these itself, in words that don't give the limits.
test "the limits are beside their fields even for a year of two digits, or a number too long to read" {
  play(() => {
    ann = joined("ann")
    tudu = add_village(ann, "Tudu")
    tab = begin_form(ann, tudu)
    tab.type("March", "2")
    (field, typed, limit) = each(
      ("Date of meeting", "0027-01-05", "From 1 January 2000"),
      ("People present", "99999999999999999999", "Up to 10,000"),
    )
    tab.type(field, typed)
    tab.click("Save form")
    expect tab.has_text(css(".meeting > :has(.field-error)"), limit) and tab.value(field) == typed
    expect ann.send(Server.villages.one(tudu)).forms.is_empty()
  })
}
