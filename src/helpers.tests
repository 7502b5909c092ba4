// The helpers that scenes share. Besides these, a test file imports only `play` from main.tests,
// and the beans and plans in share/samples.tests.
//
// `Server.FILE.NAME(…)` makes the call that the page would. A client's `send` sends it and returns
// the result, or fails as it would on the page. `post_call` returns the whole reply.
import calls { Edit, Seen }
import csv
import test_tabs { BrowserTab }
import time
import server/scenarios {
  Checkpoint, TestClient, anonymous, as_user, becomes_true, checkpoint, last_as_reply,
}
import ../share/beans { Beans }
import ../share/findings { Group }
import ../share/months { Month }
import ../share/samples { farmers, herders, traders }
import ./account
import ./forms { Entry, WholeForm }
import ./giving { Gift }
import ./people { Person }
import ./plans { Evidence, VillageYear }
import ./reset
import ./review
import ./roles { Role }
import ./rows { Answers, Place, UserName }
import ./villages { Listing, VillageDetails }

// The team

// The settings in `play` add an admin, who is `signed_in("admin")`.
pub fn signed_in(name: Str) -> TestClient {
  signing_in = Server.account.sign_in("{name}@example.com", "a-password")
  as_user(name).with_login(anonymous().post_call(signing_in))
}

// Returns someone who has accepted the admin's invitation.
pub fn joined(name: Str, role: Role = :field_worker) -> TestClient {
  anonymous().send(Server.reset.set_password(invite(signed_in("admin"), name, role), "a-password"))
  signed_in(name)
}

pub fn officer(name: Str = "olga") -> TestClient { joined(name, :officer) }

// Returns the code in their link, which they haven't yet followed.
pub fn invite(staff: TestClient, name: Str, role: Role = :field_worker) -> Text {
  since = checkpoint()
  _ = staff.send(Server.people.invite(name, "{name}@example.com", role))
  mailed_code(name, since)
}

// Returns the code in the newest mail to them, which starts with a link that ends in it.
pub fn mailed_code(name: Str, since: Checkpoint) -> Text {
  to_them: Text = "MAIL {name.lower_ascii()}@example.com"
  expect becomes_true(20s, () => not since.outgoing_calls(to_them).is_empty())
  line = copy last_as_reply(since.outgoing_calls(to_them)).body.lines()[0]
  Text(line.cut('#').1 else panic("it's a link"))
}

// Follows an invitation's link, and returns whether it still worked.
pub fn accepts(code: Str) -> Bool {
  anonymous().send(Server.reset.set_password(code, "a-password")) catch e {
    expect e.code == "bad-link"
    return false
  }

  true
}

// Finds someone in People, by the name in their address.
pub fn listed(staff: TestClient, name: Str) -> Person {
  staff.send(Server.people.list()).first_where(it => it.email == "{name}@example.com")
    else panic("they're listed")
}

pub fn set_role(staff: TestClient, name: Str, role: Role) {
  staff.send(Server.people.set_role(Seen.of(listed(staff, name)), role))
}

pub fn set_disabled(staff: TestClient, name: Str, is_disabled: Bool) {
  staff.send(Server.people.set_disabled(Seen.of(listed(staff, name)), is_disabled))
}

pub fn rename_to(person: TestClient, name: Str) {
  was = person.send(Server.account.me()).name
  _ = person.send(Server.account.rename(Edit.of(was, UserName(name))))
}

// Forms

// A scene starts on 2027-03-01.
pub fn entry(
  group: Str,
  beans: Beans,
  attendance: Int = 12,
  day: Str = "2027-02-20",
  notes: Str = "",
) -> Entry {
  held_on = time.Date.parse(day) else panic("that's a date")
  Entry { answers: Answers { group, held_on, attendance, beans }, notes }
}

pub fn record(worker: TestClient, village_id: Str, group: Str, beans: Beans) -> Text {
  worker.send(Server.forms.add(village_id, entry(group, beans)))
}

// Adds Tudu too, and returns the form's id.
pub fn add_herders(worker: TestClient) -> Text {
  noted = entry("Herders", herders, notes: "The well is dry.")
  worker.send(Server.forms.add(add_village(worker, "Tudu"), noted))
}

pub fn seen_form(reader: TestClient, id: Str) -> Seen<WholeForm> {
  details = reader.send(Server.forms.one(id))
  Seen.of(WholeForm { form: details.form, notes: details.notes })
}

pub fn seen_entry(reader: TestClient, id: Str) -> Entry {
  details = reader.send(Server.forms.one(id))
  Entry { answers: details.form.answers, notes: details.notes else "" }
}

pub fn recount(worker: TestClient, id: Str, beans: Beans) {
  was = seen_entry(worker, id)
  _ = worker.send(Server.forms.update(id, Edit.of(was, entry(was.answers.group, beans))))
}

pub fn delete_form(worker: TestClient, id: Str) {
  worker.send(Server.forms.delete(id, seen_form(worker, id)))
}

pub fn set_aside(reviewer: TestClient, id: Str, reason: Str) {
  reviewer.send(Server.review.set_aside(seen_form(reviewer, id), reason))
}

pub fn count_again(reviewer: TestClient, id: Str) {
  reviewer.send(Server.review.count_again(seen_form(reviewer, id)))
}

// Villages and their plans

pub fn add_village(member: TestClient, name: Str, district: Str = "") -> Text {
  member.send(Server.villages.add(Place { name, district }))
}

// Far more farmers came than anyone else, which mustn't give them more weight.
pub fn add_sabon(worker: TestClient) -> Text {
  sabon = add_village(worker, "Sabon Gari", "Dakoro")
  _ = worker.send(Server.forms.add(sabon, entry("Farmers", farmers, attendance: 300)))
  _ = worker.send(Server.forms.add(sabon, entry("Herders", herders, attendance: 4)))
  _ = worker.send(Server.forms.add(sabon, entry("Women traders", traders, attendance: 9)))
  sabon
}

// Sabon Gari and its three groups, with help from June to August in Olga's name.
pub fn add_planned_sabon(olga: TestClient) -> Text {
  sabon = add_sabon(olga)
  plan_help(olga, sabon, [:june, :july, :august])
  sabon
}

fn year_in(village: VillageDetails) -> VillageYear {
  VillageYear { village_id: village.id, plan: village.schedule?.plan, closed: village.closed }
}

pub fn seen_year(reader: TestClient, village_id: Str) -> Seen<VillageYear> {
  Seen.of(year_in(reader.send(Server.villages.one(village_id))))
}

pub fn seen_evidence(reader: TestClient, village_id: Str) -> Seen<Evidence> {
  village = reader.send(Server.villages.one(village_id))
  groups = village.forms.map(form => Group { name: form.answers.group, beans: form.answers.beans })
  Seen.of(Evidence { year: year_in(village), groups })
}

pub fn seen_listing(reader: TestClient, id: Str) -> Seen<Listing> {
  village = reader.send(Server.villages.one(id))
  Seen.of(Listing { year: year_in(village), place: village.place })
}

pub fn remove_village(editor: TestClient, id: Str) {
  editor.send(Server.villages.remove(seen_listing(editor, id)))
}

pub fn set_place(editor: TestClient, id: Str, name: Str, district: Str) {
  was = editor.send(Server.villages.one(id)).place
  _ = editor.send(Server.villages.update(id, Edit.of(was, Place { name, district })))
}

pub fn plan_help(planner: TestClient, village_id: Str, months: List<Month>) {
  saved = planner.send(Server.plans.months_to_edit(village_id))
  _ = planner.send(Server.plans.set_months(village_id, Edit.of(saved, months)))
}

pub fn close_months(planner: TestClient, village_id: Str, closed: List<Month>) {
  planner.send(Server.plans.set_closed(seen_year(planner, village_id), closed))
}

pub fn plan_in(reader: TestClient, id: Str) -> Text {
  schedule = reader.send(Server.villages.one(id)).schedule else return "No plan"
  "{schedule.plan.text()} by {schedule.officer}"
}

pub fn seen_gift(giver: TestClient, village_id: Str) -> Seen<Gift> {
  Seen.of(giver.send(Server.giving.offer(village_id)).gift)
}

pub fn give_plan(giver: TestClient, village_id: Str) -> Int {
  giver.send(Server.giving.give(seen_gift(giver, village_id)))
}

// Steps on the screen

pub fn sign_in_by_form(tab: BrowserTab, name: Str, password: Str) {
  tab.type("Email", "{name}@example.com")
  tab.type("Password", password)
  tab.click("Sign in")
}

// Ticks or unticks these months in the dialog, and presses Save.
pub fn toggle_closed(tab: BrowserTab, months: [Month]) {
  tab.click("Closed months")
  for month in months { tab.click(month.title) }
  tab.click("Save closed months")
}

pub fn set_aside_on_screen(tab: BrowserTab, reason: Str) {
  tab.click("Set aside")
  tab.type("Reason", reason)
  tab.click("Set form aside")
}

pub fn delete_on_screen(tab: BrowserTab) {
  tab.click("Delete")
  tab.click("Delete form")
}

// Downloads the spreadsheet, reads it as CSV, and returns two of its columns.
pub fn downloaded(tab: BrowserTab, first: Str, second: Str) -> List<(Text, Text)> {
  tab.click("Download CSV")
  text = (tab.downloads().last() else panic("it was downloaded")).text()
  var sheet = csv.named_reader(text, ','), rows = List<(Text, Text)>()
  while sheet.next() {
    rows.push((sheet.get(first) else "?", sheet.get(second) else "?"))
  }

  rows
}
