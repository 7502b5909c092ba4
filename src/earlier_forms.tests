// The release before the limits on a meeting saved test/earlier_data. It has an admin, and the
// field worker Ann, who recorded two impossible meetings in Tudu. Help is planned there in Jun–Aug.
import test_tabs { css }
import server/scenarios { TestClient, anonymous, checkpoint }
import ./forms
import ./helpers { delete_on_screen, mailed_code, officer, set_aside_on_screen, signed_in }
import ./main { play_on }
import ./reset
import ./villages

with scenarios, test_tabs

const journal: [u8] = embed "../test/earlier_data/state.0"
const spare_journal: [u8] = embed "../test/earlier_data/state.1"
const journal_end: [u8] = embed "../test/earlier_data/state.end"

// No password that was hashed outside a scene works in one.
fn with_new_password(name: Str) -> TestClient {
  since = checkpoint()
  anonymous().send(Server.reset.send_link("{name}@example.com"))
  anonymous().send(Server.reset.set_password(mailed_code(name, since), "a-password"))
  signed_in(name)
}

test "an impossible form still opens and counts, and can be decided on, corrected or deleted" {
  set_time_limit(2m)
  files: [(Str, [u8])] = [
    ("data/state.0", journal),
    ("data/state.1", spare_journal),
    ("data/state.end", journal_end),
  ]
  play_on(files, () => {
    (ann, _) = (with_new_password("ann"), with_new_password("admin"))
    olga = officer()
    tudu = olga.send(Server.villages.list())[0].id
    (group, day, people) =
      each(("Herders", "1027-01-05", "20000"), ("Smiths", "0027-01-05", "9007199254740993"))

    office = olga.open_tab("/groups")
    office.click("Download CSV")
    expect office.downloads()[0]
      .text()
      .lines()
      .has(
        "Dakoro,Tudu,{group},ann,{day},{people},0,1,4,6,5,2,0,0,0,0,1,1,Mar–May,Jun–Aug,10,Missed"
      )
    office.click(group)
    set_aside_on_screen(office, "Too long ago")
    expect olga.send(Server.villages.one(tudu)).groups.size == 1
    office.click("Count it again")
    expect olga.send(Server.villages.one(tudu)).groups.size == 2

    tab = ann.open_tab(office.address())
    if each(true, false) {
      delete_on_screen(tab)
      expect ann.send(Server.forms.list(true)).size == 1
      return
    }

    tab.click("Edit")
    expect tab.value("Date of meeting") == day and tab.value("People present") == people
    tab.type("Date of meeting", "2027-01-05")
    tab.click("Save form")
    expect tab.has_text(css(".field-error"), "10,000")
    tab.type("People present", "20")
    tab.click("Save form")
    expect tab.is_visible("Met on Jan 5, 2027 · 20 people · Recorded by ann")
  })
}
