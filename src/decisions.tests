// Two people decide on one form or one person, and the second has to be shown what the first did.
import test_server
import test_tabs { BrowserTab, css }
import server/scenarios { TestClient, anonymous, wait }
import ../share/samples { herders }
import ./account
import ./forms { ShownSetAside }
import ./helpers {
  add_village, invite, joined, listed, officer, record, recount, seen_form, set_aside,
  set_aside_on_screen,
}
import ./main { play }
import ./people { Person }
import ./review

with scenarios, test_tabs

fn is_told(tab: BrowserTab, news: Str) -> Bool {
  tab.texts(css("[role=alert], [role=status]")).any(message => message.contains(news))
}

// The tab's own calls still work, but it hears of nobody else's.
fn fall_behind(tab: BrowserTab) {
  tab.set_network(:lost_request(test_server.every_time), only: "/_calls/live", optional: true)
  tab.hide()  // This ends the request that's already open.
  tab.show()
}

test "an officer who goes to set a form aside doesn't undo a colleague's doing the same" {
  play(() => {
    (ann, olga, omar) = (joined("ann"), officer(), officer("omar"))
    id = record(ann, add_village(ann, "Tudu"), "Herders", herders)
    (hers, his) = (olga.open_tab("/forms/{id}"), omar.open_tab("/forms/{id}"))
    set_aside_on_screen(hers, "Made up")
    wait(15s)
    if each(false, true) { his.double_click("Count it again") } else { his.click("Count it again") }
    expect ann.send(Server.forms.one(id)).form.set_aside
      == ShownSetAside { reason: "Made up", officer: "olga" }
    expect is_told(his, "It has been set aside by olga: Made up")

    wait(1s)
    next = match each(0..3) {
      0 => his
      1 => hers
      else => officer("oda").open_tab("/forms/{id}")
    }

    next.click("Count it again")
    expect ann.send(Server.forms.one(id)).form.set_aside is none
    expect not is_told(next, "changed")
  })
}

fn open_menu(tab: BrowserTab, name: Str) { tab.click("Change {name}@example.com") }

fn choose(tab: BrowserTab, name: Str, choice: Str) {
  open_menu(tab, name)
  tab.click(choice)
}

fn can_sign_in(name: Str) -> Bool {
  anonymous().post_call(Server.account.sign_in("{name}@example.com", "a-password")).status() < 300
}

test "two people who disable a leaver don't leave her enabled, and two who promote her don't demote her" {
  play(() => {
    _ = joined("ann")
    (omar, ada, bo) = (officer("omar"), joined("ada", :admin), joined("bo", :admin))
    (omars, adas, bos) = (omar.open_tab("/people"), ada.open_tab("/people"), bo.open_tab("/people"))
    open_menu(omars, "ann")
    choose(adas, "ann", "Disable")
    wait(15s)
    omars.click("Enable")
    expect not can_sign_in("ann") and is_told(omars, "ann has been disabled")

    wait(1s)
    choose(omars, "ann", "Enable")
    expect can_sign_in("ann")

    wait(15s)
    open_menu(bos, "ann")
    choose(adas, "ann", "Make monitoring officer")
    wait(15s)
    bos.click("Make field worker")
    expect listed(ada, "ann").role is :officer
    expect is_told(bos, "ann has been made a monitoring officer")
  })
}

test "a role isn't replaced from a menu that's behind" {
  play(() => {
    (_, ada, bo) = (joined("ann"), joined("ada", :admin), joined("bo", :admin))
    (adas, bos) = (ada.open_tab("/people"), bo.open_tab("/people"))
    open_menu(bos, "ann")
    fall_behind(bos)
    choose(adas, "ann", "Make admin")
    expect bos.is_visible("Make admin")
    bos.click("Make monitoring officer")
    expect listed(ada, "ann").role is :admin and is_told(bos, "ann has been made an admin")
  })
}

test "a change to someone else doesn't stop a press in an open menu" {
  play(() => {
    _ = (joined("ann"), joined("zara"))
    (omar, ada, bo) = (officer("omar"), joined("ada", :admin), joined("bo", :admin))
    (staff, choice) = each((omar, "Disable"), (bo, "Make monitoring officer"))
    tab = staff.open_tab("/people")
    open_menu(tab, "ann")
    choose(ada.open_tab("/people"), "zara", each("Disable", "Make admin"))
    wait(15s)
    tab.click(choice)
    ann = listed(ada, "ann")
    expect if choice == "Disable" { ann.is_disabled } else { ann.role is :officer }
  })
}

// These draw whatever a colleague may do meanwhile, including a change that's changed back. The
// screen may catch up, or stay behind.
fn meanwhile(tab: BrowserTab, is_behind: Bool, changes: fn()) {
  if is_behind { fall_behind(tab) }
  shown = tab.texts(css("main"))
  changes()
  if is_behind { expect tab.texts(css("main")) == shown } else { wait(15s) }
}

type FormChange = reversed | set_aside_anew | corrected
type FormChanges = List<FormChange> where 1 <= it.size <= 3

// Takes whichever decision the form's screen offers, and goes no further if it's stopped.
fn decide(tab: BrowserTab) {
  if tab.is_visible("Count it again") { return tab.click("Count it again") }
  tab.click("Set aside")
  if tab.is_visible("Set form aside") {
    tab.type("Reason", "Too few came")
    tab.click("Set form aside")
  }
}

test "whatever has happened to an open form, the next decision saves nothing and says so" (
  begins_set_aside: Bool,
  changes: FormChanges,
  is_behind: Bool,
) {
  set_time_limit(5m)
  play(() => {
    (ann, olga) = (joined("ann"), officer())
    id = record(ann, add_village(ann, "Tudu"), "Herders", herders)
    if begins_set_aside { set_aside(olga, id, "Made up") }

    tab = officer("omar").open_tab("/forms/{id}")
    meanwhile(tab, is_behind, () => {
      for at, change in changes {
        seen = seen_form(olga, id)
        if change is :corrected {
          recount(ann, id, [at, 20 - at, 0, 0, 0, 0, 0, 0, 0, 0, 0, 0])
        } else if change is :reversed and seen.value.form.set_aside is not none {
          olga.send(Server.review.count_again(seen))
        } else {
          olga.send(Server.review.set_aside(seen, "Made up"))
        }
      }
    })

    before = ann.send(Server.forms.one(id)).form
    decide(tab)
    expect ann.send(Server.forms.one(id)).form == before
    expect is_told(tab, "corrected") == changes.has(:corrected)
    if changes.any(change => change is not :corrected) {
      expect is_told(tab, if before.set_aside is none { "counted again" } else { "olga: Made up" })
    }

    // Once he has been told, nothing stops him, and nor do his own decisions.
    tab.set_network(:ok)
    if tab.is_visible("Cancel") { tab.click("Cancel") }
    for is_counted in [before.set_aside is not none, before.set_aside is none] {
      wait(2s)
      decide(tab)
      expect (ann.send(Server.forms.one(id)).form.set_aside is none) == is_counted
    }
  })
}

// Each is a place in an admin's menu, whatever it says there at the time.
type Item = Int where 1 <= it <= 3
type Items = List<Item> where 1 <= it.size <= 3

fn item(place: Int) -> Text { css("[role=menuitem]:nth-of-type({place})") }

test "whatever has been decided about someone whose menu is open, the next press saves nothing" (
  has_accepted: Bool,
  changes: Items,
  pressed: Item,
  is_behind: Bool,
) {
  set_time_limit(5m)
  play(() => {
    (ada, bo) = (joined("ada", :admin), joined("bo", :admin))
    if has_accepted { _ = joined("ann") } else { _ = invite(ada, "ann") }
    (adas, bos) = (ada.open_tab("/people"), bo.open_tab("/people"))
    open_menu(bos, "ann")
    meanwhile(bos, is_behind, () => {
      for place in changes { choose(adas, "ann", item(place)) }
    })

    before = listed(ada, "ann")
    bos.click(if has_accepted { item(pressed) } else { item(pressed + 1) })  // The last withdraws.
    expect listed(ada, "ann") == before and is_told(bos, "ann has been")

    bos.set_network(:ok)
    wait(2s)
    choose(bos, "ann", item(3))
    expect listed(ada, "ann").is_disabled != before.is_disabled
  })
}

test "inviting someone again doesn't take away a role that was given them meanwhile" {
  play(() => {
    (ada, bo) = (joined("ada", :admin), joined("bo", :admin))
    was_invited = each(true, false)
    if was_invited { _ = invite(ada, "cy") }
    tab = bo.open_tab("/people")
    tab.click("Invite someone")
    tab.type("Their name", "cy")
    tab.type("Their email", " CY@example.com")
    meanwhile(tab, each(true, false), () => {
      if was_invited {
        choose(ada.open_tab("/people"), "cy", "Make monitoring officer")
      } else {
        _ = invite(ada, "cy", :officer)
      }
    })

    tab.click("Invite")
    expect listed(ada, "cy").role is :officer and is_told(tab, "a monitoring officer")

    tab.set_network(:ok)
    wait(2s)
    tab.click("Invite")
    expect listed(ada, "cy").role is :field_worker
  })
}

test "sending an invitation again doesn't bring it back unseen, if it has just been withdrawn" {
  play(() => {
    ada = joined("ada", :admin)
    _ = invite(ada, "cy")
    tab = officer("omar").open_tab("/people")
    tab.click("Invite someone")
    tab.type("Their name", "cy")
    tab.type("Their email", "cy@example.com")
    meanwhile(tab, each(true, false), () => {
      choose(ada.open_tab("/people"), "cy", "Withdraw invitation")
    })

    tab.click("Invite")
    expect not ada.send(Server.people.list()).any(person => person.is_invited)
    expect is_told(tab, "has been withdrawn")

    tab.set_network(:ok)
    wait(2s)
    tab.click("Invite")
    expect listed(ada, "cy").is_invited
  })
}
