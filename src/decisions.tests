// Stale presses on a form or a person (see share/stale.stet).
import calls { Edit, Seen }
import sim
import tasks
import test_server
import test_tabs { BrowserTab, css }
import server/scenarios { TestClient, anonymous, wait }
import ../share/samples { farmers, herders }
import ./account
import ./forms { Entry, ShownSetAside }
import ./helpers {
  accepts, add_herders, add_village, count_again, delete_on_screen, entry, invite, joined, listed,
  officer, record, recount, rename_to, seen_entry, seen_form, set_aside, set_aside_on_screen,
  signed_in,
}
import ./main { play }
import ./people { Person }
import ./reset
import ./review

with scenarios, test_tabs

fn is_told(tab: BrowserTab, news: Str) -> Bool {
  tab.texts(css("[role=alert], [role=status]")).any(message => message.contains(news))
}

// The tab's own calls still work, but it hears of nobody else's.
fn fall_behind(tab: BrowserTab) {
  tab.set_network(:lost_request(test_server.every_time), only: "/_calls/live", optional: true)
  tab.hide()  // This ends the request that's already open.
  tab.show()
}

// Makes a colleague's changes, while the screen either catches up or stays behind.
fn meanwhile(tab: BrowserTab, is_behind: Bool, changes: fn()) {
  if is_behind { fall_behind(tab) }
  shown = tab.texts(css("main"))
  changes()
  if is_behind { expect tab.texts(css("main")) == shown } else { wait(15s) }
}

// Setting a form aside, and counting it again

test "a form that was corrected meanwhile isn't set aside unread" {
  play(() => {
    (ann, olga) = (joined("ann"), officer())
    id = record(ann, add_village(ann, "Tudu"), "Herders", herders)
    as_it_was = seen_form(olga, id)
    recount(ann, id, farmers)
    expect olga.send(Server.review.set_aside(as_it_was, "Wrong")) fails e
      and e.code == "changed_elsewhere"
  })
}

test "a form isn't counted again, or given another reason, from a screen that's behind" {
  play(() => {
    (ann, olga, omar) = (joined("ann"), officer(), officer("omar"))
    id = record(ann, add_village(ann, "Tudu"), "Herders", herders)
    while_counted = seen_form(omar, id)
    set_aside(olga, id, "Too few came")
    expect omar.send(Server.review.set_aside(while_counted, "Old")) fails e
      and e.code == "changed_elsewhere"

    before_correction = seen_form(omar, id)
    recount(ann, id, farmers)
    expect omar.send(Server.review.count_again(before_correction)) fails e
      and e.code == "changed_elsewhere"
    expect seen_form(ann, id).value.form.set_aside?.reason == "Too few came"
  })
}

test "an officer who goes to set a form aside doesn't undo a colleague's doing the same" {
  play(() => {
    (ann, olga, omar) = (joined("ann"), officer(), officer("omar"))
    id = record(ann, add_village(ann, "Tudu"), "Herders", herders)
    (hers, his) = (olga.open_tab("/forms/{id}"), omar.open_tab("/forms/{id}"))
    set_aside_on_screen(hers, "Made up")
    wait(15s)
    if each(false, true) { his.double_click("Count it again") } else { his.click("Count it again") }
    expect ann.send(Server.forms.one(id)).form.set_aside
      == ShownSetAside { reason: "Made up", officer: "olga" }
    expect is_told(his, "It has been set aside by olga: Made up")

    wait(1s)
    next = match each(0..3) {
      0 => his
      1 => hers
      else => officer("oda").open_tab("/forms/{id}")
    }

    next.click("Count it again")
    expect ann.send(Server.forms.one(id)).form.set_aside is none
    expect not is_told(next, "changed")
  })
}

test "an officer whose own decision was taken back is told so, before he's asked for a reason" {
  play(() => {
    (ann, olga, omar) = (joined("ann"), officer(), officer("omar"))
    id = add_herders(ann)
    tab = omar.open_tab("/forms/{id}")
    set_aside_on_screen(tab, "Made up")
    count_again(olga, id)
    wait(15s)
    tab.click("Set aside")
    expect tab.count(css("dialog")) == 0
    expect tab.is_visible(
      "This form has changed since you opened it, so nothing was saved. It has been counted again."
    )

    wait(1s)
    tab.click("Set aside")
    expect tab.has_text(css("dialog"), "Set this form aside")
  })
}

test "a form isn't set aside by an officer who hasn't read its latest notes" {
  play(() => {
    (ann, olga) = (joined("ann"), officer())
    id = add_herders(ann)
    tab = olga.open_tab("/forms/{id}")
    tab.click("Set aside")
    tab.type("Reason", "It doesn't say who spoke")
    was = ann.send(Server.forms.to_edit(id))
    _ = ann.send(Server.forms.update(id, Edit.of(was, Entry { ..was, notes: "They all spoke." })))
    wait(each(0s, 15s))
    tab.click("Set form aside")
    expect tab.has_text(css("body"), "has changed since")
    expect olga.send(Server.forms.one(id)).form.set_aside is none

    tab.click("Set form aside")
    expect olga.send(Server.forms.one(id)).form.set_aside is not none
  })
}

type FormChange = reversed | set_aside_anew | corrected
type FormChanges = List<FormChange> where 1 <= it.size <= 3

// Takes whichever decision the form's screen offers, and goes no further if it's stopped.
fn decide(tab: BrowserTab) {
  if tab.is_visible("Count it again") { return tab.click("Count it again") }
  tab.click("Set aside")
  if tab.is_visible("Set form aside") {
    tab.type("Reason", "Too few came")
    tab.click("Set form aside")
  }
}

test "whatever has happened to an open form, the next decision saves nothing and says so" (
  begins_set_aside: Bool,
  changes: FormChanges,
  is_behind: Bool,
) {
  set_time_limit(5m)
  play(() => {
    (ann, olga) = (joined("ann"), officer())
    id = record(ann, add_village(ann, "Tudu"), "Herders", herders)
    if begins_set_aside { set_aside(olga, id, "Made up") }

    tab = officer("omar").open_tab("/forms/{id}")
    meanwhile(tab, is_behind, () => {
      for at, change in changes {
        seen = seen_form(olga, id)
        if change is :corrected {
          recount(ann, id, [at, 20 - at, 0, 0, 0, 0, 0, 0, 0, 0, 0, 0])
        } else if change is :reversed and seen.value.form.set_aside is not none {
          olga.send(Server.review.count_again(seen))
        } else {
          olga.send(Server.review.set_aside(seen, "Made up"))
        }
      }
    })

    before = ann.send(Server.forms.one(id)).form
    decide(tab)
    expect ann.send(Server.forms.one(id)).form == before
    expect is_told(tab, "corrected") == changes.has(:corrected)
    if changes.any(change => change is not :corrected) {
      expect is_told(tab, if before.set_aside is none { "counted again" } else { "olga: Made up" })
    }

    // Once he has been told, nothing stops him, and nor do his own decisions.
    tab.set_network(:ok)
    if tab.is_visible("Cancel") { tab.click("Cancel") }
    for is_counted in [before.set_aside is not none, before.set_aside is none] {
      wait(2s)
      decide(tab)
      expect (ann.send(Server.forms.one(id)).form.set_aside is none) == is_counted
    }
  })
}

// Correcting and deleting a form

test "a form that has changed isn't overwritten or deleted from a screen that's behind" {
  play(() => {
    ann = joined("ann")
    id = record(ann, add_village(ann, "Sabon"), "Herders", herders)
    (as_it_was, seen) = (seen_entry(ann, id), seen_form(ann, id))
    changed = each(entry("Herders", farmers), entry("Herders", herders, notes: "The well is dry."))
    _ = ann.send(Server.forms.update(id, Edit.of(as_it_was, changed)))
    late_edit = Edit.of(as_it_was, entry("Nomads", herders))
    expect ann.send(Server.forms.update(id, late_edit)) fails e and e.code == "changed_elsewhere"
    expect ann.send(Server.forms.delete(id, seen)) fails e and e.code == "changed_elsewhere"
  })
}

test "a correction doesn't silently replace one from another device" {
  play(() => {
    ann = joined("ann")
    id = ann.send(Server.forms.add(add_village(ann, "Tudu"), entry("Herders", herders)))
    tab = ann.open_tab("/forms/{id}/edit")
    tab.type("March", "0")
    tab.type("June", "6")
    recount(ann, id, farmers)
    wait(15s)
    tab.click("Save form")
    expect tab.has_text(css("main form"), "while you were editing")
    expect ann.send(Server.forms.to_edit(id)).answers.beans == farmers

    tab.click("Keep mine")
    tab.click("Save form")
    expect ann.send(Server.forms.to_edit(id)).answers.beans == [0, 1, 0, 6, 5, 6, 0, 0, 0, 0, 1, 1]
  })
}

test "a form that has just been counted again isn't deleted by someone who saw it set aside" {
  play(() => {
    (ann, olga) = (joined("ann"), officer())
    id = add_herders(ann)
    set_aside(olga, id, "Asked last year")
    while_set_aside = seen_form(ann, id)
    count_again(olga, id)
    expect ann.send(Server.forms.delete(id, while_set_aside)) fails e
      and e.code == "changed_elsewhere"
    expect olga.send(Server.forms.list(false)).size == 1
  })
}

test "a form that's corrected while its author is asked to confirm stops the delete once" {
  play(() => {
    ann = joined("ann")
    id = add_herders(ann)
    tab = ann.open_tab("/forms/{id}")
    tab.click("Delete")
    recount(ann, id, farmers)
    wait(each(0s, 15s))  // Her screen may or may not have caught up.
    tab.click("Delete form")
    expect tab.has_text(css("body"), "has changed since")
    expect ann.send(Server.forms.list(false)).size == 1

    delete_on_screen(tab)
    expect ann.send(Server.forms.list(false)).is_empty()
  })
}

test "a form that's set aside while its author is asked to confirm stays, and she's told why" {
  play(() => {
    (ann, olga) = (joined("ann"), officer())
    id = add_herders(ann)
    tab = ann.open_tab("/forms/{id}")
    tab.click("Delete")
    set_aside(olga, id, "Made up")
    if each(false, true) {
      wait(15s)  // Her screen catches up, and drops the question.
    } else {
      tab.click("Delete form")
    }

    expect not tab.is_visible("Delete form")
    expect tab.has_text(css("body"), "A form that's set aside can't be deleted")
    expect olga.send(Server.forms.one(id)).form.set_aside?.reason == "Made up"
  })
}

// Deciding about a person

test "someone who has just accepted isn't withdrawn from a list that's behind" {
  play(() => {
    admin = signed_in("admin")
    code = invite(admin, "ann")
    while_invited = Seen.of(listed(admin, "ann"))
    anonymous().send(Server.reset.set_password(code, "a-password"))
    expect admin.send(Server.people.withdraw(while_invited)) fails e
      and e.message == "ann has accepted the invitation since you looked, so nothing was saved."
    expect admin.send(Server.people.withdraw(Seen.of(listed(admin, "ann")))) fails e
      and e.code == "in_use"
    expect signed_in("ann").send(Server.account.me()).name == "ann"
  })
}

test "nobody keeps from being disabled by changing their name" {
  play(() => {
    (admin, ann) = (signed_in("admin"), joined("ann"))
    seen = Seen.of(listed(admin, "ann"))
    rename_to(ann, "Anna")
    admin.send(Server.people.set_disabled(seen, true))
    expect listed(admin, "ann").is_disabled
  })
}

test "of two admins who decide about one person at once, just one is heard" (_: sim.Seed) {
  play(() => {
    (first, ada) = (signed_in("admin"), joined("ada", :admin))
    _ = invite(first, "cy")
    seen = Seen.of(listed(first, "cy"))
    other = each(
      Server.people.set_role(seen, :admin),
      Server.people.set_disabled(seen, true),
      Server.people.withdraw(seen),
    )

    (promoting, other_reply) = simulate(
      only: [],
      () => tasks.all(
        () => first.post_call(Server.people.set_role(seen, :officer)),
        () => ada.post_call(other),
      ),
    )

    is_promoted = promoting.status() < 300
    expect (other_reply.status() < 300) == not is_promoted
    everyone = first.send(Server.people.list())
    expect everyone.any(it => it.id == seen.value.id and it.role is :officer) == is_promoted
  })
}

fn open_menu(tab: BrowserTab, name: Str) { tab.click("Change {name}@example.com") }

fn choose(tab: BrowserTab, name: Str, choice: Str) {
  open_menu(tab, name)
  tab.click(choice)
}

fn can_sign_in(name: Str) -> Bool {
  anonymous().post_call(Server.account.sign_in("{name}@example.com", "a-password")).status() < 300
}

test "two people who disable a leaver don't leave her enabled, and two who promote her don't demote her" {
  play(() => {
    _ = joined("ann")
    (omar, ada, bo) = (officer("omar"), joined("ada", :admin), joined("bo", :admin))
    (omars, adas, bos) = (omar.open_tab("/people"), ada.open_tab("/people"), bo.open_tab("/people"))
    open_menu(omars, "ann")
    choose(adas, "ann", "Disable")
    wait(15s)
    omars.click("Enable")
    expect not can_sign_in("ann") and is_told(omars, "ann has been disabled")

    wait(1s)
    choose(omars, "ann", "Enable")
    expect can_sign_in("ann")

    wait(15s)
    open_menu(bos, "ann")
    choose(adas, "ann", "Make monitoring officer")
    wait(15s)
    bos.click("Make field worker")
    expect listed(ada, "ann").role is :officer
    expect is_told(bos, "ann has been made a monitoring officer")
  })
}

test "a role isn't replaced from a menu that's behind" {
  play(() => {
    (_, ada, bo) = (joined("ann"), joined("ada", :admin), joined("bo", :admin))
    (adas, bos) = (ada.open_tab("/people"), bo.open_tab("/people"))
    open_menu(bos, "ann")
    fall_behind(bos)
    choose(adas, "ann", "Make admin")
    expect bos.is_visible("Make admin")
    bos.click("Make monitoring officer")
    expect listed(ada, "ann").role is :admin and is_told(bos, "ann has been made an admin")
  })
}

test "a change to someone else doesn't stop a press in an open menu" {
  play(() => {
    _ = (joined("ann"), joined("zara"))
    (omar, ada, bo) = (officer("omar"), joined("ada", :admin), joined("bo", :admin))
    (staff, choice) = each((omar, "Disable"), (bo, "Make monitoring officer"))
    tab = staff.open_tab("/people")
    open_menu(tab, "ann")
    choose(ada.open_tab("/people"), "zara", each("Disable", "Make admin"))
    wait(15s)
    tab.click(choice)
    ann = listed(ada, "ann")
    expect if choice == "Disable" { ann.is_disabled } else { ann.role is :officer }
  })
}

// Each is a place in an admin's menu, whatever it says there at the time.
type Item = Int where 1 <= it <= 3
type Items = List<Item> where 1 <= it.size <= 3

fn item(place: Int) -> Text { css("[role=menuitem]:nth-of-type({place})") }

test "whatever has been decided about someone whose menu is open, the next press saves nothing" (
  has_accepted: Bool,
  changes: Items,
  pressed: Item,
  is_behind: Bool,
) {
  set_time_limit(5m)
  play(() => {
    (ada, bo) = (joined("ada", :admin), joined("bo", :admin))
    if has_accepted { _ = joined("ann") } else { _ = invite(ada, "ann") }
    (adas, bos) = (ada.open_tab("/people"), bo.open_tab("/people"))
    open_menu(bos, "ann")
    meanwhile(bos, is_behind, () => {
      for place in changes { choose(adas, "ann", item(place)) }
    })

    before = listed(ada, "ann")
    bos.click(if has_accepted { item(pressed) } else { item(pressed + 1) })  // The last withdraws.
    expect listed(ada, "ann") == before and is_told(bos, "ann has been")

    bos.set_network(:ok)
    wait(2s)
    choose(bos, "ann", item(3))
    expect listed(ada, "ann").is_disabled != before.is_disabled
  })
}

// Inviting someone again

test "inviting someone again doesn't take away a role that was given them meanwhile" {
  play(() => {
    (ada, bo) = (joined("ada", :admin), joined("bo", :admin))
    was_invited = each(true, false)
    if was_invited { _ = invite(ada, "cy") }
    tab = bo.open_tab("/people")
    tab.click("Invite someone")
    tab.type("Their name", "cy")
    tab.type("Their email", " CY@example.com")
    meanwhile(tab, each(true, false), () => {
      if was_invited {
        choose(ada.open_tab("/people"), "cy", "Make monitoring officer")
      } else {
        _ = invite(ada, "cy", :officer)
      }
    })

    tab.click("Invite")
    expect listed(ada, "cy").role is :officer and is_told(tab, "a monitoring officer")

    tab.set_network(:ok)
    wait(2s)
    tab.click("Invite")
    expect listed(ada, "cy").role is :field_worker
  })
}

test "sending an invitation again doesn't bring it back unseen, if it has just been withdrawn" {
  play(() => {
    ada = joined("ada", :admin)
    _ = invite(ada, "cy")
    tab = officer("omar").open_tab("/people")
    tab.click("Invite someone")
    tab.type("Their name", "cy")
    tab.type("Their email", "cy@example.com")
    meanwhile(tab, each(true, false), () => {
      choose(ada.open_tab("/people"), "cy", "Withdraw invitation")
    })

    tab.click("Invite")
    expect not ada.send(Server.people.list()).any(person => person.is_invited)
    expect is_told(tab, "has been withdrawn")

    tab.set_network(:ok)
    wait(2s)
    tab.click("Invite")
    expect listed(ada, "cy").is_invited
  })
}

test "an invitation that has just been sent again isn't withdrawn unseen" {
  play(() => {
    ada = joined("ada", :admin)
    first_code = invite(ada, "cy")
    tab = officer("omar").open_tab("/people")
    open_menu(tab, "cy")
    second_code = invite(ada, "cy")
    wait(15s)
    tab.click("Withdraw invitation")
    expect tab.is_visible(
      "cy has been invited again or changed and changed back since you looked, so nothing was saved."
    )
    expect not accepts(first_code) and accepts(second_code)
  })
}
