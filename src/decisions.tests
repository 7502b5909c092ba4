// Two people decide on one form or one person, and the second has to be shown what the first did.
import test_server
import test_tabs { BrowserTab, css }
import server/scenarios { TestClient, anonymous, wait }
import ../share/coverage { herders }
import ./account { joined }
import ./forms { ShownSetAside, record }
import ./main { play }
import ./people { Person, invited }
import ./plans { officer }
import ./villages { add_village }

with scenarios, test_tabs

fn is_told(tab: BrowserTab, news: Str) -> Bool {
  tab.texts(css("[role=alert], [role=status]")).any(message => message.contains(news))
}

// The tab's own calls still work, but it hears of nobody else's.
fn fall_behind(tab: BrowserTab) {
  tab.set_network(:lost_request(test_server.every_time), only: "/_calls/live")
  tab.hide()  // This ends the request that's already open.
  tab.show()
}

fn set_aside(tab: BrowserTab, reason: Str) {
  tab.click("Set aside")
  tab.type("Reason", reason)
  tab.click("Set form aside")
}

test "an officer who goes to set a form aside doesn't undo a colleague's doing the same" {
  play(() => {
    (ann, olga, omar) = (joined("ann"), officer(), officer("omar"))
    id = record(ann, add_village(ann, "Tudu"), "Herders", herders)
    (hers, his) = (olga.open_tab("/forms/{id}"), omar.open_tab("/forms/{id}"))
    set_aside(hers, "Made up")
    wait(15s)
    if each(false, true) { his.double_click("Count it again") } else { his.click("Count it again") }
    expect ann.send(Server.forms.one(id)).form.set_aside
      == ShownSetAside { reason: "Made up", officer: "olga" }
    expect is_told(his, "It has been set aside by olga: Made up")

    wait(1s)
    next = match each(0..3) {
      0 => his
      1 => hers
      else => officer("oda").open_tab("/forms/{id}")
    }

    next.click("Count it again")
    expect ann.send(Server.forms.one(id)).form.set_aside is none
    expect not is_told(next, "changed")
  })
}

fn open_menu(tab: BrowserTab, name: Str) { tab.click("Change {name}@example.com") }

fn choose(tab: BrowserTab, name: Str, choice: Str) {
  open_menu(tab, name)
  tab.click(choice)
}

fn listed(staff: TestClient, name: Str) -> Person {
  staff.send(Server.people.list()).first_where(it => it.email == "{name}@example.com")
    else panic("they're listed")
}

fn can_sign_in(name: Str) -> Bool {
  anonymous().post_call(Server.account.sign_in("{name}@example.com", "a-password")).status() < 300
}

test "two people who disable a leaver don't leave her enabled, and two who promote her don't demote her" {
  play(() => {
    _ = joined("ann")
    (omar, (ada, _), (bo, _)) = (officer("omar"), invited("ada", :admin), invited("bo", :admin))
    (omars, adas, bos) = (omar.open_tab("/people"), ada.open_tab("/people"), bo.open_tab("/people"))
    open_menu(omars, "ann")
    choose(adas, "ann", "Disable")
    wait(15s)
    omars.click("Enable")
    expect not can_sign_in("ann") and is_told(omars, "ann has been disabled")

    wait(1s)
    choose(omars, "ann", "Enable")
    expect can_sign_in("ann")

    wait(15s)
    open_menu(bos, "ann")
    choose(adas, "ann", "Make monitoring officer")
    wait(15s)
    bos.click("Make field worker")
    expect listed(ada, "ann").role is :officer
    expect is_told(bos, "ann has been made a monitoring officer")
  })
}

test "a role isn't replaced from a menu that's behind" {
  play(() => {
    (_, (ada, _), (bo, _)) = (joined("ann"), invited("ada", :admin), invited("bo", :admin))
    (adas, bos) = (ada.open_tab("/people"), bo.open_tab("/people"))
    open_menu(bos, "ann")
    fall_behind(bos)
    choose(adas, "ann", "Make admin")
    expect bos.is_visible("Make admin")
    bos.click("Make monitoring officer")
    expect listed(ada, "ann").role is :admin and is_told(bos, "ann has been made an admin")
  })
}

test "a change to someone else doesn't stop a press in an open menu" {
  play(() => {
    _ = (joined("ann"), joined("zara"))
    (omar, (ada, _), (bo, _)) = (officer("omar"), invited("ada", :admin), invited("bo", :admin))
    (staff, choice) = each((omar, "Disable"), (bo, "Make monitoring officer"))
    tab = staff.open_tab("/people")
    open_menu(tab, "ann")
    choose(ada.open_tab("/people"), "zara", each("Disable", "Make admin"))
    wait(15s)
    tab.click(choice)
    ann = listed(ada, "ann")
    expect if choice == "Disable" { ann.is_disabled } else { ann.role is :officer }
  })
}
