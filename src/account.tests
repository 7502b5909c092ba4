import calls { Edit }
import sim
import tasks
import test_tabs { BrowserTab, css, open_tab }
import server/scenarios {
  Checkpoint, Reply, TestClient, anonymous, as_user, becomes_true, checkpoint, last_as_reply, start,
}
import ./helpers { joined, officer, rename_to, set_disabled, sign_in_by_form, signed_in }
import ./main { play }
import ./people

const name_is_taken = "Someone else on the team has that name."

test "signing in takes the right password, which its owner can change" with scenarios, test_tabs {
  play(() => {
    (_, tab) = (joined("ann"), open_tab("/"))
    sign_in_by_form(tab, "ann", "a-wrong-one")
    expect tab.is_visible("Those details don't match an account.")
    sign_in_by_form(tab, "ann", "a-password")
    tab.visit("/account")
    tab.type("Current password", "a-password")
    tab.type("New password", "another-password")
    tab.click("Change password")
    expect tab.is_visible("Your password has been changed.")
  })
}

test "a request to join is refused, with a code or without, and makes no account" with scenarios {
  play(() => {
    code = each<Text?>(none, "", "123456")
    expect anonymous().send(Server.account.join("bo", "bo@example.com", "a-password", code)) fails e
      and e.kind is :forbidden
      and e.message == "You need an invitation to join."
    expect anonymous().send(Server.account.sign_in("bo@example.com", "a-password")) fails _
  })
}

test "a visitor gets the sign-in, and no way to create an account" with scenarios, test_tabs {
  play(() => {
    tab = open_tab("/groups")
    expect tab.is_visible("New to the team? Ask your monitoring officer to invite you.")
    expect tab.texts(css("button, a")) == ["Sign in", "Forgot your password?"]
  })
}

test "a screen that isn't there, or isn't theirs, tells a member so and leads to the villages"
    with scenarios, test_tabs {
  play(() => {
    (address, refusal) = each(
      ("/nowhere", "There's nothing at this address."),
      ("/people", "You don't have permission to do that."),
    )
    tab = joined("ann").open_tab(address)
    expect tab.is_visible(refusal)
    tab.click("Go to the villages")
    expect tab.texts(css("h1")) == ["Villages"]
  })
}

test "someone corrects the name that they were invited under" with scenarios, test_tabs {
  play(() => {
    ann = joined("ann")
    tab = ann.open_tab("/account")
    tab.type("Your name", "Anne Diallo")
    tab.click("Save name")
    expect tab.is_visible("Anne Diallo · Field worker")
  })
}

test "nobody takes a colleague's name, even once that colleague is disabled"
    with scenarios, test_tabs {
  play(() => {
    (admin, ann, _) = (signed_in("admin"), joined("ann"), officer())
    set_disabled(admin, "olga", each(false, true))
    tab = ann.open_tab("/account")
    tab.type("Your name", " OLGA")
    tab.click("Save name")
    expect ann.send(Server.account.me()).name == "ann" and tab.is_visible(name_is_taken)

    office = admin.open_tab("/people")
    office.click("Invite someone")
    office.type("Their name", "olga")
    office.type("Their email", "other@example.com")
    office.click("Invite")
    expect office.is_visible(name_is_taken) and office.count(css("tbody tr")) == 3

    for name in ["ANN", "Olga B."] {
      rename_to(ann, name)
      expect ann.send(Server.account.me()).name == name
    }
  })
}

test "of three people who take a name at once, exactly one gets it" (_: sim.Seed) with scenarios {
  play(() => {
    (admin, ann, bo) = (signed_in("admin"), joined("ann"), joined("bo"))
    (first, second, third) = simulate(
      only: [],
      () => tasks.all(
        () => ann.post_call(Server.account.rename(Edit.of(UserName("ann"), UserName("Musa")))),
        () => bo.post_call(Server.account.rename(Edit.of(UserName("bo"), UserName("MUSA")))),
        () => admin.post_call(Server.people.invite("musa", "musa@example.com", :field_worker)),
      ),
    )

    expect [first, second, third].count(reply => reply.contains(name_is_taken)) == 2
    expect admin.send(Server.people.list()).count(it => it.name.lower_ascii() == "musa") == 1
  })
}

test "an admin who's added by the settings may share a name, and both may respell it"
    with scenarios {
  play(() => {
    start(["ADMIN_EMAIL=second@example.com"])
    (first, second) = (signed_in("admin"), signed_in("second"))
    expect second.send(Server.people.list()).map(person => person.name) == ["Admin", "Admin"]
    rename_to(first, "ADMIN")
    rename_to(second, "admin")

    // Once they've given it up, it's someone else's.
    rename_to(second, "Musa")
    expect rename_to(second, "Admin") fails e and e.message == name_is_taken
  })
}
