import calls { Edit }
import sim
import tasks
import test_tabs { BrowserTab, css, open_tab }
import server/scenarios {
  Checkpoint, Reply, TestClient, anonymous, as_user, becomes_true, checkpoint, last_as_reply, start,
}
import ./helpers { joined, sign_in_by_form }
import ./main { play }

test "signing in takes the right password, which its owner can change" with scenarios, test_tabs {
  play(() => {
    (_, tab) = (joined("ann"), open_tab("/"))
    sign_in_by_form(tab, "ann", "a-wrong-one")
    expect tab.is_visible("Those details don't match an account.")
    sign_in_by_form(tab, "ann", "a-password")
    tab.visit("/account")
    tab.type("Current password", "a-password")
    tab.type("New password", "another-password")
    tab.click("Change password")
    expect tab.is_visible("Your password has been changed.")
  })
}

test "a request to join is refused, with a code or without, and makes no account" with scenarios {
  play(() => {
    code = each<Text?>(none, "", "123456")
    expect anonymous().send(Server.account.join("bo", "bo@example.com", "a-password", code)) fails e
      and e.kind is :forbidden
      and e.message == "You need an invitation to join."
    expect anonymous().send(Server.account.sign_in("bo@example.com", "a-password")) fails _
  })
}

test "a visitor gets the sign-in, and no way to create an account" with scenarios, test_tabs {
  play(() => {
    tab = open_tab("/groups")
    expect tab.is_visible("New to the team? Ask your monitoring officer to invite you.")
    expect tab.texts(css("button, a")) == ["Sign in", "Forgot your password?"]
  })
}

test "a screen that isn't there, or isn't theirs, tells a member so and leads to the villages"
    with scenarios, test_tabs {
  play(() => {
    (address, refusal) = each(
      ("/nowhere", "There's nothing at this address."),
      ("/people", "You don't have permission to do that."),
    )
    tab = joined("ann").open_tab(address)
    expect tab.is_visible(refusal)
    tab.click("Go to the villages")
    expect tab.texts(css("h1")) == ["Villages"]
  })
}

test "someone corrects the name that they were invited under" with scenarios, test_tabs {
  play(() => {
    ann = joined("ann")
    tab = ann.open_tab("/account")
    tab.type("Your name", "Anne Diallo")
    tab.click("Save name")
    expect tab.is_visible("Anne Diallo · Field worker")
  })
}
