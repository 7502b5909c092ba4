import test_tabs { open_tab }
import server/scenarios { anonymous, checkpoint, wait }
import ./account
import ./helpers { invite, joined, mailed_code, sign_in_by_form, signed_in }
import ./main { play }

test "a mailed link replaces a forgotten password, and works once" with scenarios, test_tabs {
  play(() => {
    (old_session, tab, since) = (joined("ann"), open_tab("/"), checkpoint())
    tab.click("Forgot your password?")
    tab.type("Email", "ann@example.com")
    tab.click("Send a link")
    code = mailed_code("ann", since)

    tab.visit("/reset#{code}")
    tab.type("Password", "another-password")
    tab.click("Set password")
    tab.click("Sign in with it")
    sign_in_by_form(tab, "ann", "another-password")
    expect tab.is_visible("Sign out")
    expect old_session.send(Server.account.me()) fails e and e.kind is :signed_out
    expect anonymous().send(Server.reset.set_password(code, "a-third-password")) fails _
  })
}

test "a link works for as long as its mail says, and no longer" with scenarios {
  play(() => {
    (is_invitation, is_late) = (each(false, true), each(false, true))
    code = if is_invitation { invite(signed_in("admin"), "ann") } else { reset_code("ann") }
    lifetime = if is_invitation { 168h } else { 1h }
    wait(if is_late { lifetime + 1m } else { lifetime - 1m })
    reply = anonymous().post_call(Server.reset.set_password(code, "another-password"))
    expect reply.contains("has expired") == is_late
    signing_in = Server.account.sign_in("ann@example.com", "another-password")
    expect (anonymous().post_call(signing_in).status() == 200) == not is_late
  })
}

fn reset_code(name: Str) -> Text {
  (_, since) = (joined(name), checkpoint())
  anonymous().send(Server.reset.send_link("{name}@example.com"))
  mailed_code(name, since)
}
