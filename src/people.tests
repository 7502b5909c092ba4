import calls { Edit }
import sim
import tasks
import test_tabs { css }
import server/scenarios { TestClient, anonymous, checkpoint, kill, start, stored_rows, wait }
import ../share/samples { herders }
import ./account
import ./forms
import ./helpers {
  accepts, add_village, invite, joined, listed, mailed_code, officer, record, set_disabled,
  set_role, signed_in,
}
import ./main { play }
import ./people
import ./reset
import ./roles { Role }

fn emails(staff: TestClient) -> List<Text> {
  staff.send(Server.people.list()).map(person => person.email).sorted()
}

test "an admin invites someone as an officer, demotes them, and disables them"
    with scenarios, test_tabs {
  play(() => {
    (office, since) = (signed_in("admin").open_tab("/account"), checkpoint())
    office.click("People")
    office.click("Invite someone")
    office.type("Their name", "ann")
    office.type("Their email", "ann@example.com")
    office.type("Their role", "officer")
    office.click("Invite")
    anonymous().send(Server.reset.set_password(mailed_code("ann", since), "a-password"))

    ann = signed_in("ann")
    expect ann.send(Server.people.list()).size == 2
    wait(15s)  // The list comes to show that she has accepted.
    office.click("Change ann@example.com")
    office.click("Make field worker")
    expect ann.send(Server.people.list()) fails e and e.kind is :forbidden
    office.click("Change ann@example.com")
    office.click("Disable")
    expect office.texts(css("tbody tr"))
      == ["Admin admin@example.com Admin Active", "ann ann@example.com Field worker Disabled"]
    expect ann.send(Server.people.list()) fails e and e.kind is :signed_out
  })
}

test "inviting someone returns the id that they're listed under" with scenarios {
  play(() => {
    admin = signed_in("admin")
    id = admin.send(Server.people.invite("ann", "ann@example.com", :field_worker))
    expect listed(admin, "ann").id == id
  })
}

test "officers can't give a role, or change their equals or an admin" with scenarios {
  play(() => {
    (ann, _) = (officer("ann"), officer("bo"))
    inviting = Server.people.invite("cy", "cy@example.com", :officer)
    expect ann.send(inviting) fails e and e.kind is :forbidden
    for person in ann.send(Server.people.list()) {
      expect ann.send(Server.people.set_disabled(Seen.of(person), true)) fails e
        and e.kind is :forbidden
    }
  })
}

test "an officer disables a field worker, whose forms stay, and enables them again" with scenarios {
  play(() => {
    (olga, ann) = (officer(), joined("ann"))
    id = record(ann, add_village(ann, "Tudu"), "Herders", herders)
    expect ann.send(Server.people.set_disabled(Seen.of(listed(olga, "olga")), true)) fails e
      and e.kind is :forbidden

    set_disabled(olga, "ann", true)
    expect ann.send(Server.forms.one(id)) fails e and e.kind is :signed_out
    expect olga.send(Server.forms.one(id)).form.author == "ann"
    set_disabled(olga, "ann", false)
    expect signed_in("ann").send(Server.forms.one(id)).form.is_mine
  })
}

test "an officer may enable a field worker whom an admin disabled" with scenarios {
  play(() => {
    (olga, _) = (officer(), joined("ann"))
    admin = signed_in("admin")
    set_disabled(admin, "ann", true)
    set_disabled(olga, "ann", false)
    expect signed_in("ann").send(Server.account.me()).name == "ann"
  })
}

test "an admin can disable another, even the first, but not themselves" with scenarios {
  play(() => {
    (ann, first) = (joined("ann", :admin), signed_in("admin"))
    set_disabled(ann, "admin", true)
    expect first.send(Server.people.list()) fails e and e.kind is :signed_out
    expect set_disabled(ann, "ann", true) fails e and e.kind is :forbidden
  })
}

test "withdrawing an invitation ends its link, forgets the name and frees the address"
    with scenarios, test_tabs {
  play(() => {
    olga = officer()
    (code, other_code) = (invite(olga, "ann"), invite(olga, "bo"))
    id = listed(olga, "ann").id
    expect stored_rows("names").any(row => row.key.contains(id))
    office = olga.open_tab("/people")
    office.click("Change ann@example.com")
    office.click("Withdraw invitation")
    expect office.texts(css("tbody tr")) == [
      "Admin admin@example.com Admin Active",
      "bo bo@example.com Field worker Invited",
      "olga olga@example.com Monitoring officer Active",
    ]
    expect not stored_rows("names").any(row => row.key.contains(id))
    expect anonymous().send(Server.reset.set_password(code, "a-password")) fails e
      and e.kind is :invalid
    expect anonymous().send(Server.account.sign_in("ann@example.com", "a-password")) fails e
      and e.message == "Those details don't match an account."
    anonymous().send(Server.reset.set_password(other_code, "a-password"))

    // A new invitation doesn't bring the old link back.
    new_code = invite(olga, "ann")
    expect anonymous().send(Server.reset.set_password(code, "a-password")) fails e
      and e.kind is :invalid
    anonymous().send(Server.reset.set_password(new_code, "a-password"))
    expect signed_in("ann").send(Server.account.me()).name == "ann"
  })
}

test "only someone of a higher rank withdraws or replaces an invitation" with scenarios {
  play(() => {
    role = each(Role.field_worker, Role.officer)
    (admin, peer) = (signed_in("admin"), joined("bo", role))
    code = invite(admin, "ann", role)
    expect peer.send(Server.people.withdraw(Seen.of(listed(admin, "ann")))) fails e
      and e.kind is :forbidden
    expect peer.send(Server.people.invite("Amy", "ann@example.com", :field_worker)) fails e
      and e.kind is :forbidden

    anonymous().send(Server.reset.set_password(code, "a-password"))
    me = signed_in("ann").send(Server.account.me())
    expect me.name == "ann" and me.role == role
  })
}

test "inviting someone who has already joined changes neither their name nor their role"
    with scenarios {
  play(() => {
    (admin, ann) = (signed_in("admin"), joined("ann"))
    expect admin.send(Server.people.invite("Amy", "ann@example.com", :officer)) fails e
      and e.kind is :invalid
    me = ann.send(Server.account.me())
    expect me.name == "ann" and me.role is :field_worker
  })
}

test "an invitation that's accepted and withdrawn at once ends as one or the other" (_: sim.Seed)
    with scenarios {
  play(() => {
    admin = signed_in("admin")
    code = invite(admin, "ann")
    seen = Seen.of(listed(admin, "ann"))
    (accepting, withdrawing) = simulate(
      only: [],
      () => tasks.all(
        () => anonymous().post_call(Server.reset.set_password(code, "a-password")),
        () => admin.post_call(Server.people.withdraw(seen)),
      ),
    )

    has_joined = accepting.status() < 300
    expect (withdrawing.status() < 300) == not has_joined
    expect emails(admin).has("ann@example.com") == has_joined
    expect stored_rows("names").any(row => row.key.contains(seen.value.id)) == has_joined
  })
}

test "of two admins who demote or disable each other at once, one is left" (_: sim.Seed)
    with scenarios {
  play(() => {
    (ann, first) = (joined("ann", :admin), signed_in("admin"))
    (admins, demotes) = ([first, ann], each(true, false))
    rivals = [Seen.of(listed(first, "ann")), Seen.of(listed(ann, "admin"))]
    replies = simulate(only: [], () => tasks.map_index(2, i => {
      if demotes {
        admins[i].post_call(Server.people.set_role(rivals[i], :officer))
      } else {
        admins[i].post_call(Server.people.set_disabled(rivals[i], true))
      }
    }))

    winner = replies.find_where(reply => reply.status() < 300) else panic("both were refused")
    everyone = admins[winner].send(Server.people.list())
    expect everyone.count(person => person.role is :admin and not person.is_disabled) == 1
  })
}

test "disabling an admin withdraws her open invitations for good, and those who accepted stay"
    with scenarios, test_tabs {
  play(() => {
    (admin, ada) = (signed_in("admin"), joined("ada", :admin))
    (to_bea, to_cy) = (invite(ada, "bea", :admin), invite(ada, "cy"))
    expect accepts(to_cy)
    office = admin.open_tab("/people")
    office.click("Change ada@example.com")
    office.click("Disable")
    expect not accepts(to_bea)
    expect office.texts(css("tbody tr")) == [
      "ada ada@example.com Admin Disabled",
      "Admin admin@example.com Admin Active",
      "cy cy@example.com Field worker Active",
    ]
    expect signed_in("cy").send(Server.account.me()).name == "cy"

    set_disabled(admin, "ada", false)
    expect not accepts(to_bea)
    afresh = invite(admin, "bea")
    expect not accepts(to_bea) and accepts(afresh)
  })
}

test "a lower role ends the invitations that someone last sent, even after a restart"
    with scenarios {
  play(() => {
    (admin, olga) = (signed_in("admin"), officer())
    (to_dan, _) = (invite(olga, "dan"), invite(olga, "eve"))
    newer_to_eve = invite(admin, "eve")
    kill()
    start([])
    role = each(Role.field_worker, Role.officer, Role.admin)
    set_role(admin, "olga", role)
    expect accepts(to_dan) == (role is not :field_worker)
    expect accepts(newer_to_eve)
  })
}

test "an invitation that's sent or accepted as its sender is removed isn't left open" (_: sim.Seed)
    with scenarios {
  play(() => {
    (admin, ada) = (signed_in("admin"), joined("ada", :admin))
    (to_bea, demotes) = (invite(ada, "bea", :admin), each(true, false))
    removal = if demotes {
      Server.people.set_role(Seen.of(listed(admin, "ada")), :officer)
    } else {
      Server.people.set_disabled(Seen.of(listed(admin, "ada")), true)
    }

    (has_joined, _, _) = simulate(
      only: [],
      () => tasks.all(
        () => accepts(to_bea),
        () => ada.post_call(Server.people.invite("cy", "cy@example.com", :admin)),
        () => admin.send(removal),
      ),
    )

    joiners: List<Text> = if has_joined { ["bea@example.com"] } else { [] }
    expect emails(admin) == ["ada@example.com", "admin@example.com"] + joiners
    expect not admin.send(Server.people.list()).any(person => person.is_invited)
  })
}

test "an invitation is still its sender's after someone else has changed its role" with scenarios {
  play(() => {
    (admin, omar) = (signed_in("admin"), officer("omar"))
    (bo, code) = (joined("bo", :admin), invite(omar, "cy"))
    set_role(bo, "cy", :admin)
    leaver = each("omar", "bo")
    set_disabled(admin, leaver, true)
    expect accepts(code) == (leaver == "bo")
  })
}
