import calls { Edit }
import sim
import tasks
import test_tabs { css }
import server/scenarios { TestClient, anonymous, checkpoint, kill, start, stored_rows, wait }
import ../share/samples { herders }
import ./account
import ./forms
import ./helpers {
  accepts, add_village, invited, mailed_code, pending, record, seen_person, signed_in,
}
import ./main { play }
import ./people
import ./reset
import ./roles { Role }

fn emails(staff: TestClient) -> List<Text> {
  staff.send(Server.people.list()).map(person => person.email).sorted()
}

fn id_of(staff: TestClient, name: Str) -> Text {
  everyone = staff.send(Server.people.list())
  copy (everyone.first_where(it => it.email == "{name}@example.com") else panic("not listed")).id
}

test "an admin invites someone as an officer, demotes them, and disables them"
    with scenarios, test_tabs {
  play(() => {
    (office, since) = (signed_in("admin").open_tab("/account"), checkpoint())
    office.click("People")
    office.click("Invite someone")
    office.type("Their name", "ann")
    office.type("Their email", "ann@example.com")
    office.type("Their role", "officer")
    office.click("Invite")
    anonymous().send(Server.reset.set_password(mailed_code("ann", since), "a-password"))

    ann = signed_in("ann")
    expect ann.send(Server.people.list()).size == 2
    wait(15s)  // The list comes to show that she has accepted.
    office.click("Change ann@example.com")
    office.click("Make field worker")
    expect ann.send(Server.people.list()) fails e and e.kind is :forbidden
    office.click("Change ann@example.com")
    office.click("Disable")
    expect office.texts(css("tbody tr"))
      == ["Admin admin@example.com Admin Active", "ann ann@example.com Field worker Disabled"]
    expect ann.send(Server.people.list()) fails e and e.kind is :signed_out
  })
}

test "officers can't give a role, or change their equals or an admin" with scenarios {
  play(() => {
    ((ann, _), _) = (invited("ann", :officer), invited("bo", :officer))
    inviting = Server.people.invite("cy", "cy@example.com", :officer)
    expect ann.send(inviting) fails e and e.kind is :forbidden
    for person in ann.send(Server.people.list()) {
      expect ann.send(Server.people.set_disabled(Seen.of(person), true)) fails e
        and e.kind is :forbidden
    }
  })
}

test "an officer disables a field worker, whose forms stay, and enables them again" with scenarios {
  play(() => {
    ((olga, _), (ann, ann_id)) = (invited("olga", :officer), invited("ann"))
    id = record(ann, add_village(ann, "Tudu"), "Herders", herders)
    expect ann.send(
      Server.people.set_disabled(seen_person(olga, id_of(olga, "olga")), true)
    ) fails e and e.kind is :forbidden

    olga.send(Server.people.set_disabled(seen_person(olga, ann_id), true))
    expect ann.send(Server.forms.one(id)) fails e and e.kind is :signed_out
    expect olga.send(Server.forms.one(id)).form.author == "ann"
    olga.send(Server.people.set_disabled(seen_person(olga, ann_id), false))
    expect signed_in("ann").send(Server.forms.one(id)).form.is_mine
  })
}

test "an officer may enable a field worker whom an admin disabled" with scenarios {
  play(() => {
    ((olga, _), (_, ann_id)) = (invited("olga", :officer), invited("ann"))
    admin = signed_in("admin")
    admin.send(Server.people.set_disabled(seen_person(admin, ann_id), true))
    olga.send(Server.people.set_disabled(seen_person(olga, ann_id), false))
    expect signed_in("ann").send(Server.account.me()).name == "ann"
  })
}

test "an admin can disable another, even the first, but not themselves" with scenarios {
  play(() => {
    ((ann, ann_id), first) = (invited("ann", :admin), signed_in("admin"))
    ann.send(Server.people.set_disabled(seen_person(ann, id_of(ann, "admin")), true))
    expect first.send(Server.people.list()) fails e and e.kind is :signed_out
    expect ann.send(Server.people.set_disabled(seen_person(ann, ann_id), true)) fails e
      and e.kind is :forbidden
  })
}

test "withdrawing an invitation ends its link, forgets the name and frees the address"
    with scenarios, test_tabs {
  play(() => {
    (olga, _) = invited("olga", :officer)
    ((id, code), (_, other_code)) = (pending(olga, "ann"), pending(olga, "bo"))
    expect stored_rows("names").any(row => row.key.contains(id))
    office = olga.open_tab("/people")
    office.click("Change ann@example.com")
    office.click("Withdraw invitation")
    expect office.texts(css("tbody tr")) == [
      "Admin admin@example.com Admin Active",
      "bo bo@example.com Field worker Invited",
      "olga olga@example.com Monitoring officer Active",
    ]
    expect not stored_rows("names").any(row => row.key.contains(id))
    expect anonymous().send(Server.reset.set_password(code, "a-password")) fails e
      and e.kind is :invalid
    expect anonymous().send(Server.account.sign_in("ann@example.com", "a-password")) fails e
      and e.message == "Those details don't match an account."
    anonymous().send(Server.reset.set_password(other_code, "a-password"))

    // A new invitation doesn't bring the old link back.
    (_, new_code) = pending(olga, "ann")
    expect anonymous().send(Server.reset.set_password(code, "a-password")) fails e
      and e.kind is :invalid
    anonymous().send(Server.reset.set_password(new_code, "a-password"))
    expect signed_in("ann").send(Server.account.me()).name == "ann"
  })
}

test "someone who has just accepted isn't withdrawn from a list that's behind" with scenarios {
  play(() => {
    admin = signed_in("admin")
    (id, code) = pending(admin, "ann")
    while_invited = seen_person(admin, id)
    anonymous().send(Server.reset.set_password(code, "a-password"))
    expect admin.send(Server.people.withdraw(while_invited)) fails e
      and e.message == "ann has accepted the invitation since you looked, so nothing was saved."
    expect admin.send(Server.people.withdraw(seen_person(admin, id))) fails e and e.code == "in_use"
    expect signed_in("ann").send(Server.account.me()).name == "ann"
  })
}

test "only someone of a higher rank withdraws or replaces an invitation" with scenarios {
  play(() => {
    role = each(Role.field_worker, Role.officer)
    (admin, (peer, _)) = (signed_in("admin"), invited("bo", role))
    (id, code) = pending(admin, "ann", role)
    expect peer.send(Server.people.withdraw(seen_person(admin, id))) fails e
      and e.kind is :forbidden
    expect peer.send(Server.people.invite("Amy", "ann@example.com", :field_worker)) fails e
      and e.kind is :forbidden

    anonymous().send(Server.reset.set_password(code, "a-password"))
    me = signed_in("ann").send(Server.account.me())
    expect me.name == "ann" and me.role == role
  })
}

test "inviting someone who has already joined changes neither their name nor their role"
    with scenarios {
  play(() => {
    (admin, (ann, _)) = (signed_in("admin"), invited("ann"))
    expect admin.send(Server.people.invite("Amy", "ann@example.com", :officer)) fails e
      and e.kind is :invalid
    me = ann.send(Server.account.me())
    expect me.name == "ann" and me.role is :field_worker
  })
}

test "an invitation that's accepted and withdrawn at once ends as one or the other" (_: sim.Seed)
    with scenarios {
  play(() => {
    admin = signed_in("admin")
    (id, code) = pending(admin, "ann")
    seen = seen_person(admin, id)
    (accepting, withdrawing) = simulate(
      only: [],
      () => tasks.all(
        () => anonymous().post_call(Server.reset.set_password(code, "a-password")),
        () => admin.post_call(Server.people.withdraw(seen)),
      ),
    )

    has_joined = accepting.status() < 300
    expect (withdrawing.status() < 300) == not has_joined
    expect emails(admin).has("ann@example.com") == has_joined
    expect stored_rows("names").any(row => row.key.contains(id)) == has_joined
  })
}

test "of two admins who demote or disable each other at once, one is left" (_: sim.Seed)
    with scenarios {
  play(() => {
    ((ann, ann_id), first) = (invited("ann", :admin), signed_in("admin"))
    (admins, demotes) = ([first, ann], each(true, false))
    rivals = [seen_person(first, ann_id), seen_person(ann, id_of(ann, "admin"))]
    replies = simulate(only: [], () => tasks.map_index(2, i => {
      if demotes {
        admins[i].post_call(Server.people.set_role(rivals[i], :officer))
      } else {
        admins[i].post_call(Server.people.set_disabled(rivals[i], true))
      }
    }))

    winner = replies.find_where(reply => reply.status() < 300) else panic("both were refused")
    everyone = admins[winner].send(Server.people.list())
    expect everyone.count(person => person.role is :admin and not person.is_disabled) == 1
  })
}

test "disabling an admin withdraws her open invitations for good, and those who accepted stay"
    with scenarios, test_tabs {
  play(() => {
    (admin, (ada, ada_id)) = (signed_in("admin"), invited("ada", :admin))
    ((_, to_bea), (_, to_cy)) = (pending(ada, "bea", :admin), pending(ada, "cy"))
    expect accepts(to_cy)
    office = admin.open_tab("/people")
    office.click("Change ada@example.com")
    office.click("Disable")
    expect not accepts(to_bea)
    expect office.texts(css("tbody tr")) == [
      "ada ada@example.com Admin Disabled",
      "Admin admin@example.com Admin Active",
      "cy cy@example.com Field worker Active",
    ]
    expect signed_in("cy").send(Server.account.me()).name == "cy"

    admin.send(Server.people.set_disabled(seen_person(admin, ada_id), false))
    expect not accepts(to_bea)
    (_, afresh) = pending(admin, "bea")
    expect not accepts(to_bea) and accepts(afresh)
  })
}

test "a lower role ends the invitations that someone last sent, even after a restart"
    with scenarios {
  play(() => {
    (admin, (olga, olga_id)) = (signed_in("admin"), invited("olga", :officer))
    ((_, to_dan), _) = (pending(olga, "dan"), pending(olga, "eve"))
    (_, newer_to_eve) = pending(admin, "eve")
    kill()
    start([])
    role = each(Role.field_worker, Role.officer, Role.admin)
    admin.send(Server.people.set_role(seen_person(admin, olga_id), role))
    expect accepts(to_dan) == (role is not :field_worker)
    expect accepts(newer_to_eve)
  })
}

test "an invitation that's sent or accepted as its sender is removed isn't left open" (_: sim.Seed)
    with scenarios {
  play(() => {
    (admin, (ada, ada_id)) = (signed_in("admin"), invited("ada", :admin))
    ((_, to_bea), demotes) = (pending(ada, "bea", :admin), each(true, false))
    removal = if demotes {
      Server.people.set_role(seen_person(admin, ada_id), :officer)
    } else {
      Server.people.set_disabled(seen_person(admin, ada_id), true)
    }

    (has_joined, _, _) = simulate(
      only: [],
      () => tasks.all(
        () => accepts(to_bea),
        () => ada.post_call(Server.people.invite("cy", "cy@example.com", :admin)),
        () => admin.send(removal),
      ),
    )

    joiners: List<Text> = if has_joined { ["bea@example.com"] } else { [] }
    expect emails(admin) == ["ada@example.com", "admin@example.com"] + joiners
    expect not admin.send(Server.people.list()).any(person => person.is_invited)
  })
}

test "an invitation is still its sender's after someone else has changed its role" with scenarios {
  play(() => {
    (admin, (omar, omar_id)) = (signed_in("admin"), invited("omar", :officer))
    ((bo, bo_id), (id, code)) = (invited("bo", :admin), pending(omar, "cy"))
    bo.send(Server.people.set_role(seen_person(bo, id), :admin))
    leaver_id = each(omar_id, bo_id)
    admin.send(Server.people.set_disabled(seen_person(admin, leaver_id), true))
    expect accepts(code) == (leaver_id == bo_id)
  })
}

test "of two admins who decide about one person at once, just one is heard" (_: sim.Seed)
    with scenarios {
  play(() => {
    (first, (ada, _)) = (signed_in("admin"), invited("ada", :admin))
    (id, _) = pending(first, "cy")
    seen = seen_person(first, id)
    other = each(
      Server.people.set_role(seen, :admin),
      Server.people.set_disabled(seen, true),
      Server.people.withdraw(seen),
    )

    (promoting, other_reply) = simulate(
      only: [],
      () => tasks.all(
        () => first.post_call(Server.people.set_role(seen, :officer)),
        () => ada.post_call(other),
      ),
    )

    is_promoted = promoting.status() < 300
    expect (other_reply.status() < 300) == not is_promoted
    everyone = first.send(Server.people.list())
    expect everyone.any(it => it.id == id and it.role is :officer) == is_promoted
  })
}

test "nobody keeps from being disabled by changing their name" with scenarios {
  play(() => {
    (admin, (ann, id)) = (signed_in("admin"), invited("ann"))
    seen = seen_person(admin, id)
    _ = ann.send(Server.account.rename(Edit.of(UserName("ann"), UserName("Anna"))))
    admin.send(Server.people.set_disabled(seen, true))
    expect seen_person(admin, id).value.is_disabled
  })
}
