// What officers and admins do to other people's accounts. Each can change those of a lower rank,
// and admins can also demote or disable each other. Nobody can change their own, so an admin is
// always left.
//
// Nothing here sets a password or an address, since whoever can do that can sign in as anyone, and
// read what's private to them. People choose their own passwords, by a link that's mailed to them.
import server/backend { After, Staff, Tx }
import server/members
import server/password_reset
import ./account
import ./account { UserName }
import ./account_mail
import ./roles
import ./roles { Role }
import ./rows { OpenInvitation }
import ./state { database, State }

// If the role went to whoever joined first, a stranger could take over a new server. If no admin
// can sign in, a new ADMIN_EMAIL adds another, who can then disable the old ones.
pub fn add_first_admin() {
  members.add_admin_from_env_with(
    "ADMIN_EMAIL",
    "ADMIN_PASSWORD",
    database,
    Role.admin.rank(),
    (draft, admin) => { draft.state.names.insert(admin.id, "Admin") },
  )
}

pub data Person {
  key id: Text,
  name: Text,
  email: Text,
  role: Role,
  is_invited: Bool,
  is_disabled: Bool,
  may_change: Bool,
}

export query list(staff: Staff) -> List<Person> {
  database.members().list().items.map(member => Person {
    id: member.id,
    name: account.name_of(database.state(), member.id),
    email: member.name,
    role: roles.with_rank(member.role),
    is_invited: member.invited,
    is_disabled: member.disabled,
    may_change: member.role < staff.role
      or (member.role == staff.role and staff.role >= Role.admin.rank() and member.id != staff.id),
  })
}

// Adds a member, and mails them a link. Until they've used it, inviting them again sends a new one.
// Checking the mail settings needs a port, which a transaction can't use. So this returns `After`,
// and Invitation's `save` is the transaction.
export mutation invite(_: Staff, name: UserName, email: Text, role: Role) -> After<Invitation, ()> {
  account_mail.check_can_send()
  After(Invitation { name, email, role })
}

data Invitation { name: UserName, email: Text, role: Role }

Invitation is backend.Change {
  fn save(self, staff: Staff, edit db: State, edit tx: Tx) {
    claim if succeeds {
      any password_reset.invite(_, _, _, _) returned invitee {
        db.invitations.row(invitee.id)?.sender_id == tx.user_id
      }
    }

    if @role is not :field_worker { roles.check_is_admin(staff.role) }
    member = password_reset.invite(edit tx, @email, members.as_staff(staff), database)
    members.set_role(edit tx, member.id, @role.rank(), members.as_staff(staff), database)
    account.set_name(edit db, member.id, @name)
    db.invitations.put(member.id, OpenInvitation { sender_id: tx.user_id })
  }
}

// Removes someone who hasn't accepted, which ends their link and frees their address.
export mutation withdraw(staff: Staff, edit db: State, edit tx: Tx, id: Text) {
  members.withdraw_invitation(edit tx, id, members.as_staff(staff), database)
  db.names.remove(id)
  db.invitations.remove(id)
}

// Otherwise someone who's removed could come back through a second address of their own.
fn withdraw_sent_by(staff: Staff, edit db: State, edit tx: Tx, sender_id: Str) {
  claim if succeeds { withdraws_just(old db, db, sender_id) }
  claim if succeeds {
    every id: Text {
      if (old db).invitations.row(id)?.sender_id == sender_id {
        members.withdraw_invitation(_, id, _, _) returned _
      }
    }
  }

  // No other is withdrawn, not even one from before senders were recorded.
  claim before members.withdraw_invitation(_, id, _, _) {
    (old db).invitations.row(id)?.sender_id == sender_id
  }

  sent = db.invitations.all_with_key(it => it.sender, sender_id).keys()
  for done, id in sent {
    invariant every other: Text {
      db.invitations.row(other)
        == if sent[..done].has(other) { none } else { (old db).invitations.row(other) }
    }

    invariant every other in sent[..done] { members.withdraw_invitation(_, other, _, _) returned _ }

    withdraw(staff, edit db, edit tx, id)
  }
}

export mutation set_role(staff: Staff, edit db: State, edit tx: Tx, id: Text, role: Role) {
  claim if succeeds {
    if (old tx).members.get(id) is some(was) and role.rank() < was.role {
      withdraws_just(old db, db, id)
    } else {
      identical(db, old db)
    }
  }

  roles.check_is_admin(staff.role)
  is_demotion = tx.members.get(id) is some(member) and role.rank() < member.role
  members.set_role(edit tx, id, role.rank(), members.as_staff(staff), database)
  if is_demotion { withdraw_sent_by(staff, edit db, edit tx, id) }
}

// For someone who has left. They're signed out and can't sign in, and their rows stay.
export mutation set_disabled(
  staff: Staff,
  edit db: State,
  edit tx: Tx,
  id: Text,
  is_disabled: Bool,
) {
  claim if succeeds {
    if is_disabled { withdraws_just(old db, db, id) } else { identical(db, old db) }
  }

  if is_disabled {
    members.disable(edit tx, id, members.as_staff(staff), database)
    withdraw_sent_by(staff, edit db, edit tx, id)
  } else {
    members.enable(edit tx, id, members.as_staff(staff), database)
  }
}

// Whether all of this sender's open invitations are gone, and everyone else's are as they were.
spec fn withdraws_just(before: State, after: State, sender_id: Str) -> Bool {
  every id: Text {
    after.invitations.row(id)
      == if before.invitations.row(id)?.sender_id == sender_id {
        none
      } else {
        before.invitations.row(id)
      }
  }
}
