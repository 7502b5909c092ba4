// What officers and admins do to other people's accounts. Each can change those of a lower rank,
// and admins can also demote or disable each other. Nobody can change their own, so an admin is
// always left.
//
// Nothing here sets a password or an address, since whoever can do that can sign in as anyone, and
// read what's private to them. People choose their own passwords, by a link that's mailed to them.
import calls { Seen }
import server/backend { After, Staff, Tx }
import server/members { Member }
import server/password_reset
import ../share/stale
import ../share/words
import ./account
import ./account_mail
import ./roles { Role }
import ./rows { OpenInvitation, UserName }
import ./state { database, State }

// If the role went to whoever joined first, a stranger could take over a new server. If no admin
// can sign in, a new ADMIN_EMAIL adds another, who can then disable the old ones.
pub fn add_first_admin() {
  members.add_admin_from_env_with(
    "ADMIN_EMAIL",
    "ADMIN_PASSWORD",
    database,
    Role.admin.rank(),
    (draft, admin) => { draft.state.names.insert(admin.id, "Admin") },
  )
}

pub data Person {
  key id: Text,
  name: Text,
  email: Text,
  role: Role,
  is_invited: Bool,
  is_disabled: Bool,
  decision_count: Int,
  may_change: Bool,
}

export query list(staff: Staff) -> List<Person> {
  database.members().list().items.map(member => shown(staff, database.state(), member))
}

fn shown(staff: Staff, db: State, member: Member) -> Person {
  Person {
    id: member.id,
    name: account.name_of(db, member.id),
    email: member.name,
    role: roles.with_rank(member.role),
    is_invited: member.invited,
    is_disabled: member.disabled,
    decision_count: db.decision_counts.get(member.id) else 0,
    may_change: member.role < staff.role
      or (member.role == staff.role and staff.role >= Role.admin.rank() and member.id != staff.id),
  }
}

// Refuses a stale decision about someone (see share/stale.stet).
fn check_is_as_seen(staff: Staff, db: State, tx: Tx, seen: Seen<Person>) {
  member =
    tx.members.get(seen.value.id) else fail calls.not_found("That invitation has been withdrawn.")
  now = shown(staff, db, member)

  // The name is left out, or someone could keep from being disabled by changing it again and again.
  // Whether the caller may change them is tested later, with a refusal of its own.
  seen.check_unchanged(
    Person { ..now, name: seen.value.name, may_change: seen.value.may_change },
    message: "{now.name} has {changes_since(seen.value, now)} since you looked, so nothing was saved.",
  )
}

// This goes on from "NAME has".
fn changes_since(seen: Person, now: Person) -> Text {
  var changes = List<Text>()
  if now.role != seen.role { changes.push("been made {now.role.in_sentence}") }
  if now.is_disabled != seen.is_disabled {
    changes.push(if now.is_disabled { "been disabled" } else { "been enabled" })
  }

  if now.is_invited != seen.is_invited { changes.push("accepted the invitation") }
  if not changes.is_empty() { return words.list(changes) }
  if now.is_invited {
    "been invited again or changed and changed back"
  } else {
    "been changed and changed back"
  }
}

// Whether this person's role, status and number of decisions are just as they were seen.
spec fn is_as_seen(db: State, tx: Tx, seen: Person) -> Bool {
  tx.members.get(seen.id) is some(member)
    and seen.role == roles.with_rank(member.role)
    and seen.is_disabled == member.disabled
    and seen.is_invited == member.invited
    and seen.decision_count == (db.decision_counts.row(seen.id) else 0)
}

fn count_decision(edit db: State, id: Str) {
  db.decision_counts.put(id, (db.decision_counts.get(id) else 0) + 1)
}

// Adds a member, mails them a link, and returns their id. Until they've used it, inviting them
// again sends a new one. `seen` is how the sender saw that address listed, if it was.
//
// Checking the mail settings needs a port, which a transaction can't use. So this returns `After`,
// and Invitation's `save` is the transaction.
export mutation invite(
  _: Staff,
  name: UserName,
  email: Text,
  role: Role,
  seen: Person? = none,
) -> After<Invitation, Text> {
  account_mail.check_can_send()
  After(Invitation { name, email, role, seen })
}

data Invitation { name: UserName, email: Text, role: Role, seen: Person? }

Invitation is backend.Change {
  fn save(self, staff: Staff, edit db: State, edit tx: Tx) -> Text {
    claim if succeeds {
      any password_reset.invite(_, _, _, _) returned invitee {
        db.invitations.row(invitee.id)?.sender_id == tx.user_id
      }
    }

    if @role is not :field_worker { roles.check_is_admin(staff.role) }
    member = password_reset.invite(edit tx, @email, members.as_staff(staff), database)

    // That call makes an account or finds an open invitation's, and a new one has no name yet.
    was_invited = db.names.has(member.id)
    @check_is_as_seen(if was_invited { shown(staff, db, member) } else { none })
    count_decision(edit db, member.id)
    members.set_role(edit tx, member.id, @role.rank(), members.as_staff(staff), database)
    account.set_name(edit db, member.id, @name)
    db.invitations.put(member.id, OpenInvitation { sender_id: tx.user_id })
    member.id
  }
}

// `listed` is the address's open invitation, if it has one. A change to that only makes this one
// stale if this would undo it.
fn Invitation.check_is_as_seen(self, listed: Person?) {
  if listed == @seen { return }
  change = match listed {
    none => "That invitation has been withdrawn"
    some(now) if now.role != @role => "{now.name} is already invited as {now.role.in_sentence}"
    some(_) => return
  }

  fail calls.invalid("{change}, so nothing was saved. Press Invite again to go ahead.")
    .with_code(stale.code)
}

// Removes someone who hasn't accepted, which ends their link and frees their address.
export mutation withdraw(staff: Staff, edit db: State, edit tx: Tx, seen: Seen<Person>) {
  claim if succeeds { is_as_seen(old db, old tx, seen.value) }

  check_is_as_seen(staff, db, tx, seen)
  remove_invited(staff, edit db, edit tx, seen.value.id)
}

fn remove_invited(staff: Staff, edit db: State, edit tx: Tx, id: Str) {
  members.withdraw_invitation(edit tx, id, members.as_staff(staff), database)
  db.names.remove(id)
  db.invitations.remove(id)
  db.decision_counts.remove(id)
}

// Otherwise someone who's removed could come back through a second address of their own.
fn withdraw_sent_by(staff: Staff, edit db: State, edit tx: Tx, sender_id: Str) {
  claim if succeeds { withdraws_just(old db, db, sender_id) }
  claim if succeeds {
    every id: Text {
      if (old db).invitations.row(id)?.sender_id == sender_id {
        members.withdraw_invitation(_, id, _, _) returned _
      }
    }
  }

  // No other is withdrawn, not even one from before senders were recorded.
  claim before members.withdraw_invitation(_, id, _, _) {
    (old db).invitations.row(id)?.sender_id == sender_id
  }

  sent = db.invitations.all_with_key(it => it.sender, sender_id).keys()
  for done, id in sent {
    invariant every other: Text {
      db.invitations.row(other)
        == if sent[..done].has(other) { none } else { (old db).invitations.row(other) }
    }

    invariant every other in sent[..done] { members.withdraw_invitation(_, other, _, _) returned _ }

    remove_invited(staff, edit db, edit tx, id)
  }
}

export mutation set_role(
  staff: Staff,
  edit db: State,
  edit tx: Tx,
  seen: Seen<Person>,
  role: Role,
) {
  claim if succeeds { is_as_seen(old db, old tx, seen.value) }
  claim if succeeds {
    if (old tx).members.get(seen.value.id) is some(was) and role.rank() < was.role {
      withdraws_just(old db, db, seen.value.id)
    } else {
      only_counts(old db, db, seen.value.id)
    }
  }

  roles.check_is_admin(staff.role)
  check_is_as_seen(staff, db, tx, seen)
  id = seen.value.id
  count_decision(edit db, id)
  is_demotion = tx.members.get(id) is some(member) and role.rank() < member.role
  members.set_role(edit tx, id, role.rank(), members.as_staff(staff), database)
  if is_demotion { withdraw_sent_by(staff, edit db, edit tx, id) }
}

// For someone who has left. They're signed out and can't sign in, and their rows stay.
export mutation set_disabled(
  staff: Staff,
  edit db: State,
  edit tx: Tx,
  seen: Seen<Person>,
  is_disabled: Bool,
) {
  claim if succeeds { is_as_seen(old db, old tx, seen.value) }
  claim if succeeds {
    if is_disabled {
      withdraws_just(old db, db, seen.value.id)
    } else {
      only_counts(old db, db, seen.value.id)
    }
  }

  check_is_as_seen(staff, db, tx, seen)
  id = seen.value.id
  count_decision(edit db, id)
  if is_disabled {
    members.disable(edit tx, id, members.as_staff(staff), database)
    withdraw_sent_by(staff, edit db, edit tx, id)
  } else {
    members.enable(edit tx, id, members.as_staff(staff), database)
  }
}

// Whether all of this sender's open invitations are gone, and everyone else's are as they were.
spec fn withdraws_just(before: State, after: State, sender_id: Str) -> Bool {
  every id: Text {
    after.invitations.row(id)
      == if before.invitations.row(id)?.sender_id == sender_id {
        none
      } else {
        before.invitations.row(id)
      }
  }
}

// Whether the only change is that a decision about this person has been counted.
spec fn only_counts(before: State, after: State, id: Str) -> Bool {
  identical(after, State { ..before, decision_counts: after.decision_counts })
    and after.decision_counts.differs_only_at(before.decision_counts, id)
    and after.decision_counts.row(id) == (before.decision_counts.row(id) else 0) + 1
}
