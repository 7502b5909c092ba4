// What the server saves. Rows are held in memory, and each change is synced to a log on disk before
// the reply is sent. rules.stet has the rules that every change has to follow.
import time
import server/members
import server/private_rows { Private }
import server/saved_state { Checks, Tx }
import server/store
import ../share/same_names { can_be_seen, name_key }
import ./roles { Role }
import ./rows { FieldNotes, Form, OpenInvitation, UserName, Village }

part rules

pub type State {
  // By user id. Show these to others, and not email addresses.
  pub names: store.Table<Text, UserName, store.InMemory, NameIndexes> = store.Table(),

  // The open invitations, by the invited person's id. Those from before senders were recorded have
  // no row, and so belong to nobody.
  pub invitations: store.Table<Text, OpenInvitation, store.InMemory, InvitationIndexes> =
    store.Table(),

  // By user id, how often each person has been invited, given a role, disabled or enabled (see
  // share/stale.stet).
  pub decision_counts: store.Table<Text, Int> = store.Table(),

  // These two are by id.
  pub villages: store.Table<Text, Village, store.InMemory, VillageIndexes> = store.Table(),
  pub forms: store.Table<Text, Form, store.InMemory, FormIndexes> = store.Table(),

  // By form id. Notes may name people and their troubles, so only access.notes can look inside.
  pub notes: store.Table<Text, Private<FieldNotes>> = store.Table(),
}

pub State is store.Tables

// This isn't unique, since people who shared a name in an earlier release keep it.
pub data NameIndexes { name: store.Index<Text> }

pub NameIndexes is store.Indexes<Text, UserName> {
  fn add_keys(edit self, _id: Text, name: UserName) { @name.add(name_key(name)) }
}

pub data InvitationIndexes { sender: store.Index<Text> }

pub InvitationIndexes is store.Indexes<Text, OpenInvitation> {
  fn add_keys(edit self, _id: Text, invitation: OpenInvitation) {
    @sender.add(invitation.sender_id)
  }
}

pub data VillageIndexes { place: store.Index<(Text, Text)> }

pub VillageIndexes is store.Indexes<Text, Village> {
  fn add_keys(edit self, _id: Text, village: Village) { @place.add_unique(village.place.key()) }
}

pub data FormIndexes { village: store.Index<Text>, group: store.Index<(Text, Text)> }

pub FormIndexes is store.Indexes<Text, Form> {
  fn add_keys(edit self, _id: Text, form: Form) {
    @village.add(form.village_id)
    if form.set_aside is none { @group.add_unique(form.key()) }  // No group is counted twice.
  }
}

pub const database = saved_state.Database<State>.new()

// Users sign in with an email address that they've shown is theirs. Their session is in a cookie.
pub const store_options: saved_state.Options = saved_state.Options {
  members: members.Options {
    token_transport: :cookie,
    names: :confirmed_emails,
    top_role: Role.admin.rank(),  // so that an admin who leaves can be removed by another
  },
}

pub State is saved_state.Stored {
  keeps_members = true
  keeps_jobs = true
  staff_role = Role.officer.rank()  // The lowest rank for an export that takes `Staff`.

  // These run after every change, whichever mutation or job made it.
  fn rules(before: State, after: State, edit tx: Tx) {
    // A new table won't compile until it's listed here, as a reminder to give it rules.
    State { names: _, invitations: _, decision_counts: _, villages: _, forms: _, notes: _ } = after

    people_rules(before, after, edit tx)
    blank_text_rule(before, after, edit tx)
    village_rules(before, after, edit tx)
    form_rules(before, after, edit tx)
    set_aside_rules(before, after, edit tx)
    notes_rule(before, after, edit tx)

    // This claims nothing itself. A function that has such a line passes its helpers' on to be
    // proved of each mutation, and without one they'd be asked of any change at all.
    proved require true
  }

  // So do these, and a new release also tests them on the rows that it starts with.
  fn invariants(before: State, after: State, edit checks: Checks) {
    village_invariants(before, after, edit checks)
    notes_invariant(before, after, edit checks)
    proved require true  // as above
  }
}

// The rules let an author change any of their forms, and an officer any village. So each call
// claims one of these too, or it could change rows that the person wasn't looking at.
pub spec fn changes_only_form(before: State, after: State, id: Str) -> Bool {
  identical(after.villages, before.villages) and every other: Text {
    other == id
      or (after.forms.row(other) == before.forms.row(other)
        and identical(after.notes.row(other), before.notes.row(other)))
  }
}

pub spec fn changes_only_village(before: State, after: State, id: Str) -> Bool {
  identical(after.forms, before.forms)
    and identical(after.notes, before.notes)
    and every other: Text {
      other == id or after.villages.row(other) == before.villages.row(other)
    }
}
