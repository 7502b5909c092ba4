// What the server saves, and the rules that every change has to follow. Rows are held in memory,
// and each change is synced to a log on disk before the reply is sent.
import time
import server/members
import server/private_rows { Private }
import server/saved_state
import server/store
import ./roles { Role }
import ./rows { FieldNotes, Form, OpenInvitation, UserName, Village, can_be_seen, name_key }

pub type State {
  // By user id. Show these to others, and not email addresses.
  pub names: store.Table<Text, UserName, store.InMemory, NameIndexes> = store.Table(),

  // The open invitations, by the invited person's id. Those from before senders were recorded have
  // no row, and so belong to nobody.
  pub invitations: store.Table<Text, OpenInvitation, store.InMemory, InvitationIndexes> =
    store.Table(),

  // By user id, how often each person has been invited, given a role, disabled or enabled. It shows
  // a menu to be behind even if they've been changed and changed back.
  pub decision_counts: store.Table<Text, Int> = store.Table(),

  // These two are by id.
  pub villages: store.Table<Text, Village, store.InMemory, VillageIndexes> = store.Table(),
  pub forms: store.Table<Text, Form, store.InMemory, FormIndexes> = store.Table(),

  // By form id. Notes may name people and their troubles, so only access.notes can look inside.
  pub notes: store.Table<Text, Private<FieldNotes>> = store.Table(),
}

pub State is store.Tables

// This isn't unique, since people who shared a name in an earlier release keep it.
pub data NameIndexes { name: store.Index<Text> }

pub NameIndexes is store.Indexes<Text, UserName> {
  fn add_keys(edit self, _id: Text, name: UserName) { @name.add(name_key(name)) }
}

pub data InvitationIndexes { sender: store.Index<Text> }

pub InvitationIndexes is store.Indexes<Text, OpenInvitation> {
  fn add_keys(edit self, _id: Text, invitation: OpenInvitation) {
    @sender.add(invitation.sender_id)
  }
}

pub data VillageIndexes { place: store.Index<(Text, Text)> }

pub VillageIndexes is store.Indexes<Text, Village> {
  fn add_keys(edit self, _id: Text, village: Village) { @place.add_unique(village.place.key()) }
}

pub data FormIndexes { village: store.Index<Text>, group: store.Index<(Text, Text)> }

pub FormIndexes is store.Indexes<Text, Form> {
  fn add_keys(edit self, _id: Text, form: Form) {
    @village.add(form.village_id)
    if form.set_aside is none { @group.add_unique(form.key()) }  // No group is counted twice.
  }
}

pub const database = saved_state.Database<State>.new()

// Users sign in with an email address that they've shown is theirs. Their session is in a cookie.
pub const store_options: saved_state.Options = saved_state.Options {
  members: members.Options {
    token_transport: :cookie,
    names: :confirmed_emails,
    top_role: Role.admin.rank(),  // so that an admin who leaves can be removed by another
  },
}

pub State is saved_state.Stored {
  keeps_members = true
  keeps_jobs = true
  staff_role = Role.officer.rank()  // The lowest rank for an export that takes `Staff`.

  // This runs after every change, whichever mutation, job or sign-up made it. If a rule is broken,
  // nothing is saved. Each `proved require` has `stet prove` show that no mutation breaks one.
  fn rules(before: State, after: State, edit tx: saved_state.Tx) {
    State { names, invitations, decision_counts: _, villages, forms, notes } = after
    is_officer = roles.is_officer(tx.role)

    only_own_name = names.all_changes(before.names, (member_id, _, _) => member_id == tx.user_id)
    tx.guard_rule("only an officer can set someone else's name", only_own_name or is_officer)

    are_unshared = names.all_changes(before.names, (member_id, old_name, new_name) => {
      key = name_key(new_name else return true)
      is_respelled = old_name is some(was) and name_key(was) == key
      is_from_settings =
        old_name is none and member_id == tx.user_id and tx.role == Role.admin.rank()
      is_respelled or is_from_settings or names.count_by(it => it.name, key) == 1
    })

    tx.guard_rule("nobody is given a name that someone else has", are_unshared)

    are_own =
      invitations.all_new_values(before.invitations, row => row.sender_id, id => id == tx.user_id)
    kept_senders = tx.keeps_rule("an invitation belongs to whoever last sent it", are_own)
    proved require kept_senders

    // The types can't say this, since rows that an earlier release saved have to stay readable.
    are_seen = names.all_new_values(before.names, name => name, it => can_be_seen(it))
      and villages.all_new_values(before.villages, row => row.place.name, it => can_be_seen(it))
      and forms.all_new_values(before.forms, row => row.answers.group, it => can_be_seen(it))
      and forms.all_new_values(
        before.forms,
        row => row.set_aside,
        aside => {
          if aside is some(decision) { can_be_seen(decision.reason) } else { true }
        },
      )

    tx.guard_rule(
      "a name or a reason can be seen",
      are_seen,
      message: "That has only invisible characters. Type it again.",
    )

    only_adds_villages = villages.all_old_rows(before.villages, _ => false)
    kept_villages = tx.keeps_rule(
      "only an officer can edit or remove a village",
      only_adds_villages or is_officer,
    )
    proved require kept_villages

    plans_stay = villages.all_changes(before.villages, (_, old_village, new_village) => {
      old_village?.schedule == new_village?.schedule
    })

    kept_plans = tx.keeps_rule("only an officer can set or move a plan", plans_stay or is_officer)
    proved require kept_plans

    closed_stay = villages.all_changes(before.villages, (_, old_village, new_village) => {
      (old_village?.closed else []) == (new_village?.closed else [])
    })

    kept_closed =
      tx.keeps_rule("only an officer can close or reopen a month", closed_stay or is_officer)
    proved require kept_closed

    only_own_forms = forms.all_changes(before.forms, (_, old_form, new_form) => {
      as_recorded(old_form) == as_recorded(new_form)
        or (is_by(old_form, tx.user_id) and is_by(new_form, tx.user_id))
    })

    kept_forms = tx.keeps_rule("only its author can add, change or delete a form", only_own_forms)
    proved require kept_forms

    stay_in_village = forms.all_changes(before.forms, (_, old_form, new_form) => {
      old_form is none or new_form is none or old_form?.village_id == new_form?.village_id
    })

    kept_in_village = tx.keeps_rule("a form stays in its village", stay_in_village)
    proved require kept_in_village

    // No time zone is more than 14 hours ahead of UTC. This doesn't share the mutations' test, so
    // that a slip in one can't change both.
    have_been_held = forms.all_new_values(
      before.forms,
      form => form.answers.held_on,
      day => day <= time.date(tx.now + 14h),
    )
    kept_dates = tx.keeps_rule("a meeting isn't dated in the future", have_been_held)
    proved require kept_dates

    // The types can't say this either. An earlier form keeps its answers until they're corrected.
    are_possible = forms.all_new_values(
      before.forms,
      form => form.answers,
      answers => answers.held_on.year >= 2000 and answers.attendance <= 10_000,
    )
    kept_possible =
      tx.keeps_rule("no meeting is before 2000, or has over 10,000 people", are_possible)
    proved require kept_possible

    reviews_stay = forms.all_changes(before.forms, (_, old_form, new_form) => {
      new_form is none or new_form?.set_aside == old_form?.set_aside
    })

    kept_reviews = tx.keeps_rule(
      "only an officer can set a form aside, or count it again",
      reviews_stay or is_officer,
    )
    proved require kept_reviews

    are_counted = forms.all_changes(before.forms, (_, old_form, new_form) => {
      (some(was), some(now)) = (old_form, new_form) else return true
      (now.set_aside == was.set_aside and now.decision_count == was.decision_count)
        or (is_officer and now.decision_count > was.decision_count)
    })

    kept_counts = tx.keeps_rule("each decision on a form adds to its count of them", are_counted)
    proved require kept_counts

    doubts_stay = forms.all_changes(before.forms, (_, old_form, new_form) => {
      old_form?.set_aside is none or new_form is not none
    })

    kept_doubts = tx.keeps_rule("a form isn't deleted while it's set aside", doubts_stay)
    proved require kept_doubts

    only_own_notes = notes.all_changes(before.notes, (id, _, new_notes) => {
      is_by(before.forms.get(id), tx.user_id)
        and is_by(forms.get(id), tx.user_id)
        and (new_notes is none or new_notes?.owner == tx.user_id)
    })

    kept_notes = tx.keeps_rule("only a form's author can change its notes", only_own_notes)
    proved require kept_notes
  }

  // A release also tests these on the rows that it starts with.
  fn invariants(before: State, after: State, edit checks: saved_state.Checks) {
    State { villages, forms, notes, .. } = after

    has_village =
      forms.all_new_values(before.forms, form => form.village_id, id => villages.has(id))
    kept_has_village = checks.keeps_rule("a form's village exists", has_village)
    proved require kept_has_village

    no_forms_left = villages.all_changes(before.villages, (id, _, _) => {
      villages.has(id) or forms.count_by(it => it.village, id) == 0
    })

    kept_no_forms_left = checks.keeps_rule("a village that has forms isn't removed", no_forms_left)
    proved require kept_no_forms_left

    help_can_arrive = villages.all_new_values(
      before.villages,
      village => (village.schedule?.plan, village.closed),
      ((plan, closed)) => plan?.avoids(closed) else true,
    )

    kept_open = checks.keeps_rule("no plan has help in a closed month", help_can_arrive)
    proved require kept_open

    // This can be broken from either side, by saving notes or by deleting a form.
    notes_have_form =
      notes.all_changes(before.notes, (id, _, _) => forms.has(id) or not notes.has(id))
    no_notes_left =
      forms.all_changes(before.forms, (id, _, _) => forms.has(id) or not notes.has(id))
    kept_notes_have_form =
      checks.keeps_rule("no notes are kept without their form", notes_have_form and no_notes_left)
    proved require kept_notes_have_form
  }
}

// A form is none before it's added and after it's deleted, and then it's nobody else's.
fn is_by(form: Form?, user_id: Str) -> Bool { form is none or form?.author_id == user_id }

// Leaves out the parts of a form that aren't its author's.
fn as_recorded(form: Form?) -> Form? {
  form.map(saved => Form { ..saved, set_aside: none, decision_count: 0 })
}

// The rules let an author change any of their forms, and an officer any village. So each call
// claims one of these too, or it could change rows that the person wasn't looking at.
pub spec fn changes_only_form(before: State, after: State, id: Str) -> Bool {
  identical(after.villages, before.villages) and every other: Text {
    other == id
      or (after.forms.row(other) == before.forms.row(other)
        and identical(after.notes.row(other), before.notes.row(other)))
  }
}

pub spec fn changes_only_village(before: State, after: State, id: Str) -> Bool {
  identical(after.forms, before.forms)
    and identical(after.notes, before.notes)
    and every other: Text {
      other == id or after.villages.row(other) == before.villages.row(other)
    }
}
