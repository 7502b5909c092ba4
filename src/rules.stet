// The rules of the saved data, by subject. If a change breaks one, nothing is saved. `guard_rule`
// checks a rule on every change. So does `keeps_rule`, and the `proved require` after it has
// `stet prove` show that no mutation breaks it. state.tests breaks each one on purpose.
part of state

fn people_rules(before: State, after: State, edit tx: Tx) {
  State { names, invitations, .. } = after

  only_own_name = names.all_changes(before.names, (member_id, _, _) => member_id == tx.user_id)
  tx.guard_rule(
    "only an officer can set someone else's name",
    only_own_name or roles.is_officer(tx.role),
  )

  names_are_free = names.all_changes(before.names, (member_id, old_name, new_name) => {
    key = name_key(new_name else return true)
    is_respelled = old_name is some(was) and name_key(was) == key
    is_from_settings = old_name is none and member_id == tx.user_id and tx.role == Role.admin.rank()
    is_respelled or is_from_settings or names.count_by(it => it.name, key) == 1
  })

  tx.guard_rule("nobody is given a name that someone else has", names_are_free)

  are_own_invitations =
    invitations.all_new_values(before.invitations, row => row.sender_id, id => id == tx.user_id)
  kept_senders = tx.keeps_rule("an invitation belongs to whoever last sent it", are_own_invitations)
  proved require kept_senders
}

// The types can't refuse these, since rows that were saved before this rule have to stay readable.
fn blank_text_rule(before: State, after: State, edit tx: Tx) {
  State { names, villages, forms, .. } = after

  none_is_blank = names.all_new_values(before.names, name => name, it => can_be_seen(it))
    and villages.all_new_values(before.villages, row => row.place.name, it => can_be_seen(it))
    and forms.all_new_values(before.forms, row => row.answers.group, it => can_be_seen(it))
    and forms.all_new_values(
      before.forms,
      row => row.set_aside,
      aside => {
        if aside is some(decision) { can_be_seen(decision.reason) } else { true }
      },
    )

  tx.guard_rule(
    "a name or a reason can be seen",
    none_is_blank,
    message: "That has only invisible characters. Type it again.",
  )
}

fn village_rules(before: State, after: State, edit tx: Tx) {
  villages = after.villages
  is_officer = roles.is_officer(tx.role)

  only_adds_villages = villages.all_old_rows(before.villages, _ => false)
  kept_villages =
    tx.keeps_rule("only an officer can edit or remove a village", only_adds_villages or is_officer)
  proved require kept_villages

  plans_stay = villages.all_changes(before.villages, (_, old_village, new_village) => {
    old_village?.schedule == new_village?.schedule
  })

  kept_plans = tx.keeps_rule("only an officer can set or move a plan", plans_stay or is_officer)
  proved require kept_plans

  closed_stay = villages.all_changes(before.villages, (_, old_village, new_village) => {
    (old_village?.closed else []) == (new_village?.closed else [])
  })

  kept_closed =
    tx.keeps_rule("only an officer can close or reopen a month", closed_stay or is_officer)
  proved require kept_closed
}

fn village_invariants(before: State, after: State, edit checks: Checks) {
  State { villages, forms, .. } = after

  has_village = forms.all_new_values(before.forms, form => form.village_id, id => villages.has(id))
  kept_has_village = checks.keeps_rule("a form's village exists", has_village)
  proved require kept_has_village

  no_forms_left = villages.all_changes(before.villages, (id, _, _) => {
    villages.has(id) or forms.count_by(it => it.village, id) == 0
  })

  kept_no_forms_left = checks.keeps_rule("a village that has forms isn't removed", no_forms_left)
  proved require kept_no_forms_left

  help_can_arrive = villages.all_new_values(
    before.villages,
    village => (village.schedule?.plan, village.closed),
    ((plan, closed)) => plan?.avoids(closed) else true,
  )

  kept_open = checks.keeps_rule("no plan has help in a closed month", help_can_arrive)
  proved require kept_open
}

fn form_rules(before: State, after: State, edit tx: Tx) {
  forms = after.forms

  only_own_forms = forms.all_changes(before.forms, (_, old_form, new_form) => {
    as_recorded(old_form) == as_recorded(new_form)
      or (is_by(old_form, tx.user_id) and is_by(new_form, tx.user_id))
  })

  kept_forms = tx.keeps_rule("only its author can add, change or delete a form", only_own_forms)
  proved require kept_forms

  stay_in_village = forms.all_changes(before.forms, (_, old_form, new_form) => {
    old_form is none or new_form is none or old_form?.village_id == new_form?.village_id
  })

  kept_in_village = tx.keeps_rule("a form stays in its village", stay_in_village)
  proved require kept_in_village

  // No time zone is more than 14 hours ahead of UTC. This doesn't share the mutations' test, so
  // that a slip in one can't change both.
  have_been_held = forms.all_new_values(
    before.forms,
    form => form.answers.held_on,
    day => day <= time.date(tx.now + 14h),
  )
  kept_dates = tx.keeps_rule("a meeting isn't dated in the future", have_been_held)
  proved require kept_dates

  // These limits aren't in the types, since a form that was saved before they were set keeps its
  // answers until they're corrected.
  are_possible = forms.all_new_values(
    before.forms,
    form => form.answers,
    answers => answers.held_on.year >= 2000 and answers.attendance <= 10_000,
  )
  kept_possible =
    tx.keeps_rule("no meeting is before 2000, or has over 10,000 people", are_possible)
  proved require kept_possible
}

fn set_aside_rules(before: State, after: State, edit tx: Tx) {
  forms = after.forms
  is_officer = roles.is_officer(tx.role)

  makes_no_decision = forms.all_changes(before.forms, (_, old_form, new_form) => {
    new_form is none or new_form?.set_aside == old_form?.set_aside
  })

  kept_deciders = tx.keeps_rule(
    "only an officer can set a form aside, or count it again",
    makes_no_decision or is_officer,
  )
  proved require kept_deciders

  decision_counts_rise = forms.all_changes(before.forms, (_, old_form, new_form) => {
    (some(was), some(now)) = (old_form, new_form) else return true
    (now.set_aside == was.set_aside and now.decision_count == was.decision_count)
      or (is_officer and now.decision_count > was.decision_count)
  })

  kept_decision_counts =
    tx.keeps_rule("each decision on a form adds to its count of them", decision_counts_rise)
  proved require kept_decision_counts

  deletes_none_set_aside = forms.all_changes(before.forms, (_, old_form, new_form) => {
    old_form?.set_aside is none or new_form is not none
  })

  kept_set_aside =
    tx.keeps_rule("a form isn't deleted while it's set aside", deletes_none_set_aside)
  proved require kept_set_aside
}

fn notes_rule(before: State, after: State, edit tx: Tx) {
  State { forms, notes, .. } = after

  only_own_notes = notes.all_changes(before.notes, (id, _, new_notes) => {
    is_by(before.forms.get(id), tx.user_id)
      and is_by(forms.get(id), tx.user_id)
      and (new_notes is none or new_notes?.owner == tx.user_id)
  })

  kept_notes = tx.keeps_rule("only a form's author can change its notes", only_own_notes)
  proved require kept_notes
}

fn notes_invariant(before: State, after: State, edit checks: Checks) {
  State { forms, notes, .. } = after

  // This can be broken from either side, by saving notes or by deleting a form.
  notes_have_form =
    notes.all_changes(before.notes, (id, _, _) => forms.has(id) or not notes.has(id))
  no_notes_left = forms.all_changes(before.forms, (id, _, _) => forms.has(id) or not notes.has(id))
  kept_notes_have_form =
    checks.keeps_rule("no notes are kept without their form", notes_have_form and no_notes_left)
  proved require kept_notes_have_form
}

// A form is none before it's added and after it's deleted, and then it's nobody else's.
fn is_by(form: Form?, user_id: Str) -> Bool { form is none or form?.author_id == user_id }

// Leaves out the parts of a form that aren't its author's.
fn as_recorded(form: Form?) -> Form? {
  form.map(saved => Form { ..saved, set_aside: none, decision_count: 0 })
}
