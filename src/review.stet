// An officer can't change someone else's form. If one is doubtful or out of date, they set it
// aside, so that it doesn't count and the group can be recorded again.
import calls { Seen }
import server/backend { Tx }
import ./access
import ./forms { WholeForm }
import ./rows { Form, Reason, SetAside }
import ./state { State, changes_only_form }

export mutation set_aside(edit db: State, edit tx: Tx, seen: Seen<WholeForm>, reason: Reason) {
  claim if succeeds {
    (old db).forms.row(seen.value.form.id) is some(was)
      and forms.is_as_seen(old db, old tx, seen.value.form.id, seen.value)
      and db.forms.row(seen.value.form.id)
        == decided(was, SetAside { reason, officer_id: tx.user_id })
      and changes_only_form(old db, db, seen.value.form.id)
  }

  saved = reviewed_form(db, tx, seen)
  db.forms.put(seen.value.form.id, decided(saved, SetAside { reason, officer_id: tx.user_id }))
}

export mutation count_again(edit db: State, edit tx: Tx, seen: Seen<WholeForm>) {
  claim if succeeds {
    (old db).forms.row(seen.value.form.id) is some(was)
      and forms.is_as_seen(old db, old tx, seen.value.form.id, seen.value)
      and db.forms.row(seen.value.form.id) == decided(was, none)
      and changes_only_form(old db, db, seen.value.form.id)
  }

  (id, saved) = (seen.value.form.id, reviewed_form(db, tx, seen))
  if forms.rival_of(db, id, saved) is some(rival) {
    fail calls.invalid(
      "Another form for “{rival.answers.group}” counts now. Set that one aside first."
    )
  }

  db.forms.put(id, decided(saved, none))
}

fn reviewed_form(db: State, tx: Tx, seen: Seen<WholeForm>) -> Form {
  saved = access.form_to_review(db, tx.role, seen.value.form.id)
  forms.check_is_as_seen(db, tx, seen.value.form.id, seen)
  saved
}

fn decided(form: Form, set_aside: SetAside?) -> Form {
  claim result == Form { ..form, set_aside, decision_count: result.decision_count }
  claim result.decision_count > form.decision_count

  Form { ..form, set_aside, decision_count: form.decision_count + 1 }
}
