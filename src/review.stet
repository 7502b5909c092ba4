// An officer can't change someone else's form. If one is doubtful or out of date, they set it
// aside, so that it doesn't count and the group can be recorded again.
import calls { Seen }
import server/backend { Tx }
import ./access
import ./forms { ShownForm }
import ./rows { Form, Reason, SetAside }
import ./state { State }

export mutation set_aside(edit db: State, edit tx: Tx, seen: Seen<ShownForm>, reason: Reason) {
  claim if succeeds {
    (old db).forms.row(seen.value.id) is some(was)
      and is_as_seen(was, seen.value)
      and db.forms.row(seen.value.id)
        == Form { ..was, set_aside: SetAside { reason, officer_id: tx.user_id } }
  }

  saved = reviewed_form(db, tx, seen)
  db.forms.put(seen.value.id, Form {
    ..saved,
    set_aside: SetAside { reason, officer_id: tx.user_id },
  })
}

export mutation count_again(edit db: State, edit tx: Tx, seen: Seen<ShownForm>) {
  claim if succeeds {
    (old db).forms.row(seen.value.id) is some(was)
      and is_as_seen(was, seen.value)
      and db.forms.row(seen.value.id) == Form { ..was, set_aside: none }
  }

  (id, saved) = (seen.value.id, reviewed_form(db, tx, seen))
  if forms.rival_of(db, id, saved) is some(rival) {
    fail calls.invalid(
      "Another form for “{rival.answers.group}” counts now. Set that one aside first."
    )
  }

  db.forms.put(id, Form { ..saved, set_aside: none })
}

// An officer only decides on the answers that they read, and knowing of any earlier decision.
spec fn is_as_seen(saved: Form, shown: ShownForm) -> Bool {
  saved.answers == shown.answers and saved.set_aside?.reason == shown.set_aside?.reason
}

fn reviewed_form(db: State, tx: Tx, seen: Seen<ShownForm>) -> Form {
  saved = access.form_to_review(db, tx.role, seen.value.id)
  seen.check_unchanged(forms.shown(db, tx.user_id, seen.value.id, saved))
  saved
}
