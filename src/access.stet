// Who may do what. Queries and mutations get their rows from these functions, and don't test the
// user themselves. Everyone who can sign in is on the agency's team, and so may read any village
// and any form, apart from its notes.
import calls
import server/private_rows
import ./roles
import ./rows { FieldNotes, Form, Village }
import ./state { State }

pub fn villages(db: State) -> List<(Text, Village)> { db.villages.all().to_list() }

pub fn village(db: State, id: Str) -> Village {
  db.villages.get(id) else fail calls.not_found("That village isn't listed, or has been removed.")
}

// Returns a village whose details or plan are about to be changed.
pub fn village_to_change(db: State, rank: Int, id: Str) -> Village {
  claim succeeds == (roles.is_officer(rank) and db.villages.has(id))

  if not roles.is_officer(rank) {
    fail calls.forbidden("Only a monitoring officer can change a village or its plan.")
  }

  village(db, id)
}

pub fn form(db: State, id: Str) -> Form {
  db.forms.get(id) else fail calls.not_found("That form doesn't exist, or has been deleted.")
}

pub fn has_form(db: State, id: Str) -> Bool { db.forms.has(id) }

pub fn forms_in(db: State, village_id: Str) -> List<(Text, Form)> {
  claim result == db.forms.entries().filter(((_, saved)) => saved.village_id == village_id)

  found = db.forms.all_with_key(it => it.village, village_id).to_list()
  spec wanted = db.forms.entries().filter(((_, saved)) => saved.village_id == village_id)
  proof same_members_sorted(found, wanted, (a, b) => a.0 < b.0)
  found
}

pub fn is_author(user_id: Str, saved: Form) -> Bool { saved.author_id == user_id }

// Returns a form that's about to be changed or deleted.
pub fn own_form(db: State, user_id: Str, id: Str) -> Form {
  claim succeeds == (db.forms.row(id)?.author_id == user_id)

  saved = form(db, id)
  if not is_author(user_id, saved) {
    fail calls.forbidden("Only the person who recorded a form can change it.")
  }

  saved
}

// Returns a form that's about to be set aside, or counted again.
pub fn form_to_review(db: State, rank: Int, id: Str) -> Form {
  claim succeeds == (roles.is_officer(rank) and db.forms.has(id))

  if not roles.is_officer(rank) {
    fail calls.forbidden("Only a monitoring officer can decide whether a form counts.")
  }

  form(db, id)
}

// Returns none if the user may not read this form's notes.
pub fn notes(db: State, user_id: Str, rank: Int, form_id: Str) -> FieldNotes? {
  claim if result is not none {
    roles.is_officer(rank) or db.notes.row(form_id)?.owner == user_id
  }

  stored = try db.notes.get(form_id)
  owner = if roles.is_officer(rank) { stored.owner } else { user_id }
  stored.read(private_rows.read_as(owner))
}
