// The forms that field workers fill in, one for each group.
import calls { CallError, Edit, Seen }
import time
import server/backend { Tx, User }
import server/private_rows { Private }
import ../share/findings { Group }
import ../share/plan { Plan }
import ../share/same_names { name_key }
import ./access
import ./account
import ./rows { Answers, FieldNotes, Form, Place }
import ./state { State, changes_only_form }

// All that a form's author types.
pub data Entry { answers: Answers, notes: FieldNotes = "" }

// A form as the whole team sees it.
pub data ShownForm {
  key id: Text,
  answers: Answers,
  author: Text,
  is_mine: Bool,
  set_aside: ShownSetAside?,
  decision_count: Int,
}

pub data ShownSetAside { reason: Text, officer: Text }

// `notes` is none if the user may not read them.
pub data FormDetails {
  form: ShownForm,
  village_id: Text,
  village: Text,
  plan: Plan?,
  notes: FieldNotes?,
}

pub fn shown(db: State, user_id: Str, id: Str, saved: Form) -> ShownForm {
  ShownForm {
    id,
    answers: saved.answers,
    author: account.name_of(db, saved.author_id),
    is_mine: access.is_author(user_id, saved),
    set_aside: saved.set_aside.map(aside => ShownSetAside {
      reason: aside.reason,
      officer: account.name_of(db, aside.officer_id),
    }),
    decision_count: saved.decision_count,
  }
}

// The forms that count in a village's findings, both in the list of villages and on its own screen.
pub fn counted_in(db: State, village_id: Str) -> List<(Text, Form)> {
  access.forms_in(db, village_id).filter(((_, form)) => form.set_aside is none)
}

pub fn groups_in(db: State, village_id: Str) -> List<Group> {
  // Of all the saved forms, each of this village's gives one group, however many people came,
  // unless it's set aside.
  claim result
    == db.forms.entries()
      .filter(((_, form)) => form.village_id == village_id)
      .filter(((_, form)) => form.set_aside is none)
      .map(((_, form)) => Group { name: form.answers.group, beans: form.answers.beans })

  counted_in(db, village_id)
    .map(((_, form)) => Group { name: form.answers.group, beans: form.answers.beans })
}

pub data ListedForm { form: ShownForm, place: Place, district_key: Text, plan: Plan? }

// `only_mine` spares a field worker's phone the whole team's forms.
export query list(user: User, db: State, only_mine: Bool) -> List<ListedForm> {
  var listed = List<ListedForm>()
  for (village_id, village) in access.villages(db) {
    (place, plan) = (village.place, village.schedule?.plan)
    district_key = name_key(place.district)
    for (id, saved) in access.forms_in(db, village_id) {
      if only_mine and not access.is_author(user.id, saved) { continue }
      form = shown(db, user.id, id, saved)
      listed.push(ListedForm { form, place, district_key, plan })
    }
  }

  listed
}

export query one(user: User, db: State, id: Text) -> FormDetails {
  saved = access.form(db, id)
  village = access.village(db, saved.village_id)
  FormDetails {
    form: shown(db, user.id, id, saved),
    village_id: saved.village_id,
    village: village.place.name,
    plan: village.schedule?.plan,
    notes: access.notes(db, user.id, user.role, id),
  }
}

// Returns those of these ids whose forms are gone, so that a device can erase what it has of them.
export query deleted(_: User, db: State, ids: List<Text>) -> List<Text> {
  claim succeeds and every id: Text { result.has(id) == (ids.has(id) and not db.forms.has(id)) }

  ids.filter(id => not access.has_form(db, id))
}

export query to_edit(user: User, db: State, id: Text) -> Entry {
  own_entry(db, user.id, user.role, id)
}

fn own_entry(db: State, user_id: Str, rank: Int, id: Str) -> Entry {
  saved = access.own_form(db, user_id, id)
  Entry { answers: saved.answers, notes: access.notes(db, user_id, rank, id) else "" }
}

// What its author should see of a form, for the claim on `update`.
spec fn entry_of(db: State, user_id: Str, rank: Int, id: Str, saved: Form) -> Entry {
  Entry { answers: saved.answers, notes: access.notes(db, user_id, rank, id) else "" }
}

export mutation add(edit db: State, edit tx: Tx, village_id: Text, entry: Entry) -> Text {
  claim if succeeds {
    db.forms.row(result) == Form { village_id, author_id: tx.user_id, answers: entry.answers }
      and changes_only_form(old db, db, result)
  }

  _ = access.village(db, village_id)
  (id, form) = (tx.new_id(), Form { village_id, author_id: tx.user_id, answers: entry.answers })
  check_can_save(db, tx.now, id, form)
  db.forms.insert(id, form)
  db.notes.insert(id, Private(tx.user_id, entry.notes))
  id
}

export mutation update(edit db: State, edit tx: Tx, id: Text, change: Edit<Entry>) -> Entry {
  // A correction is only accepted if it began from the saved form. It changes just the answers, so
  // a form that's set aside stays so, even if its author is an officer.
  claim if succeeds {
    (old db).forms.row(id) is some(was)
      and change.over(entry_of(old db, tx.user_id, tx.role, id, was)) returns typed
      and db.forms.row(id) == Form { ..was, answers: typed.answers }
      and result == typed
      and changes_only_form(old db, db, id)
  }

  saved = access.own_form(db, tx.user_id, id)
  entry = change.over(own_entry(db, tx.user_id, tx.role, id))
  form = Form { ..saved, answers: entry.answers }
  check_can_save(db, tx.now, id, form)
  db.forms.put(id, form)
  db.notes.put(id, Private(tx.user_id, entry.notes))
  entry
}

// All that a decision to delete a form, set it aside or count it again may rest on.
pub data WholeForm { form: ShownForm, notes: FieldNotes? }

// Refuses a stale decision on a form (see share/stale.stet).
pub fn check_is_as_seen(db: State, tx: Tx, id: Str, seen: Seen<WholeForm>) {
  seen.check_unchanged(WholeForm {
    form: shown(db, tx.user_id, id, access.form(db, id)),
    notes: access.notes(db, tx.user_id, tx.role, id),
  })
}

// Whether the person saw every part of the saved form that can change.
pub spec fn is_as_seen(db: State, tx: Tx, id: Str, seen: WholeForm) -> Bool {
  // A new field won't compile until it's listed here.
  Form { answers, set_aside, decision_count, village_id: _, author_id: _ } =
    db.forms.row(id) else return false
  seen.form.id == id
    and seen.form.answers == answers
    and seen.form.set_aside?.reason == set_aside?.reason
    and seen.form.decision_count == decision_count
    and seen.notes == access.notes(db, tx.user_id, tx.role, id)
}

export mutation delete(edit db: State, edit tx: Tx, id: Text, seen: Seen<WholeForm>) {
  claim if succeeds {
    is_as_seen(old db, old tx, id, seen.value)
      and not db.forms.has(id)
      and changes_only_form(old db, db, id)
  }

  if access.own_form(db, tx.user_id, id).set_aside is not none {
    fail calls.invalid(
      "A form that's set aside can't be deleted until an officer or an admin counts it again."
    )
  }

  check_is_as_seen(db, tx, id, seen)
  db.forms.remove(id)
  db.notes.remove(id)
}

fn check_can_save(db: State, now: Moment, id: Str, form: Form) {
  check_is_possible(form.answers, now)
  check_is_only_form(db, id, form)
}

fn check_is_possible(answers: Answers, now: Moment) {
  var problems = List<CallError>()
  if answers.held_on.year < 2000 {
    problems.push(
      calls.invalid("A meeting can't be dated before 1 January 2000.", field: "answers.held_on")
    )
  }

  // The server doesn't know the village's time zone, and none is more than 14 hours ahead of UTC.
  if answers.held_on > time.date(now + 14h) {
    problems.push(
      calls.invalid("A meeting can't be dated in the future.", field: "answers.held_on")
    )
  }

  if answers.attendance > 10_000 {
    problems.push(
      calls.invalid("A meeting can't have more than 10,000 people.", field: "answers.attendance")
    )
  }

  if not problems.is_empty() { fail calls.invalid_fields(problems) }
}

fn check_is_only_form(db: State, id: Str, form: Form) {
  if form.set_aside is none and rival_of(db, id, form) is some(other) {
    author = account.name_of(db, other.author_id)
    fail calls.invalid(
      "{author} has already recorded “{other.answers.group}” in this village, and a group counts only once.",
      field: "answers.group",
    )
  }
}

// Returns the other form that counts for this form's group, if there is one.
pub fn rival_of(db: State, id: Str, form: Form) -> Form? {
  (other_id, other) = try db.forms.find(it => it.group, form.key())
  if other_id == id { none } else { other }
}
