// Proves that a field worker learns nothing of the notes on someone else's form, from a reply or
// from a refusal. Nothing calls this code.
import calls { Edit, Seen }
import server/backend { Tx, User }
import server/private_rows { Private }
import ./account
import ./forms { Entry, WholeForm }
import ./giving
import ./plans
import ./review
import ./roles { Role }
import ./rows { FieldNotes, Reason }
import ./state { State }
import ./villages

type Outcome<T, E> = replied(T) | refused(E)

fn outcome<T, E>(call: fn() -> T fails E) -> Outcome<T, E> {
  :replied(call() catch refusal { return :refused(refusal) })
}

// Returns the same rows with other words in one form's notes, or none if this person may read them.
// It doesn't ask access.stet, or a mistake there would change the rule along with the code.
fn with_other_notes(db: State, user_id: Str, rank: Int, form_id: Str, words: FieldNotes) -> State? {
  owner = (try db.notes.get(form_id)).owner
  if owner == user_id or rank != Role.field_worker.rank() { return none }
  var other = copy db
  other.notes.put(form_id, Private(owner, words))
  other
}

fn answers_alike<T, E>(db: State, other: State, ask: fn(State) -> T fails E) -> ProofOnly<Bool> {
  (first, second) = (outcome(() => ask(db)), outcome(() => ask(other)))
  proof_only(identical(first, second))
}

// Every query that a field worker may call, and the writes that compare saved notes with what
// they're sent. Add a case for each new one.
pub type Query =
  | me
  | form(Text)
  | form_to_edit(Text)
  | deleted_forms(List<Text>)
  | forms(only_mine: Bool)
  | village(Text)
  | villages
  | months(Text)
  | offer(Text)

pub type Write =
  | update(Text, Edit<Entry>)
  | delete(Text, Seen<WholeForm>)
  | set_aside(Seen<WholeForm>, Reason)
  | count_again(Seen<WholeForm>)

pub fn notes_change_no_query(
  db: State,
  user: User,
  form_id: Str,
  words: FieldNotes,
  query: Query,
) -> ProofOnly<Bool> fails nothing {
  claim result

  other = with_other_notes(db, user.id, user.role, form_id, words) else return proof_only(true)
  match query {
    :me => answers_alike(db, other, rows => account.me(user, rows))
    :form(id) => answers_alike(db, other, rows => forms.one(user, rows, id))
    :form_to_edit(id) => answers_alike(db, other, rows => forms.to_edit(user, rows, id))
    :deleted_forms(ids) => answers_alike(db, other, rows => forms.deleted(user, rows, ids))
    :forms(only_mine) => answers_alike(db, other, rows => forms.list(user, rows, only_mine))
    :village(id) => answers_alike(db, other, rows => villages.one(user, rows, id))
    :villages => answers_alike(db, other, rows => villages.list(user, rows))
    :months(id) => answers_alike(db, other, rows => plans.months_to_edit(user, rows, id))
    :offer(id) => answers_alike(db, other, rows => giving.offer(user, rows, id))
  }
}

// An edit or a decision says what it began from, so its answer mustn't confirm a guess at the
// notes.
pub fn notes_change_no_write(
  db: State,
  tx: Tx,
  form_id: Str,
  words: FieldNotes,
  write: Write,
) -> ProofOnly<Bool> fails nothing {
  claim result

  other = with_other_notes(db, tx.user_id, tx.role, form_id, words) else return proof_only(true)
  answers_alike(db, other, rows => try_out(copy rows, copy tx, write))
}

fn try_out(take db: State, take tx: Tx, write: Write) -> Entry? {
  // allow(lost-edit): only the answer matters, so the write is made to a copy.
  match write {
    :update(id, change) => return forms.update(edit db, edit tx, id, change)
    :delete(id, seen) => forms.delete(edit db, edit tx, id, seen)
    :set_aside(seen, reason) => review.set_aside(edit db, edit tx, seen, reason)
    :count_again(seen) => review.count_again(edit db, edit tx, seen)
  }

  none
}
