// Stops an officer's stale press on a form (see share/stale.stet), and says what has changed.
import calls { CallError, Seen }
import ../../share/stale { is_stale }
import ../../share/words
import ../../src/forms { WholeForm }

// The screen follows other people's changes, so the officer may not have seen what's `shown`.
// `calls.deciding_on` won't do, since it lets through a button that a change has just brought.
pub helper seen_form(shown: WholeForm) {
  // The form as the officer opened it, or was last told about it.
  var last_seen = shown

  // allow(unchecked-edit): This only follows the screen through a change such as a person's new name.
  pub live seen =
    Seen.of(if changes_since(@last_seen, shown).is_empty() { shown } else { @last_seen })

  // Refuses just once, since the refusal tells them what has changed.
  pub fn check_is_as_seen(now: WholeForm) {
    changes = changes_since(@last_seen, now)
    @last_seen = now
    if not changes.is_empty() {
      fail calls.invalid(
        "This form has changed since you opened it, so nothing was saved. It has been {words.list(changes)}."
      )
    }
  }

  // Sends a decision that's given `seen`, and if the server finds it stale, says why.
  pub fn send(decision: fn() fails CallError) {
    await decision() catch refusal {
      if is_stale(refusal) {
        saved = await Server.forms.one(shown.form.id)  // The screen may be behind.
        check_is_as_seen(WholeForm { form: saved.form, notes: saved.notes })
      }

      fail refusal
    }

    // The server has counted the officer's own decision, which mustn't make their next press stale.
    @last_seen.form.decision_count += 1
  }
}

// Each of these goes on from "It has been".
fn changes_since(seen: WholeForm, now: WholeForm) -> List<Text> {
  var changes = List<Text>()
  if now.form.answers != seen.form.answers or now.notes != seen.notes {
    changes.push("corrected by {now.form.author}")
  }

  if now.form.decision_count > seen.form.decision_count {
    changes.push(match now.form.set_aside {
      some(aside) => "set aside by {aside.officer}: {aside.reason}"
      none => "counted again"
    })
  }

  changes
}
