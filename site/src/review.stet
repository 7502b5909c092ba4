// Setting a form aside, and counting it again.
import calls { CallError, Seen }
import icons { Icon }
import widgets/dialog
import ../../share/words
import ../../src/forms { ShownForm, WholeForm }
import ../../src/review
import ../../src/rows { Reason }
import ./layout { Field }

pub view ReviewButton(whole: WholeForm) {
  // The form as this officer opened it, or was last told about it.
  var known = whole

  // allow(unchecked-edit): `deciding_on` lets through a button that a change has just brought.
  live seen = Seen.of(if news(@known, whole).is_empty() { whole } else { @known })
  var is_asking = false

  // Stops a press once, and says what has changed.
  fn check_is_known(now: WholeForm) {
    changes = news(@known, now)
    @known = now
    if not changes.is_empty() {
      fail calls.invalid(
        "This form has changed since you opened it, so nothing was saved. It has been {words.list(changes)}."
      )
    }
  }

  fn decide(send: fn() fails CallError) {
    await send() catch refusal {
      if refusal.code == "changed_elsewhere" {
        saved = await Server.forms.one(whole.form.id)  // The screen may be behind.
        check_is_known(WholeForm { form: saved.form, notes: saved.notes })
      }

      fail refusal
    }

    @known.form.decision_count += 1
  }

  fn set_aside(reason: Reason) {
    await decide(() => await Server.review.set_aside(@seen, reason))
    @is_asking = false
  }

  if whole.form.set_aside is none {
    <button
      on.click={
        check_is_known(whole)
        @is_asking = true
      }
    >
      <Icon name={icons.archive}/>"Set aside"
    </button>
  } else {
    <button on.click={await decide(() => await Server.review.count_again(@seen))}>
      <Icon name={icons.archive_restore}/>
      "Count it again"
    </button>
  }
  if @is_asking {
    <dialog.Dialog aria-label="Set this form aside" on.close={@is_asking = false}>
      <h2>"Set this form aside"</h2>
      <p>
        "It will stop counting, and the group can be recorded again. The whole team sees your reason."
      </p>
      <form on.submit={await set_aside(form)}>
        <Field label="Reason" name="reason" required autofocus autocomplete="off"/>
        <footer>
          <button type="button" on.click={@is_asking = false}>"Cancel"</button>
          <button class="primary">"Set form aside"</button>
        </footer>
      </form>
    </dialog.Dialog>
  }
}

// Each of these goes on from "It has been".
fn news(known: WholeForm, now: WholeForm) -> List<Text> {
  var changes = List<Text>()
  if now.form.answers != known.form.answers or now.notes != known.notes {
    changes.push("corrected by {now.form.author}")
  }

  if now.form.decision_count > known.form.decision_count {
    changes.push(match now.form.set_aside {
      some(aside) => "set aside by {aside.officer}: {aside.reason}"
      none => "counted again"
    })
  }

  changes
}

// Leaving a group out can change a finding, so it's never done out of sight.
pub view SetAsideList(forms: [ShownForm]) {
  if not forms.is_empty() {
    <section>
      <h2>"Set aside, and not counted"</h2>
      <ul class="list set-aside">
        for shown in forms {
          <li>
            <div>
              <a href="/forms/{shown.id}">{shown.answers.group}</a>
              <small>{explanation(shown)}</small>
            </div>
          </li>
        }
      </ul>
    </section>
  }
}

pub fn explanation(shown: ShownForm) -> Text {
  if shown.set_aside is some(aside) { "Set aside by {aside.officer}: {aside.reason}" } else { "" }
}
