// Setting a form aside, and counting it again.
import icons { Icon }
import widgets/dialog
import ../../src/forms { ShownForm, WholeForm }
import ../../src/review
import ../../src/rows { Reason }
import ./layout { Field }
import ./seen_form { seen_form }

pub view ReviewButton(whole: WholeForm) {
  live decision = seen_form(whole)
  var is_asking = false

  fn ask_for_reason() {
    @decision.check_is_as_seen(whole)
    @is_asking = true
  }

  fn set_aside(reason: Reason) {
    await @decision.send(() => await Server.review.set_aside(@decision.seen, reason))
    @is_asking = false
  }

  fn count_again() {
    await @decision.send(() => await Server.review.count_again(@decision.seen))
  }

  if whole.form.set_aside is none {
    <button on.click={ask_for_reason()}><Icon name={icons.archive}/>"Set aside"</button>
  } else {
    <button on.click={await count_again()}>
      <Icon name={icons.archive_restore}/>"Count it again"
    </button>
  }
  if @is_asking {
    <ReasonDialog on.answer={await set_aside(value)} on.close={@is_asking = false}/>
  }
}

view ReasonDialog(on.answer: Reason, on.close) {
  fn answer(reason: Reason) { await on.answer(reason) }

  <dialog.Dialog aria-label="Set this form aside" on.close={on.close()}>
    <h2>"Set this form aside"</h2>
    <p>
      "It will stop counting, and the group can be recorded again. The whole team sees your reason."
    </p>
    <form on.submit={await answer(form)}>
      <Field label="Reason" name="reason" required autofocus autocomplete="off"/>
      <footer>
        <button type="button" on.click={on.close()}>"Cancel"</button>
        <button class="primary">"Set form aside"</button>
      </footer>
    </form>
  </dialog.Dialog>
}

// Leaving a group out can change a finding, so it's never done out of sight.
pub view SetAsideList(forms: [ShownForm]) {
  if not forms.is_empty() {
    <section>
      <h2>"Set aside, and not counted"</h2>
      <ul class="list set-aside">
        for shown in forms {
          <li>
            <div>
              <a href="/forms/{shown.id}">{shown.answers.group}</a>
              <small>{explanation(shown)}</small>
            </div>
          </li>
        }
      </ul>
    </section>
  }
}

pub fn explanation(shown: ShownForm) -> Text {
  if shown.set_aside is some(aside) { "Set aside by {aside.officer}: {aside.reason}" } else { "" }
}
