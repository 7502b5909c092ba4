// Setting a form aside, and counting it again.
import calls
import icons { Icon }
import widgets/dialog
import ../../src/forms { ShownForm, WholeForm }
import ../../src/review
import ./layout { Field }

pub view ReviewButton(whole: WholeForm) {
  live decision = calls.deciding_on(whole)
  var is_asking = false

  if whole.form.set_aside is none {
    <button on.click={@is_asking = true}><Icon name={icons.archive}/>"Set aside"</button>
  } else {
    <button on.click={await Server.review.count_again(@decision.seen)}>
      <Icon name={icons.archive_restore}/>
      "Count it again"
    </button>
  }
  if @is_asking {
    <dialog.Dialog aria-label="Set this form aside" on.close={@is_asking = false}>
      <h2>"Set this form aside"</h2>
      <p>
        "It will stop counting, and the group can be recorded again. The whole team sees your reason."
      </p>
      <form
        on.submit={
          await Server.review.set_aside(@decision.seen, form)
          @is_asking = false
        }
      >
        <Field label="Reason" name="reason" required autofocus autocomplete="off"/>
        <footer>
          <button type="button" on.click={@is_asking = false}>"Cancel"</button>
          <button class="primary">"Set form aside"</button>
        </footer>
      </form>
    </dialog.Dialog>
  }
}

// Leaving a group out can change a finding, so it's never done out of sight.
pub view SetAsideList(forms: [ShownForm]) {
  if not forms.is_empty() {
    <section>
      <h2>"Set aside, and not counted"</h2>
      <ul class="list set-aside">
        for shown in forms {
          <li>
            <div>
              <a href="/forms/{shown.id}">{shown.answers.group}</a>
              <small>{explanation(shown)}</small>
            </div>
          </li>
        }
      </ul>
    </section>
  }
}

pub fn explanation(shown: ShownForm) -> Text {
  if shown.set_aside is some(aside) { "Set aside by {aside.officer}: {aside.reason}" } else { "" }
}
