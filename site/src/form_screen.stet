// One group's form.
import calls
import icons { Icon }
import locale
import router
import widgets/dialog
import widgets/toasts
import ../../src/account
import ../../src/forms { WholeForm }
import ./calendar { Calendar }
import ./corrections
import ./layout { BackLink, Shell }
import ./review { ReviewButton, explanation }

view FormScreen(id: Text) at "/forms/{id}" in Shell {
  live details = await Server.forms.one(id)
  live me = await Server.account.me()
  live answers = @details.form.answers
  live whole = WholeForm { form: @details.form, notes: @details.notes }

  // A form that's set aside is left out of every finding, so it isn't held against the plan.
  live plan = if @details.form.set_aside is none { @details.plan } else { none }

  <title>"{@answers.group}, {@details.village}"</title>
  <BackLink href="/villages/{@details.village_id}">{@details.village}</BackLink>
  <header>
    <hgroup>
      <h1>{@answers.group}</h1>
      <p>
        "Met on {locale.date(@answers.held_on)} · {@answers.attendance.with_noun("person", "people")} · Recorded by {@details.form.author}"
      </p>
    </hgroup>
    if @me.is_officer { <ReviewButton whole={@whole}/> }
    if @details.form.is_mine {
      <AuthorButtons whole={@whole} village_id={@details.village_id}/>
    }
  </header>
  if @details.form.set_aside is not none {
    <p class="alert warning">"This form isn't counted. {explanation(@details.form)}"</p>
    if @details.form.is_mine {
      <p class="muted">
        "A form that's set aside can't be deleted until an officer or an admin counts it again. You can still correct it, and clear its notes."
      </p>
    }
  }
  <Calendar forms={[@details.form]} plan={@plan} closed={[]}/>
  <section>
    <h2>"Field notes"</h2>
    match @details.notes {
      none => <p class="muted">"These are private to {@details.form.author} and the officers."</p>
      some(notes) if notes.is_blank() => <p class="muted">"There are none."</p>
      some(notes) => <p class="notes">{notes}</p>
    }
  </section>
}

view AuthorButtons(whole: WholeForm, village_id: Str) {
  live decision = calls.deciding_on(whole)

  fn delete() {
    question = "Delete the form for {whole.form.answers.group}?"
    detail = "Its beans and notes can't be brought back."
    if not await dialog.confirm(
      question,
      detail: detail,
      accept: "Delete form",
      is_destructive: true,
    ) {
      return
    }

    await Server.forms.delete(whole.form.id, @decision.seen)
    corrections.erase([whole.form.id])
    toasts.show("The form is deleted.")
    router.replace("/villages/{village_id}")
  }

  if whole.form.set_aside is none {
    <button class="ghost" on.click={await delete()}><Icon name={icons.trash_2}/>"Delete"</button>
  }
  <a class="button primary" href="/forms/{whole.form.id}/edit">
    <Icon name={icons.pencil}/>"Edit"
  </a>
}
