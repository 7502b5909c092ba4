// The screens where a field worker records a group's beans, and corrects them.
import drafts
import editing { Draft }
import locale
import router
import widgets/toasts
import ../../share/months { Month }
import ../../src/forms { Entry }
import ../../src/villages
import ./bean_board { BeanBoard, fill_blanks }
import ./layout { BackLink, Field, Shell }
import ../../share/words

view NewFormScreen(id: Text) at "/villages/{id}/record" in Shell {
  live village = await Server.villages.one(id)
  var today = locale.local_date(Clock.now())
  var draft = Draft<Entry>.blank().preset((edit entry) => {
    if @today is some(day) { entry.answers.held_on.set(day) }
    for _ in Month.all { entry.answers.beans.add().set(0) }
  })

  <title>"Record a group"</title>
  <BackLink href="/villages/{id}">{@village.place.name}</BackLink>
  <hgroup>
    <h1>"Record a group"</h1>
    if not @village.forms.is_empty() {
      <p>"Already recorded here: {words.list(@village.forms.map(form => form.answers.group))}."</p>
    }
  </hgroup>
  <form
    class="entry"
    edits={edit @draft}
    key={id}
    on.submit={
      fill_blanks(edit @draft.answers.beans)
      _ = await Server.forms.add(id, form)
      form.reset()
      toasts.show("The form is saved.", kind: :success)
      router.push("/villages/{id}")
    }
  >
    <drafts.Autosave name="new form"/>
    <EntryFields entry={edit @draft}/>
    <Buttons
      on.click={
        form.reset()
        router.push("/villages/{id}")
      }
    />
  </form>
}

view EditFormScreen(id: Text) at "/forms/{id}/edit" in Shell {
  live saved = await Server.forms.to_edit(id)
  var draft = Draft.of(@saved)

  <title>"Edit a form"</title>
  <BackLink href="/forms/{id}">{@saved.answers.group}</BackLink>
  <h1>"Edit a form"</h1>
  <form
    class="entry"
    edits={edit @draft}
    key={id}
    on.submit={
      fill_blanks(edit @draft.answers.beans)
      await Server.forms.update(id, form)
      toasts.show("The form is saved.", kind: :success)
      router.push("/forms/{id}")
    }
  >
    <drafts.Autosave name="correction"/>
    <EntryFields entry={edit @draft}/>
    <Buttons
      on.click={
        form.reset()
        router.push("/forms/{id}")
      }
    />
  </form>
}

// The attributes go to Cancel.
view Buttons(...button) {
  <footer>
    <button type="button" ...>"Cancel"</button>
    <button class="primary">"Save form"</button>
  </footer>
}

view EntryFields(edit entry: Draft<Entry>) {
  <div class="meeting">
    <Field
      label="Group"
      placeholder="Herders, women traders…"
      value={edit @entry.answers.group}
      autocomplete="off"
      required
    />
    <Field
      label="Date of meeting"
      hint="From 1 January 2000"
      type="date"
      value={edit @entry.answers.held_on}
      required
    />
    <Field
      label="People present"
      hint="Up to 10,000"
      inputmode="numeric"
      value={edit @entry.answers.attendance}
      required
    />
  </div>
  <p class="question"><span class="muted">"Ask the group: "</span> "“{words.question}”"</p>
  <BeanBoard beans={edit @entry.answers.beans}/>
  <div>
    <label>
      "Field notes (optional)"
      <textarea
        rows="3"
        placeholder="Why are those months hard?"
        value={edit @entry.notes}
      ></textarea>
    </label>
    <small class="muted">"Only you, the monitoring officers and the admins can read these."</small>
  </div>
}
