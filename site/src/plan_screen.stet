// The screen where an officer ticks the months of help, and sees each group's coverage follow.
import editing { Draft }
import router
import widgets/toasts
import ../../share/months { Month }
import ../../share/plan { Plan }
import ../../src/plans
import ../../src/villages
import ./calendar { Calendar }
import ./layout { BackLink, Shell }

view PlanScreen(id: Text) at "/villages/{id}/plan" in Shell {
  live village = await Server.villages.one(id)
  live saved = await Server.plans.months_to_edit(id)
  var draft = Draft.of(@saved)
  live plan = Plan.for_months(@draft.value() else [])

  <title>"Plan help for {@village.place.name}"</title>
  <BackLink href="/villages/{id}">{@village.place.name}</BackLink>
  <hgroup>
    <h1>"When is help planned?"</h1><p>"Tick each month. They needn't be in a row."</p>
  </hgroup>
  <form
    edits={edit @draft}
    key={id}
    on.submit={
      await Server.plans.set_months(id, form)
      toasts.show("The plan is saved.", kind: :success)
      router.push("/villages/{id}")
    }
  >
    <div class="months" role="group" aria-label="Months of help">
      for month in Month.all key month {
        is_closed = @village.closed.has(month)
        <label>
          // A month that's closed while it's ticked mustn't be locked, or it couldn't be unticked.
          <input
            type="checkbox"
            aria-label={month.title}
            aria-description={if is_closed { "Closed" }}
            value={month.name}
            checked={edit @draft}
            disabled={is_closed and @plan?.covers(month) != true}
          />
          {month.short}
          if is_closed { " " <small>"Closed"</small> }
        </label>
      }
    </div>
    <div class="row">
      <p role="status">
        if @plan is some(plan) { "Help in {plan.text()}" } else { "No help planned" }
      </p>
      <button type="button" class="end" on.click={router.push("/villages/{id}")}>"Cancel"</button>
      <button class="primary">"Save plan"</button>
    </div>
  </form>
  if not @village.forms.is_empty() {
    <Calendar forms={@village.forms} plan={@plan} closed={@village.closed}/>
  }
}
