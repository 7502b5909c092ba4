// The dialog where an officer closes months to deliveries, and reopens them.
import calls
import widgets/dialog
import widgets/toasts
import ../../share/months { Month }
import ../../share/words
import ../../src/plans { VillageYear }

pub view ClosedMonthsDialog(year: VillageYear, on.close) {
  live decision = calls.deciding_on(year)
  live planned = year.plan?.months() else []

  // Only the boxes that the officer has touched are kept, so the others follow anyone else's save.
  var touched = Map<Month, Bool>()
  live closed = Month.all.filter(month => @touched.get(month) else year.closed.has(month))

  fn save() {
    lost = @planned.filter(month => @closed.has(month))
    if not lost.is_empty() and not await agrees_to_lose(lost, is_whole_plan: lost == @planned) {
      return
    }

    await Server.plans.set_closed(@decision.seen, @closed)
    toasts.show("The closed months are saved.", kind: :success)
    await on.close()
  }

  <dialog.Dialog aria-label="Closed months" on.close={on.close()}>
    <h2>"Which months are closed?"</h2>
    <p>"Tick each month when deliveries can't reach the village, and untick one to reopen it."</p>
    <form on.submit={await save()}>
      <div class="months" role="group" aria-label="Months to close">
        for month in Month.all key month {
          <label>
            <input
              type="checkbox"
              aria-label={month.title}
              aria-description={if @planned.has(month) { "Planned" }}
              checked={@closed.has(month)}
              on.change={@touched[month] = checked}
            />
            {month.short}
            if @planned.has(month) { " " <small>"Planned"</small> }
          </label>
        }
      </div>
      <footer>
        <button type="button" on.click={on.close()}>"Cancel"</button>
        <button class="primary">"Save closed months"</button>
      </footer>
    </form>
  </dialog.Dialog>
}

fn agrees_to_lose(months: [Month], is_whole_plan: Bool) -> Bool {
  await dialog.confirm(
    "Take {words.month_list(months)} out of the plan?",
    detail: if is_whole_plan {
      "No months would be left, so the plan would be removed. Reopening won't bring it back."
    } else {
      "A closed month can't have help, and reopening it won't bring the help back."
    },
    accept: "Close and take out",
    decline: "Go back",
    is_destructive: true,
  )
}
