// The suggested start month, and what any other start would do for each group.
import calls
import widgets/toasts
import ../../share/beans { percent }
import ../../share/coverage
import ../../share/findings { Losses }
import ../../share/months { Month }
import ../../share/plan { Plan }
import ../../share/suggestion
import ../../src/plans { Evidence }
import ./trial { Advice, AlreadyPlanned, Bar, Chart, Trial, Warnings }
import ../../share/words

pub view StartMonth(plan: Plan, evidence: Evidence, may_move: Bool) {
  live all_beans = evidence.groups.map(group => group.beans)
  live suggested =
    suggestion.suggested_start(@all_beans, plan, evidence.year.closed) else plan.start
  live worst_by_start = Month.all.map(start => {
    percent(coverage.worst(@all_beans, plan.starting_in(start)) else 0)
  })

  live tied = suggestion.best_starts(@all_beans, plan, evidence.year.closed)
    .filter(start => start != @suggested)
  live losses = Losses.of(evidence.groups, plan, plan.starting_in(@suggested))

  var picked: Month? = none

  // A start that was picked may have been closed since.
  live trial = plan.starting_in(
    if @picked is some(picked) and suggestion.is_open(plan, evidence.year.closed, picked) {
      picked
    } else {
      @suggested
    }
  )
  live decision = calls.deciding_on(evidence)

  fn move_plan(start: Month) {
    await Server.plans.move(@decision.seen, start)
    @picked = none
    toasts.show("The plan now starts in {start.title}.", kind: :success)
  }

  <section id="start-month">
    <h2>"When should help start?"</h2>
    <div class="columns">
      <div class="stack">
        <StartAdvice
          now={plan.start}
          suggested={@suggested}
          tied={@tied}
          worst={@worst_by_start}
          losses={@losses}
        />
        <Chart caption="The worst-covered group's share, by start month. Pick one to try it.">
          for start in Month.all key start {
            is_open = suggestion.is_open(plan, evidence.year.closed, start)
            worst = @worst_by_start[Int(start)]
            outcome = if is_open { "{worst}% at worst" } else { "Closed" }
            <Bar
              name={start.short}
              worst={if is_open { some(worst) } else { none }}
              tallest={@worst_by_start[Int(@suggested)]}
              note={
                if start == plan.start { "Now" } else if start == @suggested { "Best" } else { "" }
              }
              aria-label="Start in {start.title}: {outcome}"
              aria-pressed={start == @trial.start}
              on.click={@picked = start}
            />
          }
        </Chart>
      </div>
      <Trial
        title="Starting in {@trial.start.title}"
        groups={evidence.groups}
        now={if @trial == plan { none } else { some(copy plan) }}
        trial={@trial}
      >
        if @trial.start != plan.start and @trial.months() == plan.months() {
          <AlreadyPlanned/>
        } else if may_move and @trial != plan {
          <button on.click={await move_plan(@trial.start)}>
            "Move the start to {@trial.start.title}"
          </button>
        }
      </Trial>
    </div>
  </section>
}

view StartAdvice(now: Month, suggested: Month, tied: [Month], worst: [Int], losses: Losses) {
  live from = worst[Int(now)]
  live to = worst[Int(suggested)]

  <Advice
    headline={
      if suggested == now {
        "Keep the start in {now.title}."
      } else {
        "Start in {suggested.title}."
      }
    }
  >
    if suggested == now {
      "No other start does better for the worst-covered group."
    } else if @to > @from {
      "The worst coverage would rise from {@from}% to {@to}%."
    } else {
      "No start lifts the worst coverage above {@from}%, so the next-worst shares decide."
    }
    <Warnings losses={losses}/>
    if tied.size == 11 {
      " Every start is as good."
    } else if not tied.is_empty() {
      " A start in {words.month_list(tied, "or")} is as good."
    }
  </Advice>
}
