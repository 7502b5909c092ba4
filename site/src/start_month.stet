// The suggested start month, and what any other start would do for each group.
import calls
import icons { Icon }
import widgets/toasts
import ../../share/beans { percent }
import ../../share/coverage
import ../../share/findings { Group, Losses }
import ../../share/months { Month }
import ../../share/plan { Plan }
import ../../share/suggestion
import ../../src/plans { Evidence }
import ./bean_year { MonthNames }
import ./calendar { PlanBand, ReachBadge }
import ../../share/words

pub view StartMonth(plan: Plan, evidence: Evidence, may_move: Bool) {
  live all_beans = evidence.groups.map(group => group.beans)
  live suggested = suggestion.suggested_start(@all_beans, plan, evidence.closed) else plan.start
  live worst_by_start = Month.all.map(start => {
    percent(coverage.worst(@all_beans, plan.starting_in(start)) else 0)
  })

  live tied =
    suggestion.best_starts(@all_beans, plan, evidence.closed).filter(start => start != @suggested)
  live losses = Losses.of(evidence.groups, plan, plan.starting_in(@suggested))

  var picked: Month? = none

  // A start that was picked may have been closed since.
  live trial = plan.starting_in(
    if @picked is some(picked) and suggestion.is_open(plan, evidence.closed, picked) {
      picked
    } else {
      @suggested
    }
  )
  live decision = calls.deciding_on(evidence)

  fn move_plan(start: Month) {
    await Server.plans.move(@decision.seen, start)
    @picked = none
    toasts.show("The plan now starts in {start.title}.", kind: :success)
  }

  <section id="start-month">
    <h2>"When should help start?"</h2>
    <div class="columns">
      <div class="stack">
        <Advice
          now={plan.start}
          suggested={@suggested}
          tied={@tied}
          worst={@worst_by_start}
          losses={@losses}
        />
        <figure>
          <div class="year chart">
            for start in Month.all key start {
              if not suggestion.is_open(plan, evidence.closed, start) {
                <ClosedBar start={start}/>
                continue
              }
              <StartBar
                start={start}
                worst={@worst_by_start[Int(start)]}
                tallest={@worst_by_start[Int(@suggested)]}
                note={
                  if start == plan.start {
                    "Now"
                  } else if start == @suggested {
                    "Best"
                  } else {
                    ""
                  }
                }
                aria-pressed={start == @trial.start}
                on.click={@picked = start}
              />
            }
          </div>
          <figcaption>
            "The worst-covered group's share, by start month. Pick one to try it."
          </figcaption>
        </figure>
      </div>
      <div class="card stack trial">
        <h3>"Starting in {@trial.start.title}: {@trial.text()}"</h3>
        <div><MonthNames/> <PlanBand plan={@trial}/></div>
        <ul class="list">
          for group in evidence.groups key group.name {
            <Change group={group} now={plan} trial={@trial}/>
          }
        </ul>
        if @trial.start != plan.start and @trial.months() == plan.months() {
          <p class="muted">"These months are already planned."</p>
        } else if may_move and @trial != plan {
          <button on.click={await move_plan(@trial.start)}>
            "Move the start to {@trial.start.title}"
          </button>
        }
      </div>
    </div>
  </section>
}

view Advice(now: Month, suggested: Month, tied: [Month], worst: [Int], losses: Losses) {
  live from = worst[Int(now)]
  live to = worst[Int(suggested)]

  <div class="advice">
    <strong>
      if suggested == now {
        "Keep the start in {now.title}."
      } else {
        "Start in {suggested.title}."
      }
    </strong>
    <p>
      if suggested == now {
        "No other start does better for the worst-covered group."
      } else if @to > @from {
        "The worst coverage would rise from {@from}% to {@to}%."
      } else {
        "No start lifts the worst coverage above {@from}%, so the next-worst shares decide."
      }
      if not losses.newly_missed.is_empty() {
        " It would newly miss a hardest stretch for {words.list(losses.newly_missed)}."
      }
      if not losses.left_with_nothing.is_empty() {
        " It would leave {words.list(losses.left_with_nothing)} with 0%."
      }
      if tied.size == 11 {
        " Every start is as good."
      } else if not tied.is_empty() {
        " A start in {words.month_list(tied, "or")} is as good."
      }
    </p>
  </div>
}

view StartBar(start: Month, worst: Int, tallest: Int, note: Str, ...button) {
  <button class="plain start" aria-label="Start in {start.title}: {worst}% at worst" ...>
    <span class="column">
      <span class="value">"{worst}%"</span>
      <span class="bar" style.height="{worst * 80 / max(tallest, 1)}%"></span>
    </span>
    <span class="name">{start.short}</span>
    <span class="note">{note}</span>
  </button>
}

view ClosedBar(start: Month) {
  <button class="plain start" aria-label="Start in {start.title}: Closed" disabled>
    <span class="column"><span class="value closed">"Closed"</span></span>
    <span class="name">{start.short}</span>
    <span class="note"></span>
  </button>
}

// A move that helps one group usually costs another, so each group's change is shown.
view Change(group: Group, now: Plan, trial: Plan) {
  live before = percent(coverage.covered(group.beans, now))
  live after = percent(coverage.covered(group.beans, trial))

  <li>
    <div>{group.name}</div>
    <span class="change" class.gain={@after > @before} class.loss={@after < @before}>
      if trial != now {
        <span class="muted">"{@before}%"</span>
        " "
        <Icon name={icons.arrow_right}/>
        <span class="sr-only">"to"</span>
        " "
      }
      <strong>"{@after}%"</strong>
    </span>
    " "
    <span class="reach"><ReachBadge reach={coverage.reach(group.beans, trial)}/></span>
  </li>
}
