// The best months for each number of them, and what they would do for each group.
import calls
import widgets/toasts
import ../../share/beans { percent }
import ../../share/best_months { best_plan, best_worst }
import ../../share/findings { Losses }
import ../../share/months { Month }
import ../../share/words
import ../../src/plans { Evidence }
import ./trial { Advice, AlreadyPlanned, Bar, Chart, Trial, Warnings }

// The village has to have a group that counts.
pub view BestMonths(evidence: Evidence, may_use: Bool) {
  live all_beans = evidence.groups.map(group => group.beans)
  live planned = evidence.year.plan?.months() else []
  live open_count = Month.all.count(month => not evidence.year.closed.has(month))
  live worst_by_count = List.filled_by(@open_count, at => {
    percent(best_worst(@all_beans, evidence.year.closed, at + 1) else panic("that many are open"))
  })

  // A number that was picked may be more than are open now.
  var picked: Int? = none
  live usual_count = if @planned.is_empty() { min(3, @open_count) } else { @planned.size }
  live count = if @picked is some(picked) and picked <= @open_count { picked } else { @usual_count }
  live best = best_plan(@all_beans, evidence.year.closed, @planned, @count)
  live decision = calls.deciding_on(evidence)

  fn use_months() {
    await Server.plans.use_best(@decision.seen, @count)
    @picked = none
    toasts.show("The plan is saved.", kind: :success)
  }

  <section id="best-months">
    <h2>"Which months would be best?"</h2>
    if @best is some(best) {
      <div class="columns">
        <div class="stack">
          // The chart comes first, or a longer list of months would push it from under a finger.
          <Chart caption="The worst-covered group's share under the best months, by number of months. Pick one to see them.">
            for at, worst in @worst_by_count key at {
              <Bar
                name="{at + 1}"
                worst={worst}
                tallest={100}
                note=""
                aria-label="{months_text(at + 1)}: {worst}% at worst"
                aria-pressed={at + 1 == @count}
                on.click={@picked = at + 1}
              />
            }
          </Chart>
          <Advice headline={words.month_list(best.months())}>
            "This is the best choice of {months_text(@count)}, with a worst coverage of {@worst_by_count[@count - 1]}%."
            if evidence.year.plan is some(now) {
              <Warnings losses={Losses.of(evidence.groups, now, best)}/>
            }
          </Advice>
        </div>
        <Trial
          title="Help in {months_text(@count)}"
          groups={evidence.groups}
          now={evidence.year.plan}
          trial={best}
        >
          if best.months() == @planned {
            <AlreadyPlanned/>
          } else if may_use {
            <button on.click={await use_months()}>"Use these months"</button>
          }
        </Trial>
      </div>
    } else {
      <p class="muted">"Every month is closed."</p>
    }
  </section>
}

fn months_text(count: Int) -> Text { count.with_noun("month", "months") }
