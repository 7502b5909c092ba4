// The answer to the question that the app is for: whose hardest season does the plan miss?
import icons { Icon }
import locale
import ../../share/findings { Findings }
import ../../src/villages { ShownSchedule }
import ../../share/words

pub view Verdict(findings: Findings, schedule: ShownSchedule) {
  if not findings.missed.is_empty() {
    <p class="verdict missed">
      <Icon name={icons.triangle_alert}/>
      "The plan misses a hardest stretch for {words.list(findings.missed)}."
    </p>
  } else if not findings.partly_reached.is_empty() {
    <p class="verdict partly">
      <Icon name={icons.contrast}/>
      "No group is missed, but the plan only partly reaches {words.list(findings.partly_reached)}."
    </p>
  } else {
    <p class="verdict reached">
      <Icon name={icons.circle_check}/>
      "The plan reaches every group's hardest stretch."
    </p>
  }
  <dl class="stats">
    <div>
      <dt>"Planned help"</dt>
      <dd>{schedule.plan.text()}</dd>
      <dd>"Set by {schedule.officer}, {locale.date_time(schedule.set_at)}"</dd>
    </div>
    <div>
      <dt>"Worst covered"</dt>
      <dd>"{findings.worst_percent}%"</dd>
      <dd>{words.list(findings.worst_covered)}</dd>
    </div>
    <div>
      <dt>"Average covered"</dt>
      <dd>"{findings.average_percent}%"</dd>
      <dd>"Groups count equally"</dd>
    </div>
    <div>
      <dt>"Suggested start"</dt>
      <dd>{findings.suggested_start.title}</dd>
      <dd>
        if findings.suggested_start == schedule.plan.start {
          "As planned"
        } else {
          <a href="#start-month">"See what it would change"</a>
        }
      </dd>
    </div>
  </dl>
}
