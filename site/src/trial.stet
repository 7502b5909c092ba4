// The parts of a section that suggests a plan, charts the others, and shows what one would do.
import icons { Icon }
import ../../share/beans { percent }
import ../../share/coverage
import ../../share/findings { Group, Losses }
import ../../share/plan { Plan }
import ../../share/words
import ./bean_year { MonthNames }
import ./calendar { PlanBand, ReachBadge }

pub view Advice(headline: Str, children: view()) {
  <div class="advice"><strong>{headline}</strong><p>children()</p></div>
}

// These follow another sentence.
pub view Warnings(losses: Losses) {
  if not losses.newly_missed.is_empty() {
    " It would newly miss a hardest stretch for {words.list(losses.newly_missed)}."
  }
  if not losses.left_with_nothing.is_empty() {
    " It would leave {words.list(losses.left_with_nothing)} with 0%."
  }
}

pub view Chart(caption: Str, children: view()) {
  <figure><div class="year chart">children()</div><figcaption>{caption}</figcaption></figure>
}

// `worst` is none for a choice that's closed, and so can't be tried.
pub view Bar(name: Str, worst: Int?, tallest: Int, note: Str, ...button) {
  <button class="plain option" disabled={worst is none} ...>
    <span class="column">
      if worst is some(share) {
        <span class="value">"{share}%"</span>
        <span class="bar" style.height="{share * 80 / max(tallest, 1)}%"></span>
      } else {
        <span class="value closed">"Closed"</span>
      }
    </span>
    <span class="name">{name}</span>
    <span class="note">{note}</span>
  </button>
}

// Each group's share under `trial`, after its share under `now` if that's given.
pub view Trial(title: Str, groups: [Group], now: Plan?, trial: Plan, children: view()) {
  <div class="card stack trial">
    <h3>"{title}: {trial.text()}"</h3>
    <div><MonthNames/> <PlanBand plan={trial}/></div>
    <ul class="list">
      for group in groups key group.name { <Change group={group} now={now} trial={trial}/> }
    </ul>
    children()
  </div>
}

pub view AlreadyPlanned() { <p class="muted">"These months are already planned."</p> }

// A change that helps one group usually costs another, so each group's is shown.
view Change(group: Group, now: Plan?, trial: Plan) {
  live before = percent(coverage.covered(group.beans, now else trial))
  live after = percent(coverage.covered(group.beans, trial))

  <li>
    <div>{group.name}</div>
    <span class="change" class.gain={@after > @before} class.loss={@after < @before}>
      if now is not none {
        <span class="muted">"{@before}%"</span>
        " "
        <Icon name={icons.arrow_right}/>
        <span class="sr-only">"to"</span>
        " "
      }
      <strong>"{@after}%"</strong>
    </span>
    " "
    <span class="reach"><ReachBadge reach={coverage.reach(group.beans, trial)}/></span>
  </li>
}
