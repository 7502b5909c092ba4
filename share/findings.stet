// What a village's forms say about its plan, for the screens to put into words.
import ./beans { Beans, hardest_stretches, percent }
import ./coverage { covered }
import ./months { Month }
import ./plan { Plan }
import ./suggestion

// All that the findings know of a group. How many people attended is left out on purpose.
pub data Group { name: Text, beans: Beans }

// The lists have groups' names. `worst_covered` has all that tie.
pub data Findings {
  missed: List<Text>,
  partly_reached: List<Text>,
  worst_covered: List<Text>,
  worst_percent: Int,
  average_percent: Int,
  suggested_start: Month,
}

// Returns none if no group has been heard.
pub fn Findings.of(groups: [Group], plan: Plan, closed: [Month]) -> Findings? {
  require plan.avoids(closed)
  claim (result is none) == groups.is_empty()

  // Each list names every group that it's about, once, and no other.
  claim if result is some(found) {
    found.missed == groups
        .filter(group => coverage.reach(group.beans, plan) is :missed)
        .map(group => group.name)
      and found.partly_reached
        == groups
          .filter(group => coverage.reach(group.beans, plan) is :partly)
          .map(group => group.name)
      and found.worst_covered
        == groups
          .filter(group => percent(covered(group.beans, plan)) == found.worst_percent)
          .map(group => group.name)
  }

  // Nobody is worse off than the officer is told, and some group is just that badly off.
  claim if result is some(found) {
    not found.worst_covered.is_empty()
      and every group in groups { found.worst_percent <= percent(covered(group.beans, plan)) }
  }

  // An officer is only told that the plan reaches every group if it does.
  claim if result is some(found) and found.missed.is_empty() and found.partly_reached.is_empty() {
    every group in groups { coverage.reach(group.beans, plan) is :reached }
  }

  claim if result is some(found) {
    spec heard = groups.map(group => group.beans)
    found.average_percent == coverage.average_percent(heard, plan)
      and found.suggested_start == suggestion.suggested_start(heard, plan, closed)
  }

  all_beans = groups.map(group => group.beans)
  worst = try coverage.worst(all_beans, plan)
  Findings {
    missed: names(groups, beans => coverage.reach(beans, plan) is :missed),
    partly_reached: names(groups, beans => coverage.reach(beans, plan) is :partly),
    worst_covered: names(groups, beans => covered(beans, plan) == worst),
    worst_percent: percent(worst),
    average_percent: try coverage.average_percent(all_beans, plan),
    suggested_start: try suggestion.suggested_start(all_beans, plan, closed),
  }
}

// The groups that a move would let down. The suggestion weighs only shares, so it may have some.
pub data Losses { newly_missed: List<Text>, left_with_nothing: List<Text> }

pub fn Losses.of(groups: [Group], now: Plan, moved: Plan) -> Losses {
  claim result.newly_missed
    == groups
      .filter(
        group => coverage.reach(group.beans, now) is not :missed
          and coverage.reach(group.beans, moved) is :missed
      )
      .map(group => group.name)
  claim result.left_with_nothing
    == groups
      .filter(
        group => percent(covered(group.beans, now)) > 0
          and percent(covered(group.beans, moved)) == 0
      )
      .map(group => group.name)

  // A group whose hardest stretches all get some help today never loses that without a warning.
  claim every group in groups {
    if is_helped_when_hardest(group.beans, now) {
      is_helped_when_hardest(group.beans, moved) or result.newly_missed.has(group.name)
    }
  }

  Losses {
    newly_missed: names(groups, beans => {
      coverage.reach(beans, now) is not :missed and coverage.reach(beans, moved) is :missed
    }),
    left_with_nothing: names(
      groups,
      beans => covered(beans, now) > 0 and covered(beans, moved) == 0,
    ),
  }
}

spec fn is_helped_when_hardest(beans: Beans, plan: Plan) -> Bool {
  every stretch in hardest_stretches(beans) {
    any month in stretch.months() { beans[Int(month)] > 0 and plan.covers(month) }
  }
}

fn names(groups: [Group], is_wanted: fn(Beans) -> Bool) -> List<Text> {
  groups.filter(group => is_wanted(group.beans)).map(group => group.name)
}
