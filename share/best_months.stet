// Which months would do the most for the worst-covered group, if they could be chosen freely. There
// are at most 924 ways to choose some number of the twelve, so every one is tried.
import ./beans { Beans, Count }
import ./coverage { covered }
import ./months { Month }
import ./plan { Plan }

// Whether a plan has help in just `count` months, none of which is closed.
pub spec fn is_choice(plan: Plan, closed: [Month], count: Int) -> Bool {
  plan.months().size == count and every month in closed { not plan.covers(month) }
}

// Returns the plan for the best `count` open months. It's none if no group has been heard, or if
// there's no such choice. `planned` has today's months, which only break ties.
pub fn best_plan(groups: [Beans], closed: [Month], planned: [Month], count: Int) -> Plan? {
  claim if result is some(best) { is_choice(best, closed, count) }
  claim (result is none)
    == (groups.is_empty() or every other: Plan { not is_choice(other, closed, count) })

  // No other choice gives the worst-covered group more.
  claim if result is some(best) {
    every other: Plan {
      if is_choice(other, closed, count) {
        any loser in groups {
          every beans in groups { covered(loser, other) <= covered(beans, best) }
        }
      }
    }
  }

  // The chart and the list of villages have the figure that these months give.
  claim if result is some(best) {
    coverage.worst(groups, best) == best_worst(groups, closed, count)
  }

  most = try best_worst(groups, closed, count)
  choices(closed, count)
    .filter(choice => least(groups, choice) == most)
    .filter_map(choice => Plan.for_months(Month.all.filter(month => has(choice, month))))
    .max_by(plan => tie_breaks(groups, planned, plan))
}

// The beans that the best `count` open months cover for the worst-covered group. This breaks no
// ties, so it's quick enough for a list of every village.
pub fn best_worst(groups: [Beans], closed: [Month], count: Int) -> Count? {
  if groups.is_empty() { return none }
  choices(closed, count).map(choice => least(groups, choice)).max()
}

// More is better in each part, and the first part that differs decides.
fn tie_breaks(groups: [Beans], planned: [Month], plan: Plan) -> (Int, List<Count>, Int, List<Int>) {
  (
    -groups.count(beans => coverage.reach(beans, plan) is :missed),
    groups.map(beans => covered(beans, plan)).sorted(),
    plan.months().count(month => planned.has(month)),
    plan.months().map(month => -Int(month)),
  )
}

// Some months, with a bit for each from January up. A Plan takes too long to make, to try them all.
type Choice = Int where 0 <= it < 4096

fn has(choice: Choice, month: Month) -> Bool { ((choice >> Int(month)) & 1) == 1 }

fn choices(closed: [Month], count: Int) -> List<Choice> {
  var found = List<Choice>()
  for choice in 1..4096 {
    if choice.count_ones() == count and not closed.any(month => has(choice, month)) {
      found.push(choice)
    }
  }

  found
}

fn least(groups: [Beans], choice: Choice) -> Count {
  require not groups.is_empty()

  var lowest: Count = 20
  for beans in groups { lowest = min(lowest, covered_by(beans, choice)) }
  lowest
}

fn covered_by(beans: Beans, choice: Choice) -> Count {
  var total = 0
  for at, count in beans {
    invariant 0 <= total <= beans[..at].sum()

    total += count * ((choice >> at) & 1)
  }

  total
}
