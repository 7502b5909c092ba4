// Which months would do the most for the worst-covered group, if they could be chosen freely. There
// are at most 924 ways to choose some number of the twelve, so every one is tried.
import ./beans { Beans, Count }
import ./coverage { covered }
import ./months { Month }
import ./plan { Plan }

// Whether a plan has help in just `count` months, none of which is closed.
pub spec fn is_choice(plan: Plan, closed: [Month], count: Int) -> Bool {
  plan.months().size == count and every month in closed { not plan.covers(month) }
}

// Returns the plan for the best `count` open months. It's none if no group has been heard, or if
// there's no such choice. `planned` has today's months, which only break ties.
pub fn best_plan(groups: [Beans], closed: [Month], planned: [Month], count: Int) -> Plan? {
  claim if result is some(best) { is_choice(best, closed, count) }
  claim (result is none)
    == (groups.is_empty() or every other: Plan { not is_choice(other, closed, count) })

  // No other choice gives the worst-covered group more.
  claim if result is some(best) {
    every other: Plan {
      if is_choice(other, closed, count) {
        any loser in groups {
          every beans in groups { covered(loser, other) <= covered(beans, best) }
        }
      }
    }
  }

  // The chart and the list of villages have the figure that these months give.
  claim if result is some(best) {
    coverage.worst(groups, best) == best_worst(groups, closed, count)
  }

  most = try best_worst(groups, closed, count)
  fairest = choices(closed, count).filter(choice => least(groups, choice) == most)
  winner = try fairest.max_by(choice => tie_breaks(groups, planned, plan_of(choice)))
  best = plan_of(winner)
  proof same_months(winner, best, groups)
  best
}

// The beans that the best `count` open months cover for the worst-covered group. This breaks no
// ties, so it's quick enough for a list of every village.
pub fn best_worst(groups: [Beans], closed: [Month], count: Int) -> Count? {
  claim if result is some(most) {
    not groups.is_empty() and any choice in choices(closed, count) { least(groups, choice) == most }
  }

  claim every other: Plan {
    if not groups.is_empty() and is_choice(other, closed, count) {
      result is some(most) and any loser in groups { covered(loser, other) <= most }
    }
  }

  if groups.is_empty() { return none }
  prove every other: Plan {
    if is_choice(other, closed, count) {
      choices(closed, count).has(choice_of(other))
        and coverage.worst(groups, other) == least(groups, choice_of(other))
    }
  } by {
    same_months(choice_of(other), other, groups)
  }

  choices(closed, count).map(choice => least(groups, choice)).max()
}

// More is better in each part, and the first part that differs decides.
fn tie_breaks(groups: [Beans], planned: [Month], plan: Plan) -> (Int, List<Count>, Int, List<Int>) {
  (
    -groups.count(beans => coverage.reach(beans, plan) is :missed),
    groups.map(beans => covered(beans, plan)).sorted(),
    plan.months().count(month => planned.has(month)),
    plan.months().map(month => -Int(month)),
  )
}

// Some months, with a bit for each from January up. A Plan takes too long to make, to try them all.
type Choice = Int where 1 <= it < 4096

fn has(choice: Choice, month: Month) -> Bool { ((choice >> Int(month)) & 1) == 1 }

fn choices(closed: [Month], count: Int) -> List<Choice> {
  claim every choice: Choice {
    result.has(choice)
      == (choice.count_ones() == count and every month in closed { not has(choice, month) })
  }

  var found = List<Choice>()
  for choice in 1..4096 {
    invariant every other: Choice {
      found.has(other)
        == (other < choice
          and other.count_ones() == count
          and every month in closed { not has(other, month) })
    }

    if choice.count_ones() == count and not closed.any(month => has(choice, month)) {
      found.push(choice)
    }
  }

  found
}

fn least(groups: [Beans], choice: Choice) -> Count {
  require not groups.is_empty()
  claim every beans in groups { result <= covered_by(beans, choice) }
  claim any beans in groups { result == covered_by(beans, choice) }

  groups.map(beans => covered_by(beans, choice)).min() else panic("there are groups")
}

fn covered_by(beans: Beans, choice: Choice) -> Count {
  claim result
    == range_list(0, 12).sum(at => if has(choice, Month.all[at]) { beans[at] } else { 0 })
  claim never panics

  var total = 0
  for at, count in beans {
    invariant 0 <= total <= beans[..at].sum()

    if has(choice, Month.all[at]) { total += count }
  }

  total
}

fn plan_of(choice: Choice) -> Plan {
  claim every month: Month { result.covers(month) == has(choice, month) }

  Plan.for_months(Month.all.filter(month => has(choice, month))) else panic("a choice has a month")
}

// Every plan's months are some Choice, so trying all of those leaves no plan out.
spec fn choice_of(plan: Plan) -> Choice {
  claim every month: Month { plan.covers(month) == has(result, month) }

  range_list(0, 12).sum(at => if plan.covers(Month.all[at]) { 1 << at } else { 0 })
}

proof fn same_months(choice: Choice, plan: Plan, groups: [Beans]) {
  require every month: Month { plan.covers(month) == has(choice, month) }
  claim plan.months().size == choice.count_ones()
  claim every beans in groups { covered(beans, plan) == covered_by(beans, choice) }
}
