// When a plan should start, to do the most for the worst-covered group.
import ./beans { Beans, Count }
import ./coverage { covered }
import ./months { Month }
import ./plan { Plan }

// Whether the plan could start in this month, and put no help in a closed one.
pub fn is_open(plan: Plan, closed: [Month], start: Month) -> Bool {
  claim result == every month in closed { not plan.starting_in(start).covers(month) }

  plan.starting_in(start).avoids(closed)
}

// Returns the best open start that's the smallest move, or none if no group has been heard.
pub fn suggested_start(groups: [Beans], plan: Plan, closed: [Month]) -> Month? {
  require plan.avoids(closed)
  claim (result is none) == groups.is_empty()
  claim if result is some(start) {
    every other: Month {
      if is_open(plan, closed, other) {
        least(groups, plan.starting_in(other)) <= least(groups, plan.starting_in(start))
      }
    }
  }

  // Nobody is advised to send help in a month when it can't arrive.
  claim if result is some(start) {
    every month in closed { not plan.starting_in(start).covers(month) }
  }

  // Following the suggestion puts nobody below where the worst-covered group is today.
  claim if result is some(start) {
    every beans in groups {
      any loser in groups {
        covered(loser, plan) <= covered(beans, plan.starting_in(start))
      }
    }
  }

  // Nobody is asked to move a plan that's already one of the best.
  claim if not groups.is_empty() and best_starts(groups, plan, closed).has(plan.start) {
    result == plan.start
  }

  // Of the best starts it's the smallest move, and of two that are as near, the earlier.
  claim if result is some(start) {
    best_starts(groups, plan, closed).has(start)
      and every other in best_starts(groups, plan, closed) {
        (shift(plan.start, start).abs(), shift(plan.start, start))
          <= (shift(plan.start, other).abs(), shift(plan.start, other))
      }
  }

  if groups.is_empty() { return none }
  best_starts(groups, plan, closed).min_by(start => cost_of_moving(plan.start, start))
}

// How many months later a move makes help, by the shorter way round. An earlier one is negative.
spec fn shift(from: Month, to: Month) -> Int { (Int(to) - Int(from) + 18) % 12 - 6 }

// Returns all the open starts that tie for best, in the order of the calendar.
pub fn best_starts(groups: [Beans], plan: Plan, closed: [Month]) -> List<Month> {
  require plan.avoids(closed)
  claim not result.is_empty()
  claim every start in result {
    every other in open_starts(plan, closed) {
      least(groups, plan.starting_in(other)) <= least(groups, plan.starting_in(start))
    }
  }

  // If starts tie for the worst-covered group then the next worst decides, and so on. Every open
  // start that still ties is returned, and no other.
  claim every start: Month {
    result.has(start)
      == (open_starts(plan, closed).has(start) and every other in open_starts(plan, closed) {
        worst_first(groups, plan, other) <= worst_first(groups, plan, start)
      })
  }

  prove open_starts(plan, closed).has(plan.start)
  prove every start: Month {
    worst_first(groups, plan, start) == standing(groups, plan.starting_in(start))
  }

  // A standing begins with the worst-covered group, so the best is best for that group too.
  prove every start: Month {
    every other: Month {
      if standing(groups, plan.starting_in(other)) <= standing(groups, plan.starting_in(start)) {
        least(groups, plan.starting_in(other)) <= least(groups, plan.starting_in(start))
      }
    }
  } by {
    worst_group_decides(groups, plan, start, other)
  }

  all_max_by(open_starts(plan, closed), start => standing(groups, plan.starting_in(start)))
}

fn open_starts(plan: Plan, closed: [Month]) -> List<Month> {
  claim every start: Month { result.has(start) == is_open(plan, closed, start) }

  Month.all.filter(start => is_open(plan, closed, start))
}

proof fn worst_group_decides(groups: [Beans], plan: Plan, loser: Month, winner: Month) {
  claim if least(groups, plan.starting_in(loser)) < least(groups, plan.starting_in(winner)) {
    worst_first(groups, plan, loser) < worst_first(groups, plan, winner)
  }

  if groups.is_empty() { return }
  prove worst_first(groups, plan, loser)[0] == least(groups, plan.starting_in(loser))
  prove worst_first(groups, plan, winner)[0] == least(groups, plan.starting_in(winner))
}

// What each group would have covered from this start. Lists are compared from their first item on.
spec fn worst_first(groups: [Beans], plan: Plan, start: Month) -> List<Count> {
  groups.map(beans => covered(beans, Plan { ..plan, start })).sorted()
}

fn least(groups: [Beans], plan: Plan) -> Count {
  // The code and the claims above both call this, so only this claim would notice a mistake in it.
  claim if not groups.is_empty() { coverage.worst(groups, plan) == result }

  coverage.worst(groups, plan) else 0
}

// Each group's coverage, from the worst up. Comparing two of these goes on to the next-worst group
// for as long as they tie.
fn standing(groups: [Beans], plan: Plan) -> List<Count> {
  groups.map(beans => covered(beans, plan)).sorted()
}

fn all_max_by<K: Ordered + Equal + Copy + Owned>(
  starts: [Month],
  score: pure fn(Month) -> K,
) -> List<Month> {
  claim result.is_empty() == starts.is_empty()
  claim every start: Month {
    result.has(start)
      == (starts.has(start) and every other in starts { score(other) <= score(start) })
  }

  best = starts.max_by(score) else return []
  top = score(best)
  starts.filter(start => score(start) == top)
}

// A short move beats a long one, and then early help beats late help.
fn cost_of_moving(from: Month, to: Month) -> (Int, Int) {
  (later, earlier) = (from.until(to), to.until(from))
  (min(later, earlier), earlier)
}
