// When a plan should start, to do the most for the worst-covered group.
import ./beans { Beans, Count }
import ./coverage { covered }
import ./months { Month }
import ./plan { Plan }

// Returns the best start that's the smallest move, or none if no group has been heard.
pub fn suggested_start(groups: [Beans], plan: Plan) -> Month? {
  claim (result is none) == groups.is_empty()
  claim if result is some(start) {
    every other: Month {
      least(groups, plan.starting_in(other)) <= least(groups, plan.starting_in(start))
    }
  }

  // Following the suggestion puts nobody below where the worst-covered group is today.
  claim if result is some(start) {
    every beans in groups {
      any loser in groups {
        covered(loser, plan) <= covered(beans, plan.starting_in(start))
      }
    }
  }

  // Nobody is asked to move a plan that's already one of the best.
  claim if not groups.is_empty() and best_starts(groups, plan).has(plan.start) {
    result == plan.start
  }

  if groups.is_empty() { return none }
  best_starts(groups, plan).min_by(start => cost_of_moving(plan.start, start))
}

// Returns all the starts that tie for best, in the order of the calendar.
pub fn best_starts(groups: [Beans], plan: Plan) -> List<Month> {
  claim not result.is_empty()
  claim every start in result {
    every other: Month {
      least(groups, plan.starting_in(other)) <= least(groups, plan.starting_in(start))
    }
  }

  fairest = all_max_by(Month.all, start => least(groups, plan.starting_in(start)))
  all_max_by(fairest, start => standing(groups, plan.starting_in(start)))
}

fn least(groups: [Beans], plan: Plan) -> Count {
  // The code and the claims above both call this, so only this claim would notice a mistake in it.
  claim if not groups.is_empty() { coverage.worst(groups, plan) == result }

  coverage.worst(groups, plan) else 0
}

// Each group's coverage, from the worst up. Comparing two of these goes on to the next-worst group
// for as long as they tie.
fn standing(groups: [Beans], plan: Plan) -> List<Count> {
  groups.map(beans => covered(beans, plan)).sorted()
}

fn all_max_by<K: Ordered + Equal + Copy + Owned>(
  starts: [Month],
  score: pure fn(Month) -> K,
) -> List<Month> {
  best = starts.max_by(score) else return []
  top = score(best)
  starts.filter(start => score(start) == top)
}

// A short move beats a long one, and then early help beats late help.
fn cost_of_moving(from: Month, to: Month) -> (Int, Int) {
  (later, earlier) = (from.until(to), to.until(from))
  (min(later, earlier), earlier)
}
