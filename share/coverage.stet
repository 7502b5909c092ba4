// How well a plan serves a group, and a village's groups together. Nothing here is told how many
// people attended, which is why groups count equally.
import ./beans { Beans, Count, Stretch, hardest_stretches }
import ./months { Month }
import ./plan { Plan }

// How many of a group's beans lie in planned months.
pub fn covered(beans: Beans, plan: Plan) -> Count {
  claim result
    == range_list(0, 12).sum(at => if plan.covers(Month.all[at]) { beans[at] } else { 0 })
  claim never panics

  var total = 0
  for at, count in beans {
    invariant 0 <= total <= beans[..at].sum()

    if plan.covers(Month.all[at]) { total += count }
  }

  total
}

// What a plan does for a group's hardest stretches.
pub table Reach | title: Str {
  missed        | "Missed"
  partly        | "Partly reached"
  reached       | "Reached"
}

// A month that has no beans needs no help, so it counts neither way.
pub fn reach(beans: Beans, plan: Plan) -> Reach {
  claim (result is :missed) == any stretch in hardest_stretches(beans) {
    every month in stretch.months() { beans[Int(month)] == 0 or not plan.covers(month) }
  }

  // Nobody is told that a group is reached while one of its hardest months goes without help.
  claim (result is :reached) == every stretch in hardest_stretches(beans) {
    every month in stretch.months() { beans[Int(month)] == 0 or plan.covers(month) }
  }

  hardest = hardest_stretches(beans)
  if hardest.any(stretch => covered_in(stretch, beans, plan) == 0) { return :missed }
  is_reached = hardest.all(stretch => covered_in(stretch, beans, plan) == stretch.beans_in(beans))
  if is_reached { :reached } else { :partly }
}

pub fn covered_in(stretch: Stretch, beans: Beans, plan: Plan) -> Int {
  stretch.months().sum(month => if plan.covers(month) { Int(beans[Int(month)]) } else { 0 })
}

// The beans that are covered for the worst-covered group, or none if there are no groups.
pub fn worst(groups: [Beans], plan: Plan) -> Count? {
  claim (result is none) == groups.is_empty()
  claim if result is some(least) {
    (every beans in groups { least <= covered(beans, plan) })
      and any beans in groups { least == covered(beans, plan) }
  }

  groups.map(beans => covered(beans, plan)).min()
}

// The mean of the groups' shares, to the nearest percent.
pub fn average_percent(groups: [Beans], plan: Plan) -> Int? {
  claim (result is none) == groups.is_empty()

  // Each group's share is added once. The mean is within half a percent, and a half is rounded up.
  spec shares = groups.sum(group => 5 * covered(group, plan))
  claim if result is some(mean) {
    (2 * mean - 1) * groups.size <= 2 * shares < (2 * mean + 1) * groups.size
  }

  if groups.is_empty() { return none }
  total = groups.sum(group => beans.percent(covered(group, plan)))
  (2 * total + groups.size) / (2 * groups.size)
}
