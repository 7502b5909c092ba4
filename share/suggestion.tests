import ./samples { farmers, herders, plan_for, scattered, traders }

test "the suggestion serves the worst-covered group, and not the average" {
  // From June, these have 15, 15 and 2 beans covered. From May, they have 12, 12 and 7. From April,
  // they have 7, 7 and 13, so the next worst decides for May.
  summer = plan_for([:june, :july, :august])
  expect suggested_start([farmers, farmers, herders], summer, []) == :may

  // Five groups of farmers would have more in all from June, but the herders still decide.
  expect suggested_start([farmers, farmers, farmers, farmers, farmers, herders], summer, []) == :may
}

test "a suggested plan may wrap into January" {
  expect suggested_start([traders], plan_for([:june, :july, :august]), []) == :november
}

test "if some group gets nothing from any start, the next worst decides" {
  only_february: Beans = [0, 20, 0, 0, 0, 0, 0, 0, 0, 0, 0, 0]
  expect best_starts([only_february, farmers, herders], plan_for([:october]), []) == [:may]
}

test "a tie goes on to the third-worst group, and not to the total" {
  // From March, these have 0, 2, 5 and 5 beans covered, and from September 0, 2, 4 and 15.
  groups: List<Beans> = [
    [20, 0, 0, 0, 0, 0, 0, 0, 0, 0, 0, 0],
    [0, 16, 2, 0, 0, 0, 0, 0, 2, 0, 0, 0],
    [0, 0, 5, 11, 0, 0, 0, 0, 4, 0, 0, 0],
    [0, 0, 5, 0, 0, 0, 0, 0, 15, 0, 0, 0],
  ]

  expect best_starts(groups, plan_for([:september]), []) == [:march]
}

test "of equally good starts, the nearest is suggested, and then the earlier" {
  two_seasons: Beans = [0, 0, 10, 0, 0, 0, 0, 0, 10, 0, 0, 0]
  expect best_starts([two_seasons], plan_for([:july]), []) == [:march, :september]
  expect suggested_start([two_seasons], plan_for([:july]), []) == :september
  expect suggested_start([two_seasons], plan_for([:june]), []) == :march
  expect suggested_start([two_seasons], plan_for([:december]), []) == :september
  expect suggested_start([two_seasons], plan_for([:march]), []) == :march
}

test "a plan for the whole year stays, and with no groups there's no suggestion" {
  expect suggested_start([herders], plan_for(Month.all), []) == :january
  expect suggested_start([], plan_for([:june]), []) is none
}

test "no shift of the months does better for the worst-covered group" (
  picks: [[Month; 20]; 3],
  chosen: List<Month>,
) {
  plan = Plan.for_months(chosen) else return
  groups = picks.map(scattered)
  start = suggested_start(groups, plan, []) else panic("there are groups")

  // This counts the beans one by one, and knows nothing of patterns or starts.
  by_shift = List.filled_by(12, shift => {
    shifted = chosen.map(month => (Int(month) + shift) % 12)
    picks.map(group => group.count(bean => shifted.has(Int(bean)))).sorted()
  })

  expect by_shift[plan.start.until(start)] == by_shift.max()
}

test "a start that would put help in a closed month is passed over, even if it ties" {
  two_seasons: Beans = [0, 0, 10, 0, 0, 0, 0, 0, 10, 0, 0, 0]
  expect best_starts([two_seasons], plan_for([:july]), [:september]) == [:march]

  // It isn't only the first month that counts, and a closed month may fall in a gap.
  expect suggested_start([traders], plan_for([:june, :july, :august]), [:january]) == :october
  expect suggested_start([traders], plan_for([:june, :august]), [:december]) == :november
}

test "no shift that keeps clear of the closed months does better than the suggested one" (
  picks: [[Month; 20]; 3],
  chosen: [Month; 3],
  flooded: [Month; 2],
) {
  (plan, closed) = (plan_for(chosen), flooded.filter(month => not chosen.has(month)))
  start = suggested_start(picks.map(scattered), plan, closed) else panic("there are groups")
  by_shift = List.filled_by(12, shift => {
    shifted = chosen.map(month => (Int(month) + shift) % 12)
    if closed.any(month => shifted.has(Int(month))) { return List<Int>() }
    picks.map(group => group.count(bean => shifted.has(Int(bean)))).sorted()
  })

  expect by_shift[plan.start.until(start)] == by_shift.max()
}
