import ./samples { farmers, herders, plan_for, scattered, traders }

test "the findings name who is missed, partly reached and worst covered" {
  groups = [
    Group { name: "Traders", beans: traders },
    Group { name: "Farmers", beans: farmers },
    Group { name: "Herders", beans: herders },
    Group { name: "Weavers", beans: traders },
  ]

  // These have 4, 12, 7 and 4 beans covered, which is 33.75% on average.
  expect Findings.of(groups, plan_for([:may, :june, :july]), []) == Findings {
    missed: ["Traders", "Weavers"],
    partly_reached: ["Farmers", "Herders"],
    worst_covered: ["Traders", "Weavers"],
    worst_percent: 20,
    average_percent: 34,
    suggested_start: :may,
  }

  expect Findings.of([], plan_for([:june]), []) is none
}

test "no group has more weight for being recorded first" (
  picks: [[Month; 20]; 3],
  chosen: List<Month>,
) {
  plan = Plan.for_months(chosen) else return
  groups = List.filled_by(3, at => Group { name: "Group {at}", beans: scattered(picks[at]) })
  found = Findings.of(groups, plan, []) else panic("there are groups")
  reordered =
    Findings.of([groups[2], groups[0], groups[1]], plan, []) else panic("there are groups")
  expect found == Findings {
    ..reordered,
    missed: reordered.missed.sorted(),
    partly_reached: reordered.partly_reached.sorted(),
    worst_covered: reordered.worst_covered.sorted(),
  }
}
