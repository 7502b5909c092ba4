import ./samples { scattered }

fn hardest(beans: Beans) -> List<Text> { hardest_stretches(beans).map(stretch => stretch.text()) }

test "beans have to total twenty, over twelve months" {
  expect Beans.of([2, 2, 2, 2, 2, 2, 2, 2, 1, 1, 1, 1]) is not none
  expect Beans.of([2, 2, 2, 2, 2, 2, 2, 2, 1, 1, 1, each(0, 2)]) is none
  expect Beans.of([10, 10]) is none
  expect Beans.of([2, 2, 2, 2, 2, 2, 2, 2, 1, 1, 1, 0, 1]) is none
}

test "the hardest stretch needn't hold the hardest month" {
  expect hardest([7, 0, 0, 0, 4, 4, 4, 0, 0, 1, 0, 0]) == ["May–Jul"]
}

test "a stretch may wrap from December into January" {
  expect hardest([5, 0, 1, 1, 1, 1, 1, 0, 0, 0, 4, 6]) == ["Nov–Jan"]
  expect hardest([5, 4, 1, 1, 1, 1, 1, 0, 0, 0, 0, 6]) == ["Dec–Feb"]
}

test "all tied stretches are found" {
  expect hardest([3, 3, 0, 0, 0, 3, 3, 4, 0, 0, 0, 4]) == ["Jun–Aug", "Dec–Feb"]
  expect hardest([20, 0, 0, 0, 0, 0, 0, 0, 0, 0, 0, 0]) == ["Jan–Mar", "Nov–Jan", "Dec–Feb"]
  expect hardest([2, 2, 1, 2, 2, 1, 2, 2, 1, 2, 2, 1]).size == 12
}

test "the hardest stretches are those found by laying two years end to end" (picks: [Month; 20]) {
  beans = scattered(picks)
  two_years = beans + beans
  totals = List.filled_by(12, at => two_years[at..at + 3].sum(count => Int(count)))
  expected = Month.all.filter(month => totals[Int(month)] == totals.max())
  expect hardest_stretches(beans).map(stretch => stretch.first) == expected
}
