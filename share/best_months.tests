import ./beans { percent }
import ./samples { farmers, herders, scattered, traders }

const sabon: List<Beans> = [herders, farmers, traders]
const summer: List<Month> = [:june, :july, :august]

fn best(groups: [Beans], count: Int, planned: [Month] = [], closed: [Month] = []) -> List<Month> {
  best_plan(groups, closed, planned, count)?.months() else []
}

test "Sabon Gari's best months needn't be in a row" {
  expect best(sabon, 3, summer) == [:april, :july, :december]
  expect best(sabon, 1, summer) == [:may]
  expect List.filled_by(12, at => percent(best_worst(sabon, [], at + 1) else panic("it's open")))
    == [5, 15, 35, 40, 50, 65, 70, 75, 90, 90, 100, 100]
}

test "closed months are never chosen" {
  expect best(sabon, 2, [:june, :august], closed: [:may, :july]) == [:june, :december]
  expect best(sabon, 3, [:june, :august], closed: [:may, :july]) == [:april, :august, :december]
}

test "of choices that tie for the worst-covered group, the one that misses fewest is best" {
  groups: List<Beans> = [[0, 0, 4, 4, 4, 0, 0, 0, 8, 0, 0, 0], [0, 0, 0, 4, 4, 4, 0, 0, 4, 0, 0, 4]]
  expect best(groups, 1, [:september]) == [:april]
}

test "if the shares tie too, today's months are kept, and then the earliest are taken" {
  expect best(sabon, 4, summer) == [:may, :june, :july, :december]
  expect best(sabon, 4) == [:april, :may, :july, :december]

  groups: List<Beans> = [[0, 0, 0, 10, 0, 0, 0, 0, 0, 10, 0, 0]]
  expect best(groups, 1) == [:april]
  expect best(groups, 3) == [:january, :april, :october]
  expect best(groups, 3, closed: [:january]) == [:february, :april, :october]
  expect best(groups, 1, [:october]) == [:october]
  expect best(groups, 3, summer) == [:april, :june, :october]
}

test "there are no best months without a group, or for a number that can't be chosen" {
  expect best([], 3) == [] and best_worst([], [], 3) is none
  expect best(sabon, each(-1, 0, 13, Int.max_value())) == []
  expect best(sabon, 12, closed: [:may]) == [] and best(sabon, 1, closed: Month.all) == []
  expect best(sabon, 11, closed: [:may, :may]).size == 11
}

// What follows is a plain model, written from NOTES.md. A group is its twenty beans' months, and it
// shares no arithmetic with the code.
type Picks = [Month; 20]

// Lists the ways to choose `count` of these months, the earliest first.
fn ways_to_choose(months: [Month], count: Int) -> List<List<Month>> {
  if count == 0 { return [[]] }
  first = months.first() else return []
  ways_to_choose(months[1..], count - 1).map(rest => [first] + rest)
    + ways_to_choose(months[1..], count)
}

fn shares(groups: [Picks], months: [Month]) -> List<Int> {
  groups.map(group => group.count(bean => months.has(bean))).sorted()
}

fn is_missed(group: Picks, months: [Month]) -> Bool {
  stretches = List.filled_by(12, first => group.filter(bean => (Int(bean) + 12 - first) % 12 < 3))
  most = stretches.map(beans => beans.size).max()
  stretches.any(beans => beans.size == most and not beans.any(bean => months.has(bean)))
}

fn keep_highest(ways: [List<Month>], score: fn([Month]) -> Int) -> List<List<Month>> {
  top = ways.map(way => score(way)).max()
  ways.filter(way => score(way) == top)
}

fn expect_as_modeled(groups: [Picks], closed: [Month], planned: [Month], count: Int) {
  var ways = ways_to_choose(Month.all.filter(month => not closed.has(month)), count)
  ways = keep_highest(ways, way => shares(groups, way)[0])
  ways = keep_highest(ways, way => groups.count(group => not is_missed(group, way)))
  for place in 1..groups.size { ways = keep_highest(ways, way => shares(groups, way)[place]) }
  ways = keep_highest(ways, way => way.count(month => planned.has(month)))

  all_beans = groups.map(picks => scattered(picks))
  expect best(all_beans, count, planned, closed) == (ways.first() else [])
  expect best_worst(all_beans, closed, count) == ways.first().map(way => shares(groups, way)[0])
}

type Number = Int where 1 <= it <= 12

test "the best months are the model's" (
  groups: [Picks; 4],
  closed: [Month?; 3],
  planned: [Month?; 5],
  count: Number,
) {
  set_time_limit(2m)
  expect_as_modeled(groups, closed.filter_map(it => it), planned.filter_map(it => it), count)
}

// Beans that lie in a few equal heaps tie often, and often leave a group missed.
test "ties are broken as the model breaks them" (
  heaps: [[Month; 5]; 3],
  closed: [Month?; 2],
  planned: [Month?; 5],
) {
  set_time_limit(2m)
  groups = heaps.map(months => {
    var picks = [Month.june; 20]
    for bean in 0..20 { picks[bean] = months[bean % 5] }
    picks
  })

  for count in 1..=4 {
    expect_as_modeled(groups, closed.filter_map(it => it), planned.filter_map(it => it), count)
  }
}
