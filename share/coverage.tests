import ./samples { farmers, herders, plan_for, traders }

test "coverage counts the beans in planned months" {
  summer = plan_for([:june, :july, :august])
  expect [herders, farmers, traders].map(group => covered(group, summer)) == [2, 15, 4]
  expect covered(traders, plan_for([:december, :january, :july])) == 12
  expect covered(traders, plan_for(Month.all)) == 20
}

test "a village's figures give each group the same weight" {
  summer = plan_for([:june, :july, :august])
  expect worst([farmers, herders, traders], summer) == 2
  expect average_percent([farmers, herders, traders], summer) == 35
  expect average_percent([farmers, herders], summer) == 43  // 42.5
  expect worst([], summer) is none and average_percent([], summer) is none
}

test "a hardest stretch is missed, partly reached or reached" {
  expect reach(traders, plan_for([:june, :july, :august])) is :missed
  expect reach(traders, plan_for([:january, :february])) is :partly
  expect reach(traders, plan_for([:november, :december, :january])) is :reached
}

test "a group with two hardest stretches is missed if either one is" {
  two_seasons: Beans = [3, 3, 0, 0, 0, 3, 3, 4, 0, 0, 0, 4]
  expect reach(two_seasons, plan_for([:june, :july, :august])) is :missed
  expect reach(two_seasons, plan_for([:june, :july, :august, :december])) is :partly
}

test "help in a month that has no beans makes no difference" {
  only_june: Beans = [0, 0, 0, 0, 0, 20, 0, 0, 0, 0, 0, 0]
  expect reach(only_june, plan_for([:june])) is :reached
  expect reach(only_june, plan_for([:may, :july])) is :missed
}
