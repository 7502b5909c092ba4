import ./samples { plan_for }

test "a plan starts after its longest break, whatever order its months come in" {
  expect plan_for([:january, :december, :november]).start == :november
  expect plan_for([:april, :january, :december]).text() == "Dec–Jan, Apr"
  expect plan_for([:june, :june]).text() == "Jun"
  expect plan_for([:september, :march]).text() == "Mar, Sep"
  expect plan_for(Month.all).text() == "All year"
  expect Plan.for_months([]) is none
}

test "the longest break may lie within the year, and of equal breaks the first counts" {
  expect plan_for([:january, :march, :october, :november]).start == :october
  expect plan_for([:november, :june, :february, :january]).start == :november
  expect plan_for([:december, :april, :august]).start == :april
}

test "a moved plan keeps its length and its gaps" {
  moved = plan_for([:march, :april, :july]).starting_in(:december)
  expect moved.months() == [:january, :april, :december]
  expect moved.text() == "Dec–Jan, Apr"
}
