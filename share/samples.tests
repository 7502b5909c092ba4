// The beans and plans that tests share, here and in src/.
import ./beans { Beans, Count, bean_count }
import ./months { Month }
import ./plan { Plan }

pub const herders: Beans = [0, 1, 4, 6, 5, 2, 0, 0, 0, 0, 1, 1]  // hardest in Mar–May
pub const farmers: Beans = [0, 0, 0, 1, 2, 4, 6, 5, 2, 0, 0, 0]  // hardest in Jun–Aug
pub const traders: Beans = [5, 2, 0, 0, 1, 1, 2, 1, 0, 0, 3, 5]  // hardest in Nov–Jan

// Drops a bean on each of `picks`, and the rest on June.
pub fn scattered(picks: [Month]) -> Beans {
  var counts = List.filled(12, Count(0))
  for bean in 0..bean_count { counts[Int(picks.get(bean) else Month.june)] += 1 }
  Beans(counts)
}

pub fn plan_for(chosen: [Month]) -> Plan { Plan.for_months(chosen) else panic("it has a month") }
