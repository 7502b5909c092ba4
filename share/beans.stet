// A group's twenty beans, and its hardest stretch of the year.
import ./months { Month }

pub const bean_count = 20

pub type Count = Int where 0 <= it <= bean_count, "Enter from 0 to 20 beans."

// The beans on each month, from January. No code or caller can make a set that has another total.
pub type Beans = List<Count>
  where it.size == 12 and it.sum() == bean_count, "Place exactly twenty beans."

// The three months in a row that begin with `first`.
pub data Stretch { key first: Month }

pub fn Stretch.months(self) -> [Month; 3] { [@first, @first.plus(1), @first.plus(2)] }

pub fn Stretch.text(self) -> Text { months.span_text(@first, 3) }

pub fn Stretch.beans_in(self, beans: Beans) -> Int {
  spec at = Int(@first)
  claim result == beans[at] + beans[(at + 1) % 12] + beans[(at + 2) % 12]

  @months().sum(month => Int(beans[Int(month)]))
}

// Returns every stretch that no other outweighs, in the order of the calendar.
pub fn hardest_stretches(beans: Beans) -> List<Stretch> {
  claim every stretch: Stretch {
    result.has(stretch) == every other: Stretch { other.beans_in(beans) <= stretch.beans_in(beans) }
  }

  // No group is left without a hardest stretch, however evenly it spreads its beans.
  claim not result.is_empty()

  stretches = Month.all.map(first => Stretch { first })
  most = stretches.map(stretch => stretch.beans_in(beans)).max() else panic("a year has months")
  stretches.filter(stretch => stretch.beans_in(beans) == most)
}

// A number of beans as a share of the twenty, which is always a whole percentage.
pub fn percent(beans: Count) -> Int {
  claim result * bean_count == beans * 100

  beans * 5
}
