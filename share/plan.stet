// The months when help is planned.
import ./months { Month }

// Whether there's help in a plan's first month, in the one after, and so on round the year.
pub type Pattern = List<Bool> where it.size == 12 and it[0]

// Keeping the start apart from the pattern means that a move can't change a plan's length or gaps.
pub data Plan { start: Month, pattern: Pattern }

pub fn Plan.covers(self, month: Month) -> Bool { @pattern[@start.until(month)] }

pub fn Plan.months(self) -> List<Month> {
  claim every month: Month { result.has(month) == @covers(month) }

  Month.all.filter(month => @covers(month))
}

pub fn Plan.avoids(self, closed: [Month]) -> Bool {
  claim result == every month in closed { not @covers(month) }

  not closed.any(month => @covers(month))
}

pub fn Plan.starting_in(self, start: Month) -> Plan {
  claim every offset in 0..12 {
    result.covers(start.plus(offset)) == @covers(@start.plus(offset))
  }

  Plan { start, pattern: @pattern }
}

// Returns the plan that has help in just these months. It starts after the longest break.
pub fn Plan.for_months(chosen: [Month]) -> Plan? {
  claim (result is none) == chosen.is_empty()
  claim if result is some(plan) {
    every month: Month { plan.covers(month) == chosen.has(month) }
  }

  // No month of help follows a longer break than the start does.
  claim if result is some(plan) {
    every month in chosen {
      every length in 1..12 {
        if follows_break(chosen, month, length) { follows_break(chosen, plan.start, length) }
      }
    }
  }

  // If breaks tie, it's the first such month in the calendar.
  claim if result is some(plan) {
    every month in chosen {
      Int(month) >= Int(plan.start) or any length in 1..12 {
        follows_break(chosen, plan.start, length) and not follows_break(chosen, month, length)
      }
    }
  }

  start = try chosen.min_by(month => (-months_since_help(chosen, month), Int(month)))
  Plan { start, pattern: Pattern(List.filled_by(12, offset => chosen.has(start.plus(offset)))) }
}

// Whether there's no help in any of the `length` months before this one.
spec fn follows_break(chosen: [Month], month: Month, length: Int) -> Bool {
  every helped in chosen { not (1 <= (Int(month) - Int(helped) + 12) % 12 <= length) }
}

fn months_since_help(chosen: [Month], month: Month) -> Int {
  claim 1 <= result <= 12
  claim every length in 1..12 { follows_break(chosen, month, length) == (length < result) }

  chosen.filter(other => other != month).map(other => Int(other.until(month))).min() else 12
}

// Names the months from the start on, as in "Nov–Jan, Apr".
pub fn Plan.text(self) -> Text {
  if not @pattern.has(false) { return "All year" }

  var spans = List<Text>()
  for offset in 0..12 {
    if not @pattern[offset] or (offset > 0 and @pattern[offset - 1]) { continue }
    length = @pattern[offset..].find(false) else (12 - offset)
    spans.push(months.span_text(@start.plus(offset), length))
  }

  spans.join(", ")
}
