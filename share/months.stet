// The months of a year that goes round, so that January follows December.

pub table Month | title: Str  | short: Str {
  january       | "January"   | "Jan"
  february      | "February"  | "Feb"
  march         | "March"     | "Mar"
  april         | "April"     | "Apr"
  may           | "May"       | "May"
  june          | "June"      | "Jun"
  july          | "July"      | "Jul"
  august        | "August"    | "Aug"
  september     | "September" | "Sep"
  october       | "October"   | "Oct"
  november      | "November"  | "Nov"
  december      | "December"  | "Dec"
}

// A number of months forward, short of a whole year.
pub type Offset = Int where 0 <= it < 12

pub fn Month.plus(self, offset: Offset) -> Month {
  claim Int(result) == (Int(self) + offset) % 12

  Month.all[(Int(self) + offset) % 12]
}

pub fn Month.previous(self) -> Month { @plus(11) }

// How many months there are to wait from this one to `later`.
pub fn Month.until(self, later: Month) -> Offset {
  claim @plus(result) == later

  (Int(later) - Int(self) + 12) % 12
}

// Names `length` months in a row, as in "Nov–Jan".
pub fn span_text(first: Month, length: Int) -> Text {
  require 1 <= length <= 12

  if length == 1 { first.short } else { "{first.short}–{first.plus(length - 1).short}" }
}

expect Month.december.plus(1) == :january and Month.january.previous() == :december
expect Month.november.until(:february) == 3 and Month.february.until(:november) == 9
expect span_text(:november, 3) == "Nov–Jan" and span_text(:may, 1) == "May"
