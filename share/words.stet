// Wording that several screens use, or the server too.
import ./beans { Beans, hardest_stretches }
import ./months { Month }

// Every group is asked in the same words, so that their answers can be compared.
pub const question = "Here are twenty beans, and a place for each month. Put the most beans on the months that are hardest for you, and few or none on the easy ones."

// Joins names as a sentence would, as in "Herders, Farmers and Traders".
pub fn list(names: [Text], joiner: Str = "and") -> Text {
  last = names.last() else return ""
  if names.size == 1 { last } else { "{names[..names.size - 1].join(", ")} {joiner} {last}" }
}

// Names months in full, as in "April, July and December".
pub fn month_list(months: [Month], joiner: Str = "and") -> Text {
  list(months.map(month => month.title), joiner)
}

// Lists a group's hardest stretches, as in "Jun–Aug and Dec–Feb (tied)".
pub fn hardest_text(beans: Beans) -> Text {
  stretches = hardest_stretches(beans).map(stretch => stretch.text())
  if stretches.size == 1 { stretches[0] } else { "{list(stretches)} (tied)" }
}

expect list([]) == "" and list(["a"]) == "a" and list(["a", "b", "c"], "or") == "a, b or c"
