// Wording that several screens use.

// Every group is asked in the same words, so that their answers can be compared.
pub const question = "Here are twenty beans, and a place for each month. Put the most beans on the months that are hardest for you, and few or none on the easy ones."

// Joins names as a sentence would, as in "Herders, Farmers and Traders".
pub fn list(names: [Text], joiner: Str = "and") -> Text {
  last = names.last() else return ""
  if names.size == 1 { last } else { "{names[..names.size - 1].join(", ")} {joiner} {last}" }
}

expect list([]) == "" and list(["a"]) == "a" and list(["a", "b", "c"], "or") == "a, b or c"
