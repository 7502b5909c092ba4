// Wording that several screens use.

// Joins names as a sentence would, as in "Herders, Farmers and Traders".
pub fn list(names: [Text], joiner: Str = "and") -> Text {
  last = names.last() else return ""
  if names.size == 1 { last } else { "{names[..names.size - 1].join(", ")} {joiner} {last}" }
}

expect list([]) == "" and list(["a"]) == "a" and list(["a", "b", "c"], "or") == "a, b or c"
