// Joins names as a sentence would, as in "Age, Stress and Caffeine".
pub fn listed(names: [Text], last_joint: Str = "and") -> Text {
  if names.size <= 1 { return names.join("") }
  "{names[..names.size - 1].join(", ")} {last_joint} {names[names.size - 1]}"
}

expect listed([]) == "" and listed(["a"]) == "a" and listed(["a", "b", "c"]) == "a, b and c"
