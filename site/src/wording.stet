// Joins names as a sentence would, as in "Age, Stress and Caffeine".
pub fn listed(names: [Text], last_joint: Str = "and") -> Text {
  if names.size <= 1 { return names.join("") }
  "{names[..names.size - 1].join(", ")} {last_joint} {names[names.size - 1]}"
}

expect listed([]) == "" and listed(["a"]) == "a" and listed(["a", "b", "c"]) == "a, b and c"

// A number to two places, with its sign unless it rounds to zero.
pub fn signed(number: F64) -> Text {
  digits = number.abs().to_fixed(2)
  if digits == "0.00" { digits } else if number < 0.0 { "−{digits}" } else { "+{digits}" }
}

expect signed(-0.004) == "0.00" and signed(-0.25) == "−0.25" and signed(1.0) == "+1.00"
