import ../notation/reader

// Explains the path that goes through the first `size` variables in the order they're written.
fn explained(text: Str, size: Int) -> Text {
  drawn = reader.parse(text)
  explain(
    drawn,
    Trail.along(
      drawn.graph,
      drawn.with_role(:adjusted),
      drawn.with_role(:selected),
      drawn.variables.keys()[..size],
    ),
  )
}

expect explained("x <- a <- b -> c -> y", 5) == "b is a cause of both ends."
expect explained("x <- a <- y", 3) == "It runs backward, from the outcome to the cause."
expect explained("x -> a -> y; a [adjusted]", 3) == "Lost by adjusting for a."

expect explained("x -> a <- y; a -> b; b [adjusted]", 3)
  == "Opened by adjusting for b, which follows from the shared effect a."

test "she isn't blamed for what the choice of sample does" {
  expect explained("x <- a <- b -> y; a [adjusted]; b [selected]", 4)
    == "Blocked by the choice of sample: everyone is alike in b."
  expect explained("x -> a -> y; a [selected]", 3)
    == "Lost by the choice of sample: everyone is alike in a."
  expect explained("x -> a <- y; a -> s; a [adjusted]; s [selected]", 3)
    == "Opened by the choice of sample: everyone is alike in s, which follows from the shared effect a."
}
