import random
import ../causal/helpers { random_dag }

fn expect_no_overlaps(drawn: Diagram) {
  for a, first in drawn.variables {
    expect drawn.variables.all((b, second) => a == b or first.at.minus(second.at).length() > 80.0)
  }
}

test "a tidy diagram's arrows point down, and nothing overlaps" (seed: u32) {
  var rng = random.new(seed), drawn = Diagram()
  for i in 0..8 { _ = drawn.add("{i}", Point {}) }
  for arrow in random_dag(edit rng, 8).arrows { drawn.connect(arrow) }
  tidy(edit drawn)
  expect drawn.graph.arrows.all(
    arrow => drawn.variables[arrow.from].at.y < drawn.variables[arrow.to].at.y
  )
  expect_no_overlaps(drawn)
}

test "variables that are added at one place don't pile up" {
  var drawn = Diagram()
  for i in 0..12 { _ = drawn.add("{i}", free_spot(drawn, Point {})) }
  expect_no_overlaps(drawn)
}
