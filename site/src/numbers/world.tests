import ../causal/helpers { random_dag }
import ../causal/study { Study }
import ../diagram/point
import ../notation/reader

// With every strength at 1, y's variance before scaling is 3 + √2, and c and x correlate by √½.
test "a shared cause inflates the estimate by the amount that's worked out by hand" {
  world = World.of(reader.parse("x -> y <- c -> x [beta=1]"))
  expect world.real_effect(0, 1).to_fixed(4) == "0.4760"
  expect world.estimate(0, 1, [])?.to_fixed(4) == "0.8125"
  expect world.estimate(0, 1, [2])?.to_fixed(4) == "0.4760"
}

test "a two-headed arrow with a negative beta makes its ends go opposite ways" {
  expect World.of(reader.parse("a <-> b [beta=-0.5]")).estimate(0, 1, [])?.to_fixed(2) == "-0.20"
}

test "however an arrow is written, its ends are related the way that its beta says" {
  (sign, beta) = (each("->", "<-", "<->"), each(-1.0, -0.3, 0.0, 0.3, 1.0))
  world = World.of(reader.parse("a {sign} \{b c} [beta={beta}]"))
  expect world.estimate(0, each(1, 2), []) is some(slope)
    and (slope < 0.0, slope > 0.0) == (beta < 0.0, beta > 0.0)
}

// This knows nothing of paths, so it would catch a mistake in the definitions that the proofs use.
test "adjusting for any suggested set recovers the real effect" (seed: u32, has_selection: Bool) {
  var rng = random.new(seed), drawn = Diagram()
  for i in 0..10 { _ = drawn.add("{i}", point.Point {}) }
  for arrow in random_dag(edit rng, 10).arrows {
    drawn.connect(arrow)
    drawn.set_strength(arrow, rng.between(-100, 100))
  }

  selected = drawn.measured().filter(id => has_selection and id > 1 and rng.chance(0.2))
  plan = Study { graph: drawn.graph, cause: 0, outcome: 1, measured: drawn.measured(), selected }
  :adjust_for(listing) = plan.advise() else return
  world = World.of(drawn)
  for set in listing.sets {
    expect world.estimate(0, 1, set + selected) is some(found)
      and (found - world.real_effect(0, 1)).abs() < 1e-9
  }
}
