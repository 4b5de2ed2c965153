import random
import ../causal/helpers { random_dag }
import ../causal/model

const age_to_stress = Arrow { from: 0, to: 1 }
const stress_to_sleep = Arrow { from: 1, to: 2 }
const age_to_sleep = Arrow { from: 0, to: 2 }

fn chain_of_three() -> Diagram {
  var drawn = Diagram()
  for name in ["Age", "Stress", "Sleep"] { _ = drawn.add(name, Point {}) }
  drawn.connect(age_to_stress)
  drawn.connect(stress_to_sleep)
  drawn
}

test "a refused arrow names its circle" {
  var drawn = chain_of_three()
  expect drawn.connect(age_to_sleep.reversed()) fails Refusal.circular([
    "Sleep", "Age", "Stress", "Sleep",
  ])
}

test "a reversed arrow keeps its strength, and one that can't be reversed stays" {
  var drawn = chain_of_three()
  drawn.connect(age_to_sleep)
  expect drawn.reverse(age_to_sleep) fails Refusal.circular(_)
  expect drawn.graph.arrows.has(age_to_sleep)
  drawn.set_strength(age_to_stress, -30)
  drawn.reverse(age_to_stress)
  expect drawn.graph.parents(0) == [1] and drawn.strength(age_to_stress.reversed()) == -30
}

test "a name is tidied, and has to be short and its own" {
  var drawn = chain_of_three()
  drawn.rename(0, "  AGE \n group ")
  expect drawn.name(0) == "AGE group"
  drawn.rename(0, "Age group")
  expect drawn.rename(0, "stress") fails Refusal.name_taken("Stress")
  expect drawn.rename(0, " ") fails Refusal.blank_name
  drawn.rename(0, "é".repeat(40))
  expect drawn.rename(0, "é".repeat(41)) fails Refusal.long_name
}

test "a diagram holds forty variables" {
  var drawn = Diagram()
  for _ in 0..40 { _ = drawn.add(drawn.unused_name("Variable"), Point {}) }
  expect drawn.add("One more", Point {}) fails Refusal.full
}

test "a new cause takes over from the old one" {
  var drawn = chain_of_three()
  drawn.set_role(0, :cause)
  drawn.set_role(1, :cause)
  expect drawn.role(0) == :measured and drawn.study() is none
  drawn.set_role(2, :outcome)
  expect drawn.study()?.cause == 1
}

test "only a measured variable that isn't being studied can be adjusted for" {
  var drawn = chain_of_three()
  drawn.set_role(0, :unmeasured)
  drawn.set_role(2, :outcome)
  drawn.adjust_for([0, 1, 2])
  expect drawn.with_role(:adjusted) == [1]
}

test "using a set leaves a selection variable alone" {
  var drawn = chain_of_three()
  drawn.set_role(0, :selected)
  drawn.adjust_for([each(0, 1), 1])
  expect drawn.with_role(:selected) == [0] and drawn.with_role(:adjusted) == [1]
}

test "a removed variable leaves nothing behind for the next one" {
  var drawn = chain_of_three()
  drawn.set_strength(stress_to_sleep, 10)
  drawn.remove(2)
  expect drawn.add("Mood", Point {}) == 2
  expect drawn.graph.arrows.keys() == [age_to_stress]
  expect drawn.strength(stress_to_sleep) == usual_strength
}

// The claims say nothing of a call that panics, or of the circle that a refusal names.
test "an arrow is turned round unless another chain goes its way, which is then named" (seed: u32) {
  var rng = random.new(seed), drawn = Diagram()
  for i in 0..6 { _ = drawn.add("{i}", Point {}) }
  for arrow in random_dag(edit rng, 6).arrows { drawn.connect(arrow) }
  for arrow in drawn.graph.arrows {
    circles = model.paths(drawn.graph, [arrow.from], arrow.to)
      .filter(path => path.size > 2 and model.is_causal(drawn.graph, path))
      .map(path => drawn.names([arrow.to] + path))
    var changed = copy drawn
    changed.reverse(arrow) catch refusal {
      expect refusal is :circular(names) and circles.has(names)
      continue
    }

    expect circles.is_empty()
    changed.reverse(arrow.reversed())
    expect changed == drawn
  }
}

test "a merged variable has the mark that either had, and different marks are refused" {
  (first, second) = (Role.all[each(0..6)], Role.all[each(0..6)])
  if first == second and first.is_studied() { return }
  var drawn = chain_of_three()
  drawn.set_role(0, first)
  drawn.set_role(1, second)
  marks = Set.of([first, second].filter(role => role != :measured)).keys()
  if marks.size == 2 {
    expect drawn.merge(0, 1) fails Refusal.different_marks(_, _)
  } else {
    drawn.merge(0, 1)
    expect drawn.role(1) == (marks.first() else Role.measured)
  }
}

test "a merge keeps the second's strength even where that's the usual one" {
  var drawn = chain_of_three()
  drawn.connect(age_to_sleep)
  drawn.set_strength(age_to_sleep, -30)
  drawn.merge(0, 1)
  expect drawn.graph.arrows.keys() == [stress_to_sleep]
  expect drawn.strength(stress_to_sleep) == usual_strength
}

test "the ends of a chain can't be merged either way, even with an arrow between them" {
  (gone, kept) = each((Id(0), Id(2)), (Id(2), Id(0)))
  var drawn = chain_of_three()
  if each(false, true) { drawn.connect(age_to_sleep) }
  expect drawn.merge(gone, kept) fails Refusal.circular_merge(["Age", "Stress", "Sleep"])
}

// The arrows that she would have redrawn by hand, with their strengths.
fn redrawn(drawn: Diagram, gone: Id, kept: Id) -> Map<Arrow, Strength> {
  var arrows = Map<Arrow, Strength>()
  for arrow in drawn.graph.arrows {
    if arrow.from == gone and arrow.to != kept {
      arrows[Arrow { from: kept, to: arrow.to }] = drawn.strength(arrow)
    } else if arrow.to == gone and arrow.from != kept {
      arrows[Arrow { from: arrow.from, to: kept }] = drawn.strength(arrow)
    }
  }

  for arrow in drawn.graph.arrows {
    if arrow.from != gone and arrow.to != gone { arrows[arrow] = drawn.strength(arrow) }
  }

  arrows
}

// Takes away the arrows whose tails have no cause. Only a circle stops that from taking them all.
fn has_circle(arrows: [Arrow]) -> Bool {
  if arrows.is_empty() { return false }
  left = arrows.filter(arrow => arrows.any(other => other.to == arrow.from))
  left.size == arrows.size or has_circle(left)
}

test "a merge is the same as redrawing by hand, unless that makes a circle" (seed: u32) {
  var rng = random.new(seed), drawn = Diagram()
  for i in 0..6 { _ = drawn.add("{i}", Point { x: F64(i) }) }
  for arrow in random_dag(edit rng, 6).arrows {
    drawn.connect(arrow)
    drawn.set_strength(arrow, [-30, usual_strength, 80][rng.below(3)])
  }

  gone = Id(rng.below(6))
  for kept in drawn.variables.keys().filter(id => id != gone) {
    wanted = redrawn(drawn, gone, kept)
    var merged = copy drawn
    merged.merge(gone, kept) catch refusal {
      chains = (
        model.paths(drawn.graph, [gone], kept) + model.paths(drawn.graph, [kept], gone)
      ).filter(path => path.size > 2 and model.is_causal(drawn.graph, path))
      expect refusal is :circular_merge(names) and chains.any(path => drawn.names(path) == names)
      expect has_circle(wanted.keys()) and merged == drawn
      continue
    }

    expect Map.of(merged.graph.arrows.keys(), arrow => (arrow, merged.strength(arrow))) == wanted
    expect merged.variables.values() == drawn.variables.values().filter(it => it.name != "{gone}")
  }
}
