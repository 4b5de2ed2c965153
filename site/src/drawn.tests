// The page against the slow model, on random diagrams.
import random
import test_tabs { BrowserTab }
import ./causal/dag { Id }
import ./causal/helpers as causal_helpers { confounded_dag, dag_of, id, ids, random_dag }
import ./diagram/diagram { Role }
import ./helpers { open_page }
import ./reading { Sketch, letter }

with test_tabs

// Seven variables have few enough paths, sets and pairs for the page to list them all.
const size = 7

fn random_sketch(edit rng: random.Rng) -> Sketch {
  graph = if rng.chance(0.5) { random_dag(edit rng, size) } else { confounded_dag(edit rng, size) }
  var roles = Map<Id, Role>(), order = List.filled_by(size, i => Id(i))
  rng.shuffle(edit order)
  for variable in order {
    other = [Role.measured, :measured, :adjusted, :unmeasured][rng.below(4)]
    roles[variable] = if variable == 0 { :cause } else if variable == 1 { :outcome } else { other }
  }

  Sketch { graph, roles }
}

fn open_sketch(tab: BrowserTab, sketch: Sketch) {
  variables = sketch.roles.map((variable, role) => "{letter(variable)} [{role.name}]")
  arrows = sketch.graph.arrows.map(arrow => "{letter(arrow.from)} -> {letter(arrow.to)}")
  tab.store(:unsent, "diagram", (variables + arrows).join("\n"))
}

table Topic   | title: Str {
  advice      | "What to adjust for"
  paths       | "Paths"
  predictions | "Test the diagram"
}

fn expect_topic(tab: BrowserTab, sketch: Sketch, topic: Topic) {
  match topic {
    :advice => reading.expect_advice(tab, sketch)
    :paths => reading.expect_paths(tab, sketch)
    :predictions => reading.expect_independences(tab, sketch)
  }
}

fn expect_page(tab: BrowserTab, sketch: Sketch) {
  reading.expect_board(tab, sketch)
  reading.expect_verdict(tab, sketch)
  for topic in Topic.all {
    tab.click(test_tabs.role(:tab, topic.title))
    expect_topic(tab, sketch, topic)
  }
}

// A diagram takes over a second in Chromium, so the seeds are few. Widen them for a longer search.
test "all that the page says about a random diagram is what the model says" {
  set_time_limit(120s)
  var rng = random.new(each(0..6))
  tab = open_page()
  for _ in 0..4 {
    sketch = random_sketch(edit rng)
    open_sketch(tab, sketch)
    expect_page(tab, sketch)
  }
}

fn sketch_of(arrows: Str, unmeasured: Str = "", adjusted: Str = "") -> Sketch {
  var roles = Map.of(ids(arrows.replace(" ", "")), variable => (variable, Role.measured))
  for variable in ids(unmeasured) { roles[variable] = :unmeasured }
  for variable in ids(adjusted) { roles[variable] = :adjusted }
  roles[id("x")] = :cause
  roles[id("y")] = :outcome
  Sketch { graph: dag_of(arrows), roles }
}

test "the page agrees with the model on shapes that random diagrams seldom have" {
  set_time_limit(120s)
  sketch = each(
    // Blocking one path opens another, which can't be blocked.
    sketch_of("ux um vm vy mx my", unmeasured: "uv"),
    // Only measuring two variables together would help.
    sketch_of("ux uy vx vy wy", unmeasured: "uvw"),
    // The sets have different sizes.
    sketch_of("ax bx ca cb cy xy", adjusted: "a"),
    // One of two open paths was opened by what follows from its shared effect.
    sketch_of("ax am bm by md cx cy", adjusted: "d"),
    // There are more sets and paths than are shown at first.
    sketch_of("ax ab bc cy dx de ef fy"),
    sketch_of("ax bx cx dx ab bc cd ay by cy dy"),
  )
  tab = open_page()
  open_sketch(tab, sketch)
  expect_page(tab, sketch)
}
