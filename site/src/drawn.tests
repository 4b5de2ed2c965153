// The page against the slow model, on random diagrams.
import random
import test_tabs { BrowserTab }
import ./causal/dag { Arrow, Dag, Id }
import ./causal/helpers as causal_helpers { confounded_dag, dag_of, id, ids, random_dag }
import ./causal/model
import ./diagram/diagram { Role }
import ./drawn_helpers { Sketch, letter }
import ./helpers { node, open_page, store_diagram }

with test_tabs

// Seven variables have few enough paths, sets and pairs for the page to list them all.
const size = 7

fn random_sketch(edit rng: random.Rng) -> Sketch {
  graph = if rng.chance(0.5) { random_dag(edit rng, size) } else { confounded_dag(edit rng, size) }
  var roles = Map<Id, Role>(), order = List.filled_by(size, i => Id(i))
  rng.shuffle(edit order)
  for variable in order {
    other = [Role.measured, :measured, :adjusted, :unmeasured][rng.below(4)]
    roles[variable] = if variable == 0 { :cause } else if variable == 1 { :outcome } else { other }
  }

  Sketch { graph, roles }
}

fn open_sketch(tab: BrowserTab, sketch: Sketch) {
  variables = sketch.roles.map((variable, role) => "{letter(variable)} [{role.name}]")
  arrows = sketch.graph.arrows.map(arrow => "{letter(arrow.from)} -> {letter(arrow.to)}")
  store_diagram(tab, (variables + arrows).join("\n"))
}

table Topic   | title: Str {
  advice      | "What to adjust for"
  paths       | "Paths"
  predictions | "Test the diagram"
}

fn expect_topic(tab: BrowserTab, sketch: Sketch, topic: Topic) {
  match topic {
    :advice => drawn_helpers.expect_advice(tab, sketch)
    :paths => drawn_helpers.expect_paths(tab, sketch)
    :predictions => drawn_helpers.expect_independences(tab, sketch)
  }
}

fn expect_view(tab: BrowserTab, sketch: Sketch, topic: Topic) {
  drawn_helpers.expect_board(tab, sketch)
  drawn_helpers.expect_verdict(tab, sketch)
  expect_topic(tab, sketch, topic)
}

fn expect_page(tab: BrowserTab, sketch: Sketch) {
  drawn_helpers.expect_board(tab, sketch)
  drawn_helpers.expect_verdict(tab, sketch)
  for topic in Topic.all {
    tab.click(test_tabs.role(:tab, topic.title))
    expect_topic(tab, sketch, topic)
  }
}

// A diagram takes over a second in Chromium, so the seeds are few. Widen them for a longer search.
test "all that the page says about a random diagram is what the model says" {
  set_time_limit(120s)
  var rng = random.new(each(0..6))
  tab = open_page()
  for _ in 0..4 {
    sketch = random_sketch(edit rng)
    open_sketch(tab, sketch)
    expect_page(tab, sketch)
  }
}

test "all that the page says about a random diagram with selection is what the model says" {
  set_time_limit(120s)
  var rng = random.new(each(100..106))
  tab = open_page()
  for _ in 0..4 {
    var sketch = random_sketch(edit rng)
    for _ in 0..2 { sketch.roles[Id(2 + rng.below(size - 2))] = :selected }
    open_sketch(tab, sketch)
    expect_page(tab, sketch)
  }
}

fn sketch_of(arrows: Str, unmeasured: Str = "", adjusted: Str = "", selected: Str = "") -> Sketch {
  var roles = Map.of(ids(arrows.replace(" ", "")), variable => (variable, Role.measured))
  for variable in ids(unmeasured) { roles[variable] = :unmeasured }
  for variable in ids(adjusted) { roles[variable] = :adjusted }
  for variable in ids(selected) { roles[variable] = :selected }
  roles[id("x")] = :cause
  roles[id("y")] = :outcome
  Sketch { graph: dag_of(arrows), roles }
}

test "the page agrees with the model on shapes that random diagrams seldom have" {
  set_time_limit(120s)
  sketch = each(
    // Blocking one path opens another, which can't be blocked.
    sketch_of("ux um vm vy mx my", unmeasured: "uv"),
    sketch_of("ux um vm vy mx my", unmeasured: "uv", adjusted: "m"),
    // Only measuring two variables together would help.
    sketch_of("ux uy vx vy wy", unmeasured: "uvw"),
    // The sets have different sizes.
    sketch_of("ax bx ca cb cy xy", adjusted: "a"),
    // One of two open paths was opened by what follows from its shared effect.
    sketch_of("ax am bm by md cx cy", adjusted: "d"),
    // There are more sets and paths than are shown at first.
    sketch_of("ax ab bc cy dx de ef fy"),
    sketch_of("ax bx cx dx ab bc cd ay by cy dy"),
    // One path is opened by the sample, one by her, and one by the two together.
    sketch_of("xs as ay at bt by xt", adjusted: "t", selected: "s"),
    sketch_of("cx cs as ay at bt by dx dt", adjusted: "t", selected: "s"),
    // She has adjusted for a shared effect that the sample had opened already.
    sketch_of("ax am bm by ms", adjusted: "m", selected: "s"),
    // The sample opens half of a path, and blocking another opens the rest.
    sketch_of("ux um vm vs ws wy mx my", unmeasured: "uvw", selected: "s"),
    // Two variables distort the effect for different reasons.
    sketch_of("xm mn ny ms yt", selected: "nst"),
  )
  tab = open_page()
  open_sketch(tab, sketch)
  expect_page(tab, sketch)
}

type Edit = adjust | select | measure | study | draw | reverse | erase | remove

// Makes an edit with the page's controls, and returns the diagram that it should leave.
fn make(tab: BrowserTab, take before: Sketch, kind: Edit, edit rng: random.Rng) -> Sketch {
  var sketch = before
  other =
    rng.choice(sketch.having([:measured, :adjusted, :unmeasured, :selected])) else return sketch
  role = sketch.roles[other]
  tab.press_in(node(letter(other)), "enter")
  match kind {
    :adjust if role != :unmeasured => {
      tab.click("Adjusted")
      sketch.roles[other] = if role == :adjusted { :measured } else { :adjusted }
    }
    :select if role != :unmeasured => {
      tab.click("Selection variable")
      sketch.roles[other] = if role == :selected { :measured } else { :selected }
    }
    :adjust | :select | :measure => {
      tab.click("Measured")
      sketch.roles[other] = if role == :unmeasured { :measured } else { :unmeasured }
    }
    :study => {
      (part, button) = if rng.chance(0.5) {
        (Role.cause, "Cause")
      } else {
        (Role.outcome, "Outcome")
      }

      expect tab.is_disabled(button) == (role == :unmeasured)
      if role == :unmeasured { return sketch }
      tab.click(button)
      holder = sketch.having([part])[0]
      sketch.roles[holder] = :measured
      sketch.roles[other] = part
    }
    :draw => {
      to = rng.choice(sketch.roles.keys()) else return sketch
      tab.click("Draw an arrow")
      tab.press_in(node(letter(to)), "enter")
      if not model.leads_to(sketch.graph, to, other) { sketch.graph.add(Arrow { from: other, to }) }
    }
    :reverse | :erase => {
      arrow = rng.choice(sketch.graph.arrows.keys()) else return sketch
      tab.press_in(helpers.arrow(drawn_helpers.label(arrow)), "enter")
      tab.click(if kind == :reverse { "Reverse" } else { "Delete" })
      sketch.graph.remove(arrow)
      is_circular = model.leads_to(sketch.graph, arrow.from, arrow.to)
      if kind == :reverse {
        sketch.graph.add(if is_circular { arrow } else { arrow.reversed() })
      }
    }
    :remove => {
      tab.click("Delete")
      sketch.graph.detach(other)
      _ = sketch.roles.swap_remove(other)
    }
  }

  sketch
}

// The topic stays open throughout, so anything that it fails to work out again is left showing.
test "a topic keeps up with every kind of edit, and with Undo, Redo and a reload" {
  set_time_limit(120s)
  topic = each(Topic.advice, :paths, :predictions)
  var rng = random.new(each(0..3) * 3 + Int(topic)), edits = Edit.all.list()
  var sketch = random_sketch(edit rng)
  tab = open_page()
  open_sketch(tab, sketch)
  tab.click(test_tabs.role(:tab, topic.title))
  rng.shuffle(edit edits)
  for i, kind in edits {
    before = copy sketch
    sketch = make(tab, before, kind, edit rng)
    expect_view(tab, sketch, topic)
    if i % 3 == 0 and sketch != before {
      tab.click("Undo")
      expect_view(tab, before, topic)
      tab.click("Redo")
    }
  }

  tab.reload()
  expect_page(tab, sketch)
}

test "each suggested set, when it's used, is all that's adjusted for and closes every path" {
  set_time_limit(120s)
  var sketch = sketch_of("ax bx ca cb cd dy uc xm my xy", unmeasured: "u", adjusted: "m")
  tab = open_page()
  open_sketch(tab, sketch)
  sets = helpers.suggestions(tab).map(text => drawn_helpers.named_in(text))
  expect sets.size == 3
  for i, set in sets {
    tab.click(test_tabs.css(".suggestion:nth-of-type({i + 1})"))
    for variable in sketch.having([:measured, :adjusted]) {
      sketch.roles[variable] = if set.has(variable) { :adjusted } else { :measured }
    }

    expect helpers.verdict(tab) == "No misleading path is open"
    expect_view(tab, sketch, :advice)
  }
}

// What a merge should leave, or none if it should be refused.
fn merged(before: Sketch, gone: Id, kept: Id) -> Sketch? {
  marks = [before.roles[gone], before.roles[kept]].filter(role => role != :measured)
  if marks.size == 2 and marks[0] != marks[1] { return none }
  var after = Sketch { graph: Dag(), roles: before.roles }
  _ = after.roles.swap_remove(gone)
  after.roles[kept] = marks.first() else :measured
  for arrow in before.graph.arrows {
    ends = [arrow.from, arrow.to].map(end => if end == gone { kept } else { end })
    if ends[0] == ends[1] { continue }
    if model.leads_to(after.graph, ends[1], ends[0]) { return none }
    after.graph.add(Arrow { from: ends[0], to: ends[1] })
  }

  after
}

test "a topic keeps up with random merges, whether they're made or refused" {
  set_time_limit(120s)
  topic = each(Topic.advice, :paths, :predictions)
  var rng = random.new(200 + each(0..2) * 3 + Int(topic))
  var sketch = random_sketch(edit rng)
  sketch.roles[Id(2 + rng.below(size - 2))] = :selected
  tab = open_page()
  open_sketch(tab, sketch)
  tab.click(test_tabs.role(:tab, topic.title))
  for round in 0..6 {
    // Most pairs are refused, so every other one is drawn from those that aren't.
    pairs = sketch.roles.keys()
      .flat_map(gone => sketch.roles.keys().map(kept => (gone, kept)))
      .filter(
        ((gone, kept)) => gone != kept
          and (round % 2 == 0 or merged(sketch, gone, kept) is not none)
      )
    (gone, kept) = rng.choice(pairs) else continue
    tab.press_in(node(letter(gone)), "enter")
    tab.press_in("Merge into", "enter")
    tab.press_in(node(letter(kept)), "enter")
    if merged(sketch, gone, kept) is some(after) { sketch = after }
    expect_view(tab, sketch, topic)
  }

  expect sketch.roles.size < size
  tab.reload()
  expect_page(tab, sketch)
}
