import random
import ./helpers { dag_of, id, ids, random_dag }
import ./model

fn gates(adjusted: Str, selected: Str = "") -> List<Gate> {
  Trail.along(dag_of("ax am bm by md"), ids(adjusted), ids(selected), ids("xamby")).steps
    .map(step => step.gate)
}

test "a trail says what each variable does to it" {
  expect gates("") == [:passes, :shared_effect, :passes, :passes]
  expect gates("d") == [:passes, :opened(id("d")), :passes, :passes]
  expect gates("dmb") == [:passes, :opened(id("m")), :adjusted, :passes]
}

test "what selection does is put down to it, whatever is adjusted for" {
  expect gates(each("", "m"), selected: "d")
    == [:passes, :opened_by_sample(id("d")), :passes, :passes]
  expect gates("d", selected: "mb") == [:passes, :opened_by_sample(id("m")), :selected, :passes]
  expect gates("d", selected: "a") == [:selected, :opened(id("d")), :passes, :passes]
}

expect chain(dag_of("ab bc cd bd"), id("a"), id("d")) == ids("abd")
expect chain(dag_of("ab cb"), id("a"), id("c")) is none

fn sorted_ids(trails: [Trail]) -> List<List<Id>> { trails.map(trail => trail.ids).sorted() }

test "a survey sorts the paths as the model does" (seed: u32, has_selection: Bool) {
  var rng = random.new(seed)
  graph = random_dag(edit rng, 7)
  adjusted = ids("cdefg").filter(_ => rng.chance(0.3))
  selected = ids("cdefg").filter(id => has_selection and not adjusted.has(id) and rng.chance(0.3))
  all = model.paths(graph, [0], 1).sorted()
  misleading = all.filter(path => not model.is_causal(graph, path))

  plan = Study { graph, cause: 0, outcome: 1, measured: ids("abcdefg"), selected }
  found = survey(plan, adjusted)
  expect causal_arrows(plan) == Set.of(found.causal.flat_map(trail => trail.arrows()))
  expect found.is_complete
  expect sorted_ids(found.causal) == all.filter(path => model.is_causal(graph, path))
  expect sorted_ids(found.open)
    == misleading.filter(path => model.is_open(graph, path, adjusted + selected))
  expect sorted_ids(found.blocked)
    == misleading.filter(path => not model.is_open(graph, path, adjusted + selected))
}

test "a survey that's cut short still shows an open back door" {
  plan = Study { graph: dag_of("ax ba cb dc dy"), cause: id("x"), outcome: id("y"), measured: [] }
  found = survey(plan, [], max_steps: 2)
  expect not found.is_complete and sorted_ids(found.open) == [ids("xabcdy")]
}

test "a survey that's cut short still shows a path that selection has opened" {
  plan = Study {
    graph: dag_of("xd ds ls ly"),
    cause: id("x"),
    outcome: id("y"),
    measured: [],
    selected: ids("s"),
  }

  found = survey(plan, [], max_steps: 2)
  expect not found.is_complete and sorted_ids(found.open) == [ids("xdsly")]
}

test "wherever a survey is cut short, it has real paths, shortest first" (
  seed: u32,
  has_selection: Bool,
) {
  var rng = random.new(seed)
  graph = random_dag(edit rng, 7)
  adjusted = ids("cdefg").filter(_ => rng.chance(0.3))
  selected = ids("cdefg").filter(id => has_selection and not adjusted.has(id) and rng.chance(0.3))
  all = model.paths(graph, [0], 1)
  open = model.misleading_paths(graph, 0, 1)
    .filter(path => model.is_open(graph, path, adjusted + selected))
  plan = Study { graph, cause: 0, outcome: 1, measured: ids("abcdefg"), selected }
  for max_steps in [0, 1, 2, 3, 5, 8, 13, 21, 34] {
    found = survey(plan, adjusted, max_steps: max_steps)
    listed = sorted_ids(found.open + found.blocked + found.causal)
    expect listed.all(path => all.has(path)) and (listed == all.sorted() or not found.is_complete)
    expect sorted_ids(found.open) == listed.filter(path => open.has(path))
    expect not found.open.is_empty() or not open.any(path => graph.has_arrow(path[1], 0))
    for trails in [found.open, found.blocked, found.causal] {
      expect trails == trails.sorted_by(trail => trail.ids.size)
    }
  }
}

// The first search spends its steps behind the shared effect m, which the second doesn't go past.
test "blocked paths don't crowd out one that was opened at a shared effect" {
  graph = dag_of("xm am bm cm dm em xf gf hg hy")
  plan = Study { graph, cause: id("x"), outcome: id("y"), measured: [] }
  found = survey(plan, ids("f"), max_steps: 5)
  expect not found.is_complete and sorted_ids(found.open) == [ids("xfghy")]
}
