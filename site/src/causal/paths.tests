import random
import ./helpers { dag_of, id, ids, random_dag }
import ./model

fn gates(adjusted: Str) -> List<Gate> {
  Trail.along(dag_of("ax am bm by md"), ids(adjusted), ids("xamby")).steps.map(step => step.gate)
}

test "a trail says what each variable does to it" {
  expect gates("") == [:passes, :shared_effect, :passes, :passes]
  expect gates("d") == [:passes, :opened(id("d")), :passes, :passes]
  expect gates("dmb") == [:passes, :opened(id("m")), :adjusted, :passes]
}

expect chain(dag_of("ab bc cd bd"), id("a"), id("d")) == ids("abd")
expect chain(dag_of("ab cb"), id("a"), id("c")) is none

fn sorted_ids(trails: [Trail]) -> List<List<Id>> { trails.map(trail => trail.ids).sorted() }

test "a survey sorts the paths as the model does" (seed: u32) {
  var rng = random.new(seed)
  graph = random_dag(edit rng, 7)
  adjusted = ids("cdefg").filter(_ => rng.chance(0.3))
  all = model.paths(graph, [0], 1).sorted()
  misleading = all.filter(path => not model.is_causal(graph, path))

  plan = Study { graph, cause: 0, outcome: 1, measured: ids("abcdefg") }
  found = survey(plan, adjusted)
  expect causal_arrows(plan) == Set.of(found.causal.flat_map(trail => trail.arrows()))
  expect found.is_complete
  expect sorted_ids(found.causal) == all.filter(path => model.is_causal(graph, path))
  expect sorted_ids(found.open) == misleading.filter(path => model.is_open(graph, path, adjusted))
  expect sorted_ids(found.blocked)
    == misleading.filter(path => not model.is_open(graph, path, adjusted))
}

test "a survey that's cut short still shows an open back door" {
  plan = Study { graph: dag_of("ax ba cb dc dy"), cause: id("x"), outcome: id("y"), measured: [] }
  found = survey(plan, [], max_steps: 2)
  expect not found.is_complete and sorted_ids(found.open) == [ids("xabcdy")]
}
