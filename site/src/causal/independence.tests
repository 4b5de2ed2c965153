import random
import ./helpers { dag_of, ids, random_dag }
import ./model

fn testable(graph: Dag, selected: [Id], measured: [Id]) -> List<Independence> {
  pairs(measured).filter_map(ends => between(graph, selected, measured, ends))
}

fn listed(arrows: Str, measured: Str, selected: Str = "") -> List<List<Id>> {
  testable(dag_of(arrows), ids(selected), ids(measured)).map(found => found.ids())
}

expect listed("ab bc dc", "abcd") == [ids("acb"), ids("ad"), ids("bd")]
expect listed("ab bc", "ac") == []
expect listed("xs ys sc", "cxy", selected: "s") == [ids("cx"), ids("cy")]

test "every pair that the model can separate is listed once" (seed: u32, has_selection: Bool) {
  var rng = random.new(seed)
  graph = random_dag(edit rng, 6)
  selected = ids("abcdef").filter(_ => has_selection and rng.chance(0.25))
  measured = ids("abcdef").filter(id => not selected.has(id) and rng.chance(0.8))
  all = testable(graph, selected, measured)
  for i, from in measured {
    for to in measured[i + 1..] {
      paths = model.paths(graph, [from], to)
      can_separate = model.subsets(measured.filter(id => id != from and id != to))
        .any(given => not paths.any(path => model.is_open(graph, path, given + selected)))
      expect all.count(found => found.ends == Ends { from, to }) == if can_separate { 1 } else { 0 }
    }
  }
}
