import random
import ./helpers { dag_of, ids, random_dag }
import ./model

fn testable(graph: Dag, measured: [Id]) -> List<Independence> {
  pairs(measured).filter_map(ends => between(graph, measured, ends))
}

fn listed(arrows: Str, measured: Str) -> List<List<Id>> {
  testable(dag_of(arrows), ids(measured)).map(found => found.ids())
}

expect listed("ab bc dc", "abcd") == [ids("acb"), ids("ad"), ids("bd")]
expect listed("ab bc", "ac") == []

test "every pair that the model can separate is listed once" (seed: u32) {
  var rng = random.new(seed)
  graph = random_dag(edit rng, 6)
  measured = ids("abcdef").filter(_ => rng.chance(0.8))
  all = testable(graph, measured)
  for i, from in measured {
    for to in measured[i + 1..] {
      paths = model.paths(graph, [from], to)
      can_separate = model.subsets(measured.filter(id => id != from and id != to))
        .any(given => not paths.any(path => model.is_open(graph, path, given)))
      expect all.count(found => found.ends == Ends { from, to }) == if can_separate { 1 } else { 0 }
    }
  }
}
