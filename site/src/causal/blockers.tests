import random
import ./helpers { dag_of, id, ids, random_dag }
import ./model

fn x_and_y() -> Ends { Ends { from: id("x"), to: id("y") } }

test "a shared effect that has to be adjusted for brings in one of its causes" {
  graph = dag_of("ax am bm by mx my")
  expect find_one(graph, x_and_y(), [], ids("abm")) == :blocker(ids("ma"))
  expect find_one(graph, x_and_y(), [], ids("bm")) == :blocker(ids("mb"))
  expect find_one(graph, x_and_y(), [], ids("m")) == :unblockable(ids("xamby"))
}

test "a selected variable counts along with the set, and isn't a member" {
  graph = dag_of("ax am bm by ms cx cy")
  expect find_one(graph, x_and_y(), ids("c"), ids("ab")) == :blocker([])
  expect find_one(graph, x_and_y(), ids("cs"), ids("b")) == :blocker(ids("b"))
  expect find_one(graph, x_and_y(), ids("cs"), ids("m")) == :unblockable(ids("xamby"))
}

test "a member that was only there for one that's dropped goes too" {
  expect trim(dag_of("ax am bm by"), x_and_y(), [], ids("am"), ids("am")) == []
}

test "a set is found just when the model has one" (seed: u32, has_selection: Bool) {
  var rng = random.new(seed)
  graph = random_dag(edit rng, 7)
  selected = ids("cdefg").filter(_ => has_selection and rng.chance(0.3))
  allowed = ids("cdefg").filter(id => not selected.has(id) and rng.chance(0.7))
  paths = model.paths(graph, [0], 1)
  blockers = model.subsets(allowed)
    .filter(set => not paths.any(path => model.is_open(graph, path, set + selected)))
  match find_one(graph, Ends { from: 0, to: 1 }, selected, allowed) {
    :blocker(set) => expect blockers.has(set.sorted())
    :unblockable(path) => expect blockers.is_empty() and paths.has(path)
  }
}
