import random
import ./helpers { dag_of, id, ids, random_dag }
import ./model

fn open_between_x_and_y(arrows: Str, adjusted: Str) -> List<Id>? {
  open_path(dag_of(arrows), Ends { from: id("x"), to: id("y") }, ids(adjusted))
}

test "adjusting blocks a chain or a shared cause" {
  arrows = each("xm my", "mx my")
  expect open_between_x_and_y(arrows, "") == ids("xmy")
  expect open_between_x_and_y(arrows, "m") is none
}

test "adjusting for a shared effect, or for what it leads to, opens a path" {
  expect open_between_x_and_y("xc yc cd de", "") is none
  expect open_between_x_and_y("xc yc cd de", each("c", "d", "e")) == ids("xcy")
}

test "the search finds one of the model's shortest open paths" (seed: u32, only_back_door: Bool) {
  var rng = random.new(seed)
  graph = random_dag(edit rng, 6)
  paths =
    model.paths(graph, [0], 1).filter(path => not only_back_door or graph.has_arrow(path[1], 0))
  for adjusted in model.subsets([2, 3, 4, 5]) {
    open = paths.filter(path => model.is_open(graph, path, adjusted))
    if open_path(graph, Ends { from: 0, to: 1, only_back_door }, adjusted) is some(found) {
      expect open.has(found) and open.all(path => path.size >= found.size)
    } else {
      expect open.is_empty()
    }
  }
}
