// A slow and obvious model that tries every path and every subset. It shares no code with the
// searches that it checks.
import ./dag { Arrow, Dag, Id }

pub fn leads_to(graph: Dag, from: Id, to: Id) -> Bool {
  from == to or graph.arrows.any(arrow => arrow.from == from and leads_to(graph, arrow.to, to))
}

// Every path to `to` that begins with `start`.
pub fn paths(graph: Dag, start: [Id], to: Id) -> List<List<Id>> {
  last = start[start.size - 1]
  if last == to { return [start.list()] }
  var found = List<List<Id>>()
  for arrow in graph.arrows {
    for (here, next) in [(arrow.from, arrow.to), (arrow.to, arrow.from)] {
      if here == last and not start.has(next) { found.append(paths(graph, start + [next], to)) }
    }
  }

  found
}

pub fn is_open(graph: Dag, path: [Id], adjusted: [Id]) -> Bool {
  for i in 1..path.size - 1 {
    heads = [path[i - 1], path[i + 1]].count(from => graph.arrows.has(Arrow { from, to: path[i] }))
    if heads == 2 and not adjusted.any(id => leads_to(graph, path[i], id)) { return false }
    if heads < 2 and adjusted.has(path[i]) { return false }
  }

  true
}

pub fn subsets(ids: [Id]) -> List<List<Id>> {
  last = ids.last() else return [[]]
  smaller = subsets(ids[..ids.size - 1])
  smaller + smaller.map(subset => subset + [last])
}

pub fn is_causal(graph: Dag, path: [Id]) -> Bool {
  for i in 1..path.size {
    if not graph.arrows.has(Arrow { from: path[i - 1], to: path[i] }) { return false }
  }

  true
}

pub fn misleading_paths(graph: Dag, cause: Id, outcome: Id) -> List<List<Id>> {
  paths(graph, [cause], outcome).filter(path => not is_causal(graph, path))
}

// The selected variables that are on a causal path, past its start, or follow from one that is.
pub fn distorting(graph: Dag, cause: Id, outcome: Id, selected: [Id]) -> List<Id> {
  on_chains = paths(graph, [cause], outcome)
    .filter(path => is_causal(graph, path))
    .flat_map(path => path[1..].list())
  selected.filter(id => on_chains.any(source => leads_to(graph, source, id)))
}

// The safe sets that block every misleading path. This asks more than the claims do: no smaller
// part of a set may be enough.
pub fn minimal_sets(
  graph: Dag,
  cause: Id,
  outcome: Id,
  measured: [Id],
  selected: [Id] = [],
) -> List<List<Id>> {
  if not distorting(graph, cause, outcome, selected).is_empty() { return [] }
  misleading = misleading_paths(graph, cause, outcome)
  enough = subsets(
    measured.filter(id => id != outcome and not selected.has(id) and not leads_to(graph, cause, id))
  ).filter(set => not misleading.any(path => is_open(graph, path, set + selected)))
  enough.filter(set => subsets(set).count(subset => enough.has(subset)) == 1)
}

// The groups of unmeasured variables that would make some set enough, with none to spare.
pub fn remedies(
  graph: Dag,
  cause: Id,
  outcome: Id,
  measured: [Id],
  unmeasured: [Id],
  selected: [Id] = [],
) -> List<List<Id>> {
  needs = minimal_sets(graph, cause, outcome, measured + unmeasured, selected: selected)
    .map(set => set.filter(id => unmeasured.has(id)))
  subsets(unmeasured).filter(group => subsets(group).filter(part => needs.has(part)) == [group])
}
