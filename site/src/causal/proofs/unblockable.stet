// Why one path can show that no set blocks them all. If each variable on a path leads to one of its
// ends or to a selected variable, its shared effects are no obstacle: selection or adjusting opens
// one, and otherwise the arrows from it to that end are an open way round.
part of blocking

pub spec fn is_upstream(graph: Dag, ends: Ends, selected: [Id], id: Id) -> Bool {
  dag.leads_to(graph.arrows, id, ends.from)
    or dag.leads_to(graph.arrows, id, ends.to)
    or graph.leads_to_any(id, selected)
}

proof fn parent_is_upstream(graph: Dag, ends: Ends, selected: [Id], parent: Id, child: Id) {
  require graph.has_arrow(parent, child) and is_upstream(graph, ends, selected, child)
  claim is_upstream(graph, ends, selected, parent)

  if graph.leads_to_any(child, selected) {
    dag.parents_lead_on(graph, child, selected)
    return
  }

  end = if dag.leads_to(graph.arrows, child, ends.from) { ends.from } else { ends.to }
  dag.arrow_leads_on(graph.arrows, Arrow { from: parent, to: child }, end)
}

proof fn head_is_upstream(
  graph: Dag,
  ends: Ends,
  selected: [Id],
  adjusted: [Id],
  ids: [Id],
  at: Int,
) {
  require is_open_walk(graph, ends, adjusted, ids, ends.to)
  require every id in adjusted { is_upstream(graph, ends, selected, id) }
  require 1 <= at < ids.size and graph.has_arrow(ids[at - 1], ids[at])
  claim is_upstream(graph, ends, selected, ids[at])
  decreases ids.size - at

  if at == ids.size - 1 { return }
  if not graph.has_arrow(ids[at + 1], ids[at]) {
    head_is_upstream(graph, ends, selected, adjusted, ids, at + 1)
    parent_is_upstream(graph, ends, selected, ids[at], ids[at + 1])
  } else if adjusted.first_where(id => dag.leads_to(graph.arrows, ids[at], id)) is some(opener) {
    // A shared effect leads to what opens it, and that leads to one end.
    dag.leads_on(graph.arrows, ids[at], opener, ends.from)

    // Or it leads to the other.
    dag.leads_on(graph.arrows, ids[at], opener, ends.to)

    // Or it leads to a selected variable.
    if selected.first_where(id => dag.leads_to(graph.arrows, opener, id)) is some(fixed) {
      dag.leads_on(graph.arrows, ids[at], opener, fixed)
    }
  }
}

pub proof fn walk_is_upstream(
  graph: Dag,
  ends: Ends,
  selected: [Id],
  adjusted: [Id],
  ids: [Id],
  count: Int,
) {
  require is_open_walk(graph, ends, adjusted, ids, ends.to) and 1 <= count <= ids.size
  require every id in adjusted { is_upstream(graph, ends, selected, id) }
  claim every i in 0..count { is_upstream(graph, ends, selected, ids[i]) }

  dag.leads_to_itself(graph.arrows, ends.from)
  if count == 1 { return }
  at = count - 1
  walk_is_upstream(graph, ends, selected, adjusted, ids, at)
  if graph.has_arrow(ids[at - 1], ids[at]) {
    head_is_upstream(graph, ends, selected, adjusted, ids, at)
  } else {
    parent_is_upstream(graph, ends, selected, ids[at], ids[at - 1])
  }
}

spec fn can_reach(graph: Dag, ends: Ends, adjusted: [Id], end: Arrival) -> Bool {
  opaque

  any walk: Route { arrives(graph, ends, adjusted, walk.ids, end) }
}

proof fn walk_reaches(graph: Dag, ends: Ends, adjusted: [Id], walk: Route, end: Arrival) {
  require arrives(graph, ends, adjusted, walk.ids, end)
  claim can_reach(graph, ends, adjusted, end)
}

proof fn reaches_first(graph: Dag, ends: Ends, adjusted: [Id], first: Id) {
  require graph.are_joined(ends.from, first) and ends.may_begin_with(graph, first)
  claim can_reach(graph, ends, adjusted, arrival(graph, ends.from, first))

  walk = Route { ids: [ends.from, first] }
  walk_reaches(graph, ends, adjusted, walk, arrival(graph, ends.from, first))
}

proof fn reaches_next(graph: Dag, ends: Ends, adjusted: [Id], here: Arrival, next: Id) {
  require can_reach(graph, ends, adjusted, here) and may_go_on(graph, ends, adjusted, here, next)
  claim can_reach(graph, ends, adjusted, arrival(graph, here.id, next))

  there = arrival(graph, here.id, next)
  prove every walk: Route {
    if arrives(graph, ends, adjusted, walk.ids, here) { can_reach(graph, ends, adjusted, there) }
  } by {
    walk_goes_on(graph, ends, adjusted, walk.ids, here, next)
    walk_reaches(graph, ends, adjusted, Route { ids: walk.ids + [next] }, there)
  }
}

pub proof fn arrow_is_one_way(graph: Dag, arrow: Arrow) {
  require graph.arrows.has(arrow)
  claim not graph.has_arrow(arrow.to, arrow.from)

  if not graph.has_arrow(arrow.to, arrow.from) { return }
  dag.arrow_leads_on(graph.arrows, Arrow { from: arrow.to, to: arrow.from }, arrow.from)
}

// A chain of arrows into the start, with nothing adjusted along it, can be walked backward.
proof fn climbs(graph: Dag, ends: Ends, adjusted: [Id], id: Id, steps: Int) {
  require id != ends.from and dag.leads_within(graph.arrows, id, ends.from, steps)
  require not graph.leads_to_any(id, adjusted)
  claim can_reach(graph, ends, adjusted, Arrival { id, is_at_head: false })
  decreases max(steps, 0)

  arrow = dag.first_arrow(graph.arrows, id, ends.from, steps)
  arrow_is_one_way(graph, arrow)
  if arrow.to == ends.from {
    reaches_first(graph, ends, adjusted, id)
    return
  }

  child_is_not_opened(graph, adjusted, arrow)
  climbs(graph, ends, adjusted, arrow.to, steps - 1)
  reaches_next(graph, ends, adjusted, Arrival { id: arrow.to, is_at_head: false }, id)
}

// The same sort of chain into the other end finishes a walk.
proof fn descends(graph: Dag, ends: Ends, adjusted: [Id], here: Arrival, steps: Int) {
  require can_reach(graph, ends, adjusted, here) and not graph.leads_to_any(here.id, adjusted)
  require dag.leads_within(graph.arrows, here.id, ends.to, steps)
  require not dag.leads_to(graph.arrows, here.id, ends.from)
  claim not blocks_all(graph, ends, adjusted)
  decreases max(steps, 0)

  if here.id == ends.to {
    reaching_the_end_is_not_blocked(graph, ends, adjusted, here)
    return
  }

  arrow = dag.first_arrow(graph.arrows, here.id, ends.to, steps)
  child_is_not_opened(graph, adjusted, arrow)
  dag.leads_to_itself(graph.arrows, arrow.to)
  if dag.leads_to(graph.arrows, arrow.to, ends.from) {
    dag.arrow_leads_on(graph.arrows, arrow, ends.from)
  }

  reaches_next(graph, ends, adjusted, here, arrow.to)
  descends(graph, ends, adjusted, arrival(graph, here.id, arrow.to), steps - 1)
}

proof fn reaching_the_end_is_not_blocked(graph: Dag, ends: Ends, adjusted: [Id], end: Arrival) {
  require can_reach(graph, ends, adjusted, end) and end.id == ends.to
  claim not blocks_all(graph, ends, adjusted)

  prove every walk: Route {
    if arrives(graph, ends, adjusted, walk.ids, end) { not blocks_all(graph, ends, adjusted) }
  } by {
    open_walk_gives_open_path(graph, ends, adjusted, walk.ids)
  }
}

proof fn child_is_not_opened(graph: Dag, adjusted: [Id], arrow: Arrow) {
  require graph.arrows.has(arrow) and not graph.leads_to_any(arrow.from, adjusted)
  claim not graph.leads_to_any(arrow.to, adjusted)
  claim not adjusted.has(arrow.from) and not adjusted.has(arrow.to)

  if graph.leads_to_any(arrow.to, adjusted) { dag.parents_lead_on(graph, arrow.to, adjusted) }
}

// Each variable on the walk is upstream, and only its shared effects may be adjusted for.
pub spec fn is_beyond(graph: Dag, ends: Ends, selected: [Id], allowed: [Id], ids: [Id]) -> Bool {
  is_walk(graph, ids)
    and ids[0] == ends.from
    and ids[ids.size - 1] == ends.to
    and ends.may_begin_with(graph, ids[1])
    and (every i in 1..ids.size {
      ids[i] != ends.from and is_upstream(graph, ends, selected, ids[i])
    })
    and every i in 1..ids.size - 1 {
      is_shared_effect(graph, ids[i - 1], ids[i], ids[i + 1]) or not allowed.has(ids[i])
    }
}

proof fn gets_round(graph: Dag, ends: Ends, selected: [Id], adjusted: [Id], ids: [Id], at: Int) {
  require is_beyond(graph, ends, selected, adjusted, ids) and blocks_all(graph, ends, adjusted)
  require 1 <= at < ids.size and every id in selected { adjusted.has(id) }
  claim can_reach(graph, ends, adjusted, arrival(graph, ids[at - 1], ids[at]))

  if at == 1 {
    reaches_first(graph, ends, adjusted, ids[1])
    return
  }

  gets_round(graph, ends, selected, adjusted, ids, at - 1)
  here = arrival(graph, ids[at - 2], ids[at - 1])
  gets_past(graph, ends, selected, adjusted, here, ids[at])
}

proof fn gets_past(
  graph: Dag,
  ends: Ends,
  selected: [Id],
  adjusted: [Id],
  here: Arrival,
  next: Id,
) {
  require can_reach(graph, ends, adjusted, here) and blocks_all(graph, ends, adjusted)
  require here.id != ends.from and is_upstream(graph, ends, selected, here.id)
  require every id in selected { adjusted.has(id) }
  require next != ends.from and graph.are_joined(here.id, next)
  require (here.is_at_head and graph.has_arrow(next, here.id)) or not adjusted.has(here.id)
  claim can_reach(graph, ends, adjusted, arrival(graph, here.id, next))

  if may_go_on(graph, ends, adjusted, here, next) { return }

  prove every steps: dag.Steps {
    if dag.leads_within(graph.arrows, here.id, ends.to, steps.count) {
      dag.leads_to(graph.arrows, here.id, ends.from)
    }
  } by {
    if not dag.leads_to(graph.arrows, here.id, ends.from) {
      descends(graph, ends, adjusted, here, steps.count)
    }
  }

  from_below = Arrival { id: here.id, is_at_head: false }
  prove every steps: dag.Steps {
    if dag.leads_within(graph.arrows, here.id, ends.from, steps.count) {
      can_reach(graph, ends, adjusted, from_below)
    }
  } by {
    climbs(graph, ends, adjusted, here.id, steps.count)
  }

  reaches_next(graph, ends, adjusted, from_below, next)
}

pub proof fn nothing_blocks(
  graph: Dag,
  ends: Ends,
  selected: [Id],
  allowed: [Id],
  adjusted: [Id],
  ids: [Id],
) {
  require is_beyond(graph, ends, selected, allowed, ids)
    and every id in adjusted { allowed.has(id) }
  require every id in selected { adjusted.has(id) }
  claim not blocks_all(graph, ends, adjusted)

  if not blocks_all(graph, ends, adjusted) { return }
  last = ids.size - 1
  gets_round(graph, ends, selected, adjusted, ids, last)
  reaching_the_end_is_not_blocked(graph, ends, adjusted, arrival(graph, ids[last - 1], ids[last]))
}
