// Why the search in blocking.stet agrees with the definition.
part of blocking

spec fn arrives(graph: Dag, ends: Ends, adjusted: [Id], ids: [Id], end: Arrival) -> Bool {
  opaque

  is_open_walk(graph, ends, adjusted, ids, end.id)
    and end.is_at_head == graph.has_arrow(ids[ids.size - 2], end.id)
}

spec fn may_go_on(graph: Dag, ends: Ends, adjusted: [Id], here: Arrival, next: Id) -> Bool {
  is_shared = here.is_at_head and graph.has_arrow(next, here.id)
  next != ends.from
    and graph.are_joined(here.id, next)
    and if is_shared { graph.leads_to_any(here.id, adjusted) } else { not adjusted.has(here.id) }
}

spec fn is_first_step(graph: Dag, ends: Ends, ids: [Id], end: Arrival) -> Bool {
  ids.size == 2
    and ids[0] == ends.from
    and ids[1] == end.id
    and end == arrival(graph, ends.from, end.id)
    and graph.are_joined(ends.from, end.id)
    and ends.may_begin_with(graph, end.id)
}

spec fn has_first_steps(graph: Dag, ends: Ends, walks: Walks) -> Bool {
  every next: Id {
    if graph.are_joined(ends.from, next) and ends.may_begin_with(graph, next) {
      walks.has(arrival(graph, ends.from, next))
    }
  }
}

spec fn has_next_steps(
  graph: Dag,
  ends: Ends,
  adjusted: [Id],
  walks: Walks,
  here: Arrival,
) -> Bool {
  every next: Id {
    if may_go_on(graph, ends, adjusted, here, next) { walks.has(arrival(graph, here.id, next)) }
  }
}

spec fn has_only_grown(before: Walks, after: Walks) -> Bool {
  before.size <= after.size
    and (every i in 0..before.size { after.key_at(i) == before.key_at(i) })
    and every end: Arrival {
      if before.has(end) { after.has(end) }
    }
}

proof fn walk_goes_on(graph: Dag, ends: Ends, adjusted: [Id], ids: [Id], here: Arrival, next: Id) {
  require arrives(graph, ends, adjusted, ids, here) and may_go_on(graph, ends, adjusted, here, next)
  claim arrives(graph, ends, adjusted, ids + [next], arrival(graph, here.id, next))
}

spec fn is_finished(graph: Dag, ends: Ends, adjusted: [Id], walks: Walks) -> Bool {
  has_first_steps(graph, ends, walks)
    and every here, _ in walks { has_next_steps(graph, ends, adjusted, walks, here) }
}

// A search that has run out of steps has been to every variable on every open path.
proof fn search_follows_path(
  graph: Dag,
  ends: Ends,
  adjusted: [Id],
  walks: Walks,
  ids: [Id],
  at: Int,
) {
  require is_finished(graph, ends, adjusted, walks)
  require is_open_walk(graph, ends, adjusted, ids, ends.to) and 1 <= at < ids.size
  claim walks.has(arrival(graph, ids[at - 1], ids[at]))

  if at == 1 { return }
  search_follows_path(graph, ends, adjusted, walks, ids, at - 1)
}

proof fn dead_ends_block_all(graph: Dag, ends: Ends, adjusted: [Id], walks: Walks) {
  require is_finished(graph, ends, adjusted, walks)
  require every here, _ in walks { here.id != ends.to }
  claim blocks_all(graph, ends, adjusted)

  prove every path: Route {
    if is_path(graph, ends.from, ends.to, path.ids) and ends.may_begin_with(graph, path.ids[1]) {
      not is_open(graph, adjusted, path.ids)
    }
  } by {
    if is_open(graph, adjusted, path.ids) {
      search_follows_path(graph, ends, adjusted, walks, path.ids, path.ids.size - 1)
    }
  }
}

// A walk that goes along one arrow, and later against another, has a shared effect between them.
// If the walk is open, that effect leads to something that's adjusted for.
pub proof fn turning_back_needs_adjusting(
  graph: Dag,
  adjusted: [Id],
  ids: [Id],
  along: Int,
  against: Int,
) {
  require is_walk(graph, ids) and is_open(graph, adjusted, ids)
  require 1 <= along <= against < ids.size - 1
  require graph.has_arrow(ids[along - 1], ids[along])
    and graph.has_arrow(ids[against + 1], ids[against])
  claim graph.leads_to_any(ids[along], adjusted)
  decreases against - along

  if graph.has_arrow(ids[along + 1], ids[along]) { return }
  turning_back_needs_adjusting(graph, adjusted, ids, along + 1, against)
  dag.parents_lead_on(graph, ids[along + 1], adjusted)
}

proof fn cutting_a_loop_keeps_it_open(
  graph: Dag,
  ends: Ends,
  adjusted: [Id],
  ids: [Id],
  earlier: Int,
  later: Int,
) {
  require is_open_walk(graph, ends, adjusted, ids, ends.to)
  require 0 <= earlier < later < ids.size and ids[earlier] == ids[later]
  claim is_open_walk(graph, ends, adjusted, ids[..earlier] + ids[later..], ends.to)

  short = ids[..earlier] + ids[later..]

  prove every i in 1..short.size - 1 {
    lets_through(graph, adjusted, short[i - 1], short[i], short[i + 1])
  } by {
    if i == earlier and is_shared_effect(graph, ids[earlier - 1], ids[earlier], ids[later + 1]) {
      turning_back_needs_adjusting(graph, adjusted, ids, earlier, later)
    }
  }
}

// Cutting out one loop after another leaves a path.
pub proof fn open_walk_gives_open_path(graph: Dag, ends: Ends, adjusted: [Id], ids: [Id]) {
  require is_open_walk(graph, ends, adjusted, ids, ends.to)
  claim not blocks_all(graph, ends, adjusted)
  decreases ids.size

  if is_path(graph, ends.from, ends.to, ids) { return }

  prove every later in 0..ids.size {
    every earlier in 0..later {
      if ids[earlier] == ids[later] { not blocks_all(graph, ends, adjusted) }
    }
  } by {
    cutting_a_loop_keeps_it_open(graph, ends, adjusted, ids, earlier, later)
    open_walk_gives_open_path(graph, ends, adjusted, ids[..earlier] + ids[later..])
  }
}
