// Why the search's answer is a path, though it never looks to see where a walk has been. A walk can
// come back to a variable, but every way on from there was found the first time, so it ends there.
part of blocking

// Only the walk's last variable may be a repeat, and the search has gone on from all the others.
spec fn is_direct(graph: Dag, ends: Ends, adjusted: [Id], walks: Walks, ids: [Id]) -> Bool {
  opaque

  (every later in 0..ids.size - 1 {
    ids[later] != ends.to and every earlier in 0..later { ids[earlier] != ids[later] }
  })
    and every i in 1..ids.size - 1 {
      has_next_steps(graph, ends, adjusted, walks, arrival(graph, ids[i - 1], ids[i]))
    }
}

// Each walk was there before, or is a step on from `here` to a new arrival.
spec fn has_only_gone_on(
  graph: Dag,
  ends: Ends,
  adjusted: [Id],
  before: Walks,
  after: Walks,
  here: Arrival,
) -> Bool {
  before.has(here) and every end, ids in after {
    if before.has(end) {
      ids == before[end]
    } else {
      ids == before[here] + [end.id]
        and end == arrival(graph, here.id, end.id)
        and may_go_on(graph, ends, adjusted, here, end.id)
    }
  }
}

proof fn direct_walk_is_a_path(graph: Dag, ends: Ends, adjusted: [Id], walks: Walks, ids: [Id]) {
  require is_open_walk(graph, ends, adjusted, ids, ends.to)
  require is_direct(graph, ends, adjusted, walks, ids)
  claim is_path(graph, ends.from, ends.to, ids)
}

proof fn second_visit_finds_nothing(
  graph: Dag,
  ends: Ends,
  adjusted: [Id],
  ids: [Id],
  here: Arrival,
  next: Id,
  earlier: Int,
) {
  require arrives(graph, ends, adjusted, ids, here) and may_go_on(graph, ends, adjusted, here, next)
  require 1 <= earlier < ids.size - 1 and ids[earlier] == here.id
  claim may_go_on(graph, ends, adjusted, arrival(graph, ids[earlier - 1], here.id), next)

  longer = ids + [next]
  if is_shared_effect(graph, ids[earlier - 1], here.id, next) {
    turning_back_needs_adjusting(graph, adjusted, longer, earlier, ids.size - 1)
  }
}

proof fn new_walk_is_direct(
  graph: Dag,
  ends: Ends,
  adjusted: [Id],
  before: Walks,
  after: Walks,
  ids: [Id],
  here: Arrival,
  next: Id,
) {
  require arrives(graph, ends, adjusted, ids, here) and may_go_on(graph, ends, adjusted, here, next)
  require is_direct(graph, ends, adjusted, before, ids) and has_only_grown(before, after)
  require here.id != ends.to and has_next_steps(graph, ends, adjusted, after, here)
  require not before.has(arrival(graph, here.id, next))
  claim is_direct(graph, ends, adjusted, after, ids + [next])

  prove every earlier in 1..ids.size - 1 { ids[earlier] != here.id } by {
    if ids[earlier] == here.id {
      second_visit_finds_nothing(graph, ends, adjusted, ids, here, next, earlier)
    }
  }
}

proof fn walks_stay_direct(
  graph: Dag,
  ends: Ends,
  adjusted: [Id],
  before: Walks,
  after: Walks,
  here: Arrival,
) {
  require has_only_gone_on(graph, ends, adjusted, before, after, here)
  require has_only_grown(before, after) and arrives(graph, ends, adjusted, before[here], here)
  require here.id != ends.to and has_next_steps(graph, ends, adjusted, after, here)
  require every _, ids in before { is_direct(graph, ends, adjusted, before, ids) }
  claim every _, ids in after { is_direct(graph, ends, adjusted, after, ids) }

  prove every end, ids in after { is_direct(graph, ends, adjusted, after, ids) } by {
    if not before.has(end) {
      new_walk_is_direct(graph, ends, adjusted, before, after, before[here], here, end.id)
    }
  }
}
