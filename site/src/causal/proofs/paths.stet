// Why a survey sorts its paths rightly, and misses none unless it runs out of steps.
part of paths

spec fn is_step_at(graph: Dag, adjusted: [Id], ids: [Id], at: Int, step: Step) -> Bool {
  if not (0 <= at < ids.size - 1) { return false }
  (before, id) = (ids[at], ids[at + 1])
  is_forward = graph.has_arrow(before, id)
  step.id == id
    and step.arrow
      == (if is_forward { Arrow { from: before, to: id } } else { Arrow { from: id, to: before } })
    and step.gate.is_open()
      == (at + 2 == ids.size or blocking.lets_through(graph, adjusted, before, id, ids[at + 2]))
}

proof fn steps_are_true(graph: Dag, adjusted: [Id], trail: Trail) {
  require trail.steps.size == max(trail.ids.size - 1, 0)
  require every at in 0..trail.steps.size {
    is_step_at(graph, adjusted, trail.ids, at, trail.steps[at])
  }

  claim if blocking.is_walk(graph, trail.ids) { trail.is_true_to(graph, adjusted) }

  ids = trail.ids
  if not blocking.is_walk(graph, ids) { return }
  prove every arrow in graph.arrows { not graph.has_arrow(arrow.to, arrow.from) } by {
    blocking.arrow_is_one_way(graph, arrow)
  }
}

spec fn is_sorted_right(plan: Study, adjusted: [Id], trail: Trail) -> Bool {
  trail.is_open() == blocking.is_open(plan.graph, adjusted + plan.selected, trail.ids)
    and trail.is_causal() == not plan.is_misleading(trail.ids)
}

// A path from the cause that has yet to reach the outcome.
spec fn is_beginning(plan: Study, ids: [Id]) -> Bool {
  opaque

  ids.size >= 1
    and ids[0] == plan.cause
    and not ids.has(plan.outcome)
    and (every i in 1..ids.size { plan.graph.are_joined(ids[i - 1], ids[i]) })
    and every later in 0..ids.size {
      every earlier in 0..later { ids[earlier] != ids[later] }
    }
}

proof fn beginning_goes_on(plan: Study, ids: [Id], next: Id) {
  require is_beginning(plan, ids) and not ids.has(next)
  require plan.graph.are_joined(ids[ids.size - 1], next)
  claim if next == plan.outcome {
    is_path(plan, ids + [next])
  } else {
    is_beginning(plan, ids + [next])
  }
}

spec fn is_among(lists: [List<Id>], ids: [Id]) -> Bool {
  any list in lists { list == ids }
}

spec fn begins(start: [Id], ids: [Id]) -> Bool {
  0 < start.size < ids.size and start == ids[..start.size]
}

spec fn is_found_or_begun(found: [List<Id>], begun: [List<Id>], ids: [Id]) -> Bool {
  is_among(found, ids) or any start in begun { begins(start, ids) }
}

spec fn misses_no_path(plan: Study, found: [List<Id>], begun: [List<Id>]) -> Bool {
  opaque

  every path: Route {
    if is_path(plan, path.ids) { is_found_or_begun(found, begun, path.ids) }
  }
}

spec fn has_gone_on(
  plan: Study,
  found: [List<Id>],
  begun: [List<Id>],
  ids: [Id],
  next: Id,
) -> Bool {
  ids.has(next) or is_among(if next == plan.outcome { found } else { begun }, ids + [next])
}

proof fn path_is_followed(
  plan: Study,
  found: [List<Id>],
  begun: [List<Id>],
  start: [Id],
  ids: [Id],
) {
  require is_path(plan, ids) and begins(start, ids)
  require every next: Id {
    if plan.graph.are_joined(start[start.size - 1], next) {
      has_gone_on(plan, found, begun, start, next)
    }
  }

  claim is_found_or_begun(found, begun, ids)

  next = ids[start.size]
  prove plan.graph.are_joined(start[start.size - 1], next) and not start.has(next)
}

proof fn going_on_misses_no_path(
  plan: Study,
  found_before: [List<Id>],
  begun_before: [List<Id>],
  found: [List<Id>],
  begun: [List<Id>],
) {
  require misses_no_path(plan, found_before, begun_before)
  require begun_before.size > 0 and begun_before[0].size > 0
  require every ids in found_before { found.has(ids) }
  require every ids in begun_before[1..] { begun.has(ids) }
  require every next: Id {
    start = begun_before[0]
    if plan.graph.are_joined(start[start.size - 1], next) {
      has_gone_on(plan, found, begun, start, next)
    }
  }

  claim misses_no_path(plan, found, begun)

  prove every path: Route {
    if is_path(plan, path.ids) { is_found_or_begun(found, begun, path.ids) }
  } by {
    if begins(begun_before[0], path.ids) {
      path_is_followed(plan, found, begun, begun_before[0], path.ids)
    }
  }
}

spec fn has_an_open_path_if_any(plan: Study, adjusted: [Id], found: [List<Id>]) -> Bool {
  plan.blocks_misleading_paths(adjusted) or any ids in found {
    plan.is_misleading(ids) and blocking.is_open(plan.graph, adjusted + plan.selected, ids)
  }
}

proof fn whole_list_has_an_open_path(plan: Study, adjusted: [Id], found: [List<Id>]) {
  require every path: Route {
    if is_path(plan, path.ids) { is_among(found, path.ids) }
  }

  claim has_an_open_path_if_any(plan, adjusted, found)
}

spec fn is_between(plan: Study, id: Id) -> Bool {
  dag.leads_to(plan.graph.arrows, plan.cause, id)
    and dag.leads_to(plan.graph.arrows, id, plan.outcome)
}

spec fn stays_between(plan: Study, arrow: Arrow) -> Bool {
  arrows = plan.graph.arrows
  (dag.leads_to(arrows, plan.cause, arrow.from) and dag.leads_to(arrows, arrow.to, plan.outcome))
    == (is_between(plan, arrow.from) and is_between(plan, arrow.to))
}

proof fn arrow_stays_between(plan: Study, arrow: Arrow) {
  require plan.graph.arrows.has(arrow)
  claim stays_between(plan, arrow)

  arrows = plan.graph.arrows
  dag.arrow_leads_on(arrows, arrow, arrow.to)
  dag.leads_on(arrows, plan.cause, arrow.from, arrow.to)
}
