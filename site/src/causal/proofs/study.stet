// Why it's enough to search the paths that begin with an arrow into the cause, or that set
// out toward a selected variable.
part of study

spec fn are_doors(study: Study, ends: Ends) -> Bool {
  ends.from == study.cause and ends.to == study.outcome and ends.only_back_door and every id: Id {
    ends.side_doors.has(id)
      == (study.graph.leads_to_any(id, study.selected)
        and not dag.leads_to(study.graph.arrows, id, study.outcome))
  }
}

// A misleading path that leaves along an arrow has to turn back at a consequence of the cause. No
// consequence is adjusted for, so it's blocked there unless that leads to a selected variable.
proof fn open_path_uses_a_door(study: Study, ends: Ends, set: [Id], ids: [Id]) {
  require are_doors(study, ends) and study.is_safe(set)
  require study.is_misleading(ids) and blocking.is_open(study.graph, set + study.selected, ids)
  claim ends.may_begin_with(study.graph, ids[1])

  if study.graph.has_arrow(ids[1], study.cause) { return }
  held = set + study.selected
  prove study.graph.has_arrow(study.cause, ids[1])
  prove every i in 2..ids.size {
    if study.graph.has_arrow(ids[i], ids[i - 1]) { study.graph.leads_to_any(ids[1], held) }
  } by {
    blocking.turning_back_needs_adjusting(study.graph, held, ids, 1, i - 1)
  }

  prove dag.leads_to(study.graph.arrows, study.cause, ids[1]) by {
    dag.leads_to_itself(study.graph.arrows, ids[1])
    dag.arrow_leads_on(study.graph.arrows, dag.Arrow { from: study.cause, to: ids[1] }, ids[1])
  }

  if study.graph.leads_to_any(ids[1], set) { dag.parents_lead_on(study.graph, ids[1], set) }

  // Since nothing distorts the effect, that first step isn't on the way to the outcome.
  prove not study.carries_effect(ids[1])
}

proof fn chain_leads_on(graph: Dag, ids: [Id], from: Int, to: Int) {
  require blocking.is_walk(graph, ids) and 0 <= from <= to < ids.size
  require every i in 1..ids.size { not graph.has_arrow(ids[i], ids[i - 1]) }
  claim dag.leads_to(graph.arrows, ids[from], ids[to])
  decreases to - from

  if from == to { return }
  chain_leads_on(graph, ids, from + 1, to)
  dag.arrow_leads_on(graph.arrows, dag.Arrow { from: ids[from], to: ids[from + 1] }, ids[to])
}

// No side door leads to the outcome, so a path through one has to turn back somewhere.
proof fn path_from_a_door_misleads(study: Study, ends: Ends, ids: [Id]) {
  require are_doors(study, ends) and blocking.is_path(study.graph, study.cause, study.outcome, ids)
  require ends.may_begin_with(study.graph, ids[1])
  claim study.is_misleading(ids)

  if not study.is_misleading(ids) { chain_leads_on(study.graph, ids, 1, ids.size - 1) }
}

proof fn only_the_doors_matter(study: Study, ends: Ends, set: [Id]) {
  require are_doors(study, ends) and study.is_safe(set)
  claim study.blocks_misleading_paths(set)
    == blocking.blocks_all(study.graph, ends, set + study.selected)

  prove every path: Route {
    if blocking.is_path(study.graph, study.cause, study.outcome, path.ids)
        and blocking.is_open(study.graph, set + study.selected, path.ids) {
      study.is_misleading(path.ids) == ends.may_begin_with(study.graph, path.ids[1])
    }
  } by {
    if study.is_misleading(path.ids) { open_path_uses_a_door(study, ends, set, path.ids) }
    if ends.may_begin_with(study.graph, path.ids[1]) {
      path_from_a_door_misleads(study, ends, path.ids)
    }
  }
}

proof fn blocker_keeps_the_rules(study: Study, ends: Ends, allowed: [Id], set: [Id]) {
  require are_doors(study, ends) and not study.is_distorted()
  require every id: Id { allowed.has(id) == study.may_adjust_for(id) }
  require blockers.is_minimal_blocker(study.graph, ends, study.selected, allowed, set)
  claim study.is_enough(set) and study.needs_all_of(set)

  only_the_doors_matter(study, ends, set)
}

pub proof fn only_members_matter(before: Study, after: Study, set: [Id], same: [Id]) {
  require identical(after.graph, before.graph)
    and after.cause == before.cause
    and after.outcome == before.outcome
  require every id: Id { after.selected.has(id) == before.selected.has(id) }
  require every id: Id { same.has(id) == set.has(id) }
  require before.blocks_misleading_paths(set)
  claim after.blocks_misleading_paths(same)

  prove every id: Id {
    after.graph.leads_to_any(id, same + after.selected)
      == before.graph.leads_to_any(id, set + before.selected)
  }
}

proof fn measuring_more(
  study: Study,
  wider: Study,
  ends: Ends,
  also_measured: [Id],
  allowed: [Id],
) {
  require are_doors(study, ends) and not study.is_distorted()
  require identical(wider, Study { ..study, measured: wider.measured })
  require every id: Id {
    wider.measured.has(id) == (study.measured.has(id) or also_measured.has(id))
  }

  require every id: Id { allowed.has(id) == wider.may_adjust_for(id) }
  claim study.is_saved_by(also_measured)
    == not blockers.has_no_blocker(study.graph, ends, study.selected, allowed)

  prove every set: List<Id> {
    study.would_do(set, also_measured)
      == blockers.is_blocker(study.graph, ends, study.selected, allowed, set)
  } by {
    if blockers.is_part_of(set, allowed) { only_the_doors_matter(wider, ends, set) }
  }
}
