// Why it's enough to search the paths that begin with an arrow into the cause.
part of study

// A misleading path that leaves along an arrow has to turn back at a consequence of the cause, and
// is blocked there as long as no consequence is adjusted for.
proof fn open_path_uses_back_door(study: Study, set: [Id], ids: [Id]) {
  require every member in set { study.may_adjust_for(member) }
  require study.is_misleading(ids) and blocking.is_open(study.graph, set, ids)
  claim study.graph.has_arrow(ids[1], study.cause)

  if study.graph.has_arrow(ids[1], study.cause) { return }
  prove study.graph.has_arrow(study.cause, ids[1])
  prove every i in 2..ids.size {
    if study.graph.has_arrow(ids[i], ids[i - 1]) { study.graph.leads_to_any(ids[1], set) }
  } by {
    blocking.turning_back_needs_adjusting(study.graph, set, ids, 1, i - 1)
  }

  dag.parents_lead_on(study.graph, ids[1], set)
}

proof fn only_the_back_door_matters(study: Study, set: [Id]) {
  require every member in set { study.may_adjust_for(member) }
  claim study.blocks_misleading_paths(set)
    == blocking.blocks_all(study.graph, study.back_door(), set)

  prove every path: Route {
    if blocking.is_path(study.graph, study.cause, study.outcome, path.ids)
        and blocking.is_open(study.graph, set, path.ids) {
      study.is_misleading(path.ids) == study.back_door().may_begin_with(study.graph, path.ids[1])
    }
  } by {
    if study.is_misleading(path.ids) { open_path_uses_back_door(study, set, path.ids) }
  }
}

proof fn blocker_keeps_the_rules(study: Study, allowed: [Id], set: [Id]) {
  require every id: Id { allowed.has(id) == study.may_adjust_for(id) }
  require blockers.is_minimal_blocker(study.graph, study.back_door(), [], allowed, set)
  claim study.is_enough(set) and study.needs_all_of(set)

  only_the_back_door_matters(study, set)
}

pub proof fn only_members_matter(before: Study, after: Study, set: [Id], same: [Id]) {
  require identical(after.graph, before.graph)
    and after.cause == before.cause
    and after.outcome == before.outcome
  require every id: Id { same.has(id) == set.has(id) }
  require before.blocks_misleading_paths(set)
  claim after.blocks_misleading_paths(same)

  prove every id: Id {
    after.graph.leads_to_any(id, same) == before.graph.leads_to_any(id, set)
  }
}

proof fn measuring_more(study: Study, wider: Study, also_measured: [Id], allowed: [Id]) {
  require identical(wider, Study { ..study, measured: wider.measured })
  require every id: Id {
    wider.measured.has(id) == (study.measured.has(id) or also_measured.has(id))
  }

  require every id: Id { allowed.has(id) == wider.may_adjust_for(id) }
  claim study.is_saved_by(also_measured)
    == not blockers.has_no_blocker(study.graph, study.back_door(), [], allowed)

  prove every set: List<Id> {
    study.would_do(set, also_measured)
      == blockers.is_blocker(study.graph, study.back_door(), [], allowed, set)
  } by {
    if blockers.is_part_of(set, allowed) { only_the_back_door_matters(wider, set) }
  }
}
