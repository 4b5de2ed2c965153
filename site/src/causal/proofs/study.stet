// Why it's enough to search the paths that begin with an arrow into the cause, or that set
// out toward a selected variable.
part of study

spec fn are_doors(study: Study, ends: Ends) -> Bool {
  ends.from == study.cause and ends.to == study.outcome and ends.only_back_door and every id: Id {
    ends.side_doors.has(id)
      == (study.graph.leads_to_any(id, study.selected)
        and not dag.leads_to(study.graph.arrows, id, study.outcome))
  }
}

// A misleading path that leaves along an arrow has to turn back at a consequence of the cause. No
// consequence is adjusted for, so it's blocked there unless that leads to a selected variable.
proof fn open_path_uses_a_door(study: Study, ends: Ends, set: [Id], ids: [Id]) {
  require are_doors(study, ends) and study.is_safe(set)
  require study.is_misleading(ids) and blocking.is_open(study.graph, set + study.selected, ids)
  claim ends.may_begin_with(study.graph, ids[1])

  if study.graph.has_arrow(ids[1], study.cause) { return }
  held = set + study.selected
  prove study.graph.has_arrow(study.cause, ids[1])
  prove every i in 2..ids.size {
    if study.graph.has_arrow(ids[i], ids[i - 1]) { study.graph.leads_to_any(ids[1], held) }
  } by {
    blocking.turning_back_needs_adjusting(study.graph, held, ids, 1, i - 1)
  }

  dag.parents_lead_on(study.graph, ids[1], set)
}

proof fn only_the_doors_matter(study: Study, ends: Ends, set: [Id]) {
  require are_doors(study, ends) and study.is_safe(set)
  claim study.blocks_misleading_paths(set)
    == blocking.blocks_all(study.graph, ends, set + study.selected)

  prove every path: Route {
    if blocking.is_path(study.graph, study.cause, study.outcome, path.ids)
        and blocking.is_open(study.graph, set + study.selected, path.ids) {
      study.is_misleading(path.ids) == ends.may_begin_with(study.graph, path.ids[1])
    }
  } by {
    if study.is_misleading(path.ids) { open_path_uses_a_door(study, ends, set, path.ids) }
  }
}

proof fn blocker_keeps_the_rules(study: Study, ends: Ends, allowed: [Id], set: [Id]) {
  require are_doors(study, ends) and not study.is_distorted()
  require every id: Id { allowed.has(id) == study.may_adjust_for(id) }
  require blockers.is_minimal_blocker(study.graph, ends, study.selected, allowed, set)
  claim study.is_enough(set) and study.needs_all_of(set)

  only_the_doors_matter(study, ends, set)
}

pub proof fn only_members_matter(before: Study, after: Study, set: [Id], same: [Id]) {
  require identical(after.graph, before.graph)
    and after.cause == before.cause
    and after.outcome == before.outcome
  require every id: Id { same.has(id) == set.has(id) }
  require before.blocks_misleading_paths(set)
  claim after.blocks_misleading_paths(same)

  prove every id: Id {
    after.graph.leads_to_any(id, same) == before.graph.leads_to_any(id, set)
  }
}

proof fn measuring_more(
  study: Study,
  wider: Study,
  ends: Ends,
  also_measured: [Id],
  allowed: [Id],
) {
  require are_doors(study, ends) and not study.is_distorted()
  require identical(wider, Study { ..study, measured: wider.measured })
  require every id: Id {
    wider.measured.has(id) == (study.measured.has(id) or also_measured.has(id))
  }

  require every id: Id { allowed.has(id) == wider.may_adjust_for(id) }
  claim study.is_saved_by(also_measured)
    == not blockers.has_no_blocker(study.graph, ends, study.selected, allowed)

  prove every set: List<Id> {
    study.would_do(set, also_measured)
      == blockers.is_blocker(study.graph, ends, study.selected, allowed, set)
  } by {
    if blockers.is_part_of(set, allowed) { only_the_doors_matter(wider, ends, set) }
  }
}
