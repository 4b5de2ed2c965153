// Merging two variables closes no circle, unless there's a detour from one to the other.
part of dag

proof fn third_variable_makes_a_detour(dag: Dag, from: Id, middle: Id, to: Id) {
  require middle != from and middle != to
  claim if leads_to(dag.arrows, from, middle) and leads_to(dag.arrows, middle, to) {
    from != to and has_detour(dag.arrows, Arrow { from, to })
  }

  if not leads_to(dag.arrows, middle, to) { return }
  prove every steps: Steps {
    if leads_within(dag.arrows, from, middle, steps.count) {
      has_detour(dag.arrows, Arrow { from, to })
    }
  } by {
    first = first_arrow(dag.arrows, from, middle, steps.count)
    leads_on(dag.arrows, first.to, middle, to)
  }
}

// The arrow was there before the merge, or `kept` has taken it over from `gone`.
pub spec fn Dag.hands_on(self, gone: Id, kept: Id, arrow: Arrow) -> Bool {
  @arrows.has(arrow)
    or (arrow.from == kept and @has_arrow(gone, arrow.to))
    or (arrow.to == kept and @has_arrow(arrow.from, gone))
}

// A chain either was there before, or goes to one of the two and on from one of them.
spec fn leads_by_merging(arrows: Set<Arrow>, gone: Id, kept: Id, from: Id, to: Id) -> Bool {
  leads_to(arrows, from, to)
    or ((leads_to(arrows, from, gone) or leads_to(arrows, from, kept))
      and (leads_to(arrows, gone, to) or leads_to(arrows, kept, to)))
}

proof fn chain_after_merging(
  dag: Dag,
  after: Set<Arrow>,
  gone: Id,
  kept: Id,
  from: Id,
  to: Id,
  steps: Int,
) {
  require every arrow in after { dag.hands_on(gone, kept, arrow) }
  require leads_within(after, from, to, steps)
  claim leads_by_merging(dag.arrows, gone, kept, from, to)
  decreases max(steps, 0)

  if from == to { return }
  arrow = first_arrow(after, from, to, steps)
  chain_after_merging(dag, after, gone, kept, arrow.to, to, steps - 1)
  if dag.arrows.has(arrow) { return }
  if arrow.to == kept and dag.has_arrow(from, gone) {
    arrow_leads_on(dag.arrows, Arrow { from, to: gone }, gone)
  } else if leads_to(dag.arrows, arrow.to, to) {
    arrow_leads_on(dag.arrows, Arrow { from: gone, to: arrow.to }, to)
  }
}

pub proof fn merging_makes_no_circle(
  dag: Dag,
  after: Set<Arrow>,
  gone: Id,
  kept: Id,
  arrow: Arrow,
) {
  require not has_detour(dag.arrows, Arrow { from: gone, to: kept })
  require not has_detour(dag.arrows, Arrow { from: kept, to: gone })
  require every other in after { dag.hands_on(gone, kept, other) }
  require dag.arrows.has(arrow) and arrow.touches(gone) and not arrow.touches(kept)

  spec moved = arrow.redirected(gone, kept)
  claim not leads_to(after, moved.to, moved.from)

  // The way back would put the arrow's other end on a chain between the two.
  third = if arrow.from == gone { arrow.to } else { arrow.from }
  third_variable_makes_a_detour(dag, kept, third, gone)
  third_variable_makes_a_detour(dag, gone, third, kept)  // The chain could run either way.
  prove every steps: Steps { not leads_within(after, moved.to, moved.from, steps.count) } by {
    if leads_within(after, moved.to, moved.from, steps.count) {
      chain_after_merging(dag, after, gone, kept, moved.to, moved.from, steps.count)
    }
  }
}
