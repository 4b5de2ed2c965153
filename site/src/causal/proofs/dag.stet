part of dag

pub proof fn within_leads_to(arrows: Set<Arrow>, from: Id, to: Id, steps: Steps) {
  require leads_within(arrows, from, to, steps.count)
  claim leads_to(arrows, from, to)
}

pub proof fn leads_to_itself(arrows: Set<Arrow>, id: Id) { claim leads_to(arrows, id, id) }

pub proof fn arrow_leads_on(arrows: Set<Arrow>, arrow: Arrow, to: Id) {
  require arrows.has(arrow) and leads_to(arrows, arrow.to, to)
  claim leads_to(arrows, arrow.from, to)

  prove every steps: Steps {
    if leads_within(arrows, arrow.to, to, steps.count) { leads_to(arrows, arrow.from, to) }
  } by {
    within_leads_to(arrows, arrow.from, to, Steps { count: max(steps.count, 0) + 1 })
  }
}

pub proof fn parents_lead_on(dag: Dag, child: Id, targets: [Id]) {
  require dag.leads_to_any(child, targets)
  claim every parent: Id {
    if dag.has_arrow(parent, child) { dag.leads_to_any(parent, targets) }
  }

  if targets.first_where(id => leads_to(dag.arrows, child, id)) is some(target) {
    prove every parent: Id {
      if dag.has_arrow(parent, child) { leads_to(dag.arrows, parent, target) }
    } by {
      arrow_leads_on(dag.arrows, Arrow { from: parent, to: child }, target)
    }
  }
}

// A set that has the parents of all its members has all their ancestors.
proof fn has_all_ancestors(arrows: Set<Arrow>, found: Set<Id>) {
  require every arrow in arrows {
    if found.has(arrow.to) { found.has(arrow.from) }
  }

  claim every to in found {
    every from: Id {
      if leads_to(arrows, from, to) { found.has(from) }
    }
  }

  prove every steps: Steps { has_ancestors_within(arrows, found, steps.count) } by {
    has_near_ancestors(arrows, found, steps.count)
  }
}

spec fn has_ancestors_within(arrows: Set<Arrow>, found: Set<Id>, steps: Int) -> Bool {
  every to in found {
    every from: Id {
      if leads_within(arrows, from, to, steps) { found.has(from) }
    }
  }
}

proof fn has_near_ancestors(arrows: Set<Arrow>, found: Set<Id>, steps: Int) {
  require every arrow in arrows {
    if found.has(arrow.to) { found.has(arrow.from) }
  }

  claim has_ancestors_within(arrows, found, steps)

  if steps > 0 { has_near_ancestors(arrows, found, steps - 1) }
}

spec fn has_no_circle(arrows: Set<Arrow>) -> Bool {
  every arrow in arrows { not leads_to(arrows, arrow.to, arrow.from) }
}

pub proof fn leads_on(arrows: Set<Arrow>, from: Id, middle: Id, to: Id) {
  claim if leads_to(arrows, from, middle) and leads_to(arrows, middle, to) {
    leads_to(arrows, from, to)
  }

  if not leads_to(arrows, middle, to) { return }
  prove every steps: Steps {
    if leads_within(arrows, from, middle, steps.count) { leads_to(arrows, from, to) }
  } by {
    leads_on_within(arrows, from, middle, to, steps.count)
  }
}

proof fn leads_on_within(arrows: Set<Arrow>, from: Id, middle: Id, to: Id, steps: Int) {
  require leads_within(arrows, from, middle, steps) and leads_to(arrows, middle, to)
  claim leads_to(arrows, from, to)
  decreases max(steps, 0)

  if from == middle { return }
  arrow = first_arrow(arrows, from, middle, steps)
  leads_on_within(arrows, arrow.to, middle, to, steps - 1)
  arrow_leads_on(arrows, arrow, to)
}

// The arrow that a chain begins with.
pub spec fn first_arrow(arrows: Set<Arrow>, from: Id, to: Id, steps: Int) -> Arrow {
  opaque

  require from != to and leads_within(arrows, from, to, steps)
  claim steps > 0 and arrows.has(result) and result.from == from
  claim leads_within(arrows, result.to, to, steps - 1)

  arrows.keys()
      .first_where(arrow => arrow.from == from and leads_within(arrows, arrow.to, to, steps - 1))
    else Arrow { from, to }
}

// A chain either was there before, or goes to the new arrow and on from it.
spec fn leads_with(arrows: Set<Arrow>, added: Arrow, from: Id, to: Id) -> Bool {
  leads_to(arrows, from, to)
    or (leads_to(arrows, from, added.from) and leads_to(arrows, added.to, to))
}

proof fn chain_after_adding(
  before: Set<Arrow>,
  after: Set<Arrow>,
  added: Arrow,
  from: Id,
  to: Id,
  steps: Int,
) {
  require every arrow in after { arrow == added or before.has(arrow) }
  require leads_within(after, from, to, steps)
  claim leads_with(before, added, from, to)
  decreases max(steps, 0)

  if from == to { return }
  arrow = first_arrow(after, from, to, steps)
  chain_after_adding(before, after, added, arrow.to, to, steps - 1)
  if arrow == added { return }
  arrow_leads_on(before, arrow, if leads_to(before, arrow.to, to) { to } else { added.from })
}

proof fn adding_makes_no_circle(before: Set<Arrow>, after: Set<Arrow>, added: Arrow) {
  require has_no_circle(before) and not leads_to(before, added.to, added.from)
  require every arrow in after { arrow == added or before.has(arrow) }
  claim has_no_circle(after)

  prove every arrow in after { not leads_to(after, arrow.to, arrow.from) } by {
    if arrow != added and leads_to(before, arrow.to, added.from) {
      arrow_leads_on(before, arrow, added.from)
      leads_on(before, added.to, arrow.from, added.from)
    }

    prove every steps: Steps {
      if leads_within(after, arrow.to, arrow.from, steps.count) {
        leads_with(before, added, arrow.to, arrow.from)
      }
    } by {
      chain_after_adding(before, after, added, arrow.to, arrow.from, steps.count)
    }
  }
}

proof fn chain_before_removing(
  before: Set<Arrow>,
  after: Set<Arrow>,
  from: Id,
  to: Id,
  steps: Int,
) {
  require every arrow in after { before.has(arrow) }
  require leads_within(after, from, to, steps)
  claim leads_to(before, from, to)
  decreases max(steps, 0)

  if from == to { return }
  arrow = first_arrow(after, from, to, steps)
  chain_before_removing(before, after, arrow.to, to, steps - 1)
  arrow_leads_on(before, arrow, to)
}

proof fn removing_makes_no_circle(before: Set<Arrow>, after: Set<Arrow>) {
  require has_no_circle(before)
  require every arrow in after { before.has(arrow) }
  claim has_no_circle(after)

  prove every arrow in after { not leads_to(after, arrow.to, arrow.from) } by {
    prove every steps: Steps {
      if leads_within(after, arrow.to, arrow.from, steps.count) {
        leads_to(before, arrow.to, arrow.from)
      }
    } by {
      chain_before_removing(before, after, arrow.to, arrow.from, steps.count)
    }
  }
}

// A chain that can't get to an arrow's tail doesn't need that arrow.
proof fn chain_avoids(dag: Dag, after: Set<Arrow>, removed: Arrow, from: Id, to: Id, steps: Int) {
  require every arrow in dag.arrows { arrow == removed or after.has(arrow) }
  require leads_within(dag.arrows, from, to, steps) and not leads_to(dag.arrows, from, removed.from)
  claim leads_to(after, from, to)
  decreases max(steps, 0)

  if from == to { return }
  arrow = first_arrow(dag.arrows, from, to, steps)
  if leads_to(dag.arrows, arrow.to, removed.from) {
    arrow_leads_on(dag.arrows, arrow, removed.from)
  }

  chain_avoids(dag, after, removed, arrow.to, to, steps - 1)
}

pub proof fn only_a_detour_is_left(dag: Dag, after: Set<Arrow>, removed: Arrow) {
  require dag.arrows.has(removed)
  require every arrow: Arrow {
    after.has(arrow) == (arrow != removed and dag.arrows.has(arrow))
  }

  claim leads_to(after, removed.from, removed.to) == has_detour(dag.arrows, removed)

  prove every steps: Steps {
    if leads_within(after, removed.from, removed.to, steps.count) {
      has_detour(dag.arrows, removed)
    }
  } by {
    first = first_arrow(after, removed.from, removed.to, steps.count)
    chain_before_removing(dag.arrows, after, first.to, removed.to, steps.count - 1)
  }

  prove every first in after {
    every steps: Steps {
      if first.from == removed.from
          and leads_within(dag.arrows, first.to, removed.to, steps.count) {
        leads_to(after, removed.from, removed.to)
      }
    }
  } by {
    chain_avoids(dag, after, removed, first.to, removed.to, steps.count)
    arrow_leads_on(after, first, removed.to)
  }
}
