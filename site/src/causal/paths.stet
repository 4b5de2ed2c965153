// Lists the paths between the cause and the outcome, with what happens at each variable on them.
// These are for explaining. The advice in study.stet doesn't depend on them.
import ./blocking { Route }
import ./dag { Arrow, Dag, Id }
import ./study { Study }

part proofs/paths

// A crowded diagram has too many paths to follow, so a search stops after this many steps.
const usual_max_steps = 3000

// What a variable does to a path that goes through it. Where selection and adjusting would each do
// the same, it's put down to selection, which she can't undo by adjusting differently.
pub type Gate =
  | passes
  | adjusted
  | selected
  | shared_effect
  | opened(by: Id)  // A shared effect that's adjusted for, or that leads to something that is.
  | opened_by_sample(by: Id)  // One that's selected, or that leads to something that is.

pub fn Gate.is_open(self) -> Bool { self is :passes | :opened(_) | :opened_by_sample(_) }

// A variable on a path, with the arrow that joins it to the one before.
pub data Step { arrow: Arrow, id: Id, gate: Gate = :passes }

pub fn Step.is_forward(self) -> Bool { @arrow.to == @id }

pub data Trail { ids: List<Id>, steps: List<Step> }

pub fn Trail.arrows(self) -> List<Arrow> { @steps.map(step => step.arrow) }

pub fn Trail.is_causal(self) -> Bool { @steps.all(step => step.is_forward()) }

pub fn Trail.is_open(self) -> Bool { @steps.all(step => step.gate.is_open()) }

pub fn Trail.was_opened_by_adjusting(self) -> Bool {
  @is_open() and @steps.any(step => step.gate is :opened(_))
}

pub fn Trail.was_opened_by_sample(self) -> Bool {
  @is_open() and @steps.any(step => step.gate is :opened_by_sample(_))
}

pub fn Trail.is_blocked_by_sample(self) -> Bool { @steps.any(step => step.gate == :selected) }

// It's open or causal just when its path is, and its arrows are that path's.
pub spec fn Trail.is_true_to(self, graph: Dag, adjusted: [Id]) -> Bool {
  opaque

  @is_open() == blocking.is_open(graph, adjusted, @ids)
    and @is_causal() == (every i in 1..@ids.size { not graph.has_arrow(@ids[i], @ids[i - 1]) })
    and @steps.size == @ids.size - 1
    and every at, step in @steps {
      step.id == @ids[at + 1]
        and graph.arrows.has(step.arrow)
        and step.arrow.touches(@ids[at])
        and step.arrow.touches(step.id)
    }
}

pub fn Trail.along(graph: Dag, adjusted: [Id], selected: [Id], ids: [Id]) -> Trail {
  claim result.ids == ids
  claim if blocking.is_walk(graph, ids) { result.is_true_to(graph, adjusted + selected) }

  var steps = List<Step>()
  for i in 1..ids.size {
    (before, id) = (ids[i - 1], ids[i])
    arrow = if graph.has_arrow(before, id) {
      Arrow { from: before, to: id }
    } else {
      Arrow { from: id, to: before }
    }

    gate = ids.get(i + 1).map(after => gate_at(graph, adjusted, selected, before, id, after))
      else :passes
    steps.push(Step { arrow, id, gate })
  }

  proof steps_are_true(graph, adjusted + selected, Trail { ids, steps })
  Trail { ids, steps }
}

fn gate_at(graph: Dag, adjusted: [Id], selected: [Id], before: Id, middle: Id, after: Id) -> Gate {
  spec is_shared = blocking.is_shared_effect(graph, before, middle, after)
  claim result.is_open() == blocking.lets_through(graph, adjusted + selected, before, middle, after)

  // Whatever she adjusts for, she's never blamed for what the choice of sample does.
  claim (result == :selected) == (not is_shared and selected.has(middle))
  claim (result is :opened_by_sample(_)) == (is_shared and graph.leads_to_any(middle, selected))

  if not blocking.is_shared_effect(graph, before, middle, after) {
    if selected.has(middle) { return :selected }
    return if adjusted.has(middle) { :adjusted } else { :passes }
  }

  if opener_among(graph, selected, middle) is some(opener) { return :opened_by_sample(opener) }
  :opened(opener_among(graph, adjusted, middle) else return :shared_effect)
}

fn opener_among(graph: Dag, ids: [Id], effect: Id) -> Id? {
  claim (result is none) == not graph.leads_to_any(effect, ids)

  if ids.has(effect) { effect } else { ids.first_where(id => graph.ancestors([id]).has(effect)) }
}

// Each list has the shortest paths first. `open` and `blocked` are the misleading ones.
pub data Survey {
  open: List<Trail> = [],
  blocked: List<Trail> = [],
  causal: List<Trail> = [],
  is_complete: Bool = true,
}

pub spec fn Survey.lists(self, ids: [Id]) -> Bool {
  (any trail in @open { trail.ids == ids })
    or (any trail in @blocked { trail.ids == ids })
    or (any trail in @causal { trail.ids == ids })
}

spec fn is_path(plan: Study, ids: [Id]) -> Bool {
  opaque

  blocking.is_path(plan.graph, plan.cause, plan.outcome, ids)
}

pub fn survey(plan: Study, adjusted: [Id], max_steps: Size = usual_max_steps) -> Survey {
  claim every trail in result.open {
    plan.is_misleading(trail.ids)
      and blocking.is_open(plan.graph, adjusted + plan.selected, trail.ids)
  }

  claim every trail in result.blocked {
    plan.is_misleading(trail.ids)
      and not blocking.is_open(plan.graph, adjusted + plan.selected, trail.ids)
  }

  claim every trail in result.causal {
    is_path(plan, trail.ids) and not plan.is_misleading(trail.ids)
  }

  claim if result.is_complete {
    every path: Route {
      if is_path(plan, path.ids) { result.lists(path.ids) }
    }
  }

  claim result.open.all_distinct(trail => trail.ids)

  // However soon it's cut short, it never looks as though a set with only safe members were enough.
  claim if plan.is_safe(adjusted) {
    result.open.is_empty() == plan.blocks_misleading_paths(adjusted)
  }

  var found = Set<List<Id>>()
  is_complete = follow(plan, max_steps, edit found, (_, _, _) => true)
  if not is_complete { add_open_paths(plan, adjusted, max_steps, edit found) }
  prove if is_complete { has_an_open_path_if_any(plan, adjusted, found.keys()) } by {
    whole_list_has_an_open_path(plan, adjusted, found.keys())
  }

  trails = trails_along(plan, adjusted, found)
  prove if plan.is_safe(adjusted) {
    plan.blocks_misleading_paths(adjusted)
      or any trail in trails { not trail.is_causal() and trail.is_open() }
  }

  Survey {
    open: trails.filter(trail => not trail.is_causal() and trail.is_open()),
    blocked: trails.filter(trail => not trail.is_causal() and not trail.is_open()),
    causal: trails.filter(trail => trail.is_causal()),
    is_complete,
  }
}

fn trails_along(plan: Study, adjusted: [Id], found: Set<List<Id>>) -> List<Trail> {
  proved require every ids in found { is_path(plan, ids) }
  claim every trail in result {
    is_path(plan, trail.ids) and is_sorted_right(plan, adjusted, trail)
  }

  claim every ids in found {
    any trail in result { trail.ids == ids }
  }

  claim result.all_distinct(trail => trail.ids)

  trails = found.map(ids => Trail.along(plan.graph, adjusted, plan.selected, ids))
  trails.sorted_by(trail => trail.ids.size)
}

// The open paths matter most, so blocked ones mustn't crowd them out of a survey that's cut short.
fn add_open_paths(plan: Study, adjusted: [Id], max_steps: Size, edit found: Set<List<Id>>) {
  proved require every ids in found { is_path(plan, ids) }
  claim every ids in found { is_path(plan, ids) }
  claim if plan.is_safe(adjusted) { has_an_open_path_if_any(plan, adjusted, found.keys()) }

  held = adjusted + plan.selected
  opened = plan.graph.ancestors(held)
  _ = follow(plan, max_steps, edit found, (before, middle, after) => {
    if blocking.is_shared_effect(plan.graph, before, middle, after) {
      opened.has(middle)
    } else {
      not held.has(middle)
    }
  })

  if plan.open_misleading_path(adjusted) is some(ids) { found.add(ids) }
}

// Adds paths to `found`, shortest first. Returns false if it ran out of steps.
fn follow(
  plan: Study,
  max_steps: Size,
  edit found: Set<List<Id>>,
  may_pass: fn(Id, Id, Id) -> Bool,
) -> Bool {
  proved require every ids in found { is_path(plan, ids) }
  spec passes_all = every before: Id {
    every middle: Id {
      every after: Id { may_pass(before, middle, after) }
    }
  }

  claim every ids in found { is_path(plan, ids) }
  claim if result and passes_all {
    every path: Route {
      if is_path(plan, path.ids) { is_among(found.keys(), path.ids) }
    }
  }

  var begun = Deque<List<Id>>()
  begun.push_back([plan.cause])
  for _ in 0..max_steps {
    invariant every ids in found { is_path(plan, ids) }
    invariant every ids in begun.items() { is_beginning(plan, ids) }
    invariant if passes_all { misses_no_path(plan, found.keys(), begun.items()) }

    spec (found_before, begun_before) = (found.keys(), begun.items())
    ids = begun.pop_front() else break
    last = ids[ids.size - 1]
    neighbors = plan.graph.neighbors(last)
    for at, next in neighbors {
      invariant every path in found { is_path(plan, path) }
      invariant every start in begun.items() { is_beginning(plan, start) }
      invariant every path in found_before { found.has(path) }
      invariant every start in begun_before[1..] { begun.items().has(start) }
      invariant if passes_all {
        every id in neighbors[..at] { has_gone_on(plan, found.keys(), begun.items(), ids, id) }
      }

      if ids.has(next) or (ids.size > 1 and not may_pass(ids[ids.size - 2], last, next)) {
        continue
      }

      proof beginning_goes_on(plan, ids, next)
      if next == plan.outcome { found.put(ids + [next]) } else { begun.push_back(ids + [next]) }
    }

    prove if passes_all { misses_no_path(plan, found.keys(), begun.items()) } by {
      going_on_misses_no_path(plan, found_before, begun_before, found.keys(), begun.items())
    }
  }

  begun.is_empty()
}

// The arrows on every causal path, however many such paths there are.
pub fn causal_arrows(plan: Study) -> Set<Arrow> {
  claim every arrow: Arrow {
    result.has(arrow)
      == (plan.graph.arrows.has(arrow)
        and dag.leads_to(plan.graph.arrows, plan.cause, arrow.from)
        and dag.leads_to(plan.graph.arrows, arrow.to, plan.outcome))
  }

  causes = plan.graph.ancestors([plan.outcome])
  between = causes.filter(id => plan.is_consequence(id))
  prove every id: Id { between.has(id) == is_between(plan, id) }
  prove every arrow in plan.graph.arrows { stays_between(plan, arrow) } by {
    arrow_stays_between(plan, arrow)
  }

  plan.graph.arrows.filter(arrow => between.has(arrow.from) and between.has(arrow.to))
}

// The shortest chain of arrows from one variable to another, with both ends.
pub fn chain(graph: Dag, from: Id, to: Id) -> List<Id>? {
  var chains = Map<Id, List<Id>>(), done: Size = 0
  chains[to] = [to]
  while done < chains.size {
    child = copy chains.key_at(done)
    for parent in graph.parents(child) {
      if not chains.has(parent) { chains[parent] = [parent] + chains[child] }
    }

    done += 1
  }

  chains.swap_remove(from)
}
