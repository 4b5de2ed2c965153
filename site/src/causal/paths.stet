// Lists the paths between the cause and the outcome, with what happens at each variable on them.
// These are for explaining. The advice in study.stet doesn't depend on them.
import ./blocking
import ./dag { Arrow, Dag, Id }
import ./study { Study }

// A crowded diagram has too many paths to follow, so a search stops after this many steps.
const usual_max_steps = 3000

// What a variable does to a path that goes through it.
pub type Gate =
  | passes
  | adjusted
  | shared_effect
  | opened(by: Id)  // A shared effect that's adjusted for, or that leads to something that is.

pub fn Gate.is_open(self) -> Bool { self is :passes | :opened(_) }

// A variable on a path, with the arrow that joins it to the one before.
pub data Step { arrow: Arrow, id: Id, gate: Gate = :passes }

pub fn Step.is_forward(self) -> Bool { @arrow.to == @id }

pub data Trail { ids: List<Id>, steps: List<Step> }

pub fn Trail.arrows(self) -> List<Arrow> { @steps.map(step => step.arrow) }

pub fn Trail.is_causal(self) -> Bool { @steps.all(step => step.is_forward()) }

pub fn Trail.is_open(self) -> Bool { @steps.all(step => step.gate.is_open()) }

pub fn Trail.was_opened(self) -> Bool { @is_open() and @steps.any(step => step.gate is :opened(_)) }

pub fn Trail.along(graph: Dag, adjusted: [Id], ids: [Id]) -> Trail {
  var steps = List<Step>()
  for i in 1..ids.size {
    (before, id) = (ids[i - 1], ids[i])
    arrow = if graph.has_arrow(before, id) {
      Arrow { from: before, to: id }
    } else {
      Arrow { from: id, to: before }
    }

    gate = ids.get(i + 1).map(after => gate_at(graph, adjusted, before, id, after)) else :passes
    steps.push(Step { arrow, id, gate })
  }

  Trail { ids, steps }
}

fn gate_at(graph: Dag, adjusted: [Id], before: Id, middle: Id, after: Id) -> Gate {
  claim result.is_open() == blocking.lets_through(graph, adjusted, before, middle, after)

  if not blocking.is_shared_effect(graph, before, middle, after) {
    return if adjusted.has(middle) { :adjusted } else { :passes }
  }

  if adjusted.has(middle) { return :opened(middle) }
  opener = adjusted.first_where(id => graph.ancestors([id]).has(middle)) else return :shared_effect
  :opened(opener)
}

// Each list has the shortest paths first. `open` and `blocked` are the misleading ones.
pub data Survey {
  open: List<Trail> = [],
  blocked: List<Trail> = [],
  causal: List<Trail> = [],
  is_complete: Bool = true,
}

pub fn survey(plan: Study, adjusted: [Id], max_steps: Size = usual_max_steps) -> Survey {
  var found = Set<List<Id>>()
  is_complete = follow(plan, max_steps, edit found, (_, _, _) => true)
  if not is_complete { add_open_paths(plan, adjusted, max_steps, edit found) }
  trails =
    found.map(ids => Trail.along(plan.graph, adjusted, ids)).sorted_by(trail => trail.ids.size)
  Survey {
    open: trails.filter(trail => not trail.is_causal() and trail.is_open()),
    blocked: trails.filter(trail => not trail.is_causal() and not trail.is_open()),
    causal: trails.filter(trail => trail.is_causal()),
    is_complete,
  }
}

// The open paths matter most, so blocked ones mustn't crowd them out of a survey that's cut short.
fn add_open_paths(plan: Study, adjusted: [Id], max_steps: Size, edit found: Set<List<Id>>) {
  opened = plan.graph.ancestors(adjusted)
  _ = follow(plan, max_steps, edit found, (before, middle, after) => {
    if blocking.is_shared_effect(plan.graph, before, middle, after) {
      opened.has(middle)
    } else {
      not adjusted.has(middle)
    }
  })

  if plan.open_back_door(adjusted) is some(ids) { found.add(ids) }
}

// Adds paths to `found`, shortest first. Returns false if it ran out of steps.
fn follow(
  plan: Study,
  max_steps: Size,
  edit found: Set<List<Id>>,
  may_pass: fn(Id, Id, Id) -> Bool,
) -> Bool {
  var begun = Deque<List<Id>>()
  begun.push_back([plan.cause])
  for _ in 0..max_steps {
    ids = begun.pop_front() else break
    last = ids[ids.size - 1]
    for next in plan.graph.neighbors(last) {
      if ids.has(next) or (ids.size > 1 and not may_pass(ids[ids.size - 2], last, next)) {
        continue
      }

      if next == plan.outcome { found.put(ids + [next]) } else { begun.push_back(ids + [next]) }
    }
  }

  begun.is_empty()
}

// The arrows on every causal path, however many such paths there are.
pub fn causal_arrows(plan: Study) -> Set<Arrow> {
  causes = plan.graph.ancestors([plan.outcome])
  between = causes.filter(id => plan.is_consequence(id))
  plan.graph.arrows.filter(arrow => between.has(arrow.from) and between.has(arrow.to))
}

// The shortest chain of arrows from one variable to another, with both ends.
pub fn chain(graph: Dag, from: Id, to: Id) -> List<Id>? {
  var chains = Map<Id, List<Id>>(), done: Size = 0
  chains[to] = [to]
  while done < chains.size {
    child = copy chains.key_at(done)
    for parent in graph.parents(child) {
      if not chains.has(parent) { chains[parent] = [parent] + chains[child] }
    }

    done += 1
  }

  chains.swap_remove(from)
}
