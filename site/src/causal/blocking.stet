// What it means for a path to be open or blocked, and a search for one that's open.
//
// The spec functions are the textbook definition of d-separation, which speaks of every path. There
// can be billions of those, so the search visits each variable at most twice instead, and is proved
// to give the same answer.
import ./dag { Arrow, Dag, Id }

part proofs/blocking
part proofs/no_loops
part proofs/unblockable

// The paths between two variables. A back-door path is one that begins with an arrow into `from`.
// A path that goes first to one of the `side_doors` is counted along with those.
pub data Ends { from: Id, to: Id, only_back_door: Bool = false, side_doors: List<Id> = [] }
  where from != to

// A list with no limit on its length, so that the claims leave out no path.
pub spec data Route { ids: List<Id> }

// Each variable is joined to the next by an arrow, which may point either way.
pub spec fn is_walk(graph: Dag, ids: [Id]) -> Bool {
  ids.size >= 2 and every i in 1..ids.size { graph.are_joined(ids[i - 1], ids[i]) }
}

// A path is a walk that comes to no variable twice.
pub spec fn is_path(graph: Dag, from: Id, to: Id, ids: [Id]) -> Bool {
  is_walk(graph, ids)
    and ids[0] == from
    and ids[ids.size - 1] == to
    and every later in 0..ids.size {
      every earlier in 0..later { ids[earlier] != ids[later] }
    }
}

// Both arrows point at the middle variable, which statisticians call a collider.
pub fn is_shared_effect(graph: Dag, before: Id, middle: Id, after: Id) -> Bool {
  graph.has_arrow(before, middle) and graph.has_arrow(after, middle)
}

// Adjusting for a variable blocks a path that goes through it. A shared effect works the other way
// round: it blocks the path until it, or something that it leads to, is adjusted for.
pub spec fn lets_through(graph: Dag, adjusted: [Id], before: Id, middle: Id, after: Id) -> Bool {
  if is_shared_effect(graph, before, middle, after) {
    graph.leads_to_any(middle, adjusted)
  } else {
    not adjusted.has(middle)
  }
}

pub spec fn is_open(graph: Dag, adjusted: [Id], ids: [Id]) -> Bool {
  every i in 1..ids.size - 1 {
    lets_through(graph, adjusted, ids[i - 1], ids[i], ids[i + 1])
  }
}

pub fn Ends.may_begin_with(self, graph: Dag, first: Id) -> Bool {
  first != @from
    and (not @only_back_door or graph.has_arrow(first, @from) or @side_doors.has(first))
}

pub spec fn blocks_all(graph: Dag, ends: Ends, adjusted: [Id]) -> Bool {
  opaque

  every path: Route {
    if is_path(graph, ends.from, ends.to, path.ids) and ends.may_begin_with(graph, path.ids[1]) {
      not is_open(graph, adjusted, path.ids)
    }
  }
}

// Where a walk has got to, and whether its last arrow points there. Nothing else about the walk
// affects where it can go next.
pub data Arrival { id: Id, is_at_head: Bool }

fn arrival(graph: Dag, from: Id, to: Id) -> Arrival {
  Arrival { id: to, is_at_head: graph.has_arrow(from, to) }
}

// An open walk that sets out from `ends.from`, never goes back to it, and gets as far as `last`.
pub spec fn is_open_walk(graph: Dag, ends: Ends, adjusted: [Id], ids: [Id], last: Id) -> Bool {
  is_walk(graph, ids)
    and is_open(graph, adjusted, ids)
    and ids[0] == ends.from
    and ends.may_begin_with(graph, ids[1])
    and ids[ids.size - 1] == last
    and every i in 1..ids.size { ids[i] != ends.from }
}

// Finds one of the shortest open paths between the ends, or none if they're all blocked.
pub fn open_path(graph: Dag, ends: Ends, adjusted: [Id]) -> List<Id>? {
  claim (result is none) == blocks_all(graph, ends, adjusted)
  claim if result is some(ids) {
    is_path(graph, ends.from, ends.to, ids) and is_open_walk(graph, ends, adjusted, ids, ends.to)
  }

  opened = graph.ancestors(adjusted)
  var walks = first_steps(graph, ends), done: Size = 0
  while done < walks.size {
    invariant every i in 0..done { walks.key_at(i).id != ends.to }
    invariant has_first_steps(graph, ends, walks)
    invariant every end, ids in walks { arrives(graph, ends, adjusted, ids, end) }

    // Only a walk's last variable can be a repeat, as proofs/no_loops.stet shows.
    invariant every _, ids in walks { is_direct(graph, ends, adjusted, walks, ids) }
    invariant every i in 0..done {
      has_next_steps(graph, ends, adjusted, walks, walks.key_at(i))
    }

    here = copy walks.key_at(done)
    if here.id == ends.to {
      proof direct_walk_is_a_path(graph, ends, adjusted, walks, walks[here])
      return walks[here]
    }

    spec before = walks
    take_next_steps(graph, ends, adjusted, opened, here, edit walks)
    proof walks_stay_direct(graph, ends, adjusted, before, walks, here)
    done += 1
  }

  proof dead_ends_block_all(graph, ends, adjusted, walks)
  none
}

// The first walk that was found to each arrival, in the order they were found.
type Walks = Map<Arrival, List<Id>>

fn first_steps(graph: Dag, ends: Ends) -> Walks {
  claim has_first_steps(graph, ends, result)
  claim every end, ids in result { is_first_step(graph, ends, ids, end) }

  var walks = Walks()
  for next in graph.neighbors(ends.from) {
    if not ends.may_begin_with(graph, next) { continue }
    walks[arrival(graph, ends.from, next)] = [ends.from, next]
  }

  walks
}

// `opened` has the variables that let a path through when they're its shared effect.
fn take_next_steps(
  graph: Dag,
  ends: Ends,
  adjusted: [Id],
  opened: Set<Id>,
  here: Arrival,
  edit walks: Walks,
) {
  proved require every id: Id { opened.has(id) == graph.leads_to_any(id, adjusted) }
  proved require walks.has(here)
  proved require every end, ids in walks { arrives(graph, ends, adjusted, ids, end) }
  claim every end, ids in walks { arrives(graph, ends, adjusted, ids, end) }
  claim has_next_steps(graph, ends, adjusted, walks, here)
  claim has_only_grown(old walks, walks)
  claim has_only_gone_on(graph, ends, adjusted, old walks, walks, here)

  walk = copy walks[here]
  neighbors = graph.neighbors(here.id)
  for at, next in neighbors {
    invariant every end, ids in walks { arrives(graph, ends, adjusted, ids, end) }
    invariant has_only_grown(old walks, walks)
    invariant has_only_gone_on(graph, ends, adjusted, old walks, walks, here)
    invariant every i in 0..at {
      if may_go_on(graph, ends, adjusted, here, neighbors[i]) {
        walks.has(arrival(graph, here.id, neighbors[i]))
      }
    }

    is_shared = here.is_at_head and graph.has_arrow(next, here.id)
    gets_through = if is_shared { opened.has(here.id) } else { not adjusted.has(here.id) }
    there = arrival(graph, here.id, next)
    if gets_through and next != ends.from and not walks.has(there) {
      proof walk_goes_on(graph, ends, adjusted, walk, here, next)
      walks[there] = walk + [next]
    }
  }
}
