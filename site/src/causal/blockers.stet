// Finds sets of variables that block all the paths between two ends, with no member to spare.
// Everyone in the sample is alike in the `selected` variables, so those count along with any set.
import ./blocking { Ends, blocks_all, is_shared_effect, open_path }
import ./dag { Dag, Id }

part proofs/listing

pub spec fn is_part_of(some_ids: [Id], ids: [Id]) -> Bool {
  every id in some_ids { ids.has(id) }
}

pub spec fn has_no_repeats(ids: [Id]) -> Bool { ids.all_distinct(id => id) }

pub spec fn is_blocker(graph: Dag, ends: Ends, selected: [Id], allowed: [Id], set: [Id]) -> Bool {
  is_part_of(set, allowed) and blocks_all(graph, ends, set + selected)
}

pub spec fn is_minimal_blocker(
  graph: Dag,
  ends: Ends,
  selected: [Id],
  allowed: [Id],
  set: [Id],
) -> Bool {
  blocks_all(graph, ends, set + selected) and every member in set {
    allowed.has(member) and not blocks_all(graph, ends, set.filter(id => id != member) + selected)
  }
}

pub spec fn has_no_blocker(graph: Dag, ends: Ends, selected: [Id], allowed: [Id]) -> Bool {
  every set: List<Id> {
    if every id in set { allowed.has(id) } { not blocks_all(graph, ends, set + selected) }
  }
}

// A path between the ends, on which only shared effects are selected or may be adjusted for.
pub spec fn is_out_of_reach(
  graph: Dag,
  ends: Ends,
  selected: [Id],
  allowed: [Id],
  ids: [Id],
) -> Bool {
  blocking.is_path(graph, ends.from, ends.to, ids)
    and ends.may_begin_with(graph, ids[1])
    and every i in 1..ids.size - 1 {
      is_shared_effect(graph, ids[i - 1], ids[i], ids[i + 1])
        or not (allowed.has(ids[i]) or selected.has(ids[i]))
    }
}

pub type Found = blocker(set: List<Id>) | unblockable(path: List<Id>)

// Finds one such set among the allowed variables, or else a path that shows there's none.
pub fn find_one(graph: Dag, ends: Ends, selected: [Id], allowed: [Id]) -> Found {
  claim match result {
    :blocker(set) => is_minimal_blocker(graph, ends, selected, allowed, set) and has_no_repeats(set)
    :unblockable(path) => has_no_blocker(graph, ends, selected, allowed)
      and is_out_of_reach(graph, ends, selected, allowed, path)
  }

  var chosen = List<Id>()
  loop {
    // Only causes of the ends or of a selected variable are ever chosen, which is why no choice has
    // to be taken back.
    invariant every id in chosen {
      allowed.has(id) and blocking.is_upstream(graph, ends, selected, id)
    }

    invariant has_no_repeats(chosen)

    path = open_path(graph, ends, chosen[..] + selected)
      else return :blocker(trim(graph, ends, selected, allowed, chosen))
    proof blocking.walk_is_upstream(graph, ends, selected, chosen + selected, path, path.size)
    next = places_to_block(graph, path, allowed).first() else {
      // No other choice would have done better, as proofs/unblockable.stet shows.
      prove blocking.is_beyond(graph, ends, selected, allowed + selected, path)
      prove every set: List<Id> {
        if every id in set { allowed.has(id) } { not blocks_all(graph, ends, set + selected) }
      } by {
        blocking.nothing_blocks(graph, ends, selected, allowed + selected, set + selected, path)
      }

      return :unblockable(path)
    }

    chosen.push(next)
  }
}

// A crowded diagram can have thousands of minimal sets, so a listing may stop short.
pub data Listing { sets: List<List<Id>>, is_complete: Bool }

// A smaller set never comes after a larger one, and no set is there twice or is part of a later
// one.
pub spec fn are_in_order(sets: [List<Id>]) -> Bool {
  every later in 0..sets.size {
    has_no_repeats(sets[later]) and every earlier in 0..later {
      sets[earlier].size <= sets[later].size and not is_part_of(sets[earlier], sets[later])
    }
  }
}

// The set is one that's listed, or is one of those with more members added.
pub spec fn has_part_of(sets: [List<Id>], set: [Id]) -> Bool {
  any listed in sets { is_part_of(listed, set) }
}

// Lists minimal sets, smallest first. A set that leaves a path open can only be mended by adding a
// variable from that path, so those are the only larger sets worth trying.
pub fn list_smallest(
  graph: Dag,
  ends: Ends,
  selected: [Id],
  allowed: [Id],
  max_tries: Size,
) -> Listing {
  claim every set in result.sets { is_minimal_blocker(graph, ends, selected, allowed, set) }
  claim are_in_order(result.sets)

  // A set is only left out if the listing says so, and then it's no smaller than any that's listed.
  claim every set: List<Id> {
    if is_blocker(graph, ends, selected, allowed, set) and not has_part_of(result.sets, set) {
      not result.is_complete and every listed in result.sets { listed.size <= set.size }
    }
  }

  var sets = List<List<Id>>(), candidates = Candidates(), tried: Size = 0
  spec var level = 0
  candidates.put([])
  while tried < min(candidates.size, max_tries) {
    invariant are_in_order(sets) and every set in sets { set.size <= level }

    // Every set that blocks all the paths has a part that's listed, or that's waiting to be tried.
    invariant misses_nothing(graph, ends, selected, allowed, sets, candidates.keys(), tried)

    // The candidates are tried in order of size, and `level` is the size that's been reached.
    invariant is_queue(candidates.keys(), tried, level, allowed)

    candidate = copy candidates.key_at(tried)
    spec queue = candidates.keys()
    spec found = sets
    proof next_is_smallest(queue, tried, level, allowed)
    spec level = candidate.size
    tried += 1
    if sets.any(set => set.all(id => candidate.has(id))) {
      proof covered_misses_nothing(graph, ends, selected, allowed, found, sets, queue, tried)
    } else if open_path(graph, ends, candidate + selected) is some(path) {
      places = places_to_block(graph, path, allowed)
      proof places_mend(graph, ends, selected, allowed, candidate, path, places)
      add_larger(edit candidates, candidate, places)
      proof larger_keep_the_queue(queue, candidates.keys(), tried, allowed, places)
      proof larger_miss_nothing(
        graph,
        ends,
        selected,
        allowed,
        sets,
        queue,
        candidates.keys(),
        tried,
        places,
      )
    } else {
      proof unlisted_is_no_smaller(graph, ends, selected, allowed, sets, queue, tried - 1, level)
      sets.push(trim(graph, ends, selected, allowed, candidate))
      proof covered_misses_nothing(graph, ends, selected, allowed, found, sets, queue, tried)
    }
  }

  // Any set that's been missed has a part that's still waiting to be tried.
  proof unlisted_is_no_smaller(
    graph,
    ends,
    selected,
    allowed,
    sets,
    candidates.keys(),
    tried,
    level,
  )
  Listing { sets, is_complete: tried == candidates.size }
}

// The sets to try, in the order that they're tried. Each is sorted, so that none is tried twice.
type Candidates = Set<List<Id>>

fn add_larger(edit candidates: Candidates, candidate: [Id], places: [Id]) {
  proved require has_no_repeats(candidate) and every id in places { not candidate.has(id) }
  claim adds_larger((old candidates).keys(), candidates.keys(), candidate, places)

  for at, id in places {
    invariant adds_larger((old candidates).keys(), candidates.keys(), candidate, places[..at])

    larger = (candidate + [id]).sorted()
    prove is_one_larger(larger, candidate, id)
    candidates.put(larger)
  }
}

// The allowed variables that would each block this path.
fn places_to_block(graph: Dag, path: [Id], allowed: [Id]) -> List<Id> {
  claim are_places(graph, path, allowed, result, path.size - 1)

  var found = List<Id>()
  for at in 1..path.size - 1 {
    if can_block(graph, path, at, allowed) { found.push(path[at]) }
  }

  found
}

fn can_block(graph: Dag, path: [Id], at: Int, allowed: [Id]) -> Bool {
  require 1 <= at < path.size - 1

  allowed.has(path[at]) and not is_shared_effect(graph, path[at - 1], path[at], path[at + 1])
}

// Drops members until all the rest are needed. Dropping one can make an earlier one needless, so
// each drop starts the search again.
fn trim(graph: Dag, ends: Ends, selected: [Id], allowed: [Id], set: [Id]) -> List<Id> {
  proved require blocks_all(graph, ends, set + selected) and every id in set { allowed.has(id) }
  claim is_minimal_blocker(graph, ends, selected, allowed, result)
  claim is_part_of(result, set) and result.size <= set.size
  claim if has_no_repeats(set) { has_no_repeats(result) }

  for member in set {
    others = set.filter(id => id != member)
    if open_path(graph, ends, others + selected) is none {
      return trim(graph, ends, selected, allowed, others)
    }
  }

  set.list()
}
