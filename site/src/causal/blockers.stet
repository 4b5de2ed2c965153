// Finds sets of variables that block all the paths between two ends, with no member to spare.
import ./blocking { Ends, blocks_all, is_shared_effect, open_path }
import ./dag { Dag, Id }

pub spec fn is_minimal_blocker(graph: Dag, ends: Ends, allowed: [Id], set: [Id]) -> Bool {
  blocks_all(graph, ends, set) and every member in set {
    allowed.has(member) and not blocks_all(graph, ends, set.filter(id => id != member))
  }
}

pub spec fn has_no_blocker(graph: Dag, ends: Ends, allowed: [Id]) -> Bool {
  every set: List<Id> {
    if every id in set { allowed.has(id) } { not blocks_all(graph, ends, set) }
  }
}

// A path between the ends, on which only shared effects may be adjusted for.
pub spec fn is_out_of_reach(graph: Dag, ends: Ends, allowed: [Id], ids: [Id]) -> Bool {
  blocking.is_path(graph, ends.from, ends.to, ids)
    and ends.may_begin_with(graph, ids[1])
    and every i in 1..ids.size - 1 {
      is_shared_effect(graph, ids[i - 1], ids[i], ids[i + 1]) or not allowed.has(ids[i])
    }
}

pub type Found = blocker(set: List<Id>) | unblockable(path: List<Id>)

// Finds one such set among the allowed variables, or else a path that shows there's none.
pub fn find_one(graph: Dag, ends: Ends, allowed: [Id]) -> Found {
  claim match result {
    :blocker(set) => is_minimal_blocker(graph, ends, allowed, set)
    :unblockable(path) =>
      has_no_blocker(graph, ends, allowed) and is_out_of_reach(graph, ends, allowed, path)
  }

  var chosen = List<Id>()
  loop {
    // Only causes of the ends are ever chosen, which is why no choice has to be taken back.
    invariant every id in chosen {
      allowed.has(id) and blocking.leads_to_an_end(graph, ends, id)
    }

    path = open_path(graph, ends, chosen) else return :blocker(trim(graph, ends, allowed, chosen))
    proof blocking.walk_leads_to_an_end(graph, ends, chosen, path, path.size)
    next = places_to_block(graph, path, allowed).first() else {
      // No other choice would have done better, as proofs/unblockable.stet shows.
      prove blocking.is_beyond(graph, ends, allowed, path)
      prove every set: List<Id> {
        if every id in set { allowed.has(id) } { not blocks_all(graph, ends, set) }
      } by {
        blocking.nothing_blocks(graph, ends, allowed, set, path)
      }

      return :unblockable(path)
    }

    chosen.push(next)
  }
}

// A crowded diagram can have thousands of minimal sets, so a listing may stop short.
pub data Listing { sets: List<List<Id>>, is_complete: Bool }

// Lists minimal sets, smallest first. A set that leaves a path open can only be mended by adding a
// variable from that path, so those are the only larger sets worth trying.
pub fn list_smallest(graph: Dag, ends: Ends, allowed: [Id], max_tries: Size) -> Listing {
  claim every set in result.sets { is_minimal_blocker(graph, ends, allowed, set) }

  var sets = List<List<Id>>(), candidates = Set<List<Id>>(), tried: Size = 0
  candidates.put([])
  while tried < min(candidates.size, max_tries) {
    chosen = candidates.key_at(tried)
    candidate = allowed.filter(id => chosen.has(id))
    tried += 1
    if sets.any(set => set.all(id => candidate.has(id))) { continue }
    if open_path(graph, ends, candidate) is some(path) {
      for id in places_to_block(graph, path, allowed) {
        candidates.put((candidate + [id]).sorted())
      }
    } else {
      sets.push(trim(graph, ends, allowed, candidate))
    }
  }

  Listing { sets, is_complete: tried == candidates.size }
}

// The allowed variables that would each block this path.
fn places_to_block(graph: Dag, path: [Id], allowed: [Id]) -> List<Id> {
  claim every id in result { allowed.has(id) and path.has(id) }
  claim if result.is_empty() {
    every i in 1..path.size - 1 { not can_block(graph, path, i, allowed) }
  }

  var found = List<Id>()
  for at in 1..path.size - 1 {
    if can_block(graph, path, at, allowed) { found.push(path[at]) }
  }

  found
}

fn can_block(graph: Dag, path: [Id], at: Int, allowed: [Id]) -> Bool {
  require 1 <= at < path.size - 1

  allowed.has(path[at]) and not is_shared_effect(graph, path[at - 1], path[at], path[at + 1])
}

// Drops members until all the rest are needed. Dropping one can make an earlier one needless, so
// each drop starts the search again.
fn trim(graph: Dag, ends: Ends, allowed: [Id], set: [Id]) -> List<Id> {
  proved require blocks_all(graph, ends, set) and every id in set { allowed.has(id) }
  claim is_minimal_blocker(graph, ends, allowed, result)

  for member in set {
    others = set.filter(id => id != member)
    if open_path(graph, ends, others) is none { return trim(graph, ends, allowed, others) }
  }

  set.list()
}
