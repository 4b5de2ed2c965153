// Why the listing misses no set. Any set that blocks all the paths has a part that's either listed
// or waiting to be tried, and the waiting ones are tried smallest first.
part of blockers

spec fn misses_nothing(
  graph: Dag,
  ends: Ends,
  selected: [Id],
  allowed: [Id],
  sets: [List<Id>],
  queue: [List<Id>],
  tried: Int,
) -> Bool {
  opaque

  every set: List<Id> {
    if is_blocker(graph, ends, selected, allowed, set) {
      has_part_of(sets, set) or awaits(queue, tried, set)
    }
  }
}

spec fn awaits(queue: [List<Id>], tried: Int, set: [Id]) -> Bool {
  opaque

  any i in 0..queue.size { i >= tried and is_part_of(queue[i], set) }
}

// The candidates are in order of size, and those that wait have `level` members, or one more.
spec fn is_queue(queue: [List<Id>], tried: Int, level: Int, allowed: [Id]) -> Bool {
  0 <= tried <= queue.size and every i in 0..queue.size {
    has_no_repeats(queue[i])
      and is_part_of(queue[i], allowed)
      and (if i < tried { queue[i].size <= level } else { level <= queue[i].size <= level + 1 })
      and every earlier in 0..i { queue[earlier].size <= queue[i].size }
  }
}

// The variables before `end` on the path that would each block it.
spec fn are_places(graph: Dag, path: [Id], allowed: [Id], places: [Id], end: Int) -> Bool {
  (every i in 1..path.size - 1 {
    if i < end and can_block(graph, path, i, allowed) { places.has(path[i]) }
  })
    and every id in places {
      any i in 1..path.size - 1 { path[i] == id and can_block(graph, path, i, allowed) }
    }
}

spec fn is_one_larger(larger: [Id], set: [Id], added: Id) -> Bool {
  opaque

  larger.size == set.size + 1
    and has_no_repeats(larger)
    and every id in larger { id == added or set.has(id) }
}

spec fn adds_larger(before: [List<Id>], after: [List<Id>], set: [Id], places: [Id]) -> Bool {
  before.size <= after.size
    and (every i in 0..before.size { after[i] == before[i] })
    and (every i in before.size..after.size {
      any id in places { is_one_larger(after[i], set, id) }
    })
    and every id in places {
      any i in 0..after.size { is_one_larger(after[i], set, id) }
    }
}

// Any larger set that blocks all the paths has one of these places.
spec fn must_use(
  graph: Dag,
  ends: Ends,
  selected: [Id],
  allowed: [Id],
  candidate: [Id],
  places: [Id],
) -> Bool {
  opaque

  every set: List<Id> {
    if is_blocker(graph, ends, selected, allowed, set) and is_part_of(candidate, set) {
      any id in places { set.has(id) }
    }
  }
}

proof fn next_is_smallest(queue: [List<Id>], tried: Int, level: Int, allowed: [Id]) {
  require is_queue(queue, tried, level, allowed) and tried < queue.size
  claim level <= queue[tried].size
  claim is_queue(queue, tried, queue[tried].size, allowed)
  claim is_queue(queue, tried + 1, queue[tried].size, allowed)
}

proof fn places_mend(
  graph: Dag,
  ends: Ends,
  selected: [Id],
  allowed: [Id],
  candidate: [Id],
  path: [Id],
  places: [Id],
) {
  require blocking.is_open_walk(graph, ends, candidate + selected, path, ends.to)
  require are_places(graph, path, allowed, places, path.size - 1)
  claim every id in places { allowed.has(id) and not candidate.has(id) }
  claim must_use(graph, ends, selected, allowed, candidate, places)

  prove every set: List<Id> {
    if is_blocker(graph, ends, selected, allowed, set) and is_part_of(candidate, set) {
      any id in places { set.has(id) }
    }
  } by {
    // Adjusting for more never closes a shared effect, so only one of the places could close the
    // path.
    if every id in places { not set.has(id) } {
      blocking.open_walk_gives_open_path(graph, ends, set + selected, path)
    }
  }
}

proof fn larger_keep_the_queue(
  before: [List<Id>],
  after: [List<Id>],
  tried: Int,
  allowed: [Id],
  places: [Id],
) {
  require 1 <= tried <= before.size and is_queue(before, tried, before[tried - 1].size, allowed)
  require adds_larger(before, after, before[tried - 1], places) and is_part_of(places, allowed)
  claim is_queue(after, tried, before[tried - 1].size, allowed)
}

proof fn larger_miss_nothing(
  graph: Dag,
  ends: Ends,
  selected: [Id],
  allowed: [Id],
  sets: [List<Id>],
  before: [List<Id>],
  after: [List<Id>],
  tried: Int,
  places: [Id],
) {
  require 1 <= tried <= before.size and is_queue(before, tried, before[tried - 1].size, allowed)
  require misses_nothing(graph, ends, selected, allowed, sets, before, tried - 1)
  require adds_larger(before, after, before[tried - 1], places)
  require must_use(graph, ends, selected, allowed, before[tried - 1], places)
  claim misses_nothing(graph, ends, selected, allowed, sets, after, tried)
}

proof fn covered_misses_nothing(
  graph: Dag,
  ends: Ends,
  selected: [Id],
  allowed: [Id],
  before: [List<Id>],
  after: [List<Id>],
  queue: [List<Id>],
  tried: Int,
) {
  require 1 <= tried <= queue.size
    and misses_nothing(graph, ends, selected, allowed, before, queue, tried - 1)
  require has_part_of(after, queue[tried - 1]) and every set in before { after.has(set) }
  claim misses_nothing(graph, ends, selected, allowed, after, queue, tried)
}

proof fn unlisted_is_no_smaller(
  graph: Dag,
  ends: Ends,
  selected: [Id],
  allowed: [Id],
  sets: [List<Id>],
  queue: [List<Id>],
  tried: Int,
  level: Int,
) {
  require is_queue(queue, tried, level, allowed)
  require misses_nothing(graph, ends, selected, allowed, sets, queue, tried)
  claim every set: List<Id> {
    if is_blocker(graph, ends, selected, allowed, set) and not has_part_of(sets, set) {
      tried < queue.size and level <= set.size
    }
  }

  prove every set: List<Id> {
    if awaits(queue, tried, set) { tried < queue.size and level <= set.size }
  } by {
    waiting_is_no_larger(queue, tried, level, allowed, set)
  }
}

proof fn waiting_is_no_larger(queue: [List<Id>], tried: Int, level: Int, allowed: [Id], set: [Id]) {
  require is_queue(queue, tried, level, allowed) and awaits(queue, tried, set)
  claim tried < queue.size and level <= set.size

  prove every i in tried..queue.size {
    if is_part_of(queue[i], set) { level <= set.size }
  } by {
    pigeonhole(queue[i], id => id, set)
  }
}
