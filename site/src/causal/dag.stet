// Arrows between variables, which never form a circle.
part proofs/dag
part proofs/merging

pub type Id = u32
pub data Arrow { from: Id, to: Id }

pub fn Arrow.reversed(self) -> Arrow { Arrow { from: @to, to: @from } }

pub fn Arrow.touches(self, id: Id) -> Bool { @from == id or @to == id }

// The same arrow, with any end that was at `gone` moved to `kept`.
pub fn Arrow.redirected(self, gone: Id, kept: Id) -> Arrow {
  Arrow { from: if @from == gone { kept } else { @from }, to: if @to == gone { kept } else { @to } }
}

// The arrow that was refused would have closed a circle.
pub data Circular { arrow: Arrow }

// A count with no upper limit, so that no chain of arrows is too long for the claims.
pub spec data Steps { count: Int }

pub spec fn leads_within(arrows: Set<Arrow>, from: Id, to: Id, steps: Int) -> Bool {
  if from == to { return true }
  if steps <= 0 { return false }
  any arrow in arrows {
    arrow.from == from and leads_within(arrows, arrow.to, to, steps - 1)
  }
}

// Whether following some arrows, or none at all, gets from one variable to the other.
pub spec fn leads_to(arrows: Set<Arrow>, from: Id, to: Id) -> Bool {
  opaque

  any steps: Steps { leads_within(arrows, from, to, steps.count) }
}

// Whether a chain that begins with another arrow also gets from this one's tail to its head.
pub spec fn has_detour(arrows: Set<Arrow>, arrow: Arrow) -> Bool {
  any first in arrows {
    first != arrow and first.from == arrow.from and leads_to(arrows, first.to, arrow.to)
  }
}

pub type Dag { pub readonly arrows: Set<Arrow> }
  // There's no way back from the head of an arrow to its tail.
  claim every arrow in @arrows { not leads_to(@arrows, arrow.to, arrow.from) }

pub fn Dag.new() -> Dag { Dag { arrows: Set() } }

pub fn Dag.has_arrow(self, from: Id, to: Id) -> Bool { @arrows.has(Arrow { from, to }) }

pub fn Dag.are_joined(self, a: Id, b: Id) -> Bool { @has_arrow(a, b) or @has_arrow(b, a) }

pub fn Dag.add(edit self, arrow: Arrow) {
  claim fails == leads_to(old @arrows, arrow.to, arrow.from)
  claim if fails { identical(self, old self) }
  claim if succeeds {
    every other: Arrow {
      @arrows.has(other) == (other == arrow or (old @arrows).has(other))
    }
  }

  if @ancestors([arrow.from]).has(arrow.to) { fail Circular { arrow } }
  spec before = @arrows
  @arrows.add(arrow)
  proof adding_makes_no_circle(before, @arrows, arrow)
}

pub fn Dag.remove(edit self, arrow: Arrow) {
  claim every other: Arrow {
    @arrows.has(other) == (other != arrow and (old @arrows).has(other))
  }

  spec before = @arrows
  @arrows.retain(other => other != arrow)
  proof removing_makes_no_circle(before, @arrows)
}

// Removes all the arrows into and out of a variable.
pub fn Dag.detach(edit self, id: Id) {
  claim every arrow: Arrow {
    @arrows.has(arrow) == (not arrow.touches(id) and (old @arrows).has(arrow))
  }

  spec before = @arrows
  @arrows.retain(arrow => not arrow.touches(id))
  proof removing_makes_no_circle(before, @arrows)
}

pub fn Dag.parents(self, id: Id) -> List<Id> {
  claim every other: Id { result.has(other) == @has_arrow(other, id) }

  var found = List<Id>()
  for arrow in @arrows {
    invariant every seen in @arrows { _rest.has(seen) or seen.to != id or found.has(seen.from) }

    if arrow.to == id { found.push(arrow.from) }
  }

  found
}

pub fn Dag.neighbors(self, id: Id) -> List<Id> {
  claim every other: Id { result.has(other) == @are_joined(id, other) }

  var found = List<Id>()
  for arrow in @arrows {
    invariant every other in found { @are_joined(id, other) }
    invariant every seen in @arrows { _rest.has(seen) or seen.to != id or found.has(seen.from) }
    invariant every seen in @arrows { _rest.has(seen) or seen.from != id or found.has(seen.to) }

    if arrow.to == id { found.push(arrow.from) }
    if arrow.from == id { found.push(arrow.to) }
  }

  found
}

pub spec fn Dag.leads_to_any(self, from: Id, targets: [Id]) -> Bool {
  any target in targets { leads_to(@arrows, from, target) }
}

// The targets, and every variable that leads to one of them.
pub fn Dag.ancestors(self, targets: [Id]) -> Set<Id> {
  claim every id: Id { result.has(id) == @leads_to_any(id, targets) }

  var found = Set.of(targets), done: Size = 0
  prove every id in targets { leads_to(@arrows, id, id) } by { leads_to_itself(@arrows, id) }
  while done < found.size {
    invariant every id in targets { found.has(id) }
    invariant every id in found { @leads_to_any(id, targets) }
    invariant every i in 0..done {
      every parent: Id {
        if @has_arrow(parent, found.key_at(i)) { found.has(parent) }
      }
    }

    child = copy found.key_at(done)
    proof parents_lead_on(self, child, targets)
    found.extend(@parents(child))
    done += 1
  }

  proof has_all_ancestors(@arrows, found)
  found
}

// The variable that a detour goes to first. The arrow itself needn't be there.
pub fn Dag.detour_start(self, arrow: Arrow) -> Id? {
  claim (result is not none) == has_detour(@arrows, arrow)

  upstream = @ancestors([arrow.to])
  @arrows.keys()
    .first_where(
      first => first != arrow and first.from == arrow.from and upstream.has(first.to)
    )?.to
}
