// The brief's rules: what a suggested set has to be, and the code that suggests them.
import ./blockers { Listing }
import ./blocking { Ends, Route, open_path }
import ./dag { Dag, Id }

part proofs/study

// This many tries list every set in a diagram of ordinary size, and don't stall the page on any.
const usual_max_tries = 400

pub data Study { graph: Dag, cause: Id, outcome: Id, measured: List<Id> } where cause != outcome

// A path is misleading unless all its arrows point from the cause toward the outcome.
pub spec fn Study.is_misleading(self, ids: [Id]) -> Bool {
  blocking.is_path(@graph, @cause, @outcome, ids)
    and any i in 1..ids.size { @graph.has_arrow(ids[i], ids[i - 1]) }
}

pub spec fn Study.blocks_misleading_paths(self, set: [Id]) -> Bool {
  opaque

  every path: Route {
    if @is_misleading(path.ids) { not blocking.is_open(@graph, set, path.ids) }
  }
}

// It's measured, and isn't the outcome, the cause or a consequence of the cause.
pub spec fn Study.may_adjust_for(self, id: Id) -> Bool {
  @measured.has(id) and id != @outcome and not dag.leads_to(@graph.arrows, @cause, id)
}

pub spec fn Study.is_enough(self, set: [Id]) -> Bool {
  @blocks_misleading_paths(set) and every member in set { @may_adjust_for(member) }
}

pub spec fn Study.needs_all_of(self, set: [Id]) -> Bool {
  every member in set { not @blocks_misleading_paths(set.filter(id => id != member)) }
}

// If no set is enough, `path` is one that's left open when all that can be blocked has been.
pub type Advice = adjust_for(Listing) | impossible(path: List<Id>)

pub fn Study.advise(self, max_tries: Size = usual_max_tries) -> Advice {
  claim if result is :adjust_for(listing) {
    listing.sets.size > 0 and every set in listing.sets { @is_enough(set) and @needs_all_of(set) }
  }

  // A list that calls itself whole has every set that's enough, or a part of it. One that's cut
  // short still has all that are smaller than its last, unless it only has one set to offer.
  claim if result is :adjust_for(listing) {
    blockers.are_in_order(listing.sets) and every set: List<Id> {
      if @is_enough(set) and not blockers.has_part_of(listing.sets, set) {
        not listing.is_complete
          and (listing.sets.size == 1 or every listed in listing.sets { listed.size <= set.size })
      }
    }
  }

  // Nobody is told to give up on a study that some set would have saved.
  claim if result is :impossible(_) {
    every set: List<Id> { not @is_enough(set) }
  }

  // The path that she's shown then is a misleading one, and no safe variable on it would block it.
  claim if result is :impossible(ids) {
    @is_misleading(ids) and every i in 1..ids.size - 1 {
      blocking.is_shared_effect(@graph, ids[i - 1], ids[i], ids[i + 1])
        or not @may_adjust_for(ids[i])
    }
  }

  allowed = @candidates()
  prove every set: List<Id> {
    if @is_enough(set) { blockers.is_blocker(@graph, @back_door(), [], allowed, set) }
  }

  match blockers.find_one(@graph, @back_door(), [], allowed) {
    :unblockable(path) => :impossible(path)
    :blocker(fallback) => {
      var listing = blockers.list_smallest(@graph, @back_door(), [], allowed, max_tries)
      if listing.sets.is_empty() { listing.sets.push(fallback) }
      prove every set in listing.sets { @is_enough(set) and @needs_all_of(set) } by {
        blocker_keeps_the_rules(self, allowed, set)
      }

      :adjust_for(listing)
    }
  }
}

// Judges a set that the researcher has chosen herself.
pub fn Study.approves(self, set: [Id]) -> Bool {
  claim result == @is_enough(set)

  allowed = @candidates()
  if not set.all(id => allowed.has(id)) { return false }
  @open_back_door(set) is none
}

pub type Verdict = sound | adjusts_consequences(List<Id>) | leaves_paths_open

// Says what's wrong with her choice, if anything. She can only choose from the measured variables.
pub fn Study.judge(self, set: [Id]) -> Verdict {
  spec has_consequence = any id in set { dag.leads_to(@graph.arrows, @cause, id) }
  claim (result is :sound) == @is_enough(set)
  claim (result is :adjusts_consequences(_)) == has_consequence
  claim if result is :adjusts_consequences(ids) {
    every id: Id {
      ids.has(id) == (set.has(id) and dag.leads_to(@graph.arrows, @cause, id))
    }
  }

  claim if result is :leaves_paths_open
      and every id in set { @measured.has(id) and id != @outcome } {
    not @blocks_misleading_paths(set)
  }

  if @approves(set) { return :sound }
  consequences = set.filter(id => @is_consequence(id))
  if consequences.is_empty() { :leaves_paths_open } else { :adjusts_consequences(consequences) }
}

pub fn Study.open_back_door(self, adjusted: [Id]) -> List<Id>? {
  claim if result is some(ids) {
    @is_misleading(ids) and blocking.is_open(@graph, adjusted, ids)
  }

  claim if every id in adjusted { @may_adjust_for(id) } {
    (result is none) == @blocks_misleading_paths(adjusted)
  }

  prove if every id in adjusted { @may_adjust_for(id) } {
    @blocks_misleading_paths(adjusted) == blocking.blocks_all(@graph, @back_door(), adjusted)
  } by {
    only_the_back_door_matters(self, adjusted)
  }

  open_path(@graph, @back_door(), adjusted)
}

pub fn Study.is_consequence(self, id: Id) -> Bool {
  claim result == dag.leads_to(@graph.arrows, @cause, id)

  @graph.ancestors([id]).has(@cause)
}

// The set would be enough if these were measured too.
pub spec fn Study.would_do(self, set: [Id], also_measured: [Id]) -> Bool {
  @blocks_misleading_paths(set) and every id in set {
    (@measured.has(id) or also_measured.has(id))
      and id != @outcome
      and not dag.leads_to(@graph.arrows, @cause, id)
  }
}

pub spec fn Study.is_saved_by(self, also_measured: [Id]) -> Bool {
  opaque

  any set: List<Id> { @would_do(set, also_measured) }
}

// For a study that's impossible: each unmeasured variable that would make it possible by itself, or
// if there's none, one group that would.
pub fn Study.worth_measuring(self, unmeasured: [Id]) -> List<List<Id>> {
  claim every group in result {
    blockers.is_part_of(group, unmeasured) and @is_saved_by(group)
  }

  claim if result.is_empty() { not @is_saved_by(unmeasured) }

  alone: List<List<Id>> = unmeasured.filter(id => @is_possible_with([id])).map(id => [id])
  if not alone.is_empty() or not @is_possible_with(unmeasured) { return alone }
  var group = unmeasured.list()
  for spare in unmeasured {
    others = group.filter(id => id != spare)
    if @is_possible_with(others) { group = others }
  }

  [group]
}

fn Study.is_possible_with(self, also_measured: [Id]) -> Bool {
  claim result == @is_saved_by(also_measured)

  wider = Study { ..self, measured: @measured + also_measured }
  allowed = wider.candidates()
  proof measuring_more(self, wider, also_measured, allowed)
  blockers.find_one(@graph, @back_door(), [], allowed) is :blocker(_)
}

fn Study.back_door(self) -> Ends { Ends { from: @cause, to: @outcome, only_back_door: true } }

fn Study.candidates(self) -> List<Id> {
  claim every id: Id { result.has(id) == @may_adjust_for(id) }

  @measured.filter(id => id != @outcome and not @is_consequence(id))
}
