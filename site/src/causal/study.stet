// The brief's rules: what a suggested set has to be, and the code that suggests them.
import ./blockers { Listing }
import ./blocking { Ends, Route, open_path }
import ./dag { Dag, Id }

part proofs/study

// This many tries list every set in a diagram of ordinary size, and don't stall the page on any.
const usual_max_tries = 400

// Everyone in the sample is alike in the `selected` variables, which count as measured too.
pub data Study { graph: Dag, cause: Id, outcome: Id, measured: List<Id>, selected: List<Id> = [] }
  where cause != outcome

// A path is misleading unless all its arrows point from the cause toward the outcome.
pub spec fn Study.is_misleading(self, ids: [Id]) -> Bool {
  blocking.is_path(@graph, @cause, @outcome, ids)
    and any i in 1..ids.size { @graph.has_arrow(ids[i], ids[i - 1]) }
}

pub spec fn Study.blocks_misleading_paths(self, set: [Id]) -> Bool {
  opaque

  every path: Route {
    if @is_misleading(path.ids) { not blocking.is_open(@graph, set + @selected, path.ids) }
  }
}

// It's on a chain of arrows from the cause to the outcome, counting the outcome but not the cause.
pub spec fn Study.carries_effect(self, id: Id) -> Bool {
  id != @cause
    and dag.leads_to(@graph.arrows, @cause, id)
    and dag.leads_to(@graph.arrows, id, @outcome)
}

// It's selected, and is or follows from a variable that carries the effect.
pub spec fn Study.distorts(self, id: Id) -> Bool {
  @selected.has(id) and any source: Id {
    @carries_effect(source) and dag.leads_to(@graph.arrows, source, id)
  }
}

pub spec fn Study.is_distorted(self) -> Bool {
  any id in @selected { @distorts(id) }
}

// It's measured, and isn't selected, the outcome, the cause or a consequence of the cause.
pub spec fn Study.may_adjust_for(self, id: Id) -> Bool {
  @measured.has(id)
    and not @selected.has(id)
    and id != @outcome
    and not dag.leads_to(@graph.arrows, @cause, id)
}

pub spec fn Study.is_enough(self, set: [Id]) -> Bool {
  not @is_distorted()
    and @blocks_misleading_paths(set)
    and every member in set { @may_adjust_for(member) }
}

pub spec fn Study.is_possible(self) -> Bool {
  any set: List<Id> { @is_enough(set) }
}

pub spec fn Study.needs_all_of(self, set: [Id]) -> Bool {
  every member in set { not @blocks_misleading_paths(set.filter(id => id != member)) }
}

// `source` carries the effect, and either is the selected variable or leads to it.
pub data Distortion { selected: Id, source: Id }

pub fn Study.distortions(self) -> List<Distortion> {
  claim result.is_empty() == not @is_distorted()
  claim every id: Id {
    (any found in result { found.selected == id }) == @distorts(id)
  }

  claim every found in result {
    @carries_effect(found.source) and dag.leads_to(@graph.arrows, found.source, found.selected)
  }

  if @selected.is_empty() { return [] }
  carriers = @graph.ancestors([@outcome]).filter(id => id != @cause and @is_consequence(id))
  prove every id: Id { carriers.has(id) == @carries_effect(id) }
  var all = List<Distortion>()
  for at, selected in @selected {
    invariant every found in all {
      @selected.has(found.selected)
        and @carries_effect(found.source)
        and dag.leads_to(@graph.arrows, found.source, found.selected)
    }

    invariant every id in @selected[..at] {
      if @distorts(id) {
        any found in all { found.selected == id }
      }
    }

    // The nearest ancestors come first.
    source = @graph.ancestors([selected]).keys().first_where(id => carriers.has(id)) else continue
    all.push(Distortion { selected, source })
  }

  all
}

// If no set is enough, `path` is one that's left open when all that can be blocked has been.
pub type Advice = adjust_for(Listing) | impossible(path: List<Id>) | distorted(List<Distortion>)

pub fn Study.advise(self, max_tries: Size = usual_max_tries) -> Advice {
  claim if result is :adjust_for(listing) {
    listing.sets.size > 0 and every set in listing.sets { @is_enough(set) and @needs_all_of(set) }
  }

  // A list that calls itself whole has every set that's enough, or a part of it. One that's cut
  // short still has all that are smaller than its last, unless it only has one set to offer.
  claim if result is :adjust_for(listing) {
    blockers.are_in_order(listing.sets) and every set: List<Id> {
      if @is_enough(set) and not blockers.has_part_of(listing.sets, set) {
        not listing.is_complete
          and (listing.sets.size == 1 or every listed in listing.sets { listed.size <= set.size })
      }
    }
  }

  // Nobody is told to give up on a study that some set would have saved.
  claim if result is :impossible(_) | :distorted(_) {
    every set: List<Id> { not @is_enough(set) }
  }

  claim (result is :distorted(_)) == @is_distorted()
  claim if result is :distorted(all) { all == @distortions() }

  // The path that she's shown then is a misleading one, and no safe variable on it would block it.
  claim if result is :impossible(ids) {
    @is_misleading(ids) and every i in 1..ids.size - 1 {
      blocking.is_shared_effect(@graph, ids[i - 1], ids[i], ids[i + 1])
        or not (@may_adjust_for(ids[i]) or @selected.has(ids[i]))
    }
  }

  distortions = @distortions()
  if not distortions.is_empty() { return :distorted(distortions) }
  (ends, allowed) = (@doors(), @candidates())
  prove every set: List<Id> {
    if @is_enough(set) { blockers.is_blocker(@graph, ends, @selected, allowed, set) }
  }

  match blockers.find_one(@graph, ends, @selected, allowed) {
    :unblockable(path) => {
      proof path_from_a_door_misleads(self, ends, path)
      :impossible(path)
    }
    :blocker(fallback) => {
      var listing = blockers.list_smallest(@graph, ends, @selected, allowed, max_tries)
      if listing.sets.is_empty() { listing.sets.push(fallback) }
      prove every set in listing.sets { @is_enough(set) and @needs_all_of(set) } by {
        blocker_keeps_the_rules(self, ends, allowed, set)
      }

      :adjust_for(listing)
    }
  }
}

// The other harm: neither a set that's enough nor the choice of sample blocks any of the real
// effect.
pub proof fn enough_keeps_the_effect(study: Study, set: [Id], ids: [Id]) {
  require study.is_enough(set)
  require blocking.is_path(study.graph, study.cause, study.outcome, ids)
    and not study.is_misleading(ids)
  claim blocking.is_open(study.graph, set + study.selected, ids)

  prove every i in 1..ids.size - 1 {
    study.carries_effect(ids[i]) and dag.leads_to(study.graph.arrows, ids[i], ids[i])
  } by {
    chain_leads_on(study.graph, ids, 0, i)
    chain_leads_on(study.graph, ids, i, ids.size - 1)
  }
}

// Judges a set that the researcher has chosen herself.
pub fn Study.approves(self, set: [Id]) -> Bool {
  claim result == @is_enough(set)

  allowed = @candidates()
  if not set.all(id => allowed.has(id)) { return false }
  @distortions().is_empty() and @open_misleading_path(set) is none
}

pub type Verdict =
  | sound
  | adjusts_consequences(List<Id>)
  | distorted(List<Distortion>)
  | leaves_paths_open

// Says what's wrong with her choice, if anything. She can only choose from the measured variables.
pub fn Study.judge(self, set: [Id]) -> Verdict {
  spec has_consequence = any id in set { dag.leads_to(@graph.arrows, @cause, id) }
  claim (result is :sound) == @is_enough(set)
  claim (result is :adjusts_consequences(_)) == has_consequence
  claim if result is :adjusts_consequences(ids) {
    every id: Id {
      ids.has(id) == (set.has(id) and dag.leads_to(@graph.arrows, @cause, id))
    }
  }

  claim (result is :distorted(_)) == (@is_distorted() and not has_consequence)
  claim if result is :distorted(all) { all == @distortions() }
  claim if result is :leaves_paths_open and every id in set {
    @measured.has(id) and not @selected.has(id) and id != @outcome
  } {
    not @blocks_misleading_paths(set)
  }

  if @approves(set) { return :sound }
  consequences = set.filter(id => @is_consequence(id))
  if not consequences.is_empty() { return :adjusts_consequences(consequences) }
  distortions = @distortions()
  if distortions.is_empty() { :leaves_paths_open } else { :distorted(distortions) }
}

// No set is enough, but one would be if no variable were selected.
pub fn Study.is_sample_to_blame(self) -> Bool {
  claim result == (not @is_possible() and Study { ..self, selected: [] }.is_possible())

  if @selected.is_empty() { return false }
  not @is_possible_with([]) and Study { ..self, selected: [] }.is_possible_with([])
}

// Nothing but a misleading path could keep this set from being enough.
pub spec fn Study.is_safe(self, set: [Id]) -> Bool {
  not @is_distorted() and every id in set { @may_adjust_for(id) }
}

pub fn Study.open_misleading_path(self, adjusted: [Id]) -> List<Id>? {
  claim if result is some(ids) {
    @is_misleading(ids) and blocking.is_open(@graph, adjusted + @selected, ids)
  }

  claim if @is_safe(adjusted) { (result is none) == @blocks_misleading_paths(adjusted) }

  ends = @doors()
  prove if @is_safe(adjusted) {
    @blocks_misleading_paths(adjusted) == blocking.blocks_all(@graph, ends, adjusted + @selected)
  } by {
    only_the_doors_matter(self, ends, adjusted)
  }

  ids = try open_path(@graph, ends, adjusted + @selected)
  proof path_from_a_door_misleads(self, ends, ids)
  ids
}

pub fn Study.is_consequence(self, id: Id) -> Bool {
  claim result == dag.leads_to(@graph.arrows, @cause, id)

  @graph.ancestors([id]).has(@cause)
}

// The set would be enough if these were measured too.
pub spec fn Study.would_do(self, set: [Id], also_measured: [Id]) -> Bool {
  not @is_distorted() and @blocks_misleading_paths(set) and every id in set {
    (@measured.has(id) or also_measured.has(id))
      and not @selected.has(id)
      and id != @outcome
      and not dag.leads_to(@graph.arrows, @cause, id)
  }
}

pub spec fn Study.is_saved_by(self, also_measured: [Id]) -> Bool {
  opaque

  any set: List<Id> { @would_do(set, also_measured) }
}

// For a study that's impossible: each unmeasured variable that would make it possible by itself, or
// if there's none, one group that would.
pub fn Study.worth_measuring(self, unmeasured: [Id]) -> List<List<Id>> {
  claim every group in result {
    blockers.is_part_of(group, unmeasured) and @is_saved_by(group)
  }

  claim if result.is_empty() { not @is_saved_by(unmeasured) }

  alone: List<List<Id>> = unmeasured.filter(id => @is_possible_with([id])).map(id => [id])
  if not alone.is_empty() or not @is_possible_with(unmeasured) { return alone }
  var group = unmeasured.list()
  for spare in unmeasured {
    others = group.filter(id => id != spare)
    if @is_possible_with(others) { group = others }
  }

  [group]
}

fn Study.is_possible_with(self, also_measured: [Id]) -> Bool {
  claim result == @is_saved_by(also_measured)

  if not @distortions().is_empty() { return false }
  wider = Study { ..self, measured: @measured + also_measured }
  (ends, allowed) = (@doors(), wider.candidates())
  proof measuring_more(self, wider, ends, also_measured, allowed)
  blockers.find_one(@graph, ends, @selected, allowed) is :blocker(_)
}

// The paths that have to be searched. One that leaves the cause along an arrow can only mislead if
// selection opens it where it turns back, as proofs/study.stet shows.
fn Study.doors(self) -> Ends {
  claim are_doors(self, result)

  causes = @graph.ancestors([@outcome])
  side_doors = @graph.ancestors(@selected).keys().filter(id => not causes.has(id))
  Ends { from: @cause, to: @outcome, only_back_door: true, side_doors }
}

fn Study.candidates(self) -> List<Id> {
  claim every id: Id { result.has(id) == @may_adjust_for(id) }

  @measured.filter(id => id != @outcome and not @selected.has(id) and not @is_consequence(id))
}
