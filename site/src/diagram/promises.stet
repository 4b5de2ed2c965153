// The brief's promises, from the diagram that she drew to the advice that she takes. Nothing calls
// these: they're here to be proved, and cover the steps between the edits and the search.
import ../causal/dag { Id }
import ../causal/study
import ./diagram { Diagram }

pub spec fn is_a_choice(drawn: Diagram, id: Id) -> Bool {
  drawn.role(id) is some(:measured | :adjusted)
}

// No suggestion has a variable that she has marked as unmeasured, selected, the cause or the
// outcome.
pub proof fn suggestions_respect_roles(drawn: Diagram) {
  claim if drawn.study() is some(plan) and plan.advise() is :adjust_for(listing) {
    every set in listing.sets {
      every id in set { is_a_choice(drawn, id) }
    }
  }

  plan = drawn.study() else return
  dag.leads_to_itself(plan.graph.arrows, plan.cause)
}

// Whatever she had adjusted for before, using a set that's enough gets her the all-clear.
pub fn using_a_set_is_sound(take drawn: Diagram, set: [Id]) -> Bool {
  proved require drawn.study() is some(plan) and plan.is_enough(set)
  claim result

  plan = drawn.study() else return false
  var used = drawn
  used.adjust_for(set)
  now = used.study() else return false
  adjusted = used.with_role(:adjusted)
  proof dag.leads_to_itself(plan.graph.arrows, plan.cause)
  prove every id: Id { adjusted.has(id) == set.has(id) }
  prove every id: Id { now.selected.has(id) == plan.selected.has(id) }
  proof study.only_members_matter(plan, now, set, adjusted)
  now.judge(adjusted) is :sound
}
