// What the rules make of the open diagram. Nothing slow here depends on where the variables are, so
// dragging one doesn't start a search.
import ./causal/dag { Arrow, Id }
import ./causal/paths { Survey, Trail }
import ./document

pub live study = document.drawn.study()
pub live graph = document.drawn.graph
pub live measured = document.drawn.measured()
pub live adjusted = document.drawn.with_role(:adjusted)
live unmeasured = document.drawn.with_role(:unmeasured)

pub live advice = @study?.advise()
pub live worth_measuring = @study?.worth_measuring(@unmeasured) else []
pub live survey = if @study is some(plan) { paths.survey(plan, @adjusted) } else { Survey {} }

pub live misleading_arrows = arrows_on(@survey.open)
pub live causal_arrows = if @study is some(plan) { paths.causal_arrows(plan) } else { Set<Arrow>() }

pub type Verdict = no_question | sound | adjusts_consequences(List<Id>) | leaves_paths_open

pub live verdict = judge()

fn judge() -> Verdict {
  plan = @study else return :no_question
  if plan.approves(@adjusted) { return :sound }
  consequences = @adjusted.filter(id => plan.is_consequence(id))
  if consequences.is_empty() { :leaves_paths_open } else { :adjusts_consequences(consequences) }
}

fn arrows_on(trails: [Trail]) -> Set<Arrow> { Set.of(trails.flat_map(trail => trail.arrows())) }
