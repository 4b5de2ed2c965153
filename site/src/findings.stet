// What the rules make of the open diagram. Nothing slow here depends on where the variables are, so
// dragging one doesn't start a search.
import ./causal/dag { Arrow }
import ./causal/paths { Survey, Trail }
import ./document

pub live study = document.drawn.study()
pub live graph = document.drawn.graph
pub live recorded = document.drawn.recorded()
pub live adjusted = document.drawn.with_role(:adjusted)
pub live selected = document.drawn.with_role(:selected)
live unmeasured = document.drawn.with_role(:unmeasured)

pub live advice = @study?.advise()
pub live worth_measuring = @study?.worth_measuring(@unmeasured) else []
pub live is_sample_to_blame = @study?.is_sample_to_blame() else false
pub live survey = if @study is some(plan) { paths.survey(plan, @adjusted) } else { Survey {} }

pub live misleading_arrows = arrows_on(@survey.open)
pub live causal_arrows = if @study is some(plan) { paths.causal_arrows(plan) } else { Set<Arrow>() }

// There's none until the diagram has a cause and an outcome.
pub live verdict = @study?.judge(@adjusted)

fn arrows_on(trails: [Trail]) -> Set<Arrow> { Set.of(trails.flat_map(trail => trail.arrows())) }
