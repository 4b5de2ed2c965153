// Says in a sentence or two whether the study, as it's adjusted now, can be believed.
import icons { Icon }
import ../causal/dag { Id }
import ../causal/study { Distortion }
import ../diagram/diagram { Diagram }
import ../document
import ../findings
import ../wording { listed }

pub view Verdict() {
  <div
    class="verdict"
    role="status"
    class.sound={findings.verdict is some(:sound)}
    class.idle={findings.verdict is none}
  >
    match findings.verdict {
      none => <NoQuestion/>
      some(:sound) => <Sound/>
      some(:adjusts_consequences(ids)) => <Consequences ids={ids}/>
      some(:distorted(all)) => <Distorted all={all}/>
      some(:leaves_paths_open) => <OpenPaths/>
    }
  </div>
}

view NoQuestion() {
  <Icon name={icons.compass}/>
  if document.drawn.variables.size < 2 {
    <h2>"Start with two variables"</h2>
    <p>"Add the cause that you're studying, and the outcome that it might change."</p>
  } else {
    missing = if document.drawn.with_role(:cause).is_empty() { "cause" } else { "outcome" }
    <h2>"Which is the {missing}?"</h2>
    <p>"Select a variable in the diagram, and mark it as the {missing}."</p>
  }
}

view Sound() {
  <Icon name={icons.circle_check}/>
  <h2>"No misleading path is open"</h2>
  <p>
    if findings.causal_arrows.is_empty() {
      "No arrows lead from the cause to the outcome either, so you should find no association."
    } else {
      "If the diagram is right, the association that's left is the cause's real effect."
    }
    if not findings.selected.is_empty() { " That holds for people like those in the sample." }
    <BlockedBySample noun="misleading path"/>
  </p>
}

view BlockedBySample(noun: Str) {
  count = findings.survey.blocked.count(trail => trail.is_blocked_by_sample())

  if count == 0 { return }
  " The choice of sample blocks "
  if not findings.survey.is_complete { "at least " }
  "{count.with_noun(noun, "{noun}s")}."
}

view Consequences(ids: [Id]) {
  verb = if ids.size == 1 { "follows" } else { "follow" }

  <Icon name={icons.triangle_alert}/>
  <h2>"You've adjusted for a consequence"</h2>
  <p>
    "{listed(document.drawn.names(ids))} {verb} from the cause. "
    "That can hide a real effect, or create a false one."
  </p>
}

view Distorted(all: [Distortion]) {
  <Icon name={icons.triangle_alert}/>
  <h2>"The choice of sample distorts the effect"</h2>
  <p>"{explain_distortions(document.drawn, all)} No adjustment can undo that."</p>
}

// Variables that have the same reason share a sentence.
pub fn explain_distortions(drawn: Diagram, all: [Distortion]) -> Text {
  var by_source = Map<Id?, List<Id>>()
  for found in all {
    source: Id? = if found.source == found.selected { none } else { found.source }
    by_source.get_or_insert(source, []).push(found.selected)
  }

  sentences = by_source.map((source, ids) => {
    (names, s) = (listed(drawn.names(ids)), if ids.size == 1 { "s" } else { "" })
    match source {
      none => "{names} lie{s} between the cause and the outcome."
      some(id) if drawn.role(id) == :outcome => "{names} follow{s} from the outcome."
      some(id) =>
        "{names} follow{s} from {drawn.name(id)}, which lies between the cause and the outcome."
    }
  })

  sentences.join(" ")
}

view OpenPaths() {
  open = findings.survey.open
  by_sample =
    open.count(trail => trail.was_opened_by_sample() and not trail.was_opened_by_adjusting())
  by_her = open.count(trail => trail.was_opened_by_adjusting() and not trail.was_opened_by_sample())
  by_both = open.count(trail => trail.was_opened_by_adjusting() and trail.was_opened_by_sample())

  <Icon name={icons.triangle_alert}/>
  <h2>
    if not findings.survey.is_complete { "At least " }
    "{open.size.with_noun("misleading path is", "misleading paths are")} open"
  </h2>
  <p>
    if by_sample + by_her + by_both == 0 {
      "The cause and the outcome could go together even if the cause had no effect at all."
    }
    if by_her > 0 {
      "You opened {share(by_her, open.size)} by adjusting for a shared effect, or for something that follows from one."
    }
    if by_sample > 0 {
      " The choice of sample opened {share(by_sample, open.size)}."
    }
    if by_both > 0 {
      " The choice of sample and your adjusting together opened {share(by_both, open.size)}."
    }
    <BlockedBySample noun="other path"/>
  </p>
}

fn share(count: Int, total: Int) -> Text {
  if total == 1 { "it" } else { "{count} of them" }
}
