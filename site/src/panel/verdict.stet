// Says in a sentence or two whether the study, as it's adjusted now, can be believed.
import icons { Icon }
import ../causal/dag { Id }
import ../document
import ../findings
import ../wording { listed }

pub view Verdict() {
  <div
    class="verdict"
    role="status"
    class.sound={findings.verdict is some(:sound)}
    class.idle={findings.verdict is none}
  >
    match findings.verdict {
      none => <NoQuestion/>
      some(:sound) => <Sound/>
      some(:adjusts_consequences(ids)) => <Consequences ids={ids}/>
      some(:distorted(_) | :leaves_paths_open) => <OpenPaths/>
    }
  </div>
}

view NoQuestion() {
  <Icon name={icons.compass}/>
  if document.drawn.variables.size < 2 {
    <h2>"Start with two variables"</h2>
    <p>"Add the cause that you're studying, and the outcome that it might change."</p>
  } else {
    missing = if document.drawn.with_role(:cause).is_empty() { "cause" } else { "outcome" }
    <h2>"Which is the {missing}?"</h2>
    <p>"Select a variable in the diagram, and mark it as the {missing}."</p>
  }
}

view Sound() {
  <Icon name={icons.circle_check}/>
  <h2>"No misleading path is open"</h2>
  if findings.causal_arrows.is_empty() {
    <p>"No arrows lead from the cause to the outcome either, so you should find no association."</p>
  } else {
    <p>"If the diagram is right, the association that's left is the cause's real effect."</p>
  }
}

view Consequences(ids: [Id]) {
  verb = if ids.size == 1 { "follows" } else { "follow" }

  <Icon name={icons.triangle_alert}/>
  <h2>"You've adjusted for a consequence"</h2>
  <p>
    "{listed(document.drawn.names(ids))} {verb} from the cause. "
    "That can hide a real effect, or create a false one."
  </p>
}

view OpenPaths() {
  open = findings.survey.open
  opened = open.count(trail => trail.was_opened())

  <Icon name={icons.triangle_alert}/>
  <h2>
    if not findings.survey.is_complete { "At least " }
    "{open.size.with_noun("misleading path is", "misleading paths are")} open"
  </h2>
  if opened == 0 {
    <p>"The cause and the outcome could go together even if the cause had no effect at all."</p>
  } else if open.size == 1 {
    <p>"You opened it by adjusting for a shared effect, or for something that follows from one."</p>
  } else {
    <p>
      "You opened {opened} of them by adjusting for a shared effect, or for something that follows from one."
    </p>
  }
}
