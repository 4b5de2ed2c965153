// The paths between the cause and the outcome, each with the reason that it's open or blocked.
import ../board/spotlight { Spot }
import ../causal/paths { Gate, Trail }
import ../diagram/diagram { Diagram }
import ../document
import ../findings
import ../variable_name { VariableName }
import ../wording { listed }

const page_size = 12
const by_sample = "by the choice of sample: everyone is alike in"

pub view PathList() {
  if not findings.survey.is_complete {
    <p class="muted">"There are too many paths to list them all, so these are the shorter ones."</p>
  } else if findings.survey == paths.Survey {} {
    <p class="muted">"No path joins the cause and the outcome yet."</p>
  }
  <Group kind="open" title="Misleading and open" trails={findings.survey.open}/>
  <Group kind="blocked" title="Misleading, but blocked" trails={findings.survey.blocked}/>
  <Group kind="causal" title="The effect that you're after" trails={findings.survey.causal}/>
}

view Group(kind: Literal, title: Str, trails: [Trail]) {
  var shown = page_size

  if trails.is_empty() { return }
  <section class="topic {kind}-paths">
    <h3>"{title} " <span class="badge">"{trails.size}"</span></h3>
    for i, trail in trails[..min(@shown, trails.size)] key i {
      <PathCard trail={trail} note={explain(document.drawn, trail)}/>
    }
    if @shown < trails.size {
      <button class="link" on.click={@shown += page_size}>"Show more"</button>
    }
  </section>
}

pub view PathCard(trail: Trail, note: Str) {
  <spotlight.Pointer
    class="path"
    data-tone={
      if not trail.is_open() {
        "blocked"
      } else if trail.is_causal() {
        "causal"
      } else {
        "misleading"
      }
    }
    spot={Spot { ids: trail.ids, arrows: trail.arrows() }}
  >
    <span class="route">
      <VariableName id={trail.ids[0]}/>
      for i, step in trail.steps key i {
        <span class="joint">
          if step.is_forward() { " → " } else { " ← " }
        </span>
        <VariableName
          id={step.id}
          class.adjusted={step.gate == :adjusted or step.gate == :opened(step.id)}
          class.selection={findings.selected.has(step.id)}
        />
      }
    </span>
    <small>{note}</small>
  </spotlight.Pointer>
}

fn explain(drawn: Diagram, trail: Trail) -> Text {
  if trail.is_blocked_by_sample() {
    verb = if trail.is_causal() { "Lost" } else { "Blocked" }
    return "{verb} {by_sample} {listed(names_at(drawn, trail, :selected))}."
  }

  adjusted = listed(names_at(drawn, trail, :adjusted))
  if trail.is_causal() {
    return if trail.is_open() {
      "Counted in the effect."
    } else {
      "Lost by adjusting for {adjusted}."
    }
  }

  if not adjusted.is_empty() { return "Blocked by adjusting for {adjusted}." }
  if names_at(drawn, trail, :shared_effect).first() is some(name) {
    return "Blocked at {name}, a shared effect that you haven't adjusted for."
  }

  if trail.was_opened_by_adjusting() or trail.was_opened_by_sample() {
    return explain_openings(drawn, trail)
  }

  turn = trail.steps.find_where(step => step.is_forward())
    else return "It runs backward, from the outcome to the cause."
  "{drawn.name(trail.ids[turn])} is a cause of both ends."
}

pub fn explain_openings(drawn: Diagram, trail: Trail) -> Text {
  var sentences = List<Text>()
  for step in trail.steps {
    (means, opener) = match step.gate {
      :opened(id) => ("by adjusting for", id)
      :opened_by_sample(id) => (by_sample, id)
      else => continue
    }

    reason = if opener == step.id {
      "a shared effect"
    } else {
      "which follows from the shared effect {drawn.name(step.id)}"
    }

    sentences.push("Opened {means} {drawn.name(opener)}, {reason}.")
  }

  sentences.join(" ")
}

fn names_at(drawn: Diagram, trail: Trail, gate: Gate) -> List<Text> {
  trail.steps.filter(step => step.gate == gate).map(step => drawn.name(step.id))
}
