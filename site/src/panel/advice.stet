// The suggested sets, and checkboxes for trying any other.
import icons { Icon }
import ../causal/blockers { Listing }
import ../causal/dag { Id }
import ../causal/paths { Trail }
import ../causal/study { Distortion, Study }
import ../document
import ../findings
import ../wording { listed }
import ./estimates { Estimates }
import ./path_list { PathCard, explain_openings }
import ./verdict { explain_distortions }

const sets_shown_at_first = 8

pub view Advice(plan: Study) {
  <section class="topic advice">
    match findings.advice {
      some(:adjust_for(listing)) => <Suggestions listing={listing}/>
      some(:impossible(path)) => <Impossible plan={plan} path={path}/>
      some(:distorted(all)) => <Distorted all={all}/>
      none => {}
    }
  </section>
  <OwnChoice plan={plan}/>
  <Estimates plan={plan}/>
}

view Suggestions(listing: Listing) {
  var shows_all = false

  <h3>
    "Adjust for " if listing.sets.size == 1 { "this" } else { "one of these sets" }
  </h3>
  if listing.sets[0].is_empty() {
    <p class="muted">"No misleading path is open unless you open it."</p>
  } else {
    <p class="muted">
      if listing.sets.size == 1 { "It" } else { "Each" }
      " blocks every misleading path"
      if not findings.selected.is_empty() { " in this sample" }
      ", with nothing to spare."
    </p>
  }
  for i, set in listing.sets key i {
    if @shows_all or i < sets_shown_at_first { <Suggestion set={set}/> }
  }
  if not @shows_all and listing.sets.size > sets_shown_at_first {
    <button class="link" on.click={@shows_all = true}>"Show all {listing.sets.size} sets"</button>
  }
  if not listing.is_complete {
    <p class="muted">"There were too many sets to try them all, so others may work too."</p>
  }
}

view Suggestion(set: [Id]) {
  live is_used = set.sorted() == findings.adjusted.sorted()
  live names = document.drawn.names(set.sorted())

  <button
    class="plain suggestion"
    aria-label="Adjust for {if set.is_empty() { "nothing" } else { listed(@names) }}"
    aria-pressed={@is_used}
    on.click={if @is_used { document.adjust_for([]) } else { document.adjust_for(set) }}
  >
    <span class="members">
      if set.is_empty() { "Nothing at all" }
      for name in @names { <span class="member">{name}</span> }
    </span>
    <span class="use">
      if @is_used { <Icon name={icons.check}/>"In use" } else { "Use" }
    </span>
  </button>
}

view NoSet() {
  <h3>"No set of measured variables is enough"</h3>
  if findings.is_sample_to_blame {
    <p class="blame">
      <strong>"The way the sample is chosen is to blame."</strong>
      " With no selection variables, some set would be enough."
    </p>
  }
}

view Distorted(all: [Distortion]) {
  <NoSet/>
  <p class="distortion">
    "{explain_distortions(document.drawn, all)} "
    "A sample that's chosen this way hides or bends the effect itself, whatever you adjust for or measure."
  </p>
}

view Impossible(plan: Study, path: [Id]) {
  <NoSet/>
  if plan.graph.has_arrow(plan.outcome, plan.cause) {
    <p>"The outcome has an arrow straight into the cause, and no adjustment can block that."</p>
  } else {
    <p>"Whichever safe variables you adjust for, some path stays open."</p>
  }

  trail = Trail.along(plan.graph, [], plan.selected, path)
  note = if trail.is_open() {
    "{explain_openings(document.drawn, trail)} Nothing that's safe to adjust for blocks this path.".trim()
  } else if trail.steps.any(step => step.gate is :opened_by_sample(_)) {
    "With this choice of sample, blocking the other paths opens this one."
  } else {
    "Blocking the other paths opens this one."
  }

  <PathCard trail={trail} note={note}/>
  if not findings.worth_measuring.is_empty() {
    choices = findings.worth_measuring.map(ids => listed(document.drawn.names(ids)))
    <p class="remedy">
      "Measuring " <strong>{listed(choices, last_joint: "or")}</strong> " would solve it."
    </p>
  }
}

// These are plain checkboxes, since she tries one after another, and a MultiSelect would hide the
// rest.
view OwnChoice(plan: Study) {
  choices = plan.measured.filter(
    id => id != plan.cause and id != plan.outcome and not plan.selected.has(id)
  )

  if choices.is_empty() { return }
  <section class="topic">
    <h3>"Or try your own"</h3>
    <div class="choices" role="group" aria-label="Adjusted variables">
      for id in choices {
        <label class="choice">
          <input
            type="checkbox"
            checked={findings.adjusted.has(id)}
            on.change={document.set_role(id, if checked { :adjusted } else { :measured })}
          />
          {document.drawn.name(id)}
        </label>
      }
    </div>
  </section>
}
