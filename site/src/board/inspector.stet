// The strip under the board, with the controls for whatever is active.
import icons { Icon }
import ../causal/dag { Arrow, Id }
import ../diagram/diagram { Role, Variable }
import ../document
import ../variable_name { VariableName }
import ../wording
import ./editor
import ./element_ids

pub view Inspector() {
  <section id="inspector" class="inspector" aria-label="Selection" tabindex="-1">
    match editor.active {
      :nothing => <Legend/>
      :variable(id) => <VariableControls key={id} id={id} variable={document.drawn.variables[id]}/>
      :arrow(arrow) => <ArrowControls arrow={arrow}/>
      :tail(id) => <Prompt
        id={id}
        text="Pick the variable that {document.drawn.name(id)} affects."
      />
      :merging(id) => <Prompt
        id={id}
        text="Pick the variable to merge {document.drawn.name(id)} into."
      />
    }
  </section>
}

view Prompt(id: Id, text: Str) {
  <div class="row">
    <strong role="status">{text}</strong>
    <button on.click={editor.activate(:variable(id))}>"Cancel"</button>
  </div>
}

view Legend() {
  <p class="hint">
    "Select anything to change it. To draw an arrow, drag from the dot at a variable's side."
  </p>
  <ul class="legend" aria-label="Legend">
    <li><span class="stroke causal"></span>"Real effect"</li>
    <li><span class="stroke misleading"></span>"Open misleading path"</li>
    <li><span class="box adjusted"></span>"Adjusted for"</li>
    <li><span class="box selection"></span>"Selection variable"</li>
    <li><span class="box"></span>"Unmeasured"</li>
  </ul>
}

view VariableControls(id: Id, variable: Variable) {
  fn start_picking(purpose: editor.Active) {
    editor.activate(purpose)
    Window.focus(element_ids.of_variable(id))
  }

  <div class="row one-line">
    <input
      id="name"
      aria-label="Name"
      autocomplete="off"
      placeholder="Type its name"
      aria-invalid={editor.name_problem is not none}
      value={editor.typed_name else variable.name}
      on.input={editor.type_name(id, value)}
      on.blur={editor.finish_typing()}
      on.keydown.enter={
        if editor.name_problem is none { Window.focus(element_ids.of_variable(id)) }
      }
    />
    <button class="picker" aria-label="Draw an arrow" on.click={start_picking(:tail(id))}>
      <Icon name={icons.move_up_right}/>"Draw an arrow"
    </button>
    <button class="picker" on.click={start_picking(:merging(id))}>
      <Icon name={icons.merge}/>"Merge into"
    </button>
    <DeleteButton/>
  </div>
  if editor.name_problem is some(problem) {
    <p class="danger" role="alert">{problem}</p>
  } else {
    <Roles id={id} role={variable.role}/>
  }
}

view Roles(id: Id, role: Role) {
  fn switch_role(wanted: Role, is_on: Bool) {
    document.set_role(id, if is_on { wanted } else { :measured })
  }

  <div class="row roles">
    <div class="segmented" role="group" aria-label="Part in the study">
      for (part, label) in [(Role.cause, "Cause"), (Role.outcome, "Outcome")] key part.name {
        <button
          aria-pressed={role == part}
          disabled={role == :unmeasured}
          on.click={switch_role(part, role != part)}
        >
          {label}
        </button>
      }
    </div>
    <label>
      <input
        type="checkbox"
        checked={role != :unmeasured}
        disabled={role.is_studied()}
        on.change={switch_role(:unmeasured, not checked)}
      />
      "Measured"
    </label>
    for (part, label) in [(Role.adjusted, "Adjusted"), (Role.selected, "Selection variable")]
        key part.name {
      <label>
        <input
          type="checkbox"
          checked={role == part}
          disabled={role.is_studied() or role == :unmeasured}
          on.change={switch_role(part, checked)}
        />
        {label}
      </label>
    }
  </div>
}

view ArrowControls(arrow: Arrow) {
  <div class="row one-line">
    <strong>
      <VariableName id={arrow.from}/>
      <span>" → "</span>
      <VariableName id={arrow.to}/>
    </strong>
    <button on.click={editor.reverse(arrow)}><Icon name={icons.arrow_left_right}/>"Reverse"</button>
    <DeleteButton/>
  </div>

  strength = document.drawn.strength(arrow)

  <div class="row one-line">
    <label for="strength">"Simulated strength"</label>
    <input
      id="strength"
      type="range"
      min="-100"
      max="100"
      step="5"
      value={strength}
      on.input={editor.slide_strength(arrow, value)}
      on.change={document.end_gesture()}
    />
    <output class="number">{wording.signed(F64(strength) / 100.0)}</output>
  </div>
}

view DeleteButton() {
  <button class="ghost end" aria-label="Delete" on.click={editor.delete_active()}>
    <Icon name={icons.trash_2}/><span class="wide-only">"Delete"</span>
  </button>
}
