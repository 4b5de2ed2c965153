// What's active on the board, and the edits that the pointer, the keys and the inspector share.
import widgets/toasts
import ../causal/dag { Arrow, Id }
import ../diagram/diagram { Diagram }
import ../diagram/layout
import ../diagram/point { Point }
import ../document
import ./camera

// What she has clicked, and has the controls for. The page's words call that selecting, but in the
// code and the styles, "selected" and "selection" are kept for how the sample was chosen.
pub type Active =
  | nothing
  | variable(Id)
  | arrow(Arrow)
  | tail(Id)     // A new arrow starts here, and the next variable that's picked is its head.
  | merging(Id)  // This variable will be merged into the next one that's picked.

var last_activated = Active.nothing

// What's in the name field while it's being edited, which may not be a usable name.
pub var typed_name: Text? = none
pub var name_problem: Text? = none

// Undo can take away what she activated.
pub live active = if exists(@last_activated) { @last_activated } else { Active.nothing }

fn exists(target: Active) -> Bool {
  match target {
    :nothing => true
    :variable(id) | :tail(id) | :merging(id) => document.drawn.variables.has(id)
    :arrow(arrow) => document.drawn.graph.arrows.has(arrow)
  }
}

task start_afresh_with_each_diagram {
  restart on document.edition

  activate(:nothing)
}

pub fn activate(target: Active) {
  finish_typing()
  @last_activated = target
  if target is :nothing { return }

  // The style sheets see to it that the window has room for both.
  Window.scroll_into_view("board")
  Window.scroll_into_view("inspector")
}

pub fn pick(id: Id) {
  match copy @active {
    :tail(from) => connect(Arrow { from, to: id })
    :merging(gone) if gone != id => merge(gone, id)
    else => activate(:variable(id))
  }
}

// Makes a change, or says why it's refused and returns false.
fn attempt(make: fn(edit Diagram) fails diagram.Refusal) -> Bool {
  document.change(make) catch refusal {
    toasts.show(refusal.message(), kind: :warning, duration: 8s)
    return false
  }

  true
}

pub fn add_variable(near: Point) {
  name = document.drawn.unused_name("Variable")
  if not attempt(it => { _ = it.add(name, layout.free_spot(it, near)) }) { return }
  id = document.drawn.find(name) else panic("it has just been added")
  activate(:variable(id))
  camera.bring_into_view(document.drawn.variables[id].at)

  // The field starts empty, so that she can just type the real name.
  @typed_name = ""
  Window.focus("name")
}

pub fn connect(arrow: Arrow) {
  _ = attempt(it => it.connect(arrow))
  activate(:variable(arrow.from))
}

fn merge(gone: Id, kept: Id) {
  is_merged = attempt(it => it.merge(gone, kept))
  activate(:variable(if is_merged { kept } else { gone }))
}

pub fn reverse(arrow: Arrow) {
  if attempt(it => it.reverse(arrow)) { activate(:arrow(arrow.reversed())) }
}

pub fn delete_active() {
  match copy @active {
    :variable(id) => document.change(it => it.remove(id))
    :arrow(arrow) => document.change(it => it.disconnect(arrow))
    :nothing | :tail(_) | :merging(_) => {}
  }

  activate(:nothing)
}

pub fn drag(id: Id, to: Point) {
  var moved = document.drawn
  moved.move(id, to)
  document.preview_gesture(moved)
}

pub fn slide_strength(arrow: Arrow, strength: diagram.Strength) {
  var changed = document.drawn
  changed.set_strength(arrow, strength)
  document.continue_gesture(changed)
}

pub fn nudge(id: Id, step: Point) {
  document.change(it => it.move(id, it.variables[id].at.plus(step)))
}

pub fn arrange() {
  document.change(it => layout.arrange(edit it))
  camera.fit()
}

// The variable follows the field, and has its old name back whenever the field's can't be used.
pub fn type_name(id: Id, text: Str) {
  (@typed_name, @name_problem) = (text, none)
  var renamed = document.drawn
  renamed.rename(id, text) catch refusal {
    @name_problem = refusal.message()
    document.cancel_gesture()
    return
  }

  document.continue_gesture(renamed)
}

pub fn finish_typing() {
  if @typed_name is none { return }
  (@typed_name, @name_problem) = (none, none)
  document.end_gesture()
}
