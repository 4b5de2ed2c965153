// The diagram that's open, with its history. It's saved in the browser as it changes.
import storage
import extra/undo { History }
import ./causal/dag { Id }
import ./diagram/diagram { Diagram, Role }
import ./examples/examples { Example }
import ./notation/reader
import ./notation/writer

live saved = storage.slot(
  "diagram",
  "",
  from_text: if_readable,
  to_text: as_it_is,
  area: :unsent,
  on.outside_change: load(),
)

pub var drawn = saved_diagram()

// Counts the times that the board has to start afresh, fitted to the diagram and with nothing
// active. It does when another diagram takes this one's place, since an id may then stand for a
// different variable, and after some steps of Undo and Redo.
pub var edition = 0

pub const max_undo_steps = 200

var history = History<Diagram>.new(max_steps: max_undo_steps)

// The diagram as it was before the drag or the typing that's under way, which will be one step.
var before_gesture: Diagram? = none

pub live can_undo = @history.can_undo() or @before_gesture is not none
pub live can_redo = @history.can_redo()

fn if_readable(text: Str) -> Text? {
  _ = reader.parse(text) catch _ { return none }
  text
}

fn as_it_is(text: Text) -> Text { text }

fn saved_diagram() -> Diagram {
  text = @saved.found else return Example.sleep.diagram()
  reader.parse(text) catch _ { panic("the slot only holds text that can be read") }
}

// Another tab has saved. Undo mustn't erase its work, so the history goes.
fn load() {
  @drawn = saved_diagram()
  @edition += 1
  @before_gesture = none
  @history.clear()
}

fn save() { @saved.set(writer.write(@drawn)) }

// Makes a change as one step. If it fails, the diagram stays as it was.
pub fn change<E>(make: fn(edit Diagram) fails E) fails E {
  end_gesture()
  @history.change(edit @drawn, make)
  save()
}

// It's saved at once, since she may close the tab with a name half typed.
pub fn continue_gesture(take changed: Diagram) {
  preview_gesture(changed)
  save()
}

// For a drag, which changes at every frame and isn't saved until she lets go.
pub fn preview_gesture(take changed: Diagram) {
  if @before_gesture is none { @before_gesture = @drawn }
  @drawn = changed
}

pub fn end_gesture() {
  before = @before_gesture.take() else return
  if before != @drawn { @history.record(before) }
  save()
}

pub fn cancel_gesture() {
  @drawn = @before_gesture.take() else return
  save()
}

pub fn undo() {
  end_gesture()
  before = copy @drawn
  if @history.undo(edit @drawn) { finish_undo_or_redo(before) }
}

pub fn redo() {
  end_gesture()
  before = copy @drawn
  if @history.redo(edit @drawn) { finish_undo_or_redo(before) }
}

// The history doesn't say what a step was. But only Arrange and opening another diagram move or add
// several variables at once, and undoing or redoing either could leave them out of view. So the
// board starts afresh after both, though Arrange keeps the same variables.
fn finish_undo_or_redo(before: Diagram) {
  moved = @drawn.variables.count((id, variable) => before.variables.get(id)?.at != variable.at)
  if moved > 1 { @edition += 1 }
  save()
}

pub fn open(other: Diagram) {
  change(it => it = other)
  @edition += 1
}

pub fn adjust_for(set: [Id]) { change(it => it.adjust_for(set)) }

pub fn set_role(id: Id, role: Role) { change(it => it.set_role(id, role)) }
