// Turns presses and drags on the board into edits.
import extra/gestures { Pointers, Taps }
import ../causal/dag { Arrow, Id }
import ../diagram/point { Point }
import ../diagram/shapes
import ../document
import ./camera
import ./editor
import ./element_ids

// What a press began on. A handle is the dot that an arrow is drawn from.
pub type Grip = nothing | board | variable(Id) | handle(Id) | arrow(Arrow)

// An arrow that's being drawn. `over` is the variable under its tip.
pub data Draft { from: Id, tip: Point, over: Id? }

pub var draft: Draft? = none

var grip = Grip.nothing
var pointers = Pointers.new()
var taps = Taps.new()

// From the pointer to the middle of the variable that it holds.
var offset = Point {}

// Another tab, or another finger, can take away the variable that's being held.
task let_go {
  restart on document.edition, document.drawn.variables.size

  abandon()
}

// A variable or an arrow calls this, and then the same press bubbles up to the board.
pub fn grab(target: Grip, event: PointerEvent) {
  if event.button == 0 and @pointers.count() == 0 { @grip = target }
}

pub fn press(event: PointerEvent) {
  if event.button != 0 { return }
  editor.finish_typing()
  @pointers.press(event)

  // A second finger means a pinch, whatever the first one came down on.
  if @pointers.count() > 1 { abandon() }
  if @grip is :nothing { @grip = :board }
  if @grip is :variable(id) {
    @offset = document.drawn.variables[id].at.minus(camera.point_under(event.x, event.y))
  }
}

pub fn move(event: PointerEvent) {
  motion = @pointers.move(event) else return
  at = camera.point_under(event.x, event.y)
  match copy @grip {
    :nothing => {}
    :board | :arrow(_) => camera.follow(motion)
    :variable(id) => editor.drag(id, at.plus(@offset))
    :handle(from) => @draft = Draft { from, tip: at, over: other_variable_at(at, from) }
  }
}

fn other_variable_at(at: Point, own: Id) -> Id? {
  tiles = shapes.tiles(document.drawn)
  tiles.keys().last_where(id => id != own and tiles[id].covers(at, 8.0))
}

pub fn lift(event: PointerEvent) {
  if @pointers.lift(event) { tap(event) }
  if @draft.take() is some(drawn) and drawn.over is some(to) {
    editor.connect(Arrow { from: drawn.from, to })
  }

  document.end_gesture()
  if @pointers.count() == 0 { @grip = :nothing }
}

pub fn cancel(event: PointerEvent) {
  @pointers.cancel(event)
  abandon()
}

// Puts back whatever is being dragged, and ignores the rest of that drag.
pub fn abandon() {
  if @grip is :variable(_) { document.cancel_gesture() }
  (@grip, @draft) = (:nothing, none)
}

// A finger's tap that activates something isn't followed by a click, so this moves the focus.
fn tap(event: PointerEvent) {
  match copy @grip {
    :nothing => {}
    :variable(id) => {
      Window.focus(element_ids.of_variable(id))
      editor.pick(id)
    }
    :handle(id) => editor.activate(:tail(id))
    :arrow(arrow) => {
      Window.focus(element_ids.of_arrow(arrow))
      editor.activate(:arrow(arrow))
    }
    :board => {
      editor.activate(:nothing)
      if @taps.is_double(event) { editor.add_variable(camera.point_under(event.x, event.y)) }
    }
  }
}
