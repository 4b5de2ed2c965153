// Turns presses and drags on the board into edits.
import extra/gestures { Motion, Pointers, Taps }
import ../causal/dag { Arrow, Id }
import ./camera
import ./editor

// What a press began on.
pub type Grip = nothing | board | variable(Id) | arrow(Arrow)

var grip = Grip.nothing
var pointers = Pointers.new()
var taps = Taps.new()

// A variable or an arrow calls this, and then the same press bubbles up to the board.
pub fn grab(target: Grip, event: PointerEvent) {
  if event.button == 0 and @pointers.count() == 0 { @grip = target }
}

pub fn press(event: PointerEvent) {
  if event.button != 0 { return }
  editor.finish_typing()
  @pointers.press(event)
  if @grip is :nothing { @grip = :board }
}

pub fn move(event: PointerEvent) {
  motion = @pointers.move(event) else return
  camera.follow(motion)
}

pub fn lift(event: PointerEvent) {
  if @pointers.lift(event) { tap(event) }
  if @pointers.count() == 0 { @grip = :nothing }
}

pub fn cancel(event: PointerEvent) {
  @pointers.cancel(event)
  @grip = :nothing
}

fn tap(event: PointerEvent) {
  match copy @grip {
    :nothing => {}
    :variable(id) => editor.pick(id)
    :arrow(arrow) => editor.select(:arrow(arrow))
    :board => {
      editor.select(:nothing)
      if @taps.is_double(event) { editor.add_variable(camera.point_under(event.x, event.y)) }
    }
  }
}
