// Which part of the board is in view. Stet's Zoomable won't do here, since it's for a picture that
// has edges, and takes the double click that adds a variable.
import extra/gestures { Motion, Placement }
import ../diagram/point { Point }
import ../diagram/shapes
import ../document

const min_scale = 0.05
const max_scale = 3.0
const max_fitted_scale = 1.15
const margin = 34.0

pub var place = Placement {}

// The size of the board on the screen, in pixels.
var frame = Point { x: 800.0, y: 600.0 }

// Until she pans or zooms, the diagram is fitted again whenever the board changes size.
var is_fitted = true

pub live middle = point_under(@frame.x / 2.0, @frame.y / 2.0)
pub live can_zoom_in = @place.scale < max_scale

task fit_each_new_diagram {
  restart on document.edition

  fit()
}

pub fn point_under(x: F64, y: F64) -> Point {
  found = @place.point_under(x, y)
  Point { x: found.0, y: found.1 }
}

pub fn resize(width: F64, height: F64) {
  if width < 1.0 or height < 1.0 { return }
  @frame = Point { x: width, y: height }
  if @is_fitted { fit() }
}

pub fn follow(motion: Motion) {
  @is_fitted = false
  @place.follow(motion, min_scale: min_scale, max_scale: max_scale)
}

pub fn zoom(scale: F64) {
  follow(Motion { x: @frame.x / 2.0, y: @frame.y / 2.0, scale })
}

// The arrow keys pan, + and - zoom, and 0 shows all.
pub fn press(event: KeyEvent) {
  motion = gestures.key(event, @frame.x, @frame.y) else return
  event.prevent_default()
  if event.key == "0" { fit() } else { follow(motion) }
}

pub fn bring_into_view(at: Point) {
  (low, high) = (point_under(margin, margin), point_under(@frame.x - margin, @frame.y - margin))
  if not (low.x <= at.x <= high.x and low.y <= at.y <= high.y) { fit() }
}

// Brings the whole diagram into view.
pub fn fit() {
  all = shapes.around(shapes.tiles(document.drawn).values())
  tightest = min(@frame.x / (all.width + 2.0 * margin), @frame.y / (all.height + 2.0 * margin))
  scale = tightest.clamp(min_scale, max_fitted_scale)
  origin = @frame.times(0.5).minus(all.center.times(scale))
  @place = Placement { x: origin.x, y: origin.y, scale }
  @is_fitted = true
}
