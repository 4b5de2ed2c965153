// Where the variables of a text go on the board.
import ../causal/dag { Id }
import ../diagram/diagram { Diagram }
import ../diagram/layout
import ../diagram/point { Point }

// DAGitty's own diagrams are only a few units across, so a drawing that's narrower than this is
// spread out, unless its bounding box shows that it's meant to be so small.
const least_span = 40.0
const spread_span = 900.0

// `positions` are the ones that the text gave. If any is missing, all the variables are arranged.
pub fn place(edit drawn: Diagram, positions: Map<Id, Point>, has_wide_box: Bool) {
  if positions.size < drawn.variables.size {
    layout.arrange(edit drawn)
    return
  }

  points = positions.values()
  if has_wide_box or not is_tiny(points) {
    for id, at in positions { drawn.move(id, at) }
    return
  }

  scale = spread_span / span_of(points)
  for id, at in positions { drawn.move(id, at.minus(points[0]).times(scale)) }
}

pub fn is_wide(box_width: F64) -> Bool { box_width >= least_span }

// Points that are all at one place have no shape to spread out.
pub fn is_tiny(points: [Point]) -> Bool { 0.01 < span_of(points) < least_span }

// The greatest distance between two of them.
fn span_of(points: [Point]) -> F64 {
  var span = 0.0
  for a in points {
    for b in points { span = max(span, a.minus(b).length()) }
  }

  span
}
