// Arranges a diagram in rows, so that every arrow points down and no variable covers another.
import ../causal/dag { Id }
import ./clearing
import ./diagram { Diagram }
import ./point { Point }
import ./shapes { Tile }

const least_column_width = 200.0
const column_gap = 40.0
const row_height = 115.0

// A longer row could run off the board, and pile up at its edge.
const max_row_width = 8000.0

// The least room that a new variable takes, and leaves to each of the others. It's wider than the
// box of "Variable 40", and taller than any box.
const elbow_width = 160.0
const elbow_height = 85.0

pub fn arrange(edit drawn: Diagram) {
  var rows = rows_of(drawn)
  for depth, row in rows { place(edit drawn, row, depth) }

  // Moving each variable toward its neighbors a few times undoes most crossings.
  for _ in 0..4 {
    for depth in 0..rows.size {
      rows[depth].sort_by(id => pull_on(drawn, id))
      place(edit drawn, rows[depth], depth)
    }
  }

  if clearing.can_clear(drawn) {
    order = rows.flat_map(row => row)
    cell = Point { x: width_of(drawn, order) / F64(order.size), y: row_height }
    clearing.clear_arrows(edit drawn, order, cell)
  }
}

fn column_width(drawn: Diagram, id: Id) -> F64 {
  max(least_column_width, Tile.with_room_for_caption(drawn.variables[id]).width + column_gap)
}

fn width_of(drawn: Diagram, row: [Id]) -> F64 { row.sum(id => column_width(drawn, id)) }

// Each row has the variables whose causes are all in the rows above, or as many as fit.
fn rows_of(drawn: Diagram) -> List<List<Id>> {
  var rows = List<List<Id>>(), waiting = drawn.variables.keys()
  while not waiting.is_empty() {
    var row = waiting.filter(id => not drawn.graph.parents(id).any(parent => waiting.has(parent)))
    while width_of(drawn, row) > max_row_width { _ = row.pop() }
    waiting.retain(id => not row.has(id))
    rows.push(row)
  }

  rows
}

fn place(edit drawn: Diagram, row: [Id], depth: Int) {
  var left = -width_of(drawn, row) / 2.0
  for id in row {
    width = column_width(drawn, id)
    drawn.move(id, Point { x: left + width / 2.0, y: F64(depth) * row_height })
    left += width
  }
}

fn pull_on(drawn: Diagram, id: Id) -> Int {
  near = drawn.graph.neighbors(id) + [id]
  mean = near.sum(other => drawn.variables[other].at.x) / F64(near.size)
  mean.round().to_int() else panic("every variable is on the board")
}

// The nearest place to `wanted` where a new variable won't cover another.
pub fn free_spot(drawn: Diagram, wanted: Point) -> Point {
  taken = shapes.tiles(drawn).map((_, tile) => with_elbow_room(tile))
  var turn = 0.0
  loop {
    spot = wanted.plus(Point { x: turn.cos(), y: turn.sin() }.times(turn * 6.0))
    needed = with_elbow_room(Tile { center: spot })
    if not taken.any(other => other.is_within(0.0, needed)) { return spot }
    turn += 0.4
  }
}

fn with_elbow_room(tile: Tile) -> Tile {
  Tile { center: tile.center, width: max(tile.width, elbow_width), height: elbow_height }
}
