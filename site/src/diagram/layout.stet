// Arranges a diagram in rows, so that every arrow points down and no variable covers another.
import ../causal/dag { Arrow, Id }
import ./clearing { Plan }
import ./diagram { Diagram, Variable }
import ./point { Point }
import ./shapes { Tile }

const least_column_width = 200.0
const column_gap = 40.0
const row_height = 115.0

// A longer row could run off the board, and pile up at its edge.
const max_row_width = 8000.0

pub fn arrange(edit drawn: Diagram) {
  var rows = rows_of(drawn)
  for depth, row in rows { place(edit drawn, row, depth) }

  // Moving each variable toward its neighbors a few times undoes most crossings.
  for _ in 0..4 {
    for depth in 0..rows.size {
      rows[depth].sort_by(id => pull_on(drawn, id))
      place(edit drawn, rows[depth], depth)
    }
  }

  if drawn.variables.size <= clearing.max_variables
      and drawn.graph.arrows.size <= clearing.max_arrows {
    clear_arrows(edit drawn, rows.flat_map(row => row))
  }
}

fn clear_arrows(edit drawn: Diagram, order: [Id]) {
  positions = Map.of(List.filled_by(order.size, i => i), i => (order[i], Id(i)))
  var plan = Plan {
    tiles: order.map(id => room_for(drawn, id)),
    arrows: drawn.graph.arrows.keys()
      .map(arrow => Arrow { from: positions[arrow.from], to: positions[arrow.to] }),
    step: Point { x: width_of(drawn, order) / F64(order.size) / 4.0, y: row_height },
  }

  plan.clear_arrows()
  for i, id in order { drawn.move(id, plan.tiles[i].center) }
}

// The box that a variable would have with a caption, since she may go on to mark it.
fn room_for(drawn: Diagram, id: Id) -> Tile {
  Tile.of(Variable { ..drawn.variables[id], role: :selected })
}

fn column_width(drawn: Diagram, id: Id) -> F64 {
  max(least_column_width, room_for(drawn, id).width + column_gap)
}

fn width_of(drawn: Diagram, row: [Id]) -> F64 { row.sum(id => column_width(drawn, id)) }

// Each row has the variables whose causes are all in the rows above, or as many as fit.
fn rows_of(drawn: Diagram) -> List<List<Id>> {
  var rows = List<List<Id>>(), waiting = drawn.variables.keys()
  while not waiting.is_empty() {
    var row = waiting.filter(id => not drawn.graph.parents(id).any(parent => waiting.has(parent)))
    while width_of(drawn, row) > max_row_width { _ = row.pop() }
    waiting.retain(id => not row.has(id))
    rows.push(row)
  }

  rows
}

fn place(edit drawn: Diagram, row: [Id], depth: Int) {
  var left = -width_of(drawn, row) / 2.0
  for id in row {
    width = column_width(drawn, id)
    drawn.move(id, Point { x: left + width / 2.0, y: F64(depth) * row_height })
    left += width
  }
}

fn pull_on(drawn: Diagram, id: Id) -> Int {
  near = drawn.graph.neighbors(id) + [id]
  mean = near.sum(other => drawn.variables[other].at.x) / F64(near.size)
  mean.round().to_int() else panic("every variable is on the board")
}

// The nearest place to `wanted` where a new variable won't cover another.
pub fn free_spot(drawn: Diagram, wanted: Point) -> Point {
  tiles = shapes.tiles(drawn)
  var turn = 0.0
  loop {
    spot = wanted.plus(Point { x: turn.cos(), y: turn.sin() }.times(turn * 6.0))
    if tiles.all((_, other) => is_beside(spot, other)) { return spot }
    turn += 0.4
  }
}

// A new variable's box is under 160 across.
fn is_beside(spot: Point, other: Tile) -> Bool {
  apart = spot.minus(other.center)
  apart.x.abs() >= max(160.0, other.width / 2.0 + 80.0) or apart.y.abs() >= 85.0
}
