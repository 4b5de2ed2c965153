// Arranges a diagram in rows, so that every arrow points down.
import ../causal/dag { Id }
import ./diagram { Diagram }
import ./point { Point }

const column_width = 200.0
const row_height = 115.0

pub fn tidy(edit drawn: Diagram) {
  var rows = rows_of(drawn)
  for depth, row in rows { place(edit drawn, row, depth) }

  // Moving each variable toward its neighbors a few times undoes most crossings.
  for _ in 0..4 {
    for depth in 0..rows.size {
      rows[depth].sort_by(id => pull_on(drawn, id))
      place(edit drawn, rows[depth], depth)
    }
  }
}

// Each row has the variables whose causes are all in the rows above.
fn rows_of(drawn: Diagram) -> List<List<Id>> {
  var rows = List<List<Id>>(), waiting = drawn.variables.keys()
  while not waiting.is_empty() {
    row = waiting.filter(id => not drawn.graph.parents(id).any(parent => waiting.has(parent)))
    waiting.retain(id => not row.has(id))
    rows.push(row)
  }

  rows
}

fn place(edit drawn: Diagram, row: [Id], depth: Int) {
  middle = F64(row.size - 1) / 2.0
  for i, id in row {
    drawn.move(id, Point { x: (F64(i) - middle) * column_width, y: F64(depth) * row_height })
  }
}

fn pull_on(drawn: Diagram, id: Id) -> Int {
  near = drawn.graph.neighbors(id) + [id]
  mean = near.sum(other => drawn.variables[other].at.x) / F64(near.size)
  mean.round().to_int() else panic("every variable is on the board")
}

// The nearest place to `wanted` where a new variable won't cover another.
pub fn free_spot(drawn: Diagram, wanted: Point) -> Point {
  var turn = 0.0
  loop {
    spot = wanted.plus(Point { x: turn.cos(), y: turn.sin() }.times(turn * 6.0))
    if drawn.variables.all((_, other) => are_apart(spot, other.at)) { return spot }
    turn += 0.4
  }
}

fn are_apart(a: Point, b: Point) -> Bool { (a.x - b.x).abs() >= 160.0 or (a.y - b.y).abs() >= 85.0 }
