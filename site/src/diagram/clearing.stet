// Moves variables until each arrow can run straight, pass behind none of them, and be clicked. The
// board draws an arrow straight whenever it can, so the places are all that has to be saved.
import math
import ../causal/dag { Id }
import ./diagram { Diagram }
import ./point { Point }
import ./shapes { Tile }

// The most that there's sure to be room for.
const max_cleared_variables = 15
const max_cleared_arrows = 30

// The least room between two boxes, and between an arrow and a box that it passes.
const box_gap = 30.0
const arrow_gap = 14.0

// Somewhere along it, an arrow is this far from all the others. A click within 8 of one hits it.
const click_gap = 20.0

// The places along an arrow that are tried for that, if its middle won't do.
const off_middle = [0.4, 0.6, 0.3, 0.7, 0.2, 0.8, 0.1, 0.9]

// A variable moves by whole rows, but by parts of a column, since a small step aside is often all
// that an arrow needs to get past it.
const steps_per_column = 4

// How many rows or columns it can go in one move. Every place within reach is tried, so the time
// grows as the square of this. Later rounds can take it farther.
const reach = 3

// Costs are in units of an arrow's length. Moving costs something, so that a tie leaves a variable
// be, but so little that a move which shortens just one arrow can pay for itself.
const cost_per_unit_moved = 0.125

// A flaw is worth avoiding: a crossing, or an arrow whose middle can't be clicked.
const flaw_cost = 150.0

// A fault mustn't be left: an arrow that passes behind a box, or can't be clicked anywhere. In the
// last round it outweighs all else. If it did from the start, variables would flee to the edges.
const fault_cost_by_round = [100.0, 200.0, 400.0, 800.0, 1600.0, 1e6]

pub fn can_clear(drawn: Diagram) -> Bool {
  drawn.variables.size <= max_cleared_variables and drawn.graph.arrows.size <= max_cleared_arrows
}

// `order` has the variables from the top down, and `cell` is a column's width and a row's height.
pub fn clear_arrows(edit drawn: Diagram, order: [Id], cell: Point) {
  var search = Search {
    tiles: order.map(id => Tile.with_room_for_caption(drawn.variables[id])),
    joins: drawn.graph.arrows.map(arrow => Join {
      upper: index_of(arrow.from, order),
      lower: index_of(arrow.to, order),
    }),
    step: Point { x: cell.x / F64(steps_per_column), y: cell.y },
  }

  search.run()
  for index, id in order { drawn.move(id, search.tiles[index].center) }
}

fn index_of(id: Id, order: [Id]) -> Size { order.find(id) else panic("every variable is in a row") }

// An arrow, by the indexes of the two tiles that it joins. `upper` is the lesser.
pub data Join { upper: Size, lower: Size }

fn Join.touches(self, index: Size) -> Bool { @upper == index or @lower == index }

// `step` is how far apart the places are that a variable may move to.
pub data Search { tiles: List<Tile>, joins: List<Join>, step: Point }

// To begin with, no boxes may overlap and every arrow must point down. Both stay so.
pub fn Search.run(edit self) {
  require @tiles.size <= max_cleared_variables

  // This ends, since each spread makes the rows farther apart.
  while @tiles.all(tile => is_on_board(tile.center)) {
    if not @has_fault() { return }
    for fault_cost in fault_cost_by_round {
      for mover in 0..@tiles.size { @improve(mover, fault_cost) }
    }

    if @has_fault() { @spread() }
  }

  for i, edit tile in @tiles { tile.center = place_on_ring(i) }
}

// The last resort. Each of these places is below the one before, and they're so far apart that all
// the arrows between them are clear, even if every name is as large as can be.
fn place_on_ring(index: Int) -> Point {
  side = if index % 2 == 0 { 1.0 } else { -1.0 }
  turn = (F64(index) + 0.5) * math.pi / F64(max_cleared_variables)
  Point { x: side * turn.sin(), y: -turn.cos() }.times(diagram.max_distance)
}

fn is_on_board(at: Point) -> Bool { max(at.x.abs(), at.y.abs()) <= diagram.max_distance }

fn Search.spread(edit self) {
  middle = shapes.around(@tiles).center
  for edit tile in @tiles { tile.center = stretched(tile.center.minus(middle)) }
  @step = stretched(@step)
}

// Boxes are wide and low, so a steeper arrow gets past them more easily.
fn stretched(at: Point) -> Point { Point { x: at.x * 1.06, y: at.y * 1.1 } }

fn Search.has_fault(self) -> Bool {
  @joins.any(join => @count_boxes_passed(join) > 0 or @where_to_click(join) == :nowhere)
}

// Moves a variable to the cheapest place within reach.
fn Search.improve(edit self, mover: Size, fault_cost: F64) {
  start = copy @tiles[mover].center
  var best = start, least = @cost(mover, fault_cost)
  for down in -reach..=reach {
    for across in -reach * steps_per_column..=reach * steps_per_column {
      shift = Point { x: F64(across) * @step.x, y: F64(down) * @step.y }
      @tiles[mover].center = start.plus(shift)
      if not @has_room(mover) { continue }
      cost = @cost(mover, fault_cost, enough: least) + shift.length() * cost_per_unit_moved
      if cost < least { (best, least) = (start.plus(shift), cost) }
    }
  }

  @tiles[mover].center = best
}

// Whether it's on the board, apart from the other boxes, below its causes and above its effects.
fn Search.has_room(self, mover: Size) -> Bool {
  if not is_on_board(@tiles[mover].center) { return false }
  for other, tile in @tiles {
    if other != mover and tile.is_within(box_gap, @tiles[mover]) { return false }
  }

  @joins.all(join => @tiles[join.lower].center.y - @tiles[join.upper].center.y > @step.y / 2.0)
}

// The price of a variable's place: its arrows' lengths, and each flaw or fault that it's part of.
// It stops counting at `enough`. Mirrored places tie except for rounding, so adding these up in
// another order would change where some variables end up.
fn Search.cost(self, mover: Size, fault_cost: F64, enough: F64 = 1e18) -> F64 {
  var total = 0.0
  for join in @joins {
    if total >= enough { return total }
    if join.touches(mover) {
      total += @line(join).length()
      for _ in 0..@count_boxes_passed(join) { total += fault_cost }
    } else if @line(join).passes(@tiles[mover]) {
      total += fault_cost
    }
  }

  for join in @joins {
    if total >= enough { return total }
    if not join.touches(mover) { continue }
    total += match @where_to_click(join) {
      :middle => 0.0
      :elsewhere => flaw_cost
      :nowhere => fault_cost
    }

    total += flaw_cost * F64(@count_crossings(join))
  }

  total
}

fn Search.count_boxes_passed(self, join: Join) -> Int {
  line = @line(join)
  var count = 0
  for index, tile in @tiles {
    if not join.touches(index) and line.passes(tile) { count += 1 }
  }

  count
}

fn Search.count_crossings(self, join: Join) -> Int {
  line = @line(join)
  @joins.count(other => line.crosses(@line(other)))
}

// She's likeliest to click an arrow's middle.
type WhereToClick = middle | elsewhere | nowhere

fn Search.where_to_click(self, join: Join) -> WhereToClick {
  if @can_click(join, 0.5) { return :middle }
  if off_middle.any(share => @can_click(join, share)) { :elsewhere } else { :nowhere }
}

// `share` is how far along the arrow the click is, from 0 to 1.
fn Search.can_click(self, join: Join, share: F64) -> Bool {
  line = @line(join)
  at = line.start.toward(line.end, share)
  not @tiles.any(tile => tile.covers(at, arrow_gap))
    and @joins.all(other => other == join or @line(other).distance_to(at) >= click_gap)
}

fn Search.line(self, join: Join) -> Line {
  Line { start: @tiles[join.upper].center, end: @tiles[join.lower].center }
}

// It runs downward, from the middle of one box to the middle of another.
type Line { start: Point, end: Point }

fn Line.length(self) -> F64 { @end.minus(@start).length() }

// How far to one side of the line a point is, times the line's length.
fn Line.side(self, at: Point) -> F64 {
  (@end.x - @start.x) * (at.y - @start.y) - (@end.y - @start.y) * (at.x - @start.x)
}

fn Line.passes(self, tile: Tile) -> Bool {
  (at, half_width, half_height) =
    (tile.center, tile.width / 2.0 + arrow_gap, tile.height / 2.0 + arrow_gap)
  @start.y - half_height <= at.y <= @end.y + half_height
    and min(@start.x, @end.x) - half_width <= at.x <= max(@start.x, @end.x) + half_width
    and @side(at).abs()
      <= (@end.x - @start.x).abs() * half_height + (@end.y - @start.y) * half_width
}

fn Line.crosses(self, other: Line) -> Bool {
  @side(other.start) * @side(other.end) < 0.0 and other.side(@start) * other.side(@end) < 0.0
}

fn Line.distance_to(self, at: Point) -> F64 {
  (run, to_point) = (@end.minus(@start), at.minus(@start))
  share = (run.x * to_point.x + run.y * to_point.y) / (run.x * run.x + run.y * run.y)
  to_point.minus(run.times(share.clamp(0.0, 1.0))).length()
}
