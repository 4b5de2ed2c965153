// Moves variables until each arrow can run straight, pass behind none of them, and be clicked. The
// board draws an arrow straight whenever it can, so the places are all that has to be saved.
import math
import ../causal/dag { Arrow, Id }
import ./diagram
import ./point { Point }
import ./shapes { Tile }

// The most that there's sure to be room for.
pub const max_variables = 15
pub const max_arrows = 30

// The least room between two boxes, and between an arrow and a box that it passes.
const box_gap = 30.0
const arrow_gap = 14.0

// Somewhere along it, an arrow is this far from all the others. A click within 8 of one hits it.
const click_gap = 20.0

// The places along an arrow that are tried for that. She's likeliest to click its middle.
const shares = [0.5, 0.4, 0.6, 0.3, 0.7, 0.2, 0.8, 0.1, 0.9]

// A place costs the length of the variable's arrows, and more for each flaw or fault. A crossing is
// a flaw, and so is an arrow whose middle can't be clicked. A fault is what mustn't be left.
const flaw_cost = 150.0
const full_fault_cost = 1e6

// If faults cost that much from the start, variables would flee to the edges, and stay there.
const rising_fault_costs = [100.0, 200.0, 400.0, 800.0, 1600.0, full_fault_cost]

// The tiles are in an order in which every arrow points forward, and an arrow's ends are positions
// in that list. `step` is how far apart the places are that a variable may move to.
pub data Plan { tiles: List<Tile>, arrows: List<Arrow>, step: Point }

// To begin with, no boxes may overlap and every arrow must point down. Both stay so.
pub fn Plan.clear_arrows(edit self) {
  require @tiles.size <= max_variables

  // This ends, since each spread makes the rows farther apart.
  while @tiles.all(tile => is_on_board(tile.center)) {
    if @is_clear() { return }
    for fault_cost in rising_fault_costs {
      for id in @ids() { @improve(id, fault_cost) }
    }

    if not @is_clear() { @spread() }
  }

  for i, edit tile in @tiles { tile.center = place_on_ring(i) }
}

// The last resort. Each of these places is below the one before, and they're so far apart that all
// the arrows between them are clear, even if every name is as large as can be.
fn place_on_ring(index: Int) -> Point {
  side = if index % 2 == 0 { 1.0 } else { -1.0 }
  turn = (F64(index) + 0.5) * math.pi / F64(max_variables)
  Point { x: side * turn.sin(), y: -turn.cos() }.times(diagram.max_distance)
}

fn Plan.ids(self) -> List<Id> { List.filled_by(@tiles.size, i => Id(i)) }

fn is_on_board(at: Point) -> Bool { max(at.x.abs(), at.y.abs()) <= diagram.max_distance }

fn Plan.spread(edit self) {
  middle = shapes.around(@tiles).center
  for edit tile in @tiles { tile.center = stretched(tile.center.minus(middle)) }
  @step = stretched(@step)
}

// Boxes are wide and low, so a steeper arrow gets past them more easily.
fn stretched(at: Point) -> Point { Point { x: at.x * 1.06, y: at.y * 1.1 } }

fn Plan.is_clear(self) -> Bool {
  @ids().all(id => @cost(id, full_fault_cost) < full_fault_cost)
}

// Moves a variable to the best place nearby. Moving costs a little, so that a tie leaves it be.
fn Plan.improve(edit self, id: Id, fault_cost: F64) {
  start = copy @tiles[id].center
  var best = start, least = @cost(id, fault_cost)
  for down in -3..=3 {
    for across in -12..=12 {
      shift = Point { x: F64(across) * @step.x, y: F64(down) * @step.y }
      @tiles[id].center = start.plus(shift)
      if not @has_room(id) { continue }
      cost = @cost(id, fault_cost, enough: least) + shift.length() / 8.0
      if cost < least { (best, least) = (start.plus(shift), cost) }
    }
  }

  @tiles[id].center = best
}

// Whether it's on the board, apart from the other boxes, below its causes and above its effects.
fn Plan.has_room(self, id: Id) -> Bool {
  if not is_on_board(@tiles[id].center) { return false }
  for other, tile in @tiles {
    if other != id and tile.is_within(box_gap, @tiles[id]) { return false }
  }

  @arrows.all(arrow => @tiles[arrow.to].center.y - @tiles[arrow.from].center.y > @step.y / 2.0)
}

// Stops counting once it has reached `enough`.
fn Plan.cost(self, id: Id, fault_cost: F64, enough: F64 = 1e18) -> F64 {
  var total = 0.0
  for arrow in @arrows {
    if total >= enough { return total }
    line = @line(arrow)
    if arrow.touches(id) { total += line.end.minus(line.start).length() }
    for other, tile in @tiles {
      is_concerned = (arrow.touches(id) or other == id) and not arrow.touches(Id(other))
      if is_concerned and line.passes(tile) { total += fault_cost }
    }
  }

  for arrow in @arrows {
    if total >= enough { return total }
    if not arrow.touches(id) { continue }
    total += match @place_to_click(arrow) {
      none => fault_cost
      some(share) => if share == 0.5 { 0.0 } else { flaw_cost }
    }

    total += flaw_cost * F64(@arrows.count(other => @line(arrow).crosses(@line(other))))
  }

  total
}

fn Plan.place_to_click(self, arrow: Arrow) -> F64? {
  line = @line(arrow)
  shares.first_where(share => {
    at = line.start.toward(line.end, share)
    not @tiles.any(tile => tile.covers(at, arrow_gap))
      and @arrows.all(other => other == arrow or @line(other).distance_to(at) >= click_gap)
  })
}

fn Plan.line(self, arrow: Arrow) -> Line {
  Line { start: @tiles[arrow.from].center, end: @tiles[arrow.to].center }
}

// It runs downward, from the middle of one box to the middle of another.
type Line { start: Point, end: Point }

// How far to one side of the line a point is, times the line's length.
fn Line.side(self, at: Point) -> F64 {
  (@end.x - @start.x) * (at.y - @start.y) - (@end.y - @start.y) * (at.x - @start.x)
}

fn Line.passes(self, tile: Tile) -> Bool {
  (at, half_width, half_height) =
    (tile.center, tile.width / 2.0 + arrow_gap, tile.height / 2.0 + arrow_gap)
  @start.y - half_height <= at.y <= @end.y + half_height
    and min(@start.x, @end.x) - half_width <= at.x <= max(@start.x, @end.x) + half_width
    and @side(at).abs()
      <= (@end.x - @start.x).abs() * half_height + (@end.y - @start.y) * half_width
}

fn Line.crosses(self, other: Line) -> Bool {
  @side(other.start) * @side(other.end) < 0.0 and other.side(@start) * other.side(@end) < 0.0
}

fn Line.distance_to(self, at: Point) -> F64 {
  (run, to_point) = (@end.minus(@start), at.minus(@start))
  share = (run.x * to_point.x + run.y * to_point.y) / (run.x * run.x + run.y * run.y)
  to_point.minus(run.times(share.clamp(0.0, 1.0))).length()
}
