import random
import ../causal/dag { Arrow }
import ./clearing { Join, Search }
import ./diagram { Role }
import ./helpers { points_on }
import ./shapes { Tile }

fn expect_no_overlaps(drawn: Diagram) {
  tiles = shapes.tiles(drawn)
  for a, first in tiles {
    for b, second in tiles {
      apart = first.center.minus(second.center)
      expect a == b or apart.length() > 80.0
      expect a == b
        or apart.x.abs() > (first.width + second.width) / 2.0 + 10.0
        or apart.y.abs() > (first.height + second.height) / 2.0 + 10.0
    }
  }
}

// These are the curves that the board draws, looked at every few units. A click within 8 units of
// one may hit it, so an arrow needs a stretch that's farther than that from all the others.
fn expect_every_arrow_shows(drawn: Diagram) {
  tiles = shapes.tiles(drawn)
  arrows = drawn.graph.arrows.keys()
  lines = arrows.map(arrow => {
    curve = shapes.route(tiles, arrow)
    length = curve.control.minus(curve.start).length() + curve.end.minus(curve.control).length()
    points_on(curve, (length / 4.0).ceil().to_int() else panic("a curve has a length"))
  })

  for i, arrow in arrows {
    line = lines[i]
    expect tiles[arrow.from].covers(line[0], 8.0)
      and tiles[arrow.to].covers(line[line.size - 1], 8.0)
    for id, tile in tiles {
      expect arrow.touches(id) or not line.any(at => tile.covers(at, 8.0))
    }

    others = lines[..i] + lines[i + 1..]
    expect line.chunks(3).any(stretch => {
      stretch.size == 3 and stretch.all(at => not others.any(other => is_near(at, other)))
    })
  }
}

fn is_near(at: Point, line: [Point]) -> Bool {
  var i = 0
  while i < line.size {
    distance = line[i].minus(at).length()
    if distance < 9.0 { return true }
    i += ((distance - 9.0) / 8.0).to_int_clamped(1, 10_000)
  }

  false
}

fn expect_arranged(drawn: Diagram) {
  expect drawn.graph.arrows.all(
    arrow => drawn.variables[arrow.from].at.y < drawn.variables[arrow.to].at.y
  )
  expect_no_overlaps(drawn)
  if drawn.variables.size <= 15 and drawn.graph.arrows.size <= 30 {
    expect_every_arrow_shows(drawn)
  }
}

// The last two are the widest and the tallest that a name can be.
type Naming = short | mixed | widest | tallest

fn name_for(id: Int, naming: Naming, edit rng: random.Rng) -> Text {
  first = "{Char(u32(0x4e00 + id))}"
  match naming {
    :short => "{id}"
    :mixed => "{id}" + "long name_of_a variable in_this_study".first_bytes(rng.below(38))
    :widest => first + "眠".repeat(39)
    :tallest => first + " " + "眠".repeat(38)
  }
}

// Which pairs may be joined. Layers have no arrows inside them, and a hub is on most arrows.
type Shape = any_pair | chain | layers | hubs

fn random_diagram(edit rng: random.Rng, size: Int, arrows: Int, naming: Naming) -> Diagram {
  var drawn = Diagram(), order = List.filled_by(size, i => Id(i)), pairs = List<(Int, Int)>()
  for id in 0..size {
    added = drawn.add(name_for(id, naming, edit rng), Point {})
    if rng.chance(0.3) { drawn.set_role(added, Role.all[rng.below(Role.all.size)]) }
  }

  (shape, layer_size, hub) = (Shape.all[rng.below(4)], 1 + rng.below(size), rng.below(size))
  for to in 0..size {
    for from in 0..to { pairs.push((from, to)) }
  }

  rng.shuffle(edit order)
  rng.shuffle(edit pairs)
  match shape {
    :any_pair => {}
    :chain => pairs.sort_by(((from, to)) => to != from + 1)
    :layers => pairs.retain(((from, to)) => from / layer_size != to / layer_size)
    :hubs => pairs.sort_by(((from, to)) => not [hub, layer_size].any(id => id == from or id == to))
  }

  for (from, to) in pairs[..min(arrows, pairs.size)] {
    drawn.connect(Arrow { from: order[from], to: order[to] })
  }

  drawn
}

test "an arranged diagram of up to 15 variables and 30 arrows shows every one" (seed: u32) {
  set_time_limit(120s)
  var rng = random.new(seed)
  (size, arrows) = if rng.chance(0.5) { (15, 30) } else { (1 + rng.below(15), rng.below(31)) }
  naming = Naming.all[rng.below(4)]
  var drawn = random_diagram(edit rng, size, arrows, naming)
  before = copy drawn
  arrange(edit drawn)
  expect_arranged(drawn)

  // Only the places have changed, and a mark that makes a box larger hides nothing.
  var marked = copy drawn
  for id in drawn.variables.keys() {
    marked.set_role(id, :measured)
    marked.set_role(id, :selected)
    drawn.move(id, Point {})
  }

  expect drawn == before
  expect_arranged(marked)
}

// Any diagram within the limit is a part of one of these, so this is what makes the limit sure.
test "when the search runs out of board, there's still room for every arrow between 15 variables" {
  set_time_limit(120s)
  var rng = random.new(0), drawn = Diagram()
  naming = Naming.all[each(0..4)]
  for _ in 0..15 {
    id = drawn.add(name_for(drawn.variables.size, naming, edit rng), Point {})
    drawn.set_role(id, :selected)
    for from in 0..id { drawn.connect(Arrow { from, to: id }) }
  }

  off_board = List.filled_by(15, i => Tile { center: Point { y: 1000.0 * F64(i) } })
  joins = drawn.graph.arrows.map(arrow => Join { upper: arrow.from, lower: arrow.to })
  var search = Search { tiles: off_board, joins, step: Point {} }
  search.run()
  for i, tile in search.tiles { drawn.move(Id(i), tile.center) }
  expect_arranged(drawn)
  expect_every_arrow_shows(drawn)
}

test "the largest diagram is arranged with no overlap, whatever its names" {
  set_time_limit(120s)
  var rng = random.new(each(0..3))
  var drawn = random_diagram(edit rng, 40, each(0, 39, 780), Naming.all[each(0..4)])
  arrange(edit drawn)
  expect_arranged(drawn)
}

test "variables that are added at one place don't pile up" {
  var drawn = Diagram()
  for i in 0..12 { _ = drawn.add("{i}", free_spot(drawn, Point {})) }
  expect_no_overlaps(drawn)
}

test "a variable that's added doesn't cover the end of a long name" {
  var drawn = Diagram()
  _ = drawn.add("baseline_systolic_blood_pressure", Point {})
  _ = drawn.add("Variable 10", free_spot(drawn, Point { x: each(-170.0, 170.0) }))
  expect_no_overlaps(drawn)
}
