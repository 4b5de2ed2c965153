// The boxes and curves that a diagram is drawn with.
import ../causal/dag { Arrow, Id }
import ./diagram { Diagram, Variable }
import ./point { Point }

pub const line_height = 19.0
pub const caption_height = 15.0
const caption_width = 60.0

// An arrow takes the first of these sideways bends that keeps it clear of the other boxes.
const bends = [0.0, 60.0, -60.0, 120.0, -120.0, 200.0, -200.0, 300.0, -300.0]
const head_length = 12.0

pub data Tile { center: Point, width: F64 = 0.0, height: F64 = 0.0, lines: List<Text> = [] }

pub fn Tile.of(variable: Variable) -> Tile { tile_for(variable, variable.role.caption is not none) }

// Arranging leaves this much room for every variable, since she may go on to mark it.
pub fn Tile.with_room_for_caption(variable: Variable) -> Tile { tile_for(variable, true) }

fn tile_for(variable: Variable, has_caption: Bool) -> Tile {
  lines = wrap(variable.name)
  var widest = if has_caption { caption_width } else { 44.0 }
  for line in lines { widest = max(widest, text_width(line)) }
  Tile {
    center: variable.at,
    width: widest + 34.0,
    height: F64(lines.size) * line_height + 22.0 + if has_caption { caption_height } else { 0.0 },
    lines,
  }
}

pub fn tiles(drawn: Diagram) -> Map<Id, Tile> {
  Map.of(drawn.variables.keys(), id => (id, Tile.of(drawn.variables[id])))
}

// The smallest box that holds all of these.
pub fn around(all: [Tile]) -> Tile {
  var low = all.first()?.center else Point {}
  var high = low
  for tile in all {
    half = Point { x: tile.width / 2.0, y: tile.height / 2.0 }
    low = Point { x: min(low.x, tile.center.x - half.x), y: min(low.y, tile.center.y - half.y) }
    high = Point { x: max(high.x, tile.center.x + half.x), y: max(high.y, tile.center.y + half.y) }
  }

  Tile { center: low.toward(high, 0.5), width: high.x - low.x, height: high.y - low.y }
}

pub fn Tile.covers(self, at: Point, margin: F64) -> Bool {
  (at.x - @center.x).abs() <= @width / 2.0 + margin
    and (at.y - @center.y).abs() <= @height / 2.0 + margin
}

pub fn Tile.is_within(self, gap: F64, other: Tile) -> Bool {
  (other.center.x - @center.x).abs() < (@width + other.width) / 2.0 + gap
    and (other.center.y - @center.y).abs() < (@height + other.height) / 2.0 + gap
}

// Breaks a long name at the space that's nearest its middle.
fn wrap(name: Str) -> List<Text> {
  if name.char_count() <= 12 { return [name] }
  words = name.split(' ').list()
  var choices = List<List<Text>>()
  for cut in 1..words.size {
    choices.push([words[..cut].join(" "), words[cut..].join(" ")])
  }

  choices.min_by(lines => max(lines[0].size, lines[1].size)) else [name]
}

// A generous guess, since fonts differ from one device to the next.
fn text_width(text: Str) -> F64 {
  var width = 0.0
  for letter in text.chars { width += letter_width(letter) }
  width
}

fn letter_width(letter: Char) -> F64 {
  match letter {
    ' ' | 'i' | 'j' | 'l' | 'f' | 't' | 'r' | 'I' => 5.5
    'm' | 'w' | 'M' | 'W' => 14.5
    'A'..='Z' => 11.5
    else => if letter >= '⺀' { 17.0 } else { 9.5 }
  }
}

// A quadratic curve, which bends toward `control` without reaching it.
pub data Curve { start: Point, control: Point, end: Point }

pub fn route(all: Map<Id, Tile>, arrow: Arrow) -> Curve {
  (from, to) = (all[arrow.from], all[arrow.to])
  bend = bends.first_where(sideways => {
    curve = bent(from.center, to.center, sideways)
    not all.any((id, tile) => not arrow.touches(id) and curve.crosses(tile))
  })

  between(from, to, bend: bend else 0.0)
}

// The curve from the edge of one box to the edge of the other.
pub fn between(from: Tile, to: Tile, bend: F64 = 0.0) -> Curve {
  whole = bent(from.center, to.center, bend)

  // However long an arrow is, it has to reach its boxes.
  step = min(0.005, 4.0 / to.center.minus(from.center).length())
  var first = 0.0, last = 1.0
  while first < 0.95 and from.covers(whole.at(first), 2.0) { first += step }
  while last > first + 0.02 and to.covers(whole.at(last), 3.0) { last -= step }
  Curve { start: whole.at(first), control: whole.blend(first, last), end: whole.at(last) }
}

fn bent(start: Point, end: Point, bend: F64) -> Curve {
  Curve {
    start,
    control: start.toward(end, 0.5).plus(across(direction(start, end)).times(bend)),
    end,
  }
}

fn direction(from: Point, to: Point) -> Point {
  step = to.minus(from)
  step.times(1.0 / max(step.length(), 0.001))
}

fn across(step: Point) -> Point { Point { x: step.y, y: -step.x } }

fn Curve.at(self, share: F64) -> Point { @blend(share, share) }

// The control point of the part of the curve between two shares of the way along it.
fn Curve.blend(self, first: F64, last: F64) -> Point {
  @start.toward(@control, first).toward(@control.toward(@end, first), last)
}

fn Curve.crosses(self, tile: Tile) -> Bool {
  for step in 1..20 {
    if tile.covers(@at(F64(step) / 20.0), 6.0) { return true }
  }

  false
}

// SVG path data for the line, which stops inside the head so that the tip stays sharp.
pub fn Curve.line(self) -> Text {
  neck = @end.minus(direction(@control, @end).times(head_length - 2.0))
  "M{pair(@start)} Q{pair(@control)} {pair(neck)}"
}

pub fn Curve.head(self) -> Text {
  forward = direction(@control, @end)
  base = @end.minus(forward.times(head_length))
  wing = across(forward).times(5.5)
  "M{pair(@end)} L{pair(base.plus(wing))} L{pair(base.minus(wing))} Z"
}

fn pair(at: Point) -> Text { "{at.x.to_fixed(1)},{at.y.to_fixed(1)}" }
