// What a text's statements mean. It builds the diagram as reader.stet goes through them, so that
// the first mistake in the text is the one that's reported.
import ../causal/dag { Arrow, Id }
import ../diagram/diagram { Diagram, Role, Strength }
import ../diagram/point { Point }
import ./placing
import ./tokens { Token }
import ./writer { keyword }

// As in `latent` or `beta=0.5`.
pub data Setting { name: Text, value: Text? }

// The reader adds the line.
pub data BadSetting { message: Text }

pub type Builder {
  // Its variables have no places until `finish`.
  drawn: Diagram = Diagram(),
  has_wide_box: Bool = false,
  // One half of each two-headed arrow. A minus sign on both halves would cancel out.
  unsigned: Set<Arrow> = Set(),
  // What the text has said so far, which a later line mustn't overrule.
  roles: Map<Id, Role> = Map(),
  positions: Map<Id, Point> = Map(),
  strengths: Map<Arrow, Strength> = Map(),
}

pub fn Builder.new() -> Builder { Builder {} }

pub data Counts { variables: Size, arrows: Size }

pub fn Builder.counts(self) -> Counts {
  Counts { variables: @drawn.variables.size, arrows: @drawn.graph.arrows.size }
}

pub fn Builder.finish(take self) -> Diagram {
  placing.place(edit @drawn, @positions, @has_wide_box)
  @drawn
}

// A variable is added where it's first named.
pub fn Builder.variable(edit self, name: Str) -> Id {
  @drawn.find(name) else @drawn.add(name, Point {})
}

// A two-headed arrow is short for a shared cause that isn't measured. This adds that cause, and
// returns its two arrows. Its name is none of the text's words, or two variables would become one.
pub fn Builder.add_hidden_cause(edit self, left: Id, right: Id, words: [Token]) -> List<Arrow> {
  name = @drawn.unused_name("Hidden cause", reserved: words.map(word => word.text))
  hidden = @drawn.add(name, Point {})
  @drawn.set_role(hidden, :unmeasured)
  if left != right { @unsigned.add(Arrow { from: hidden, to: left }) }
  [Arrow { from: hidden, to: left }, Arrow { from: hidden, to: right }]
}

pub fn Builder.connect(edit self, arrows: [Arrow]) {
  for arrow in arrows { @drawn.connect(arrow) }
}

pub fn Builder.set_bounding_box(edit self, value: Text?) {
  numbers = parse_numbers(value else "") else []
  [low_x, _, high_x, _] = numbers else fail bad_setting("A bounding box is four numbers.")
  @has_wide_box = placing.is_wide(high_x - low_x)
}

// An unknown setting is refused, since to skip a misspelled "latent" would change the advice.
pub fn Builder.describe_variables(edit self, ids: [Id], setting: Setting) {
  if setting.name == "pos" {
    @set_position(ids, setting.position())
  } else {
    @set_role(ids, setting)
  }
}

fn Builder.set_position(edit self, ids: [Id], at: Point) {
  for id in ids {
    if @positions.get_or_insert(id, at) != at {
      fail bad_setting("{@drawn.name(id)} can only have one position.")
    }
  }
}

fn Builder.set_role(edit self, ids: [Id], setting: Setting) {
  role = setting.role()
  for id in ids {
    if role.is_studied() and @drawn.with_role(role).any(other => other != id) {
      fail bad_setting("There can only be one {setting.name}.")
    }

    if @roles.get_or_insert(id, role) != role {
      fail bad_setting("{@drawn.name(id)} can only have one role.")
    }

    @drawn.set_role(id, role)
  }
}

pub fn Builder.describe_arrows(edit self, arrows: [Arrow], setting: Setting) {
  match setting.name {
    "beta" => @set_strength(arrows, setting.strength())
    // This is where DAGitty bends the arrow. The board finds its own curves.
    "pos" => _ = setting.position()
    else => fail bad_setting(
      "“{setting.name}” can't describe an arrow. Give the variable a line of its own."
    )
  }
}

fn Builder.set_strength(edit self, arrows: [Arrow], beta: Strength) {
  for arrow in arrows {
    strength: Strength = if @unsigned.has(arrow) { beta.abs() } else { beta }
    if @strengths.get_or_insert(arrow, strength) != strength {
      fail bad_setting("An arrow can only have one beta.")
    }

    @drawn.set_strength(arrow, strength)
  }
}

fn bad_setting(message: Str) -> BadSetting { BadSetting { message } }

fn Setting.role(self) -> Role {
  role = Role.all.first_where(known => keyword(known) == @name or known.name == @name)
    else fail bad_setting(
      "“{@name}” isn't one of exposure, outcome, latent, adjusted, selected or pos."
    )
  if @value is not none { fail bad_setting("“{@name}” doesn't take a value.") }
  role
}

fn Setting.position(self) -> Point {
  parse_point(@value else "")
    else fail bad_setting("A position is two numbers, as in pos=\"40,120\".")
}

fn Setting.strength(self) -> Strength {
  parse_strength(@value else "") else fail bad_setting("An arrow's beta is a number from -1 to 1.")
}

fn parse_strength(text: Str) -> Strength? {
  Strength.of(try ((try text.to_float()) * 100.0).round().to_int())
}

fn parse_numbers(text: Str) -> List<F64>? {
  var numbers = List<F64>()
  for part in text.split(',') { numbers.push(try part.trim().to_float()) }
  numbers
}

fn parse_point(text: Str) -> Point? {
  [x, y] = (try parse_numbers(text)) else return none
  at = Point { x, y }
  if at.length().is_finite() { at } else { none }
}
