// Reads a diagram from text, in the part of DAGitty's notation that this page has a use for. The
// same text is what's saved in the browser and put in a link.
//
//     dag {
//       "Screen use" [exposure, pos="0,120"]
//       Age -> { "Screen use" Sleep }
//     }
import unicode
import ../causal/dag { Arrow, Id }
import ../diagram/diagram { Diagram, Role, Strength }
import ../diagram/point { Point }
import ./placing
import ./tokens { Token, Unreadable }
import ./writer { keyword }

// Arranging can take a tenth of a second, so it can be left out while she's still typing.
pub fn parse(text: Str, is_placed: Bool = true) -> Diagram fails Unreadable {
  var reader = Reader { tokens: tokens.split(text) }
  reader.read_diagram() catch diagram.Refusal(refusal) { fail reader.problem(refusal.message()) }
  if is_placed {
    placing.place(edit reader.drawn, reader.positions, reader.has_wide_box)
  }

  reader.drawn
}

// What a statement is: names with nothing said of them, a chain of arrows, or anything else.
type Form = lone_names | chain | other

type Reader {
  tokens: List<Token>,
  at: Size = 0,
  drawn: Diagram = Diagram(),
  last_form: Form = :other,
  has_wide_box: Bool = false,
  // One half of each two-headed arrow. A minus sign on both halves would cancel out.
  unsigned: Set<Arrow> = Set(),
  // What the text has said so far, which a later line mustn't overrule.
  roles: Map<Id, Role> = Map(),
  positions: Map<Id, Point> = Map(),
  strengths: Map<Arrow, Strength> = Map(),
}

fn Reader.problem(self, message: Str) -> Unreadable {
  Unreadable { line: @tokens[max(@at - 1, 0)].line, message }
}

fn Reader.has_sign(self, sign: Str, ahead: Size = 0) -> Bool {
  @tokens.get(@at + ahead) is some(token) and token.kind == :sign and token.text == sign
}

fn Reader.has_keyword(self, word: Str, next_sign: Str) -> Bool {
  @has_sign(next_sign, ahead: 1) and @tokens[@at].kind == :bare and @tokens[@at].text == word
}

fn Reader.skip(edit self, sign: Str) -> Bool {
  if not @has_sign(sign) { return false }
  @at += 1
  true
}

fn Reader.read_word(edit self) -> Text {
  token = @tokens.get(@at) else fail @problem("The text stops too soon.")
  @at += 1
  if token.kind == :sign { fail @problem("“{token.text}” doesn't belong here.") }
  token.text
}

fn Reader.read_diagram(edit self) {
  if @has_keyword("dag", `{`) {
    @at = 2
    while not @skip(`}`) { @read_statement() }
  }

  while @at < @tokens.size { @read_statement() }
}

// In "c -> {x y} z" or "c -> x {y z}", the last names were surely meant to be on the arrow.
fn Reader.read_statement(edit self) {
  runs_on = @tokens.get(@at) is some(first) and not first.follows_break
  form = @read_form()
  is_beside_arrow = (@last_form, form) is (:chain, :lone_names) | (:lone_names, :chain)

  // The next statement has a better complaint about that.
  is_before_mistyped_arrow = ["--", "=>", "="].any(sign => @has_sign(sign))
  if runs_on and is_beside_arrow and not is_before_mistyped_arrow {
    fail @problem(
      "A name is left off the arrow beside it. Write c -> \{x y} for two arrows, put a name "
        + "that has spaces in quotation marks, or give it a line of its own."
    )
  }

  @last_form = form
}

fn Reader.read_form(edit self) -> Form {
  // Any other setting than DAGitty's bounding box could be a mistyped arrow.
  if @has_keyword("bb", "=") {
    (_, box) = @read_setting()
    numbers = parse_numbers(box else "") else []
    [low_x, _, high_x, _] = numbers else fail @problem("A bounding box is four numbers.")
    @has_wide_box = placing.is_wide(high_x - low_x)
    return :other
  }

  var left = @read_group(), arrows = List<Arrow>()
  while ["->", "<-", "<->"].first_where(sign => @has_sign(sign)) is some(sign) {
    @at += 1
    right = @read_group()
    for from in left {
      for to in right { arrows.append(@arrows_for(sign, Arrow { from, to })) }
    }

    left = right
  }

  for arrow in arrows { @drawn.connect(arrow) }
  if not @skip("[") {
    return if arrows.is_empty() { :lone_names } else { :chain }
  }

  while not @skip("]") {
    (name, value) = @read_setting()
    if arrows.is_empty() {
      @describe_variables(left, name, value)
    } else {
      @describe_arrows(arrows, name, value)
    }
  }

  if arrows.is_empty() { :other } else { :chain }
}

// A two-headed arrow is short for a shared cause that isn't measured.
fn Reader.arrows_for(edit self, sign: Str, arrow: Arrow) -> List<Arrow> {
  if sign == "->" { return [arrow] }
  if sign == "<-" { return [arrow.reversed()] }
  hidden = @drawn.add(@hidden_name(), Point {})
  @drawn.set_role(hidden, :unmeasured)
  (left, right) = (Arrow { from: hidden, to: arrow.from }, Arrow { from: hidden, to: arrow.to })
  if left != right { @unsigned.add(left) }
  [left, right]
}

// If a later line had this name too, two variables would become one.
fn Reader.hidden_name(self) -> Text {
  @drawn.unused_name("Hidden cause", reserved: @tokens.map(token => token.text))
}

fn Reader.read_group(edit self) -> List<Id> {
  if not @skip(`{`) {
    id = @read_variable()
    @refuse_second_name()
    return [id]
  }

  var ids = List<Id>()
  while not @skip(`}`) { ids.push(@read_variable()) }
  if ids.is_empty() { fail @problem("There's no variable between the braces.") }
  ids
}

// To read "a -> Sleep debt -> b" or "u, v [latent]" as two statements would change the advice.
fn Reader.refuse_second_name(self) {
  next = @tokens.get(@at) else return
  is_name = next.kind == :quoted or (is_plain_name(next.text) and not @has_keyword("bb", "="))
  if next.follows_break or not is_name { return }
  fail @problem(
    "“{@tokens[@at - 1].text}” and “{next.text}” run together. Use quotation marks if they're one "
      + "name, braces if they're a group, or a semicolon to keep them apart."
  )
}

fn Reader.read_variable(edit self) -> Id {
  name = @read_word()
  if @tokens[@at - 1].kind == :bare and not is_plain_name(name) {
    fail @problem("“{name}” isn't an arrow such as ->. If it's a name, put it in quotation marks.")
  }

  @drawn.find(name) else @drawn.add(name, Point {})
}

// Without this, a mistyped arrow, as in "a > b" or "a→b", would become a variable.
fn is_plain_name(word: Str) -> Bool {
  word.split('-').all(part => {
    part.chars.any(c => unicode.is_word_char(c) or c == '_')
      and part.chars.all(c => unicode.is_word_char(c) or c is '_' | '.' | '\'' | '’')
  })
}

fn Reader.read_setting(edit self) -> (Text, Text?) {
  name = @read_word()
  (name, if @skip("=") { @read_word() } else { none })
}

// An unknown setting is refused, since to skip a misspelled "latent" would change the advice.
fn Reader.describe_variables(edit self, ids: [Id], name: Str, value: Text?) {
  if name == "pos" {
    at = @position_in(value)
    for id in ids {
      if @positions.get_or_insert(id, at) != at {
        fail @problem("{@drawn.name(id)} can only have one position.")
      }
    }

    return
  }

  role = Role.all.first_where(known => keyword(known) == name or known.name == name)
    else fail @problem(
      "“{name}” isn't one of exposure, outcome, latent, adjusted, selected or pos."
    )
  if value is not none { fail @problem("“{name}” doesn't take a value.") }
  for id in ids {
    if role.is_studied() and @drawn.with_role(role).any(other => other != id) {
      fail @problem("There can only be one {name}.")
    }

    if @roles.get_or_insert(id, role) != role {
      fail @problem("{@drawn.name(id)} can only have one role.")
    }

    @drawn.set_role(id, role)
  }
}

fn Reader.describe_arrows(edit self, arrows: [Arrow], name: Str, value: Text?) {
  // This is where DAGitty bends the arrow. The board finds its own curves.
  if name == "pos" {
    _ = @position_in(value)
    return
  }

  if name != "beta" {
    fail @problem("“{name}” can't describe an arrow. Give the variable a line of its own.")
  }

  beta =
    parse_strength(value else "") else fail @problem("An arrow's beta is a number from -1 to 1.")
  for arrow in arrows {
    strength: Strength = if @unsigned.has(arrow) { beta.abs() } else { beta }
    if @strengths.get_or_insert(arrow, strength) != strength {
      fail @problem("An arrow can only have one beta.")
    }

    @drawn.set_strength(arrow, strength)
  }
}

fn Reader.position_in(self, value: Text?) -> Point {
  parse_point(value else "") else fail @problem("A position is two numbers, as in pos=\"40,120\".")
}

fn parse_strength(text: Str) -> Strength? {
  Strength.of(try ((try text.to_float()) * 100.0).round().to_int())
}

fn parse_numbers(text: Str) -> List<F64>? {
  var numbers = List<F64>()
  for part in text.split(',') { numbers.push(try part.trim().to_float()) }
  numbers
}

fn parse_point(text: Str) -> Point? {
  [x, y] = (try parse_numbers(text)) else return none
  at = Point { x, y }
  if at.length().is_finite() { at } else { none }
}
