// Reads a diagram from text, in the part of DAGitty's notation that this page has a use for. The
// same text is what's saved in the browser and put in a link.
//
//     dag {
//       "Screen use" [exposure, pos="0,120"]
//       Age -> { "Screen use" Sleep }
//     }
import unicode
import ../causal/dag { Arrow, Id }
import ../diagram/diagram { Diagram }
import ./builder { BadSetting, Builder, Counts, Setting }
import ./tokens { Token, Unreadable }

const cut_short = "The text stops too soon."

pub fn parse(text: Str) -> Diagram fails Unreadable { read_all(text).finish() }

// A link's text always has braces. If it was cut before them, `parse` would take its "dag" for a
// variable.
pub fn parse_link(text: Str) -> Diagram fails Unreadable {
  if not text.has('{') { fail Unreadable { line: 1, message: cut_short } }
  parse(text)
}

// Refuses just what `parse` does. It's quick enough to follow her typing, since it arranges
// nothing.
pub fn count(text: Str) -> Counts fails Unreadable { read_all(text).counts() }

fn read_all(text: Str) -> Builder fails Unreadable {
  var reader = Reader { tokens: tokens.split(text) }
  reader.read_diagram() catch problem {
    fail match problem {
      Unreadable(own) => own
      BadSetting(setting) => reader.problem(setting.message)
      diagram.Refusal(refusal) => reader.problem(refusal.message())
    }
  }

  reader.builder
}

// What a statement is: names with nothing said of them, a chain of arrows, or anything else.
type Form = lone_names | chain | other

type Reader {
  tokens: List<Token>,
  at: Size = 0,
  builder: Builder = Builder(),
  last_form: Form = :other,
}

fn Reader.problem(self, message: Str) -> Unreadable {
  Unreadable { line: @tokens[max(@at - 1, 0)].line, message }
}

fn Reader.has_sign(self, sign: Str, ahead: Size = 0) -> Bool {
  @tokens.get(@at + ahead) is some(token) and token.kind == :sign and token.text == sign
}

fn Reader.has_keyword(self, word: Str, next_sign: Str) -> Bool {
  @has_sign(next_sign, ahead: 1) and @tokens[@at].kind == :bare and @tokens[@at].text == word
}

fn Reader.skip(edit self, sign: Str) -> Bool {
  if not @has_sign(sign) { return false }
  @at += 1
  true
}

fn Reader.read_word(edit self) -> Text {
  token = @tokens.get(@at) else fail @problem(cut_short)
  @at += 1
  if token.kind == :sign { fail @problem("“{token.text}” doesn't belong here.") }
  token.text
}

fn Reader.read_diagram(edit self) {
  if @has_keyword("dag", `{`) {
    @at = 2
    while not @skip(`}`) { @read_statement() }
  }

  while @at < @tokens.size { @read_statement() }
}

// In "c -> {x y} z" or "c -> x {y z}", the last names were surely meant to be on the arrow.
fn Reader.read_statement(edit self) {
  runs_on = @tokens.get(@at) is some(first) and not first.follows_break
  form = @read_form()
  is_beside_arrow = (@last_form, form) is (:chain, :lone_names) | (:lone_names, :chain)

  // The next statement has a better complaint about that.
  is_before_mistyped_arrow = ["--", "=>", "="].any(sign => @has_sign(sign))
  if runs_on and is_beside_arrow and not is_before_mistyped_arrow {
    fail @problem(
      "A name is left off the arrow beside it. Write c -> \{x y} for two arrows, put a name "
        + "that has spaces in quotation marks, or give it a line of its own."
    )
  }

  @last_form = form
}

fn Reader.read_form(edit self) -> Form {
  // Any other setting than DAGitty's bounding box could be a mistyped arrow.
  if @has_keyword("bb", "=") {
    @builder.set_bounding_box(@read_setting().value)
    return :other
  }

  var left = @read_group(), arrows = List<Arrow>()
  while ["->", "<-", "<->"].first_where(sign => @has_sign(sign)) is some(sign) {
    @at += 1
    right = @read_group()
    for from in left {
      for to in right { arrows.append(@arrows_for(from, sign, to)) }
    }

    left = right
  }

  @builder.connect(arrows)
  if not @skip("[") {
    return if arrows.is_empty() { :lone_names } else { :chain }
  }

  while not @skip("]") {
    setting = @read_setting()
    if arrows.is_empty() {
      @builder.describe_variables(left, setting)
    } else {
      @builder.describe_arrows(arrows, setting)
    }
  }

  if arrows.is_empty() { :other } else { :chain }
}

fn Reader.arrows_for(edit self, left: Id, sign: Str, right: Id) -> List<Arrow> {
  match sign {
    "->" => [Arrow { from: left, to: right }]
    "<-" => [Arrow { from: right, to: left }]
    else => @builder.add_hidden_cause(left, right, @tokens)
  }
}

fn Reader.read_group(edit self) -> List<Id> {
  if not @skip(`{`) {
    id = @read_variable()
    @refuse_second_name()
    return [id]
  }

  var ids = List<Id>()
  while not @skip(`}`) { ids.push(@read_variable()) }
  if ids.is_empty() { fail @problem("There's no variable between the braces.") }
  ids
}

// To read "a -> Sleep debt -> b" or "u, v [latent]" as two statements would change the advice.
fn Reader.refuse_second_name(self) {
  next = @tokens.get(@at) else return
  is_name = next.kind == :quoted or (is_plain_name(next.text) and not @has_keyword("bb", "="))
  if next.follows_break or not is_name { return }
  fail @problem(
    "“{@tokens[@at - 1].text}” and “{next.text}” run together. Use quotation marks if they're one "
      + "name, braces if they're a group, or a semicolon to keep them apart."
  )
}

fn Reader.read_variable(edit self) -> Id {
  name = @read_word()
  if @tokens[@at - 1].kind == :bare and not is_plain_name(name) {
    fail @problem("“{name}” isn't an arrow such as ->. If it's a name, put it in quotation marks.")
  }

  @builder.variable(name)
}

// Without this, a mistyped arrow, as in "a > b" or "a→b", would become a variable.
fn is_plain_name(word: Str) -> Bool {
  word.split('-').all(part => {
    part.chars.any(c => unicode.is_word_char(c) or c == '_')
      and part.chars.all(c => unicode.is_word_char(c) or c is '_' | '.' | '\'' | '’')
  })
}

fn Reader.read_setting(edit self) -> Setting {
  name = @read_word()
  Setting { name, value: if @skip("=") { @read_word() } else { none } }
}
