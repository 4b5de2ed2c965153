// Reads a diagram from text, in the part of DAGitty's notation that this page has a use for. The
// same text is what's saved in the browser and put in a link.
//
//     dag {
//       "Screen use" [exposure, pos="0,120"]
//       Age -> { "Screen use" Sleep }
//     }
import unicode
import ../causal/dag { Arrow, Id }
import ../diagram/diagram { Diagram }
import ./builder { BadSetting, Builder, Counts, Setting }
import ./run_ons { Phrase }
import ./tokens { Token, Unreadable }

const arrow_signs: List<Text> = ["->", "<-", "<->"]
const mistyped_arrows: List<Text> = ["--", "=>", "="]

const cut_short = "The text stops too soon."

pub fn parse(text: Str) -> Diagram fails Unreadable { read_all(text).finish() }

// A link's text always has braces. If it was cut before them, `parse` would take its "dag" for a
// variable.
pub fn parse_link(text: Str) -> Diagram fails Unreadable {
  if not text.has('{') { fail Unreadable { line: 1, message: cut_short } }
  parse(text)
}

// Refuses just what `parse` does. It's quick enough to follow her typing, since it arranges
// nothing.
pub fn count(text: Str) -> Counts fails Unreadable { read_all(text).counts() }

fn read_all(text: Str) -> Builder fails Unreadable {
  var reader = Reader { tokens: tokens.split(text) }
  reader.read_diagram() catch problem {
    fail match problem {
      Unreadable(own) => own
      BadSetting(setting) => reader.problem(setting.message)
      diagram.Refusal(refusal) => reader.problem(refusal.message())
    }
  }

  reader.builder
}

type Reader { tokens: List<Token>, at: Size = 0, builder: Builder = Builder() }

// A mistake is put on the line of the last token that was read.
fn Reader.problem(self, message: Str) -> Unreadable {
  Unreadable { line: @tokens[max(@at - 1, 0)].line, message }
}

fn Reader.has_sign(self, sign: Str, ahead: Size = 0) -> Bool {
  @tokens.get(@at + ahead) is some(token) and token.kind == :sign and token.text == sign
}

fn Reader.has_keyword(self, word: Str, next_sign: Str) -> Bool {
  @has_sign(next_sign, ahead: 1) and @tokens[@at].kind == :bare and @tokens[@at].text == word
}

fn Reader.skip(edit self, sign: Str) -> Bool {
  if not @has_sign(sign) { return false }
  @at += 1
  true
}

fn Reader.read_word(edit self) -> Text {
  token = @tokens.get(@at) else fail @problem(cut_short)
  if token.kind == :sign { fail misplaced(token) }
  @at += 1
  token.text
}

fn misplaced(sign: Token) -> Unreadable {
  Unreadable { line: sign.line, message: "“{sign.text}” doesn't belong here." }
}

fn Reader.read_diagram(edit self) {
  var is_in_braces = @has_keyword("dag", `{`), previous = Phrase.other
  if is_in_braces { @at = 2 }
  while is_in_braces or @at < @tokens.size {
    if is_in_braces and @skip(`}`) {
      is_in_braces = false
      continue
    }

    start = @at
    statement = @read_statement()
    @refuse_mistyped_arrow()
    @refuse_run_on(previous, statement, start)
    previous = statement
  }
}

// A statement that stops at a mistyped arrow isn't what she meant, so it's judged no further.
fn Reader.refuse_mistyped_arrow(self) {
  if mistyped_arrows.any(sign => @has_sign(sign)) { fail misplaced(@tokens[@at]) }
}

// It's asked as soon as both phrases are known, which for two names is before the first one's
// statement has drawn its arrows. `start` is where the second phrase begins.
fn Reader.refuse_run_on(self, before: Phrase, after: Phrase, start: Size) {
  if @tokens.get(start)?.follows_break == true { return }
  if run_ons.complaint(before, after) is some(message) { fail @problem(message) }
}

fn Reader.read_statement(edit self) -> Phrase {
  if @has_bounding_box() {
    @builder.set_bounding_box(@read_setting().value)
    return :other
  }

  ids = @read_group()
  if @next_arrow_sign() is not none {
    @read_chain(ids)
    return :chain
  }

  if not @skip("[") { return :lone_names }
  while not @skip("]") { @builder.describe_variables(ids, @read_setting()) }
  :other
}

// No other setting may stand alone, since `c = y` could be a mistyped arrow.
fn Reader.has_bounding_box(self) -> Bool { @has_keyword("bb", "=") }

fn Reader.next_arrow_sign(self) -> Text? { arrow_signs.first_where(sign => @has_sign(sign)) }

// Reads on from a chain's first group, to the end of its settings.
fn Reader.read_chain(edit self, take first: List<Id>) {
  var left = first, arrows = List<Arrow>()
  while @next_arrow_sign() is some(sign) {
    @at += 1
    right = @read_group()
    for from in left {
      for to in right { arrows.append(@arrows_for(from, sign, to)) }
    }

    left = right
  }

  @builder.connect(arrows)
  if not @skip("[") { return }
  while not @skip("]") { @builder.describe_arrows(arrows, @read_setting()) }
}

fn Reader.arrows_for(edit self, left: Id, sign: Str, right: Id) -> List<Arrow> {
  match sign {
    "->" => [Arrow { from: left, to: right }]
    "<-" => [Arrow { from: right, to: left }]
    else => @builder.add_hidden_cause(left, right, @tokens)
  }
}

fn Reader.read_group(edit self) -> List<Id> {
  if not @skip(`{`) {
    id = @read_variable()
    @refuse_run_on(:name(@tokens[@at - 1].text), @next_phrase(), @at)
    return [id]
  }

  var ids = List<Id>()
  while not @skip(`}`) { ids.push(@read_variable()) }
  if ids.is_empty() { fail @problem("There's no variable between the braces.") }
  ids
}

// All that can be told before it's read is whether it's a name.
fn Reader.next_phrase(self) -> Phrase {
  next = @tokens.get(@at) else return :other
  is_name = next.kind == :quoted or (is_plain_name(next.text) and not @has_bounding_box())
  if is_name { :name(next.text) } else { :other }
}

fn Reader.read_variable(edit self) -> Id {
  name = @read_word()
  if @tokens[@at - 1].kind == :bare and not is_plain_name(name) {
    fail @problem("“{name}” isn't an arrow such as ->. If it's a name, put it in quotation marks.")
  }

  @builder.variable(name)
}

// Without this, a mistyped arrow, as in "a > b" or "a→b", would become a variable.
fn is_plain_name(word: Str) -> Bool {
  word.split('-').all(part => {
    part.chars.any(c => unicode.is_word_char(c) or c == '_')
      and part.chars.all(c => unicode.is_word_char(c) or c is '_' | '.' | '\'' | '’')
  })
}

fn Reader.read_setting(edit self) -> Setting {
  name = @read_word()
  Setting { name, value: if @skip("=") { @read_word() } else { none } }
}
