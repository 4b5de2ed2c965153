import ../diagram/diagram { Role, Strength }
import ../diagram/point { Point }
import ./writer { write }

fn arrows_in(text: Str) -> List<Text> {
  drawn = parse(text)
  drawn.graph.arrows.map(arrow => drawn.names([arrow.from, arrow.to]).join(">"))
}

expect arrows_in("") == []
expect arrows_in(`a->b<-c; {a c} -> "d -> e"`) == ["a>b", "c>b", "a>d -> e", "c>d -> e"]

test "a two-headed arrow becomes an unmeasured shared cause" {
  expect arrows_in("a <-> b") == ["Hidden cause 1>a", "Hidden cause 1>b"]
  expect parse("a <-> b").with_role(:unmeasured) == [2]
}

test "what DAGitty exports is read, and spread out to fill the board" {
  drawn = parse(
    [
      `dag {`, `bb="0,0,1,1"`, `D [outcome,pos="0.600,0.000"]`, `E [exposure,pos="-0.300,0.000"]`,
      `E -> D [pos="0.1,0.2"]`, `}`,
    ].join("\r\n")
  )
  expect drawn.variables.values() == [
    diagram.Variable { name: "D", role: :outcome, at: Point {} },
    diagram.Variable { name: "E", role: :cause, at: Point { x: -900.0 } },
  ]
}

test "two variables that she has put close together are read back where they were" {
  var drawn = Diagram()
  _ = drawn.add("a", Point { x: 290.0, y: 180.0 })
  _ = drawn.add("b", Point { x: 300.0, y: 200.0 })
  expect write(drawn).contains(`bb="-5000,-5000,5000,5000"`)
  expect parse(write(drawn)) == drawn
}

test "a small drawing that's far from the origin keeps its shape when it's spread out" {
  drawn = parse(`a [pos="100,100"] b [pos="101,100"]`)
  expect drawn.variables[1].at.minus(drawn.variables[0].at) == Point { x: 900.0 }
}

fn complaint(text: Str) -> Text {
  _ = parse(text) catch problem { return "{problem.line}: {problem.message}" }
  "none"
}

test "counting finds what parsing would, and the same mistake" {
  expect count("a <-> b -> c") == Counts { variables: 4, arrows: 3 }
  expect count("a\nb [latnet]") fails Unreadable { line: 2, .. }
}

test "a mistake is reported with its line" {
  expect complaint("a -> b\nb -> a\nc")
    == "2: Nothing can cause itself, and that arrow would close a circle: b → a → b."
  expect complaint("a\n\"b") == "2: A quotation mark isn't closed."
  expect complaint("a -- b") == "1: “--” doesn't belong here."
  expect complaint(`dag { a`) == "1: The text stops too soon."
  expect complaint("a [latnet]")
    == "1: “latnet” isn't one of exposure, outcome, latent, adjusted, selected or pos."
  expect complaint("a -> b [latent]").starts_with("1: “latent” can't describe an arrow.")
  expect complaint("a [exposure]\nb [exposure]") == "2: There can only be one exposure."
  expect complaint("a [latent, adjusted]") == "1: a can only have one role."
  expect complaint("a -> b [beta=2]") == "1: An arrow's beta is a number from -1 to 1."
  expect complaint(`a [pos="nan,1"]`).starts_with("1: A position is two numbers")
}

test "any number of variables can be selected, but none that has another role" {
  expect parse("\{s t} [selected]").with_role(:selected) == [0, 1]
  other = each("latent", "exposure", "outcome", "adjusted")
  expect complaint(each("s [selected, {other}]", "s [{other}, selected]"))
    == "1: s can only have one role."
}

test "a mistyped arrow is refused" {
  expect complaint("x [exposure] y [outcome] x -> y; c -> x; c => y")
    == "1: “=>” doesn't belong here."
  expect complaint(each("c = y", "c <= y", `"bb" = "0,0,1,1"`)) != "none"
  expect complaint("bb = y") == "1: A bounding box is four numbers."
  expect complaint("c→y")
    == "1: “c→y” isn't an arrow such as ->. If it's a name, put it in quotation marks."
  expect complaint(`c -> {}`) == "1: There's no variable between the braces."
}

test "two names with only a space or a comma between them run together" {
  text = each("c -> x, y", "a, b -> y", "Age -> Sleep length", "Screen use -> Sleep")
  expect complaint(text).contains("” run together.")
}

test "a name that she meant as an arrow's end isn't left on its own" {
  text = each(`c -> {x y} z`, `c -> x {y z}`, `{a b} c -> y`, "c -> x [beta=0.1] y")
  expect complaint(text).starts_with("1: A name is left off the arrow beside it.")
}

test "a statement that runs on and has another mistake gets the complaint that's met first" {
  expect complaint("a -> b -> a c").starts_with("1: “a” and “c” run together.")
  expect complaint(`c -> {x y} z w`).starts_with("1: “z” and “w” run together.")
  expect complaint(`{a b} c -> c`).starts_with("1: Nothing can cause itself")
  expect complaint("\{a b} c ->\nd").starts_with("2: A name is left off")
  sign = each("--", "=>", "=")
  expect complaint("c -> \{x y} z\n{sign} w") == "2: “{sign}” doesn't belong here."
}

// Every ASCII sign but the underscore, which is part of a name, and some that look like arrows.
const marks = "!\"#$%&'()*+,-./:;<=>?@[\\]^`\{|}~→←↔⇒–—−"

test "signs between two names draw an arrow or are refused, unless they only separate" {
  singles = marks.chars.map(mark => "{mark}").list()
  doubles = singles.flat_map(first => singles.map(second => first + second))
  around_arrows = singles.flat_map(mark => ["{mark}->", "->{mark}", "{mark}<-", "<-{mark}"])
  for joint in singles + doubles + around_arrows {
    text = "c {joint} y"
    match joint.replace(",", "").replace(";", "") {
      "" if not joint.has(';') => expect complaint(text).starts_with("1: “c” and “y” ")
      "" | "[]" => expect parse(text) == parse("c; y")
      "->" => expect arrows_in(text) == ["c>y"]
      "<-" => expect arrows_in(text) == ["y>c"]
      "<->" => expect arrows_in(text) == ["Hidden cause 1>c", "Hidden cause 1>y"]
      else => expect parse(text) fails Unreadable { .. }
    }
  }
}

test "a name needs no quotation marks in any script, or for a hyphen or an apostrophe" {
  name = each("Größe", "नींद", "睡眠", "Warm-up", "Mother's", "bmi.2", "_", "dag", "bb")
  expect arrows_in("{name}->y") == ["{name}>y"]
}

expect arrows_in(`"dag"; { a } -> "=>"`) == ["a>=>"] and parse(`"dag" { a }`).variables.size == 2

test "a setting that would be lost or overruled is refused" {
  expect complaint("a [latent=false]") == "1: “latent” doesn't take a value."
  expect complaint("a [measured]\na [latent]") == "2: a can only have one role."
  expect complaint(`a [pos="1,1"] a [pos="2,1"]`) == "1: a can only have one position."
  expect complaint("a -> b [beta=0.1] b <- a [beta=0.9]") == "1: An arrow can only have one beta."
  expect complaint("a -> b [pos={each("latent", "1", `"1,2,3"`)}]")
    .starts_with("1: A position is two numbers")
}

test "a two-headed arrow's hidden cause isn't one that the text goes on to name" {
  expect arrows_in(`a <-> b; " hidden  cause 1" -> c`)
    == ["Hidden cause 2>a", "Hidden cause 2>b", "hidden cause 1>c"]
}

// Any name that shares a line with just one chain, and no semicolon, looks like a part of it.
test "every name in a line of arrows is on an arrow, or else the line is refused" {
  (before, after) = (each("", "p", `"p q"`, `{p q}`), each("", "z", `"z w"`, `{z w}`))
  chain = each("a -> b", "a <-> b <- c", `{a b} -> {c d}`)
  gap = each(" ", ",", " , ", "\t")
  drawn = parse([before, chain, after].join(gap)) catch _ {
    expect before != "" or after != ""
    return
  }

  expect drawn.variables.all((id, _) => not drawn.graph.neighbors(id).is_empty())
}

expect arrows_in("p\na -> b; q; r; c -> d; d -> e\nz") == ["a>b", "c>d", "d>e"]

expect arrows_in(`"a  b" -> c; "a  b" -> d`) == ["a b>c", "a b>d"]

type Few = Id where it < 5

// The variables may be huddled together or far apart, anywhere on the board or past its edge.
test "what's written reads back the same" (
  variables: List<(Text, Role, i8, i8)>,
  arrows: List<(Few, Few, Strength)>,
  middle: (i8, i8),
) {
  var drawn = Diagram()
  spread = each(0.01, 0.2, 50.0)
  origin = Point { x: F64(middle.0), y: F64(middle.1) }.times(45.0)
  for (name, role, x, y) in variables {
    at = origin.plus(Point { x: F64(x), y: F64(y) }.times(spread))
    id = drawn.add(name, at) catch _ { continue }
    drawn.set_role(id, role)
  }

  for (from, to, strength) in arrows {
    if max(from, to) >= drawn.variables.size { continue }
    drawn.connect(Arrow { from, to }) catch _ { continue }
    drawn.set_strength(Arrow { from, to }, strength)
  }

  expect parse(write(drawn)) == drawn
}

test "no jumble of tokens causes a panic" (picks: List<u8>) {
  words = [
    "dag",
    `{`,
    `}`,
    "a",
    "b",
    "->",
    "<->",
    "[",
    "]",
    "=",
    "pos",
    "beta",
    `"`,
    `\`,
    "\n",
    "1",
  ]
  _ = complaint(picks.map(pick => words[pick % 16]).join(" "))
}

// A statement of the notation, from which a test builds the text, and knows what that should mean.
type Name = a | b | c | d | e | f
type Group = List<Name> where 1 <= it.size <= 2
type Sign = forward | backward | both
type Statement = describe(Group, Role?) | join(Group, Sign, Group, Strength?)
type Statements = List<Statement> where it.size <= 8

table spelling(sign: Sign) -> Str {
  :forward  => "->"
  :backward => "<-"
  :both     => "<->"
}

fn spelled(group: [Name]) -> Text {
  names = group.map(name => name.name).join(" ")
  if group.size == 1 { names } else { "\{{names}}" }
}

fn text_of(statement: Statement) -> Text {
  match statement {
    :describe(group, some(role)) => "{spelled(group)} [{role.name}]"
    :describe(group, none) => spelled(group)
    :join(left, sign, right, strength) => "{spelled(left)}{spelling(sign)}{spelled(right)}"
      + (strength.map(it => " [beta={F64(it) / 100.0}]") else "")
  }
}

fn id_in(drawn: Diagram, name: Name) -> Id { drawn.find(name.name) else panic("a name is lost") }

// Expects the diagram to have all that the statement says, and returns the arrows that it's about.
fn expect_kept(drawn: Diagram, statement: Statement) -> List<Arrow> {
  match statement {
    :describe(group, role) => {
      for name in group {
        expect drawn.role(id_in(drawn, name)) == role or role is none
      }

      []
    }
    :join(left, sign, right, strength) => {
      pairs = left.flat_map(from => right.map(to => (id_in(drawn, from), id_in(drawn, to))))
      pairs.flat_map(((from, to)) => expect_joined(drawn, from, sign, to, strength))
    }
  }
}

fn fan(from: Id, heads: [Id]) -> List<Arrow> { heads.map(to => Arrow { from, to }) }

fn expect_joined(drawn: Diagram, left: Id, sign: Sign, right: Id, beta: Strength?) -> List<Arrow> {
  hidden = drawn.with_role(:unmeasured).filter(id => drawn.name(id).starts_with("Hidden cause"))
  ways = match sign {
    :forward => [fan(left, [right])].list()
    :backward => [fan(right, [left])].list()
    :both => hidden
      .filter(id => drawn.graph.neighbors(id).all(end => end == left or end == right))
      .map(id => fan(id, [left, right]))
  }

  present = ways.filter(way => way.all(arrow => drawn.graph.arrows.has(arrow)))
  if beta is some(signed) {
    expect present.any(way => way.all(arrow => {
      drawn.strength(arrow) == if arrow == way.last() { signed } else { signed.abs() }
    }))
  }

  present.flat_map(way => way)
}

test "text that's accepted keeps all that it says, and has no other arrow" (
  statements: Statements,
) {
  var accepted = List<Statement>(), drawn = Diagram()
  for statement in statements {
    drawn = parse((accepted + [statement]).map(text_of).join("; ")) catch problem {
      expect ["circle", "only"].any(reason => problem.message.contains(reason))
      continue
    }

    accepted.push(statement)
  }

  expect Set.of(accepted.flat_map(statement => expect_kept(drawn, statement))) == drawn.graph.arrows
}

// A statement, with the name that it has at one of its ends, if it has one there.
data Piece { text: Text, name: Text? = none, is_chain: Bool = false, is_lone: Bool = false }

const first_pieces = [
  Piece { text: "a", name: "a", is_lone: true },
  Piece { text: `"a b"`, name: "a b", is_lone: true },
  Piece { text: "a -> bb", name: "bb", is_chain: true },
  Piece { text: "a <-\nGröße", name: "Größe", is_chain: true },
  Piece { text: `{a, b} <-> "c;"`, name: "c;", is_chain: true },
  Piece { text: `{a b}`, is_lone: true },
  Piece { text: `a -> {b, c}`, is_chain: true },
  Piece { text: "a -> b [beta=0.1]", is_chain: true },
  Piece { text: `a [latent, pos="1,2"]` },
  Piece { text: `bb="0,0,1,1"` },
]

const second_pieces = [
  Piece { text: "x", name: "x", is_lone: true },
  Piece { text: "x -> y", name: "x", is_chain: true },
  Piece { text: `"x y" <- z`, name: "x y", is_chain: true },
  Piece { text: "bb\n<-> y", name: "bb", is_chain: true },
  Piece { text: `x [outcome pos="1,2"]`, name: "x" },
  Piece { text: `{x, y}`, is_lone: true },
  Piece { text: `{x y} -> z`, is_chain: true },
  Piece { text: `{x y} [latent]` },
  Piece { text: `bb="0,0,1,1"` },
]

test "no two statements are told apart by just spaces or commas between their names" {
  (opening, closing) = each(("", ""), (`dag {`, `}`))
  for first in first_pieces {
    for second in second_pieces {
      apart = parse("{opening}{first.text};{second.text}{closing}")
      for gap in [" ", ",", " , ", "\t", ",,", " ; ", ",\n"] {
        text = "{opening}{first.text}{gap}{second.text}{closing}"
        is_left_off = (first.is_chain and second.is_lone) or (first.is_lone and second.is_chain)
        if gap.has(';') or gap.has('\n') {
          expect parse(text) == apart
        } else if (first.name, second.name) is (some(left), some(right)) {
          line = first.text.lines().size
          expect complaint(text).starts_with("{line}: “{left}” and “{right}” ")
        } else if is_left_off {
          expect complaint(text).contains("A name is left off the arrow beside it.")
        } else {
          expect parse(text) == apart
        }
      }
    }
  }
}
