// What the researcher has drawn: her variables, the part that each plays, and her arrows.
import unicode
import ../causal/dag { Arrow, Dag, Id }
import ../causal/paths
import ../causal/study { Study }
import ./direction
import ./point { Point }

pub const max_variables = 40
pub const max_name_length = 40

// How far from the middle of the board a variable can be put.
pub const max_distance = 5000.0

// A variable has just one role, so one that's unmeasured can't be adjusted for or studied.
// Everyone in the sample has the same value of one that's selected.
//
// `description` fits in a sentence, `spoken` is read aloud after the variable's name, and `caption`
// is drawn above the name. Aloud, "selected" would sound as though she had just clicked it.
pub table Role | description: Str       | spoken: Str          | caption: Str? {
  cause        | "the cause"            | "cause"              | "cause"
  outcome      | "the outcome"          | "outcome"            | "outcome"
  adjusted     | "adjusted for"         | "adjusted"           | none
  measured     | "measured"             | "measured"           | none
  unmeasured   | "unmeasured"           | "unmeasured"         | none
  selected     | "a selection variable" | "selection variable" | "selection"
}

pub fn Role.is_studied(self) -> Bool { self is :cause | :outcome }

pub data Variable { name: Text, role: Role = :measured, at: Point = Point {} }

// How hard an arrow pushes in a simulated study, in hundredths.
pub type Strength = Int where -100 <= it <= 100
pub const usual_strength: Strength = 50

pub type Refusal =
  | circular(names: List<Text>)
  | blank_name
  | long_name
  | name_taken(Text)
  | full
  | different_marks(gone: Variable, kept: Variable)
  | circular_merge(chain: List<Text>)  // It runs from one of the two to the other.

pub fn Refusal.message(self) -> Text {
  match self {
    :circular(names) =>
      "Nothing can cause itself, and that arrow would close a circle: {direction.chain(names)}."
    :blank_name => "A variable needs a name."
    :long_name => "A name can have up to {max_name_length} characters."
    :name_taken(name) => "There's already a variable called {name}."
    :full => "A diagram can have up to {max_variables} variables."
    :different_marks(gone, kept) =>
      "{gone.name} is {gone.role.description} and {kept.name} is {kept.role.description}, "
        + "so they can't be merged. A variable can only have one mark."
    :circular_merge(chain) =>
      "Nothing can cause itself, and merging the ends of this chain would close a circle: "
        + "{direction.chain(chain)}."
  }
}

// Each edit claims what it changes, and that it leaves all the rest as it was.
pub type Diagram {
  pub readonly variables: Map<Id, Variable> = Map(),
  pub readonly graph: Dag = Dag(),
  strengths: Map<Arrow, Strength> = Map(),
}
  // No arrow is left dangling.
  claim every arrow in @graph.arrows { @variables.has(arrow.from) and @variables.has(arrow.to) }
  // There's at most one cause and one outcome.
  claim every a, first in @variables {
    every b, second in @variables {
      if first.role is :cause | :outcome and first.role == second.role { a == b }
    }
  }
  claim @variables.size <= max_variables
  // Text refers to a variable by its name, so two with one name would merge at the next reload.
  claim every a, first in @variables {
    every b, second in @variables {
      if unicode.name_key(first.name) == unicode.name_key(second.name) { a == b }
    }
  }

// The same variables in the same order, with the same names and places, and the same arrows.
spec fn differs_only_in_roles(before: Diagram, after: Diagram) -> Bool {
  identical(after.graph, before.graph)
    and identical(after.strengths, before.strengths)
    and after.variables.keys() == before.variables.keys()
    and every id, was in before.variables {
      after.variables.get(id) is some(now) and now.name == was.name and identical(now.at, was.at)
    }
}

// Both have the arrow or neither does, and its strength is the same.
spec fn treat_alike(before: Diagram, after: Diagram, arrow: Arrow) -> Bool {
  after.graph.arrows.has(arrow) == before.graph.arrows.has(arrow)
    and after.strength(arrow) == before.strength(arrow)
}

// Only this one variable may differ.
spec fn differs_only_in(before: Diagram, after: Diagram, id: Id) -> Bool {
  identical(after.graph, before.graph)
    and identical(after.strengths, before.strengths)
    and every other: Id {
      other == id or identical(after.variables.get(other), before.variables.get(other))
    }
}

pub fn Diagram.new() -> Diagram { Diagram {} }

pub fn Diagram.name(self, id: Id) -> Text { @variables[id].name }

pub fn Diagram.names(self, ids: [Id]) -> List<Text> { ids.map(id => @name(id)) }

pub fn Diagram.role(self, id: Id) -> Role? { @variables.get(id)?.role }

pub fn Diagram.strength(self, arrow: Arrow) -> Strength {
  @strengths.get(arrow) else usual_strength
}

pub fn Diagram.find(self, name: Str) -> Id? { @with_key(key_for(name)) }

fn Diagram.with_key(self, key: Str) -> Id? {
  @variables.keys().first_where(id => unicode.name_key(@name(id)) == key)
}

pub fn Diagram.with_role(self, role: Role) -> List<Id> {
  claim every id: Id { result.has(id) == (@role(id) == role) }

  @variables.keys().filter(id => @role(id) == role)
}

pub fn Diagram.measured(self) -> List<Id> {
  claim every id: Id {
    result.has(id) == (@role(id) is some(role) and role != :unmeasured)
  }

  @variables.keys().filter(id => @role(id) != :unmeasured)
}

// The variables that her data has a column for. One that's selected would be the same in every row.
pub fn Diagram.recorded(self) -> List<Id> {
  claim every id: Id {
    result.has(id) == (@role(id) is some(role) and role != :unmeasured and role != :selected)
  }

  @measured().filter(id => @role(id) != :selected)
}

// The question that the diagram asks, once it has a cause and an outcome.
pub fn Diagram.study(self) -> Study? {
  claim (result is none) == (@with_role(:cause).is_empty() or @with_role(:outcome).is_empty())
  claim if result is some(plan) {
    identical(plan.graph, @graph)
      and plan.measured == @measured()
      and plan.selected == @with_role(:selected)
      and @role(plan.cause) == :cause
      and @role(plan.outcome) == :outcome
  }

  cause = try @with_role(:cause).first()
  outcome = try @with_role(:outcome).first()
  Study { graph: @graph, cause, outcome, measured: @measured(), selected: @with_role(:selected) }
}

pub fn Diagram.add(edit self, name: Str, at: Point) -> Id {
  claim if fails { identical(self, old self) }
  claim if succeeds {
    old @role(result) is none
      and @role(result) == :measured
      and @variables.get(result)?.name == tidy(name)
      and differs_only_in(old self, self, result)
  }

  if @variables.size >= max_variables { fail Refusal.full }
  id = @variables.keys().max().map(last => last + 1) else 0
  @variables[id] = Variable { name: @checked_name(id, name), at: on_board(at) }
  id
}

pub fn Diagram.rename(edit self, id: Id, name: Str) {
  claim if fails { identical(self, old self) }
  claim if succeeds { @variables.get(id)?.name == tidy(name) }
  claim differs_only_in(old self, self, id) and @role(id) == old @role(id)
  claim identical(@variables.get(id)?.at, (old @variables).get(id)?.at)

  checked = @checked_name(id, name)
  @variables[id].name = checked
}

fn Diagram.checked_name(self, id: Id, typed: Str) -> Text {
  claim if succeeds {
    result == tidy(typed) and every other, variable in @variables {
      other == id or unicode.name_key(variable.name) != unicode.name_key(result)
    }
  }

  name = tidy(typed)
  if name.is_empty() { fail Refusal.blank_name }
  if name.char_count() > max_name_length { fail Refusal.long_name }
  if @with_key(unicode.name_key(name)) is some(other) and other != id {
    fail Refusal.name_taken(@name(other))
  }

  name
}

fn tidy(name: Str) -> Text { unicode.trim(name).words().list().join(" ") }

fn key_for(name: Str) -> Text { unicode.name_key(tidy(name)) }

// The first of "Variable 1", "Variable 2" and so on that's free.
pub fn Diagram.unused_name(self, stem: Str, reserved: [Text] = []) -> Text {
  reserved_keys = Set.of(reserved.map(name => key_for(name)))
  var number = 1
  while @find("{stem} {number}") is not none or reserved_keys.has(key_for("{stem} {number}")) {
    number += 1
  }

  "{stem} {number}"
}

pub fn Diagram.move(edit self, id: Id, to: Point) {
  claim differs_only_in(old self, self, id) and @role(id) == old @role(id)
  claim @variables.get(id)?.name == (old @variables).get(id)?.name
  claim @variables.get(id) is some(moved) and identical(moved.at, on_board(to))

  @variables[id].at = on_board(to)
}

fn on_board(at: Point) -> Point {
  Point {
    x: at.x.round().clamp(-max_distance, max_distance),
    y: at.y.round().clamp(-max_distance, max_distance),
  }
}

// A new cause or outcome takes over from the old one, which stays as a measured variable. So a
// variable has to be measured before it's given any part in the study.
pub fn Diagram.set_role(edit self, id: Id, role: Role) {
  require @role(id) != :unmeasured or role is :measured | :unmeasured
  claim differs_only_in_roles(old self, self) and @role(id) == role
  claim every other, was in old @variables {
    is_replaced = role is :cause | :outcome and was.role == role
    other == id or @role(other) == if is_replaced { :measured } else { was.role }
  }

  // Only her saying that it's measured can make a variable one that might be suggested.
  claim every other, was in old @variables {
    if was.role == :unmeasured and @role(other) != :unmeasured { other == id and role == :measured }
  }

  if role.is_studied() and @with_role(role).first() is some(holder) {
    @variables[holder].role = :measured
  }

  @variables[id].role = role
}

// Adjusts for these and no others.
pub fn Diagram.adjust_for(edit self, set: [Id]) {
  claim differs_only_in_roles(old self, self)
  claim every id, was in old @variables {
    @role(id) == match was.role {
      :adjusted | :measured => if set.has(id) { :adjusted } else { :measured }
      :cause | :outcome | :unmeasured | :selected => was.role
    }
  }

  choices = @with_role(:adjusted) + @with_role(:measured)
  for at, id in choices {
    invariant differs_only_in_roles(old self, self)
    invariant every other: Id { choices.has(other) or @role(other) == (old self).role(other) }
    invariant every done in choices[..at] {
      @role(done) == if set.has(done) { :adjusted } else { :measured }
    }

    @set_role(id, if set.has(id) { :adjusted } else { :measured })
  }
}

pub fn Diagram.remove(edit self, id: Id) {
  claim not @variables.has(id)
  claim every other: Id {
    other == id or identical(@variables.get(other), (old @variables).get(other))
  }

  claim every arrow: Arrow {
    if arrow.from == id or arrow.to == id {
      not @graph.arrows.has(arrow) and @strength(arrow) == usual_strength
    } else {
      treat_alike(old self, self, arrow)
    }
  }

  @graph.detach(id)
  @strengths.retain((arrow, _) => not arrow.touches(id))
  @variables.retain((other, _) => other != id)
}

pub fn Diagram.connect(edit self, arrow: Arrow) {
  require @variables.has(arrow.from) and @variables.has(arrow.to)
  claim fails == dag.leads_to(old @graph.arrows, arrow.to, arrow.from)
  claim if fails { identical(self, old self) } else { @graph.arrows.has(arrow) }
  claim identical(@variables, old @variables) and identical(@strengths, old @strengths)
  claim every other: Arrow { other == arrow or treat_alike(old self, self, other) }

  @graph.add(arrow) catch _ {
    way_back = paths.chain(@graph, arrow.to, arrow.from) else panic("a circle has a way back")
    fail Refusal.circular(@names([arrow.from] + way_back))
  }
}

pub fn Diagram.disconnect(edit self, arrow: Arrow) {
  claim not @graph.arrows.has(arrow) and @strength(arrow) == usual_strength
  claim identical(@variables, old @variables)
  claim every other: Arrow { other == arrow or treat_alike(old self, self, other) }

  @graph.remove(arrow)
  _ = @strengths.swap_remove(arrow)
}

pub fn Diagram.reverse(edit self, arrow: Arrow) {
  require @graph.arrows.has(arrow)
  spec back = Arrow { from: arrow.to, to: arrow.from }

  // Turned round, the arrow closes a circle just if some other chain goes the way that it went.
  claim fails == dag.has_detour(old @graph.arrows, arrow)
  claim if fails { identical(self, old self) }
  claim if succeeds {
    not @graph.arrows.has(arrow)
      and @graph.arrows.has(back)
      and @strength(back) == old @strength(arrow)
  }

  claim identical(@variables, old @variables)
  claim every other: Arrow {
    other == arrow or other == back or treat_alike(old self, self, other)
  }

  var changed = self
  changed.disconnect(arrow)
  proof dag.only_a_detour_is_left(@graph, changed.graph.arrows, arrow)
  changed.connect(arrow.reversed())
  changed.set_strength(arrow.reversed(), @strength(arrow))
  self = changed
}

// The usual strength isn't stored, so that diagrams which mean the same are equal.
pub fn Diagram.set_strength(edit self, arrow: Arrow, strength: Strength) {
  claim @strength(arrow) == strength
  claim identical(@variables, old @variables) and identical(@graph, old @graph)
  claim every other: Arrow { other == arrow or treat_alike(old self, self, other) }

  if strength == usual_strength {
    _ = @strengths.swap_remove(arrow)
  } else {
    @strengths[arrow] = strength
  }
}

// The merged variable's arrow is its own if it had one, or else is just as the other variable's
// was.
spec fn inherits(before: Diagram, after: Diagram, own: Arrow, other: Arrow) -> Bool {
  source = if before.graph.arrows.has(own) { own } else { other }
  after.graph.arrows.has(own) == before.graph.arrows.has(source)
    and if before.graph.arrows.has(source) { after.strength(own) == before.strength(source) }
}

// Makes two variables one. Any role but `measured` is a mark.
pub fn Diagram.merge(edit self, gone: Id, kept: Id) {
  require gone != kept and @variables.has(gone) and @variables.has(kept)
  spec before = old self
  spec marks_differ = before.role(gone) != :measured
    and before.role(kept) != :measured
    and before.role(gone) != before.role(kept)

  // A chain that goes from one to the other by way of a third would become a circle.
  claim fails
    == (marks_differ
      or dag.has_detour(before.graph.arrows, Arrow { from: gone, to: kept })
      or dag.has_detour(before.graph.arrows, Arrow { from: kept, to: gone }))
  claim if fails { identical(self, before) }
  claim if succeeds {
    not @variables.has(gone)
      and @variables.get(kept)?.name == before.variables.get(kept)?.name
      and identical(@variables.get(kept)?.at, before.variables.get(kept)?.at)
      and (@role(kept) == before.role(kept) or @role(kept) == before.role(gone))
  }

  // No mark is lost, so merging never makes an unmeasured variable one that might be suggested.
  claim if succeeds {
    every id in [gone, kept] {
      before.role(id) == :measured or @role(kept) == before.role(id)
    }
  }

  // Each other variable is joined to the merged one just as it was to `kept`, or else to `gone`.
  claim if succeeds {
    every other: Id {
      if other != gone and other != kept {
        inherits(before, self, Arrow { from: other, to: kept }, Arrow { from: other, to: gone })
          and inherits(
            before,
            self,
            Arrow { from: kept, to: other },
            Arrow { from: gone, to: other },
          )
      }
    }
  }

  claim every other: Id {
    other == gone or other == kept or identical(@variables.get(other), before.variables.get(other))
  }

  claim every arrow: Arrow {
    arrow.touches(gone) or arrow.touches(kept) or treat_alike(before, self, arrow)
  }

  role = merged_role(@variables[gone], @variables[kept])
  @refuse_detour(Arrow { from: gone, to: kept })
  @refuse_detour(Arrow { from: kept, to: gone })

  var merged = self
  merged.remove(gone)
  merged.set_role(kept, role)
  for arrow in @graph.arrows {
    invariant every added in merged.graph.arrows { @graph.hands_on(gone, kept, added) }
    invariant every own in @graph.arrows { own.touches(gone) or treat_alike(self, merged, own) }
    invariant every done in @graph.arrows {
      now = done.redirected(gone, kept)
      _rest.has(done) or now.from == now.to or inherits(self, merged, now, done)
    }

    moved = arrow.redirected(gone, kept)
    if moved.from == moved.to or @graph.arrows.has(moved) { continue }
    proof dag.merging_makes_no_circle(@graph, merged.graph.arrows, gone, kept, arrow)
    merged.connect(moved)
    merged.set_strength(moved, @strength(arrow))
  }

  self = merged
}

fn merged_role(gone: Variable, kept: Variable) -> Role {
  if gone.role == :measured { return kept.role }
  if kept.role != :measured and kept.role != gone.role { fail Refusal.different_marks(gone, kept) }
  gone.role
}

fn Diagram.refuse_detour(self, ends: Arrow) {
  start = @graph.detour_start(ends) else return
  rest = paths.chain(@graph, start, ends.to) else panic("a detour gets there")
  fail Refusal.circular_merge(@names([ends.from] + rest))
}
