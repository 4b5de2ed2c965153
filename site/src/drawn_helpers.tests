// The checks that drawn.tests makes, which read the whole page back and compare it with the slow
// model. The variables' names are letters, as they are in causal/helpers.tests, so the ids here
// needn't be the page's.
import test_tabs { BrowserTab, css }
import ./causal/dag { Arrow, Dag, Id }
import ./causal/model
import ./diagram/diagram { Role }
import ./helpers { suggestions, verdict }

// The diagram that the page should have. It always has a cause and an outcome.
pub data Sketch { graph: Dag, roles: Map<Id, Role> }

pub fn letter(id: Id) -> Text { "{Char(u8(id + 'a'))}" }

pub fn label(arrow: Arrow) -> Text { "{letter(arrow.from)} → {letter(arrow.to)}" }

// The variables that a text names, in its order.
pub fn named_in(text: Str) -> List<Id> {
  words = text.replace(",", " ").replace(".", " ").words().list().filter(word => word.size == 1)
  words.filter(word => word[0] is 'a'..='z').map(word => Id(word[0]) - 'a')
}

pub fn Sketch.having(self, roles: [Role]) -> List<Id> {
  @roles.keys().filter(id => roles.has(@roles[id])).sorted()
}

fn Sketch.cause(self) -> Id { @having([:cause])[0] }

fn Sketch.outcome(self) -> Id { @having([:outcome])[0] }

fn Sketch.choices(self) -> List<Id> { @having([:measured, :adjusted]) }

fn Sketch.selected(self) -> List<Id> { @having([:selected]) }

fn Sketch.distorting(self) -> List<Id> {
  model.distorting(@graph, @cause(), @outcome(), @selected())
}

fn Sketch.shared_effects(self, path: [Id]) -> List<Id> {
  List
    .filled_by(path.size - 2, i => i + 1)
    .filter(i => @graph.has_arrow(path[i - 1], path[i]) and @graph.has_arrow(path[i + 1], path[i]))
    .map(i => path[i])
}

fn Sketch.leads_to_selected(self, id: Id) -> Bool {
  @selected().any(other => model.leads_to(@graph, id, other))
}

// The selection variables that block this path.
fn Sketch.held_on(self, path: [Id]) -> List<Id> {
  path.filter(id => @selected().has(id) and not @shared_effects(path).has(id))
}

fn Sketch.misleading(self) -> List<List<Id>> {
  model.misleading_paths(@graph, @cause(), @outcome())
}

fn Sketch.open(self) -> List<List<Id>> {
  @misleading().filter(path => model.is_open(@graph, path, @having([:adjusted, :selected])))
}

fn Sketch.causal(self) -> List<List<Id>> {
  model.paths(@graph, [@cause()], @outcome()).filter(path => model.is_causal(@graph, path))
}

fn Sketch.route(self, path: [Id]) -> Text {
  var text = letter(path[0])
  for i in 1..path.size {
    is_forward = @graph.arrows.has(Arrow { from: path[i - 1], to: path[i] })
    text.add(" {if is_forward { "→" } else { "←" }} {letter(path[i])}")
  }

  text
}

fn Sketch.arrows_on(self, paths: [List<Id>]) -> List<Arrow> {
  @graph.arrows.keys().filter(arrow => paths.any(path => {
    path.find(arrow.from) is some(from)
      and path.find(arrow.to) is some(to)
      and (from - to).abs() == 1
  }))
}

// Whether this selector finds these arrows, and no others.
fn shows_just(tab: BrowserTab, selector: Str, arrows: [Arrow]) -> Bool {
  wanted = arrows.map(arrow => "[aria-label='{label(arrow)}']").join(", ")
  tab.count(css(selector)) == arrows.size
    and (arrows.is_empty() or tab.count(css("{selector}:is({wanted})")) == arrows.size)
}

pub fn expect_board(tab: BrowserTab, sketch: Sketch) {
  labels = sketch.roles
    .map((id, role) => "[aria-label='{letter(id)}, {role.name}']")
    .join(", ")
    .replace("selected", "selection variable")
  expect tab.count(css(".node")) == sketch.roles.size
  expect tab.count(css(".node .body:is({labels})")) == sketch.roles.size
  expect shows_just(tab, ".arrow", sketch.graph.arrows.keys())
  expect shows_just(tab, ".arrow.misleading", sketch.arrows_on(sketch.open()))
  expect shows_just(tab, ".arrow.causal", sketch.arrows_on(sketch.causal()))
}

pub fn expect_verdict(tab: BrowserTab, sketch: Sketch) {
  consequences =
    sketch.having([:adjusted]).filter(id => model.leads_to(sketch.graph, sketch.cause(), id))
  detail = tab.texts(css(".verdict p")).join("")
  open = sketch.open()
  expect tab.count(css(".verdict.sound"))
    == Int(consequences.is_empty() and sketch.distorting().is_empty() and open.is_empty())
  if not consequences.is_empty() {
    expect verdict(tab) == "You've adjusted for a consequence"
    expect named_in(detail.cut_text("follow").0).sorted() == consequences
  } else if not sketch.distorting().is_empty() {
    expect verdict(tab) == "The choice of sample distorts the effect"
    expect_distortions(sketch, detail)
  } else if open.is_empty() {
    expect verdict(tab) == "No misleading path is open"
    expect detail.starts_with("No arrows lead") == sketch.causal().is_empty()
    expect detail.contains("people like those in the sample") == not sketch.selected().is_empty()
    expect_blocked_count(sketch, detail)
  } else {
    expect verdict(tab)
      == "{open.size.with_noun("misleading path is", "misleading paths are")} open"
    needs_her = open.filter(path => not model.is_open(sketch.graph, path, sketch.selected()))
    needs_sample =
      open.filter(path => sketch.shared_effects(path).any(id => sketch.leads_to_selected(id)))
    both = needs_her.count(path => needs_sample.has(path))
    for (who, count) in [
      ("You", needs_her.size - both),
      ("sample", needs_sample.size - both),
      ("together", both),
    ] {
      expect detail.contains("{who} opened") == (count > 0)
      expect detail.contains("{who} opened {if open.size == 1 { "it" } else { "{count} of" }}")
        == (count > 0)
    }

    expect_blocked_count(sketch, detail)
  }
}

fn expect_blocked_count(sketch: Sketch, detail: Str) {
  count = sketch.misleading().count(path => not sketch.held_on(path).is_empty())
  expect detail.contains("sample blocks") == (count > 0)
  expect detail.contains("sample blocks {count} ") == (count > 0)
}

// Each sentence names some of the variables, and gives a reason that's true of them.
fn expect_distortions(sketch: Sketch, text: Str) {
  on_chains = sketch.causal().flat_map(path => path[1..].list())
  var named = List<Id>()
  for sentence in text.split('.') {
    (subjects, rest) = sentence.cut_text(" follow")
    if rest is some(reason) {
      source = named_in(reason.cut_text("from").1 else "").first() else sketch.outcome()
      expect on_chains.has(source)
        and named_in(subjects).all(id => model.leads_to(sketch.graph, source, id))
    } else {
      expect named_in(subjects).all(id => on_chains.has(id))
    }

    named.append(named_in(subjects))
  }

  expect named.sorted() == sketch.distorting()
}

pub fn expect_advice(tab: BrowserTab, sketch: Sketch) {
  if tab.count(css(".advice .link")) > 0 { tab.click(css(".advice .link")) }
  minimal = model.minimal_sets(
    sketch.graph,
    sketch.cause(),
    sketch.outcome(),
    sketch.choices(),
    selected: sketch.selected(),
  )
  shown = suggestions(tab).map(text => named_in(text).sorted())
  expect shown.sorted() == minimal.sorted() and shown == shown.sorted_by(set => set.size)
  expect tab.texts(css(".suggestion .use")).map(text => text == "In use")
    == shown.map(set => set == sketch.having([:adjusted]))
  expect not tab.has_text(css(".advice"), "too many")
  expect tab.is_visible("No set of measured variables is enough") == minimal.is_empty()
  expect named_in(tab.texts(css(".choice")).join(" ")).sorted() == sketch.choices()
  expect named_in(tab.texts(css(".choice:has(:checked)")).join(" ")).sorted()
    == sketch.having([:adjusted])
  unmarked = model.minimal_sets(
    sketch.graph,
    sketch.cause(),
    sketch.outcome(),
    sketch.choices() + sketch.selected(),
  )
  expect tab.count(css(".blame")) == Int(minimal.is_empty() and not unmarked.is_empty())
  expect_distortions(sketch, tab.texts(css(".distortion")).join(""))
  if not sketch.distorting().is_empty() {
    expect tab.count(css(".remedy")) == 0
  } else if minimal.is_empty() {
    expect_way_out(tab, sketch)
  }
}

fn expect_way_out(tab: BrowserTab, sketch: Sketch) {
  route = tab.texts(css(".advice .route")).join("")
  expect sketch.misleading().any(path => sketch.route(path) == route)
  safe = sketch.choices().filter(id => not model.leads_to(sketch.graph, sketch.cause(), id))
  expect tab.has_text(css(".advice small"), "Nothing that's safe to adjust for blocks this path.")
    == model.subsets(safe)
      .all(set => model.is_open(sketch.graph, named_in(route), set + sketch.selected()))

  unmeasured = sketch.having([:unmeasured])
  remedies = model.remedies(
    sketch.graph,
    sketch.cause(),
    sketch.outcome(),
    sketch.choices(),
    unmeasured,
    selected: sketch.selected(),
  )
  advised = tab.texts(css(".remedy strong")).join("")
  alone = remedies.filter(group => group.size == 1).map(group => group[0])
  if alone.is_empty() and not remedies.is_empty() {
    expect remedies.has(named_in(advised).sorted()) and advised.contains(" and ")
  } else {
    expect named_in(advised).sorted() == alone and not advised.contains(" and ")
  }
}

pub fn expect_paths(tab: BrowserTab, sketch: Sketch) {
  open = sketch.open()
  blocked = sketch.misleading().filter(path => not open.has(path))
  for (group, paths) in [
    (".open-paths", open),
    (".blocked-paths", blocked),
    (".causal-paths", sketch.causal()),
  ] {
    while tab.count(css("{group} .link")) > 0 { tab.click(css("{group} .link")) }
    routes = tab.texts(css("{group} .route"))
    expect routes.sorted() == paths.map(path => sketch.route(path)).sorted()
    expect routes == routes.sorted_by(route => route.size)
    for i, note in tab.texts(css("{group} small")) {
      expect_reason(sketch, named_in(routes[i]), note)
    }

    expect tab.texts(css("{group} .badge")).join("")
      == if paths.is_empty() { "" } else { "{paths.size}" }
  }

  expect not tab.has_text(css(".topics"), "too many")
}

fn expect_reason(sketch: Sketch, path: [Id], note: Str) {
  adjusted = sketch.having([:adjusted])
  shared = sketch.shared_effects(path)
  blocking = path.filter(id => adjusted.has(id) and not shared.has(id))
  closed = shared.filter(
    id => not (adjusted + sketch.selected()).any(other => model.leads_to(sketch.graph, id, other))
  )
  named = named_in(note.replace(", a shared effect", "").replace(" is a cause", " is the cause"))
  if not sketch.held_on(path).is_empty() {
    verb = if model.is_causal(sketch.graph, path) { "Lost" } else { "Blocked" }
    expect note.starts_with("{verb} by the choice of sample") and named == sketch.held_on(path)
  } else if model.is_causal(sketch.graph, path) {
    expect note.starts_with(if blocking.is_empty() { "Counted" } else { "Lost" })
      and named == blocking
  } else if not blocking.is_empty() {
    expect note.starts_with("Blocked by adjusting") and named == blocking
  } else if not closed.is_empty() {
    expect note.starts_with("Blocked at") and named == closed[..1]
  } else if not shared.is_empty() {
    openings = note.split_text("Opened by").list()
    expect openings.size == shared.size + 1
    for i, effect in shared {
      opener = named_in(openings[i + 1])[0]
      is_by_sample = sketch.leads_to_selected(effect)
      expect openings[i + 1].starts_with(
        if is_by_sample { " the choice of sample" } else { " adjusting" }
      )
      expect sketch.roles[opener] == if is_by_sample { Role.selected } else { Role.adjusted }
      expect model.leads_to(sketch.graph, effect, opener)
    }
  } else {
    sources = path[1..path.size - 1].filter(
      id => sketch.arrows_on([path.list()]).all(arrow => arrow.to != id)
    )
    expect named == sources and note.starts_with("It runs backward") == sources.is_empty()
  }
}

pub fn expect_independences(tab: BrowserTab, sketch: Sketch) {
  measured = sketch.having([:cause, :outcome, :measured, :adjusted])
  rows = tab.texts(css(".prediction")).map(text => named_in(text))
  var pair_count = 0
  for i, from in measured {
    for to in measured[i + 1..] {
      paths = model.paths(sketch.graph, [from], to)
      separators = model.subsets(measured.filter(id => id != from and id != to)).filter(
        given => not paths.any(path => model.is_open(sketch.graph, path, given + sketch.selected()))
      )
      if separators.is_empty() { continue }
      pair_count += 1
      given = rows.first_where(row => row[..2].sorted() == [from, to]).map(row => row[2..].sorted())
      expect given is some(ids) and model.subsets(ids).filter(part => separators.has(part)) == [ids]
    }
  }

  expect rows.size == pair_count
  expect tab.texts(css(".topic h3")) == [
    if pair_count == 0 {
      "Nothing to test"
    } else {
      "{pair_count.with_noun("independence", "independences")} to test"
    },
  ]
}
