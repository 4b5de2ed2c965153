// What the board shows after the page has arranged a diagram.
import test_tabs { BoundingBox, BrowserTab, css }
import unicode
import ./diagram/helpers as diagram_helpers { points_on }
import ./diagram/point { Point }
import ./diagram/shapes { Curve }
import ./examples/examples { Example }
import ./helpers { apply_text, choose, click_at, node, open_page, suggestions }

with test_tabs

fn numbers_in(tab: BrowserTab, selector: Str, attribute: Str) -> List<F64> {
  text = tab.attribute(css(selector), attribute) else panic("{selector} has no {attribute}")
  unicode.split_where(text, c => c is not '0'..='9' | '.' | '-').filter_map(word => word.to_float())
}

// An arrow's line, in pixels from the board's top left corner.
fn line_of(tab: BrowserTab, label: Str) -> Curve {
  [left, top, scale] = numbers_in(tab, "#board > g", "transform") else panic("no camera")
  line = numbers_in(tab, ".arrow[aria-label='{label}'] .line", "d")
  ends = [0, 2, 4].map(i => Point { x: left + line[i] * scale, y: top + line[i + 1] * scale })
  Curve { start: ends[0], control: ends[1], end: ends[2] }
}

fn expect_clear_of(tab: BrowserTab, label: Str, names: [Text]) {
  frame = tab.bounding_box(css("#board"))
  points = points_on(line_of(tab, label), 100)
  for name in names {
    box = tab.bounding_box(node(name))
    expect not points.any(at => {
      box.overlaps(BoundingBox {
        x: frame.x + at.x - 4.0,
        y: frame.y + at.y - 4.0,
        width: 8.0,
        height: 8.0,
      })
    })
  }
}

fn click_activates(tab: BrowserTab, label: Str, at: Point) -> Bool {
  click_at(tab, css(".board"), at.x, at.y)
  tab.texts(css(".inspector strong")) == [label]
}

test "an arrow that skips a row doesn't lie on another, or go behind a variable" {
  set_time_limit(120s)
  names: List<Text> = ["Age", "Screens", "Melatonin", "Bedtime", "Sleep"]
  tab = open_page()
  apply_text(
    tab,
    `Screens [exposure]; Sleep [outcome]; Age -> Screens -> {Melatonin Bedtime} -> Sleep; Age -> Sleep`,
  )
  for step in ["apply", "arrange", "reload"] {
    if step == "arrange" { tab.click("Arrange") }
    if step == "reload" { tab.reload() }
    for (from, to) in [(0, 1), (1, 2), (1, 3), (2, 4), (3, 4), (0, 4)] {
      label = "{names[from]} → {names[to]}"
      expect_clear_of(tab, label, names.filter(name => name != names[from] and name != names[to]))
      middle = points_on(line_of(tab, label), 2)[1]
      expect click_activates(tab, label, middle)
    }

    expect suggestions(tab) == ["Age"]
  }
}

test "no arrow goes behind a variable when the largest example is arranged" {
  set_time_limit(120s)
  drawn = Example.warm_up.diagram()
  tab = open_page()
  choose(tab, "Warming up and injury")
  tab.click("Arrange")
  for arrow in drawn.graph.arrows {
    others = drawn.variables.keys().filter(id => not arrow.touches(id))
    expect_clear_of(tab, drawn.names([arrow.from, arrow.to]).join(" → "), drawn.names(others))
  }
}

test "long names that are side by side can be read whole" {
  names = ["baseline_systolic_blood_pressure", "highest_parental_education_level"]
  tab = open_page()
  apply_text(tab, "x [exposure]; y [outcome]; x -> y; \{{names.join(" ")}} -> \{x y}")
  expect not tab.bounding_box(node(names[0])).overlaps(tab.bounding_box(node(names[1])))
  for name in names {
    expect tab.bounding_box(css(".node text", text: name)).width
      < tab.bounding_box(css("[aria-label^='{name},'] rect")).width
  }
}
