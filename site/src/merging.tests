// Merging one variable into another, and what the page then says.
import test_tabs { BrowserTab, css }
import ./helpers {
  arrow, click_at, follow_copied_link, node, open_page, open_study, store_diagram, stored_diagram,
  suggestions, verdict,
}
import ./screen_helpers { open_touch_screen }

with test_tabs

fn start_merging(tab: BrowserTab, name: Str) {
  tab.click(node(name))
  tab.click("Merge into")
}

fn merge(tab: BrowserTab, gone: Str, kept: Str) {
  start_merging(tab, gone)
  tab.click(node(kept))
}

// How many variables and arrows there are.
fn counts(tab: BrowserTab) -> (Int, Int) { (tab.count(css(".node")), tab.count(css(".arrow"))) }

fn saved(tab: BrowserTab) -> Text { stored_diagram(tab) else panic("nothing is saved") }

fn open_routes(tab: BrowserTab) -> List<Text> {
  tab.click("Paths")
  routes = tab.texts(css(".open-paths .route"))
  tab.click("What to adjust for")
  routes
}

test "Caffeine is merged into Stress, which stays put, and that's one step" {
  tab = open_page()
  place = tab.bounding_box(node("Stress"))
  merge(tab, "Caffeine", "Stress")
  expect counts(tab) == (10, 14) and tab.bounding_box(node("Stress")) == place
  expect tab.value("Name") == "Stress" and verdict(tab) == "2 misleading paths are open"
  expect suggestions(tab).sorted() == ["Age + Stress", "Age + Workload"]

  tab.click("Undo")
  expect counts(tab) == (11, 16) and verdict(tab) == "3 misleading paths are open"
  expect tab.is_disabled("Undo") and tab.bounding_box(node("Stress")) == place
  tab.click("Redo")
  expect counts(tab) == (10, 14) and tab.count(node("Caffeine")) == 0
}

test "Age keeps its own arrow's strength, and takes Workload's other arrows with theirs" {
  tab = open_page()
  merge(tab, "Workload", "Age")
  expect counts(tab) == (10, 15)
  for (effect, strength) in [
    ("Evening screen use", "−0.40"), ("Stress", "+0.80"), ("Caffeine", "+0.80"),
  ] {
    tab.press_in(arrow("Age → {effect}"), "enter")
    expect tab.texts(css(".inspector output")) == [strength]
  }

  expect verdict(tab) == "3 misleading paths are open" and suggestions(tab) == ["Age"]
  expect tab.texts(css(".estimate .number")) == ["−0.15", "+0.02", "+0.02"]
}

fn tab_to(tab: BrowserTab, target: Str, key: Str = "tab") {
  for _ in 0..30 {
    if tab.is_focused(target) { break }
    tab.press(key)
  }

  expect tab.is_focused(target)
}

test "the keys alone can merge a mistyped name, and that outlasts a reload and a link" {
  set_time_limit(120s)
  tab = open_study("x -> y; Income -> x; Incme -> y")
  expect verdict(tab) == "No misleading path is open"
  for target in [node("Incme"), "Merge into"] {
    tab_to(tab, target)
    tab.press("enter")
  }

  expect tab.is_focused(node("Incme"))
  tab_to(tab, node("Income"), key: "shift+tab")
  tab.press("enter")
  expect tab.is_focused(node("Income")) and tab.value("Name") == "Income"
  expect open_routes(tab) == ["x ← Income → y"] and suggestions(tab) == ["Income"]

  tab.reload()
  expect open_routes(tab) == ["x ← Income → y"] and suggestions(tab) == ["Income"]
  linked = follow_copied_link(tab)
  expect open_routes(linked) == ["x ← Income → y"] and suggestions(linked) == ["Income"]
}

const joined_pair = "x -> y; a -> x; a -> b; b -> y"

test "an arrow between the two goes" {
  tab = open_study(joined_pair)
  merge(tab, "a", "b")
  expect counts(tab) == (3, 3) and suggestions(tab) == ["b"]
  for label in ["x → y", "b → x", "b → y"] { expect tab.count(arrow(label)) == 1 }
}

test "merging with an unmeasured variable leaves an unmeasured one" {
  (gone, kept) = each(("u", "a"), ("a", "u"))
  tab = open_study("x -> y; a -> x; u -> y; u [latent]")
  merge(tab, gone, kept)
  expect tab.attribute(node(kept), "aria-label") == "{kept}, unmeasured"
  expect suggestions(tab) == [] and tab.is_visible("Measuring {kept} would solve it.")
}

test "merging a selection variable hands on its mark, which opens a path" {
  tab = open_study("x -> y; x -> s; l -> t; l -> y; s [selected]")
  merge(tab, "s", "t")
  expect tab.attribute(node("t"), "aria-label") == "t, selection variable"
  expect open_routes(tab) == ["x → t ← l → y"] and suggestions(tab) == ["l"]
}

test "a refused merge says why, and changes nothing" {
  (gone, kept, reason) = each(
    ("u", "a", "u is unmeasured and a is adjusted for, so they can't be merged."),
    ("x", "y", "x is the cause and y is the outcome, so they can't be merged."),
  )
  tab = open_study("x -> y; a -> x; u -> y; a [adjusted]; u [latent]")
  before = saved(tab)
  merge(tab, gone, kept)
  expect tab.has_text(css(".toast"), reason) and tab.value("Name") == gone
  expect counts(tab) == (4, 3) and saved(tab) == before and tab.is_disabled("Undo")
}

test "a merge that would close a circle is refused with its chain, and Redo still works" {
  (gone, kept) = each(("Age", "Melatonin"), ("Melatonin", "Age"))
  tab = open_page()
  merge(tab, "Caffeine", "Stress")
  tab.click("Undo")
  before = saved(tab)
  merge(tab, gone, kept)
  expect tab.has_text(css(".toast"), "would close a circle: Age → Evening screen use → Melatonin.")
  expect counts(tab) == (11, 16) and saved(tab) == before and tab.is_disabled("Undo")
  tab.click("Redo")
  expect counts(tab) == (10, 14)
}

type WayOut = button | escape | delete | board | itself | its_edge

test "a merge is cancelled as an arrow is, or by picking the same variable" {
  set_time_limit(120s)
  tab = open_study(joined_pair)
  before = saved(tab)
  for way in WayOut.all {
    start_merging(tab, "a")
    expect tab.is_visible("Pick the variable to merge a into.")
    expect tab.texts(css(".node.active")) == ["a"]
    box = tab.bounding_box(node("a"))
    match way {
      :button => tab.click("Cancel")
      :escape | :delete => tab.press(way.name)
      :board => click_at(tab, css("#board"), 10.0, 10.0)
      :itself => tab.click(node("a"))
      :its_edge => click_at(tab, node("a"), box.width - 4.0, box.height / 2.0)
    }

    tab.click(node("b"))
    expect tab.value("Name") == "b" and tab.count(css(".toast")) == 0
    expect counts(tab) == (4, 4) and saved(tab) == before and tab.is_disabled("Undo")
  }
}

test "a merge is dropped if Undo takes its variable, or another tab changes the diagram" {
  tab = open_study(joined_pair)
  tab.click("Add a variable")
  tab.click("Merge into")
  tab.click("Undo")
  tab.click(node("b"))
  expect counts(tab) == (4, 4) and tab.value("Name") == "b"

  tab.click("Merge into")
  store_diagram(tab, "p; q; r; s")
  tab.click(node("p"))
  expect counts(tab) == (4, 0) and tab.value("Name") == "p"
}

test "a name that's still being typed is a step of its own before the merge" {
  tab = open_study(joined_pair)
  tab.click(node("a"))
  tab.type("Name", "c")
  tab.click("Merge into")
  tab.click(node("b"))
  expect counts(tab) == (3, 3) and tab.value("Name") == "b"
  tab.click("Undo")
  expect counts(tab) == (4, 4) and tab.count(node("c")) == 1
}

test "all of a variable's controls are in view on a phone or in a narrow pane, and taps can merge" {
  set_time_limit(120s)
  (width, height) = each((320, 568), (390, 664), (560, 740), (800, 600))
  phone = open_touch_screen(width, height)
  tab = phone.tab
  tab.tap(node("Caffeine"))
  phone.expect_in_view(node("Caffeine"), 9, is_scrolled: false)
  expect tab.bounding_box("Name").width >= 90.0

  tab.tap("Merge into")
  tab.tap(node("Stress"))
  expect counts(tab) == (10, 14) and tab.value("Name") == "Stress"
}

test "the help says how to merge" {
  tab = open_page()
  tab.click("How it works")
  expect tab.has_text(css("dialog"), "select one, press Merge into and pick the other")
}
