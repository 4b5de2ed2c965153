// Marking selection variables, and what the page then says.
import test_tabs { BrowserTab, css }
import ./helpers { choose, node, open_page, suggestions, verdict }

with test_tabs

fn mark(tab: BrowserTab, name: Str) {
  tab.press_in(node(name), "enter")
  tab.click("Selection variable")
}

fn selected(tab: BrowserTab) -> List<Text> { tab.texts(css(".node.is-selected text:not(.role)")) }

test "a selection variable has its own look, and isn't suggested or offered" {
  tab = open_page()
  expect tab.has_text(css(".legend"), "Selection variable")
  mark(tab, "Age")
  expect tab.attribute(node("Age"), "aria-label") == "Age, selection variable"
  expect tab.count(css(".is-selected .body rect")) == 2
  expect tab.texts(css(".is-selected .role")) == ["selection"]
  expect verdict(tab) == "2 misleading paths are open"
  expect suggestions(tab) == ["Workload", "Stress + Caffeine"]
  expect not tab.texts(css(".choice")).has("Age") and tab.count(css(".choice")) == 6
}

test "the mark outlasts using a set, a reload and a link" {
  tab = open_page()
  mark(tab, "Age")
  tab.click("Adjust for Workload")
  expect verdict(tab) == "No misleading path is open" and selected(tab) == ["Age"]
  tab.reload()
  expect selected(tab) == ["Age"]
  tab.click("Copy a link")
  (_, some(fragment)) = (tab.copied() else "").cut('#') else panic("no link was copied")
  choose(tab, "Blank diagram")
  tab.click("Replace")
  tab.close()

  linked = open_page("/#{fragment}")
  expect selected(linked) == ["Age"] and verdict(linked) == "No misleading path is open"
}

test "the mark takes the place of adjusting, and only a measured variable that isn't studied gets it" {
  tab = open_page()
  for name in ["Love of gadgets", "Evening screen use", "Sleep length"] {
    tab.press_in(node(name), "enter")
    expect tab.is_disabled("Selection variable")
  }

  tab.click("Age")
  tab.press_in(node("Age"), "enter")
  tab.press_in("Selection variable", "space")
  expect selected(tab) == ["Age"] and not tab.is_checked("Adjusted")
  tab.press_in("Selection variable", "space")
  expect tab.attribute(node("Age"), "aria-label") == "Age, measured"
  tab.click("Undo")
  expect selected(tab) == ["Age"]
}

test "text that gives a selection variable a second role can't be applied" {
  tab = open_page()
  tab.click("Edit as text")
  tab.type("Diagram text", each("s [selected, latent]", "x [exposure, selected]"))
  expect tab.has_text(css("dialog"), "can only have one role.") and tab.is_disabled("Apply")
  tab.click("Cancel")
  expect tab.count(css(".node")) == 11 and tab.is_disabled("Undo")
}

test "the mark is in view without scrolling, on a phone and in a narrow pane" {
  tab = open_page()
  tab.resize(each(320, 360, 800, 1000, 1060, 1280), 740)
  mark(tab, "Age")
  (box, strip) = (tab.bounding_box("Selection variable"), tab.bounding_box(css(".inspector")))
  expect tab.bounding_box("Name").y >= strip.y and box.y + box.height <= strip.y + strip.height
  expect selected(tab) == ["Age"] and not tab.overflows_horizontally(css("html"))
}
