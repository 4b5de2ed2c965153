import test_tabs { becomes_true, css }
import ./helpers { node, open_diagram, open_page, store_diagram, suggestions, verdict }

with test_tabs

const cut_short = "There were too many sets to try them all, so others may work too."

// Forty variables and 108 arrows, with far more paths than can be listed.
fn tangle() -> Text {
  var text = "v30 [exposure] v39 [outcome]\n"
  for gap in [1, 4, 7] {
    for i in 0..40 - gap { text.add("v{i} -> v{i + gap}\n") }
  }

  text
}

test "the largest diagram gets advice, and the page says what it has left out" {
  set_time_limit(120s)
  tab = open_diagram(tangle())
  expect verdict(tab).starts_with("At least ") and suggestions(tab)[0] == "v23 + v26 + v29"
  expect tab.is_visible(cut_short)
  tab.click("Adjust for v23, v26 and v29")
  expect verdict(tab) == "No misleading path is open"
  tab.click("Paths")
  expect tab.is_visible("There are too many paths to list them all, so these are the shorter ones.")

  // Of the 780 pairs, each that has no arrow has an independence.
  tab.click("Test the diagram")
  expect becomes_true(30s, () => tab.is_visible("672 independences to test"))
}

test "a variable can be deleted while the independences are being worked out" {
  set_time_limit(120s)
  tab = open_diagram(List.filled_by(40, i => "v{i}").join("; "))
  tab.click("Test the diagram")
  expect tab.is_visible("Working through each pair of variables")
  tab.press_in(node("v39"), "enter")
  tab.click("Delete")
  expect becomes_true(30s, () => tab.is_visible("741 independences to test"))
}

// Each of the four back doors can be blocked at either of two places.
test "a long list of sets is shown in full when she asks" {
  tab = open_page()
  doors = List.filled_by(4, i => "x <- a{i} -> b{i} -> y").join("\n")
  store_diagram(tab, "x [exposure] y [outcome] {doors}")
  expect suggestions(tab).size == 8
  tab.click("Show all 16 sets")
  expect Set.of(suggestions(tab)).size == 16 and not tab.is_visible(cut_short)
}

// Nothing leads from v10 to v12, so what's selected after them opens paths and distorts nothing.
test "the largest diagram gets advice with selection variables in it" {
  set_time_limit(120s)
  tab = open_page()
  text = tangle().replace("v30 [exposure] v39", "v10 [exposure] v12").replace("v11 -> v12\n", "")
  store_diagram(tab, text + "\{v6 v35 v39} [selected]")
  expect verdict(tab).starts_with("At least ") and suggestions(tab) == []
  expect tab.is_visible("The way the sample is chosen is to blame.")
  tab.click("Test the diagram")
  expect becomes_true(30s, () => tab.has_text(css(".topics"), "These hold within the sample"))
  tab.click("Try made-up data")
  expect becomes_true(30s, () => tab.has_text(css(".topics"), "This data contradicts none"))
}
