import test_tabs { BrowserTab, becomes_true, css }
import ./helpers {
  apply_text, choose, click_at, follow_copied_link, open_page, store_diagram, suggestions, verdict,
}

with test_tabs

test "a link carries the diagram, and doesn't undo later changes at a reload" {
  tab = open_page()
  choose(tab, "Tutoring and exams")
  tab.click("Aptitude")
  linked = follow_copied_link(tab, is_example: true)
  expect linked.count(css(".arrow")) == 7 and linked.is_checked("Aptitude")
  linked.click("Aptitude")
  linked.reload()
  expect not linked.is_checked("Aptitude")
}

test "a link that was cut short leaves the diagram alone" {
  tab = open_page("/#dag%20%7B%20a%20-%3E%20b")
  expect tab.has_text(css(".toast"), "The text stops too soon.") and tab.count(css(".node")) == 11
}

test "a link that was cut after its first word leaves the diagram alone" {
  tab = open_page("/#dag%20")
  expect tab.count(css(".node")) == 11 and tab.has_text(css(".toast"), "can't be opened")
}

test "wherever a link is cut, it opens the whole diagram or nothing" {
  set_time_limit(120s)
  whole = `dag { a -> b }`.percent_encode()
  tab = open_page()
  for end in 1..whole.size {
    tab.visit("/#{whole.first_bytes(end)}")
    expect tab.count(css(".node")) == 11
  }

  tab.visit("/#{whole}")
  expect tab.texts(css(".node")) == ["a", "b"]
}

test "text is only applied once it has no circle" {
  tab = open_page()
  tab.click("Edit as text")
  expect tab.is_visible("11 variables and 16 arrows")
  tab.type("Diagram text", "x -> y\ny -> x")
  expect tab.has_text(css("dialog"), "Line 2: Nothing can cause itself")
    and tab.is_disabled("Apply")
  tab.type("Diagram text", "x [exposure] y [outcome] x <- c -> y")
  tab.click("Apply")
  expect suggestions(tab) == ["c"]
}

test "text that's canceled is forgotten" {
  tab = open_page()
  tab.click("Edit as text")
  tab.type("Diagram text", "x")
  tab.click("Cancel")
  tab.click("Edit as text")
  expect tab.is_visible("11 variables and 16 arrows")
}

// Tab indents in the field, so Escape and then Tab is the only way out of it.
test "text can be applied with the keys alone" {
  tab = open_page()
  tab.click("Edit as text")
  tab.type("Diagram text", "Rain -> Mud")
  tab.press("tab")
  expect tab.is_focused("Diagram text")
  for key in ["escape", "tab", "tab", "enter"] { tab.press(key) }
  expect tab.texts(css(".node")) == ["Rain", "Mud"]
}

type Interruption = escape | escape_on_button | click_outside | resize | other_tab

fn interrupt(tab: BrowserTab, interruption: Interruption) {
  match interruption {
    // A browser lets a page refuse one Escape more readily than several.
    :escape => for _ in 0..3 { tab.press("escape") }
    :escape_on_button => for _ in 0..3 { tab.press_in("Apply", "escape") }
    :click_outside => click_at(tab, css("dialog"), -20.0, -20.0)
    :resize => tab.resize(390, 800)
    :other_tab => store_diagram(tab, "Sun -> Thirst")
  }
}

test "text that she has typed stays until she applies or cancels it" {
  set_time_limit(120s)
  interruption = each(Interruption.escape, :escape_on_button, :click_outside, :resize, :other_tab)
  tab = open_page()
  tab.click("Edit as text")
  tab.type("Diagram text", "Rain -> Mud")
  interrupt(tab, interruption)
  expect tab.count(css("dialog")) == 1 and tab.value("Diagram text") == "Rain -> Mud"
  tab.click("Apply")
  if interruption == :other_tab { tab.click("Replace") }
  tab.reload()
  expect tab.texts(css(".node")) == ["Rain", "Mud"] and tab.browser_messages() == []
}

test "the browser asks before a reload takes text that she has typed" {
  tab = open_page()
  tab.click("Edit as text")
  tab.type("Diagram text", "Rain -> Mud")
  tab.reload()
  expect tab.browser_messages() == ["Leave site?"]
}

test "Escape closes text that she hasn't changed" {
  tab = open_page()
  tab.click("Edit as text")
  tab.press("escape")
  expect tab.count(css("dialog")) == 0
}

test "text from before another tab's change doesn't replace that unless she agrees" {
  (first, second) = (open_page(), open_page())
  first.click("Edit as text")
  second.click("Age")
  expect becomes_true(2s, () => first.count(css(".node.is-adjusted")) == 1)
  first.click("Apply")
  expect first.count(css(".node.is-adjusted")) == 1
  first.click("Go back")
  first.click("Apply")
  first.click("Replace")
  expect becomes_true(2s, () => not second.is_checked("Age")) and first.count(css("dialog")) == 0
}

test "text that runs two names together is refused with both, and the diagram stays" {
  set_time_limit(120s)
  tab = open_page()
  tab.click("Edit as text")
  for (text, complaint) in [
    (
      "x [exposure]; y [outcome]; x -> y; Age -> x; Age -> Sleep debt -> y",
      "Line 1: “Sleep” and “debt” ",
    ),
    ("x [exposure]; x -> y; c -> x, y [outcome]", "Line 1: “x” and “y” "),
    ("x [exposure]; y [outcome]; x -> y; u -> \{x y}\nu, v [latent]", "Line 2: “u” and “v” "),
    (`dag { Screen use [exposure] }`, "Line 1: “Screen” and “use” "),
  ] {
    tab.type("Diagram text", text)
    expect tab.is_disabled("Apply")
    for words in [complaint, "quotation marks", "braces", "semicolon"] {
      expect tab.has_text(css("dialog [role=status]"), words)
    }
  }

  tab.click("Cancel")
  expect tab.count(css(".node")) == 11 and tab.is_disabled("Undo")
}

test "with quotation marks or braces, the same text keeps its misleading path" {
  set_time_limit(120s)
  tab = open_page()
  for (text, sets) in [
    (`x [exposure] y [outcome] x -> y; Age -> x; Age -> "Sleep debt" -> y`, "Age, Sleep debt"),
    (`x [exposure]; x -> y; c -> {x, y}; y [outcome]`, "c"),
    (`x [exposure]; y [outcome]; x -> y; u -> {x y}; {u, v} [latent]`, ""),
  ] {
    apply_text(tab, text)
    expect verdict(tab) == "1 misleading path is open"
    expect suggestions(tab).sorted().join(", ") == sets
  }

  expect tab.is_visible("No set of measured variables is enough")
}

test "text that could have either of two complaints gets the one that helps" {
  set_time_limit(120s)
  tab = open_page()
  tab.click("Edit as text")
  for (text, status) in [
    (`c -> {x y} z => w`, "Line 1: “=>” doesn't belong here."),
    (
      "c -> x y => w",
      "Line 1: “x” and “y” run together. Use quotation marks if they're one name, "
        + "braces if they're a group, or a semicolon to keep them apart.",
    ),
    (
      "c -> x y→w",
      "Line 1: “y→w” isn't an arrow such as ->. If it's a name, put it in quotation marks.",
    ),
    (`c -> {x y} z [latent]`, "4 variables and 2 arrows"),
    (List.filled_by(41, i => "v{i}").join("\n"), "Line 41: A diagram can have up to 40 variables."),
  ] {
    tab.type("Diagram text", text)
    expect tab.texts(css("dialog [role=status]")) == [status]
  }
}
