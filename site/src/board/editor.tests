import test_tabs { BrowserTab, css }
import ../helpers {
  apply_text, arrow, choose, node, open_diagram, open_page, stored_diagram, suggestions, verdict,
}

with test_tabs

fn add(tab: BrowserTab, name: Str) {
  tab.click("Add a variable")
  expect tab.is_focused("Name")
  tab.type("Name", name)
}

fn draw(tab: BrowserTab, from: Str, to: Str) {
  tab.click(node(from))
  tab.click("Draw an arrow")
  tab.click(node(to))
}

test "a study is drawn from nothing" {
  tab = open_page()
  choose(tab, "Blank diagram")
  add(tab, "Ice cream")
  tab.click("Cause")
  add(tab, "Drowning")
  expect verdict(tab) == "Which is the outcome?"
  tab.click("Outcome")
  expect tab.is_visible("Nothing at all")

  add(tab, "Heat")
  draw(tab, "Heat", "Ice cream")
  draw(tab, "Heat", "Drowning")
  expect verdict(tab) == "1 misleading path is open" and suggestions(tab) == ["Heat"]
}

test "a circular arrow is refused, and the circle is named" {
  tab = open_page()
  draw(tab, "Melatonin", "Age")
  expect tab.has_text(css(".toast"), "Melatonin → Age → Evening screen use → Melatonin.")
  expect tab.count(css(".arrow")) == 16 and tab.is_disabled("Undo")
}

test "an arrow can be reversed unless that makes a circle, and deleted" {
  tab = open_page()
  tab.press_in(arrow("Evening screen use → Sleep length"), "enter")
  tab.click("Reverse")
  expect tab.has_text(css(".toast"), "would close a circle") and tab.is_disabled("Undo")

  tab.press_in(arrow("Age → Evening screen use"), "enter")
  tab.click("Reverse")
  expect suggestions(tab) == ["Workload", "Stress + Caffeine"]
  tab.click("Delete")
  expect tab.count(css(".arrow")) == 15 and tab.count(arrow("Evening screen use → Age")) == 0
}

test "an unmeasured variable is neither suggested nor adjusted for" {
  tab = open_page()
  tab.click("Age")
  tab.click(node("Workload"))
  tab.click("Adjusted")
  expect verdict(tab) == "No misleading path is open"
  tab.click("Measured")
  expect suggestions(tab) == ["Age + Stress + Caffeine"] and tab.is_disabled("Adjusted")
  expect verdict(tab) == "2 misleading paths are open"
}

test "trying an unmeasured variable as the cause or the outcome doesn't get it suggested" {
  (part, holder) = each(("Cause", "Coffee"), ("Outcome", "Heart disease"))
  tab = open_page()
  choose(tab, "Coffee and the heart")
  for name in ["Smoking", holder] {
    tab.click(node(name))
    if tab.is_enabled(part) and tab.attribute(part, "aria-pressed") == "false" { tab.click(part) }
  }

  expect suggestions(tab) == [] and tab.is_visible("Measuring Smoking would solve it.")
}

test "a name that's taken is refused, and the old one comes back" {
  tab = open_page()
  tab.click(node("Stress"))
  tab.type("Name", "ag")
  tab.type("Name", "age")
  expect tab.is_visible("There's already a variable called Age.")
  tab.click(node("Caffeine"))
  expect tab.count(node("Stress")) == 1
    and tab.value("Name") == "Caffeine"
    and tab.is_disabled("Undo")
}

test "a name that's still being typed outlasts a reload" {
  tab = open_page()
  tab.click(node("Stress"))
  tab.type("Name", "Strain")
  tab.reload()
  expect tab.count(node("Strain")) == 1
}

test "deleting a variable takes its arrows, and Undo brings them back" {
  tab = open_page()
  tab.click("Paths")
  tab.click(node("Workload"))
  tab.click("Delete")
  expect tab.count(css(".arrow")) == 13 and verdict(tab) == "1 misleading path is open"
  tab.click("Undo")
  expect tab.count(css(".arrow")) == 16
}

test "undoing a variable that an arrow is about to leave drops the arrow too" {
  tab = open_page()
  tab.click("Add a variable")
  tab.click("Draw an arrow")
  tab.click("Undo")
  tab.click(node("Age"))
  expect tab.value("Name") == "Age" and tab.count(css(".arrow")) == 16
}

test "Arrange puts a cause above its effect, and the arrow's head is at the effect" {
  tab = open_page()
  tab.click("Arrange")
  (cause, effect) = (tab.bounding_box(node("Melatonin")), tab.bounding_box(node("Sleep length")))
  head = tab.bounding_box(css("[aria-label='Melatonin → Sleep length'] .head"))
  expect cause.y + cause.height + 20.0 < head.y and effect.y - head.y < 20.0
}

test "each role is read aloud, captioned and saved in its own words" {
  tab = open_page()
  apply_text(
    tab,
    "x [cause]; y [outcome]; u [unmeasured]; m [measured]; a [adjusted]; s [selected]; x -> y",
  )
  saved = stored_diagram(tab) else panic("nothing is saved")
  for (name, spoken, keyword) in [
    ("x", "cause", "exposure, "),
    ("y", "outcome", "outcome, "),
    ("u", "unmeasured", "latent, "),
    ("m", "measured", ""),
    ("a", "adjusted", "adjusted, "),
    ("s", "selection variable", "selected, "),
  ] {
    expect tab.name_of(node(name)) == "{name}, {spoken}"
    expect saved.contains("\n  {name} [{keyword}pos=")
  }

  expect tab.texts(css(".node .role")) == ["cause", "outcome", "selection"]
}

test "a blank or long name is refused, and the board keeps the old one" {
  tab = open_page()
  tab.click(node("Age"))
  for (typed, problem) in [
    (" ", "A variable needs a name."),
    ("a".repeat(41), "A name can have up to 40 characters."),
  ] {
    tab.type("Name", typed)
    expect tab.is_visible(problem) and tab.texts(node("Age")) == ["Age"]
  }
}

test "a full diagram refuses another variable, and leaves nothing to undo" {
  tab = open_diagram(List.filled_by(40, i => "v{i}").join("; "))
  tab.click("Add a variable")
  expect tab.has_text(css(".toast"), "A diagram can have up to 40 variables.")
  expect tab.count(css(".node")) == 40 and tab.is_disabled("Undo")
}

test "the findings wait for a cause and an outcome, and then for a path" {
  tab = open_page()
  apply_text(tab, "a -> b")
  expect verdict(tab) == "Which is the cause?"
  expect tab.is_visible("This fills in once the diagram has a cause and an outcome.")
  tab.click(node("b"))
  tab.click("Outcome")
  expect verdict(tab) == "Which is the cause?"
  tab.click(node("a"))
  tab.click("Cause")
  expect verdict(tab) == "No misleading path is open"

  tab.press_in(arrow("a → b"), "enter")
  tab.click("Delete")
  tab.click("Paths")
  expect tab.is_visible("No path joins the cause and the outcome yet.")
}
