import test_tabs { becomes_true, css, wait }
import ./helpers { arrow, choose, node, open_diagram, open_page, store_diagram, stored_diagram }

with test_tabs

test "a change can be undone and redone, and outlasts a reload" {
  tab = open_page()
  expect tab.is_disabled("Undo")
  tab.click("Age")
  tab.click("Undo")
  expect not tab.is_checked("Age") and tab.is_disabled("Undo")
  tab.click("Redo")
  tab.reload()
  expect tab.is_checked("Age")
}

test "a blank diagram stays blank after a reload" {
  tab = open_page()
  choose(tab, "Blank diagram")
  tab.reload()
  expect tab.count(css(".node")) == 0 and tab.is_visible("Start with two variables")
}

test "two tabs share the diagram, and neither can undo the other's work" {
  (first, second) = (open_page(), open_page())
  first.click("Age")
  expect becomes_true(2s, () => second.is_checked("Age"))
  second.click("Stress")
  expect becomes_true(2s, () => first.is_checked("Stress"))
  expect first.is_checked("Age") and first.is_disabled("Undo")
}

test "an example only replaces her own diagram if she agrees" {
  tab = open_diagram("Rain -> Mud")
  choose(tab, "Tutoring and exams")
  tab.click("Cancel")
  expect tab.texts(css(".node")) == ["Rain", "Mud"]
  choose(tab, "Tutoring and exams")
  tab.click("Replace")
  expect tab.count(css(".node")) == 5
  tab.click("Undo")
  expect tab.texts(css(".node")) == ["Rain", "Mud"]
}

test "she's warned that another tab can make a replacement final" {
  (first, second) = (open_page(), open_page())
  store_diagram(first, "Rain -> Mud")
  choose(first, "Tutoring and exams")
  expect first.has_text(css("dialog"), "a change in another tab")
  first.click("Replace")
  expect becomes_true(2s, () => second.is_visible(node("Aptitude")))
  second.click("Aptitude")
  expect becomes_true(2s, () => first.is_checked("Aptitude")) and first.is_disabled("Undo")
}

test "a saved diagram with a circle in it isn't opened" {
  tab = open_diagram("a -> b -> a")
  tab.reload()
  expect tab.count(css(".node")) == 11
}

test "undoing a replacement brings the old diagram back into view" {
  tab = open_page()
  before = tab.bounding_boxes(css(".node .body"))
  choose(tab, "Blank diagram")
  tab.click("Undo")
  expect tab.bounding_boxes(css(".node .body")) == before
}

test "finishing an edit that began before another tab saved doesn't erase that tab's work" {
  set_time_limit(120s)
  (target, field, typed, last) = each(
    (node("Age"), "Name", "Years", "Name"),
    (arrow("Workload → Stress"), "Simulated strength", "10", "Simulated strength"),
    (css("[aria-label='Edit as text']"), "Diagram text", "Sun -> Thirst", "Apply"),
  )
  tab = open_page()
  tab.press_in(target, "enter")
  tab.type(field, typed)
  store_diagram(tab, "Rain -> Mud")
  if tab.is_visible(last) { tab.press_in(last, "enter") }
  wait(1s)
  tab.reload()
  expect tab.texts(css(".node")) == ["Rain", "Mud"]
}

test "each edit is saved by the time that it shows" {
  set_time_limit(120s)
  (age, workload) = (node("Age"), arrow("Workload → Stress"))
  tab = open_page()
  for (target, control, typed) in [
    (age, "Adjusted", ""),
    (age, "Cause", ""),
    (age, "Arrange", ""),
    (age, "Add a variable", ""),
    (workload, "Simulated strength", "10"),
    (workload, "Reverse", ""),
    (age, "Name", "Years"),
    (node("Years"), "Delete", ""),
  ] {
    tab.press_in(target, "enter")
    before = stored_diagram(tab)
    if typed.is_empty() { tab.click(control) } else { tab.type(control, typed) }
    expect stored_diagram(tab) != before
  }
}

test "Arrange leaves a variable active, and is one step for Undo and either key for Redo" {
  set_time_limit(120s)
  bodies = css(".node .body")
  tab = open_page()
  before = tab.bounding_boxes(bodies)
  tab.click(node("Age"))
  tab.click("Arrange")
  arranged = tab.bounding_boxes(bodies)
  expect arranged != before and tab.texts(css(".node.active")) == ["Age"]

  tab.click("Undo")
  expect tab.bounding_boxes(bodies) == before and tab.is_disabled("Undo")
  expect tab.count(css(".node.active")) == 0 and tab.is_visible(css(".legend"))
  for key in ["ctrl+y", "ctrl+shift+z"] {
    tab.press(key)
    expect tab.bounding_boxes(bodies) == arranged
    tab.press("ctrl+z")
    expect tab.bounding_boxes(bodies) == before
  }
}
