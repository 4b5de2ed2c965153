import test_tabs { BoundingBox, BrowserTab, css }
import ../helpers { arrow, click_at, node, open_page, store_diagram, suggestions, verdict }
import ../screen_helpers { open_touch_screen }

with test_tabs

fn board() -> Text { css("#board") }

fn hold_handle(tab: BrowserTab, name: Str) {
  tab.hover(node(name))
  tab.hover(css(".body[aria-label^='{name},'] + .handle"))
  tab.pointer_down()
}

fn drag_to_corner(tab: BrowserTab, name: Str) {
  tab.hover(node(name))
  tab.pointer_down()
  tab.point_at(board(), 100.0, 150.0)
  tab.point_at(board(), 50.0, 140.0)
}

test "a variable follows the pointer, and the whole drag is one step" {
  tab = open_page()
  before = tab.bounding_box(node("Age"))
  drag_to_corner(tab, "Age")
  tab.pointer_up()
  after = tab.bounding_box(node("Age"))
  expect (after.x + after.width / 2.0 - 50.0).abs() < 2.0
  tab.press("ctrl+z")
  expect tab.bounding_box(node("Age")) == before and tab.is_disabled("Undo")
}

test "a variable that has been dropped is still there after a reload" {
  tab = open_page()
  drag_to_corner(tab, "Age")
  tab.pointer_up()
  tab.reload()
  expect tab.bounding_box(node("Age")).x < tab.bounding_box(node("Workload")).x
}

test "Escape puts back what's being dragged" {
  tab = open_page()
  before = tab.bounding_box(node("Age"))
  drag_to_corner(tab, "Age")
  tab.press("escape")
  tab.point_at(board(), 60.0, 60.0)
  tab.pointer_up()
  expect tab.bounding_box(node("Age")) == before and tab.is_disabled("Undo")
}

test "an arrow is drawn by dragging, and drawing it again changes nothing" {
  tab = open_page()
  for _ in 0..2 {
    hold_handle(tab, "Stress")
    tab.hover(node("Caffeine"))
    tab.pointer_up()
  }

  expect tab.count(arrow("Stress → Caffeine")) == 1
  tab.click("Undo")
  expect tab.count(css(".arrow")) == 16
}

test "a click on the dot starts an arrow, which a click on another variable ends" {
  tab = open_page()
  hold_handle(tab, "Age")
  tab.pointer_up()
  expect tab.is_visible("Pick the variable that Age affects.")
  tab.click(node("Stress"))
  expect tab.count(arrow("Age → Stress")) == 1 and tab.texts(css(".node.active")) == ["Age"]
  expect tab.value("Name") == "Age" and verdict(tab) == "4 misleading paths are open"
  expect suggestions(tab) == ["Age + Workload", "Age + Stress + Caffeine"]
}

test "an arrow that would be circular says so, and one that's dropped on nothing goes" {
  tab = open_page()
  hold_handle(tab, "Melatonin")
  tab.hover(node("Workload"))
  expect tab.is_visible("That would be circular")
  tab.point_at(board(), 30.0, 30.0)
  expect not tab.is_visible("That would be circular")
  tab.pointer_up()
  expect tab.count(css(".arrow")) == 16 and tab.count(css(".draft")) == 0
}

test "a variable can be deleted while an arrow is being drawn from it" {
  tab = open_page()
  tab.click(node("Age"))
  hold_handle(tab, "Age")
  tab.hover(node("Stress"))
  tab.press("delete")
  tab.pointer_up()
  expect tab.count(css(".node")) == 10 and tab.count(css(".arrow")) == 14
}

test "a double click adds a variable, and Backspace in its name doesn't delete it" {
  tab = open_page()
  for _ in 0..2 { click_at(tab, board(), 50.0, 150.0) }
  for key in ["n", "x", "backspace", "a", "p", "enter"] { tab.press(key) }
  expect tab.count(node("nap")) == 1 and tab.count(css(".node")) == 12
}

test "a second finger zooms, and leaves the first one's variable where it was" {
  tab = open_touch_screen(1280, 800).tab
  before = tab.bounding_box(node("Age"))
  tab.finger_down(node("Age"), 20.0, 20.0)
  tab.finger_move(board(), 300.0, 200.0)
  tab.finger_down(board(), 200.0, 200.0, finger: 2)
  tab.finger_move(board(), 100.0, 200.0, finger: 2)
  tab.finger_up(finger: 2)
  tab.finger_up()
  expect tab.bounding_box(node("Age")).width > 1.5 * before.width and tab.is_disabled("Undo")
}

test "the keys alone can move a variable and draw an arrow" {
  tab = open_page()
  before = tab.bounding_box(node("Age"))
  tab.press_in(node("Age"), "left")
  expect tab.bounding_box(node("Age")).x < before.x
  tab.press("enter")
  tab.press_in("Draw an arrow", "enter")
  tab.press_in(node("Stress"), "enter")
  expect tab.count(arrow("Age → Stress")) == 1
}

test "a drag ends if another tab replaces the diagram" {
  tab = open_page()
  drag_to_corner(tab, "Age")
  store_diagram(tab, "Rain -> Mud")
  tab.point_at(board(), 60.0, 60.0)
  tab.pointer_up()
  expect tab.texts(css(".node")) == ["Rain", "Mud"] and tab.is_disabled("Undo")
}

test "the board pans and zooms, and Show all puts it back" {
  tab = open_page()
  before = tab.bounding_box(node("Age"))
  tab.point_at(board(), 20.0, 150.0)
  tab.pointer_down()
  tab.point_at(board(), 120.0, 150.0)
  tab.pointer_up()
  expect (tab.bounding_box(node("Age")).x - before.x).round() == 100.0
  tab.click("Zoom in")
  expect tab.bounding_box(node("Age")).width > 1.3 * before.width
  tab.click("Show all")
  expect tab.bounding_box(node("Age")) == before
}

test "the keys alone can pan the board" {
  tab = open_page()
  before = tab.bounding_box(node("Age"))
  tab.focus("Show all")
  for key in ["tab", "left"] { tab.press(key) }
  expect tab.bounding_box(node("Age")).x > before.x and tab.is_disabled("Undo")
}

test "the keys can bring each corner of a diagram to the middle of the board, zoomed in" {
  set_time_limit(120s)
  tab = open_page()
  (frame, fitted) = (tab.bounding_box(board()), tab.bounding_box(node("Age")))
  for _ in 0..2 { tab.press_in("Zoom in", "enter") }
  tab.press_in("Show all", "tab")
  for name in ["Workload", "Caffeine", "Worry about sleep", "Love of gadgets"] {
    for _ in 0..20 {
      box = tab.bounding_box(node(name))
      across = (box.x + box.width / 2.0 - frame.x) / frame.width - 0.5
      down = (box.y + box.height / 2.0 - frame.y) / frame.height - 0.5
      if max(across.abs(), down.abs()) < 0.1 { break }
      if across.abs() >= 0.1 {
        tab.press(if across < 0.0 { "left" } else { "right" })
      }

      if down.abs() >= 0.1 {
        tab.press(if down < 0.0 { "up" } else { "down" })
      }
    }

    middle = BoundingBox {
      x: frame.x + 0.4 * frame.width,
      y: frame.y + 0.4 * frame.height,
      width: 0.2 * frame.width,
      height: 0.2 * frame.height,
    }

    expect tab.bounding_box(node(name)).overlaps(middle)
  }

  expect tab.bounding_box(node("Age")).width > 1.9 * fitted.width and tab.is_disabled("Undo")
  tab.press("0")
  expect tab.bounding_box(node("Age")) == fitted
}

test "after a click on a variable, an arrow key moves it and doesn't pan" {
  tab = open_page()
  (age, stress) = (tab.bounding_box(node("Age")), tab.bounding_box(node("Stress")))
  tab.click(node("Age"))
  tab.press("left")
  expect tab.bounding_box(node("Age")).x < age.x and tab.bounding_box(node("Stress")) == stress
}
