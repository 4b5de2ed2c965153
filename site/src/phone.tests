// What's in view on a phone once she has selected something.
import test_tabs { BoundingBox, BrowserTab, css, open_blank_tab }
import ./helpers { arrow, node, store_diagram }

with test_tabs

data Phone { tab: BrowserTab, screen: BoundingBox }

fn open_phone(width: Int, height: Int) -> Phone {
  tab = open_blank_tab()
  tab.set_reduced_motion(true)
  tab.add_touch_screen()
  tab.resize(width, height)
  tab.visit("/")
  Phone { tab, screen: BoundingBox { x: 0.0, y: 0.0, width: F64(width), height: F64(height) } }
}

// A page can only scroll by whole pixels.
fn is_inside(box: BoundingBox, frame: BoundingBox) -> Bool {
  box.x > frame.x - 1.0
    and box.y > frame.y - 1.0
    and box.x + box.width < frame.x + frame.width + 1.0
    and box.y + box.height < frame.y + frame.height + 1.0
}

// The target is on the screen, and so are this many controls, which the board doesn't cover.
fn Phone.expect_in_view(self, target: Str, control_count: Int) {
  (board, strip) = (@tab.bounding_box(css(".board")), @tab.bounding_box(css(".inspector")))
  selected = @tab.bounding_box(target)
  expect is_inside(selected, board) and is_inside(selected, @screen)
  expect @tab.count(css(".inspector :is(input, button)")) == control_count
  for box in @tab.bounding_boxes(css(".inspector :is(input, button, label, strong, output)")) {
    expect is_inside(box, @screen) and is_inside(box, strip) and not box.overlaps(board)
  }
}

test "a variable's controls are in view after she has scrolled to the sets" {
  phone = open_phone(390, 664)
  phone.tab.scroll_by(css("h1"), 0.0, 248.0)
  expect phone.tab.bounding_box(css("h1")).y < -200.0
  phone.tab.tap(node("Age"))
  phone.expect_in_view(node("Age"), 9)
  phone.tab.tap(arrow("Workload → Stress"))
  phone.expect_in_view(arrow("Workload → Stress"), 3)
  expect phone.tab.is_focused(arrow("Workload → Stress"))
}

test "on a phone that's held sideways, the controls are in view, and taps can merge" {
  set_time_limit(120s)
  (width, height) = each((667, 375), (844, 390))
  phone = open_phone(width, height)
  tab = phone.tab
  tab.tap(node("Caffeine"))
  phone.expect_in_view(node("Caffeine"), 9)
  tab.tap("Merge into")
  phone.expect_in_view(node("Stress"), 1)
  tab.tap(node("Stress"))
  expect tab.count(css(".node")) == 10 and tab.value("Name") == "Stress"
  tab.tap(arrow("Workload → Stress"))
  phone.expect_in_view(arrow("Workload → Stress"), 3)
}

// The longest names, at the top and the bottom of the board.
const top = "baseline_systolic_blood_pressure_at_rest"
const bottom = "Highest level of education of the mother"

test "at any size and after any scroll, all that she needs is in view" {
  set_time_limit(120s)
  (width, height) = each(
    (320, 480),
    (320, 568),
    (360, 600),
    (390, 664),
    (568, 260),
    (667, 375),
    (799, 599),
    (844, 340),
    (915, 412),
    (1024, 690),
  )
  phone = open_phone(width, height)
  tab = phone.tab
  store_diagram(
    tab,
    "{top} [exposure, pos=\"0,0\"] \"{bottom}\" [outcome, pos=\"60,900\"] {top} -> \"{bottom}\"",
  )
  for scroll in [0.0, 140.0, 5000.0] {
    // She selects the same one twice, with a scroll between.
    for (target, control_count) in [
      (node(top), 9),
      (node(top), 9),
      (node(bottom), 9),
      (arrow("{top} → {bottom}"), 3),
    ] {
      tab.scroll_by(css("h1"), 0.0, scroll)
      tab.tap(target)
      phone.expect_in_view(target, control_count)
    }
  }

  expect not tab.overflows_horizontally(css("html"))
}

// A browser follows a tap with a click, on whatever is under the finger by then.
test "a tap that brings the controls under her finger doesn't press one" {
  set_time_limit(120s)
  (width, height) = each((667, 375), (844, 390))
  phone = open_phone(width, height)
  tab = phone.tab
  for name in ["Love of gadgets", "Wears a tracker", "Worry about sleep", "Daytime tiredness"] {
    tab.scroll_by(css("h1"), 0.0, -500.0)
    tab.tap(node(name))
    phone.expect_in_view(node(name), 9)
    expect tab.value("Name") == name and tab.is_focused(node(name)) and tab.is_disabled("Undo")
  }
}
