// What's in view on a phone once she has selected something.
import test_tabs { BoundingBox, BrowserTab, css, open_blank_tab }
import ./helpers { arrow, node }

with test_tabs

data Phone { tab: BrowserTab, screen: BoundingBox }

fn open_phone(width: Int, height: Int) -> Phone {
  tab = open_blank_tab()
  tab.set_reduced_motion(true)
  tab.add_touch_screen()
  tab.resize(width, height)
  tab.visit("/")
  Phone { tab, screen: BoundingBox { x: 0.0, y: 0.0, width: F64(width), height: F64(height) } }
}

// A page can only scroll by whole pixels.
fn is_inside(box: BoundingBox, frame: BoundingBox) -> Bool {
  box.x > frame.x - 1.0
    and box.y > frame.y - 1.0
    and box.x + box.width < frame.x + frame.width + 1.0
    and box.y + box.height < frame.y + frame.height + 1.0
}

// The target is on the screen, and so are this many controls, which the board doesn't cover.
fn Phone.expect_in_view(self, target: Str, control_count: Int) {
  (board, strip) = (@tab.bounding_box(css(".board")), @tab.bounding_box(css(".inspector")))
  selected = @tab.bounding_box(target)
  expect is_inside(selected, board) and is_inside(selected, @screen)
  expect @tab.count(css(".inspector :is(input, button)")) == control_count
  for box in @tab.bounding_boxes(css(".inspector :is(input, button, label, strong, output)")) {
    expect is_inside(box, @screen) and is_inside(box, strip) and not box.overlaps(board)
  }
}

test "a variable's controls are in view after she has scrolled to the sets" {
  phone = open_phone(390, 664)
  phone.tab.scroll_by(css("h1"), 0.0, 248.0)
  expect phone.tab.bounding_box(css("h1")).y < -200.0
  phone.tab.tap(node("Age"))
  phone.expect_in_view(node("Age"), 9)
  phone.tab.tap(arrow("Workload → Stress"))
  phone.expect_in_view(arrow("Workload → Stress"), 3)
}

test "on a phone that's held sideways, the controls are in view, and taps can merge" {
  set_time_limit(120s)
  (width, height) = each((667, 375), (844, 390))
  phone = open_phone(width, height)
  tab = phone.tab
  tab.tap(node("Caffeine"))
  phone.expect_in_view(node("Caffeine"), 9)
  tab.tap("Merge into")
  phone.expect_in_view(node("Stress"), 1)
  tab.tap(node("Stress"))
  expect tab.count(css(".node")) == 10 and tab.value("Name") == "Stress"
  tab.tap(arrow("Workload → Stress"))
  phone.expect_in_view(arrow("Workload → Stress"), 3)
}
