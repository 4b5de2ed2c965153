// A window of a given size, and what has to be in view in it.
import test_tabs { BoundingBox, BrowserTab, css }
import ./helpers { open_blank_page }

pub data Screen { tab: BrowserTab, width: Int, height: Int }

pub fn open_touch_screen(width: Int, height: Int) -> Screen {
  tab = open_blank_page()
  tab.add_touch_screen()
  tab.resize(width, height)
  tab.visit("/")
  Screen { tab, width, height }
}

fn is_inside(box: BoundingBox, frame: BoundingBox, slack: F64) -> Bool {
  box.x >= frame.x - slack
    and box.y >= frame.y - slack
    and box.x + box.width <= frame.x + frame.width + slack
    and box.y + box.height <= frame.y + frame.height + slack
}

// The target is on the screen, and so are this many controls, which the board doesn't cover.
pub fn Screen.expect_in_view(self, target: Str, control_count: Int, is_scrolled: Bool = true) {
  // A page can only scroll by whole pixels.
  slack = if is_scrolled { 0.99 } else { 0.0 }
  window = BoundingBox { x: 0.0, y: 0.0, width: F64(@width), height: F64(@height) }
  (board, strip) = (@tab.bounding_box(css(".board")), @tab.bounding_box(css(".inspector")))
  shown = @tab.bounding_box(target)
  expect is_inside(shown, board, slack) and is_inside(shown, window, slack)
  expect is_inside(strip, window, slack) and not @tab.overflows_horizontally(css("html"))
  expect @tab.count(css(".inspector :is(input, button)")) == control_count
  for box in @tab.bounding_boxes(css(".inspector :is(input, button, label, strong, output)")) {
    expect is_inside(box, strip, 0.0) and not box.overlaps(board)
  }
}
