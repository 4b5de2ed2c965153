// Arrows between names that are written from right to left.
import test_tabs { BrowserTab, css }
import ./helpers { arrow, node, open_page }

with test_tabs

// Age affects screens and sleep, and screens affect sleep.
fn open_named(tab: BrowserTab, age: Str, screens: Str, sleep: Str) {
  (a, x, y) = ("\"{age}\"", "\"{screens}\"", "\"{sleep}\"")
  tab.store(:unsent, "diagram", "{x} [exposure]\n{y} [outcome]\n{a} -> {x}\n{a} -> {y}\n{x} -> {y}")
}

// The texts of an element's parts, as they run from left to right on the screen.
fn across(tab: BrowserTab, parent: Str) -> List<Text> {
  parts = css("{parent} > *")
  (texts, boxes) = (tab.texts(parts), tab.bounding_boxes(parts))
  order = List.filled_by(texts.size, i => i).sorted_by(i => boxes[i].x.to_int_clamped(0, 10_000))
  order.map(i => texts[i])
}

test "a shared cause doesn't look like a shared effect in Hebrew" {
  tab = open_page()
  open_named(tab, "גיל", "מסך", "שינה")
  tab.click("Paths")
  expect across(tab, ".open-paths .route").filter(text => text is "←" | "→") == ["←", "→"]
  expect across(tab, ".open-paths .route") == ["מסך", "←", "גיל", "→", "שינה"]
}
