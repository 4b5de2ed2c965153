// What's in view on a phone once she has tapped a variable or an arrow.
import test_tabs { css }
import ./helpers { arrow, node, store_diagram }
import ./screen_helpers { open_touch_screen }

with test_tabs

test "a variable's controls are in view after she has scrolled to the sets" {
  phone = open_touch_screen(390, 664)
  phone.tab.scroll_by(css("h1"), 0.0, 248.0)
  expect phone.tab.bounding_box(css("h1")).y < -200.0
  phone.tab.tap(node("Age"))
  phone.expect_in_view(node("Age"), 9)
  phone.tab.tap(arrow("Workload → Stress"))
  phone.expect_in_view(arrow("Workload → Stress"), 3)
  expect phone.tab.is_focused(arrow("Workload → Stress"))
}

test "on a phone that's held sideways, the controls are in view, and taps can merge" {
  set_time_limit(120s)
  (width, height) = each((667, 375), (844, 390))
  phone = open_touch_screen(width, height)
  tab = phone.tab
  tab.tap(node("Caffeine"))
  phone.expect_in_view(node("Caffeine"), 9)
  tab.tap("Merge into")
  phone.expect_in_view(node("Stress"), 1)
  tab.tap(node("Stress"))
  expect tab.count(css(".node")) == 10 and tab.value("Name") == "Stress"
  tab.tap(arrow("Workload → Stress"))
  phone.expect_in_view(arrow("Workload → Stress"), 3)
}

// The longest names, at the top and the bottom of the board.
const top = "baseline_systolic_blood_pressure_at_rest"
const bottom = "Highest level of education of the mother"

test "at any size and after any scroll, all that she needs is in view" {
  set_time_limit(120s)
  (width, height) = each(
    (320, 480),
    (320, 568),
    (360, 600),
    (390, 664),
    (568, 260),
    (667, 375),
    (799, 599),
    (844, 340),
    (915, 412),
    (1024, 690),
  )
  phone = open_touch_screen(width, height)
  tab = phone.tab
  store_diagram(
    tab,
    "{top} [exposure, pos=\"0,0\"] \"{bottom}\" [outcome, pos=\"60,900\"] {top} -> \"{bottom}\"",
  )
  for scroll in [0.0, 140.0, 5000.0] {
    // She taps the same one twice, with a scroll between.
    for (target, control_count) in [
      (node(top), 9),
      (node(top), 9),
      (node(bottom), 9),
      (arrow("{top} → {bottom}"), 3),
    ] {
      tab.scroll_by(css("h1"), 0.0, scroll)
      tab.tap(target)
      phone.expect_in_view(target, control_count)
    }
  }
}

// A browser follows a tap with a click, on whatever is under the finger by then.
test "a tap that brings the controls under her finger doesn't press one" {
  set_time_limit(120s)
  (width, height) = each((667, 375), (844, 390))
  phone = open_touch_screen(width, height)
  tab = phone.tab
  for name in ["Love of gadgets", "Wears a tracker", "Worry about sleep", "Daytime tiredness"] {
    tab.scroll_by(css("h1"), 0.0, -500.0)
    tab.tap(node(name))
    phone.expect_in_view(node(name), 9)
    expect tab.value("Name") == name and tab.is_focused(node(name)) and tab.is_disabled("Undo")
  }
}
