import test_tabs { css }
import ../helpers { arrow, choose, node, open_diagram, open_page }

with test_tabs

test "the chart follows the adjustment and the arrows' strengths" {
  tab = open_diagram("x [exposure] y [outcome] x -> y <- c -> x [beta=1]")
  expect tab.texts(css(".estimate .number")) == ["+0.48", "+0.81", "+0.81"]
  tab.click("Adjust for c")
  expect tab.texts(css(".estimate .number")) == ["+0.48", "+0.81", "+0.48"]
  expect tab.texts(css(".estimate.wrong dt")) == ["No adjustment"]

  // Now y is (c + chance) / √2, and so is x, which makes their correlation a half.
  tab.press_in(arrow("x → y"), "enter")
  tab.type("Simulated strength", "0")
  expect tab.texts(css(".estimate .number")) == ["0.00", "+0.50", "0.00"]
  tab.click("Undo")
  expect tab.value("Simulated strength") == "100"
}

test "in the birth-weight paradox, a harm is drawn to the right and its estimate to the left" {
  tab = open_page()
  choose(tab, "The birth-weight paradox")
  track = tab.bounding_boxes(css(".track"))[0]
  bars = tab.bounding_boxes(css(".estimate .bar"))
  expect bars.map(bar => bar.x < track.x + track.width / 2.0 - 5.0) == [false, false, true]

  // The dashed line marks the end of the real effect's bar.
  expect tab.bounding_boxes(css(".truth"))
    .all(line => (line.x - bars[0].x - bars[0].width).abs() < 2.0)
}

test "the estimates are from within the sample, and the real effect stays" {
  tab = open_page()
  tab.press_in(node("Wears a tracker"), "enter")
  tab.click("Selection variable")
  expect tab.texts(css(".estimate .number")) == ["−0.15", "−0.27", "−0.27"]
  expect tab.has_text(css(".topics"), "Both estimates are from within the sample")

  tab.click("Undo")
  tab.press_in(node("Age"), "enter")
  tab.click("Selection variable")
  tab.click("Adjust for Workload")
  expect tab.texts(css(".estimate .number")) == ["−0.15", "−0.39", "−0.15"]
}
