import test_tabs { css, open_tab }
import ./helpers { arrow, node }

with test_tabs

test "the page opens on the sleep study" {
  tab = open_tab("/")
  expect tab.count(css(".node")) == 11 and tab.count(css(".arrow")) == 16
  expect tab.attribute(node("Sleep length"), "aria-label") == "Sleep length, outcome"
  expect tab.count(arrow("Workload → Stress")) == 1 and tab.count(arrow("Stress → Workload")) == 0
}
