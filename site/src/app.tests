import test_tabs { css }
import ./helpers { apply_text, arrow, choose, node, open_diagram, open_page, suggestions, verdict }

with test_tabs

test "the page opens on the sleep study" {
  tab = open_page()
  expect tab.count(css(".node")) == 11 and tab.count(css(".arrow")) == 16
  expect tab.attribute(node("Sleep length"), "aria-label") == "Sleep length, outcome"
  expect tab.count(arrow("Workload → Stress")) == 1 and tab.count(arrow("Stress → Workload")) == 0
}

test "the README's small study gets the advice that it shows" {
  tab = open_page()
  apply_text(tab, """
    Screens [exposure]
    Sleep [outcome]
    Workload [latent]
    Screens -> Melatonin -> Sleep
    Age -> Screens
    Age -> Sleep
    Workload -> Screens
    Workload -> Stress -> Sleep
    """)
  expect verdict(tab) == "2 misleading paths are open" and suggestions(tab) == ["Age + Stress"]
  tab.click("Paths")
  expect tab.texts(css(".open-paths .route"))
    == ["Screens ← Age → Sleep", "Screens ← Workload → Stress → Sleep"]
  tab.click("What to adjust for")
  tab.click(css(".suggestion .use", text: "Use"))
  expect verdict(tab) == "No misleading path is open"
  tab.click("Melatonin")
  expect verdict(tab) == "You've adjusted for a consequence"
}

test "a suggested set closes the open paths, and a second click puts it away" {
  tab = open_page()
  expect verdict(tab) == "3 misleading paths are open"
  expect tab.count(css(".arrow.misleading")) == 7 and tab.count(css(".arrow.causal")) == 3
  expect suggestions(tab) == ["Age + Workload", "Age + Stress + Caffeine"]

  tab.click("Melatonin")
  tab.click("Adjust for Age and Workload")
  expect verdict(tab) == "No misleading path is open" and tab.count(css(".arrow.misleading")) == 0
  expect tab.texts(css(".node.is-adjusted")) == ["Age", "Workload"]
  expect tab.texts(css(".suggestion .use")) == ["In use", "Use"]

  tab.click("Adjust for Age and Workload")
  expect verdict(tab) == "3 misleading paths are open"
}

test "adjusting for a shared effect spoils a set that was enough" {
  tab = open_page()
  tab.click("Adjust for Age and Workload")
  tab.click("Wears a tracker")
  expect verdict(tab) == "1 misleading path is open" and tab.count(css(".arrow.misleading")) == 4
  expect tab.has_text(css(".verdict"), "You opened it by adjusting for a shared effect")
  tab.click("Age")
  expect verdict(tab) == "2 misleading paths are open"
  expect tab.has_text(css(".verdict"), "You opened 1 of them")
}

test "adjusting for a consequence is flagged, though it opens no path" {
  tab = open_page()
  tab.click("Adjust for Age and Workload")
  tab.click("Melatonin")
  expect verdict(tab) == "You've adjusted for a consequence"
  expect tab.has_text(css(".verdict"), "Melatonin follows from the cause.")
}

test "each path is listed with the reason that it's open or blocked" {
  tab = open_page()
  tab.click("Workload")
  tab.click("Daytime tiredness")
  tab.click("Paths")
  expect tab.texts(css(".open-paths :is(.route, small)")) == [
    "Evening screen use ← Age → Sleep length",
    "Age is a cause of both ends.",
    "Evening screen use → Daytime tiredness ← Sleep length",
    "Opened by adjusting for Daytime tiredness, a shared effect.",
  ]
  expect tab.texts(css(".blocked-paths small")) == [
    "Blocked by adjusting for Workload.",
    "Blocked by adjusting for Workload.",
    "Blocked at Wears a tracker, a shared effect that you haven't adjusted for.",
  ]
  expect tab.texts(css(".causal-paths .route"))
    == ["Evening screen use → Sleep length", "Evening screen use → Melatonin → Sleep length"]
  expect tab.texts(css("h3 .badge")) == ["2", "3", "2"]
}

test "pointing at a path picks it out on the board" {
  tab = open_page()
  tab.click("Paths")
  tab.hover(css(".open-paths .path:first-of-type"))
  expect tab.count(css(".node:not(.dimmed)")) == 3 and tab.count(css(".arrow:not(.dimmed)")) == 2
  expect tab.count(css(".arrow[aria-label^='Age →']:not(.dimmed)")) == 2
  tab.hover(css(".open-paths .path:last-of-type"))
  expect tab.count(css(".node:not(.dimmed)")) == 4
  tab.hover("Paths")
  expect tab.count(css(".dimmed")) == 0
}

test "the board isn't left dimmed when the path under the pointer goes" {
  tab = open_page()
  tab.click("Paths")
  tab.hover(css(".open-paths .path:first-of-type"))
  tab.press("left")
  tab.hover(css("h1"))
  expect tab.count(css(".path")) == 0 and tab.count(css(".dimmed")) == 0
}

test "a study that no set can save shows the path, and what to measure" {
  tab = open_page()
  choose(tab, "Coffee and the heart")
  expect suggestions(tab) == []
  expect tab.texts(css(".advice .route")) == ["Coffee ← Smoking → Heart disease"]
  expect tab.is_visible("Measuring Smoking would solve it.")
}

test "an arrow from the outcome into the cause can't be adjusted away" {
  tab = open_diagram("x [exposure] y [outcome] y -> x")
  expect tab.has_text(css(".advice"), "The outcome has an arrow straight into the cause")
  expect tab.texts(css(".advice .route")) == ["x ← y"] and tab.count(css(".remedy")) == 0
}

test "the help explains the three shapes and selection, and its keys don't reach the board" {
  tab = open_page()
  tab.click(node("Age"))
  tab.click("How it works")
  expect tab.texts(css("dialog h3"))
    == ["A shared cause", "A step on the way", "A shared effect", "How the sample was chosen"]
  expect tab.has_text(css("dialog"), "add a variable “Over 65”, draw an arrow to it from Age")
  expect tab.has_text(
    css("dialog"),
    "as in a case-control study, may still give a valid odds ratio",
  )
  tab.press("delete")
  tab.click("Close")
  expect tab.count(node("Age")) == 1
}

test "the whole diagram fits on a phone" {
  tab = open_page()
  tab.resize(360, 740)
  expect not tab.overflows_horizontally(css("html"))
  expect tab.bounding_boxes(css(".node .body"))
    .all(box => box.x >= 0.0 and box.x + box.width <= 360.0)
}

test "random use causes no panic" { open_page().run_random_steps(60) }
