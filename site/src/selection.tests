// Marking selection variables, and what the page then says.
import test_tabs { BrowserTab, css }
import ./helpers { choose, follow_copied_link, node, open_page, open_study, suggestions, verdict }
import ./screen_helpers { Screen }

with test_tabs

fn mark(tab: BrowserTab, name: Str) {
  tab.press_in(node(name), "enter")
  tab.click("Selection variable")
}

fn selected(tab: BrowserTab) -> List<Text> { tab.texts(css(".node.is-selected text:not(.role)")) }

test "a selection variable has its own look, and isn't suggested or offered" {
  tab = open_page()
  expect tab.has_text(css(".legend"), "Selection variable")
  mark(tab, "Age")
  expect tab.attribute(node("Age"), "aria-label") == "Age, selection variable"
  expect tab.count(css(".is-selected .body rect")) == 2
  expect tab.texts(css(".is-selected .role")) == ["selection"]
  expect verdict(tab) == "2 misleading paths are open"
  expect suggestions(tab) == ["Workload", "Stress + Caffeine"]
  expect not tab.texts(css(".choice")).has("Age") and tab.count(css(".choice")) == 6
}

test "the mark outlasts using a set, a reload and a link" {
  tab = open_page()
  mark(tab, "Age")
  tab.click("Adjust for Workload")
  expect verdict(tab) == "No misleading path is open" and selected(tab) == ["Age"]
  tab.reload()
  expect selected(tab) == ["Age"]
  linked = follow_copied_link(tab)
  expect selected(linked) == ["Age"] and verdict(linked) == "No misleading path is open"
}

test "the mark takes the place of adjusting, and only a measured variable that isn't studied gets it" {
  tab = open_page()
  for name in ["Love of gadgets", "Evening screen use", "Sleep length"] {
    tab.press_in(node(name), "enter")
    expect tab.is_disabled("Selection variable")
  }

  tab.click("Age")
  tab.press_in(node("Age"), "enter")
  tab.press_in("Selection variable", "space")
  expect selected(tab) == ["Age"] and not tab.is_checked("Adjusted")
  tab.press_in("Selection variable", "space")
  expect tab.attribute(node("Age"), "aria-label") == "Age, measured"
  tab.click("Undo")
  expect selected(tab) == ["Age"]
}

test "text that gives a selection variable a second role can't be applied" {
  tab = open_page()
  tab.click("Edit as text")
  tab.type("Diagram text", each("s [selected, latent]", "x [exposure, selected]"))
  expect tab.has_text(css("dialog"), "can only have one role.") and tab.is_disabled("Apply")
  tab.click("Cancel")
  expect tab.count(css(".node")) == 11 and tab.is_disabled("Undo")
}

test "the mark is in view without scrolling, on a phone and in a narrow pane" {
  (tab, width, height) = (open_page(), each(320, 360, 800, 1000, 1060, 1280), 740)
  tab.resize(width, height)
  mark(tab, "Age")
  Screen { tab, width, height }.expect_in_view(node("Age"), 9, is_scrolled: false)
  expect selected(tab) == ["Age"]
}

fn detail(tab: BrowserTab) -> Text { tab.texts(css(".verdict p")).join("") }

const blame = "The way the sample is chosen is to blame."

const real_effect =
  "If the diagram is right, the association that's left is the cause's real effect."

const in_sample = "That holds for people like those in the sample."

test "a sample of tracker wearers opens a path that no set can block" {
  tab = open_page()
  mark(tab, "Wears a tracker")
  expect verdict(tab) == "4 misleading paths are open"
  expect detail(tab) == "The choice of sample opened 1 of them."
  expect suggestions(tab) == [] and tab.is_visible(blame)
  expect tab.is_visible("Measuring Love of gadgets or Worry about sleep would solve it.")
  reason = "Opened by the choice of sample: everyone is alike in Wears a tracker, a shared effect."
  expect tab.texts(css(".advice small"))
    == ["{reason} Nothing that's safe to adjust for blocks this path."]
  tab.click("Paths")
  expect tab.texts(css(".open-paths small")).last() == reason
  expect tab.texts(css(".path .selection")) == ["Wears a tracker"]

  tab.click("What to adjust for")
  tab.click("Undo")
  expect verdict(tab) == "3 misleading paths are open" and not tab.has_text(css("aside"), "sample")
  expect suggestions(tab) == ["Age + Workload", "Age + Stress + Caffeine"]
}

test "the verdict credits the sample with a path that it blocks, and approves for people like them" {
  tab = open_page()
  mark(tab, "Age")
  expect detail(tab).ends_with("no effect at all. The choice of sample blocks 1 other path.")
  tab.click("Adjust for Workload")
  expect detail(tab) == "{real_effect} {in_sample} The choice of sample blocks 1 misleading path."
}

test "selecting on a consequence brings no warning, but may open a path" {
  tab = open_study("x -> y; x -> s; l -> s; l -> y; s [selected]")
  expect verdict(tab) == "1 misleading path is open" and suggestions(tab) == ["l"]
  expect detail(tab) == "The choice of sample opened it."
  tab.click("Paths")
  expect tab.texts(css(".open-paths .route")) == ["x → s ← l → y"]
}

test "adjusting for nothing is approved where selection does no harm" {
  tab = open_study(each("x -> y; x -> s; s [selected]", "y -> s; s [selected]"))
  expect verdict(tab) == "No misleading path is open" and detail(tab).ends_with(in_sample)
  expect suggestions(tab) == [""] and tab.is_visible("Nothing at all")
}

test "a consequence that would block the sample's path isn't suggested" {
  tab = open_study("x -> y; x -> d; d -> s; l -> s; l -> y; s [selected]; l [latent]")
  expect suggestions(tab) == [] and tab.is_visible(blame)
  expect tab.is_visible("Measuring l would solve it.")
}

test "a variable that distorts the effect is named, with the reason" {
  (text, reason) = each(
    (
      "x -> m; m -> y; m -> s; s [selected]",
      "s follows from m, which lies between the cause and the outcome.",
    ),
    ("x -> y; y -> s; s [selected]", "s follows from the outcome."),
    ("x -> m; m -> y; m [selected]", "m lies between the cause and the outcome."),
    (
      "x -> m -> y -> \{s t}; x -> k; \{k m s t} [selected]",
      "m lies between the cause and the outcome. s and t follow from the outcome.",
    ),
  )
  tab = open_study(text)
  expect verdict(tab) == "The choice of sample distorts the effect"
  expect detail(tab) == "{reason} No adjustment can undo that."
  expect tab.texts(css(".distortion"))[0].starts_with("{reason} A sample") and tab.is_visible(blame)
  expect tab.count(css(".suggestion, .remedy, .verdict.sound")) == 0
}

test "distortion comes after an adjusted consequence and before open paths, and needn't be the only fault" {
  tab = open_study("x -> m -> y -> s; x <- u -> y; s [selected]; u [latent]")
  expect verdict(tab) == "The choice of sample distorts the effect"
  expect not tab.is_visible(blame) and tab.count(css(".remedy")) == 0
  tab.click("m")
  expect verdict(tab) == "You've adjusted for a consequence" and tab.count(css(".distortion")) == 1
}

test "a path that takes two selection variables to open closes when one mark goes" {
  tab = open_study(
    "x -> y; a -> x; a -> s; b -> s; b -> t; c -> t; c -> y; s [selected]; t [selected]"
  )
  expect verdict(tab) == "1 misleading path is open" and suggestions(tab) == ["a", "b", "c"]
  mark(tab, "t")
  expect suggestions(tab) == [""]
  tab.click("t")
  expect detail(tab) == "The choice of sample and your adjusting together opened it."
}

test "in the example, those who stay make the drug look better until severity is adjusted for" {
  tab = open_page()
  choose(tab, "Dropping out of a trial")
  expect selected(tab) == ["Stayed in", "the study"]
    and detail(tab) == "The choice of sample opened it."
  tab.click("Adjust for Severity at the start")
  expect detail(tab) == "{real_effect} {in_sample}"

  // By hand, the drug correlates 0.147 with recovery and -0.372 with staying, and those two 0.313.
  // So the estimate is (0.147 + 0.372 × 0.313) / (1 - 0.372²).
  expect tab.texts(css(".estimate .number")) == ["+0.15", "+0.31", "+0.15"]
}

test "a path that blocking the others would open says so, and whether the sample is to blame" {
  (text, route, note, is_blamed, remedy) = each(
    (
      `x -> y; u -> {x m}; v -> {m y}; m -> {x y}; {u v} [latent]`,
      "x ← u → m ← v → y",
      "Blocking the other paths opens this one.",
      false,
      "u or v",
    ),
    (
      `x -> y; u -> {x m}; v -> {m s}; w -> {s y}; m -> {x y}; {u v w} [latent]; s [selected]`,
      "x ← u → m ← v → s ← w → y",
      "With this choice of sample, blocking the other paths opens this one.",
      true,
      "u, v or w",
    ),
  )
  tab = open_study(text)
  expect verdict(tab) == "3 misleading paths are open" and suggestions(tab) == []
  expect tab.is_visible("Whichever safe variables you adjust for, some path stays open.")
  expect tab.texts(css(".advice :is(.route, small)")) == [route, note]
  expect tab.is_visible(blame) == is_blamed and tab.is_visible("Measuring {remedy} would solve it.")
}
