// Arrows between names that are written from right to left.
import test_tabs { BrowserTab, css }
import unicode
import ./helpers { arrow, node, open_page, store_diagram, stored_diagram }

with test_tabs

// Age affects screens and sleep, and screens affect sleep.
fn open_named(tab: BrowserTab, age: Str, screens: Str, sleep: Str) {
  (a, x, y) = ("\"{age}\"", "\"{screens}\"", "\"{sleep}\"")
  store_diagram(tab, "{x} [exposure]\n{y} [outcome]\n{a} -> {x}\n{a} -> {y}\n{x} -> {y}")
}

// The texts of an element's parts, as they run from left to right on the screen.
fn across(tab: BrowserTab, parent: Str) -> List<Text> {
  parts = css("{parent} > *")
  (texts, boxes) = (tab.texts(parts), tab.bounding_boxes(parts))
  order = List.filled_by(texts.size, i => i).sorted_by(i => boxes[i].x.to_int_clamped(0, 10_000))
  order.map(i => texts[i])
}

test "a shared cause doesn't look like a shared effect in Hebrew" {
  tab = open_page()
  open_named(tab, "גיל", "מסך", "שינה")
  tab.click("Paths")
  expect across(tab, ".open-paths .route").filter(text => text is "←" | "→") == ["←", "→"]
  expect across(tab, ".open-paths .route") == ["מסך", "←", "גיל", "→", "שינה"]
}

// Hebrew and Arabic, each with one English name, and names that mix directions or have numbers.
const namings: List<(Str, Str, Str)> = [
  ("גיל", "מסך", "שינה"),
  ("عمر", "شاشة", "نوم"),
  ("age", "מסך", "שינה"),
  ("גיל", "screens", "שינה"),
  ("عمر", "شاشة", "sleep"),
  ("2", "מסך", "٣"),
  ("BMI מדד", "מסך (2)", "שינה REM"),
]

test "in any script, paths and labels run from left to right, and nothing gains characters" {
  set_time_limit(120s)
  tab = open_page()
  tab.click("Paths")
  for (age, screens, sleep) in namings {
    open_named(tab, age, screens, sleep)
    expect across(tab, ".open-paths .route") == [screens, "←", age, "→", sleep]
    expect across(tab, ".causal-paths .route") == [screens, "→", sleep]
    tab.press_in(arrow("{age} → {screens}"), "enter")
    expect across(tab, ".inspector strong") == [age, "→", screens]

    tab.click("Delete")
    tab.click("Copy a link")
    saved = stored_diagram(tab) else panic("nothing is saved")
    expect not saved.chars.any(c => unicode.is_default_ignorable(c))
    expect tab.copied()?.ends_with("#{saved.percent_encode()}") == true
  }
}

// A message is plain text, and a test can't measure a part of that. But it's drawn as an English
// one would be if each name that isn't plain ASCII is between Unicode's marks for an isolate.
fn expect_chain(message: Str, names: [Str]) {
  (_, some(chain)) = message.cut_text("circle: ") else panic("it doesn't give a circle")
  written = chain.cut('.').0.split_text(" → ").list()
  expect written.size == names.size
  for i, name in names {
    is_ascii = name.bytes.all(byte => byte < 128)
    expect written[i] == "\u{2068}{name}\u{2069}" or (is_ascii and written[i] == name)
  }
}

test "in any script, each refusal's circle runs from left to right" {
  set_time_limit(120s)
  (age, screens, sleep) = namings[each(0..namings.size)]
  tab = open_page()
  open_named(tab, age, screens, sleep)
  for button in ["Draw an arrow", "Merge into"] {
    tab.press_in(node(sleep), "enter")
    tab.press_in(button, "enter")
    tab.press_in(node(age), "enter")
  }

  // The newest comes first.
  [merging, drawing] = tab.texts(css(".toast")) else panic("both should be refused")
  expect_chain(drawing, [sleep, age, sleep])
  expect_chain(merging, [age, screens, sleep])

  tab.click("Edit as text")
  tab.type("Diagram text", "\"{age}\" -> \"{sleep}\" -> \"{age}\"")
  expect_chain(tab.texts(css("dialog [role=status]"))[0], [sleep, age, sleep])
}

// Pasted text can have marks of its own. This one would end the name's isolate too soon.
test "a stray direction mark in a name doesn't turn a path round" {
  tab = open_page()
  (age, screens, sleep) = ("\u{2069}גיל", "\u{2069}מסך\u{2067}", "\u{202e}שינה")
  open_named(tab, age, screens, sleep)
  tab.click("Paths")
  expect across(tab, ".open-paths .route") == ["מסך", "←", "גיל", "→", sleep]
}
