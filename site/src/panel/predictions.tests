import test_tabs { BrowserTab, becomes_true, css }
import ../helpers {
  arrow, choose, node, open_diagram, open_page, storage_area, storage_key, store_diagram,
  stored_diagram,
}

with test_tabs

fn drop_file(tab: BrowserTab, contents: [u8], name: Str = "mine.csv", kind: Str = "text/csv") {
  tab.add_file(name, kind, contents)
  tab.drop_files(css(".source"), [name])
}

test "the independences are listed, and only name what's measured" {
  tab = open_page()
  choose(tab, "Tutoring and exams")
  tab.click("Test the diagram")
  expect tab.texts(css(".prediction")) == [
    "Family income and Aptitude with no adjustment",
    "Tutoring and Aptitude after adjusting for Selective school and Family income",
    "Exam result and Family income after adjusting for Tutoring, Selective school and Aptitude",
  ]

  tab.click(node("Selective school"))
  tab.click("Measured")
  expect tab.texts(css(".prediction")) == ["Family income and Aptitude with no adjustment"]
  choose(tab, "Blank diagram")
  tab.click("Replace")
  expect tab.is_visible("Nothing to test")
}

test "made-up data fits the diagram until an arrow is deleted" {
  tab = open_page()
  tab.click("Test the diagram")
  tab.click("Try made-up data")
  expect tab.is_visible("This data contradicts none of the 22 that it can test.")

  // In the data, melatonin still affects sleep, and tiredness through that.
  tab.press_in(arrow("Melatonin → Sleep length"), "enter")
  tab.click("Delete")
  expect tab.is_visible("This data contradicts 2 of the 23 that it can test.")
  expect tab.texts(css(".pair"))[..2]
    == ["Sleep length and Melatonin", "Melatonin and Daytime tiredness"]
  tab.click("Put away")
  expect tab.count(css(".outcome")) == 0
}

// Here c equals a, and b's deviations are at right angles to both.
test "her own file is tested as far as its columns go, and a bad one doesn't replace it" {
  tab = open_diagram(`{ a b c } -> d -> e`)
  tab.click("Test the diagram")
  drop_file(tab, "A,B,C\n1,1,1\n2,0,2\n3,0,3\n4,1,4\n")
  expect tab.is_visible("There's no column of numbers for d or e.")
  expect tab.is_visible("This data contradicts 1 of the 3 that it can test.")
  expect tab.texts(css(".pair"))[0] == "a and c"
  expect tab.texts(css(".outcome"))[..4]
    == ["Related r = +1.00", "Fits r = 0.00", "Fits r = 0.00", "Not tested"]

  drop_file(tab, [0x50, 0x4b, 0xff], name: "sheet.xlsx", kind: "application/zip")
  expect tab.is_visible("That file can't be used. Save it as CSV, in UTF-8.")
  expect tab.is_visible("mine.csv, 4 rows")
}

test "three rows test nothing and four do, and a file over 5 MB doesn't replace them" {
  set_time_limit(120s)
  three_rows = "a,b\n1,2\n2,1\n3,5\n"
  tab = open_diagram("a; b")
  tab.click("Test the diagram")
  drop_file(tab, three_rows)
  expect tab.texts(css(".summary")) == ["This data can't test any of them."]

  drop_file(tab, three_rows.pad_end(5_000_001), name: "large.csv")
  expect tab.is_visible("That file can't be used. It's over 5 MB.")
  expect tab.is_visible("mine.csv, 3 rows")

  drop_file(tab, three_rows + "4,3\n")
  expect tab.texts(css(".outcome")) == ["Fits r = +0.53"]
}

test "two variables with similar names each get their own made-up data" {
  tab = open_diagram(`a_b; "a b"`)
  tab.click("Test the diagram")
  tab.click("Try made-up data")
  expect tab.is_visible("This data contradicts none of the 1 that it can test.")
}

test "her file isn't saved" {
  tab = open_diagram("a; b")
  tab.click("Test the diagram")
  drop_file(tab, "a,b\n1,1\n2,0\n3,0\n4,1\n")
  expect tab.is_visible("mine.csv, 4 rows")
  expect tab.stored_keys(storage_area) == [storage_key] and stored_diagram(tab) == "a; b"
  expect tab.stored_keys(:local).is_empty() and tab.stored_keys(:session).is_empty()
  tab.reload()
  tab.click("Test the diagram")
  expect tab.is_visible("Try made-up data") and not tab.is_visible("mine.csv, 4 rows")
}

// The columns are at right angles, so a pair is only "Related" if it was given one column twice.
test "no column of her file stands for two variables, and one with a variable's own name is used" {
  set_time_limit(120s)
  (headings, tested) = each(("a_b,a b,c", 3), ("A_B,other,c", 1), ("a.b,other,c", 0))
  tab = open_diagram(`a_b; "a b"; c`)
  tab.click("Test the diagram")
  drop_file(tab, "{headings}\n1,1,1\n1,0,0\n0,1,0\n0,0,1\n")
  expect tab.texts(css(".outcome")).filter(text => text != "Not tested")
    == List.filled(tested, "Fits r = 0.00")
  expect tab.is_visible("mine.csv, 4 rows")
}

test "the board stops picking out a finding that has gone, however it went" {
  set_time_limit(120s)
  tab = open_diagram("a; b; c; d; e; f; g; h")
  tab.click("Test the diagram")
  tab.hover(css(".prediction", text: "c and h with no adjustment"))
  expect tab.count(css(".node:not(.dimmed)")) == 2
  match each("search", "page", "topic", "edit") {
    "search" => tab.type(css("input[type=search]"), "nothing like it")
    "page" => tab.press_in("Next page", "enter")
    "topic" => tab.press_in("Test the diagram", "left")
    else => store_diagram(tab, "a; b; c")
  }

  tab.hover(css("h1"))
  expect becomes_true(2s, () => tab.count(css(".dimmed")) == 0)
}

test "the independences are those within the sample, and need no column for a selection variable" {
  tab = open_diagram("x -> s; y -> s; s -> c; s [selected]")
  tab.click("Test the diagram")
  expect tab.texts(css(".prediction"))
    == ["x and c with no adjustment", "y and c with no adjustment"]
  expect tab.has_text(css(".topics"), "These hold within the sample, where everyone is alike in s.")
  tab.click("Try made-up data")
  expect tab.is_visible("This data contradicts none of the 2 that it can test.")

  drop_file(tab, "x,y,c\n1,1,1\n1,0,0\n0,1,0\n0,0,1\n")
  expect tab.is_visible("mine.csv, 4 rows") and tab.count(css(".source .warning")) == 0
  expect tab.texts(css(".outcome")) == ["Fits r = 0.00", "Fits r = 0.00"]
}

// The variables that have columns are the same before and after.
test "the independences follow a variable that goes from unmeasured to selected" {
  tab = open_diagram("x -> s; y -> s; s [latent]")
  tab.click("Test the diagram")
  expect tab.count(css(".prediction")) == 1 and not tab.has_text(css(".topics"), "sample")
  store_diagram(tab, "x -> s; y -> s; s [selected]")
  expect tab.is_visible("Nothing to test") and tab.has_text(css(".topics"), "within the sample")
}

// Opens a file that has this many of each row.
fn open_counts(tab: BrowserTab, diagram: Str, headings: Str, rows: [(Int, Str)]) {
  store_diagram(tab, diagram)
  tab.click("Test the diagram")
  lines = rows.map(((count, row)) => "{row}\n".repeat(count)).join("")
  drop_file(tab, "{headings}\n{lines}")
}

test "one row that has two rare values is unsure, and doesn't contradict the diagram" {
  (yes, no) = each(("yes", "no"), ("1", "0"))
  tab = open_page()
  rows = [(1, "{yes},{yes}"), (2, "{yes},{no}"), (2, "{no},{yes}"), (95, "{no},{no}")]
  open_counts(tab, "a; b", "a,b", rows.map(((count, row)) => (count, row[..])))
  expect tab.texts(css(".outcome")) == ["Unsure r = +0.31"] and tab.count(css(".contradicted")) == 0
  expect tab.texts(css(".summary")) == [
    "This data contradicts none of the 1 that it can test, and 1 is unsure. "
      + "Rare values can coincide by chance.",
  ]
}

test "one more row can make a related pair unsure, but only if it's tested" {
  set_time_limit(120s)
  (extra, outcome, summary) = each(
    ((0, "no,no"), "Related r = +0.67", "contradicts 1 of the 1 that it can test."),
    ((1, "no,no"), "Unsure r = +0.67", "contradicts none of the 1 that it can test, and 1 is"),
    ((1, "no,NA"), "Related r = +0.67", "contradicts 1 of the 1 that it can test."),
  )
  tab = open_page()
  rows = [(15, "yes,yes"), (5, "yes,no"), (5, "no,yes"), (55, "no,no"), extra]
  open_counts(tab, "a; b", "a,b", rows)
  expect tab.texts(css(".outcome")) == [outcome] and tab.has_text(css(".summary"), summary)
  expect tab.has_text(css(".summary"), "by chance") == outcome.starts_with("Unsure")
}

// Columns a, b and c are the same rare one, and d and e are common and much alike.
test "a related pair comes before the unsure ones, and those before the ones that fit" {
  tab = open_page()
  rows = [
    (1, "1,1,1,0,0"), (1, "1,1,1,1,1"), (39, "0,0,0,0,0"), (39, "0,0,0,1,1"), (10, "0,0,0,0,1"),
    (10, "0,0,0,1,0"),
  ]
  open_counts(tab, "a; b; c; d; e", "a,b,c,d,e", rows)
  expect tab.texts(css(".outcome"))
    == List<Text>.filled(1, "Related r = +0.60")
      + List<Text>.filled(3, "Unsure r = +1.00")
      + List<Text>.filled(6, "Fits r = 0.00")
  expect tab.has_text(
    css(".summary"),
    "contradicts 1 of the 10 that it can test, and 3 are unsure.",
  )
}

test "when results arrive, the table goes back to its first page, with the most doubtful on top" {
  tab = open_diagram("a; b; c; d; e; f; g; h")
  tab.click("Test the diagram")
  tab.click("Should be unrelated")
  tab.click("Next page")
  drop_file(tab, "c,e\n1,1\n2,2\n3,3\n4,4\n")
  expect tab.texts(css(".pair"))[0] == "c and e" and tab.count(css(".pair")) == 25
}
