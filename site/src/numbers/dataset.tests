test "columns are found by name, and may have gaps or two labels" {
  found = parse("sleep_length,Smokes,Town\n7.5,yes,Ayr\nNA,no,Ely\n 6 ,,Rye\n")
    .named_for(["Sleep length", "smokes", "Town"])
  expect found.row_count == 3 and found.column("Town") is none
  expect found.column("Sleep length") == [some(7.5), none, some(6.0)]
  expect found.column("smokes") == [some(1.0), some(0.0), none]
}

expect parse("a;b\r\n1,5;2\r\n").column("a") == [some(1.5)]

expect parse("") fails NotData { .. }

expect parse("a,b\n1,2\n3\n") fails NotData {
  message: "Row 3 doesn't have one value for each heading.",
}

expect parse("a,A\n1,2\n") fails NotData { message: "Two columns are called A." }

// A spreadsheet writes these for cells that were once used or formatted.
expect parse("a,b,,\n1,2,,\n") == parse("a,b\n1,2\n")

type Cell = empty | number | label

test "columns with no heading make no difference, wherever they are" (
  spare: List<(Bool, Cell, Cell)>,
) {
  var lines: List<Text> = ["a,b", "1,yes", "2,no"]
  for (is_first, top, bottom) in spare {
    cells = [top, bottom].map(cell => ["", "7", "x"][Int(cell)])
    for i, cell in [" ", cells[0], cells[1]] {
      lines[i] = if is_first { "{cell},{lines[i]}" } else { "{lines[i]},{cell}" }
    }
  }

  expect parse(lines.join("\n")) == parse("a,b\n1,yes\n2,no")
}
