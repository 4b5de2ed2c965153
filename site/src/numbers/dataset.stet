// Measurements, with a column for each variable and a row for each case.
import csv
import unicode

// A value that's missing is none.
pub type Column = List<F64?>

pub type Dataset { pub readonly row_count: Size, columns: Map<Text, Column> = Map() }

pub data NotData { message: Text }

pub fn Dataset.new(row_count: Size) -> Dataset { Dataset { row_count } }

pub fn Dataset.add(edit self, name: Str, take column: Column) {
  require column.size == @row_count

  @columns[unicode.name_key(name)] = column
}

pub fn Dataset.column(self, name: Str) -> read Column? { @columns.get(unicode.name_key(name)) }

// The columns for these variables, under their names. A heading that's only like a name is used if
// it's the only such heading, and no other variable is like it too.
pub fn Dataset.named_for(self, names: [Text]) -> Dataset {
  var named = Dataset(@row_count)
  for name in names {
    key = loose_key(name)
    alike = @columns.keys().filter(heading => loose_key(heading) == key)
    is_clear = alike.size == 1 and names.count(other => loose_key(other) == key) == 1
    if @column(if is_clear { alike[0] } else { name }) is some(column) { named.add(name, column) }
  }

  named
}

// Statistics programs turn "Sleep length" into sleep_length or Sleep.length.
fn loose_key(name: Str) -> Text {
  unicode.name_key(name.replace("_", " ").replace(".", " ").trim())
}

// Reads a CSV file with a row of headings. It keeps the columns that hold numbers, or that hold
// just two labels, such as yes and no.
pub fn parse(file: Str) -> Dataset {
  separator = csv.guess_separator(file)
  rows = csv.rows(csv.repair(file, separator), separator) catch problem {
    fail NotData { message: "{problem}." }
  }

  if rows.size < 2 {
    fail NotData { message: "It needs a row of headings, and then a row for each case." }
  }

  if rows.find_where(row => row.size != rows[0].size) is some(at) {
    fail NotData { message: "Row {at + 1} doesn't have one value for each heading." }
  }

  var found = Dataset(rows.size - 1)
  for i, heading in rows[0] {
    if unicode.trim(heading).is_empty() { continue }
    cells = rows[1..].map(row => row[i].trim())
    column = as_numbers(cells, has_decimal_commas: separator == ';')
      else as_two_labels(cells)
      else continue
    if found.column(heading) is not none {
      fail NotData { message: "Two columns are called {heading}." }
    }

    found.add(heading, column)
  }

  found
}

fn is_missing(cell: Str) -> Bool {
  cell.lower_ascii() is "" | "." | "na" | "n/a" | "nan" | "null"
}

fn as_numbers(cells: [Str], has_decimal_commas: Bool = false) -> Column? {
  var column = Column()
  for cell in cells {
    if is_missing(cell) {
      column.push(none)
      continue
    }

    number = try if has_decimal_commas {
      cell.replace(",", ".").to_float()
    } else {
      cell.to_float()
    }

    if not number.is_finite() { return none }
    column.push(number)
  }

  column
}

fn as_two_labels(cells: [Str]) -> Column? {
  labels = Set.of(cells.filter(cell => not is_missing(cell))).keys().sorted()
  if labels.size != 2 { return none }
  cells.map(cell => labels.find(cell).map(at => F64(at)))
}
