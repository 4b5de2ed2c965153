// Measurements, with a column for each variable and a row for each case.
import csv
import unicode

// A value that's missing is none.
pub type Column = List<F64?>

pub type Dataset { pub readonly row_count: Size, columns: Map<Text, Column> = Map() }

pub data NotData { message: Text }

pub fn Dataset.new(row_count: Size) -> Dataset { Dataset { row_count } }

pub fn Dataset.add(edit self, name: Str, take column: Column) {
  require column.size == @row_count

  @columns[key_for(name)] = column
}

pub fn Dataset.column(self, name: Str) -> read Column? { @columns.get(key_for(name)) }

// Statistics programs turn "Sleep length" into sleep_length or Sleep.length.
fn key_for(name: Str) -> Text {
  unicode.name_key(name.replace("_", " ").replace(".", " ").trim())
}

// Reads a CSV file with a row of headings. It keeps the columns that hold numbers, or that hold
// just two labels, such as yes and no.
pub fn parse(file: Str) -> Dataset {
  separator = csv.guess_separator(file)
  rows = csv.rows(csv.repair(file, separator), separator) catch problem {
    fail NotData { message: "{problem}." }
  }

  if rows.size < 2 {
    fail NotData { message: "It needs a row of headings, and then a row for each case." }
  }

  if rows.find_where(row => row.size != rows[0].size) is some(at) {
    fail NotData { message: "Row {at + 1} doesn't have one value for each heading." }
  }

  var found = Dataset(rows.size - 1)
  for i, heading in rows[0] {
    cells = rows[1..].map(row => row[i].trim())
    column = as_numbers(cells, has_decimal_commas: separator == ';')
      else as_two_labels(cells)
      else continue
    if found.column(heading) is not none {
      fail NotData { message: "Two columns are called {heading}." }
    }

    found.add(heading, column)
  }

  found
}

fn is_missing(cell: Str) -> Bool {
  cell.lower_ascii() is "" | "." | "na" | "n/a" | "nan" | "null"
}

fn as_numbers(cells: [Str], has_decimal_commas: Bool = false) -> Column? {
  var column = Column()
  for cell in cells {
    if is_missing(cell) {
      column.push(none)
      continue
    }

    number = try if has_decimal_commas {
      cell.replace(",", ".").to_float()
    } else {
      cell.to_float()
    }

    if not number.is_finite() { return none }
    column.push(number)
  }

  column
}

fn as_two_labels(cells: [Str]) -> Column? {
  labels = Set.of(cells.filter(cell => not is_missing(cell))).keys().sorted()
  if labels.size != 2 { return none }
  cells.map(cell => labels.find(cell).map(at => F64(at)))
}
