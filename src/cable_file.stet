// Reads a cable schedule, which is a CSV file with a row for each cable:
//
//     id,route,diameter,min_bend_radius,priority
//     W1,S1 S2 D1,21.5,260,1
//
// The last column may be left out.
import csv
import unicode
import ./cables { Cable, Priority }
import ./input { BadLine, Mistake }
import ./swallowed_rows { RawSchedule }
import ./units { Diameter, Length, Mm }
import ./warnings { Warning }

pub data Schedule { cables: List<Cable>, warnings: List<Warning> }

// The position of each cell that's used, and how many cells a row has.
data Columns {
  id: Size,
  route: Size,
  diameter: Size,
  min_radius: Size,
  priority: Size?,
  count: Size,
}

// `label` begins the message if there are two such columns.
fn find_column(names: [Text], name: Str, label: Str = "") -> Size? {
  if names.count(each => each == name) > 1 {
    fail Mistake { message: "{label}two columns have the same name" }
  }

  names.find_where(each => each == name)
}

fn required_column(names: [Text], name: Str) -> Size {
  find_column(names, name) else fail Mistake { message: "the header has no column named {name}" }
}

fn columns_of(names: [Text]) -> Columns {
  Columns {
    id: required_column(names, "id"),
    route: required_column(names, "route"),
    diameter: required_column(names, "diameter"),
    min_radius: required_column(names, "min_bend_radius"),
    priority: find_column(names, "priority", label: "priority: "),
    count: names.size,
  }
}

// Warns of the first column that may have been meant for priorities, if none is named just that.
fn header_warnings(names: [Text]) -> List<Warning> {
  if names.any(each => each == "priority") { return [] }
  column = names.find_where(each => each.contains("priority")) else return []
  [:misnamed_priority(column)]
}

// An exponent is refused, since a spreadsheet drops digits when it writes 1234 as 1.23E+03.
fn read_mm(column: Str, cell: Str) -> Mm {
  if not cell.lower_ascii().has('e') and Mm.read(unicode.trim(cell)) is some(number) {
    return number
  }

  fail Mistake { message: "{column}: must be a number with at most 3 decimal places" }
}

fn read_priority(cell: Str) -> Priority? {
  digits = unicode.trim(cell)
  if digits.is_empty() { return none }
  if digits.parse_digits(10) is some(number) and Priority.of(number) is some(priority) {
    return priority
  }

  fail Mistake { message: "priority: must be a whole number from 1 to 99, or blank" }
}

fn read_cable(columns: Columns, cells: [Text]) -> Cable {
  if cells.size != columns.count {
    fail Mistake { message: "a row has a different number of cells than the header" }
  }

  diameter = Diameter.of(read_mm("diameter", cells[columns.diameter]))
    else fail Mistake { message: "diameter: must be more than 0 and at most 1000" }
  min_radius = Length.of(read_mm("min_bend_radius", cells[columns.min_radius]))
    else fail Mistake { message: "min_bend_radius: must be more than 0 and at most 1000000" }

  id = unicode.trim(cells[columns.id])
  route: List<Text> = unicode.words(cells[columns.route]).map(word => copy word)
  if not units.is_id(id) or not route.all(step => units.is_id(step)) {
    fail Mistake { message: "an id can't be empty or have control characters" }
  }

  priority = if columns.priority is some(column) { read_priority(cells[column]) } else { none }
  Cable { id, route, diameter, min_radius, priority }
}

// Moves to the next row that isn't blank, since spreadsheets leave such rows.
fn next_row(edit reader: csv.Reader) -> Bool {
  while reader.next() {
    if not reader.row.all(cell => unicode.trim(cell).is_empty()) { return true }
  }

  false
}

fn read_column_names(edit reader: csv.Reader) -> List<Text> {
  if not next_row(edit reader) { return [] }
  reader.row.map(cell => unicode.trim(cell).lower_ascii())
}

fn read_rows(edit reader: csv.Reader, text: Str) -> Schedule {
  names = read_column_names(edit reader)
  columns = columns_of(names)
  raw = RawSchedule { lines: text.lines(), size_columns: [columns.diameter, columns.min_radius] }
  raw.check_header(reader)

  var cables = List<Cable>(), lines_by_id = Map<Text, Int>()
  loop {
    has_row = next_row(edit reader) catch csv.ParseError(bad) {
      raw.check_broken_row(reader, bad)
      fail bad
    }

    if not has_row { break }
    raw.check_row(reader)
    cable = read_cable(columns, reader.row)
    if lines_by_id.get(cable.id) is some(first) {
      fail Mistake { message: "{cable.id} is already the id on line {first}" }
    }

    lines_by_id[cable.id] = reader.line
    cables.push(cable)
  }

  Schedule { cables, warnings: header_warnings(names) }
}

pub fn read(text: Str) -> Schedule {
  var reader = csv.reader(text, ',')
  read_rows(edit reader, text) catch e {
    match e {
      Mistake(mistake) => fail BadLine { line: reader.line, message: mistake.message }
      csv.ParseError(bad) => fail BadLine { line: bad.line, message: "{bad.kind.message()}" }
    }
  }
}
