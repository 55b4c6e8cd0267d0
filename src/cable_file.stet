// Reads a cable schedule, which is a CSV file with a row for each cable:
//
//     id,route,diameter,min_bend_radius
//     W1,S1 S2 D1,21.5,260
import csv
import ./cables { Cable }
import ./input { BadLine }
import ./units { Diameter, Length }

data Row { id: Text, route: Text, diameter: Diameter, min_bend_radius: Length }
Row is csv.Csv

pub fn read(text: Str) -> List<Cable> {
  read_rows(text) catch e {
    match e {
      BadLine(bad) => fail bad
      csv.ParseError(bad) => fail BadLine { line: bad.line, message: "{bad.kind.message()}" }
      csv.RecordError(bad) => fail BadLine {
        line: bad.line,
        message: "{bad.column}: {bad.message}",
      }
    }
  }
}

fn read_rows(text: Str) -> List<Cable> {
  var reader = csv.named_reader(text, ',')
  reader.rename_columns(name => name.trim().lower_ascii())

  // Without this, a file of one line would pass as a schedule with nothing wrong in it.
  for column in csv.column_names<Row>() {
    if not reader.names.has(column) {
      fail BadLine { line: reader.line, message: "the header has no column named {column}" }
    }
  }

  var schedule = List<Cable>(), lines_by_id = Map<Text, Int>()
  while reader.next() {
    if reader.row.all(cell => cell.is_blank()) { continue }  // Spreadsheets leave such rows.
    line = reader.line
    row = reader.decode<Row>(csv.RecordOptions { trim_cells: true })
    route: List<Text> = row.route.words().map(word => copy word)
    if not units.is_id(row.id) or not route.all(id => units.is_id(id)) {
      fail BadLine { line, message: "an id can't be empty or have control characters" }
    }

    if lines_by_id.get(row.id) is some(first) {
      fail BadLine { line, message: "{row.id} is already the id on line {first}" }
    }

    lines_by_id[row.id] = line
    schedule.push(Cable {
      id: row.id,
      route,
      diameter: row.diameter,
      min_radius: row.min_bend_radius,
    })
  }

  schedule
}
