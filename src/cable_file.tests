import ./helpers { header, header_with_priority }

const swallowed = swallowed_rows.message

fn cables_in(text: Str) -> List<Cable> { read(text).cables }

test "cables are read in order" {
  expect cables_in(header + "W2,S1  S2,21.5,260\nW1,,8,48.125\n") == [
    Cable { id: "W2", route: ["S1", "S2"], diameter: 21.5, min_radius: 260 },
    Cable { id: "W1", route: [], diameter: 8, min_radius: 48.125 },
  ]
  expect cables_in(header).is_empty()
}

test "a size at either end of its range is read, and ids may differ only in case" {
  expect cables_in(header + "w,s,0.001,1000000\nW,S,1000,0.001\n") == [
    Cable { id: "w", route: ["s"], diameter: 0.001, min_radius: 1_000_000 },
    Cable { id: "W", route: ["S"], diameter: 1000, min_radius: 0.001 },
  ]
}

test "a spreadsheet's export is read" {
  text = "\u{feff}Route, ID,Service,Min_Bend_Radius,Diameter\r\nS1, W 1 ,\"Pump, east\",90, 9\r\n,,,,\r\n"
  expect cables_in(text) == [Cable { id: "W 1", route: ["S1"], diameter: 9, min_radius: 90 }]
}

test "columns that are ignored may share a name" {
  expect cables_in("id,Tag,route,Tag,diameter,min_bend_radius\nW1,MCC-1,S1,P-101,9,90\n")
    == [Cable { id: "W1", route: ["S1"], diameter: 9, min_radius: 90 }]
}

fn refusal(text: Str) -> Text {
  _ = cables_in(text) catch e { return "{e.line}: {e.message}" }
  "accepted"
}

test "a schedule needs its header" {
  expect refusal(each("", "W1,S1,10,100\n")) == "1: the header has no column named id"
  expect refusal("id,route,diameter\n") == "1: the header has no column named min_bend_radius"
}

test "a column can't be given twice" {
  expect refusal("id,route,diameter,min_bend_radius,Min_Bend_Radius\nW,S,1,100,900\n")
    == "1: two columns have the same name"
}

data Extra { position: u8, name: ExtraName, cell: Text }
type ExtraName = Int where 0 <= it < 4

test "other columns and blank rows never change what's read" (extras: List<Extra>, commas: u8) {
  var names: List<Text> = ["id", "route", "diameter", "min_bend_radius"]
  var cells: List<Text> = ["W1", "S1 S2", "9", "90"]
  for extra in extras {
    at = Int(extra.position) % (names.size + 1)
    names.insert(at, ["", "Tag", " tag", "id 2"][extra.name])
    cells.insert(at, extra.cell)
  }

  var writer = csv.Writer.for_programs(',')
  blank: List<Text> = List.filled(Int(commas) % 8 + 1, " ")
  for row in [blank, names, blank, cells, blank] { writer.write_row(row) }

  // It takes a line break and more numbers to make a second line that looks like a cable.
  others = extras.map(extra => extra.cell).join("")
  may_swallow = (others.has('\r') or others.has('\n')) and others.bytes.any(c => c.is_digit())
  found = cables_in(writer.take_text()) catch e {
    if may_swallow and e.message == swallowed { return }
    fail e
  }

  expect found == [Cable { id: "W1", route: ["S1", "S2"], diameter: 9, min_radius: 90 }]
}

test "a bad row is refused with its line" {
  expect refusal(header + "W1,S1,1,1\nW1,S2,1,1") == "3: W1 is already the id on line 2"
  expect refusal(header + each(",S1,1,1", "\"W\n1\",S1,1,1", "W1,S\u{7},1,1"))
    == "2: an id can't be empty or have control characters"
  expect refusal(header + "W1,S1,1") == "2: a row has a different number of cells than the header"
}

test "a size that's missing, out of range or would be rounded is refused" {
  size = each("", "0", "-1", "1000001", "1.0001", "wide", "1.23E+02", "1e2")
  expect refusal(header + "W1,S1,{size},1").starts_with("2: diameter: ")
  expect refusal(header + "W1,S1,1,{size}").starts_with("2: min_bend_radius: ")
}

test "a cable can't be so thick that a long route overflows a segment's total" {
  route = "A B C ".repeat(12_000)
  expect refusal(header + "W,{route},{each("1000.001", "1000000")},1")
    == "2: diameter: must be more than 0 and at most 1000"
}

fn priority_in(cell: Str) -> Priority? {
  cables_in(header_with_priority + "W,S,1,1,{cell}")[0].priority
}

test "a priority is from 1 to 99 or blank, and spaces around it are ignored" {
  space = each("", " ", "\t\u{a0}")
  expect priority_in(space) is none
  for number in 1..=99 { expect priority_in("{space}{number}{space}") == number }
  expect priority_in("007") == 7
}

test "the priority column is found like the others" {
  expect cables_in(" PRIORITY ,id,route,diameter,min_bend_radius\n3,W,S,9,90\n")
    == [Cable { id: "W", route: ["S"], diameter: 9, min_radius: 90, priority: 3 }]
  expect refusal("\npriority,id,route,diameter,min_bend_radius, Priority\n")
    == "2: priority: two columns have the same name"
}

test "any other priority is refused with its line" {
  cell = each(
    "0",
    "00",
    "100",
    "-1",
    "+1",
    "1.0",
    "1.5",
    "1e1",
    "1 2",
    "1_0",
    "high",
    "٣",
    "18446744073709551617",
  )
  expect refusal(header_with_priority + "W1,S,1,1,1\nW2,S,1,1,{cell}\n")
    == "3: priority: must be a whole number from 1 to 99, or blank"
}

// What a person might type in a column that's ignored.
table Remark | text: Str {
  blank      | ""
  word       | "power"
  ditto      | "\""
  with_comma | "\"Pump, east\""
}

test "however rows are annotated, each is read as its own cable or the schedule is refused" (
  last_heading: Remark,
  rows: List<(Remark, Remark)>,
  place: u8,
  is_cr_lf: Bool,
) {
  at = Int(place) % 5
  var names: List<Text> = ["id", "route", "diameter", "min_bend_radius", last_heading.text]
  names.insert(at, "from")
  var lines: List<Text> = [names.join(",")], cables = List<Cable>()
  for index, (early, late) in rows.first_items(4) {
    diameter = Diameter.of(Mm.units(1000 * index + 500)) else panic("it's in range")
    var cells: List<Text> = ["W{index}", "A", " {diameter}", "240", late.text]
    cells.insert(at, early.text)
    lines.push(cells.join(","))
    cables.push(Cable { id: "W{index}", route: ["A"], diameter, min_radius: 240 })
  }

  found = cables_in(lines.join(if is_cr_lf { "\r\n" } else { "\n" })) catch _ {
    expect last_heading is :ditto or rows.any(((early, late)) => early is :ditto or late is :ditto)
    return
  }

  expect found == cables
}

const header_with_note = "id,route,diameter,min_bend_radius,note\n"

test "a swallowed row is noticed even if its sizes would be refused" {
  size = each("0", "-1", "1.0001", "1.23E+02", ".5", "\u{a0}7 ")
  expect refusal("{header_with_note}\nW1,A,1,1,\"\nW2,A,{size},{size},\"") == "3: {swallowed}"
}

test "the row with the ditto mark is named, whichever quote comes next" {
  last = each("\"", "\",,", "\"Pump, east\"", "2\" conduit")
  rows = "W1,A,1,1,\"a\nb\"\nW2,A,1,1,\"\nW3,A,1,1,\n\nW4,A,1,1,{last}\n"
  expect refusal(header_with_note + rows) == "4: {swallowed}"
  expect refusal(header_with_note + "W1,A,1,1,\"\nW2,A,1,1,\n") == "2: a quote isn't closed"
}

test "a cable is noticed inside a quoted cell, even if the row's first line isn't like one" {
  end = each("\n", "\r\n", "\r")
  expect refusal("id,route,diameter,min_bend_radius,\"{end}W1,A,1,1,\"") == "1: {swallowed}"
  expect refusal(header_with_note + "\"W1, east\",A,1,1,\"{end}W2,A,1,1,\"") == "2: {swallowed}"
}

test "the header can't swallow a row that begins with a ditto mark" {
  expect refusal("from,id,route,diameter,min_bend_radius,\"\n\",W1,A,1,1,") == "1: {swallowed}"
}

test "a line needs both sizes to look like a cable" {
  line = each("W2,A,1", "W2,A,1,x", "W2,A,,1", "1,1", "W2,A,1 mm,1 mm", "W2,A,nan,inf")
  expect cables_in(header_with_note + "W1,A,9,90,\"see\n{line}\nabove\"").size == 1
  expect cables_in(header_with_note + "W1,A,9,90,\"cores\n1,2,3,4\"").size == 1  // The last is 4".
}

test "a row's own sizes may follow a line break" {
  expect cables_in("id,from,route,diameter,min_bend_radius\nW1,\"MCC\nroom 2, east\",A,9,90")
    == [Cable { id: "W1", route: ["A"], diameter: 9, min_radius: 90 }]
}

test "no mix of quotes and line breaks makes the reader crash" (
  picks: List<u8>,
  is_header_ended: Bool,
) {
  pieces = ["\"", "\n", "\r", ",", "1", "W,A,1,1,", "\u{feff}"]
  start = if is_header_ended { header_with_note } else { header_with_note.trim_end() }
  expect not refusal(start + picks.map(pick => pieces[Int(pick) % pieces.size]).join("")).is_empty()
}
