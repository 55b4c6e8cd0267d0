// Notices a row of the schedule that has swallowed a cable. In CSV, all that's between two ditto
// marks (") is one cell, so the rows between them would be lost without a word. That's valid CSV,
// so these checks go by how the lines look as they were written.
import csv
import unicode
import ./input { Mistake }

// The schedule's lines, and the columns in which a cable has its diameter and its minimum radius.
pub data RawSchedule { lines: List<Str>, size_columns: [Size; 2] }

pub const message = "a quote joins this row to a later line that looks like a cable"
const line_breaks = ascii_set("\r\n")

// Whether a line would have both of a cable's sizes, if its quotes meant nothing.
fn RawSchedule.looks_like_cable(self, line: Str) -> Bool {
  cells = line.split(',').list()
  @size_columns.all(column => {
    cells.get(column) is some(cell) and unicode.trim(cell).to_float() is not none
  })
}

// Counts the lines that look like cables. Lines are numbered from 1, and both ends are included.
fn RawSchedule.count_cables(self, first_line: Int, last_line: Int) -> Int {
  @lines[first_line - 1..last_line].count(line => @looks_like_cable(line))
}

// Whether a line that begins inside one of the cells looks like a cable. Counting would miss that
// if the row's own line doesn't look like one, as when it has a quoted comma before its sizes.
fn RawSchedule.has_cable_inside(self, cells: [Text]) -> Bool {
  cells.any(cell => {
    // The reader took off the quotes, but they're part of the cell's first and last lines. A note
    // that ends in the line `1,2,3,4"` is no cable, since `4"` isn't a number.
    as_written = "\"{cell}\""
    as_written.split_in(line_breaks)[1..].any(line => @looks_like_cable(line))
  })
}

fn last_line_of_row(reader: csv.Reader) -> Int {
  reader.line + reader.row.sum(cell => cell.count("\n"))
}

// None of the header's lines may look like a cable.
pub fn RawSchedule.check_header(self, reader: csv.Reader) {
  if @count_cables(reader.line, last_line_of_row(reader)) > 0 or @has_cable_inside(reader.row) {
    fail Mistake { message }
  }
}

// One of a row's lines may look like a cable, since that's the row's own.
pub fn RawSchedule.check_row(self, reader: csv.Reader) {
  if @count_cables(reader.line, last_line_of_row(reader)) > 1 or @has_cable_inside(reader.row) {
    fail Mistake { message }
  }
}

// A ditto mark makes the next quote look wrong, which may be many rows down. So if a row can't be
// parsed, this checks its lines as far as the error, in order to blame the row with the mark.
pub fn RawSchedule.check_broken_row(self, reader: csv.Reader, error: csv.ParseError) {
  if @count_cables(reader.line, error.line) > 1 { fail Mistake { message } }
}
