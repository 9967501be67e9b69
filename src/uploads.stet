// Reads the CSV files that planners load. A file is saved in one transaction, and a row replaces
// any with the same key, so it's always safe to send a file again.
import csv
import error
import json { Json }
import time { Date }
import server/http
import ./turns

pub const limits: http.Options = http.Options {
  max_body: 16 << 20,
  time_limit: 10m,
  cpu: 5s,
  memory: 1 << 30,
}

// A SKU, a store's code, a region or a category.
pub type Code = Text
  where 1 <= it.char_count() <= 100 and not it.has(0), "must have 1 to 100 characters, and no NUL"

// Postgres has no year 0.
pub type Day = Date where it.year >= 1, "can't be before the year 1"

pub trait FileRow {
  type Key: Ordered + Equal + Owned
  key(self) -> Self.Key
}

pub data Line<T> { number: Int, row: T }
pub data Loaded is Json { rows: Int }

// Call this before the transaction begins. It waits for its turn, and lets other requests run.
pub fn read<T: FileRow + csv.Csv + Copy + Owned>(
  request: http.Request,
  body: http.Body,
) -> List<Line<T>> {
  turns.wait_for(:load, request)
  request.compute(() => parse<T>(body.bytes))
}

// The lines are sorted by key, so that two files that overlap lock their rows in the same order.
fn parse<T: FileRow + csv.Csv + Copy + Owned>(bytes: [u8]) -> List<Line<T>> {
  text = bytes.utf8() else fail error.bad_request("the file has to be UTF-8")
  var lines = decode<T>(text) catch e {
    match e {
      csv.ParseError(problem) => fail problem.error()
      csv.RecordError(problem) => fail problem.error()
      error.Error(refusal) => fail refusal
    }
  }

  if lines.is_empty() {
    fail error.bad_request("the file needs a header and at least one row")
  }

  lines.sort_by(line => line.row.key())
  for at in 1..lines.size {
    if lines[at].row.key() == lines[at - 1].row.key() {
      fail lines[at].refusal("it has the same key as line {lines[at - 1].number}")
    }
  }

  lines
}

fn decode<T: csv.Csv + Owned>(text: Str) -> List<Line<T>> {
  var reader = csv.named_reader(text, ','), lines = List<Line<T>>()
  columns = csv.column_names<T>()
  while reader.next() {
    if is_header(reader.row, columns) {
      fail error.bad_request("it's a second header, on line {reader.line}")
    }

    row = reader.decode<T>(csv.RecordOptions { trim_cells: true })
    lines.push(Line { number: reader.line, row })
  }

  lines
}

// Two files that are joined end to end have two headers, and each may have a byte-order mark.
fn is_header(cells: [Text], columns: [Text]) -> Bool {
  first = cells[0].trim_prefix("\u{feff}").trim()
  columns.all(column => first == column or cells.any(cell => cell.trim() == column))
}

pub fn Line.refusal<T>(self, why: error.Sentence) -> error.Error {
  error.bad_request("{why}, on line {@number}")
}
