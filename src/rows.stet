// Reads a CSV file as a spreadsheet saves it, which in Finland means semicolons, and often Latin-1.
part separators

import csv
import unicode
import ./score

pub data Row { line: Size, cells: List<Text> }

// A file's rows, and the separator that they were split at.
pub data Table { separator: csv.Separator, rows: List<Row> }

// Something in a file that its owner has to mend.
pub data Problem { line: Size, message: Text }

// Why a file was refused. It has all the problems that were found, to be mended in one go.
pub data Refusal { problems: List<Problem> }

pub fn refusal(line: Size, message: Str) -> Refusal {
  Refusal { problems: [Problem { line, message }] }
}

fn decode(bytes: [u8]) -> Text {
  if not bytes.has(0) {
    if bytes.utf8() is some(text) { return text }

    // The encodings that Excel uses disagree about these bytes, and Latin-1 has no letters there.
    if not bytes.any(byte => byte is 0x80..=0x9f) { return Text.from_latin1(bytes) }
  }

  fail refusal(1, "this isn't text that can be read, so save it as CSV UTF-8")
}

// Returns the reader's next row that has anything in it, with its cells trimmed.
fn next_row(edit reader: csv.Reader) -> Row? {
  loop {
    has_row = reader.next() catch e { fail refusal(e.line, "{e.kind.message()}") }
    if not has_row { return none }

    cells = reader.row.map(cell => Text(unicode.trim(cell)))
    if cells.any(cell => not cell.is_empty()) { return Row { line: reader.line, cells } }
  }
}

fn split(text: Str, separator: csv.Separator) -> List<Row> {
  var reader = csv.reader(text, separator), rows = List<Row>()
  while next_row(edit reader) is some(row) { rows.push(row) }
  rows
}

// Returns the rows that have anything in them, with their cells trimmed.
pub fn parse(bytes: [u8]) -> Table {
  text = decode(bytes)
  separator = separator_by_rows(text)
  Table { separator, rows: split(text, separator) }
}

// Returns the rows of a file whose headings are known.
pub fn parse_with_headings(bytes: [u8], are_headings: fn([Text]) -> Bool) -> List<Row> {
  text = decode(bytes)
  split(text, separator_by_headings(text, are_headings) else separator_by_rows(text))
}
