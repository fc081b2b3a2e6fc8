// Reads a CSV file as a spreadsheet saves it, which in Finland means semicolons, and often Latin-1.
import csv
import unicode
import ./score

pub data Row { line: Size, cells: List<Text> }

// A file's rows, and the separator that they were split at.
pub data Table { separator: csv.Separator, rows: List<Row> }

// Something in a file that its owner has to mend.
pub data Problem { line: Size, message: Text }

// Why a file was refused. It has all the problems that were found, to be mended in one go.
pub data Refusal { problems: List<Problem> }

pub fn refusal(line: Size, message: Str) -> Refusal {
  Refusal { problems: [Problem { line, message }] }
}

fn decode(bytes: [u8]) -> Text {
  if not bytes.has(0) {
    if bytes.utf8() is some(text) { return text }

    // The encodings that Excel uses disagree about these bytes, and Latin-1 has no letters there.
    if not bytes.any(byte => byte is 0x80..=0x9f) { return Text.from_latin1(bytes) }
  }

  fail refusal(1, "this isn't text that can be read, so save it as CSV UTF-8")
}

// How one row comes out when it's split at some separator.
data Shape { width: Size, ends_in_number: Bool }

// Returns the shapes of the first few rows that have anything in them, or none if they aren't CSV.
fn first_shapes(text: Str, separator: csv.Separator) -> List<Shape>? {
  var reader = csv.reader(text, separator), shapes = List<Shape>()
  while shapes.size < 20 and (reader.next() catch _ { return none }) {
    last = reader.row.find_last_where(cell => not cell.is_blank()) else continue
    ends_in_number = last > 0 and score.parse_amount(reader.row[last].trim()) is not none
    shapes.push(Shape { width: reader.row.size, ends_in_number })
  }

  shapes
}

// A row with a mistyped number counts neither way, and nor does a title.
fn is_split_at(text: Str, separator: csv.Separator) -> Bool {
  shapes = first_shapes(text, separator) else return false
  shapes.size > 0
    and shapes.count(each => each.ends_in_number) > shapes[1..].count(each => each.width == 1)
}

// Decimal commas end a row in a number too, so this takes a table with no fault in it.
fn has_commas(text: Str) -> Bool {
  shapes = first_shapes(text, ',') else return false
  shapes.size > 1 and shapes[1..].all(each => each.ends_in_number and each.width == shapes[0].width)
}

// The library's guess comes last, since punctuation in the headings can mislead it.
fn separator_of(text: Str) -> csv.Separator {
  rarer: List<csv.Separator> = [';', '\t', '|']
  if rarer.first_where(each => is_split_at(text, each)) is some(found) { return found }
  if has_commas(text) { return ',' }
  csv.guess_separator(text)
}

// Returns the reader's next row that has anything in it, with its cells trimmed.
fn next_row(edit reader: csv.Reader) -> Row? {
  loop {
    has_row = reader.next() catch e { fail refusal(e.line, "{e.kind.message()}") }
    if not has_row { return none }

    cells = reader.row.map(cell => Text(unicode.trim(cell)))
    if cells.any(cell => not cell.is_empty()) { return Row { line: reader.line, cells } }
  }
}

fn split(text: Str, separator: csv.Separator) -> List<Row> {
  var reader = csv.reader(text, separator), rows = List<Row>()
  while next_row(edit reader) is some(row) { rows.push(row) }
  rows
}

// Returns the rows that have anything in them, with their cells trimmed.
pub fn parse(bytes: [u8]) -> Table {
  text = decode(bytes)
  separator = separator_of(text)
  Table { separator, rows: split(text, separator) }
}

// Returns the rows of a file whose headings are known. Those show the separator where the rows
// can't, as when there are none.
pub fn parse_with_headings(bytes: [u8], are_headings: fn([Text]) -> Bool) -> List<Row> {
  text = decode(bytes)
  separators: List<csv.Separator> = [';', '\t', '|', ',']
  for separator in separators {
    var reader = csv.reader(text, separator)
    top = next_row(edit reader) catch _ { continue }
    if top is some(row) and are_headings(row.cells) { return split(text, separator) }
  }

  split(text, separator_of(text))
}
