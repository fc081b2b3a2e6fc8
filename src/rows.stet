// Reads a CSV file as a spreadsheet saves it, which in Finland means semicolons, and often Latin-1.
import csv
import unicode
import ./score

pub data Row { line: Size, cells: List<Text> }

// Something in a file that its owner has to mend.
pub data Problem { line: Size, message: Text }

// Why a file was refused. It has all the problems that were found, to be mended in one go.
pub data Refusal { problems: List<Problem> }

pub fn refusal(line: Size, message: Str) -> Refusal {
  Refusal { problems: [Problem { line, message }] }
}

fn decode(bytes: [u8]) -> Text {
  if not bytes.has(0) {
    if bytes.utf8() is some(text) { return text }

    // The encodings that Excel uses disagree about these bytes, and Latin-1 has no letters there.
    if not bytes.any(byte => byte is 0x80..=0x9f) { return Text.from_latin1(bytes) }
  }

  fail refusal(1, "this isn't text that can be read, so save it as CSV UTF-8")
}

// Whether the first few rows below the top one each end in a number, when split at semicolons.
fn has_semicolons(text: Str) -> Bool {
  var reader = csv.reader(text, ';'), count = 0
  while count < 20 and (reader.next() catch _ { return false }) {
    last = reader.row.find_last_where(cell => not cell.is_blank()) else continue
    is_number = last > 0 and score.parse_amount(reader.row[last].trim()) is not none
    if count > 0 and not is_number { return false }
    count += 1
  }

  count > 1
}

// Returns the rows that have anything in them, with their cells trimmed.
pub fn parse(bytes: [u8]) -> List<Row> {
  text = decode(bytes)

  // Commas in the headings can mislead the guess, which would then split each decimal in two.
  separator = if has_semicolons(text) { ';' } else { csv.guess_separator(text) }
  var reader = csv.reader(text, separator), rows = List<Row>()
  loop {
    has_row = reader.next() catch e { fail refusal(e.line, "{e.kind.message()}") }
    if not has_row { return rows }

    cells = reader.row.map(cell => Text(unicode.trim(cell)))
    if cells.any(cell => not cell.is_empty()) { rows.push(Row { line: reader.line, cells }) }
  }
}
