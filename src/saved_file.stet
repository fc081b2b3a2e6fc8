// The CSV file of grades that --save writes for a spreadsheet.
import csv
import ./outcomes { Outcome }

const headings: List<Text> = ["Essay", "First", "Second", "Third", "Final", "Grade", "Note"]

// Without this, a spreadsheet doesn't take the file for UTF-8.
const byte_order_mark = "\u{feff}"

spec fn has_first_line(contents: [u8], line: [u8]) -> Bool {
  contents.starts_with(line) and (contents.size == line.size or contents[line.size] is '\n' | '\r')
}

// The file is empty, or its first line is the headings and nothing else.
pub spec fn is_empty_or_has_saved_headings(contents: [u8]) -> Bool {
  contents.is_empty()
    or has_first_line(contents, "Essay,First,Second,Third,Final,Grade,Note")
    or has_first_line(contents, "Essay;First;Second;Third;Final;Grade;Note")
    or has_first_line(contents, "\u{feff}Essay,First,Second,Third,Final,Grade,Note")
    or has_first_line(contents, "\u{feff}Essay;First;Second;Third;Final;Grade;Note")
}

// This is more than the headings take, with their byte-order mark and line ending.
pub const bytes_to_check = 64

const comma_headings = headings.join(",")
const semicolon_headings = headings.join(";")

// `start` is the file's first `bytes_to_check` bytes, or all of a shorter one.
pub fn may_be_replaced(start: [u8]) -> Bool {
  claim result == is_empty_or_has_saved_headings(start)

  rest = start.strip_prefix(byte_order_mark) else start
  after = rest.strip_prefix(comma_headings)
    else rest.strip_prefix(semicolon_headings)
    else return start.is_empty()
  after.is_empty() or after[0] is '\n' | '\r'
}

// `digits` is a Decimal's text.
fn number(digits: Str, has_decimal_comma: Bool) -> Text {
  exact = digits.without_trailing_zeros()
  if has_decimal_comma { exact.replace(".", ",") } else { exact }
}

fn cells(outcome: Outcome, has_decimal_comma: Bool) -> List<Text> {
  claim result.size == headings.size and result[0] == outcome.id
  claim if outcome.award is some(award) {
    result[5] == award.grade
      and result[6] == match award.note {
        none => ""
        some(:check) => "check"
        some(:unjudged) => "unjudged"
      }
  } else {
    result[3] == "" and result[4] == "" and result[5] == "" and result[6] == "waiting"
  }

  first = number(outcome.first.text(), has_decimal_comma)
  second = number(outcome.second.text(), has_decimal_comma)
  award = outcome.award else return [outcome.id, first, second, "", "", "", "waiting"]
  third = award.third.map(total => number(total.text(), has_decimal_comma)) else ""
  final = number(award.mark.text(), has_decimal_comma)
  [outcome.id, first, second, third, final, award.grade, award.note?.name else ""]
}

pub fn text(all: [Outcome], scores_separator: csv.Separator) -> Text {
  has_semicolons = scores_separator == ';'
  separator: csv.Separator = if has_semicolons { ';' } else { ',' }
  var file = Text(byte_order_mark)
  csv.add_exact_row(edit file, headings, separator, :lf)
  for outcome in all {
    csv.add_exact_row(edit file, cells(outcome, has_semicolons), separator, :lf)
  }

  file
}
