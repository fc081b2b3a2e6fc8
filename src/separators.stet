// Chooses the separator that a file is split at. The first of these steps to give one decides.
//
// 1. If the file's headings are known, it's a separator that turns the first row into them. That's
//    the surest sign, and the only one if there are no other rows.
// 2. It's a semicolon, a tab or a bar, if more of the first rows are for it than against it. These
//    are rare inside a cell, so they're believed even if some rows are mistyped.
// 3. It's a comma, if that makes a table with no fault in it. It comes later and takes more,
//    because a row such as `pass;18,5` ends in a number when it's split at its decimal comma too.
// 4. It's the library's guess. That comes last, since punctuation in the headings can mislead it.
part of rows

// Within a step, the earliest wins. The semicolon is first because a Finnish spreadsheet uses it.
const rare_separators: List<csv.Separator> = [';', '\t', '|']
const all_separators: List<csv.Separator> = rare_separators + [',']

// A cell that still has one of these may be from a file that was split at the wrong separator.
pub fn has_rare_separator(cell: Str) -> Bool { rare_separators.any(each => cell.has(each)) }

// Step 1.
fn separator_by_headings(text: Str, are_headings: fn([Text]) -> Bool) -> csv.Separator? {
  for separator in all_separators {
    var reader = csv.reader(text, separator)
    top = next_row(edit reader) catch _ { continue }
    if top is some(row) and are_headings(row.cells) { return separator }
  }

  none
}

// Steps 2 to 4.
fn separator_by_rows(text: Str) -> csv.Separator {
  if rare_separators.first_where(each => wins_vote(text, each)) is some(found) { return found }
  if makes_faultless_table(text, ',') { return ',' }
  csv.guess_separator(text)
}

// A row is for the separator if it's split and ends in a number, as a right row of any file does.
// It's against if it isn't split at all, unless it's the first, which may be a title. So headings
// and a row with a mistyped number count neither way.
fn wins_vote(text: Str, separator: csv.Separator) -> Bool {
  shapes = first_shapes(text, separator) else return false
  if shapes.is_empty() { return false }

  votes_for = shapes.count(each => each.ends_in_number)
  votes_against = shapes[1..].count(each => each.width == 1)
  votes_for > votes_against
}

// There are rows below the first, and each is as wide as that one and ends in a number.
fn makes_faultless_table(text: Str, separator: csv.Separator) -> Bool {
  shapes = first_shapes(text, separator) else return false
  shapes.size > 1 and shapes[1..].all(each => each.ends_in_number and each.width == shapes[0].width)
}

// How one row comes out when it's split at some separator.
data Shape { width: Size, ends_in_number: Bool }

const rows_to_sample = 20

// Returns the shapes of the first few rows that have anything in them, or none if they aren't CSV.
fn first_shapes(text: Str, separator: csv.Separator) -> List<Shape>? {
  var reader = csv.reader(text, separator), shapes = List<Shape>()
  while shapes.size < rows_to_sample and (reader.next() catch _ { return none }) {
    last = reader.row.find_last_where(cell => not cell.is_blank()) else continue
    ends_in_number = last > 0 and score.parse_amount(reader.row[last].trim()) is not none
    shapes.push(Shape { width: reader.row.size, ends_in_number })
  }

  shapes
}
