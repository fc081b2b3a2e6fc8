// The grades, and the marks at which they start.
import ./decimals { Mark }
import ./rows { Problem, Refusal, Row, Table }
import ./score { Amount }

// The lowest mark that earns a grade.
pub data Boundary { grade: Text, from: Amount }

// `lowest` is the grade below all the boundaries.
// `headings` is the file's first row if that wasn't read as a grade, for the user to be told.
pub type Scale {
  pub readonly lowest: Text,
  pub readonly boundaries: List<Boundary>,
  pub readonly headings: Row?,
}
  claim every at, each in @boundaries {
    every below in 0..at { @boundaries[below].from < each.from }
  }

// The grade is that of the highest boundary that the mark reaches. The mark is in thousandths.
pub spec fn earns(mark: Int, grade: Str, scale: Scale) -> Bool {
  (grade == scale.lowest and every each in scale.boundaries { mark < each.from.units * 10 })
    or any reached in scale.boundaries {
      grade == reached.grade
        and reached.from.units * 10 <= mark
        and every each in scale.boundaries {
          each.from <= reached.from or mark < each.from.units * 10
        }
    }
}

// The one grade that a mark earns, for a claim that compares two.
pub spec fn earned(mark: Int, scale: Scale) -> Str {
  claim earns(mark, result, scale)

  if scale.boundaries.last_where(each => each.from.units * 10 <= mark) is some(reached) {
    reached.grade
  } else {
    scale.lowest
  }
}

pub fn Boundary.mark(self) -> Mark { decimals.as_mark(@from) }

pub fn Scale.grade(self, mark: Mark) -> Str {
  claim earns(mark.units, result, self) and result == earned(mark.units, self)

  if @boundaries.last_where(each => each.mark() <= mark) is some(reached) {
    reached.grade
  } else {
    @lowest
  }
}

// The row has this grade, its lowest mark and nothing else. The mark is in hundredths. A row that
// was split at its decimal comma doesn't count, since it has the real separator left in its first
// cell.
spec fn says(row: Row, grade: Str, from: Int) -> Bool {
  row.cells.size >= 2
    and not (grade.has(';') or grade.has('\t') or grade.has('|'))
    and row.cells[0] == grade
    and score.parse_amount(row.cells[1]) is some(amount)
    and amount.units == from
    and every at in 2..row.cells.size { row.cells[at].is_empty() }
}

spec fn is_headings(at: Int, row: Row) -> Bool {
  at == 0 and every cell in row.cells {
    every byte in cell.bytes { not ('0' <= byte <= '9') }
  }
}

spec fn is_among(row: Row, boundaries: [Boundary]) -> Bool {
  any each in boundaries { says(row, each.grade, each.from.units) }
}

spec fn is_from(boundary: Boundary, all: [Row]) -> Bool {
  any row in all { says(row, boundary.grade, boundary.from.units) }
}

fn parse_boundary(row: Row) -> Boundary? {
  claim if result is some(found) { says(row, found.grade, found.from.units) }

  if row.cells.size < 2 or row.cells[0].is_empty() { return none }
  if row.cells[2..].any(cell => not cell.is_empty()) { return none }

  // If the separator was guessed wrongly, "pass;l8,5" would be the grade "pass;l8" from 5.
  name = row.cells[0]
  if rows.has_rare_separator(name) { return none }
  Boundary { grade: name, from: try score.parse_amount(row.cells[1]) }
}

// The headings may be left out. They have no digits, so a mistyped mark isn't taken for one.
fn headings_of(all: [Row]) -> Row? {
  claim (result is not none) == (all.size > 0 and is_headings(0, all[0]))
  claim if result is some(row) { row == all[0] }

  top = try all.first()
  if top.cells.any(cell => cell.bytes.any(byte => byte.is_digit())) { return none }
  top
}

// Returns a boundary for each row but the headings, in the order of the file.
fn parse_boundaries(all: [Row]) -> List<Boundary> {
  claim if succeeds {
    every at, row in all { is_headings(at, row) or is_among(row, result) }
  }

  claim if succeeds {
    every each in result { is_from(each, all) }
  }

  claim if succeeds {
    every at, each in result {
      every earlier in 0..at { result[earlier].from != each.from }
    }
  }

  var boundaries = List<Boundary>(), problems = List<Problem>()
  for at, row in all {
    invariant if problems.is_empty() {
      every done in 0..at {
        is_headings(done, all[done]) or is_among(all[done], boundaries)
      }
    }

    invariant if problems.is_empty() {
      every later, each in boundaries {
        every earlier in 0..later { boundaries[earlier].from != each.from }
      }
    }

    if at == 0 and headings_of(all) is not none { continue }

    boundary = parse_boundary(row) else {
      problems.push(Problem { line: row.line, message: "expected a grade and its lowest mark" })
      continue
    }

    if boundaries.any(each => each.from == boundary.from or each.grade == boundary.grade) {
      problems.push(Problem {
        line: row.line,
        message: "an earlier row has that grade or that mark",
      })
    }

    boundaries.push(boundary)
  }

  if not problems.is_empty() { fail Refusal { problems } }
  boundaries
}

// Reads a file with a row for each grade: its name, and the lowest mark that earns it.
pub fn parse(bytes: [u8]) -> Scale {
  // No row is dropped, no grade is made up, and each keeps its own mark.
  claim if succeeds and rows.parse(bytes) returns Table { rows: all, .. } {
    every at, row in all {
      (is_headings(at, row) and result.headings == row)
        or is_among(row, result.boundaries)
        or says(row, result.lowest, 0)
    }
  }

  claim if succeeds and rows.parse(bytes) returns Table { rows: all, .. } {
    every each in result.boundaries { is_from(each, all) }
  }

  claim if succeeds and rows.parse(bytes) returns Table { rows: all, .. } {
    result.lowest == "none" or any row in all { says(row, result.lowest, 0) }
  }

  all_rows = rows.parse(bytes).rows
  var boundaries = parse_boundaries(all_rows)
  boundaries.sort_by(each => each.from)

  // Nobody just misses a lowest grade that starts from zero.
  lowest = if boundaries.first()?.from == 0 { boundaries.remove(0).grade } else { Text("none") }
  if boundaries.is_empty() { fail rows.refusal(1, "there are no grade boundaries") }
  Scale { lowest, boundaries, headings: headings_of(all_rows) }
}
