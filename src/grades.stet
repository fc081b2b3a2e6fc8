// The grades, and the marks at which they start.
import ./rows { Problem, Refusal, Row }
import ./score { Amount }

// The mean of two totals. It has one more place than they do, so that it's exact.
pub type Mark = Decimal(3)

// The lowest mark that earns a grade.
pub data Boundary { grade: Text, from: Amount }

// The boundaries are in rising order, and `lowest` is the grade below them all.
pub type Scale { pub readonly lowest: Text, pub readonly boundaries: List<Boundary> }

pub fn Boundary.mark(self) -> Mark { Mark.units(@from.units * 10) }

pub fn Scale.grade(self, mark: Mark) -> Str {
  if @boundaries.last_where(each => each.mark() <= mark) is some(reached) {
    reached.grade
  } else {
    @lowest
  }
}

fn parse_boundary(row: Row) -> Boundary? {
  if row.cells.size < 2 or row.cells[0].is_empty() { return none }
  if row.cells[2..].any(cell => not cell.is_empty()) { return none }
  Boundary { grade: row.cells[0], from: try score.parse_amount(row.cells[1]) }
}

// Reads a file with a row for each grade: its name, and the lowest mark that earns it.
pub fn parse(bytes: [u8]) -> Scale {
  var boundaries = List<Boundary>(), problems = List<Problem>()
  for at, row in rows.parse(bytes) {
    // The headings may be left out. They have no digits, so a mistyped mark isn't taken for one.
    if at == 0 and row.cells.all(cell => not cell.bytes.any(byte => byte.is_digit())) { continue }

    boundary = parse_boundary(row) else {
      problems.push(Problem { line: row.line, message: "expected a grade and its lowest mark" })
      continue
    }

    if boundaries.any(each => each.from == boundary.from or each.grade == boundary.grade) {
      problems.push(Problem {
        line: row.line,
        message: "an earlier row has that grade or that mark",
      })
    }

    boundaries.push(boundary)
  }

  if not problems.is_empty() { fail Refusal { problems } }
  boundaries.sort_by(each => each.from)

  // Nobody just misses a lowest grade that starts from zero.
  lowest = if boundaries.first()?.from == 0 { boundaries.remove(0).grade } else { Text("none") }
  if boundaries.is_empty() { fail rows.refusal(1, "there are no grade boundaries") }
  Scale { lowest, boundaries }
}
