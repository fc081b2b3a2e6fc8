// Reads a Sheet from a file, or says what's wrong with the file.
part of sheet

// A column with one of these headings would count every score twice.
const total_headings = ["total", "sum", "yhteensä", "yht", "yht.", "summa", "totalt"]

fn refuse_total(header: Row, name: Str) -> Refusal {
  rows.refusal(header.line, "remove the column {name}, since totals are added up for you")
}

// After the essay and the marker, the row has these cells and then only empty ones.
spec fn has_cells(row: Row, cells: [Text]) -> Bool {
  row.cells.size >= cells.size + 2
    and (every at, cell in cells { cell == row.cells[at + 2] })
    and every at in cells.size + 2..row.cells.size { row.cells[at].is_empty() }
}

spec fn has_scores(row: Row, scores: [Score]) -> Bool {
  has_cells(row, scores.map(each => each.written))
}

// The row has a number under each criterion, and nothing further right.
spec fn is_scored(row: Row, width: Int) -> Bool {
  row.cells.size >= width + 2 and every at in 2..row.cells.size {
    if at < width + 2 {
      score.parse_amount(row.cells[at]) is not none
    } else {
      row.cells[at].is_empty()
    }
  }
}

fn parse_criteria(header: Row) -> List<Text> {
  claim if succeeds { result.size > 0 and has_cells(header, result) }

  last = header.cells.find_last_where(cell => not cell.is_empty()) else panic("no row is blank")
  if last < 2 {
    fail rows.refusal(header.line, "expected headings for the essay, the marker and each criterion")
  }

  criteria = copy header.cells[2..last + 1]
  var seen = Set<Text>()
  for name in criteria {
    key = unicode.name_key(name)
    if key.is_empty() { fail rows.refusal(header.line, "a criterion has no heading") }
    if not seen.add(key) {
      fail rows.refusal(header.line, "two columns are headed {name}")
    }

    if criteria.size > 1 and total_headings.has(key) { fail refuse_total(header, name) }
  }

  criteria
}

// Returns the row's scores, and fails with the first thing that's wrong with them.
fn parse_scores(row: Row, criteria: [Text]) -> List<Score> {
  claim succeeds == is_scored(row, criteria.size)
  claim if succeeds { result.size == criteria.size and has_scores(row, result) }
  claim if fails problem { problem.line == row.line }

  line = row.line
  width = criteria.size + 2
  if row.cells.size < width or row.cells[width..].any(cell => not cell.is_empty()) {
    fail Problem { line, message: "expected {width} cells, but found {row.cells.size}" }
  }

  var scores = List<Score>()
  for at, name in criteria {
    cell = row.cells[at + 2]
    if cell.is_empty() {
      fail Problem { line, message: "the score for {name} is missing" }
    }

    scores.push(score.parse(cell) else fail Problem {
      line,
      message: "the score for {name} is {cell}, but should be a number such as 4 or 4.25",
    })
  }

  scores
}

fn pair_up(id: Str, take readings: List<Reading>) -> Essay {
  claim succeeds
    == ((old readings).size == 2 and (old readings)[0].marker != (old readings)[1].marker)
  claim if succeeds {
    result.id == id and result.first == (old readings)[0] and result.second == (old readings)[1]
  }

  claim if fails problem { problem.line == (old readings)[0].line }

  line = readings[0].line
  [first, second] = readings else {
    count = readings.size.with_noun("reading", "readings")
    advice = if readings.size == 3 { " (load a third reading with --third FILE)" } else { "" }
    fail Problem { line, message: "essay {id} has {count}, but needs two{advice}" }
  }

  if first.marker == second.marker {
    fail Problem { line, message: "essay {id} has the same marker again on line {second.line}" }
  }

  Essay { id, first, second }
}

// How many rows have a score other than 0, and in how many of those each column adds up the others.
type Tally { counted: Size, summed: List<Size> }

fn Tally.add(edit self, reading: Reading) {
  claim @counted == old @counted + if is_counted(reading.scores) { 1 } else { 0 }
  claim @summed.size == old @summed.size
  claim every column in 0..@summed.size {
    @summed[column]
      == (old @summed)[column] + if is_sum_of_others(column, reading.scores) { 1 } else { 0 }
  }

  if reading.scores.all(each => each.points == 0) { return }
  @counted += 1
  total = reading.points(:total)
  for column, each in reading.scores {
    if each.points == total - each.points { @summed[column] += 1 }
  }
}

// Returns the rightmost column of totals, going by the scores alone.
fn find_total(width: Size, essays: [Essay]) -> Size? {
  claim (result is none) == every column in 0..width { not is_total(column, width, essays) }
  claim if result is some(found) {
    found < width
      and is_total(found, width, essays)
      and every column in found + 1..width { not is_total(column, width, essays) }
  }

  if width < 3 { return none }
  var tally = Tally { counted: 0, summed: List.filled(width, 0) }
  for at, essay in essays {
    invariant tally.counted == rows_counted(essays[..at])
    invariant every column in 0..width { tally.summed[column] == rows_summed(column, essays[..at]) }

    tally.add(essay.first)
    tally.add(essay.second)
  }

  if tally.counted == 0 { return none }
  tally.summed.find_last_where(count => count * 10 >= tally.counted * 9)
}

// The markers that have been met so far, as each was first spelled.
type Roster { names: List<Text>, by_key: Map<Text, Marker> }
  claim every key, marker in @by_key {
    marker < @names.size and unicode.name_key(@names[marker]) == key
  }
  claim every marker, name in @names { @by_key.get(unicode.name_key(name)) == marker }

fn Roster.enter(edit self, name: Str) -> Marker {
  claim result < @names.size and unicode.name_key(@names[result]) == unicode.name_key(name)
  claim (old @names).is_prefix_of(@names)

  marker: Marker = @by_key.get_or_insert(unicode.name_key(name), @names.size)
  if marker == @names.size { @names.push(name) }
  marker
}

spec fn is_named(row: Row) -> Bool {
  row.cells.size >= 2 and not row.cells[0].is_empty() and not row.cells[1].is_empty()
}

const missing_name = "the essay or the marker is missing"

fn lacks_a_name(row: Row) -> Bool {
  row.cells.size < 2 or row.cells[0].is_empty() or row.cells[1].is_empty()
}

spec fn rows_of(id: Str, body: [Row]) -> [Row] {
  body.filter(row => is_named(row) and row.cells[0] == id)
}

// The reading is this row's: its line, its marker, and each score under its own criterion.
spec fn is_read_from(reading: Reading, row: Row, markers: [Text], width: Int) -> Bool {
  reading.line == row.line
    and is_named(row)
    and reading.marker < markers.size
    and unicode.name_key(markers[reading.marker]) == unicode.name_key(row.cells[1])
    and if is_scored(row, width) {
      reading.scores.size == width and has_scores(row, reading.scores)
    }
}

spec fn are_read_from(readings: [Reading], rows: [Row], markers: [Text], width: Int) -> Bool {
  readings.size == rows.size
    and every at, reading in readings { is_read_from(reading, rows[at], markers, width) }
}

// The essay has just two rows, and they name different markers.
spec fn is_paired(id: Str, body: [Row]) -> Bool {
  own = rows_of(id, body)
  own.size == 2 and unicode.name_key(own[0].cells[1]) != unicode.name_key(own[1].cells[1])
}

spec fn is_complete(row: Row, width: Int) -> Bool { is_named(row) and is_scored(row, width) }

spec fn is_right(row: Row, body: [Row], width: Int) -> Bool {
  is_complete(row, width) and is_paired(row.cells[0], body)
}

spec fn names_line(problems: [Problem], line: Int) -> Bool {
  any problem in problems { problem.line == line }
}

// Each wrong row is named, or for an essay that isn't paired, its first row. No other is.
spec fn names_the_wrong_rows(problems: [Problem], body: [Row], width: Int) -> Bool {
  (every row in body { is_complete(row, width) or names_line(problems, row.line) })
    and (every row in body {
      if is_named(row) and not is_paired(row.cells[0], body) {
        rows_of(row.cells[0], body).first() is some(first) and names_line(problems, first.line)
      }
    })
    and every problem in problems {
      any row in body { row.line == problem.line and not is_right(row, body, width) }
    }
}

// Each row belongs to exactly one essay, whose two readings are the two rows that have its name.
spec fn hold_the_rows(essays: [Essay], markers: [Text], body: [Row], width: Int) -> Bool {
  (every row in body {
    is_complete(row, width) and any essay in essays { essay.id == row.cells[0] }
  })
    and (every at, essay in essays {
      every earlier in 0..at { essays[earlier].id != essay.id }
    })
    and every essay in essays { is_made_from(essay, rows_of(essay.id, body), markers, width) }
}

spec fn is_made_from(essay: Essay, own: [Row], markers: [Text], width: Int) -> Bool {
  own.size == 2
    and essay.first.marker != essay.second.marker
    and is_read_from(essay.first, own[0], markers, width)
    and is_read_from(essay.second, own[1], markers, width)
}

spec fn are_different_people(markers: [Text]) -> Bool {
  every at, name in markers {
    every earlier in 0..at { unicode.name_key(markers[earlier]) != unicode.name_key(name) }
  }
}

// The rows' readings by their essays' names, and what's wrong with any row by itself.
data Gathered { roster: Roster, readings: Map<Text, List<Reading>>, problems: List<Problem> }

fn gather(body: [Row], criteria: [Text]) -> Gathered {
  claim every row in body {
    if is_named(row) { result.readings.has(row.cells[0]) }
  }

  claim every id, own in result.readings {
    own.size > 0 and are_read_from(own, rows_of(id, body), result.roster.names, criteria.size)
  }

  claim every row in body {
    is_complete(row, criteria.size) or names_line(result.problems, row.line)
  }

  claim every problem in result.problems {
    any row in body {
      row.line == problem.line and not is_complete(row, criteria.size)
    }
  }

  var roster = Roster { names: [], by_key: Map() }
  var readings = Map<Text, List<Reading>>(), problems = List<Problem>()
  for at, row in body {
    invariant every each in body[..at] {
      if is_named(each) { readings.has(each.cells[0]) }
    }

    invariant every id, own in readings {
      own.size > 0 and are_read_from(own, rows_of(id, body[..at]), roster.names, criteria.size)
    }

    invariant every each in body[..at] {
      is_complete(each, criteria.size) or names_line(problems, each.line)
    }

    invariant every problem in problems {
      any each in body {
        each.line == problem.line and not is_complete(each, criteria.size)
      }
    }

    if lacks_a_name(row) {
      problems.push(Problem { line: row.line, message: missing_name })
      continue
    }

    // A row with a bad score still counts as a reading, so that its essay isn't reported as well.
    scores = parse_scores(row, criteria) catch problem {
      problems.push(problem)
      List<Score>()
    }

    marker = roster.enter(row.cells[1])
    readings.get_or_insert(row.cells[0], []).push(Reading { marker, line: row.line, scores })
  }

  Gathered { roster, readings, problems }
}

// Returns the markers and the essays.
fn parse_essays(body: [Row], criteria: [Text]) -> (List<Text>, List<Essay>) {
  claim succeeds == every row in body { is_right(row, body, criteria.size) }
  claim if succeeds { hold_the_rows(result.1, result.0, body, criteria.size) }
  claim if succeeds { are_different_people(result.0) }
  claim if succeeds {
    every essay in result.1 {
      essay.first.scores.size == criteria.size and essay.second.scores.size == criteria.size
    }
  }

  claim if fails refusal { names_the_wrong_rows(refusal.problems, body, criteria.size) }

  Gathered { roster, readings: by_essay, problems: of_rows } = take gather(body, criteria)
  var essays = List<Essay>(), problems = of_rows
  for id, readings in by_essay {
    invariant every row in body {
      is_complete(row, criteria.size) or names_line(problems, row.line)
    }

    invariant every problem in problems {
      any row in body {
        row.line == problem.line and not is_right(row, body, criteria.size)
      }
    }

    invariant every done, own in by_essay {
      if not _rest.has(done) {
        if is_paired(done, body) {
          any essay in essays { essay.id == done }
        } else {
          names_line(problems, own[0].line)
        }
      }
    }

    invariant every essay in essays { not _rest.has(essay.id) }
    invariant every essay in essays {
      is_made_from(essay, rows_of(essay.id, body), roster.names, criteria.size)
    }

    invariant every at, essay in essays {
      every earlier in 0..at { essays[earlier].id != essay.id }
    }

    prove are_read_from(readings, rows_of(id, body), roster.names, criteria.size)
    prove is_paired(id, body) == (readings.size == 2 and readings[0].marker != readings[1].marker)
    prove body.has(rows_of(id, body)[0]) and rows_of(id, body)[0].cells[0] == id
    essays.push(pair_up(id, readings) catch problem {
      problems.push(problem)
      continue
    })
  }

  if not problems.is_empty() {
    fail Refusal { problems: problems.sorted_by(each => each.line) }
  }

  prove every essay in essays {
    is_complete(rows_of(essay.id, body)[0], criteria.size)
      and is_complete(rows_of(essay.id, body)[1], criteria.size)
  } by {
    prove body.has(rows_of(essay.id, body)[0]) and body.has(rows_of(essay.id, body)[1])
  }

  (roster.names, essays)
}

// Reads a file with a row for each reading: the essay, the marker, and a score for each criterion.
pub fn parse(bytes: [u8]) -> Sheet {
  // No row or column is dropped, and each score is under its own essay, marker and criterion.
  claim if succeeds and rows.parse(bytes) returns Table { rows: all, .. } {
    all.size >= 2
      and has_cells(all[0], result.criteria)
      and hold_the_rows(result.essays, result.markers, all[1..], result.criteria.size)
      and are_different_people(result.markers)
  }

  // Once the headings are accepted, only a wrong row or a column of totals gets a file refused.
  claim if rows.parse(bytes) returns Table { rows: all, .. }
      and all.size >= 2
      and parse_criteria(all[0]) returns criteria {
    (if any row in all[1..] { not is_right(row, all[1..], criteria.size) } {
      fails refusal and names_the_wrong_rows(refusal.problems, all[1..], criteria.size)
    })
      and if parse_essays(all[1..], criteria) returns (_, essays) {
        succeeds == every column in 0..criteria.size { not is_total(column, criteria.size, essays) }
      }
  }

  Table { separator, rows: all_rows } = rows.parse(bytes)
  if all_rows.size < 2 { fail rows.refusal(1, "there are no scores") }
  criteria = parse_criteria(all_rows[0])
  (markers, essays) = parse_essays(all_rows[1..], criteria)
  if find_total(criteria.size, essays) is some(column) {
    fail refuse_total(all_rows[0], criteria[column])
  }

  Sheet { criteria, markers, essays, separator }
}
