// The scores as they were loaded: essays, each with the readings of two different markers.
import unicode
import ./rows { Problem, Refusal, Row }
import ./score { Points, Score }

// A position in `Sheet.markers`.
pub type Marker = Size

// What markers are compared on.
pub type Measure = total | criterion(Size)

// One marker's scores for one essay, from this line of the file.
pub data Reading { marker: Marker, line: Size, scores: List<Score> }

pub data Essay { id: Text, first: Reading, second: Reading }

// No other module can change a Sheet, so the original scores stay as they were read.
pub type Sheet {
  pub readonly criteria: List<Text>,
  pub readonly markers: List<Text>,
  pub readonly essays: List<Essay>,
}
  // No criterion is a column of totals, which would count every score twice.
  claim every column in 0..@criteria.size { not is_total(column, @criteria.size, @essays) }

// Of three or more columns, one is a total if it's the sum of the others in nine rows out of ten.
// Rows whose scores are all 0 aren't counted.
spec fn is_total(column: Int, width: Int, essays: [Essay]) -> Bool {
  counted = rows_counted(essays)
  width >= 3 and counted > 0 and rows_summed(column, essays) * 10 >= counted * 9
}

spec fn rows_counted(essays: [Essay]) -> Int {
  essays.count(each => is_counted(each.first.scores))
    + essays.count(each => is_counted(each.second.scores))
}

spec fn rows_summed(column: Int, essays: [Essay]) -> Int {
  essays.count(each => is_sum_of_others(column, each.first.scores))
    + essays.count(each => is_sum_of_others(column, each.second.scores))
}

spec fn is_counted(scores: [Score]) -> Bool {
  any each in scores { each.points != 0 }
}

spec fn is_sum_of_others(column: Int, scores: [Score]) -> Bool {
  is_counted(scores)
    and 0 <= column < scores.size
    and scores[column].points.units
      == scores[..column].sum(each => each.points.units)
        + scores[column + 1..].sum(each => each.points.units)
}

pub fn Reading.points(self, measure: Measure) -> Points {
  match measure {
    :total => @scores.sum(each => Points(each.points))
    :criterion(at) => @scores[at].points
  }
}

// The score as it was written in the file, or the exact total.
pub fn Reading.original(self, measure: Measure) -> Text {
  claim if measure is :criterion(at) { result == @scores[at].written }

  match measure {
    :total => score.exact_text(@points(:total))
    :criterion(at) => @scores[at].written
  }
}

pub fn Essay.reading_by(self, marker: Marker) -> read Reading {
  require @first.marker == marker or @second.marker == marker

  if @first.marker == marker { @first } else { @second }
}

// The reading by this marker's colleague.
pub fn Essay.other_than(self, marker: Marker) -> read Reading {
  require @first.marker == marker or @second.marker == marker

  if @first.marker == marker { @second } else { @first }
}

// How much more this marker gave than their colleague did.
pub fn Essay.gap(self, marker: Marker, measure: Measure) -> Points {
  @reading_by(marker).points(measure) - @other_than(marker).points(measure)
}

// The total, and then each criterion.
pub fn Sheet.measures(self) -> List<Measure> {
  List.filled_by(@criteria.size + 1, at => if at == 0 { Measure.total } else { :criterion(at - 1) })
}

pub fn Sheet.title(self, measure: Measure) -> Str {
  match measure {
    :total => "Total"
    :criterion(at) => @criteria[at]
  }
}

// A column with one of these headings would count every score twice.
const total_headings = ["total", "sum", "yhteensä", "yht", "yht.", "summa", "totalt"]

fn refuse_total(header: Row, name: Str) -> Refusal {
  rows.refusal(header.line, "remove the column {name}, since totals are added up for you")
}

fn parse_criteria(header: Row) -> List<Text> {
  last = header.cells.find_last_where(cell => not cell.is_empty()) else panic("no row is blank")
  if last < 2 {
    fail rows.refusal(header.line, "expected headings for the essay, the marker and each criterion")
  }

  criteria = copy header.cells[2..last + 1]
  var seen = Set<Text>()
  for name in criteria {
    key = unicode.name_key(name)
    if key.is_empty() { fail rows.refusal(header.line, "a criterion has no heading") }
    if not seen.add(key) {
      fail rows.refusal(header.line, "two columns are headed {name}")
    }

    if criteria.size > 1 and total_headings.has(key) { fail refuse_total(header, name) }
  }

  criteria
}

// Returns the row's scores, and fails with the first thing that's wrong with them.
fn parse_scores(row: Row, criteria: [Text]) -> List<Score> {
  line = row.line
  width = criteria.size + 2
  if row.cells.size < width or row.cells[width..].any(cell => not cell.is_empty()) {
    fail Problem { line, message: "expected {width} cells, but found {row.cells.size}" }
  }

  var scores = List<Score>()
  for at, name in criteria {
    cell = row.cells[at + 2]
    if cell.is_empty() {
      fail Problem { line, message: "the score for {name} is missing" }
    }

    scores.push(score.parse(cell) else fail Problem {
      line,
      message: "the score for {name} is {cell}, but should be a number such as 4 or 4.25",
    })
  }

  scores
}

fn pair_up(id: Str, take readings: List<Reading>) -> Essay {
  line = readings[0].line
  [first, second] = readings else {
    count = readings.size.with_noun("reading", "readings")
    fail Problem { line, message: "essay {id} has {count}, but needs two" }
  }

  if first.marker == second.marker {
    fail Problem { line, message: "essay {id} has the same marker again on line {second.line}" }
  }

  Essay { id, first, second }
}

// How many rows have a score other than 0, and in how many of those each column adds up the others.
type Tally { counted: Size, summed: List<Size> }

fn Tally.add(edit self, reading: Reading) {
  claim @counted == old @counted + if is_counted(reading.scores) { 1 } else { 0 }
  claim @summed.size == old @summed.size
  claim every column in 0..@summed.size {
    @summed[column]
      == (old @summed)[column] + if is_sum_of_others(column, reading.scores) { 1 } else { 0 }
  }

  if reading.scores.all(each => each.points == 0) { return }
  @counted += 1
  total = reading.points(:total)
  for column, each in reading.scores {
    if each.points == total - each.points { @summed[column] += 1 }
  }
}

// Returns the rightmost column of totals, going by the scores alone.
fn find_total(width: Size, essays: [Essay]) -> Size? {
  claim (result is none) == every column in 0..width { not is_total(column, width, essays) }
  claim if result is some(found) {
    found < width
      and is_total(found, width, essays)
      and every column in found + 1..width { not is_total(column, width, essays) }
  }

  if width < 3 { return none }
  var tally = Tally { counted: 0, summed: List.filled(width, 0) }
  for at, essay in essays {
    invariant tally.counted == rows_counted(essays[..at])
    invariant every column in 0..width { tally.summed[column] == rows_summed(column, essays[..at]) }

    tally.add(essay.first)
    tally.add(essay.second)
  }

  if tally.counted == 0 { return none }
  tally.summed.find_last_where(count => count * 10 >= tally.counted * 9)
}

// Reads a file with a row for each reading: the essay, the marker, and a score for each criterion.
pub fn parse(bytes: [u8]) -> Sheet {
  all_rows = rows.parse(bytes)
  if all_rows.size < 2 { fail rows.refusal(1, "there are no scores") }
  criteria = parse_criteria(all_rows[0])

  var markers = List<Text>(), marker_by_key = Map<Text, Marker>()
  var readings_by_essay = Map<Text, List<Reading>>(), problems = List<Problem>()
  for row in all_rows[1..] {
    if row.cells.size < 2 or row.cells[0].is_empty() or row.cells[1].is_empty() {
      problems.push(Problem { line: row.line, message: "the essay or the marker is missing" })
      continue
    }

    // A row with a bad score still counts as a reading, so that its essay isn't reported as well.
    scores = parse_scores(row, criteria) catch problem {
      problems.push(problem)
      List<Score>()
    }

    marker: Marker = marker_by_key.get_or_insert(unicode.name_key(row.cells[1]), markers.size)
    if marker == markers.size { markers.push(row.cells[1]) }
    readings_by_essay.get_or_insert(row.cells[0], [])
      .push(Reading { marker, line: row.line, scores })
  }

  var essays = List<Essay>()
  for id, readings in readings_by_essay {
    essays.push(pair_up(id, readings) catch problem {
      problems.push(problem)
      continue
    })
  }

  if not problems.is_empty() {
    fail Refusal { problems: problems.sorted_by(each => each.line) }
  }

  if find_total(criteria.size, essays) is some(column) {
    fail refuse_total(all_rows[0], criteria[column])
  }

  Sheet { criteria, markers, essays }
}
