// Reads the third readings of a Sheet's essays from a file of their own. They're kept apart from
// the Sheet, so that no estimate can come to depend on them.
part of sheet

pub type Thirds {
  // A third reading's marker is a position here: the sheet's markers, and then any others.
  pub readonly readers: List<Text>,
  // By the essay's name.
  pub readonly readings: Map<Text, Reading>,
}

pub fn Thirds.empty() -> Thirds { Thirds { readers: [], readings: Map() } }

// After the essay and the marker, the cells are these criteria in any case, and then only empty.
spec fn has_criteria(cells: [Text], criteria: [Text]) -> Bool {
  cells.size >= criteria.size + 2 and every at in 2..cells.size {
    if at < criteria.size + 2 {
      unicode.name_key(cells[at]) == unicode.name_key(criteria[at - 2])
    } else {
      cells[at].is_empty()
    }
  }
}

fn are_headings(cells: [Text], criteria: [Text]) -> Bool {
  claim result == has_criteria(cells, criteria)

  width = criteria.size + 2
  if cells.size < width or cells[width..].any(cell => not cell.is_empty()) { return false }
  for at, name in criteria {
    if unicode.name_key(cells[at + 2]) != unicode.name_key(name) { return false }
  }

  true
}

fn third_rows(bytes: [u8], criteria: [Text]) -> List<Row> {
  rows.parse_with_headings(bytes, cells => are_headings(cells, criteria))
}

// The row is complete, and names an essay in the scores and someone who hasn't read it.
spec fn is_third_reading(row: Row, scores: Sheet) -> Bool {
  is_complete(row, scores.criteria.size)
    and scores.essays.find_where(each => each.id == row.cells[0]) is some(at)
    and every reading in [scores.essays[at].first, scores.essays[at].second] {
      scores.markers.get(reading.marker) is some(name)
        and unicode.name_key(name) != unicode.name_key(row.cells[1])
    }
}

// It's also its essay's first row.
spec fn is_right_third(at: Int, body: [Row], scores: Sheet) -> Bool {
  body.get(at) is some(row)
    and is_third_reading(row, scores)
    and every earlier in 0..at { body[earlier].cells.first() != row.cells[0] }
}

fn positions_of(essays: [Essay]) -> Map<Text, Size> {
  claim every id: Text { result.get(id) == essays.find_where(each => each.id == id) }

  var positions = Map<Text, Size>()
  for at, essay in essays {
    if not positions.has(essay.id) { positions[essay.id] = at }
  }

  positions
}

// Returns the row's scores, and fails with the first thing that's wrong with the row by itself.
fn parse_third(row: Row, scores: Sheet, positions: Map<Text, Size>) -> List<Score> {
  proved require every id: Text {
    positions.get(id) == scores.essays.find_where(each => each.id == id)
  }

  claim succeeds == is_third_reading(row, scores)
  claim if succeeds {
    result.size == scores.criteria.size and has_scores(row, result)
  }

  claim if fails problem { problem.line == row.line }

  line = row.line
  if lacks_a_name(row) { fail Problem { line, message: missing_name } }
  (id, key) = (row.cells[0], unicode.name_key(row.cells[1]))
  at = positions.get(id) else fail Problem { line, message: "essay {id} isn't in the scores" }
  for marker in [scores.essays[at].first.marker, scores.essays[at].second.marker] {
    name = scores.markers[marker]
    if unicode.name_key(name) == key {
      fail Problem { line, message: "{name} has already read essay {id}" }
    }
  }

  parse_scores(row, scores.criteria)
}

// Each row is its essay's third reading, and there are no others.
spec fn hold_the_thirds(
  readings: Map<Text, Reading>,
  readers: [Text],
  body: [Row],
  width: Int,
) -> Bool {
  (every row in body {
    is_complete(row, width)
      and readings.get(row.cells[0]) is some(reading)
      and is_read_from(reading, row, readers, width)
  })
    and every id, _ in readings {
      any row in body { row.cells.first() == id }
    }
}

// The problems have just the lines of the wrong rows, among the first `count`.
spec fn names_the_wrong_thirds(
  problems: [Problem],
  count: Int,
  body: [Row],
  scores: Sheet,
) -> Bool {
  (every at, row in body {
    if at < count {
      is_right_third(at, body, scores) or names_line(problems, row.line)
    }
  })
    and every problem in problems {
      any at, row in body {
        row.line == problem.line and not is_right_third(at, body, scores)
      }
    }
}

fn gather_thirds(body: [Row], scores: Sheet) -> Thirds {
  claim succeeds == every at in 0..body.size { is_right_third(at, body, scores) }
  claim if succeeds {
    hold_the_thirds(result.readings, result.readers, body, scores.criteria.size)
  }

  claim if fails refusal {
    names_the_wrong_thirds(refusal.problems, body.size, body, scores)
  }

  var roster = Roster { names: [], by_key: Map() }
  for name in scores.markers { _ = roster.enter(name) }

  positions = positions_of(scores.essays)
  var readings = Map<Text, Reading>(), first_lines = Map<Text, Size>(), problems = List<Problem>()
  for at, row in body {
    invariant every name: Text {
      first_lines.has(name) == any earlier in 0..at { body[earlier].cells.first() == name }
    }

    invariant problems.is_empty() == every done in 0..at { is_right_third(done, body, scores) }
    invariant names_the_wrong_thirds(problems, at, body, scores)
    invariant if problems.is_empty() {
      hold_the_thirds(readings, roster.names, body[..at], scores.criteria.size)
    }

    (id, line) = (row.cells[0], row.line)
    earlier_line = first_lines.get(id)
    if earlier_line is none { first_lines[id] = line }
    prove is_right_third(at, body, scores)
      == (is_third_reading(row, scores) and earlier_line is none)
    given = parse_third(row, scores, positions) catch problem {
      problems.push(problem)
      continue
    }

    if earlier_line is some(first) {
      problems.push(Problem { line, message: "essay {id} already has a row, on line {first}" })
      continue
    }

    readings[id] = Reading { marker: roster.enter(row.cells[1]), line, scores: given }
  }

  if not problems.is_empty() { fail Refusal { problems } }
  Thirds { readers: roster.names, readings }
}

// Reads a file with the criteria of the scores, and a row for each third reading.
pub fn parse_thirds(bytes: [u8], scores: Sheet) -> Thirds {
  // A file loads exactly when its headings and its rows are right, and then every row is kept.
  claim if third_rows(bytes, scores.criteria) returns all {
    if all.size == 0 or not has_criteria(all[0].cells, scores.criteria) {
      fails
    } else if every at in 0..all.size - 1 { is_right_third(at, all[1..], scores) } {
      succeeds and hold_the_thirds(result.readings, result.readers, all[1..], scores.criteria.size)
    } else {
      fails refusal and names_the_wrong_thirds(refusal.problems, all.size - 1, all[1..], scores)
    }
  }

  all_rows = third_rows(bytes, scores.criteria)
  if all_rows.is_empty() or not are_headings(all_rows[0].cells, scores.criteria) {
    fail rows.refusal(
      all_rows.first()?.line else 1,
      "expected headings for the essay, the marker and the criteria of the scores, in this order: "
        + scores.criteria.join(", "),
    )
  }

  gather_thirds(all_rows[1..], scores)
}
