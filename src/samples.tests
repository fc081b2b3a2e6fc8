// Sheets and grades for the tests of several modules.
import ./app { App }
import ./borderline { Nearness }
import ./grades
import ./score { Points }
import ./sheet { Marker, Measure, Sheet, Thirds }
import ./study { Study }
import ./verdict { Minimum }

pub const pass_at_30 = "fail,0\npass,30"

// Returns the program as it opens with these files and options.
pub fn app_of(
  scores: Sheet,
  grades_file: [u8]? = none,
  thirds_file: [u8]? = none,
  minimum: Minimum = 5,
  nearness: Nearness = 1,
) -> App {
  scale = grades_file.map(file => grades.parse(file))
  thirds = thirds_file.map(file => sheet.parse_thirds(file, scores)) else Thirds.empty()
  App.new(Study.new(scores, minimum), scale, nearness, thirds)
}

// So many essays, to which each of two markers gave these points.
pub data Batch { count: Size, first: (Text, Int), second: (Text, Int) }

pub fn batch(count: Size, a: Str, a_gave: Int, b: Str, b_gave: Int) -> Batch {
  Batch { count, first: (a, a_gave), second: (b, b_gave) }
}

// The first marker gives 30 to each essay, and the second gives 29 and 31 by turns.
pub fn agreeing(count: Size, a: Str, b: Str) -> List<Batch> {
  List.filled_by(count, at => batch(1, a, 30, b, if at % 2 == 0 { 29 } else { 31 }))
}

// A, B and C agree among themselves, and so do D, E and F. On `between` more essays, D gives 4
// points more than C.
pub fn two_teams(between: Size) -> List<Batch> {
  [("A", "B"), ("A", "C"), ("B", "C"), ("D", "E"), ("D", "F"), ("E", "F")].flat_map(
    ((a, b)) => agreeing(10, a, b)
  ) + [batch(between, "C", 30, "D", 34)]
}

// Returns a sheet with one criterion, whose essays are numbered from 1.
pub fn sheet_of(batches: [Batch]) -> Sheet {
  var text = "essay,marker,Points\n", id = 0
  for each in batches {
    for _ in 0..each.count {
      id += 1
      for (name, points) in [each.first, each.second] { text.add("{id},{name},{points}\n") }
    }
  }

  sheet.parse(text) catch e { panic("{e.problems[0].message}") }
}

pub fn marker(scores: Sheet, name: Str) -> Marker {
  scores.markers.find_where(each => each == name) else panic("there's no marker {name}")
}

// A test's own record of what's in a file, for it to compare the program's answers with.
pub data Marking { name: Text, scores: List<Points> }
pub data Paper { id: Text, first: Marking, second: Marking }

pub fn Marking.points(self, measure: Measure) -> Points {
  if measure is :criterion(at) { @scores[at] } else { @scores.sum() }
}

// Returns this marker's marking and then the other reader's, for each essay that they read.
pub fn markings_by(papers: [Paper], name: Str) -> List<(Marking, Marking)> {
  papers
    .flat_map(each => [(each.first, each.second), (each.second, each.first)])
    .filter(((ours, _)) => ours.name == name)
}

// With so few markers, generated essays often have the same readers.
pub type MarkerOfSix = Int where 0 <= it < 6
pub type Copies = Int where 0 <= it <= 5
pub type Given = Int where 0 <= it <= 20
pub type Lean = Int where -3 <= it <= 3
pub type Width = Int where 1 <= it <= 4

// Each reader gives an essay its worth plus their lean, and the second slips by some quarter
// points. The essay is followed by so many copies of it.
pub data Drawn { a: MarkerOfSix, b: MarkerOfSix, worth: [Given; 4], slips: [i8; 4], copies: Copies }

// `width` is the number of criteria, and each marker has a lean on each.
pub data School { width: Width, leans: [[Lean; 4]; 6], drawn: List<Drawn> }

// There's one fixed essay at the start, since an empty sheet is refused.
pub fn School.papers(self) -> List<Paper> {
  var papers = List<Paper>()
  for each in [Drawn { a: 0, b: 1, worth: [10; 4], slips: [0; 4], copies: 0 }] + @drawn {
    (a, b) = (each.a, if each.b == each.a { (each.a + 1) % 6 } else { each.b })
    first = List.filled_by(@width, at => Points(each.worth[at] + @leans[a][at]))
    second = List.filled_by(
      @width,
      at => Points(each.worth[at] + @leans[b][at]) + Points.units(Int(each.slips[at]) * 25),
    )
    for _ in 0..=each.copies {
      papers.push(Paper {
        id: "E{papers.size}",
        first: Marking { name: "M{a}", scores: first },
        second: Marking { name: "M{b}", scores: second },
      })
    }
  }

  papers
}

// Returns the school with every slip under so many quarter points.
pub fn School.with_slips_under(self, limit: i8) -> School {
  var school = self
  for edit each in school.drawn {
    for edit slip in each.slips { slip %= limit }
  }

  school
}

// Few verdicts come by chance, so here M0 to M3 all share essays, and nobody slips by much.
pub fn School.with_verdicts(self, copies: Copies = 3, slip_limit: i8 = 6) -> School {
  var school = self
  for a in 0..4 {
    for b in 0..a {
      school.drawn.push(Drawn { a, b, worth: [9; 4], slips: [0; 4], copies })
    }
  }

  school.with_slips_under(slip_limit)
}

// A test works out how far apart its grades are from this.
pub type Spacing = Int where 0 <= it <= 5

// Returns a file with a grade, named by its mark, every `step` points from 0 to 200.
pub fn grades_every(step: Int) -> Text {
  List.filled_by(200 / step + 1, at => "G{at * step},{at * step}").join("\n")
}

// Scores are spelled in several ways, so that a test can tell if one has been rewritten.
pub fn written(points: Points) -> Text {
  match points.units.floor_mod(3) {
    0 => points.text().replace(".", ",")
    1 if points > 0 => "0{points}"
    else => points.text().without_trailing_zeros()
  }
}

// Returns none if a criterion adds up the others by chance, since such a file has to be refused.
pub fn load(papers: [Paper]) -> Sheet? {
  criteria = List.filled_by(papers[0].first.scores.size, at => "C{at}")
  var text = "essay;marker;{criteria.join(";")}\n"
  for paper in papers {
    for each in [paper.first, paper.second] {
      text.add("{paper.id};{each.name};{each.scores.map(points => written(points)).join(";")}\n")
    }
  }

  sheet.parse(text) catch e {
    if e.problems[0].message.starts_with("remove the column") { return none }
    panic("{e.problems[0].message}")
  }
}

// A and B are strict, and C and D are generous. X and Y are unclear, but in another group.
pub fn two_of_each() -> List<Batch> {
  pairs = [("A", "B"), ("A", "C"), ("A", "D"), ("B", "C"), ("B", "D"), ("C", "D"), ("X", "Y")]
  gives = Map.of_pairs([("A", 28), ("B", 28), ("C", 32), ("D", 32), ("X", 30), ("Y", 30)])
  pairs.flat_map(((a, b)) => {
    List.filled_by(10, at => batch(1, a, gives[a], b, gives[b] + if at % 2 == 0 { -1 } else { 1 }))
  })
}

// A is strict, B is unclear, and five more markers have too few essays.
pub fn one_strict() -> List<Batch> {
  List.filled_by(20, at => batch(1, "A", 26, "B", 29 + at % 2 * 2))
    + List.filled_by(20, at => batch(1, "B", 30, "N{at / 4}", 33 + at % 2 * 2))
}

// A agrees with B, and C with D. Only Z's essays link the two teams, and Z is erratic.
pub fn erratic_link() -> List<Batch> {
  [("A", "B"), ("C", "D")].flat_map(
    ((a, b)) => List.filled_by(40, at => batch(1, a, 30 + at % 2, b, 31 - at % 2))
  )
    + List.filled_by(10, at => batch(1, "A", 30, "Z", if at % 2 == 0 { 37 } else { 27 }))
    + List.filled_by(10, at => batch(1, "C", 30, "Z", if at % 2 == 0 { 23 } else { 33 }))
}
