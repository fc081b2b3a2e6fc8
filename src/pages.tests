// These tests walk down through drawn sheets, and compare every row on the screen with the file.
// study.tests checks the averages and the estimates themselves.
import ./due
import ./grades
import ./outcomes
import ./samples {
  Drawn, Given, Marking, Paper, School, Spacing, load, marker, markings_by, written,
}
import ./saved_file
import ./score { Points }
import ./sheet
import ./verdict { Finding }
import ./view

type Visit { app: App, session: ui.Session }

// What's above a table, its rows and what's below it, each with one space between its words.
data Screen { note: Text, rows: List<Text>, explanation: Text }

fn squeezed(text: Str) -> Text { text.words().list().join(" ") }

// The window is tall enough for a row for each essay.
fn Visit.new(study: Study, scale: grades.Scale? = none, thirds: Thirds = Thirds.empty()) -> Visit {
  Visit {
    app: App.new(study, scale, thirds: thirds),
    session: ui.Session.new((80, study.sheet.essays.size + 20)),
  }
}

fn Visit.press(edit self, keys: Str) -> Screen {
  @session.send_keys(keys, uses_alt: false)
  frame = @session.render((edit provider) => with ui.View = edit provider { view.show(edit @app) })
  lines = frame.text().lines().map(line => squeezed(line))
  [above, table, below] = lines.split_where(line => line.starts_with("──"))
    else panic("there's no table in {frame.text()}")
  Screen {
    note: above.join(" "),
    rows: table[1..].filter(row => not row.is_empty()),
    explanation: below.join(" "),
  }
}

// Opens the row that has this name in it.
fn Visit.open(edit self, name: Str) -> Screen {
  row = @press("\x1b[H").rows.find_where(each => each.words().has(name))
    else panic("no row has {name}")
  @press("\x1b[B".repeat(row) + "\r")
}

fn title_of(measure: Measure) -> Text {
  if measure is :criterion(at) { "C{at}" } else { "Total" }
}

fn exact(points: Points) -> Text { points.text().without_trailing_zeros() }

fn original(marking: Marking, measure: Measure) -> Text {
  if measure is :criterion(at) { written(marking.scores[at]) } else { exact(marking.scores.sum()) }
}

fn sign(points: Points) -> Str {
  if points > 0 { "+" } else { "" }
}

fn lean_of(finding: Finding) -> Text {
  if finding.estimate is some(found) { "{sign(found.lean)}{found.lean}" } else { "" }
}

fn estimate_of(finding: Finding) -> Text {
  if finding.estimate?.margin is some(margin) {
    "{lean_of(finding)} ±{margin}"
  } else {
    lean_of(finding)
  }
}

fn gap_of(paper: Paper) -> Int {
  (paper.first.scores.sum() - paper.second.scores.sum()).units.abs()
}

// The scale has a grade, named by its mark, every `step` points from 0 to 200.
fn grade_at(thousandths: Int, step: Int) -> Text {
  "G{(thousandths.floor_div(1000 * step) * step).clamp(0, 200 / step * step)}"
}

// The markers, and the pages below them

fn standing_row(standing: Standing, shared: Size) -> Text {
  "{shared} {standing.gave} {standing.others_gave} {sign(standing.work)}{standing.work} "
    + "{estimate_of(standing.finding)} {wording.standing_label(standing)}"
}

test "each marker's rows have their own count and averages beside the estimates" (
  school: School,
  choice: u8,
) {
  papers = school.papers()
  study = Study.new(load(papers) else return, 3)
  names = study.sheet.markers
  counts = names.map(name => markings_by(papers, name).size)
  var visit = Visit(study)
  screen = visit.press("")
  standings = List.filled_by(names.size, at => study.standing(at, :total))
  expect screen.rows
    == standings.sorted_by(each => (each.group, each.estimate().lean)).map(each => {
      "{each.group + 1} {names[each.marker]} {standing_row(each, counts[each.marker])}"
    })

  expect screen.note.contains("don't compare") == standings.any(each => each.group > 0)

  ours = choice % names.size
  expect visit.open(names[ours]).rows == study.sheet.measures().map(measure => {
    "{title_of(measure)} {standing_row(study.standing(ours, measure), counts[ours])}"
  })
}

test "each colleague's row has the count and both averages beside the estimate" (
  school: School,
  choices: (u8, u8),
) {
  papers = school.papers()
  study = Study.new(load(papers) else return, 3)
  names = study.sheet.markers
  (ours, measure) = (choices.0 % names.size, study.sheet.measures()[choices.1 % (school.width + 1)])
  expected = study.comparisons(ours, measure).map(each => {
    name = names[each.colleague]
    shared = markings_by(papers, names[ours]).count(((_, theirs)) => theirs.name == name)
    if each.finding.estimate is none { return "{name} 0 no chain" }

    averages = if shared == 0 {
      "({each.gave}) ({each.colleague_gave})"
    } else {
      "{each.gave} {each.colleague_gave}"
    }

    "{name} {shared} {averages} {estimate_of(each.finding)} "
      + wording.comparison_label(each.finding.verdict)
  })

  var visit = Visit(study)
  _ = visit.open(names[ours])
  expect visit.open(title_of(measure)).rows.sorted() == expected.sorted()
}

// Returns a row for each essay that these two read.
fn pair_rows(papers: [Paper], name: Str, colleague: Str, measure: Measure) -> List<Text> {
  papers.flat_map(paper => {
    markings_by([paper], name).filter(each => each.1.name == colleague).map(((ours, theirs)) => {
      gap = ours.points(measure) - theirs.points(measure)
      "{paper.id} {name} {original(ours, measure)} {colleague} {original(theirs, measure)} "
        + "{sign(gap)}{exact(gap)}"
    })
  })
}

fn essay_rows(study: Study, ours: Marking, theirs: Marking) -> List<Text> {
  study.sheet.measures().map(measure => {
    leans = [ours, theirs].map(each => {
      finding = study.standing(marker(study.sheet, each.name), measure).finding
      "{lean_of(finding)} {wording.label(finding.verdict)}"
    })

    "{title_of(measure)} {original(ours, measure)} {original(theirs, measure)} {leans.join(" ")}"
  })
}

test "the pairs and the essay show every score as it was written, under its own marker" (
  school: School,
  choices: (u8, u8),
  is_second: Bool,
) {
  papers = school.papers()
  study = Study.new(load(papers) else return, 3)
  paper = papers[choices.0 % papers.size]
  measure = study.sheet.measures()[choices.1 % (school.width + 1)]
  (ours, theirs) = if is_second { (paper.second, paper.first) } else { (paper.first, paper.second) }

  var visit = Visit(study)
  for name in [ours.name, title_of(measure)] { _ = visit.open(name) }
  pairs = visit.open(theirs.name)
  expected = pair_rows(papers, ours.name, theirs.name, measure)
  expect pairs.rows.sorted() == expected.sorted()
  expect pairs.note.contains("{ours.name} and {theirs.name} share {expected.size} essay")

  essay = visit.open(paper.id)
  expect essay.rows == essay_rows(study, ours, theirs)
  expect essay.note.contains("{ours.name}'s is from {markings_by(papers, ours.name).size} essay")
  expect essay.note.contains("{theirs.name}'s from {markings_by(papers, theirs.name).size}.")
  for each in [ours, theirs] {
    expect essay.explanation.contains(" {original(each, :total)} from {each.name} ")
  }
}

test "a colleague who's further away leads to all the scores on each link of a chain" (
  school: School,
  choices: (u8, u8),
) {
  // Whatever else is drawn, these connect M0 to M3.
  links = [1, 2].map(at => Drawn { a: at, b: at + 1, worth: [7; 4], slips: [1; 4], copies: 1 })
  papers = School { ..school, drawn: links + school.drawn }.papers()
  study = Study.new(load(papers) else return, 3)
  (name, measure) = ("M{choices.0 % 4}", study.sheet.measures()[choices.1 % (school.width + 1)])
  for colleague in ["M0", "M1", "M2", "M3"] {
    if colleague == name or pair_rows(papers, name, colleague, measure).size > 0 { continue }

    var visit = Visit(study)
    for each in [name, title_of(measure)] { _ = visit.open(each) }
    screen = visit.open(colleague)
    var reached = name, sizes = List<Size>()
    for rows in screen.rows.chunks_by(row => Text(row.words().list()[1])) {
      next = rows[0].words().list()[3]
      expect rows.sorted() == pair_rows(papers, reached, next, measure).sorted()
      reached = next
      sizes.push(rows.size)
    }

    expect reached == colleague and screen.note.contains("share 0 essays")
    expect screen.note.contains(
      "It has {sizes.size} links, and the thinnest has {sizes.min() else 0} "
    )
  }
}

test "a score isn't cut when the list scrolls to wider ones" {
  papers = List.filled_by(60, at => Paper {
    id: "E{at}",
    first: Marking { name: "A", scores: [Points(if at < 45 { 1 } else { 987_654 })] },
    second: Marking { name: "B", scores: [Points(if at < 45 { 9 } else { 987_654 })] },
  })

  var visit = Visit(Study.new(load(papers) else panic("one criterion is no total"), 5))
  visit.session = ui.Session.new((80, 24))
  for name in ["A", "C0", "B"] { _ = visit.open(name) }
  expected = pair_rows(papers, "A", "B", :criterion(0))
  key = each("\x1b[B", "\x1b[6~", "\x1b[F")
  var rows = List<Text>()
  for _ in 0..60 {
    rows = visit.press(key).rows.map(row => row.words().list()[..6].join(" "))
    expect rows.all(row => expected.has(row))
  }

  expect rows.last() == expected.last()
}

// The borderline list

// Returns the essay's row in the borderline list, or none if it shouldn't be there.
fn borderline_row(study: Study, paper: Paper, step: Int) -> Text? {
  [first, second] = [paper.first, paper.second].map(
    each => study.standing(marker(study.sheet, each.name), :total)
  ) else panic("there are two readers")
  readers = first.finding.verdict
  if readers is not :strict | :generous or second.finding.verdict != readers { return none }

  mark = (paper.first.scores + paper.second.scores).sum().units * 5
  estimate = mark - (first.estimate().lean + second.estimate().lean).units * 5
  (grade, fair_grade) = (grade_at(mark, step), grade_at(estimate, step))
  boundaries = List.filled_by(200 / step, at => (at + 1) * step * 1000)
  at_stake = if grade == fair_grade {
    boundaries.filter(each => (each - mark).abs() <= 1000)
  } else {
    boundaries.filter(each => min(mark, estimate) < each <= max(mark, estimate))
  }

  boundary = try at_stake.min_by(each => (each - mark).abs())
  change = if grade == fair_grade { "" } else { " → {fair_grade}" }
  "{paper.id} {original(paper.first, :total)} {original(paper.second, :total)} "
    + "{Mark.units(mark).text().without_trailing_zeros()} {grade} {boundary / 1000} "
    + "both {readers.name} {Points.units(estimate.floor_div(10))}{change}"
}

test "the borderline list has the right essays, with their own totals, marks and grades" (
  school: School,
  spacing: Spacing,
) {
  // M0 and M1 are made strict, and M2 and M3 generous.
  var leaning = school.with_verdicts(copies: 2, slip_limit: 4)
  for at in 0..4 {
    leaning.leans[at][0] = if at < 2 { -3 } else { 3 }
  }

  papers = leaning.papers()
  study = Study.new(load(papers) else return, 3)
  step = 2 + 3 * spacing
  scale = grades.parse(samples.grades_every(step))

  var visit = Visit(study, scale)
  screen = visit.press("b")
  expected = papers.filter_map(paper => borderline_row(study, paper, step))
  expect screen.rows.sorted() == expected.sorted()
  expect screen.note.starts_with("Borderline essays {expected.size} essay")

  top = screen.rows.first() else return
  paper = papers.first_where(each => top.starts_with("{each.id} ")) else panic("it's an essay")
  for each in [paper.first, paper.second] {
    finding = study.standing(marker(study.sheet, each.name), :total).finding
    expect screen.explanation.contains(
      "{each.name} gave {original(each, :total)} (lean {lean_of(finding)}, "
        + "{markings_by(papers, each.name).size} shared essays)"
    )
  }

  expect visit.open(paper.id).rows == essay_rows(study, paper.first, paper.second)
}

// Third readings and saving

// Someone who hasn't read the essay gives it about what its first reader did, or else far from it.
data DrawnThird { essay: u8, reader: u8, slips: [i8; 4], is_far: Bool }

// Returns the third markings by their essays' names, in the order of their file.
fn third_markings(papers: [Paper], drawn: [DrawnThird]) -> Map<Text, Marking> {
  var markings = Map<Text, Marking>()
  for each in drawn {
    paper = papers[each.essay % papers.size]
    names = List
      .filled_by(7, at => "M{at}")
      .filter(name => name != paper.first.name and name != paper.second.name)
    scores = List.filled_by(paper.first.scores.size, at => {
      paper.first.scores[at] + Points.units(Int(each.slips[at]) * if each.is_far { 25 } else { 1 })
    })

    markings[paper.id] = Marking { name: names[each.reader % names.size], scores }
  }

  markings
}

fn third_file(markings: Map<Text, Marking>, width: Size) -> Text {
  var text = "e;m;{List.filled_by(width, at => "c{at}").join(";")}\n"
  for id, each in markings {
    text.add("{id};{each.name};{each.scores.map(points => written(points)).join(";")}\n")
  }

  text
}

// due.tests checks the proposals themselves.
test "the third readings have each essay that's due or read, with its own numbers" (
  school: School,
  spacing: Spacing,
  drawn: List<DrawnThird>,
) {
  papers = school.with_verdicts().papers()
  study = Study.new(load(papers) else return, 5)
  step = 2 + spacing
  scale = grades.parse(samples.grades_every(step))
  markings = third_markings(papers, drawn)
  thirds = sheet.parse_thirds(third_file(markings, school.width), study.sheet)
  dues = due.find(study.sheet.essays, study.standings(), scale)
  all_gaps = papers.sum(paper => gap_of(paper))

  var expected = List<Text>(), changed = 0, to_check = 0
  for at, paper in papers {
    both = (paper.first.scores + paper.second.scores).sum().units
    grade = grade_at(both * 5, step)
    start = "{paper.id} {original(paper.first, :total)} {original(paper.second, :total)} "
      + "{F64(both) / 200.0} {grade}"
    if markings.get(paper.id) is some(third) {
      total = third.scores.sum().units
      final = F64(both + 2 * total) / 400.0
      final_grade = grade_at((both + 2 * total).floor_div(4) * 10, step)
      is_far = (2 * total - both).abs() * papers.size > 10 * all_gaps
      check = if is_far { " check" } else { "" }
      expected.push("{start} {third.name} {original(third, :total)} {final} {final_grade}{check}")
      if final_grade != grade { changed += 1 }
      if is_far { to_check += 1 }
    } else if dues[at] is some(found) {
      reader = if found.reader is some(chosen) { study.sheet.markers[chosen] } else { "nobody" }
      expected.push("{start} {reader} waiting")
    }
  }

  var visit = Visit(study, scale, thirds), without = Visit(study, scale)
  for keys in ["", "b"] { expect visit.press(keys) == without.press(keys) }

  screen = visit.press("t")
  expect screen.rows == expected
  expect screen.note.contains(
    " {expected.size - markings.size} waiting, {markings.size} read, {changed} changed grade, "
      + "{to_check} to check."
  )

  id = markings.keys().last() else return
  essay = visit.open(id)
  expect essay.rows.map(row => Text(row.words().list()[3]))
    == study.sheet.measures().map(measure => original(markings[id], measure))
  expect essay.explanation.contains("(line {markings.size + 1} of the third readings)")
}

// A reader has too few essays or a thin chain, and the estimate earns another grade than the mark.
fn is_unjudged(study: Study, paper: Paper, step: Int) -> Bool {
  readers =
    [paper.first, paper.second].map(each => study.standing(marker(study.sheet, each.name), :total))
  mark = (paper.first.scores + paper.second.scores).sum().units * 5
  estimate = mark - readers.sum(each => each.estimate().lean.units) * 5
  readers.any(each => wording.standing_label(each) is "too few" | "thin chain")
    and grade_at(mark, step) != grade_at(estimate, step)
}

test "the saved file has each essay once, as its scores and the third readings' page have it" (
  school: School,
  spacing: Spacing,
  drawn: List<DrawnThird>,
  mistyped: List<u8>,
  misnamed: List<u8>,
) {
  var papers = school.with_verdicts().papers()
  for at in mistyped.first_items(3) { papers[at % papers.size].first.scores[0] += 70 }
  for at in misnamed.first_items(3) { papers[at % papers.size].second.name = "Miko" }

  study = Study.new(load(papers) else return, 5)
  step = 2 + spacing
  thirds = sheet.parse_thirds(third_file(third_markings(papers, drawn), school.width), study.sheet)
  var visit = Visit(study, grades.parse(samples.grades_every(step)), thirds)
  shown = Map.of(visit.press("t").rows, row => (Text(row.cut(' ').0), row))
  all_gaps = papers.sum(paper => gap_of(paper))

  var expected = "\u{feff}Essay;First;Second;Third;Final;Grade;Note\n"
  for paper in papers {
    both = (paper.first.scores + paper.second.scores).sum().units
    note = if gap_of(paper) * papers.size > 5 * all_gaps { "check" } else { "" }
    own_note = if note.is_empty() and is_unjudged(study, paper, step) { "unjudged" } else { note }
    ending: Text = match (shown.get(paper.id) else "").words().list() {
      [] => ";{F64(both) / 200.0};{grade_at(both * 5, step)};{own_note}"
      [.., "waiting"] => ";;;waiting"
      [.., third, final, grade, "check"] => "{third};{final};{grade};check"
      [.., third, final, grade] => "{third};{final};{grade};{note}"
      else => panic("{paper.id}'s row is cut short")
    }

    row = "{paper.id};{original(paper.first, :total)};{original(paper.second, :total)};{ending}"
    expected.add("{row.replace(".", ",")}\n")
  }

  all = visit.app.outcomes() else panic("there are grades")
  expect saved_file.text(all, study.sheet.separator) == expected
}

// Warnings

// Returns what should be said of the essays that stand out, or none if there aren't any.
fn slip_warning(papers: [Paper]) -> Text? {
  all_gaps = papers.sum(paper => gap_of(paper))
  far_apart = papers.filter(paper => gap_of(paper) * papers.size > 5 * all_gaps)
  widest = try far_apart.sorted_by(paper => -gap_of(paper)).first()
  line = 2 + 2 * (papers.find(widest) else panic("it's one of them"))
  others = match far_apart.size {
    1 => Text("No other essay stands")
    2 => Text("1 other essay stands")
    else => "{far_apart.size - 1} other essays stand"
  }

  "The totals of essay {widest.id} are far apart: {original(widest.first, :total)} (line {line}) "
    + "and {original(widest.second, :total)} (line {line + 1}). It may be a slip, which can hide "
    + "verdicts. {others} out."
}

test "each list warns of a slip exactly when an essay stands out" (
  school: School,
  slips: [(u8, i8); 3],
) {
  // The readers mostly agree, so that it takes little to stand out.
  var steady = school
  steady.drawn.push(Drawn { a: 0, b: 1, worth: [9; 4], slips: [0; 4], copies: 5 })
  var papers = steady.with_slips_under(4).papers()
  for (at, points) in slips {
    papers[at % papers.size].first.scores[at % school.width] += Points(Int(points))
  }

  var visit = Visit(Study.new(load(papers) else return, 3), grades.parse("pass,20"))
  for keys in ["", "b", "t"] {
    note = visit.press(keys).note
    if slip_warning(papers) is some(warning) {
      expect note.ends_with(warning)
    } else {
      expect not note.contains("slip")
    }
  }
}

test "the grades are queried exactly when nine essays in ten reach the highest of several" (
  school: School,
  starts: [Given; 3],
) {
  // The grades are in any order, and one that starts from 0 has no boundary.
  papers = school.papers()
  marks = Set.of(starts).keys()
  boundaries = marks.filter(mark => mark > 0)
  highest = boundaries.max() else return
  scale = grades.parse(marks.map(mark => "G{mark},{mark}").join("\n"))
  reaching =
    papers.count(paper => (paper.first.scores + paper.second.scores).sum() >= Points(2 * highest))

  var visit = Visit(Study.new(load(papers) else return, 3), scale)
  expect not visit.press("").note.contains("highest")
  note = visit.press(each("b", "t")).note
  if boundaries.size >= 2 and F64(reaching) / F64(papers.size) >= 0.9 {
    counted = if papers.size == 1 { "essay reaches" } else { "essays reach" }
    expect note.contains(
      " {reaching} of {papers.size} {counted} the highest boundary, grade G{highest} from "
        + "{highest}. Check that the grade comes first in the file"
    )
  } else {
    expect not note.contains("highest")
  }
}

test "after a save, the markers' page has every doubt that the borderline list has" (
  school: School,
  starts: [Given; 3],
) {
  marks = Set.of(starts).keys()
  if marks == [0] { return }  // Such a file is refused, as it has no boundary.

  top_row = each("", "Grade,From\n", "Top,\n")
  scale = grades.parse(top_row + marks.map(mark => "G{mark},{mark}").join("\n"))
  var visit = Visit(Study.new(load(school.papers()) else return, 3), scale)
  before = visit.press("").note
  expect not before.contains("headings") and not before.contains("highest")

  visit.app.saved = outcomes.count(visit.app.outcomes() else panic("there are grades"))

  // The borderline list opens with its own counts, and the markers' page with its own note.
  doubts = visit.press("b").note.cut_text("average readers.").1 else panic("it has its count")
  expected = (doubts.cut_text("a thin chain.").1 else doubts).trim()
  note = visit.press(each("m", "+m", "\rm", "tm")).note
  own = note.cut_text("from the group's average.").1 else panic("it has its note")
  expect (own.cut_text("across them.").1 else own).trim() == expected
}
