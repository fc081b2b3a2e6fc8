// The columns and the notes of each page.
import extra/term_ui as ui
import extra/tui { Run }
import ./app { App, EssayDetail, Evidence, ScorePair, Shortlist }
import ./borderline { Case }
import ./decimals { Mark }
import ./finals { Entry }
import ./grades { Scale }
import ./grading { Grading }
import ./sheet { Essay, Measure, Sheet, Thirds }
import ./study { Comparison, Standing, Study }
import ./tables { estimate, name_column, number_column, plain, text_column }
import ./wording

// Returns the selected row.
pub fn show(app: App) -> Size {
  selected = app.level.selected
  match app.level.page {
    :markers(standings) => show_markers(app, standings, selected)
    :criteria(standings) => show_criteria(app.study.value, standings, selected)
    :colleagues(comparisons) => show_colleagues(app.study.value, comparisons, selected)
    :pairs(evidence) => show_pairs(app.study.value, evidence, selected)
    :essay(detail) => show_essay(app.study.value, app.thirds.value, detail, selected)
    :borderline(shortlist) => show_borderline(app, shortlist, selected)
    :third_readings => show_thirds(app, selected)
    :no_grades => {
      ui.text(
        "To see this list, start the program with --grades FILE. That's a CSV file with a row for "
          + "each grade: its name, and the lowest mark that earns it."
      )
      ui.spacer()
      selected
    }
  }
}

fn standing_columns() -> List<tables.Column> {
  ["Shared", "Gave", "Others", "Work", "Lean", ""].map(title => number_column(title))
    + [text_column("Verdict")]
}

fn standing_cells(standing: Standing) -> List<Run> {
  [
    plain("{standing.finding.shared}"),
    plain("{standing.gave}"),
    plain("{standing.others_gave}"),
    estimate(wording.signed(standing.work)),
  ] + tables.finding_cells(standing.finding, wording.standing_label(standing))
}

// What each of the three lists has above its table.
data Preface { note: Text, warnings: List<Text> }

// Adds whatever is doubtful about the files to a list's own note. The grades are only mentioned if
// `graded` is given.
fn preface(app: App, take note: Text, graded: read Grading?) -> Preface {
  scores = app.study.sheet
  var warnings = List<Text>()
  if graded is some(given) {
    if wording.explain_headings(given.scale) is some(sentence) { note.add(" {sentence}") }
    if given.swap is some(sign) { warnings.push(wording.warn_of_swap(scores, sign)) }
  }

  if app.slip is some(slip) { warnings.push(wording.warn_of_slip(scores, slip)) }
  Preface { note, warnings }
}

fn show_markers(app: App, standings: [Standing], selected: Size) -> Size {
  study = app.study.value
  count = if app.saved is some(counts) {
    wording.count_saved(counts)
  } else {
    wording.essays(study.sheet.essays.size)
  }

  var note = "{count}. Gave and Others are the average totals on the same essays. "
    + "Work and Lean are estimates, in points from the group's average."
  if study.group_count() > 1 {
    note.add(" No chain connects the {study.group_count()} groups, so don't compare across them.")
  }

  top = preface(app, note, app.grading_if_saved())
  tables.show(
    top.note,
    [number_column("Group"), name_column("Marker")] + standing_columns(),
    standings,
    selected,
    standing => [plain("{standing.group + 1}"), plain(study.sheet.markers[standing.marker])]
      + standing_cells(standing),
    standing => wording.explain_standing(study, standing),
    warnings: top.warnings,
  )
}

fn show_criteria(study: Study, standings: [Standing], selected: Size) -> Size {
  tables.show(
    "Gave and Others are the average scores on the same essays. Work and Lean are estimates, "
      + "in points from the group's average.",
    [name_column("Criterion")] + standing_columns(),
    standings,
    selected,
    standing => [plain(study.sheet.title(standing.measure))] + standing_cells(standing),
    standing => wording.explain_standing(study, standing),
  )
}

fn comparison_cells(study: Study, comparison: Comparison) -> List<Run> {
  finding = comparison.finding
  averages = [comparison.gave, comparison.colleague_gave].map(points => {
    if finding.verdict is :no_chain {
      plain("")
    } else if finding.shared == 0 {
      plain("({points})")
    } else {
      plain("{points}")
    }
  })

  [plain(study.sheet.markers[comparison.colleague]), plain("{finding.shared}")]
    + averages
    + tables.finding_cells(finding, wording.comparison_label(finding.verdict))
}

fn show_colleagues(study: Study, comparisons: [Comparison], selected: Size) -> Size {
  name = study.sheet.markers[comparisons[0].marker]
  tables.show(
    "Gave and Theirs are the averages on the essays that both read, or in brackets on each one's "
      + "own. Lean estimates how much more {name} gives, from all the chains.",
    [name_column("Colleague")]
      + ["Shared", "Gave", "Theirs", "Lean", ""].map(title => number_column(title))
      + [text_column("Verdict")],
    comparisons,
    selected,
    comparison => comparison_cells(study, comparison),
    comparison => wording.explain_comparison(study, comparison),
  )
}

fn pair_cells(scores: Sheet, pair: ScorePair, measure: Measure) -> List<Run> {
  essay = scores.essays[pair.essay]
  (ours, theirs) = (essay.reading_by(pair.marker), essay.other_than(pair.marker))
  [
    plain(essay.id),
    plain(scores.markers[ours.marker]),
    plain(ours.original(measure)),
    plain(scores.markers[theirs.marker]),
    plain(theirs.original(measure)),
    plain(wording.gap(essay.gap(pair.marker, measure))),
  ]
}

fn show_pairs(study: Study, evidence: Evidence, selected: Size) -> Size {
  tables.show(
    wording.explain_evidence(study, evidence),
    [
      name_column("Essay"),
      name_column("Marker"),
      number_column("Gave"),
      name_column("Colleague"),
      number_column("Gave"),
      number_column("Gap"),
    ],
    evidence.pairs,
    selected,
    pair => pair_cells(study.sheet, pair, evidence.comparison.measure),
    pair => wording.explain_essay(study.sheet, pair.essay),
  )
}

fn essay_cells(scores: Sheet, detail: EssayDetail, ours: Standing, theirs: Standing) -> List<Run> {
  var cells: List<Run> = [plain(scores.title(ours.measure))]
  for reader in [ours, theirs] {
    cells.push(
      plain(scores.essays[detail.essay].reading_by(reader.marker).original(reader.measure))
    )
  }

  if detail.third is some(third) { cells.push(plain(third.original(ours.measure))) }

  for reader in [ours, theirs] {
    cells.push(estimate(wording.lean(reader.finding)))
    cells.push(tables.verdict_cell(reader.finding.verdict, wording.label(reader.finding.verdict)))
  }

  cells
}

fn show_essay(study: Study, thirds: Thirds, detail: EssayDetail, selected: Size) -> Size {
  (ours, theirs) = detail.readers[0]
  (name, colleague) = (study.sheet.markers[ours.marker], study.sheet.markers[theirs.marker])
  var names: List<Text> = [name, colleague]
  var explanation = wording.explain_essay(study.sheet, detail.essay)
  if detail.third is some(third) {
    names.push(thirds.readers[third.marker])
    explanation.add(" {wording.explain_third(thirds.readers[third.marker], third)}")
  }

  tables.show(
    "The scores as they were given, and then each reader's estimated lean. {name}'s is from "
      + "{wording.essays(ours.finding.shared)} shared with others, and {colleague}'s from "
      + "{theirs.finding.shared}.",
    [name_column("Criterion")] + names.map(each => number_column(tables.shorten(each, 10))) + [
      number_column("Lean"),
      text_column("of {tables.shorten(name, 7)}"),
      number_column("Lean"),
      text_column("of {tables.shorten(colleague, 7)}"),
    ],
    detail.readers,
    selected,
    ((first, second)) => essay_cells(study.sheet, detail, first, second),
    _ => explanation,
  )
}

fn grade_column() -> tables.Column { tables.Column { ..name_column("Grade"), align: :right } }

// The borderline list and the third readings both begin with these.
fn mark_columns() -> List<tables.Column> {
  [name_column("Essay")]
    + ["First", "Second", "Mark"].map(title => number_column(title))
    + [grade_column()]
}

fn mark_cells(essay: Essay, mark: Mark, grade: Str) -> List<Run> {
  [
    plain(essay.id),
    plain(essay.first.original(:total)),
    plain(essay.second.original(:total)),
    plain(wording.mark(mark)),
    plain(grade),
  ]
}

fn case_cells(scores: Sheet, scale: Scale, case: Case) -> List<Run> {
  mark_cells(scores.essays[case.essay], case.mark, scale.grade(case.mark)) + [
    plain(wording.mark(case.boundary.mark())),
    tables.verdict_cell(case.readers, "both {wording.label(case.readers)}"),
    estimate(wording.estimated_mark(case.estimate)),
    estimate(if case.changes_grade() { "→ {scale.grade(case.estimate)}" } else { "" }),
  ]
}

fn show_borderline(app: App, shortlist: Shortlist, selected: Size) -> Size {
  scores = app.study.sheet
  graded = app.listed_grading()
  top = preface(app, wording.explain_shortlist(shortlist), graded)
  tables.show(
    top.note,
    mark_columns()
      + [number_column("Boundary"), text_column("Readers")]
      + [number_column("Estimate"), name_column("")],
    shortlist.cases,
    selected,
    case => case_cells(scores, graded.scale, case),
    case => wording.explain_case(scores, graded, case),
    warnings: top.warnings,
  )
}

fn entry_cells(scores: Sheet, thirds: Thirds, entry: Entry) -> List<Run> {
  cells = mark_cells(scores.essays[entry.essay], entry.mark, entry.grade)
  final = entry.final else {
    reader = if entry.due?.reader is some(marker) { scores.markers[marker] } else { "nobody" }
    return cells + [plain(reader), plain("waiting"), plain(""), plain(""), plain("")]
  }

  cells + [
    plain(thirds.readers[final.third.marker]),
    plain(final.third.original(:total)),
    plain(final.mark.text().without_trailing_zeros()),
    plain(final.grade),
    tables.warning_cell(if final.needs_check { "check" } else { "" }),
  ]
}

fn show_thirds(app: App, selected: Size) -> Size {
  scores = app.study.sheet
  graded = app.listed_grading()
  top = preface(app, wording.count_entries(graded.entries), graded)
  tables.show(
    top.note,
    mark_columns()
      + [name_column("Reader"), number_column("Third"), number_column("Final")]
      + [grade_column(), text_column("")],
    graded.entries,
    selected,
    entry => entry_cells(scores, app.thirds.value, entry),
    entry => wording.explain_entry(scores, graded, entry),
    warnings: top.warnings,
  )
}
