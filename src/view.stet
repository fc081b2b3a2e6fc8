// What the screen shows, and what each key does.
import extra/term_ui as ui
import extra/tui { Run, Style }
import ./app { App }
import ./study { Comparison, Standing, Study }
import ./tables { estimate, name_column, number_column, plain, text_column }
import ./wording

pub fn show(edit app: App) {
  ui.column(padding: (1, 0), () => {
    titles = app.above.map(level => level.title) + [app.level.title]
    ui.label(titles.join(" › "), style: Style { bold: true })

    // Each level has its own scroll position and column widths.
    ui.component(titles.join("\n"), () => app.select(show_page(app)))
    ui.key_help()
  })

  if is_any_pressed([:enter, :right], "open") { app.descend() }
  if not app.above.is_empty() and is_any_pressed([:escape, :left, :backspace], "back") {
    app.go_back()
  }

  if ui.is_pressed(:char('q'), help: "quit") { ui.quit() }
}

// Only the first of the keys is listed in the help.
fn is_any_pressed(keys: [tui.Key], help: Str) -> Bool {
  ui.is_pressed(keys[0], help: help) or keys[1..].any(key => ui.is_pressed(key))
}

// Returns the selected row.
fn show_page(app: App) -> Size {
  selected = app.level.selected
  match app.level.page {
    :markers(standings) => show_markers(app.study.value, standings, selected)
    :criteria(standings) => show_criteria(app.study.value, standings, selected)
    :colleagues(comparisons) => show_colleagues(app.study.value, comparisons, selected)
  }
}

fn standing_columns() -> List<ui.TableColumn> {
  ["Shared", "Gave", "Others", "Work", "Lean", ""].map(title => number_column(title))
    + [text_column("Verdict")]
}

fn standing_cells(standing: Standing) -> List<Run> {
  [
    plain("{standing.finding.shared}"),
    plain("{standing.gave}"),
    plain("{standing.others_gave}"),
    estimate(wording.signed(standing.work)),
  ] + tables.finding_cells(standing.finding, wording.standing_label(standing))
}

fn show_markers(study: Study, standings: [Standing], selected: Size) -> Size {
  note =
    "{wording.essays(study.sheet.essays.size)}. Gave and Others are the average totals on the same "
      + "essays. Work and Lean are estimates, in points from the group's average."
  warning = if study.group_count() > 1 {
    " No chain connects the {study.group_count()} groups, so don't compare across them."
  } else {
    ""
  }

  tables.show(
    note + warning,
    [number_column("Group"), name_column("Marker")] + standing_columns(),
    standings,
    selected,
    standing => [plain("{standing.group + 1}"), plain(study.sheet.markers[standing.marker])]
      + standing_cells(standing),
    standing => wording.explain_standing(study, standing),
  )
}

fn show_criteria(study: Study, standings: [Standing], selected: Size) -> Size {
  tables.show(
    "Gave and Others are the average scores on the same essays. Work and Lean are estimates, "
      + "in points from the group's average.",
    [name_column("Criterion")] + standing_columns(),
    standings,
    selected,
    standing => [plain(study.sheet.title(standing.measure))] + standing_cells(standing),
    standing => wording.explain_standing(study, standing),
  )
}

fn comparison_cells(study: Study, comparison: Comparison) -> List<Run> {
  finding = comparison.finding
  averages = [comparison.gave, comparison.colleague_gave].map(points => {
    if finding.verdict is :no_chain {
      plain("")
    } else if finding.shared == 0 {
      plain("({points})")
    } else {
      plain("{points}")
    }
  })

  [plain(study.sheet.markers[comparison.colleague]), plain("{finding.shared}")]
    + averages
    + tables.finding_cells(finding, wording.comparison_label(finding.verdict))
}

fn show_colleagues(study: Study, comparisons: [Comparison], selected: Size) -> Size {
  name = study.sheet.markers[comparisons[0].marker]
  tables.show(
    "Gave and Theirs are the averages on the essays that both read, or in brackets on each one's "
      + "own. Lean estimates how much more {name} gives, from all the chains.",
    [name_column("Colleague")]
      + ["Shared", "Gave", "Theirs", "Lean", ""].map(title => number_column(title))
      + [text_column("Verdict")],
    comparisons,
    selected,
    comparison => comparison_cells(study, comparison),
    comparison => wording.explain_comparison(study, comparison),
  )
}
