// The tables that pages are made of.
import extra/term_ui as ui
import extra/tui { Run, Style }
import ./verdict { Finding, Verdict }
import ./wording

pub const muted = Style { dim: true }

// Original scores are always plain, and estimates are always in this style.
const estimated = Style { italic: true, color: :cyan }

table verdict_style(verdict: Verdict) -> Style {
  :strict                              => Style { color: :red, bold: true }
  :generous                            => Style { color: :green, bold: true }
  :unclear                             => Style {}
  :no_chain or :too_few or :thin_chain => muted
}

pub fn name_column(title: Str) -> ui.TableColumn { ui.TableColumn { title, width: :at_most(16) } }

pub fn text_column(title: Str) -> ui.TableColumn { ui.TableColumn { title, width: :fit } }

pub fn number_column(title: Str) -> ui.TableColumn {
  ui.TableColumn { title, width: :fit, align: :right }
}

pub fn plain(text: Str) -> Run { Run { text } }

pub fn estimate(text: Str) -> Run { Run { text, style: estimated } }

pub fn verdict_cell(verdict: Verdict, label: Str) -> Run {
  Run { text: label, style: verdict_style(verdict) }
}

// The lean, its margin and the verdict.
pub fn finding_cells(finding: Finding, label: Str) -> List<Run> {
  [
    estimate(wording.lean(finding)),
    estimate(wording.margin(finding)),
    verdict_cell(finding.verdict, label),
  ]
}

// Draws a table with a note above it, and below it what `explain` says of the selected row. Returns
// the row that's selected now.
pub fn show<T>(
  note: Str,
  columns: [ui.TableColumn],
  rows: [T],
  selected: Size,
  cells: fn(T) -> List<Run>,
  explain: fn(T) -> Text,
) -> Size {
  ui.text(note, style: muted)
  ui.separator()
  chosen = ui.table_list("rows", columns, rows.size, selected, (row, column) => {
    cell = cells(rows[row])[column]

    // The selection is drawn in reverse, where colors would make a patchwork.
    style = if row == selected {
      Style { ..cell.style, color: :usual, dim: false }
    } else {
      cell.style
    }

    ui.label(cell.text, style: style, align: columns[column].align)
  })

  ui.separator()
  ui.column(height: :fixed(3), () => if rows.get(chosen) is some(row) { ui.text(explain(row)) })
  chosen
}
