// The tables that pages are made of.
import unicode
import extra/term_ui as ui
import extra/tui { Run, Style }
import ./verdict { Finding, Verdict }
import ./wording

pub const muted = Style { dim: true }

// Original scores are always plain, and estimates are always in this style.
const estimated = Style { italic: true, color: :cyan }

const warning_style = Style { color: :yellow, bold: true }

table verdict_style(verdict: Verdict) -> Style {
  :strict                              => Style { color: :red, bold: true }
  :generous                            => Style { color: :green, bold: true }
  :unclear                             => Style {}
  :no_chain or :too_few or :thin_chain => muted
}

// Only a name may be shortened to make a table fit.
pub type Content = name | text | number

pub data Column { title: Text, content: Content, align: ui.Align = :left }

pub fn name_column(title: Str) -> Column { Column { title, content: :name } }

pub fn text_column(title: Str) -> Column { Column { title, content: :text } }

pub fn number_column(title: Str) -> Column { Column { title, content: :number, align: :right } }

pub fn plain(text: Str) -> Run { Run { text } }

pub fn estimate(text: Str) -> Run { Run { text, style: estimated } }

pub fn warning_cell(text: Str) -> Run { Run { text, style: warning_style } }

pub fn verdict_cell(verdict: Verdict, label: Str) -> Run {
  Run { text: label, style: verdict_style(verdict) }
}

// The lean, its margin and the verdict.
pub fn finding_cells(finding: Finding, label: Str) -> List<Run> {
  [
    estimate(wording.lean(finding)),
    estimate(wording.margin(finding)),
    verdict_cell(finding.verdict, label),
  ]
}

// Returns as many of the first letters as fit in `width` columns.
fn fitting(letters: [Text], width: Int) -> List<Text> {
  var kept = List<Text>(), room = width
  for letter in letters {
    room -= tui.display_width(letter)
    if room < 0 { break }
    kept.push(letter)
  }

  kept
}

// Leaves out the middle, since names and essay numbers often differ only at the end.
pub fn shorten(name: Str, width: Size) -> Text {
  if tui.display_width(name) <= width { return name }

  letters = unicode.graphemes(name).map(letter => Text(letter))
  start = fitting(letters, (width - 1) / 2)
  end = fitting(letters.reversed(), width / 2).reversed()
  "{start.join("")}…{end.join("")}"
}

const shortest_name = 7

// Returns the width of each column, or none if the table can't fit without cutting a number.
fn fit_widths(columns: [Column], rows: [List<Run>], room: Int) -> List<Size>? {
  var widths = columns.map(column => tui.display_width(column.title))
  for row in rows {
    for at, cell in row { widths[at] = max(widths[at], tui.display_width(cell.text)) }
  }

  // Each column is followed by a gap, or by the scrollbar.
  while widths.sum() + columns.size + 1 > room {
    var widest: Size? = none, most = shortest_name
    for at, column in columns {
      if column.content is :name and widths[at] > most { (widest, most) = (at, widths[at]) }
    }

    widths[try widest] -= 1
  }

  widths
}

fn show_cell(cell: Run, column: Column, width: Size, is_selected: Bool) {
  text = if column.content is :name { shorten(cell.text, width) } else { cell.text }

  // The selection is drawn in reverse, where colors would make a patchwork.
  style = if is_selected { Style { ..cell.style, color: :usual, dim: false } } else { cell.style }
  ui.label(text, style: style, align: column.align)
}

// Draws a table with a note and any warnings above it, and below it what `explain` says of the
// selected row. Returns the row that's selected now.
pub fn show<T>(
  note: Str,
  columns: [Column],
  rows: [T],
  selected: Size,
  cells: fn(T) -> List<Run>,
  explain: fn(T) -> Text,
  warnings: [Text] = [],
) -> Size {
  var chosen = selected
  ui.text(note, style: muted)
  for warning in warnings { ui.text(warning, style: warning_style) }
  ui.separator()
  ui.with_size((room, height) => {
    // The selection is always in view, so these include every row that is.
    nearby = rows[max(selected - height, 0)..min(selected + height, rows.size)]
    widths = fit_widths(columns, nearby.map(row => cells(row)), room)
      else return ui.text("Widen the window to see this table.")

    headings = List.filled_by(columns.size, at => ui.TableColumn {
      title: columns[at].title,
      width: :fixed(widths[at]),
      align: columns[at].align,
    })

    chosen = ui.table_list("rows", headings, rows.size, selected, (row, at) => {
      show_cell(cells(rows[row])[at], columns[at], widths[at], row == selected)
    })
  })

  ui.separator()
  ui.column(height: :fixed(3), () => if rows.get(chosen) is some(row) { ui.text(explain(row)) })
  chosen
}
