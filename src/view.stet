// The frame around each page, and what each key does.
import extra/term_ui as ui
import extra/tui { Style }
import ./app { App }
import ./pages
import ./wording

pub fn show(edit app: App) {
  ui.column(padding: (1, 0), () => {
    titles = app.above.map(level => level.title) + [app.level.title]
    ui.text(titles.join(" › "), style: Style { bold: true })

    // Each level has its own scroll position and column widths.
    ui.component(titles.join("\n"), () => app.select(pages.show(app)))
    ui.key_help()
  })

  if app.can_descend() and is_any_pressed([:enter, :right], "open") { app.descend() }
  if not app.above.is_empty() and is_any_pressed([:escape, :left, :backspace], "back") {
    app.go_back()
  }

  if app.list is not :borderline and ui.is_pressed(:char('b'), help: "borderline essays") {
    app.switch_to(:borderline)
  }

  if app.list is not :markers and ui.is_pressed(:char('m'), help: "markers") {
    app.switch_to(:markers)
  }

  is_at_thirds = app.list is :third_readings and app.above.is_empty()
  if not is_at_thirds and ui.is_pressed(:char('t'), help: "third readings") {
    app.switch_to(:third_readings)
    app.go_to_top()
  }

  if app.level.page is :borderline(_) {
    if ui.is_pressed(:char('+'), help: "wider") { app.change_nearness(0.5) }
    if ui.is_pressed(:char('-'), help: "narrower") { app.change_nearness(-0.5) }
  }

  if ui.is_pressed(:char('?'), help: "help") { app.is_help_open = true }
  if ui.is_pressed(:char('q'), help: "quit") { ui.quit() }
  if app.is_help_open { show_help(edit app) }
}

fn show_help(edit app: App) {
  ui.dialog("help", "How to read this", width: :fixed(78), () => {
    for (term, meaning) in wording.glossary(app.study.minimum) {
      ui.row(() => {
        ui.label(term, style: Style { bold: true }, width: :fixed(14))
        ui.text(meaning, width: :fill)
      })
    }

    ui.key_help()
    if is_any_pressed([:escape, :enter, :char('?')], "close") { app.is_help_open = false }
    if ui.is_pressed(:char('q'), help: "quit") { ui.quit() }
  })
}

// Only the first of the keys is listed in the help.
fn is_any_pressed(keys: [tui.Key], help: Str) -> Bool {
  ui.is_pressed(keys[0], help: help) or keys[1..].any(key => ui.is_pressed(key))
}
