// A Session runs the view with no terminal.
import ./sheet

const example_scores: [u8] = embed "../examples/scores.csv"
const down = "\x1b[B"

fn example() -> App { App.new(Study.new(sheet.parse(example_scores), 5)) }

fn render(edit session: ui.Session, edit app: App) -> tui.Frame {
  session.render((edit provider) => with ui.View = edit provider { show(edit app) })
}

// Returns the screen after these keys, with one space between its words.
fn screen_after(keys: Str, take app: App = example()) -> Text {
  var session = ui.Session.new((80, 24))
  session.send_keys(keys, uses_alt: false)
  render(edit session, edit app).text().words().list().join(" ")
}
