// strict-markers SCORES --grades FILE --third FILE --save FILE
//
// Loads the scores of double-marked essays, saves every essay's grade if it's asked to, and then
// shows the markers and the essays on the terminal until the user quits.
import cli
import io
import screen_io { ScreenIo }
import system
import terminal
import extra/term_ui as ui
import ./app { App }
import ./borderline { Nearness }
import ./grades
import ./outcomes
import ./rows
import ./saved_file
import ./sheet
import ./study { Study }
import ./verdict { Minimum }
import ./view

// Separates markers who are strict from those who received weaker work.
data Options {
  scores: cli.File,         // a CSV file with the columns essay, marker and one for each criterion
  grades: cli.File?,        // a CSV file with each grade and the lowest mark that earns it
  third: cli.File?,         // a CSV file of third readings, with the same columns as the scores
  save: cli.File?,          // write every essay's final grade to this CSV file
  near: Nearness = 1,       // count a mark as near a boundary within this many points
  min_shared: Minimum = 5,  // give no verdict on fewer than N shared essays
} where save is none or grades is not none, "--save needs the grades, so give --grades FILE too"

Options is cli.Cli {
  scores as "SCORES",
  grades as "--grades FILE",
  third as "--third FILE",
  save as "--save FILE",
  near as "--near POINTS",
  min_shared as "--min-shared N"
}

// The one file that's written is saved only once everything has loaded.
claim before io.save(_, _, _) { load_app returned _ }
claim never uses files except [files.read, io.save]

// It's either new, or has been read and is empty or begins with the headings of saved grades.
claim before io.save(path, _, _) {
  io.stat(path) returned none or every contents: List<u8> {
    if io.holds(path.display(), contents) { saved_file.is_empty_or_has_saved_headings(contents) }
  }
}

// What to tell the user about a file that couldn't be loaded.
type LoadError { lines: List<Text> }

fn load<T: Owned>(file: cli.File, parse: fn([u8]) -> T fails rows.Refusal) -> T {
  bytes = io.read(file.path()) catch e { fail LoadError { lines: ["{e.unquoted()}"] } }
  parse(bytes) catch refusal {
    fail LoadError {
      lines: refusal.problems.map(each => "{file.text()}, line {each.line}: {each.message}"),
    }
  }
}

fn load_app(options: Options) -> App {
  scores = load(options.scores, sheet.parse)
  scale: grades.Scale? = if options.grades is some(file) { load(file, grades.parse) } else { none }
  thirds = if options.third is some(file) {
    load(file, bytes => sheet.parse_thirds(bytes, scores))
  } else {
    sheet.Thirds.empty()
  }

  App.new(Study.new(scores, options.min_shared), scale, options.near, thirds)
}

// Why the grades weren't saved, beginning with the file's name.
type SaveError { reason: Text }

// Returns the first bytes of what a save would replace. There are none if the name is free.
fn read_start(path: Path) -> List<u8> {
  stat = io.stat(path) else return []

  // Reading a pipe or a terminal could wait forever.
  if stat.kind is not :file | :folder { fail io.error(path, :not_file) }
  var start = List.filled(saved_file.bytes_to_check, u8(0))
  size = io.open(path).read_at(0, edit start)
  start.truncate(size)
  start
}

fn check_replaceable(file: cli.File) {
  start = read_start(file.path()) catch e {
    fail SaveError { reason: "{e.unquoted()}, and what can't be read won't be replaced" }
  }

  if not saved_file.may_be_replaced(start) {
    fail SaveError {
      reason: "{file.text()}: it won't be replaced, since its first line isn't the headings of "
        + "saved grades",
    }
  }
}

fn save_grades(edit app: App, file: cli.File, options: Options) {
  claim before io.save(path, _, _) {
    every input in [some(options.scores), options.grades, options.third] {
      if input is some(loaded) { io.is_same_file(path, loaded.path()) returned false }
    }
  }

  all = app.outcomes() else panic("--save is refused without --grades")
  inputs: List<cli.File?> = [options.scores, options.grades, options.third]
  {
    for input in inputs {
      if input is some(loaded) and io.is_same_file(file.path(), loaded.path()) {
        fail SaveError { reason: "{file.text()}: it was loaded, and your files are never changed" }
      }
    }

    check_replaceable(file)
    io.save(file.path(), saved_file.text(all, app.study.sheet.separator))
  } catch io.Error(e) {
    fail SaveError { reason: e.unquoted() }
  }

  app.saved = outcomes.count(all)
}

// How long the program has to finish after a signal such as SIGTERM.
const time_to_stop = 5s

// Takes over the terminal, runs the view until it ends, and then puts the terminal back.
fn run_on_screen(edit app: App) -> ui.Ending {
  (ending, received) = terminal.full_screen(time_to_stop, screen => with ScreenIo = screen.io() {
    ui.run(
      edit app,
      ui.Options { uses_mouse: false, uses_alt: false },
      (edit draft, edit provider) => with ui.View = edit provider { view.show(edit draft) },
    )
  })

  // If a signal stopped the program, it exits by that signal once main has returned.
  if received is some(signal) { Signals.exit_with_signal(signal) }
  ending
}

fn main() -> u8 {
  options = cli.read<Options>("strict-markers", reject_repeats: true) catch e {
    return cli.report(e)
  }

  var app = load_app(options) catch e {
    for line in e.lines { Log.line("strict-markers: {system.unquoted_line(line)}") }
    return 1
  }

  if options.save is some(file) {
    save_grades(edit app, file, options) catch e {
      return io.report(1, "strict-markers: can't save {system.unquoted_line(e.reason)}")
    }
  }

  ending = run_on_screen(edit app) catch e {
    return io.report(1, "strict-markers: can't use the terminal: {e}")
  }

  match ending {
    :quit => 0
    :interrupted => 130  // as a shell reports Ctrl-C
  }
}
