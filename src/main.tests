// These tests run the real main on a fake terminal. Time is simulated, so waiting takes no time.
import sockets { FakeSignals }
import system { FakeDisk, FakeEnv, FakeLog, FakeStdin, FakeStdout }
import unix { FakeTerminal }
import extra/tui

const example_scores: [u8] = embed "../examples/scores.csv"

fn disk_with_scores() -> FakeDisk {
  var disk = FakeDisk.new()
  disk.files["scores.csv"] =
    copy "essay,marker,Ideas\n1,Aino,3\n1,Eero,5\n2,Aino,6\n2,Eero,8\n".bytes
  disk
}

with Env = FakeEnv { vars: Map(), arguments: ["scores.csv"] },
  Fs, Disk = disk_with_scores(),
  Log = FakeLog.new(),
  Signals = FakeSignals.new(),
  Stdin = FakeStdin { input: [], stays_open: true },
  Stdout, Console = FakeStdout.new(),
  Terminal = FakeTerminal.new()

// Only the cells that change are sent, so this plays the output up to where the screen is closed.
fn last_screen() -> Text {
  var screen = tui.Pane.new(80, 24, 0)
  _ = screen.push(Stdout.out.cut_bytes("\x1b[?1049l").0)
  screen.frame(0).text()
}

test "q quits, and the terminal is put back" {
  // If the q were lost, the program would rightly keep running.
  run_as_written()
  Stdin.after(2s, "q")
  expect main() == 0 and Terminal.mode is :normal
  expect Stdout.out.contains("too few")
}

test "Ctrl-C isn't a success" {
  run_as_written()
  Stdin.after(1s, "\x03")
  expect main() == 130
}

test "the terminal is put back after SIGTERM" {
  run_as_written()  // If the signal were lost, the program would rightly keep running.
  Signals.after(1s, :term)
  _ = main()
  expect Terminal.mode is :normal and Signals.exit_signal == :term
}

test "it says so if there's no terminal" {
  run_as_written()
  Terminal.attached = false
  expect main() == 1 and Log.lines.any(line => line.contains("can't use the terminal"))
}

test "--min-shared sets how many essays a verdict takes" {
  run_as_written()
  Env.arguments = ["scores.csv", "--min-shared", "2"]
  Stdin.after(1s, "q")
  expect main() == 0 and Stdout.out.contains("generous")
}

test "one essay is never enough" {
  run_as_written()
  Env.arguments = ["scores.csv", "--min-shared", "1"]
  expect main() == 2
}

test "a file's problems are listed, and the screen isn't opened" {
  run_as_written()
  Fs.files["scores.csv"] = copy "essay,marker,Ideas\n1,Aino,\n1,Eero,5\n2,Aino,6\n".bytes
  expect main() == 1 and Stdout.out.is_empty()
  expect Log.lines == [
    "strict-markers: scores.csv, line 2: the score for Ideas is missing",
    "strict-markers: scores.csv, line 4: essay 2 has 1 reading, but needs two",
  ]
}

// Returns the example scores, with a last column that holds each row's sum.
fn example_with_totals(heading: Str) -> Text {
  lines = example_scores.utf8_lossy().lines().map(line => Text(line))
  var text = "{lines[0]},{heading}\n"
  for line in lines[1..] {
    total = line.split(',').list()[2..].sum(cell => cell.to_int() else panic("scores are whole"))
    text.add("{line},{total}\n")
  }

  text
}

test "a column of totals is refused, whatever its heading" {
  run_as_written()
  name = each("Pisteet yhteensä", "Yhteispisteet", "Kokonaispisteet", "Total points", "Total (60)")
  Fs.files["scores.csv"] = example_with_totals(name).into_bytes()
  Stdin.after(1s, "q")  // If the file did load, the test would otherwise never end.
  expect main() == 1 and Stdout.out.is_empty()
  expect Log.lines == [
    "strict-markers: scores.csv, line 1: remove the column {name}, since totals are added up for you",
  ]
}

test "a missing file is named" {
  run_as_written()
  Env.arguments = ["other.csv"]
  expect main() == 1 and Log.lines == ["strict-markers: other.csv: no such file or folder"]
}

test "--grades and --near reach the borderline list" {
  run_as_written()
  Fs.files["grades.csv"] = copy "pass,5\n".bytes
  Env.arguments = ["scores.csv", "--grades", "grades.csv", "--near", "2.75"]
  Stdin.after(1s, "b")
  Stdin.after(2s, "q")
  expect main() == 0 and last_screen().contains("within 2.75 of")
}

test "a problem in the grades names that file" {
  run_as_written()
  Fs.files["grades.csv"] = copy "pass,5\ngood\n".bytes
  Env.arguments = ["scores.csv", "--grades", "grades.csv"]
  expect main() == 1
  expect Log.lines == ["strict-markers: grades.csv, line 2: expected a grade and its lowest mark"]
}

test "--third reaches the page of third readings" {
  run_as_written()
  Fs.files["grades.csv"] = copy "pass,5\n".bytes
  Fs.files["third.csv"] = copy "essay;marker;IDEAS\n1;Rehtori;6,5\n".bytes
  Env.arguments = ["scores.csv", "--grades", "grades.csv", "--third", "third.csv"]
  Stdin.after(1s, "t")
  Stdin.after(2s, "q")
  expect main() == 0
  expect last_screen().words().list().join(" ").contains("1 3 5 4 none Rehtori 6.5 5.25 pass")
}

test "wrong third readings are named by their own file, with or without grades" {
  run_as_written()
  Fs.files["scores.csv"] = copy example_scores
  Fs.files["grades.csv"] = copy "pass,5\n".bytes
  Fs.files["third.csv"] = copy """
    Essay,Marker,Content,Structure,Language,Style
    E999,Juha,9,9,9,9
    E003,MIKKO,9,9,9,9
    E018,Juha,9,9,9,9
    E018,Eero,9,9,9,9
    E022,Juha,9,,9,9
    """.bytes
  Env.arguments = ["scores.csv", "--third", "third.csv"]
  if each(false, true) { Env.arguments.append(["--grades", "grades.csv"]) }
  Stdin.after(1s, "q")  // If the file did load, the test would otherwise never end.
  expect main() == 1 and Stdout.out.is_empty()
  expect Log.lines == [
    "strict-markers: third.csv, line 2: essay E999 isn't in the scores",
    "strict-markers: third.csv, line 3: Mikko has already read essay E003",
    "strict-markers: third.csv, line 5: essay E018 already has a row, on line 4",
    "strict-markers: third.csv, line 6: the score for Structure is missing",
  ]
}
