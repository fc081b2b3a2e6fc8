// These tests run the real main on a fake terminal. Time is simulated, so waiting takes no time.
import file_details
import sockets { FakeSignals }
import system { FakeDisk, FakeEnv, FakeLog, FakeStdin, FakeStdout }
import tasks
import unix { FakeTerminal }
import extra/tui
import ./example

fn disk_with_scores() -> FakeDisk {
  var disk = FakeDisk.new()
  disk.files["scores.csv"] =
    copy "essay,marker,Ideas\n1,Aino,3\n1,Eero,5\n2,Aino,6\n2,Eero,8\n".bytes
  disk
}

with Env = FakeEnv { vars: Map(), arguments: [] },
  Fs, Disk, FileInfo, FileControl = disk_with_scores(),
  Log = FakeLog.new(),
  Signals = FakeSignals.new(),
  Stdin = FakeStdin { input: [], stays_open: true },
  Stdout, Console = FakeStdout.new(),
  Terminal = FakeTerminal.new()

// Only the cells that change are sent, so this plays the output up to where the screen is closed.
fn last_screen() -> Text {
  var screen = tui.Pane.new(80, 24, 0)
  _ = screen.push(Stdout.out.cut_bytes("\x1b[?1049l").0)
  screen.frame(0).text()
}

fn last_words() -> Text { last_screen().words().list().join(" ") }

// Runs main. If that opens the screen, it presses these keys, and then quits.
fn run(arguments: Str, keys: Str = "") -> u8 {
  Env.arguments = arguments.words().map(word => Text(word))
  Stdout.out.clear()
  if not keys.is_empty() { Stdin.after(500ms, keys) }
  Stdin.after(1s, "q")
  main()
}

fn put_example(thirds: [u8] = example.thirds) {
  Fs.files["scores.csv"] = copy example.scores
  Fs.files["grades.csv"] = copy example.grades
  Fs.files["third.csv"] = copy thirds
}

const without_thirds = "scores.csv --grades grades.csv --save final.csv"
const with_thirds = "scores.csv --grades grades.csv --third third.csv --save final.csv"

// The terminal

test "q quits, and the terminal is put back" {
  run_as_written()  // If the q were lost, the program would rightly keep running.
  expect run("scores.csv") == 0 and Terminal.mode is :normal
  expect Stdout.out.contains("too few")
}

test "Ctrl-C isn't a success" {
  run_as_written()
  expect run("scores.csv", keys: "\x03") == 130
}

test "the terminal is put back after SIGTERM" {
  run_as_written()  // If the signal were lost, the program would rightly keep running.
  Env.arguments = ["scores.csv"]
  Signals.after(1s, :term)
  _ = main()  // The q that `run` presses would hide a signal that didn't stop it.
  expect Terminal.mode is :normal and Signals.exit_signal == :term
}

test "it says so if there's no terminal" {
  run_as_written()
  Terminal.attached = false
  expect run("scores.csv") == 1 and Log.lines.any(line => line.contains("can't use the terminal"))
}

// The command line

test "--help names the scores and every option" {
  run_as_written()
  Env.arguments = ["--help"]
  tasks.each_index(1, _ => { _ = main() })  // The help ends the program, so it needs its own task.
  expect tasks.Exit.quit.calls.map(call => call.args.code) == [0]
  for name in ["SCORES", "--grades", "--third", "--save", "--near", "--min-shared"] {
    expect Stdout.out.contains(name)
  }
}

test "the scores have to be given" {
  run_as_written()
  expect run("") == 2
}

test "--min-shared sets how many essays a verdict takes" {
  run_as_written()
  expect run("scores.csv --min-shared 2") == 0 and Stdout.out.contains("generous")
}

test "one essay is never enough" {
  run_as_written()
  expect run("scores.csv --min-shared 1") == 2
}

test "--grades and --near reach the borderline list" {
  run_as_written()
  Fs.files["grades.csv"] = copy "pass,5\n".bytes
  expect run("scores.csv --grades grades.csv --near 2.75", keys: "b") == 0
    and last_screen().contains("within 2.75 of")
}

test "--near can't be negative, or finer than a score" {
  run_as_written()
  expect run("scores.csv --near {each("-1", "0.125")}") == 2
  expect Log.lines[0].contains("--near")
}

test "--third reaches the page of third readings" {
  run_as_written()
  Fs.files["grades.csv"] = copy "pass,5\n".bytes
  Fs.files["third.csv"] = copy "essay;marker;IDEAS\n1;Rehtori;6,5\n".bytes
  expect run("scores.csv --grades grades.csv --third third.csv", keys: "t") == 0
  expect last_words().contains("1 3 5 4 none Rehtori 6.5 5.25 pass")
}

test "any option that's given twice is named, even with the same value" {
  run_as_written()
  put_example()
  (option, value) = each(
    ("--grades", "grades.csv"),
    ("--third", "third.csv"),
    ("--save", "final.csv"),
    ("--near", "1"),
    ("--min-shared", "5"),
  )
  expect run("{with_thirds} --near 1 --min-shared 5 {option}{each(" ", "=")}{value}") == 2
  expect Log.lines.any(line => line.contains("{option} was given twice"))
  expect Stdout.out.is_empty() and not Fs.files.has("final.csv")
}

test "a second --third is refused, so that the first file is neither dropped nor saved over" {
  run_as_written()
  put_example()
  first = "{example.headings}\nE066,Juha,7,7,7,7\n"
  Fs.files["first.csv"] = copy first.bytes
  Fs.files["second.csv"] = copy "{example.headings}\nE018,Juha,9,9,9,9\n".bytes
  target = each("final.csv", "first.csv")
  expect run("scores.csv --grades grades.csv --third first.csv --third second.csv --save {target}")
    == 2
  expect Log.lines.any(line => line.contains("--third was given twice"))
  expect not Fs.files.has("final.csv") and Fs.files["first.csv"] == first.bytes
}

// Files that are refused

test "a missing file is named" {
  run_as_written()
  expect run("other.csv") == 1
    and Log.lines == ["strict-markers: other.csv: no such file or folder"]
}

test "a file's problems are listed, and the screen isn't opened" {
  run_as_written()
  Fs.files["scores.csv"] = copy "essay,marker,Ideas\n1,Aino,\n1,Eero,5\n2,Aino,6\n".bytes
  expect run("scores.csv") == 1 and Stdout.out.is_empty()
  expect Log.lines == [
    "strict-markers: scores.csv, line 2: the score for Ideas is missing",
    "strict-markers: scores.csv, line 4: essay 2 has 1 reading, but needs two",
  ]
}

test "essays' names have to match in case" {
  run_as_written()
  Fs.files["scores.csv"] = example.scores.replace("E001,Eero", "e001,Eero")
  expect run("scores.csv") == 1 and Stdout.out.is_empty()
  expect Log.lines == [
    "strict-markers: scores.csv, line 2: essay E001 has 1 reading, but needs two",
    "strict-markers: scores.csv, line 3: essay e001 has 1 reading, but needs two",
  ]
}

// Returns the example scores, with a last column that holds each row's sum.
fn example_with_totals(heading: Str) -> Text {
  lines = example.scores.utf8_lossy().lines().map(line => Text(line))
  var text = "{lines[0]},{heading}\n"
  for line in lines[1..] {
    total = line.split(',').list()[2..].sum(cell => cell.to_int() else panic("scores are whole"))
    text.add("{line},{total}\n")
  }

  text
}

test "a column of totals is refused, whatever its heading" {
  run_as_written()
  name = each("Pisteet yhteensä", "Yhteispisteet", "Kokonaispisteet", "Total points", "Total (60)")
  Fs.files["scores.csv"] = example_with_totals(name).into_bytes()
  expect run("scores.csv") == 1 and Stdout.out.is_empty()
  expect Log.lines == [
    "strict-markers: scores.csv, line 1: remove the column {name}, since totals are added up for you",
  ]
}

test "a problem in the grades names that file" {
  run_as_written()
  Fs.files["grades.csv"] = copy "pass,5\ngood\n".bytes
  expect run("scores.csv --grades grades.csv") == 1
  expect Log.lines == ["strict-markers: grades.csv, line 2: expected a grade and its lowest mark"]
}

test "wrong third readings are named by their own file, with or without grades" {
  run_as_written()
  Fs.files["scores.csv"] = copy example.scores
  Fs.files["grades.csv"] = copy "pass,5\n".bytes
  Fs.files["third.csv"] = copy """
    Essay,Marker,Content,Structure,Language,Style
    E999,Juha,9,9,9,9
    E003,MIKKO,9,9,9,9
    E018,Juha,9,9,9,9
    E018,Eero,9,9,9,9
    E022,Juha,9,,9,9
    """.bytes
  expect run("scores.csv --third third.csv" + each("", " --grades grades.csv")) == 1
    and Stdout.out.is_empty()
  expect Log.lines == [
    "strict-markers: third.csv, line 2: essay E999 isn't in the scores",
    "strict-markers: third.csv, line 3: Mikko has already read essay E003",
    "strict-markers: third.csv, line 5: essay E018 already has a row, on line 4",
    "strict-markers: third.csv, line 6: the score for Structure is missing",
  ]
}

// Saving: what the file holds

const saved_headings = "Essay,First,Second,Third,Final,Grade,Note"

// Returns the headings and the rows, having checked how the file begins and how its lines end.
fn saved_lines() -> List<Text> {
  text = Fs.files["final.csv"].utf8() else panic("it isn't UTF-8")
  expect text.starts_with("\u{feff}") and text.ends_with("\n") and not text.has('\r')
  text.trim_prefix("\u{feff}").lines().map(line => Text(line))
}

fn count_noted(note: Str) -> Size { saved_lines().count(line => line.ends_with(",{note}")) }

test "--save writes a row for every essay" {
  run_as_written()
  put_example()
  expect run(with_thirds) == 0
  lines = saved_lines()
  expect lines.size == 1 + 138 and count_noted("waiting") == 15 and count_noted("check") == 0
  expect lines[..4] == [
    "Essay,First,Second,Third,Final,Grade,Note",
    "E001,30,31,30,30.25,6,",
    "E002,37,37,,37,7,",
    "E003,42,39,36,38.25,7,",
  ]
  expect [lines[5], lines[18], lines[109], lines[138]] == [
    "E005,46,45,,45.5,8,",
    "E018,40,39,,,,waiting",
    "E109,38,37,40.5,39,8,",
    "E138,35,36,,35.5,7,",
  ]
  expect List.filled_by(6, at => lines.count(line => line.ends_with(",{4 + at},")))
    == [2, 9, 25, 45, 36, 6]
}

test "the saved file has semicolons if the scores do, whatever the other files have" {
  run_as_written()
  put_example("{example.headings}\nE109,Sanna,10,10,10,10.49\n")
  Fs.files["scores.csv"] = example.scores.replace(",", ";")
  expect run(with_thirds) == 0
  lines = saved_lines()
  expect lines[0] == "Essay;First;Second;Third;Final;Grade;Note"
  expect lines.has("E001;30;31;;30,5;6;") and lines.has("E109;38;37;40,49;38,995;7;")
}

test "names are saved in UTF-8, and quoted where they need it" {
  run_as_written()
  Fs.files["scores.csv"] = copy """
    Essay,Marker,Score
    "7B, 12",A,30
    "7B, 12",B,31
    "the ""long"" one",B,20.50
    "the ""long"" one",A,20
    """.bytes
  Fs.files["grades.csv"] = concat(["hyv", [0xe4], "ksytty,30\n"])
  expect run(without_thirds) == 0
  expect saved_lines()[1..]
    == [`"7B, 12",30,31,,30.5,hyväksytty,`, `"the ""long"" one",20.5,20,,20.25,none,`]
}

test "what counts as near has no part in the saved file" {
  run_as_written()
  put_example()
  expect run("scores.csv --grades grades.csv --near 0 --save narrow.csv") == 0
  expect run("scores.csv --grades grades.csv --near 9 --save wide.csv") == 0
  expect Fs.files["narrow.csv"] == Fs.files["wide.csv"]
}

test "two batches of third readings both count when they're in one file" {
  run_as_written()
  put_example("{example.headings}\nE066,Juha,7,7,7,7\nE018,Juha,9,9,9,9\n")
  expect run(with_thirds) == 0
  expect saved_lines().has("E066,32,32,28,30,6,") and saved_lines().has("E018,40,39,36,37.75,7,")
}

test "the file is saved even if there's no terminal" {
  run_as_written()
  put_example()
  Terminal.attached = false
  expect run(without_thirds) == 1 and Log.lines.any(line => line.contains("can't use the terminal"))
  expect saved_lines().size == 1 + 138 and count_noted("waiting") == 18
}

// Saving: the notes

test "a third total that's far off is saved with check" {
  run_as_written()
  put_example("{example.headings}\nE018,Juha,13,13,14,14\n")
  expect run(with_thirds) == 0
  expect saved_lines().has("E018,40,39,54,46.75,9,check") and count_noted("waiting") == 17
}

test "a possible slip is saved with check" {
  run_as_written()
  put_example()
  Fs.files["scores.csv"] = example.with_first_score(77)
  expect run(without_thirds) == 0
  expect saved_lines()[1] == "E001,100,31,,65.5,10,check"
  expect count_noted("check") == 1 and count_noted("waiting") == 20
}

test "while a large slip hides the verdicts, essays that would wait are saved with their own grades" {
  run_as_written()
  put_example()
  Fs.files["scores.csv"] = example.with_first_score(777)
  expect run(without_thirds) == 0
  expect last_words().contains("Saved 138 essays, 0 of them waiting and 3 unjudged.")
  expect last_words().contains("The totals of essay E001 are far apart")

  lines = saved_lines()
  expect lines.filter(line => line.ends_with(",unjudged")).map(line => Text(line[..4]))
    == ["E011", "E029", "E033"]
  expect lines.has("E001,800,31,,415.5,10,check") and lines.has("E018,40,39,,39.5,8,")
}

// Puts the example's files on the disk, with this in place of Mikko's row for E018.
fn put_example_with_row(row: Str, thirds: [u8] = example.thirds) {
  put_example(thirds)
  Fs.files["scores.csv"] = example.scores.replace("E018,Mikko,12,10,9,9", row)
}

test "an essay whose reader has too few gets no note if its estimate earns the same grade" {
  run_as_written()
  put_example()
  expect run(without_thirds) == 0
  expect saved_lines().has("E029,41,37,,39,8,") and count_noted("unjudged") == 0
  expect not last_screen().contains("unjudged")
}

test "a mistyped reader's essay is saved as unjudged, and is counted, but doesn't wait" {
  run_as_written()
  put_example_with_row("E018,Miko,12,10,9,9")
  expect run(without_thirds) == 0
  expect saved_lines().has("E018,40,39,,39.5,8,unjudged") and count_noted("unjudged") == 1
  expect last_screen().contains("Saved 138 essays, 17 of them waiting and 1 unjudged.")

  expect run(without_thirds, keys: "t") == 0
  expect last_screen().contains("E020") and not last_screen().contains("E018")
}

test "a third reading or a check takes the place of unjudged" {
  run_as_written()
  (row, arguments, saved) = each(
    ("E018,Miko,12,10,9,9", with_thirds, "E018,40,39,36,37.75,7,"),
    ("E018,Miko,42,10,9,9", without_thirds, "E018,70,39,,54.5,10,check"),
  )
  put_example_with_row(row, "{example.headings}\nE018,Juha,9,9,9,9\n")
  expect run(arguments) == 0
  expect saved_lines().has(saved) and count_noted("unjudged") == 0
}

test "when one essay between two teams takes away their verdicts, their essays are unjudged" {
  run_as_written()
  put_example()
  var scores = example.scores.utf8_lossy()
  for line in example.scores.utf8_lossy().lines()[1..] {
    cells = line.split(',').list()
    scores.add("{cells[0]}b,{cells[1]}2,{cells[2..].join(",")}\n")
  }

  Fs.files["scores.csv"] = "{scores}X,Sanna,8,8,8,8\nX,Sanna2,8,8,8,8\n".into_bytes()
  expect run(without_thirds) == 0
  lines = saved_lines()
  expect lines.size == 1 + 277 and count_noted("waiting") == 0 and count_noted("unjudged") == 40
  expect lines.has("E018,40,39,,39.5,8,unjudged") and lines.has("E121,35,35,,35,7,unjudged")
}

// Saving: which files are replaced

test "saving again replaces the file" {
  run_as_written()
  put_example()
  expect run(with_thirds) == 0 and run(without_thirds) == 0
  lines = saved_lines()
  expect lines.size == 1 + 138 and count_noted("waiting") == 18
  expect lines.has("E001,30,31,,30.5,6,") and lines.has("E003,42,39,,,,waiting")
}

test "an empty file is replaced, and so are grades that a spreadsheet has saved again" {
  run_as_written()
  put_example()
  Fs.files["final.csv"] = copy each("", "Essay;First;Second;Third;Final;Grade;Note\r\nE1\r\n").bytes
  expect run(without_thirds) == 0 and saved_lines().size == 1 + 138
}

test "a file that doesn't hold saved grades is named and left whole, even through a link" {
  run_as_written()
  put_example(each(copy example.thirds, copy "{saved_headings},Pupil\nE001,,,,,,,Aino\n".bytes))
  before = copy Fs.files["third.csv"]
  file_details.make_symlink_below(io.Folder.open_to_edit("."), "link.csv", "third.csv")
  name = each("third.csv", "link.csv")
  expect run(without_thirds.replace("final.csv", name)) == 1 and Stdout.out.is_empty()
  expect Log.lines == [
    "strict-markers: can't save {name}: it won't be replaced, since its first line isn't the "
      + "headings of saved grades",
  ]
  expect Fs.files["third.csv"] == before
}

test "a blank line isn't an empty file, and headings in lower case or quotes aren't the saved ones" {
  run_as_written()
  put_example()
  quoted = "\"{saved_headings.replace(",", "\",\"")}\""
  before = each("", saved_headings.lower_ascii(), quoted) + "\n"
  Fs.files["final.csv"] = copy before.bytes
  expect run(without_thirds) == 1 and Fs.files["final.csv"] == before.bytes
  expect Log.lines.size == 1 and Log.lines[0].contains("can't save final.csv: it won't be replaced")
}

// So many bytes at this place in a file give way to these.
data Damage { at: u8, removed: Few, inserted: List<u8> }
type Few = Int where 0 <= it <= 2

test "a file is replaced exactly when it's empty or its first line is just the headings" (
  has_mark: Bool,
  has_semicolons: Bool,
  damage: Damage?,
  rest: List<u8>,
) {
  run_as_written()
  Fs.files["grades.csv"] = copy "pass,5\n".bytes
  line = saved_headings.replace(",", if has_semicolons { ";" } else { "," })
  var before = concat([if has_mark { "\u{feff}" } else { "" }, line, each("", "\n", "\r\n", "\r")])
  before.extend(rest)
  if damage is some(done) {
    at = done.at % (before.size + 1)
    before = concat([before[..at], done.inserted, before[min(at + done.removed, before.size)..]])
  }

  first_line = before.utf8_lossy().cut('\n').0.cut('\r').0.trim_prefix("\u{feff}")
  Fs.files["final.csv"] = copy before
  if before.is_empty()
      or first_line == saved_headings
      or first_line == saved_headings.replace(",", ";") {
    expect run(without_thirds) == 0 and saved_lines().size == 1 + 2
  } else {
    expect run(without_thirds) == 1 and Fs.files["final.csv"] == before
  }
}

test "a file that can't be read isn't replaced" {
  run_as_written()
  put_example()
  Fs.files["final.csv"] = copy saved_headings.bytes
  file_details.chmod("final.csv", 0x80)  // It may be written, but not read.
  expect run(without_thirds) == 1 and Stdout.out.is_empty()
  expect Log.lines == [
    "strict-markers: can't save final.csv: access is denied, and what can't be read won't be replaced",
  ]
  expect Fs.files["final.csv"] == saved_headings.bytes
}

test "a folder or a pipe is named, without waiting for anything to be written to it" {
  run_as_written()
  put_example()
  if each(true, false) {
    io.make_folders("final.csv")
  } else {
    file_details.make_pipe("final.csv", 0x180)
  }

  expect run(without_thirds) == 1 and Stdout.out.is_empty()
  expect Log.lines.size == 1 and Log.lines[0].contains("can't save final.csv: ")
  expect Log.lines[0].ends_with("what can't be read won't be replaced")
}

test "a file that was loaded is never saved over, under any name" {
  run_as_written()
  put_example()
  input = each("scores.csv", "grades.csv", "third.csv")
  file_details.make_symlink_below(io.Folder.open_to_edit("."), "link.csv", input)
  name = each(Text(input), "./{input}", "link.csv")
  expect run(with_thirds.replace("final.csv", name)) == 1 and Stdout.out.is_empty()
  expect Log.lines
    == ["strict-markers: can't save {name}: it was loaded, and your files are never changed"]
  expect Fs.files["scores.csv"] == example.scores and Fs.files["grades.csv"] == example.grades
  expect Fs.files["third.csv"] == example.thirds
}

test "a loaded file is refused as such, even if it begins as saved grades do" {
  run_as_written()
  Fs.files["scores.csv"] = copy "{saved_headings}\n1,A,1,1,1,1,1\n1,B,2,2,2,2,2\n".bytes
  Fs.files["grades.csv"] = copy example.grades
  expect run("scores.csv --grades grades.csv --save scores.csv") == 1
  expect Log.lines
    == ["strict-markers: can't save scores.csv: it was loaded, and your files are never changed"]
}

// Saving: when it fails

test "nothing is saved without grades, or if a file is refused" {
  run_as_written()
  put_example()
  expect run(with_thirds) == 0
  before = copy Fs.files["final.csv"]

  expect run("scores.csv --third third.csv --save final.csv") == 2
  expect Log.lines.any(line => line.contains("--save needs the grades, so give --grades FILE too"))
  Fs.files["third.csv"] = copy "{example.headings}\nE999,Juha,9,9,9,9\n".bytes
  expect run(with_thirds) == 1
  expect Fs.files["final.csv"] == before
}

test "a file that can't be written is named, and the screen isn't opened" {
  run_as_written()
  put_example()
  expect run("scores.csv --grades grades.csv --save missing/final.csv") == 1
  expect Log.lines == ["strict-markers: can't save missing/final.csv: no such file or folder"]
  expect Stdout.out.is_empty() and not io.exists("missing")
}

test "a full disk leaves the file as it was last saved" {
  run_as_written()
  put_example()
  expect run(without_thirds) == 0
  before = copy Fs.files["final.csv"]
  Fs.free_bytes = 100
  expect run(with_thirds) == 1 and Stdout.out.is_empty()
  expect Log.lines.size == 1 and Log.lines[0].contains("can't save final.csv: ")
  expect Fs.files["final.csv"] == before
}

// Saving: what the markers' page then says

test "the markers' page says what was saved, and is otherwise the same at 80 by 24" {
  run_as_written()
  put_example()
  Fs.files["grades.csv"] = example.grades.replace("Grade,From\n", "")  // Headings would be quoted.
  (arguments, score, waiting) = each((with_thirds, 7, 15), (without_thirds, 77, 20))
  Fs.files["scores.csv"] = example.with_first_score(score)
  expect run(arguments.trim_suffix(" --save final.csv")) == 0 and not Fs.files.has("final.csv")
  (usual, usual_words) = (last_screen(), last_words())
  expect run(arguments) == 0
  screen = last_screen()

  // The title and the note take the first four lines.
  expect screen.lines()[4..] == usual.lines()[4..]
  expect last_words() == usual_words.replace(
    "Markers 138 essays.",
    "Markers Saved 138 essays, {waiting} of them waiting.",
  )
  expect screen.contains("Saved") and not usual.contains("Saved")
  expect screen.contains("The totals of essay E001 are far apart") == (score == 77)
}

test "the example's headings are quoted after a save, and any slip is still warned of, at 80 by 24" {
  run_as_written()
  put_example()
  score = each(7, 77)
  Fs.files["scores.csv"] = example.with_first_score(score)
  expect run(without_thirds) == 0
  screen = last_words()
  expect screen.starts_with("Markers Saved 138 essays") and screen.ends_with("q quit")
  expect screen.contains("across them. Line 1 of the grades (Grade, From) was read as headings.")
  expect screen.contains("Verdict 1 Venla") and screen.contains("2 Linnea 12")

  // The warning takes the last row's line, and the table then scrolls.
  expect screen.contains("The totals of essay E001 are far apart") == (score == 77)
  expect screen.contains("2 Stig 12") == (score == 7)
}

test "after a save, the markers' page quotes a top grade that was read as headings" {
  run_as_written()
  put_example()
  Fs.files["grades.csv"] = copy "E,\nM,39\nC,32\nB,25\nA,18\nI,0\n".bytes
  expect run(without_thirds) == 0
  expect last_words().contains("Line 1 of the grades (E) was read as headings.")
}

test "grades with their columns swapped are saved, but the markers' page then warns of them" {
  run_as_written()
  put_example()
  Fs.files["grades.csv"] = copy example.swapped_grades.bytes
  expect run("scores.csv --grades grades.csv") == 0
  expect not last_words().contains("highest") and not last_words().contains("headings")

  expect run(without_thirds) == 0 and saved_lines()[1] == "E001,30,31,,30.5,53,"
  expect last_words().contains("Saved 138 essays, 0 of them waiting.")
  expect last_words().contains("138 of 138 essays reach the highest boundary, grade 53 from 10.")
}

test "numbered grades that don't rise with their marks are saved with no warning" {
  run_as_written()
  put_example()
  Fs.files["grades.csv"] = example.grades.replace("8,39", "8,93")
  expect run(without_thirds) == 0 and Log.lines.is_empty()
  expect not last_words().contains("highest") and not last_words().contains("slip")

  lines = saved_lines()
  expect [8, 7].map(grade => lines.count(line => line.split(',').get(5) == "{grade}")) == [0, 86]
  expect count_noted("waiting") == 11 and lines.has("E005,46,45,,45.5,7,")
}
