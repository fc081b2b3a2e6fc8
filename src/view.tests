// A Session runs the view with no terminal.
import ./example
import ./samples { app_of, batch, erratic_link, one_strict, pass_at_30, sheet_of }
import ./sheet

const down = "\x1b[B"

fn example_app(grades_file: [u8]? = example.grades, thirds_file: [u8]? = none) -> App {
  app_of(sheet.parse(example.scores), grades_file, thirds_file)
}

fn with_thirds(file: [u8] = example.thirds) -> App { example_app(thirds_file: file) }

fn render(edit session: ui.Session, edit app: App) -> tui.Frame {
  session.render((edit provider) => with ui.View = edit provider { show(edit app) })
}

// Returns the screen after these keys, with one space between its words.
fn screen_after(keys: Str, take app: App = example_app(), rows: Size = 24) -> Text {
  var session = ui.Session.new((80, rows))
  session.send_keys(keys, uses_alt: false)
  render(edit session, edit app).text().words().list().join(" ")
}

// The markers, and the pages below them

test "markers are listed by group, with their own averages beside the estimates" {
  screen = screen_after("")
  expect screen.contains("1 Aino 35 32.29 35.71 +0.56 -3.40 ±0.57 strict")
  expect screen.contains("1 Eero 34 28.00 27.94 -7.12 -0.01 ±0.74 weaker work")
  expect screen.contains("generous 2 Linnea") and screen.contains("No chain connects the 2 groups")
  expect screen.contains("No verdict: it takes 5 shared essays, and they have 3.")
}

test "each of the example's markers has their lean and their verdict" {
  (name, lean, verdict) = each(
    ("Venla", "-3.66", "too few"),
    ("Aino", "-3.40", "strict"),
    ("Kaisa", "-2.19", "strict"),
    ("Sanna", "-0.05", "unclear"),
    ("Eero", "-0.01", "weaker work"),
    ("Juha", "+0.34", "weaker work"),
    ("Tuomas", "+0.53", "stronger work"),
    ("Päivi", "+2.92", "generous"),
    ("Mikko", "+3.40", "generous"),
    ("Linnea", "-2.12", "strict"),
    ("Stig", "+2.12", "generous"),
  )
  var app = example_app(), session = ui.Session.new((80, 24))
  screen = render(edit session, edit app).text()
  row = screen.lines().first_where(line => line.contains(name)) else panic("{name} has no row")
  expect row.contains(" {lean} ±") and row.trim().ends_with(verdict)
}

test "an erratic colleague who links two teams gets nobody a verdict, and holds up no essay" {
  app = app_of(sheet_of(erratic_link()), example.grades)
  findings = app.study.standings().map(each => (each.estimate().lean, each.finding.verdict))
  expect app.study.sheet.markers == ["A", "B", "C", "D", "Z"]
  expect findings == [(-2, :unclear), (-2, :unclear), (2, :unclear), (2, :unclear), (0, :unclear)]
  expect screen_after("b", app).starts_with("Borderline essays 0 essays drew")
  expect screen_after("t", app).starts_with("Third readings Essays: 0 waiting")
}

test "Enter opens a marker's criteria" {
  screen = screen_after(down + each("\r", "\x1b[C"))
  expect screen.starts_with("Markers › Aino") and screen.contains("Total 35 32.29 35.71")
  expect screen.contains("Language 35")
}

test "a criterion leads to the colleagues, each with the count of shared essays" {
  screen = screen_after(down + "\r" + down.repeat(3) + "\r")
  expect screen.starts_with("Markers › Aino › Language")
  expect screen.contains("Kaisa 12 7.92 10.17 -1.85 ±0.49 stricter")
  expect screen.contains("Sanna 0 (6.60) (8.90) -2.22 ±0.55 too few")
  expect screen.contains("Stig 0 no chain")
}

test "a colleague leads to the pairs of scores, and a pair to the whole essay" {
  to_pairs = down + "\r" + down.repeat(3) + "\r\r"
  pairs = screen_after(to_pairs)
  expect pairs.contains("share 12 essays. Aino's estimated lean is -1.85 ±0.49 (stricter).")
  expect pairs.contains("Gap E089 Aino 6 Kaisa 10 -4")

  essay = screen_after(to_pairs + "\r")
  expect essay.starts_with("Markers › Aino › Language › Kaisa › E089")
  expect essay.contains("Language 6 10 -2.09 strict -0.23 unclear")
  expect screen_after(to_pairs + "\r\r") == essay
}

test "a colleague who shares no essay leads to the scores along the chain" {
  screen = screen_after(down + "\r" + down.repeat(3) + "\r" + down.repeat(4) + "\r")
  expect screen.contains("It has 2 links, and the thinnest has 6 essays.")
  expect screen.contains("E007 Aino 3 Eero 5 -2") and screen.contains("E042 Eero 6 Sanna 8 -2")
}

test "a colleague whom no chain reaches leads nowhere" {
  to_last = "\r\r" + down.repeat(9)
  expect screen_after(to_last).contains("so they aren't compared")
  expect screen_after(to_last + "\r") == screen_after(to_last)
}

test "scores are shown as they were written" {
  scores = sheet.parse("essay;marker;Ideas\nx;A;04,50\nx;B;7\n")
  to_pairs = "\r" + down + "\r\r"
  expect screen_after(to_pairs, app_of(scores)).contains("x A 04,50 B 7 -2.5")
  expect screen_after(to_pairs + "\r", app_of(scores)).contains("Ideas 04,50 7 -1.25")
}

// The borderline list

test "the borderline list shows the original totals beside the estimate" {
  screen = screen_after("b", rows: 25)  // This is tall enough to need no scrollbar.
  expect screen.contains("13 essays drew") and screen.contains("1 more near one can't be judged")
  expect screen.contains("E018 40 39 39.5 8 39 both generous 36.34 → 7")
  expect screen.contains("E066 32 32 32 7 32 both strict 34.79 E005")
  expect screen.contains("Mikko gave 40 (lean +3.40, 28 shared essays)")
  expect screen_after("b\r").contains("Total 40 39 +3.40 generous +2.92 generous")
}

test "the borderline list is shown when no grade would change" {
  app = example_app("pass,18\n")
  expect screen_after("b", app).contains("E061 17 18 17.5 none 18 both generous 14.34")
}

test "+ and - change what's near, which stops at zero" {
  expect screen_after("b++").contains("within 2 of")
  expect screen_after("b----").starts_with("Borderline essays 8 essays drew")
}

test "a wider borderline list starts at its first row again, and stays wider" {
  keys = "b" + down + down + "+"
  screen = screen_after(keys)
  expect screen.starts_with("Borderline essays 15 essays drew")
  expect screen.contains("within 1.5 of") and screen.contains("2 more near one can't be judged")
  expect screen.contains("Estimate E018") and screen.contains("the grade of E018 would be 7.")
  expect screen_after(keys + "mb") == screen
}

test "an empty borderline list has nothing to open" {
  app = app_of(sheet.parse(example.scores), example.grades, minimum: 500)
  expect screen_after("b\r", app).starts_with("Borderline essays 0 essays drew")
}

test "without grades, the borderline list says how to give them" {
  app = example_app(grades_file: none)
  expect screen_after("b\r+", app).contains("--grades FILE")
}

// Third readings

// Returns each waiting essay with its proposed reader, from a window that has room for them all.
fn waiting_after(keys: Str, take app: App) -> List<Text> {
  words = screen_after(keys, app, rows: 40).words().map(word => Text(word))
  var found = List<Text>()
  for at, word in words {
    if word == "waiting" { found.push("{words[at - 6]} {words[at - 1]}") }
  }

  found
}

const example_proposals: List<Text> = [
  "E003 Eero", "E015 Sanna", "E018 Juha", "E020 Eero", "E022 Tuomas", "E025 Sanna", "E034 Juha",
  "E048 Tuomas", "E050 Eero", "E058 Sanna", "E062 Juha", "E067 Eero", "E078 Tuomas", "E109 Sanna",
  "E110 Juha", "E113 Tuomas", "E114 Eero", "E121 Sanna",
]

test "t shows the due essays with their proposed readers, whatever counts as near" {
  not_near = app_of(sheet.parse(example.scores), example.grades, nearness: 0)
  (keys, app) = (each("t", "b+t"), each(example_app(), with_thirds(example.headings), not_near))
  expect waiting_after(keys, app) == example_proposals
  expect screen_after(keys, app).starts_with(
    "Third readings Essays: 18 waiting, 0 read, 0 changed grade, 0 to check. Line 1 of the grades"
  )
}

test "an essay with no candidate waits for nobody" {
  app = app_of(sheet_of(one_strict()), pass_at_30)
  expect waiting_after("t", app) == List.filled_by(10, at => "{2 + 2 * at} nobody")
}

test "an essay that has been read shows its reader and final mark, and the others keep theirs" {
  screen = screen_after("t", with_thirds(), rows: 40)
  expect screen.contains("15 waiting, 4 read, 2 changed grade, 0 to check.")
  expect screen.contains(
    "Grade E001 30 31 30.5 6 Rehtori 30 30.25 6 E003 42 39 40.5 8 Juha 36 38.25 7 E015"
  )
  expect screen.contains("25.5 6 Sanna 26 25.75 6 E018 40 39 39.5 8 Juha waiting E020")
  expect screen.contains("E109 38 37 37.5 7 Sanna 40.5 39 8 E110")
  expect waiting_after("t", with_thirds())
    == example_proposals.filter(each => each[..4] is not "E003" | "E015" | "E109")
}

test "a final mark is shown exactly" {
  file = "{example.headings.upper_ascii().replace(",", ";")}\nE109;Sanna;10;10;10;10,49"
  expect screen_after("t", with_thirds(file), rows: 40).contains("7 Sanna 40.49 38.995 7 E110")
}

test "a third total that's far off says check, and isn't taken for a slip" {
  (near, far) = (
    with_thirds("{example.headings}\nE018,Juha,13,13,13,14"),
    with_thirds("{example.headings}\nE018,Juha,13,13,14,14"),
  )
  expect screen_after("t", near).contains("1 read, 1 changed grade, 0 to check.")
  expect screen_after("t", near, rows: 40).contains("39.5 8 Juha 53 46.25 9 E020")
  expect screen_after("t", far).contains("1 read, 1 changed grade, 1 to check.")
  expect screen_after("t", far, rows: 40).contains("39.5 8 Juha 54 46.75 9 check E020")
  for keys in ["", "b", "t"] {
    expect not screen_after(keys, each(near, far)).contains("slip")
  }
}

test "a due essay's sentence has its readers' leans and counts, and its estimate" {
  expect screen_after("t" + down, with_thirds()).contains(
    "Mikko gave 42 (lean +3.40, 28 shared essays) and Päivi gave 39 (lean +2.92, 26 shared essays). "
      + "With average readers, E003 would get an estimated 37.34, which is grade 7."
  )
  expect screen_after("t", with_thirds()).contains("(line 3). It wasn't due a third reading.")
}

test "an essay's page has its third reading, however it's reached" {
  from_pairs = down.repeat(8) + "\r\r\r" + down + "\r"
  screen =
    screen_after(each("b" + down.repeat(3) + "\r", "t" + down + "\r", from_pairs), with_thirds())
  expect screen.contains("› E003") and screen.contains("Criterion Mikko Päivi Juha Lean of Mikko")
  for row in [
    "Total 42 39 36", "Content 12 10 9", "Structure 9 9 9", "Language 10 10 9", "Style 11 10 9",
  ] {
    expect screen.contains("{row} +")
  }

  expect screen.contains("from Päivi (line 7). Juha gave it 36 (line 3 of the third readings).")
}

test "a third reading is shown as it was written, even without grades" {
  scores = sheet.parse("essay;marker;Ideas\nx;A;4\nx;B;7\n")
  app = app_of(scores, thirds_file: "e;m;ideas\nx;C;05,50")
  expect screen_after("\r\r\r\r", app).contains("Ideas 4 7 05,50 -1.50")
}

test "third readings change neither of the other lists" {
  keys = each("", "b")
  expect screen_after(keys, with_thirds(), rows: 40) == screen_after(keys, rows: 40)
}

test "without grades, the third readings ask for them" {
  screen = screen_after("t\r", example_app(grades_file: none))
  expect screen.starts_with(
    "Third readings To see this list, start the program with --grades FILE."
  )
}

// Moving between pages

test "going back returns to the row that was opened" {
  expect screen_after(down + "\r" + down + each("\x1b", "\x1b[D", "\x7f")) == screen_after(down)
}

test "each list keeps its place while the other is shown" {
  expect screen_after(down + "\rb\rm") == screen_after(down + "\r")
  expect screen_after("b" + down + "mb") == screen_after("b" + down)
}

test "t opens the table from any page, and b and m lead back" {
  keys = each("", "\r", "\r\r", "\r\r\r", "\r\r\r\r", "b", "b\r")
  expect screen_after(keys + "t") == screen_after("t")
  expect screen_after(keys + "t" + if keys.starts_with("b") { "b" } else { "m" })
    == screen_after(keys)
  expect screen_after("t" + down + "\r").starts_with("Third readings › E015")
  expect screen_after("t" + down + each("\rt", "\rmt", "bt", "t")) == screen_after("t" + down)
}

test "no keys or window size cause a panic" (choices: List<u8>, columns: u8, rows: u8) {
  set_time_limit(120s)
  var app = with_thirds(), session = ui.Session.new((Int(columns), Int(rows) / 4))
  _ = render(edit session, edit app)
  for choice in choices {
    events = session.active_events()
    session.send_event(events[choice % events.size])
    _ = render(edit session, edit app)
  }
}

// Quoted headings and warnings

test "a first grade with no mark isn't passed over without a word" {
  row = each("L,", "L,-", "L,viisi")
  app = example_app("{row}\nE,39\nM,32\n")
  expect screen_after("b", app).contains("Line 1 of the grades (L")
}

test "the grades' headings are named, if there are any" {
  expect screen_after("b").contains("Line 1 of the grades (Grade, From) was read as headings.")
  app = example_app("E,39\nM,32\n")
  expect not screen_after("b", app).contains("headings")
}

// In the example, Sanna's first score is typed as 77.
fn example_with_slip(grades_file: [u8] = example.grades) -> App {
  app_of(sheet.parse(example.with_first_score(77)), grades_file)
}

const slip_warning = "The totals of essay E001 are far apart: 100 (line 2) and 31 (line 3). It may be a slip, which can hide verdicts. No other essay stands out."

const swap_warning = "138 of 138 essays reach the highest boundary, grade 53 from 10. Check that the grade comes first in the file, and then its lowest mark."

test "the example as it comes has no warning" {
  expect not screen_after(each("", "b")).contains("slip")
}

test "a mistyped score is named on the markers' page, which keeps its note and all its rows" {
  screen = screen_after("", example_with_slip())
  expect screen.contains("so don't compare across them. {slip_warning}")
  expect screen.contains("Verdict 1 Venla") and screen.contains("2 Stig 12")
  expect screen.contains("and they have 3. enter open")
}

test "a mistyped score is named in the borderline list, which keeps its note and its essays" {
  screen = screen_after("b", example_with_slip())
  expect screen.contains("was read as headings. {slip_warning}")
  expect screen.starts_with("Borderline essays 9 essays drew") and screen.count(" both ") == 9
  expect screen.contains("With average readers, the grade of")
}

test "an essay stands out only if its gap is more than five times the mean" {
  (keys, gap) = (each("", "b"), each(9, 10))
  scores = sheet_of([batch(9, "A", 30, "B", 31), batch(1, "A", 30, "B", 30 - gap)])
  screen = screen_after(keys, app_of(scores, pass_at_30))
  expect screen.contains("slip") == (gap == 10)
  expect screen.contains("essay 10 are far apart: 30 (line 20) and 20 (line 21).") == (gap == 10)
}

test "of the widest gaps the first in the file is named, and the others are counted" {
  var text = "essay,marker,Points\nnarrower,A,0\nnarrower,B,8\nZ,A,9\nY,A,0\nY,B,9\nZ,B,0\n"
  for id in 0..20 { text.add("{id},A,5\n{id},B,5\n") }
  expect screen_after("", app_of(sheet.parse(text))).contains(
    "essay Z are far apart: 9 (line 4) and 0 (line 7). It may be a slip, which can hide verdicts. "
      + "2 other essays stand out."
  )
}

test "grades with their columns swapped don't pass for an empty list" {
  app = example_app(example.swapped_grades)
  screen = screen_after(each("b", "b+"), app)
  expect screen.starts_with("Borderline essays 0 essays drew")
  expect screen.contains("(From, Grade) was read as headings. {swap_warning}")
}

test "a single boundary that everyone reaches gets no warning, and nor do the example's grades" {
  app = example_app("fail,0\npass,10\n")
  expect not screen_after("b", each(app, example_app())).contains("highest")
}

test "it takes nine essays in ten at the highest boundary" {
  below = each(10, 11)
  scores = sheet_of([batch(100 - below, "A", 29, "B", 31), batch(below, "A", 29, "B", 30)])
  screen = screen_after("b", app_of(scores, "good,30\npass,20"))
  expect screen.contains("highest") == (below == 10)
  expect screen.contains("90 of 100 essays reach the highest boundary, grade good from 30.")
    == (below == 10)
}

test "both warnings are shown in full together, with the note and the table" {
  screen = screen_after("b", example_with_slip(example.swapped_grades))
  expect screen.starts_with("Borderline essays 0 essays drew")
  expect screen.contains("was read as headings. {swap_warning} {slip_warning}")
  expect screen.contains("Essay First Second Mark") and screen.ends_with("q quit")
}

test "both warnings are on the page of third readings too" {
  expect screen_after("t", example_with_slip()).contains("was read as headings. {slip_warning}")
  screen = screen_after("t\r", example_with_slip(example.swapped_grades))
  expect screen.starts_with("Third readings Essays: 0 waiting")
  expect screen.contains("was read as headings. {swap_warning} {slip_warning}")
}

// Fitting the window

test "every page lists all of its keys at 80 columns" {
  keys = each("", "b", "t") + each("", "\r", "\r\r", "\r\r\r\r")
  expect screen_after(keys).ends_with("? help q quit")
}

test "long names are shortened in the middle, and numbers never are" {
  text = "essay,marker,Ideas\n1,Aino-Maija Hämäläinen-Virtanen,123456\n1,B,7\n"
  screen = screen_after("", app_of(sheet.parse(text)))
  expect screen.contains("anen 1 123456.00 7.00 0.00 +61724.50 too few")
    and screen.contains("1 Aino")
}

test "a name of wide letters keeps its end" {
  text = "essay,marker,Ideas\n1,{"田中".repeat(12)}X,4\n1,B,7\n"
  expect screen_after("", app_of(sheet.parse(text))).contains("田中X 1 4.00")
}

test "the borderline list fits 80 columns with grades that are words" {
  screen = screen_after("b", example_app("hylätty;0\nhyväksytty;39\n"))
  expect screen.contains("E018 40 39 39.5 hyvä") and screen.contains("36.34 → hylätty")
}

data Padding { style: u8, copies: Copies }
type Copies = Int where 0 <= it <= 6

fn Padding.text(self) -> Text {
  ["Virta", "田中", "Ma\u{308}ki "][@style % 3].repeat(@copies)
}

test "every page has its table at 80 columns, however long the file's names are" (
  essay: Padding,
  marker: Padding,
  criterion: Padding,
  grade: Padding,
) {
  set_time_limit(120s)
  var scores = "e,m,{criterion.text()}C\n"
  for at, (a, b) in [(0, 1), (1, 2), (2, 3), (3, 0)] {
    for copy_number in 0..6 {
      for reader in [a, b] {
        gave = if reader < 2 { 18 } else { 24 }
        scores.add("{essay.text()}E{at}-{copy_number},{marker.text()}M{reader},{gave}\n")
      }
    }
  }

  grades_file = "{grade.text()}F,0\n{grade.text()}P,20\n"
  third_file = "e,m,{criterion.text()}C\n{essay.text()}E0-0,{marker.text()}R,20.01"
  var app = app_of(sheet.parse(scores), grades_file, third_file), session = ui.Session.new((80, 30))
  for (keys, column) in [
    ("", "Verdict"),
    ("\r", "Verdict"),
    (down + "\r", "Verdict"),
    ("\r", "Gap"),
    ("\r", "Lean of"),
    ("b", "both strict"),
    ("t", "19.005"),
    ("\r", "Lean of"),
  ] {
    session.send_keys(keys, uses_alt: false)
    expect render(edit session, edit app).text().contains(column)
  }
}

test "a window that's too narrow for the numbers shows none of them" {
  var app = example_app(), session = ui.Session.new((50, 24))
  screen = render(edit session, edit app).text()
  expect screen.contains("Widen the window") and not screen.contains("Shared")
}

// The help

test "? explains the words, with the minimum that's in use" {
  expect screen_after("?").contains("too few No verdict, as there are fewer than 5 shared essays.")
  expect screen_after(down + "?" + each("?", "\x1b", "\r")) == screen_after(down)
}

test "the help gives each reason for a thin chain, and fits the screen" {
  screen = screen_after("?").replace(" │ │", "")
  expect screen.contains(
    "one essay would have over 1/5 of the say, or there's nothing to check the essays against. Or "
      + "the lean isn't clear within their circle, so it would hang on fewer than 5 essays. Circle "
      + "Markers whom it would take 5 essays or more to disconnect."
  )
  expect screen.contains("How to read this") and screen.contains("Esc goes back.")
}

test "the help explains third readings, and is whole at 80 by 24" {
  screen = screen_after("t?", with_thirds()).replace(" │ │", "")
  expect screen.contains(
    "due One reader leans, or both alike, enough to change the grade. Final Halfway between the "
      + "mark and the third reader's total. check That total is over five times the mean gap from "
      + "the mark."
  )
  expect screen.contains("│ Shared The exact")
    and screen.contains("goes back. escape close q quit │")
}
