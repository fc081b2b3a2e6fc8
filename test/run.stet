// Types into the built program, PROGRAM, on a terminal of its own, and checks what it draws.
// The file is far larger than a school's, with 100,000 essays and 200 markers.
import exec
import io
import net
import tasks
import extra/tui

// Plays the program's output on `screen`, which is a terminal emulator, until that shows `text`.
fn wait_for(terminal: net.Conn, edit screen: tui.Pane, text: Str) {
  while not screen.frame(0).text().contains(text) {
    output = tasks.limit_waits(60s, () => terminal.next()) catch _ { none }
    _ = screen.push(output else panic("it didn't show {text}, but {screen.frame(0).text()}"))
  }
}

// T0 and T1 take a point off each criterion, T2 and T3 add one, and the others are fair.
fn large_sheet() -> Text {
  var text = "essay,marker,Content,Structure,Language,Style\n"
  for essay in 0..100_000 {
    first = essay % 200
    second = (first + 1 + essay / 200 % 5) % 200
    for marker in [first, second] {
      lean = if marker < 2 { -1 } else if marker < 4 { 1 } else { 0 }
      points = 5 + essay % 7 + lean
      text.add("E{essay},T{marker},{points},{points},{points},{points}\n")
    }
  }

  text
}

// Every essay but the first has been read again, by someone from outside.
fn third_readings() -> Text {
  var text = "essay,marker,Content,Structure,Language,Style\n"
  for essay in 1..100_000 { text.add("E{essay},Rehtori,7,7,7,7.5\n") }
  text
}

fn check_saved(text: Str) {
  lines = text.lines()
  if lines.size != 1 + 100_000 { panic("{lines.size} lines were saved") }
  for (at, expected) in [
    (1, "E0,16,16,,16,none,"),
    (2, "E1,20,28,28.5,26.25,none,check"),
    (100_000, "E99999,36,36,28.5,32.25,pass,check"),
  ] {
    if lines[at] != expected { panic("it saved {lines[at]}, and not {expected}") }
  }
}

fn main() {
  program = Env.get("PROGRAM") else panic("PROGRAM isn't set")
  options = exec.Start {
    input: :terminal,
    output: :terminal,
    rows: 24,
    columns: 80,
    input_permit: exec.any_input(),
  }

  io.save("scores.csv", large_sheet())
  io.save("grades.csv", "pass,30\n")
  io.save("third.csv", third_readings())
  io.save("final.csv", "Essay,First,Second,Third,Final,Grade,Note\nfrom an earlier run\n")
  :started(child) = exec.start(
    "env {exec.any_argument(program)} scores.csv --grades grades.csv --third third.csv --save final.csv",
    options,
  ) else panic("it didn't start")
  terminal = Exec.stream(child, :input) else panic("it has no terminal")
  var screen = tui.Pane.new(80, 24, 0)
  wait_for(terminal, edit screen, "-4.00 is T0's lean")
  wait_for(terminal, edit screen, "Saved 100,000 essays, 0 of them waiting")
  check_saved(io.read_text("final.csv"))
  wait_for(terminal, edit screen, "essay E1 are far apart: 20 (line 4) and 28 (line 5)")
  for (key, expected) in [
    ("\r", "Structure"),
    ("\r", "T0 and T1 share 100 essays"),
    ("\r", "widest gap first"),
    ("\r", "essay E0 got 16 from T0 (line 2) and 16 from T1 (line 3)"),
    ("b", "both strict"),
    ("t", "0 waiting, 99999 read"),
    ("\x1b[F\r", "Rehtori gave it 28.5 (line 100000 of"),
  ] {
    terminal.add(key.bytes)
    wait_for(terminal, edit screen, expected)
  }

  terminal.add("q".bytes)

  // Read to the end, since it can't end while the terminal's buffer is full.
  while tasks.limit_waits(60s, () => terminal.next()) is not none {}
  if not exec.wait_for_end(child) is :exited(0) { panic("it didn't end cleanly") }
}
