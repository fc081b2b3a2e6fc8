import ./example
import ./samples { batch, sheet_of }
import ./sheet { Sheet }
import ./study { Study }

// Describes each essay that has been read, and gives the number that are waiting.
fn outcome(scores: Sheet, grades_file: [u8], thirds_file: [u8]) -> (List<Text>, Size) {
  scale = grades.parse(grades_file)
  dues = due.find(scores.essays, Study.new(scores, 5).standings(), scale)
  thirds = sheet.parse_thirds(thirds_file, scores)
  entries = list(scores.essays, dues, thirds, scale, MeanGap.new(scores.essays))
  lines = entries.filter_map(entry => {
    final = try entry.final
    check = if final.needs_check { " check" } else { "" }
    "{scores.essays[entry.essay].id} {entry.mark} ({entry.grade}) to {final.mark} ({final.grade}){check}"
  })

  (lines, entries.size - lines.size)
}

fn in_example(row: Str) -> List<Text> {
  outcome(sheet.parse(example.scores), example.grades, "{example.headings}\n{row}").0
}

test "a final mark is halfway to the third total, whether or not the essay was due" {
  (lines, waiting) = outcome(sheet.parse(example.scores), example.grades, example.thirds)
  expect waiting == 15
  expect lines == [
    "E001 30.500 (6) to 30.2500 (6)",
    "E003 40.500 (8) to 38.2500 (7)",
    "E015 25.500 (6) to 25.7500 (6)",
    "E109 37.500 (7) to 39.0000 (8)",
  ]
}

test "a final mark isn't rounded up to a boundary" {
  expect in_example("E109,Sanna,10,10,10,10.49") == ["E109 37.500 (7) to 38.9950 (7)"]

  scores = sheet.parse("e,m,c\nx,A,30\nx,B,29.99\ny,A,0\ny,B,-0.01")
  expect outcome(scores, "low,-5\nfail,0\npass,30", "e,m,c\nx,C,30\ny,C,0").0
    == ["x 29.995 (fail) to 29.9975 (fail)", "y -0.005 (low) to -0.0025 (low)"]
}

test "a third total that's far from the mark is to be checked, and still counts" {
  expect in_example("E018,Juha,13,13,13,14") == ["E018 39.500 (8) to 46.2500 (9)"]
  expect in_example("E018,Juha,13,13,14,14") == ["E018 39.500 (8) to 46.7500 (9) check"]
}

test "exactly five times the mean gap isn't too far, on either side" {
  (total, is_far) = each(("40", false), ("40.01", true), ("20", false), ("19.99", true))
  (lines, _) = outcome(sheet_of([batch(3, "A", 29, "B", 31)]), "pass,30", "e,m,Points\n1,C,{total}")
  expect lines[0].ends_with("check") == is_far
}
