import ./samples { Batch, batch, one_strict, sheet_of, two_of_each }
import ./sheet { Sheet }
import ./study { Study }

const example_scores: [u8] = embed "../examples/scores.csv"
const example_grades: [u8] = embed "../examples/grades.csv"
const pass_at_30 = "fail,0\npass,30"

fn listed(scores: Sheet, grades_file: [u8] = pass_at_30) -> Text {
  found = find(scores.essays, Study.new(scores, 5).standings(), grades.parse(grades_file))
  var names = List<Text>()
  for at, each in found {
    if each is not none { names.push(scores.essays[at].id) }
  }

  names.join(", ")
}

test "the example has 18 essays that are due" {
  expect listed(sheet.parse(example_scores), example_grades)
    == "E003, E015, E018, E020, E022, E025, E034, E048, E050, E058, E062, E067, E078, E109, E110, "
      + "E113, E114, E121"
}

test "two like readers make an essay due, and two opposite ones don't" {
  expect listed(sheet_of(two_of_each())) == "2, 4, 6, 8, 10, 51, 53, 55, 57, 59"
}

test "one reader who leans is enough, if the other is unclear" {
  scores = sheet_of(one_strict())
  expect listed(scores) == "2, 4, 6, 8, 10, 12, 14, 16, 18, 20"

  standings = Study.new(scores, 5).standings()
  expect standings.map(each => each.finding.verdict)
    == [Verdict.strict, :unclear] + List.filled(5, Verdict.too_few)
  expect borderline.find(scores.essays, standings, grades.parse(pass_at_30), 1).is_empty()
}

test "an essay isn't due if its other reader has no verdict" {
  scores = sheet_of(two_of_each() + [batch(1, "A", 29, "New", 30)])
  estimate = borderline.estimate_of(scores.essays[70], Study.new(scores, 5).standings())
  expect estimate >= 30 and not listed(scores).contains("71")
}
