import ./borderline
import ./example
import ./samples {
  Batch, School, Spacing, batch, load, one_strict, pass_at_30, sheet_of, two_of_each,
}
import ./sheet { Sheet }
import ./study { Study }

fn listed(scores: Sheet, grades_file: [u8] = pass_at_30) -> Text {
  found = find(scores.essays, Study.new(scores, 5).standings(), grades.parse(grades_file))
  var names = List<Text>()
  for at, each in found {
    due = each else continue
    reader = if due.reader is some(marker) { scores.markers[marker] } else { "nobody" }
    names.push("{scores.essays[at].id} {reader}")
  }

  names.join(", ")
}

test "the example's 18 due essays are shared among its unclear markers" {
  expect listed(sheet.parse(example.scores), example.grades)
    == "E003 Eero, E015 Sanna, E018 Juha, E020 Eero, E022 Tuomas, E025 Sanna, E034 Juha, "
      + "E048 Tuomas, E050 Eero, E058 Sanna, E062 Juha, E067 Eero, E078 Tuomas, E109 Sanna, "
      + "E110 Juha, E113 Tuomas, E114 Eero, E121 Sanna"
}

test "with nobody unclear in the group, essays go to markers with the opposite verdict" {
  expect listed(sheet_of(two_of_each())) == "2 C, 4 D, 6 C, 8 D, 10 C, 51 A, 53 B, 55 A, 57 B, 59 A"
}

test "one reader who leans is enough, and nobody with too few essays is proposed" {
  scores = sheet_of(one_strict())
  expect listed(scores) == List.filled_by(10, at => "{2 + 2 * at} nobody").join(", ")

  standings = Study.new(scores, 5).standings()
  expect standings.map(each => each.finding.verdict)
    == [Verdict.strict, :unclear] + List.filled(5, Verdict.too_few)
  expect borderline.find(scores.essays, standings, grades.parse(pass_at_30), 1).is_empty()
}

test "an essay isn't due if its other reader has no verdict" {
  scores = sheet_of(two_of_each() + [batch(1, "A", 29, "New", 30)])
  estimate = marks.estimate_of(scores.essays[70], Study.new(scores, 5).standings())
  expect estimate >= 30 and not listed(scores).contains("71")
}

test "essays and tied markers are taken in the order of their first rows" {
  // The second readings come last and backward, and no name is in alphabetical order.
  original = sheet_of(two_of_each())
  var firsts = "e,m,c\n", seconds = ""
  for at, essay in original.essays {
    [first, second] = [essay.first, essay.second].map(reading => {
      "{100 - at},M{9 - reading.marker},{reading.original(:total)}\n"
    }) else panic("there are two readings")

    firsts.add(first)
    seconds = second + seconds
  }

  expect listed(sheet.parse(firsts + seconds))
    == "99 M7, 97 M6, 95 M7, 93 M6, 91 M7, 50 M9, 48 M8, 46 M9, 44 M8, 42 M9"
}

// Follows the rules one essay at a time, by names and lists.
fn listed_slowly(scores: Sheet, scale: Scale) -> Text {
  standings = Study.new(scores, 5).standings()
  var lines = List<Text>(), proposed = List<Marker>()
  for essay in scores.essays {
    readers = [essay.first, essay.second].map(reading => standings[reading.marker])
    labels = readers.map(each => Text(each.finding.verdict.name)).sorted().join(" ")
    opposite = match labels {
      "strict strict" | "strict unclear" => Verdict.generous
      "generous generous" | "generous unclear" => Verdict.strict
      else => continue
    }

    mark = (essay.first.points(:total) + essay.second.points(:total)).units * 5
    estimate = mark - readers.sum(each => each.estimate().lean).units * 5
    if scale.grade(Mark.units(mark)) == scale.grade(Mark.units(estimate)) { continue }

    others = standings.filter(each => each.group == readers[0].group and not readers.has(each))
    var candidates = others.filter(each => each.finding.verdict is :unclear)
    if candidates.is_empty() {
      candidates = others.filter(each => each.finding.verdict == opposite)
    }

    candidates.sort_by(each => each.estimate().lean.abs())
    candidates.sort_by(each => proposed.count(marker => marker == each.marker))
    if candidates.first() is some(chosen) {
      proposed.push(chosen.marker)
      lines.push("{essay.id} {scores.markers[chosen.marker]}")
    } else {
      lines.push("{essay.id} nobody")
    }
  }

  lines.join(", ")
}

test "the due essays and their readers are those of a slow model" (
  school: School,
  spacing: Spacing,
) {
  scores = load(school.with_verdicts().papers()) else return
  grades_file = samples.grades_every(2 + spacing)
  expect listed(scores, grades_file) == listed_slowly(scores, grades.parse(grades_file))
}
