import ./samples { Batch, Given, School, batch, load, marker, sheet_of }

fn standing_of(name: Str, batches: [Batch]) -> Standing {
  study = Study.new(sheet_of(batches), 5)
  study.standing(marker(study.sheet, name), :total)
}

fn verdict_on(name: Str, batches: [Batch]) -> verdict.Verdict {
  standing_of(name, batches).finding.verdict
}

test "a strict marker with strong essays is told from a fair one with weak essays" {
  batches = [
    batch(10, "Unlucky", 10, "Fair", 10),
    batch(10, "Strict", 27, "Fair", 30),
    batch(10, "Kind", 23, "Fair", 20),
  ]

  unlucky = standing_of("Unlucky", batches)
  expect (unlucky.gave, unlucky.others_gave, unlucky.group_gave) == (10, 10, 20)
  expect unlucky.estimate().lean == 0 and unlucky.work == -10
  expect unlucky.finding.verdict is :unclear and unlucky.pile() == :weaker

  strict = standing_of("Strict", batches)
  expect strict.gave == 27 and strict.estimate().lean == -3 and strict.work == 10
  expect strict.finding.verdict is :strict and strict.pile() == :stronger
  expect verdict_on("Kind", batches) is :generous
}

test "four essays give no verdict, however wide the gap, and five do" {
  few = standing_of("A", [batch(4, "A", 0, "B", 20), batch(9, "B", 50, "C", 50)])
  expect few.finding.verdict is :too_few and few.finding.shared == 4 and few.pile() is none
  expect verdict_on("A", [batch(5, "A", 0, "B", 20)]) is :strict
}

test "one essay between two teams doesn't brand either team" {
  batches = [batch(30, "A", 9, "B", 9), batch(1, "B", 0, "C", 20), batch(30, "C", 9, "D", 9)]
  expect verdict_on(each("A", "B", "C", "D"), batches) is :thin_chain
}

test "one mistyped score doesn't brand its marker" {
  batches = [batch(200, "B", 9, "C", 9), batch(5, "A", 9, "B", 9), batch(1, "A", 99, "B", 9)]
  expect verdict_on("A", batches) is :unclear
}

test "each criterion is estimated by itself" {
  var text = "essay,marker,Ideas,Style\n"
  for id in 0..5 { text.add("{id},A,{id},4\n{id},B,{id + 2},3\n") }
  study = Study.new(sheet.parse(text), 5)
  leans = study.sheet.measures().map(measure => study.standing(0, measure).estimate().lean)
  expect leans == [-0.5, -1, 0.5]
}

// What's found about one marker on each measure: against their group, and against each colleague.
fn findings_on(study: Study, marker: Marker) -> List<Finding> {
  study.sheet.measures().flat_map(measure => {
    [study.standing(marker, measure).finding]
      + study.comparisons(marker, measure).map(each => each.finding)
  })
}

test "making any essays weaker, on any criteria, changes no estimate or verdict" (
  school: School,
  drops: [[Given; 4]; 7],
) {
  var papers = school.papers()
  before = Study.new(load(papers) else return, 5)
  for at, edit paper in papers {
    for criterion in 0..school.width {
      paper.first.scores[criterion] -= Points(drops[at % 7][criterion])
      paper.second.scores[criterion] -= Points(drops[at % 7][criterion])
    }
  }

  after = Study.new(load(papers) else return, 5)
  for marker in 0..before.sheet.markers.size {
    expect findings_on(after, marker) == findings_on(before, marker)
  }
}

test "markers that no chain reaches have no effect on a standing" (gave: Given) {
  batches: List<Batch> = [batch(4, "A", 3, "B", 5), batch(4, "A", 4, "B", 5)]
  expect standing_of("A", batches + [batch(9, "C", gave, "D", 20)]) == standing_of("A", batches)
}

test "two markers who read the same essays received the same work" (scores: [(Given, Given); 7]) {
  standing = standing_of("A", scores.map(((a, b)) => batch(1, "A", a, "B", b)))
  expect standing.work == 0 and standing.pile() is none
}

test "colleagues are compared directly, through a chain, or not at all" {
  scores =
    sheet_of([batch(6, "A", 3, "B", 5), batch(7, "C", 11, "B", 10), batch(8, "D", 1, "E", 9)])
  [direct, chained, apart, _] =
    Study.new(scores, 5).comparisons(0, :total) else panic("there are four")
  expect (direct.finding.shared, direct.gave, direct.colleague_gave) == (6, 3, 5)
  expect direct.finding.estimate?.lean == -2 and direct.finding.verdict is :strict
  expect (chained.finding.shared, chained.gave, chained.colleague_gave) == (0, 3, 11)
  expect chained.finding.estimate?.lean == -3 and chained.finding.verdict is :too_few
  expect apart.finding.estimate is none and apart.finding.verdict is :no_chain
}

test "other chains don't overrule what two markers did on the same essays" {
  scores =
    sheet_of([batch(5, "A", 6, "B", 5), batch(90, "A", 1, "C", 4), batch(90, "C", 4, "B", 7)])
  finding = Study.new(scores, 5).comparisons(0, :total)[0].finding
  expect finding.estimate is some(estimate) and estimate.lean < -5 and finding.verdict is :unclear
}

test "a comparison is the mirror of the colleague's" (school: School, choice: u8) {
  study = Study.new(load(school.papers()) else return, 3)
  measure = study.sheet.measures()[choice % (school.width + 1)]
  for marker in 0..study.sheet.markers.size {
    for ours in study.comparisons(marker, measure) {
      theirs = study.comparisons(ours.colleague, measure)
          .first_where(each => each.colleague == marker)
        else panic("everyone is listed")
      expect (ours.gave, ours.finding.shared) == (theirs.colleague_gave, theirs.finding.shared)
      expect ours.finding.estimate?.lean == theirs.finding.estimate.map(each => -each.lean)
      expect (ours.finding.verdict is :strict) == (theirs.finding.verdict is :generous)
    }
  }
}
