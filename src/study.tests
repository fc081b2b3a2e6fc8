import math
import random
import ./samples {
  Batch, Drawn, Given, MarkerOfSix, Paper, School, agreeing, batch, load, marker, markings_by,
  sheet_of, two_teams,
}

fn standing_of(name: Str, batches: [Batch]) -> Standing {
  study = Study.new(sheet_of(batches), 5)
  study.standing(marker(study.sheet, name), :total)
}

fn verdict_on(name: Str, batches: [Batch]) -> verdict.Verdict {
  standing_of(name, batches).finding.verdict
}

test "a strict marker with strong essays is told from a fair one with weak essays" {
  batches = [
    batch(10, "Unlucky", 10, "Fair", 10),
    batch(10, "Strict", 27, "Fair", 30),
    batch(10, "Kind", 23, "Fair", 20),
  ]

  unlucky = standing_of("Unlucky", batches)
  expect (unlucky.gave, unlucky.others_gave, unlucky.group_gave) == (10, 10, 20)
  expect unlucky.estimate().lean == 0 and unlucky.work == -10
  expect unlucky.finding.verdict is :unclear and unlucky.pile() == :weaker

  strict = standing_of("Strict", batches)
  expect strict.gave == 27 and strict.estimate().lean == -3 and strict.work == 10
  expect strict.finding.verdict is :strict and strict.pile() == :stronger
  expect verdict_on("Kind", batches) is :generous
}

test "four essays give no verdict, however wide the gap, and five do" {
  few = standing_of("A", [batch(4, "A", 0, "B", 20), batch(9, "B", 50, "C", 50)])
  expect few.finding.verdict is :too_few and few.finding.shared == 4 and few.pile() is none
  expect verdict_on("A", [batch(5, "A", 0, "B", 20)]) is :strict
}

test "one essay between two teams doesn't brand either team" {
  batches = [batch(30, "A", 9, "B", 9), batch(1, "B", 0, "C", 20), batch(30, "C", 9, "D", 9)]
  expect verdict_on(each("A", "B", "C", "D"), batches) is :thin_chain
}

// Returns each marker's verdict on the total, in the order of the file.
fn verdicts(batches: [Batch]) -> List<verdict.Verdict> {
  Study.new(sheet_of(batches), 5).standings().map(each => each.finding.verdict)
}

test "three essays between two teams don't brand either team, and five do" {
  expect verdicts(two_teams(3)) == List.filled(6, verdict.Verdict.thin_chain)
  expect standing_of(each("A", "B", "C"), two_teams(3)).estimate().lean == -2
  expect standing_of(each("D", "E", "F"), two_teams(3)).estimate().lean == 2
  expect verdicts(two_teams(5)) == [:strict, :strict, :strict, :generous, :generous, :generous]
}

test "a marker who is strict within their own team stays strict" {
  var batches = two_teams(3)
  for edit each in batches {
    if each.first.0 == "A" { each.first.1 = 24 }
  }

  expect verdicts(batches)
    == [:strict, :thin_chain, :thin_chain, :thin_chain, :thin_chain, :thin_chain]
  strict = standing_of("A", batches).estimate()
  expect strict.lean == -7.05 and strict.margin == 0.74
  expect standing_of("B", batches).estimate().lean == -1.05
}

test "a generous newcomer's three essays don't brand two colleagues who agree" {
  batches = agreeing(20, "A", "B") + [batch(3, "A", 30, "N", 42)]
  expect verdicts(batches) == [:thin_chain, :thin_chain, :too_few]
  expect standing_of(each("A", "B"), batches).estimate().lean == -0.78
}

test "a marker who shares a few essays with each of many is judged against them all" {
  batches = List.filled_by(21, at => batch(1, "A", 30, "C{at / 3}", 33 + at % 3))
  expect verdicts(batches) == [verdict.Verdict.strict] + List.filled(7, verdict.Verdict.too_few)
  strict = standing_of("A", batches).estimate()
  expect strict.lean == -2 and strict.margin == 0.29
}

test "one mistyped score doesn't brand its marker" {
  batches = [batch(200, "B", 9, "C", 9), batch(5, "A", 9, "B", 9), batch(1, "A", 99, "B", 9)]
  expect verdict_on("A", batches) is :unclear
}

test "one mistyped score between two teams doesn't brand either team" {
  teams: List<Batch> = [batch(90, "A", 7, "B", 7), batch(90, "C", 7, "D", 7)]
  between: List<Batch> = [batch(7, "B", 7, "C", 7), batch(1, "B", 7, "C", 77)]
  expect verdict_on(each("A", "B", "C", "D"), teams + between) is :unclear
}

test "a mistyped score on a newcomer's only essay doesn't brand everyone else" {
  batches = [batch(30, "A", 7, "B", 7), batch(1, "B", 7, "New", 77)]
  expect verdict_on(each("A", "B"), batches) is :unclear
}

// Returns the verdicts on A to F, who are two teams that only Z links. A score is the essay's worth
// plus normal noise, and only A may lean.
fn simulate_school(edit rng: random.Rng, z_noise: F64, a_lean: Int) -> List<verdict.Verdict> {
  pairings: List<(Str, Str, Int)> = [
    ("A", "B"),
    ("A", "C"),
    ("B", "C"),
    ("D", "E"),
    ("D", "F"),
    ("E", "F"),
  ].map(((a, b)) => (a, b, 30)) + ["A", "B", "C", "D", "E", "F"].map(name => (name, "Z", 5))
  var batches = List<Batch>()
  for (a, b, count) in pairings {
    for _ in 0..count {
      worth = 20.0 + 20.0 * rng.float()
      first = (worth + 1.5 * rng.normal()).round().to_int() else panic("it's finite")
      noise = if b == "Z" { z_noise } else { 1.5 }
      second = (worth + noise * rng.normal()).round().to_int() else panic("it's finite")
      batches.push(batch(1, a, first + if a == "A" { a_lean } else { 0 }, b, second))
    }
  }

  copy verdicts(batches)[..6]
}

test "at most 8% of fair markers get a verdict, however erratic the colleague who links them" {
  set_time_limit(120s)
  z_noise = each(1.5, 3.0, 4.5)
  var rng = random.new(1), branded = 0
  for _ in 0..1000 {
    branded += simulate_school(edit rng, z_noise, 0).count(each => each is :strict | :generous)
  }

  expect branded <= 480  // of 6,000
}

test "a marker who takes two points off is found in nine schools out of ten" {
  set_time_limit(120s)
  var rng = random.new(1), found = 0
  for _ in 0..1000 {
    if simulate_school(edit rng, 1.5, -2)[0] is :strict { found += 1 }
  }

  expect found >= 900
}

test "the margins of each criterion allow for an erratic link, against the group and a colleague" {
  // On Steady, Z differs from A and C by as much on average, but by the same every time.
  var text = "essay,marker,Erratic,Steady\n"
  for id, each in samples.erratic_link() {
    steady = if each.second.0 != "Z" {
      each.second.1
    } else if each.first.0 == "A" {
      32
    } else {
      28
    }

    text.add("{id},{each.first.0},{each.first.1},{each.first.1}\n")
    text.add("{id},{each.second.0},{each.second.1},{steady}\n")
  }

  study = Study.new(sheet.parse(text), 5)
  (b, d) = (marker(study.sheet, "B"), marker(study.sheet, "D"))
  for (measure, is_clear) in [(Measure.criterion(0), false), (Measure.criterion(1), true)] {
    expect (study.standing(b, measure).finding.verdict is :strict) == is_clear
    between = study.estimate_between(b, d, measure)
    expect between.lean == -4 and between.margin is some(margin) and (margin < 4) == is_clear
  }
}

test "each criterion is estimated by itself" {
  var text = "essay,marker,Ideas,Style\n"
  for id in 0..5 { text.add("{id},A,{id},4\n{id},B,{id + 2},3\n") }
  study = Study.new(sheet.parse(text), 5)
  leans = study.sheet.measures().map(measure => study.standing(0, measure).estimate().lean)
  expect leans == [-0.5, -1, 0.5]
}

// What's found about one marker on each measure: against their group, and against each colleague.
fn findings_on(study: Study, marker: Marker) -> List<Finding> {
  study.sheet.measures().flat_map(measure => {
    [study.standing(marker, measure).finding]
      + study.comparisons(marker, measure).map(each => each.finding)
  })
}

test "making any essays weaker, on any criteria, changes no estimate or verdict" (
  school: School,
  drops: [[Given; 4]; 7],
) {
  var papers = school.papers()
  before = Study.new(load(papers) else return, 5)
  for at, edit paper in papers {
    for criterion in 0..school.width {
      paper.first.scores[criterion] -= Points(drops[at % 7][criterion])
      paper.second.scores[criterion] -= Points(drops[at % 7][criterion])
    }
  }

  after = Study.new(load(papers) else return, 5)
  for marker in 0..before.sheet.markers.size {
    expect findings_on(after, marker) == findings_on(before, marker)
  }
}

// So many essays that two markers read. The second may be a seventh, who's drawn less often.
data Pairing { a: MarkerOfSix, b: MarkerOfSix, count: Given }

fn Pairing.batch(self, count: Size, gave: Int) -> Batch {
  batch(count, "M{@a}", gave, "M{if @b == @a { 6 } else { @b }}", 7)
}

test "where all the markers agree, no one slip gets anybody called strict or generous" (
  busy: [Pairing; 3],
  others: List<Pairing>,
  slipped: Pairing,
  slip: i8,
) {
  // Some pairs read far more than others, so that much can hang on a few essays.
  batches = busy.map(each => each.batch(10 * each.count, 7))
    + others.first_items(3).map(each => each.batch(each.count, 7))
    + [slipped.batch(slipped.count / 3, 7), slipped.batch(1, 7 + Int(slip))]
  study = Study.new(sheet_of(batches), 2)
  for marker in 0..study.sheet.markers.size {
    expect findings_on(study, marker).all(each => each.verdict is not :strict | :generous)
  }
}

type SmallMinimum = Int where 2 <= it <= 8

test "where each team agrees, too few essays between the teams brand nobody, whatever their scores" (
  minimum: SmallMinimum,
  extra: [Given; 4],
  between: List<(MarkerOfSix, MarkerOfSix)>,
  gap: i8,
) {
  // The teams are M0 to M2, and M3 to M5.
  teams = List.filled_by(4, at => {
    first = [0, 1, 3, 4][at]
    batch(minimum + 3 * extra[at], "M{first}", 7, "M{first + 1}", 7)
  })

  links = between.first_items(minimum - 1)
    .map(((a, b)) => batch(1, "M{a % 3}", 7, "M{3 + b % 3}", 7 + Int(gap)))
  standings = Study.new(sheet_of(teams + links), minimum).standings()
  expect standings.all(each => each.finding.verdict is not :strict | :generous)
}

test "a wild score, wherever it is, gives nobody a verdict that they didn't have" (
  school: School,
  choices: (u8, u8),
  is_low: Bool,
) {
  var papers = school.papers()
  before = Study.new(load(papers) else return, 2)
  papers[choices.0 % papers.size].first.scores[choices.1 % school.width] = if is_low {
    -999_999
  } else {
    999_999
  }

  after = Study.new(load(papers) else return, 2)
  for marker in 0..before.sheet.markers.size {
    earlier = findings_on(before, marker)
    for at, finding in findings_on(after, marker) {
      expect finding.verdict is not :strict | :generous or finding.verdict == earlier[at].verdict
    }
  }
}

test "markers that no chain reaches have no effect on a standing" (gave: Given) {
  batches: List<Batch> = [batch(4, "A", 3, "B", 5), batch(4, "A", 4, "B", 5)]
  expect standing_of("A", batches + [batch(9, "C", gave, "D", 20)]) == standing_of("A", batches)
}

test "two markers who read the same essays received the same work" (scores: [(Given, Given); 7]) {
  standing = standing_of("A", scores.map(((a, b)) => batch(1, "A", a, "B", b)))
  expect standing.work == 0 and standing.pile() is none
}

test "colleagues are compared directly, through a chain, or not at all" {
  scores =
    sheet_of([batch(6, "A", 3, "B", 5), batch(7, "C", 11, "B", 10), batch(8, "D", 1, "E", 9)])
  [direct, chained, apart, _] =
    Study.new(scores, 5).comparisons(0, :total) else panic("there are four")
  expect (direct.finding.shared, direct.gave, direct.colleague_gave) == (6, 3, 5)
  expect direct.finding.estimate?.lean == -2 and direct.finding.verdict is :strict
  expect (chained.finding.shared, chained.gave, chained.colleague_gave) == (0, 3, 11)
  expect chained.finding.estimate?.lean == -3 and chained.finding.verdict is :too_few
  expect apart.finding.estimate is none and apart.finding.verdict is :no_chain
}

test "other chains don't overrule what two markers did on the same essays" {
  scores =
    sheet_of([batch(5, "A", 6, "B", 5), batch(90, "A", 1, "C", 4), batch(90, "C", 4, "B", 7)])
  finding = Study.new(scores, 5).comparisons(0, :total)[0].finding
  expect finding.estimate is some(estimate) and estimate.lean < -5 and finding.verdict is :unclear
}

test "a comparison is the mirror of the colleague's" (school: School, choice: u8) {
  study = Study.new(load(school.papers()) else return, 3)
  measure = study.sheet.measures()[choice % (school.width + 1)]
  for marker in 0..study.sheet.markers.size {
    for ours in study.comparisons(marker, measure) {
      theirs = study.comparisons(ours.colleague, measure)
          .first_where(each => each.colleague == marker)
        else panic("everyone is listed")
      expect (ours.gave, ours.finding.shared) == (theirs.colleague_gave, theirs.finding.shared)
      expect ours.finding.estimate?.lean == theirs.finding.estimate.map(each => -each.lean)
      expect (ours.finding.verdict is :strict) == (theirs.finding.verdict is :generous)
    }
  }
}

// The names that a chain of essays connects to this one.
fn group_of(papers: [Paper], name: Str) -> List<Text> {
  var names: List<Text> = [name], done = 0
  while done < names.size {
    for (_, theirs) in markings_by(papers, names[done]) { _ = names.push_unique(theirs.name) }
    done += 1
  }

  names
}

// A slow way to the leans of one group. Each marker in turn takes the lean that best explains how
// they differed from their colleagues, until none moves.
fn model_leans(papers: [Paper], names: [Text], measure: Measure) -> List<F64> {
  gaps = names.map(name => markings_by(papers, name).map(((ours, theirs)) => {
    colleague = names.find(theirs.name) else panic("a group has every colleague")
    (colleague, F64(ours.points(measure) - theirs.points(measure)))
  }))

  var leans = List.filled(names.size, 0.0), moved = 1.0
  while moved > 1e-8 {
    moved = 0.0
    for at, own in gaps {
      lean = math.sum_of(own, ((colleague, gap)) => leans[colleague] + gap) / F64(own.size)
      moved += (lean - leans[at]).abs()
      leans[at] = lean
    }
  }

  counts = gaps.map(own => F64(own.size))
  center = math.dot(leans, counts) / math.sum_of(counts, count => count)
  leans.map(lean => lean - center)
}

fn mean_of(points: [Points]) -> F64 { F64(points.sum()) / F64(points.size) }

fn is_rounded(shown: Points, exact: F64) -> Bool { (F64(shown) - exact).abs() < 0.00501 }

test "a standing agrees with a slow model, on each measure" (school: School, choice: u8) {
  papers = school.papers()
  study = Study.new(load(papers) else return, 3)
  ours = choice % study.sheet.markers.size
  names = group_of(papers, study.sheet.markers[ours])
  own = markings_by(papers, names[0])
  group = names.flat_map(name => markings_by(papers, name))
  for measure in study.sheet.measures() {
    standing = study.standing(ours, measure)
    gave = mean_of(own.map(each => each.0.points(measure)))
    group_gave = mean_of(group.map(each => each.0.points(measure)))
    lean = model_leans(papers, names, measure)[0]
    expect standing.finding.shared == own.size and is_rounded(standing.gave, gave)
    expect is_rounded(standing.others_gave, mean_of(own.map(each => each.1.points(measure))))
    expect is_rounded(standing.group_gave, group_gave)
    expect is_rounded(standing.estimate().lean, lean)
    expect is_rounded(standing.work, gave - group_gave - lean)
    for other, name in study.sheet.markers {
      expect (study.standing(other, measure).group == standing.group) == names.has(name)
    }
  }
}

// The names that no fewer than `minimum` essays part from the first, however the group is split.
fn circle_of(papers: [Paper], names: [Text], minimum: Int) -> List<Text> {
  var circle = copy names
  for split in 0..1 << (names.size - 1) {
    var parted = List<Text>()
    for at, name in names[1..] {
      if ((split >> at) & 1) == 1 { parted.push(name) }
    }

    across = papers.count(each => parted.has(each.first.name) != parted.has(each.second.name))
    if across < minimum { circle.retain(name => not parted.has(name)) }
  }

  circle
}

type EssaysBetween = Int where 0 <= it <= 5

// Two teams of three, with so many essays between them. The readers slip little, so that there are
// many verdicts.
fn teams_of(school: School, between: Size) -> List<Paper> {
  within = [(0, 1), (1, 2), (3, 4), (4, 5), (0, 1), (3, 4)].map(((a, b)) => Drawn {
    a,
    b,
    worth: [9; 4],
    slips: [0; 4],
    copies: 5,
  })

  across = List.filled(between, Drawn { a: 2, b: 3, worth: [9; 4], slips: [0; 4], copies: 0 })
  teams = School { ..school, drawn: within + across + school.drawn.first_items(3) }
  teams.with_slips_under(2).papers()
}

test "whoever is strict or generous in their group is so in their circle too, on each measure" (
  school: School,
  between: EssaysBetween,
  minimum: SmallMinimum,
) {
  papers = teams_of(school, between)
  study = Study.new(load(papers) else return, minimum)
  for ours, name in study.sheet.markers {
    names = group_of(papers, name)
    circle = circle_of(papers, names, minimum)
    if circle.size == 1 { continue }

    counts =
      names.map(each => if circle.has(each) { F64(markings_by(papers, each).size) } else { 0.0 })
    for measure in study.sheet.measures() {
      found = study.standing(ours, measure).finding.verdict
      if found is not :strict | :generous { continue }

      leans = model_leans(papers, names, measure)
      lean = leans[0] - math.dot(leans, counts) / math.sum_of(counts, count => count)
      expect if found is :strict { lean < -0.0049 } else { lean > 0.0049 }
    }
  }
}

// Returns the verdict that the marker's own estimate earns, if it holds against their circle too.
fn model_verdict(study: Study, papers: [Paper], ours: Marker, measure: Measure) -> verdict.Verdict {
  finding = study.standing(ours, measure).finding
  alone = verdict.judge(finding.shared, study.minimum, finding.estimate).verdict
  names = group_of(papers, study.sheet.markers[ours])
  circle = circle_of(papers, names, study.minimum)
  if alone is not :strict | :generous or circle.size == 1 { return alone }

  // If the circle is the whole group, that comparison has just been made.
  if circle.size == names.size { return alone }

  // fit.tests checks these calls against slower methods. The markers are in the study's own order,
  // since in another a lean of exactly 0.025 may be rounded the other way.
  position = Map.of(names, name => (name, study.seats[marker(study.sheet, name)].position))
  own = papers.filter(each => names.has(each.first.name))
  network = Network.new(
    names.size,
    own.map(each => (position[each.first.name], position[each.second.name])),
  )
  fitted = network.fit(own.map(each => each.first.points(measure) - each.second.points(measure)))
  center = network.center_of(circle.map(name => position[name]).sorted())
  within = network.against_center(fitted, position[names[0]], center)
  margin = within.margin else panic("the group's estimate has one")
  lean = if alone is :strict { -within.lean } else { within.lean }
  if lean > margin { alone } else { :thin_chain }
}

test "a verdict is withheld just when it's within the margin of the circle's average" (
  school: School,
  between: EssaysBetween,
  minimum: SmallMinimum,
) {
  papers = teams_of(school, between)
  study = Study.new(load(papers) else return, minimum)
  for ours in 0..study.sheet.markers.size {
    for measure in study.sheet.measures() {
      expect study.standing(ours, measure).finding.verdict
        == model_verdict(study, papers, ours, measure)
    }
  }
}

test "a comparison agrees with a slow model, on each measure" (school: School, choice: u8) {
  papers = school.papers()
  study = Study.new(load(papers) else return, 3)
  ours = choice % study.sheet.markers.size
  names = group_of(papers, study.sheet.markers[ours])
  for measure in study.sheet.measures() {
    leans = model_leans(papers, names, measure)
    for comparison in study.comparisons(ours, measure) {
      (name, finding) = (study.sheet.markers[comparison.colleague], comparison.finding)
      if names.find(name) is some(at) {
        expect finding.estimate is some(found) and is_rounded(found.lean, leans[0] - leans[at])
      } else {
        expect finding.estimate is none
      }

      shared = markings_by(papers, names[0]).filter(each => each.1.name == name)
      var given = shared.map(each => each.0.points(measure))
      var theirs = shared.map(each => each.1.points(measure))
      expect finding.shared == shared.size
      expect finding.verdict is not :strict or given.sum() < theirs.sum()
      expect finding.verdict is not :generous or given.sum() > theirs.sum()
      if shared.is_empty() {
        given = markings_by(papers, names[0]).map(each => each.0.points(measure))
        theirs = markings_by(papers, name).map(each => each.0.points(measure))
      }

      expect is_rounded(comparison.gave, mean_of(given))
      expect is_rounded(comparison.colleague_gave, mean_of(theirs))
    }
  }
}

test "stronger or weaker work takes a difference beyond the margin" {
  work = each(-64, -63, 0, 63, 64)
  standing = standing_of("A", [batch(3, "A", 9, "B", 10), batch(3, "A", 10, "B", 9)])
  expect standing.estimate().margin == 0.63
  expected: Pile? = if work < -63 { :weaker } else if work > 63 { :stronger } else { none }
  expect Standing { ..standing, work: Points.units(work) }.pile() == expected
}
