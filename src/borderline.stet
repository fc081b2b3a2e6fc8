// Essays near a grade boundary that drew two strict or two generous readers.
import ./grades { Boundary, Mark, Scale }
import ./score { Points }
import ./sheet { Essay }
import ./study { Standing }
import ./verdict { Verdict }

// How far from a boundary a mark may be, and still be near it.
pub type Nearness = Points where 0 <= it <= 1_000_000

pub data Case {
  // A position in the sheet.
  essay: Size,
  // What both readers are.
  readers: Verdict,
  mark: Mark,
  // The mark that two average readers would have given.
  estimate: Mark,
  boundary: Boundary,
}

fn mean(a: Points, b: Points) -> Mark {
  claim result.units * 2 == (a.units + b.units) * 10

  Mark.units((a + b).units * 5)
}

fn mark_of(essay: Essay) -> Mark {
  mean(essay.first.points(:total), essay.second.points(:total))
}

fn estimate_of(essay: Essay, standings: [Standing]) -> Mark {
  (first, second) = (standings[essay.first.marker], standings[essay.second.marker])
  mark_of(essay) - mean(first.estimate().lean, second.estimate().lean)
}

fn is_near(mark: Mark, boundary: Boundary, nearness: Nearness) -> Bool {
  (mark - boundary.mark()).abs() <= Mark.units(nearness.units * 10)
}

fn is_between(boundary: Boundary, mark: Mark, estimate: Mark) -> Bool {
  (mark >= boundary.mark()) != (estimate >= boundary.mark())
}

pub fn Case.changes_grade(self) -> Bool { is_between(@boundary, @mark, @estimate) }

spec fn drew_two(essay: Essay, standings: [Standing], verdict: Verdict) -> Bool {
  standings.get(essay.first.marker)?.finding.verdict == verdict
    and standings.get(essay.second.marker)?.finding.verdict == verdict
}

// The mark is near a boundary, or the readers' lean has put it on the wrong side of one.
spec fn is_at_stake(mark: Mark, estimate: Mark, scale: Scale, nearness: Nearness) -> Bool {
  any boundary in scale.boundaries {
    from = boundary.from.units * 10
    from - nearness.units * 10 <= mark.units <= from + nearness.units * 10
      or mark.units < from <= estimate.units
      or estimate.units < from <= mark.units
  }
}

fn assess(
  at: Size,
  essay: Essay,
  standings: [Standing],
  scale: Scale,
  nearness: Nearness,
) -> Case? {
  claim (result is not none)
    == ((drew_two(essay, standings, :strict) or drew_two(essay, standings, :generous))
      and is_at_stake(mark_of(essay), estimate_of(essay, standings), scale, nearness))
  claim if result is some(case) {
    case.essay == at and drew_two(essay, standings, case.readers)
  }

  readers = standings[essay.first.marker].finding.verdict
  if readers is not :strict | :generous { return none }
  if standings[essay.second.marker].finding.verdict != readers { return none }

  (mark, estimate) = (mark_of(essay), estimate_of(essay, standings))
  at_stake = scale.boundaries.filter(
    each => is_near(mark, each, nearness) or is_between(each, mark, estimate)
  )
  boundary =
    try at_stake.min_by(each => (not is_between(each, mark, estimate), (mark - each.mark()).abs()))
  Case { essay: at, readers, mark, estimate, boundary }
}

// `standings` are on the total, and in the order of the sheet's markers.
pub fn find(
  essays: [Essay],
  standings: [Standing],
  scale: Scale,
  nearness: Nearness,
) -> List<Case> {
  claim every case in result {
    case.essay < essays.size
      and assess(case.essay, essays[case.essay], standings, scale, nearness) == case
  }

  claim every at, essay in essays {
    if assess(at, essay, standings, scale, nearness) is some(case) { result.has(case) }
  }

  var cases = List<Case>()
  for at, essay in essays {
    if assess(at, essay, standings, scale, nearness) is some(case) { cases.push(case) }
  }

  cases
}

// Counts the essays near a boundary that can't be assessed, since a reader has too few essays.
pub fn count_unknown(
  essays: [Essay],
  standings: [Standing],
  scale: Scale,
  nearness: Nearness,
) -> Size {
  essays.count(essay => {
    [essay.first.marker, essay.second.marker].any(
      marker => standings[marker].finding.verdict is :too_few | :thin_chain
    ) and scale.boundaries.any(each => is_near(mark_of(essay), each, nearness))
  })
}
