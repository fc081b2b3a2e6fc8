// Essays near a grade boundary that drew two strict or two generous readers.
import ./decimals { Mark }
import ./grades { Boundary, Scale }
import ./marks
import ./score { Points }
import ./sheet { Essay }
import ./study { Standing }
import ./verdict { Verdict }

// How far from a boundary a mark may be, and still be near it.
pub type Nearness = Points where 0 <= it <= 1_000_000

pub data Case {
  // A position in the sheet.
  essay: Size,
  // What both readers are.
  readers: Verdict,
  mark: Mark,
  // The mark that two average readers would have given.
  estimate: Mark,
  boundary: Boundary,
}

fn is_near(mark: Mark, boundary: Boundary, nearness: Nearness) -> Bool {
  (mark - boundary.mark()).abs() <= decimals.as_mark(nearness)
}

fn is_between(boundary: Boundary, mark: Mark, estimate: Mark) -> Bool {
  (mark >= boundary.mark()) != (estimate >= boundary.mark())
}

pub fn Case.changes_grade(self) -> Bool {
  claim result == is_crossed(@boundary, @mark.units, @estimate.units)

  is_between(@boundary, @mark, @estimate)
}

spec fn drew_two(essay: Essay, standings: [Standing], verdict: Verdict) -> Bool {
  standings.get(essay.first.marker)?.finding.verdict == verdict
    and standings.get(essay.second.marker)?.finding.verdict == verdict
}

spec fn is_within(nearness: Nearness, boundary: Boundary, mark: Int) -> Bool {
  from = boundary.from.units * 10
  from - nearness.units * 10 <= mark <= from + nearness.units * 10
}

spec fn is_crossed(boundary: Boundary, mark: Int, estimate: Int) -> Bool {
  from = boundary.from.units * 10
  mark < from <= estimate or estimate < from <= mark
}

// The mark is near a boundary, or the readers' lean has put it on the wrong side of one.
pub spec fn is_borderline(
  essay: Essay,
  standings: [Standing],
  scale: Scale,
  nearness: Nearness,
) -> Bool {
  (mark, estimate) = (marks.exact_mark(essay), marks.exact_estimate(essay, standings))
  (drew_two(essay, standings, :strict) or drew_two(essay, standings, :generous))
    and any boundary in scale.boundaries {
      is_within(nearness, boundary, mark) or is_crossed(boundary, mark, estimate)
    }
}

// The case has this essay's numbers, and a boundary that it crosses or else one that it's near.
spec fn describes(
  case: Case,
  essay: Essay,
  standings: [Standing],
  scale: Scale,
  nearness: Nearness,
) -> Bool {
  (mark, estimate) = (marks.exact_mark(essay), marks.exact_estimate(essay, standings))
  drew_two(essay, standings, case.readers)
    and case.mark.units == mark
    and case.estimate.units == estimate
    and scale.boundaries.has(case.boundary)
    and if any boundary in scale.boundaries { is_crossed(boundary, mark, estimate) } {
      is_crossed(case.boundary, mark, estimate)
    } else {
      is_within(nearness, case.boundary, mark)
    }
}

// The cases are the borderline essays, each just once, in any order.
pub spec fn lists(
  cases: [Case],
  essays: [Essay],
  standings: [Standing],
  scale: Scale,
  nearness: Nearness,
) -> Bool {
  (every case in cases {
    case.essay < essays.size and describes(case, essays[case.essay], standings, scale, nearness)
  })
    and every at, essay in essays {
      cases.count(case => case.essay == at)
        == if is_borderline(essay, standings, scale, nearness) { 1 } else { 0 }
    }
}

fn assess(
  at: Size,
  essay: Essay,
  standings: [Standing],
  scale: Scale,
  nearness: Nearness,
) -> Case? {
  claim (result is not none) == is_borderline(essay, standings, scale, nearness)
  claim if result is some(case) {
    case.essay == at and describes(case, essay, standings, scale, nearness)
  }

  readers = standings[essay.first.marker].finding.verdict
  if readers is not :strict | :generous { return none }
  if standings[essay.second.marker].finding.verdict != readers { return none }

  (mark, estimate) = (marks.mark_of(essay), marks.estimate_of(essay, standings))
  at_stake = scale.boundaries.filter(
    each => is_near(mark, each, nearness) or is_between(each, mark, estimate)
  )
  boundary =
    try at_stake.min_by(each => (not is_between(each, mark, estimate), (mark - each.mark()).abs()))
  Case { essay: at, readers, mark, estimate, boundary }
}

// `standings` are on the total, and in the order of the sheet's markers.
pub fn find(
  essays: [Essay],
  standings: [Standing],
  scale: Scale,
  nearness: Nearness,
) -> List<Case> {
  claim lists(result, essays, standings, scale, nearness)

  // An estimate never adds to the harm: strict readers' essays go up, and generous readers' down.
  claim every case in result {
    if case.readers is :strict { case.estimate > case.mark } else { case.estimate < case.mark }
  }

  var cases = List<Case>()
  for at, essay in essays {
    if assess(at, essay, standings, scale, nearness) is some(case) { cases.push(case) }
  }

  cases
}

// No student whose grade was changed by two like readers is missed, however small the nearness.
pub proof fn a_changed_grade_is_borderline(
  essay: Essay,
  standings: [Standing],
  scale: Scale,
  nearness: Nearness,
  grade: Str,
  fair_grade: Str,
) {
  require drew_two(essay, standings, :strict) or drew_two(essay, standings, :generous)
  require grades.earns(marks.exact_mark(essay), grade, scale)
  require grades.earns(marks.exact_estimate(essay, standings), fair_grade, scale)

  claim if grade != fair_grade { is_borderline(essay, standings, scale, nearness) }
}

pub spec fn is_near_with_unjudged_reader(
  essay: Essay,
  standings: [Standing],
  scale: Scale,
  nearness: Nearness,
) -> Bool {
  (marks.is_unjudged_marker(essay.first.marker, standings)
      or marks.is_unjudged_marker(essay.second.marker, standings))
    and any boundary in scale.boundaries { is_within(nearness, boundary, marks.exact_mark(essay)) }
}

// Counts the essays near a boundary that can't be assessed, for too few essays or a thin chain.
pub fn count_near_unjudged(
  essays: [Essay],
  standings: [Standing],
  scale: Scale,
  nearness: Nearness,
) -> Size {
  claim result
    == essays.count(essay => is_near_with_unjudged_reader(essay, standings, scale, nearness))

  essays.count(essay => {
    marks.has_unjudged_reader(essay, standings)
      and scale.boundaries.any(each => is_near(marks.mark_of(essay), each, nearness))
  })
}
