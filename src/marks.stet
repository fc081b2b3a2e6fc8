// An essay's mark, the estimate of what two average readers would have given it, and whether its
// readers can be judged. `standings` are always on the total, in the order of the sheet's markers.
import ./decimals { Mark }
import ./grades { Scale }
import ./sheet { Essay, Marker }
import ./study { Standing }

// The mean of the two totals, which is a whole number of thousandths.
pub spec fn exact_mark(essay: Essay) -> Int {
  (sheet.given(essay.first, :total) + sheet.given(essay.second, :total)) * 10 / 2
}

// The same, once each reader's lean has been taken from their own total.
pub spec fn exact_estimate(essay: Essay, standings: [Standing]) -> Int {
  first = sheet.given(essay.first, :total) - lean_of(essay.first.marker, standings)
  second = sheet.given(essay.second, :total) - lean_of(essay.second.marker, standings)
  (first + second) * 10 / 2
}

pub spec fn lean_of(marker: Marker, standings: [Standing]) -> Int {
  standings.get(marker)?.finding.estimate?.lean.units else 0
}

pub spec fn exact_grades_differ(essay: Essay, standings: [Standing], scale: Scale) -> Bool {
  grades.earned(exact_mark(essay), scale) != grades.earned(exact_estimate(essay, standings), scale)
}

pub spec fn is_unjudged_marker(marker: Marker, standings: [Standing]) -> Bool {
  standings.get(marker) is some(standing) and standing.finding.verdict is :too_few | :thin_chain
}

pub fn mark_of(essay: Essay) -> Mark {
  decimals.mean(essay.first.points(:total), essay.second.points(:total))
}

pub fn estimate_of(essay: Essay, standings: [Standing]) -> Mark {
  (first, second) = (standings[essay.first.marker], standings[essay.second.marker])
  mark_of(essay) - decimals.mean(first.estimate().lean, second.estimate().lean)
}

pub fn estimate_changes_grade(essay: Essay, standings: [Standing], scale: Scale) -> Bool {
  claim result == exact_grades_differ(essay, standings, scale)

  scale.grade(mark_of(essay)) != scale.grade(estimate_of(essay, standings))
}

pub fn has_unjudged_reader(essay: Essay, standings: [Standing]) -> Bool {
  [essay.first.marker, essay.second.marker].any(
    marker => standings[marker].finding.verdict is :too_few | :thin_chain
  )
}
