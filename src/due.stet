// The essays that are due a third reading. Third readings themselves have no part in this.
import ./borderline
import ./grades { Mark, Scale }
import ./sheet { Essay, Marker }
import ./study { Standing }
import ./verdict { Verdict }

pub data Due {
  // The mark that two average readers would have given.
  estimate: Mark,
}

spec fn verdict_on(marker: Marker, standings: [Standing]) -> Verdict? {
  standings.get(marker)?.finding.verdict
}

// One reader has this verdict, and the other has the same or is unclear.
spec fn leans(essay: Essay, standings: [Standing], way: Verdict) -> Bool {
  first = verdict_on(essay.first.marker, standings)
  second = verdict_on(essay.second.marker, standings)
  (first == way and (second == way or second == :unclear)) or (second == way and first == :unclear)
}

pub spec fn is_due(essay: Essay, standings: [Standing], scale: Scale) -> Bool {
  (leans(essay, standings, :strict) or leans(essay, standings, :generous))
    and grades.earned(borderline.exact_mark(essay), scale)
      != grades.earned(borderline.exact_estimate(essay, standings), scale)
}

// Which way an essay's two readers lean together, if they do.
table joint_lean(first: Verdict, second: Verdict) -> Verdict? {
  :strict   | :strict or :unclear   => :strict
  :unclear  | :strict               => :strict
  :generous | :generous or :unclear => :generous
  :unclear  | :generous             => :generous
  _         | _                     => none
}

// Returns the way that the essay's readers lean, if it's due.
fn due_for(essay: Essay, standings: [Standing], scale: Scale) -> Verdict? {
  claim (result is not none) == is_due(essay, standings, scale)
  claim if result is some(way) { way is :strict | :generous and leans(essay, standings, way) }

  (first, second) = (standings[essay.first.marker], standings[essay.second.marker])
  way = try joint_lean(first.finding.verdict, second.finding.verdict)
  (mark, estimate) = (borderline.mark_of(essay), borderline.estimate_of(essay, standings))
  if scale.grade(mark) == scale.grade(estimate) { none } else { way }
}

// There's an answer for each essay, which is none unless it's due.
pub spec fn are_found(found: [Due?], essays: [Essay], standings: [Standing], scale: Scale) -> Bool {
  found.size == essays.size and every at, essay in essays {
    (found[at] is not none) == is_due(essay, standings, scale)
      and if found[at] is some(due) {
        due.estimate.units == borderline.exact_estimate(essay, standings)
      }
  }
}

// `standings` are on the total, and in the order of the sheet's markers.
pub fn find(essays: [Essay], standings: [Standing], scale: Scale) -> List<Due?> {
  claim are_found(result, essays, standings, scale)

  var found = List<Due?>()
  for essay in essays {
    if due_for(essay, standings, scale) is none {
      found.push(none)
      continue
    }

    found.push(Due { estimate: borderline.estimate_of(essay, standings) })
  }

  found
}
