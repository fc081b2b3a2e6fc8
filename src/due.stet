// The essays that are due a third reading, and who should read them. Third readings that have come
// back have no part in this.
import ./decimals { Mark }
import ./grades { Scale }
import ./marks
import ./score { Points }
import ./sheet { Essay, Marker }
import ./study { Standing }
import ./verdict { Verdict }

pub data Due {
  // The mark that two average readers would have given.
  estimate: Mark,
  // Who is proposed, if there's any candidate.
  reader: Marker?,
}

spec fn verdict_on(marker: Marker, standings: [Standing]) -> Verdict? {
  standings.get(marker)?.finding.verdict
}

// One reader has this verdict, and the other has the same or is unclear.
spec fn leans(essay: Essay, standings: [Standing], way: Verdict) -> Bool {
  first = verdict_on(essay.first.marker, standings)
  second = verdict_on(essay.second.marker, standings)
  (first == way and (second == way or second == :unclear)) or (second == way and first == :unclear)
}

pub spec fn is_due(essay: Essay, standings: [Standing], scale: Scale) -> Bool {
  (leans(essay, standings, :strict) or leans(essay, standings, :generous))
    and marks.exact_grades_differ(essay, standings, scale)
}

// Which way an essay's two readers lean together, if they do.
table joint_lean(first: Verdict, second: Verdict) -> Verdict? {
  :strict   | :strict or :unclear   => :strict
  :unclear  | :strict               => :strict
  :generous | :generous or :unclear => :generous
  :unclear  | :generous             => :generous
  _         | _                     => none
}

// Returns the way that the essay's readers lean, if it's due.
fn due_for(essay: Essay, standings: [Standing], scale: Scale) -> Verdict? {
  claim (result is not none) == is_due(essay, standings, scale)
  claim if result is some(way) { way is :strict | :generous and leans(essay, standings, way) }

  (first, second) = (standings[essay.first.marker], standings[essay.second.marker])
  way = try joint_lean(first.finding.verdict, second.finding.verdict)
  if marks.estimate_changes_grade(essay, standings, scale) { way } else { none }
}

// The marker is in the essay's group, hasn't read it, and has this verdict.
spec fn is_free(marker: Marker, verdict: Verdict, essay: Essay, standings: [Standing]) -> Bool {
  verdict_on(marker, standings) == verdict
    and standings.get(marker)?.group == standings.get(essay.first.marker)?.group
    and marker != essay.first.marker
    and marker != essay.second.marker
}

spec fn is_candidate(marker: Marker, essay: Essay, standings: [Standing]) -> Bool {
  if any each in 0..standings.size { is_free(each, :unclear, essay, standings) } {
    is_free(marker, :unclear, essay, standings)
  } else if leans(essay, standings, :strict) {
    is_free(marker, :generous, essay, standings)
  } else {
    is_free(marker, :strict, essay, standings)
  }
}

spec fn proposals_of(marker: Marker, earlier: [Due?]) -> Int {
  earlier.count(each => each is some(due) and due.reader == marker)
}

// Fewer proposals decide, then a lean that's nearer zero, and then the order of the scores.
spec fn goes_first(
  a: Marker,
  a_count: Int,
  b: Marker,
  b_count: Int,
  standings: [Standing],
) -> Bool {
  (ours, theirs) = (marks.lean_of(a, standings).abs(), marks.lean_of(b, standings).abs())
  a_count < b_count or (a_count == b_count and (ours < theirs or (ours == theirs and a <= b)))
}

// The reader is the candidate who goes first, and is none only if there's no candidate.
spec fn is_chosen(reader: Marker?, essay: Essay, standings: [Standing], earlier: [Due?]) -> Bool {
  some(chosen) = reader
    else return every each in 0..standings.size { not is_candidate(each, essay, standings) }

  is_candidate(chosen, essay, standings) and every each in 0..standings.size {
    if is_candidate(each, essay, standings) {
      goes_first(
        chosen,
        proposals_of(chosen, earlier),
        each,
        proposals_of(each, earlier),
        standings,
      )
    }
  }
}

// Of the markers before `end`, it's the free one who goes first by these counts of proposals.
spec fn is_first_free(
  found: Marker?,
  end: Int,
  verdict: Verdict,
  essay: Essay,
  standings: [Standing],
  counts: [Size],
) -> Bool {
  some(chosen) = found
    else return every each in 0..end { not is_free(each, verdict, essay, standings) }

  chosen < end and is_free(chosen, verdict, essay, standings) and every each in 0..end {
    if is_free(each, verdict, essay, standings) {
      counts.get(chosen) is some(ours)
        and counts.get(each) is some(theirs)
        and goes_first(chosen, ours, each, theirs, standings)
    }
  }
}

// Of those in the essay's group who have this verdict and haven't read it, returns who goes first.
// `counts` has each marker's proposals so far.
fn first_free(verdict: Verdict, essay: Essay, standings: [Standing], counts: [Size]) -> Marker? {
  claim is_first_free(result, standings.size, verdict, essay, standings, counts)

  group = standings[essay.first.marker].group
  var best: (Size, Points, Marker)? = none
  for marker, standing in standings {
    // `best` is the answer for the markers so far, with what it's ranked by.
    invariant is_first_free(best?.2, marker, verdict, essay, standings, counts)
    invariant if best is some((count, lean, who)) {
      counts.get(who) == count and lean.units == marks.lean_of(who, standings).abs()
    }

    if standing.group != group or standing.finding.verdict != verdict { continue }
    if marker == essay.first.marker or marker == essay.second.marker { continue }

    rank = (counts[marker], standing.estimate().lean.abs(), marker)
    if best is some(ahead) and ahead < rank { continue }
    best = rank
  }

  (try best).2
}

spec fn are_counted(counts: [Size], earlier: [Due?]) -> Bool {
  every marker, count in counts { count == proposals_of(marker, earlier) }
}

// `way` is how the essay's readers lean.
fn choose(
  essay: Essay,
  way: Verdict,
  standings: [Standing],
  counts: [Size],
  earlier: ProofOnly<List<Due?>>,
) -> Marker? {
  proved require way is :strict | :generous and leans(essay, standings, way)
  proved require are_counted(counts, earlier)

  claim is_chosen(result, essay, standings, earlier)
  claim if result is some(reader) { is_fair_choice(reader, essay, standings) }

  opposite: Verdict = if way is :strict { :generous } else { :strict }
  first_free(:unclear, essay, standings, counts) else first_free(opposite, essay, standings, counts)
}

// There's an answer for each essay, which is none unless it's due.
pub spec fn are_found(found: [Due?], essays: [Essay], standings: [Standing], scale: Scale) -> Bool {
  found.size == essays.size and every at, essay in essays {
    (found[at] is not none) == is_due(essay, standings, scale)
      and if found[at] is some(due) {
        due.estimate.units == marks.exact_estimate(essay, standings)
          and is_chosen(due.reader, essay, standings, found[..at])
      }
  }
}

// The reader is someone new from the essay's group, who has a verdict, and doesn't lean the way
// that either of its readers does.
spec fn is_fair_choice(reader: Marker, essay: Essay, standings: [Standing]) -> Bool {
  standings.get(reader) is some(ours)
    and every each in [essay.first.marker, essay.second.marker] {
      each != reader
        and ours.finding.verdict is :unclear | :strict | :generous
        and (ours.finding.verdict is :unclear
          or verdict_on(each, standings) != ours.finding.verdict)
    }
    and standings.get(essay.first.marker)?.group == ours.group
}

// `standings` are on the total, and in the order of the sheet's markers.
pub fn find(essays: [Essay], standings: [Standing], scale: Scale) -> List<Due?> {
  claim are_found(result, essays, standings, scale)
  claim every at, each in result {
    if each is some(due) and due.reader is some(reader) {
      is_fair_choice(reader, essays[at], standings)
    }
  }

  var found = List<Due?>(), counts = List.filled(standings.size, Size(0))
  for essay in essays {
    invariant are_counted(counts, found)

    way = due_for(essay, standings, scale) else {
      found.push(none)
      continue
    }

    reader = choose(essay, way, standings, counts, proof_only(found))
    if reader is some(marker) { counts[marker] += 1 }
    found.push(Due { estimate: marks.estimate_of(essay, standings), reader })
  }

  found
}
