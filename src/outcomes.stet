// What every essay ends up with, whether or not it has a third reading.
import ./decimals { FinalMark }
import ./finals { Entry }
import ./grades { Scale }
import ./marks
import ./score { Points }
import ./sheet { Essay }
import ./slips { MeanGap }
import ./study { Standing }

// Why a grade may not be settled.
pub type Note =
  | check     // The essay stands out as a possible slip, or its third total does.
  | unjudged  // A reader has no verdict, and the estimate earns another grade.

pub data Award {
  // The third reader's total, if there was one.
  third: Points?,
  mark: FinalMark,
  grade: Text,
  note: Note?,
}

pub data Outcome {
  id: Text,
  first: Points,
  second: Points,
  // This is none while the essay is waiting.
  award: Award?,
}

pub data Counts { essays: Size, waiting: Size, unjudged: Size }

pub fn count(all: [Outcome]) -> Counts {
  Counts {
    essays: all.size,
    waiting: all.count(outcome => outcome.award is none),
    unjudged: all.count(outcome => outcome.award?.note == :unjudged),
  }
}

fn own_note(essay: Essay, standings: [Standing], scale: Scale, stands_out: Bool) -> Note? {
  claim (result == :check) == stands_out
  claim (result == :unjudged)
    == (not stands_out and changes_grade_with_unjudged_reader(essay, standings, scale))

  if stands_out { return :check }
  if not marks.has_unjudged_reader(essay, standings) { return none }
  if marks.estimate_changes_grade(essay, standings, scale) { :unjudged } else { none }
}

fn own_award(essay: Essay, standings: [Standing], scale: Scale, stands_out: Bool) -> Award {
  mark = marks.mark_of(essay)
  Award {
    third: none,
    mark: decimals.as_final_mark(mark),
    grade: scale.grade(mark),
    note: own_note(essay, standings, scale, stands_out),
  }
}

fn entry_award(entry: Entry, stands_out: Bool) -> Award? {
  final = try entry.final
  Award {
    third: final.third.points(:total),
    mark: final.mark,
    grade: final.grade,
    note: if stands_out or final.needs_check { :check } else { none },
  }
}

// One of its readers can't be judged, and its estimate earns another grade than its mark does.
pub spec fn changes_grade_with_unjudged_reader(
  essay: Essay,
  standings: [Standing],
  scale: Scale,
) -> Bool {
  (marks.is_unjudged_marker(essay.first.marker, standings)
      or marks.is_unjudged_marker(essay.second.marker, standings))
    and marks.exact_grades_differ(essay, standings, scale)
}

// The award has the essay's own mark, and the grade that it earns.
spec fn is_own(
  award: Award,
  essay: Essay,
  essays: [Essay],
  standings: [Standing],
  scale: Scale,
) -> Bool {
  award.third is none
    and award.mark.units == marks.exact_mark(essay) * 10
    and grades.earns(marks.exact_mark(essay), award.grade, scale)
    and (award.note == :check) == slips.stands_out(essay, essays)
    and (award.note == :unjudged)
      == (not slips.stands_out(essay, essays)
        and changes_grade_with_unjudged_reader(essay, standings, scale))
}

// There's no award while the entry is waiting, and then it has the entry's final mark and grade.
spec fn follows(award: Award?, entry: Entry, essay: Essay, essays: [Essay]) -> Bool {
  some(final) = entry.final else return award is none
  award is some(given)
    and given.third is some(total)
    and total.units == sheet.given(final.third, :total)
    and given.mark == final.mark
    and given.grade == final.grade
    and (given.note == :check) == (final.needs_check or slips.stands_out(essay, essays))
    and given.note != :unjudged
}

// There's one outcome for each essay, in order. It follows the essay's entry, if there is one.
pub spec fn lists(
  all: [Outcome],
  essays: [Essay],
  entries: [Entry],
  standings: [Standing],
  scale: Scale,
) -> Bool {
  all.size == essays.size
    and (every at, essay in essays {
      all[at].id == essay.id
        and all[at].first.units == sheet.given(essay.first, :total)
        and all[at].second.units == sheet.given(essay.second, :total)
    })
    and (every entry in entries {
      entry.essay < essays.size
        and follows(all[entry.essay].award, entry, essays[entry.essay], essays)
    })
    and every at, essay in essays {
      (any entry in entries { entry.essay == at })
        or (all[at].award is some(award) and is_own(award, essay, essays, standings, scale))
    }
}

// `entries` are the essays that are due a third reading or have one. `standings` are on the total,
// and in the order of the sheet's markers.
pub fn list(
  essays: [Essay],
  entries: [Entry],
  standings: [Standing],
  scale: Scale,
  mean_gap: MeanGap,
) -> List<Outcome> {
  proved require slips.is_mean_gap(mean_gap, essays)
  proved require every at, entry in entries {
    every earlier in 0..at { entries[earlier].essay < entry.essay }
  }

  claim lists(result, essays, entries, standings, scale)

  var outcomes = essays.map(essay => Outcome {
    id: essay.id,
    first: essay.first.points(:total),
    second: essay.second.points(:total),
    award: own_award(essay, standings, scale, slips.is_far_apart(essay, mean_gap)),
  })

  for entry in entries {
    stands_out = slips.is_far_apart(essays[entry.essay], mean_gap)
    outcomes[entry.essay].award = entry_award(entry, stands_out)
  }

  outcomes
}
