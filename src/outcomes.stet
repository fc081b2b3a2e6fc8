// What every essay ends up with, whether or not it has a third reading.
import ./borderline
import ./finals { Entry, FinalMark }
import ./grades { Scale }
import ./score { Points }
import ./sheet { Essay }
import ./slips

pub data Award {
  // The third reader's total, if there was one.
  third: Points?,
  mark: FinalMark,
  grade: Text,
  // The essay stands out as a possible slip, or its third total does.
  needs_check: Bool,
}

pub data Outcome {
  id: Text,
  first: Points,
  second: Points,
  // This is none while the essay is waiting.
  award: Award?,
}

pub data Counts { essays: Size, waiting: Size }

pub fn count(all: [Outcome]) -> Counts {
  Counts { essays: all.size, waiting: all.count(outcome => outcome.award is none) }
}

fn own_award(essay: Essay, scale: Scale, stands_out: Bool) -> Award {
  mark = borderline.mark_of(essay)
  Award {
    third: none,
    mark: FinalMark.units(mark.units * 10),
    grade: scale.grade(mark),
    needs_check: stands_out,
  }
}

fn entry_award(entry: Entry, stands_out: Bool) -> Award? {
  final = try entry.final
  Award {
    third: final.third.points(:total),
    mark: final.mark,
    grade: final.grade,
    needs_check: stands_out or final.needs_check,
  }
}

// `entries` are the essays that are due a third reading or have one.
pub fn list(essays: [Essay], entries: [Entry], scale: Scale) -> List<Outcome> {
  all_gaps = slips.sum_of_gaps(essays)
  var outcomes = essays.map(essay => Outcome {
    id: essay.id,
    first: essay.first.points(:total),
    second: essay.second.points(:total),
    award: own_award(essay, scale, slips.is_far_apart(essay, all_gaps, essays.size)),
  })

  for entry in entries {
    stands_out = slips.is_far_apart(essays[entry.essay], all_gaps, essays.size)
    outcomes[entry.essay].award = entry_award(entry, stands_out)
  }

  outcomes
}
