// The essays that are due a third reading or have one, and the final marks of those that have.
import ./decimals { FinalMark, Mark }
import ./due { Due }
import ./grades { Scale }
import ./marks
import ./sheet { Essay, Reading, Thirds }
import ./slips { MeanGap }

pub data Final {
  third: Reading,
  mark: FinalMark,
  grade: Text,
  // The third total is so far from the essay's mark that it may be a slip. It still counts.
  needs_check: Bool,
}

pub data Entry {
  // A position in the sheet.
  essay: Size,
  mark: Mark,
  grade: Text,
  due: Due?,
  // This is none while the essay is waiting.
  final: Final?,
}

pub fn Entry.changes_grade(self) -> Bool { @final is some(final) and final.grade != @grade }

// `all_gaps` is the sum of the gaps of the scores' essays, in hundredths, and `count` their number.
spec fn is_final(final: Final, essay: Essay, scale: Scale, all_gaps: Int, count: Int) -> Bool {
  (mark, total) = (marks.exact_mark(essay), sheet.given(final.third, :total) * 10)
  final.mark.units * 2 == (mark + total) * 10
    and grades.earns(final.mark.units.floor_div(10), final.grade, scale)
    and final.needs_check == ((total - mark).abs() * count > 5 * all_gaps * 10)
}

fn finalize(essay: Essay, third: Reading, scale: Scale, mean_gap: MeanGap) -> Final {
  claim result.third == third and is_final(result, essay, scale, mean_gap.sum.units, mean_gap.count)

  (mark, total) = (marks.mark_of(essay), decimals.as_mark(third.points(:total)))
  halfway = decimals.halfway(mark, total)
  Final {
    third,
    mark: halfway,
    grade: scale.grade(decimals.floor_to_mark(halfway)),
    needs_check: mean_gap.is_too_far((total - mark).abs()),
  }
}

// The entry has its essay's own mark, grade, proposal and third reading.
spec fn describes(
  entry: Entry,
  essays: [Essay],
  dues: [Due?],
  thirds: Thirds,
  scale: Scale,
) -> Bool {
  essays.get(entry.essay) is some(essay)
    and entry.mark.units == marks.exact_mark(essay)
    and grades.earns(entry.mark.units, entry.grade, scale)
    and entry.essay < dues.size
    and entry.due == dues[entry.essay]
    and entry.final?.third == thirds.readings.get(essay.id)
    and (entry.due is not none or entry.final is not none)
    and if entry.final is some(final) {
      is_final(final, essay, scale, slips.exact_sum_of_gaps(essays), essays.size)
    }
}

// The entries are the essays that are due or have a third reading, each just once and in order.
pub spec fn lists(
  entries: [Entry],
  essays: [Essay],
  dues: [Due?],
  thirds: Thirds,
  scale: Scale,
) -> Bool {
  dues.size == essays.size
    and (every entry in entries { describes(entry, essays, dues, thirds, scale) })
    and (every at, entry in entries {
      every earlier in 0..at { entries[earlier].essay < entry.essay }
    })
    and every at, essay in essays {
      if dues[at] is not none or thirds.readings.has(essay.id) {
        any entry in entries { entry.essay == at }
      }
    }
}

// `dues` has an answer for each essay.
pub fn list(
  essays: [Essay],
  dues: [Due?],
  thirds: Thirds,
  scale: Scale,
  mean_gap: MeanGap,
) -> List<Entry> {
  require dues.size == essays.size
  proved require slips.is_mean_gap(mean_gap, essays)

  claim lists(result, essays, dues, thirds, scale)

  var entries = List<Entry>()
  for at, essay in essays {
    final = thirds.readings.get(essay.id).map(third => finalize(essay, third, scale, mean_gap))
    if dues[at] is none and final is none { continue }

    mark = marks.mark_of(essay)
    entries.push(Entry { essay: at, mark, grade: scale.grade(mark), due: dues[at], final })
  }

  entries
}
