// Essays whose two totals are so far apart that a score may have been mistyped.
import ./sheet { Essay }

// The widest of the essays that stand out, as a position in the sheet, and how many others do.
pub data Slip { essay: Size, other_count: Size }

// The difference between the two totals, without its sign, in hundredths of a point.
spec fn exact_gap(essay: Essay) -> Int {
  (sheet.given(essay.first, :total) - sheet.given(essay.second, :total)).abs()
}

// The gap is more than five times the mean of all the gaps.
pub spec fn stands_out(essay: Essay, essays: [Essay]) -> Bool {
  exact_gap(essay) * essays.size > 5 * essays.sum(each => exact_gap(each))
}

// There's a slip exactly when an essay stands out. It's the first of those with the widest gap.
pub spec fn is_found(slip: Slip?, essays: [Essay]) -> Bool {
  some(found) = slip else return every essay in essays { not stands_out(essay, essays) }
  essays.get(found.essay) is some(named)
    and stands_out(named, essays)
    and (every at, essay in essays {
      exact_gap(essay) < exact_gap(named)
        or (exact_gap(essay) == exact_gap(named) and at >= found.essay)
    })
    and found.other_count + 1 == essays.count(essay => stands_out(essay, essays))
}

fn gap_of(essay: Essay) -> Int {
  claim result == exact_gap(essay)

  (essay.first.points(:total) - essay.second.points(:total)).units.abs()
}

pub spec fn exact_sum_of_gaps(essays: [Essay]) -> Int { essays.sum(each => exact_gap(each)) }

// In hundredths of a point.
pub fn sum_of_gaps(essays: [Essay]) -> Int {
  claim result == exact_sum_of_gaps(essays)

  essays.sum(essay => gap_of(essay))
}

// `all_gaps` is the sum of the gaps of the scores' essays, and `count` their number.
pub fn is_far_apart(essay: Essay, all_gaps: Int, count: Size) -> Bool {
  gap_of(essay) * count > 5 * all_gaps
}

pub fn find(essays: [Essay]) -> Slip? {
  claim is_found(result, essays)

  widest = try essays.find_max_by(essay => gap_of(essay))
  all_gaps = sum_of_gaps(essays)
  count = essays.count(essay => is_far_apart(essay, all_gaps, essays.size))
  if count == 0 { none } else { Slip { essay: widest, other_count: count - 1 } }
}
