// Essays whose two totals are so far apart that a score may have been mistyped.
import ./decimals { Mark }
import ./score { Points }
import ./sheet { Essay }

// The widest of the essays that stand out, as a position in the sheet, and how many others do.
pub data Slip { essay: Size, other_count: Size }

// The difference between the two totals, without its sign, in hundredths of a point.
spec fn exact_gap(essay: Essay) -> Int {
  (sheet.given(essay.first, :total) - sheet.given(essay.second, :total)).abs()
}

// The gap is more than five times the mean of all the gaps.
pub spec fn stands_out(essay: Essay, essays: [Essay]) -> Bool {
  exact_gap(essay) * essays.size > 5 * essays.sum(each => exact_gap(each))
}

// There's a slip exactly when an essay stands out. It's the first of those with the widest gap.
pub spec fn is_found(slip: Slip?, essays: [Essay]) -> Bool {
  some(found) = slip else return every essay in essays { not stands_out(essay, essays) }
  essays.get(found.essay) is some(named)
    and stands_out(named, essays)
    and (every at, essay in essays {
      exact_gap(essay) < exact_gap(named)
        or (exact_gap(essay) == exact_gap(named) and at >= found.essay)
    })
    and found.other_count + 1 == essays.count(essay => stands_out(essay, essays))
}

fn gap_of(essay: Essay) -> Points {
  claim result.units == exact_gap(essay)

  (essay.first.points(:total) - essay.second.points(:total)).abs()
}

// The mean gap of the scores' essays. It's left undivided, so that comparing with it is exact.
pub type MeanGap { pub readonly sum: Points, pub readonly count: Size }

pub spec fn exact_sum_of_gaps(essays: [Essay]) -> Int { essays.sum(each => exact_gap(each)) }

pub spec fn is_mean_gap(mean_gap: MeanGap, essays: [Essay]) -> Bool {
  mean_gap.sum.units == exact_sum_of_gaps(essays) and mean_gap.count == essays.size
}

pub fn MeanGap.new(essays: [Essay]) -> MeanGap {
  claim is_mean_gap(result, essays)

  MeanGap { sum: essays.sum(essay => gap_of(essay)), count: essays.size }
}

// More than five times the mean gap may be a slip, whether it's between an essay's two totals or
// between its mark and its third total.
pub fn MeanGap.is_too_far(self, distance: Mark) -> Bool {
  distance * @count > decimals.as_mark(@sum) * 5
}

pub fn is_far_apart(essay: Essay, mean_gap: MeanGap) -> Bool {
  mean_gap.is_too_far(decimals.as_mark(gap_of(essay)))
}

pub fn find(essays: [Essay], mean_gap: MeanGap) -> Slip? {
  proved require is_mean_gap(mean_gap, essays)

  claim is_found(result, essays)

  widest = try essays.find_max_by(essay => gap_of(essay))
  count = essays.count(essay => is_far_apart(essay, mean_gap))
  if count == 0 { none } else { Slip { essay: widest, other_count: count - 1 } }
}
