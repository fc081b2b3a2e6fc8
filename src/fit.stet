// Estimates how each marker in a connected group leans, by least squares.
//
// A score is taken to be the essay's worth, plus its marker's lean, plus noise. The essay's worth
// cancels out of the difference between its two scores, and only those differences are used here.
// That's why a marker can't come out strict for having had weak essays.
import math
import ./score { Points }

// The two readers of an essay, as positions in their group.
pub type Pair = (Size, Size)

// A number of essays, which needn't be whole.
pub type Support = Decimal(1)

pub data Estimate {
  // Negative is strict, and positive is generous.
  lean: Points,
  // Half of the 95% confidence interval. It's none if no two essays can be checked against each
  // other.
  margin: Points?,
  // How many essays it rests on where the chains are thinnest. At 4, one essay has a quarter of the
  // say.
  support: Support,
}

// Who read essays with whom, which is the same for every criterion.
pub type Network {
  pub readonly pairs: List<Pair>,
  distinct_pairs: List<Pair>,
  essay_counts: List<Int>,
  // Each marker's share of all the readings.
  shares: List<F64>,
  // The inverse of the normal equations' matrix.
  inverse: List<List<F64>>,
}

// The average reading of some of the markers, from which a lean can be measured.
pub type Center {
  // Each marker's share of those readings.
  shares: List<F64>,
  // The rows of `Network.inverse`, averaged by those shares.
  influence: List<F64>,
}

// How far the essays stray from the leans, scaled to 95%. An estimate's margin is the wider of its
// spread margin and its jackknife margin, and this has what each is made from.
type Scatter { spreads: List<F64>, surprises: Map<Pair, F64> }

// The result for one criterion, or for the total.
pub type Fit { pub readonly leans: List<F64>, scatter: Scatter? }

// Gauss-Jordan elimination. The matrix has to be positive definite, so that no pivot is zero.
fn invert(take matrix: List<List<F64>>) -> List<List<F64>> {
  for at in 0..matrix.size {
    scale = 1.0 / replace(edit matrix[at][at], 1.0)
    pivot_row = matrix[at].map(cell => cell * scale)
    for edit row in matrix {
      factor = replace(edit row[at], 0.0)
      for column, cell in pivot_row { row[column] -= factor * cell }
    }

    matrix[at] = pivot_row
  }

  matrix
}

// The pairs have to connect all the markers.
pub fn Network.new(marker_count: Size, take pairs: List<Pair>) -> Network {
  require pairs.size > 0

  claim result.pairs == old pairs

  // Adding the same amount to every lean would fit equally well. Starting from ones, and not from
  // zeros, picks the answer whose leans add up to zero.
  var matrix = List.filled(marker_count, List.filled(marker_count, 1.0))
  var essay_counts = List.filled(marker_count, 0)
  for (a, b) in pairs {
    for (marker, colleague) in [(a, b), (b, a)] {
      matrix[marker][marker] += 1.0
      matrix[marker][colleague] -= 1.0
      essay_counts[marker] += 1
    }
  }

  shares = essay_counts.map(count => F64(count) / F64(2 * pairs.size))
  distinct_pairs = Set.of(pairs).keys()
  Network { pairs, distinct_pairs, essay_counts, shares, inverse: invert(matrix) }
}

// Student's t for a two-sided 95% interval.
fn critical_value(degrees_of_freedom: Int) -> F64 {
  require degrees_of_freedom > 0

  first_ten = [12.706, 4.303, 3.182, 2.776, 2.571, 2.447, 2.365, 2.306, 2.262, 2.228]
  if degrees_of_freedom <= 10 { return first_ten[degrees_of_freedom - 1] }

  // From there on, Fisher's expansion is as exact as the table.
  n = F64(degrees_of_freedom)
  1.959964 + 2.372272 / n + 2.822499 / n.powi(2) + 2.555850 / n.powi(3)
}

// Returns the margin that one essay of each marker's would have by itself. A marker's own scatter
// counts if it's more than the group's.
fn Network.spreads(self, misses: [F64], degrees_of_freedom: Int) -> List<F64> {
  var all_squares = 0.0, own_squares = List.filled(@shares.size, 0.0)
  for at, (a, b) in @pairs {
    square = misses[at].powi(2)
    all_squares += square
    own_squares[a] += square
    own_squares[b] += square
  }

  scale = critical_value(degrees_of_freedom)
  pooled = all_squares / F64(degrees_of_freedom)
  List.filled_by(@shares.size, marker => {
    count = @essay_counts[marker]
    own = if count > 1 { own_squares[marker] / F64(count - 1) } else { pooled }
    scale * max(own, pooled).sqrt()
  })
}

// Takes every essay to scatter as much as those of the compared markers do, by the widest of their
// spreads. `variance` is the estimate's, in units of one essay's.
fn Scatter.spread_margin(self, compared: [Size], variance: F64) -> F64 {
  var widest = 0.0
  for marker in compared { widest = max(widest, @spreads[marker]) }
  widest * variance.sqrt()
}

// Returns how far an essay's gap is from what a fit without that essay would predict. `miss` is how
// far it is from the fit that has it.
fn Network.surprise(self, a: Size, b: Size, gap: F64, miss: F64) -> F64 {
  // The other essays' say in how these two differ. Any other chain between them gives it at least
  // one part in as many as there are markers. If there's none, the whole gap could be a mistake.
  others_say = 1.0 - (@inverse[a][a] + @inverse[b][b] - 2.0 * @inverse[a][b])
  if others_say * F64(@shares.size) < 0.5 { gap.abs() } else { miss.abs() / others_say }
}

// Returns the root of the sum of the squares of each pair's surprises. A pair's essays have the
// same say in any estimate, so they can be added up once, ahead of all the jackknife margins.
fn Network.surprises(self, gaps: [F64], misses: [F64], degrees_of_freedom: Int) -> Map<Pair, F64> {
  scale = critical_value(degrees_of_freedom)
  var by_pair = Map<Pair, F64>()
  for at, (a, b) in @pairs {
    edit root_of_squares = by_pair.get_or_insert((a, b), 0.0)
    root_of_squares = root_of_squares.hypot(scale * @surprise(a, b, gaps[at], misses[at]))
  }

  by_pair
}

// Goes by how far the estimate would move if each essay's gap were what the others predict, since
// other people's essays may carry it. This is at least about twice any one move, so one mistyped
// score can't earn a verdict.
fn Scatter.jackknife_margin(self, influence: [F64]) -> F64 {
  var squares = 0.0
  for (a, b), surprise in @surprises {
    squares += (surprise * (influence[a] - influence[b])).powi(2)
  }

  squares.sqrt()
}

fn Scatter.margin(self, compared: [Size], variance: F64, influence: [F64]) -> Points {
  rounded(max(@spread_margin(compared, variance), @jackknife_margin(influence)))
}

fn Network.scatter(self, gaps: [F64], leans: [F64]) -> Scatter? {
  degrees_of_freedom = @pairs.size - (leans.size - 1)
  if degrees_of_freedom == 0 { return none }

  var misses = copy gaps
  for at, (a, b) in @pairs { misses[at] -= leans[a] - leans[b] }
  Scatter {
    spreads: @spreads(misses, degrees_of_freedom),
    surprises: @surprises(gaps, misses, degrees_of_freedom),
  }
}

// `differences` has the first reader's points less the second's, for each pair.
pub fn Network.fit(self, differences: [Points]) -> Fit {
  require differences.size == @pairs.size

  gaps = differences.map(points => F64(points))
  var surplus = List.filled(@shares.size, 0.0)
  for at, (a, b) in @pairs {
    surplus[a] += gaps[at]
    surplus[b] -= gaps[at]
  }

  // Zero is the average reading, so that someone who read one essay hardly moves it.
  solution = @inverse.map(row => math.dot(row, surplus))
  center = math.dot(solution, @shares)
  leans = solution.map(lean => lean - center)
  Fit { leans, scatter: @scatter(gaps, leans) }
}

pub fn rounded(points: F64) -> Points {
  Points.from_float(points, :half_even) else panic("scores are in range, so estimates are finite")
}

// An essay's weight in an estimate is the difference between its two readers' `influence`.
fn Network.support(self, influence: [F64]) -> Support {
  var heaviest = 0.0
  for (a, b) in @distinct_pairs {
    heaviest = max(heaviest, (influence[a] - influence[b]).abs())
  }

  Support.from_float(1.0 / heaviest, :half_even) else panic("some essay has a weight")
}

// Puts a margin and a support to a marker's lean from an average reading.
fn Network.against(self, fit: Fit, marker: Size, lean: F64, center: Center) -> Estimate {
  influence = List.filled_by(@shares.size, at => @inverse[marker][at] - center.influence[at])
  variance = influence[marker] - math.dot(influence, center.shares)
  Estimate {
    lean: rounded(lean),
    margin: fit.scatter.map(each => each.margin([marker], variance, influence)),

    // The marker's own part of the average is no evidence, so this leaves it out.
    support: @support(influence.map(each => each / (1.0 - center.shares[marker]))),
  }
}

// Returns each marker's lean from the group's average reading.
pub fn Network.against_group(self, fit: Fit) -> List<Estimate> {
  center = Center { shares: @shares, influence: @inverse.map(row => math.dot(row, @shares)) }
  List.filled_by(@shares.size, marker => @against(fit, marker, fit.leans[marker], center))
}

// Returns the average of all these markers' readings, whoever the other reader was.
pub fn Network.center_of(self, members: [Size]) -> Center {
  readings = members.sum(member => @essay_counts[member])
  var shares = List.filled(@shares.size, 0.0), influence = List.filled(@shares.size, 0.0)
  for member in members {
    shares[member] = F64(@essay_counts[member]) / F64(readings)
    for at, cell in @inverse[member] { influence[at] += cell * shares[member] }
  }

  Center { shares, influence }
}

// Returns a marker's lean in the same fit, with zero moved to `center`. That has to have someone
// else's readings in it.
pub fn Network.against_center(self, fit: Fit, marker: Size, center: Center) -> Estimate {
  @against(fit, marker, fit.leans[marker] - math.dot(fit.leans, center.shares), center)
}

// Returns how much more `a` gives than `b` does.
pub fn Network.between(self, fit: Fit, a: Size, b: Size) -> Estimate {
  require a != b

  influence = List.filled_by(@shares.size, at => @inverse[a][at] - @inverse[b][at])
  variance = influence[a] - influence[b]
  Estimate {
    lean: rounded(fit.leans[a] - fit.leans[b]),
    margin: fit.scatter.map(each => each.margin([a, b], variance, influence)),
    support: @support(influence),
  }
}
