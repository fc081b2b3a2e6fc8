import random
import ./chains

fn fitted(marker_count: Size, essays: [(Size, Size, Int)]) -> (Network, Fit) {
  network = Network.new(marker_count, essays.map(((a, b, _)) => (a, b)))
  fit = network.fit(essays.map(((_, _, gap)) => Points(gap)))
  (network, fit)
}

test "two markers get the paired t interval, widened for checking each essay against the others" {
  // The mean is -3, and the margin is 2.776 * sqrt(2.5 / 5) * sqrt(5 / 4).
  (network, fit) = fitted(2, [(0, 1, -1), (0, 1, -2), (1, 0, 3), (0, 1, -4), (1, 0, 5)])
  expect network.between(fit, 0, 1) == Estimate { lean: -3, margin: 2.19, support: 5 }
  expect network.against_group(fit)[1] == Estimate { lean: 1.5, margin: 1.1, support: 5 }
}

test "differences add up along a chain, and its support is its weakest link's" {
  (network, fit) = fitted(3, [(0, 1, 1), (0, 1, 3), (1, 2, 4), (1, 2, 5), (1, 2, 6)])

  // The essays move it by 2/2, 2/2, 1.5/3, 0 and 1.5/3, so the margin is 3.182 * sqrt(2.5).
  expect network.between(fit, 0, 2) == Estimate { lean: 7, margin: 5.03, support: 2 }
}

test "there's no margin if nothing can be checked" {
  (network, fit) = fitted(3, [(0, 1, 1), (1, 2, 4)])
  expect network.against_group(fit).all(estimate => estimate.margin is none)
}

test "critical values match the printed table" {
  (degrees, printed) = each((1, 12.706), (11, 2.201), (20, 2.086), (60, 2.0), (1000, 1.962))
  expect (critical_value(degrees) - printed).abs() < 0.001
}

type MarkerOfFive = Int where 0 <= it < 5

// Returns the drawn essays, after four that connect all five markers.
fn connected(drawn: [(MarkerOfFive, MarkerOfFive, i8)]) -> List<(Size, Size, Int)> {
  var essays: List<(Size, Size, Int)> = [(0, 1, 2), (1, 2, -3), (2, 3, 0), (3, 4, 5)]
  for (a, b, gap) in drawn {
    if a != b { essays.push((a, b, gap)) }
  }

  essays
}

test "leans agree with taking turns to average essays and markers" (
  drawn: List<(MarkerOfFive, MarkerOfFive, i8)>,
) {
  essays = connected(drawn)

  // In the model, the first reader gave `gap` points and the second gave none.
  var model = List.filled(5, 0.0)
  for _ in 0..3000 {
    var sums = List.filled(5, 0.0), counts = List.filled(5, 0.0)
    for (a, b, gap) in essays {
      worth = (F64(gap) - model[a] - model[b]) / 2.0
      for (marker, points) in [(a, F64(gap)), (b, 0.0)] {
        sums[marker] += points - worth
        counts[marker] += 1.0
      }
    }

    model = List.filled_by(5, marker => sums[marker] / counts[marker])
  }

  center = math.sum_of(essays, ((a, b, _)) => model[a] + model[b]) / F64(2 * essays.size)
  (network, fit) = fitted(5, essays)
  for marker, estimate in network.against_group(fit) {
    expect (F64(estimate.lean) - (model[marker] - center)).abs() < 0.0051
  }
}

// Returns how far `estimate` moves for a point on each essay, which is that essay's say in it.
fn says(essays: [(Size, Size, Int)], estimate: fn([F64]) -> F64) -> List<F64> {
  (network, _) = fitted(5, essays)
  List.filled_by(essays.size, nudged => {
    gaps = List.filled_by(essays.size, at => Points(if at == nudged { 1 } else { 0 }))
    estimate(network.fit(gaps).leans)
  })
}

// The 95% margin of one essay, by the larger of the group's scatter and this marker's own.
fn spread_of(essays: [(Size, Size, Int)], leans: [F64], marker: Size) -> F64 {
  misses = essays.map(((a, b, gap)) => (a, b, (F64(gap) - leans[a] + leans[b]).powi(2)))
  own = misses.filter(((a, b, _)) => a == marker or b == marker)
  var variance = math.sum_of(misses, each => each.2) / F64(essays.size - 4)
  if own.size > 1 {
    variance = max(variance, math.sum_of(own, each => each.2) / F64(own.size - 1))
  }

  critical_value(essays.size - 4) * variance.sqrt()
}

// How far an essay's gap is from what a fit of all the others predicts, or from 0 if they can't.
fn surprise_of(essays: [(Size, Size, Int)], at: Size) -> F64 {
  (a, b, gap) = essays[at]
  others = essays[..at] + essays[at + 1..]
  if not chains.distances(others.map(each => (each.0, each.1)), a).has(b) { return F64(gap) }

  (_, fit) = fitted(5, others)
  F64(gap) - (fit.leans[a] - fit.leans[b])
}

// The margin of an estimate in which the essays have this much say.
fn margin_of(essays: [(Size, Size, Int)], say: [F64], spread: F64) -> F64 {
  moves = List.filled_by(essays.size, at => say[at] * surprise_of(essays, at))
  by_essays = critical_value(essays.size - 4) * math.dot(moves, moves).sqrt()
  max(spread * math.dot(say, say).sqrt(), by_essays)
}

test "support and margin follow from each essay's say" (
  drawn: List<(MarkerOfFive, MarkerOfFive, i8)>,
  marker: MarkerOfFive,
  colleague: MarkerOfFive,
) {
  essays = connected(drawn + [(0, 2, 1)])
  (network, fit) = fitted(5, essays)
  var estimate = network.against_group(fit)[marker], say = says(essays, leans => leans[marker])
  var spread = spread_of(essays, fit.leans, marker)

  // Against the group, the support is that of the distance from everyone else's readings.
  var others = F64(essays.sum(((a, b, _)) => if a == marker or b == marker { 1 } else { 2 }))
    / F64(2 * essays.size)
  if colleague != marker {
    estimate = network.between(fit, marker, colleague)
    say = says(essays, leans => leans[marker] - leans[colleague])
    spread = max(spread, spread_of(essays, fit.leans, colleague))
    others = 1.0
  }

  heaviest = say.map(each => each.abs()).max() else panic("there are essays")
  expect (F64(estimate.support) - others / heaviest).abs() < 0.0501
  margin = estimate.margin else panic("one essay is spare")
  expect (F64(margin) - margin_of(essays, say, spread)).abs() < 0.00501
}

// `readers` has a marker once for each of their readings.
fn lean_from(readers: [Size], leans: [F64], marker: Size) -> F64 {
  leans[marker] - math.sum_of(readers, reader => leans[reader]) / F64(readers.size)
}

test "with zero moved to some markers' readings, the lean and its margin follow from each say" (
  drawn: List<(MarkerOfFive, MarkerOfFive, i8)>,
  marker: MarkerOfFive,
  is_member: [Bool; 5],
) {
  essays = connected(drawn + [(0, 2, 1)])
  members = List.filled_by(5, at => Size(at)).filter(at => is_member[at] or at == marker)
  if members.size == 1 { return }

  readers = essays.flat_map(((a, b, _)) => [a, b]).filter(reader => members.has(reader))
  (network, fit) = fitted(5, essays)
  estimate = network.against_center(fit, marker, network.center_of(members))
  expect (F64(estimate.lean) - lean_from(readers, fit.leans, marker)).abs() < 0.00501

  say = says(essays, leans => lean_from(readers, leans, marker))
  margin = estimate.margin else panic("one essay is spare")
  expect (F64(margin) - margin_of(essays, say, spread_of(essays, fit.leans, marker))).abs()
    < 0.00501
}

test "margins cover the true lean about 95 times in 100" {
  var rng = random.new(1), covered = 0
  truth = [-2.0, -1.0, 0.0, 1.0, 2.0]
  for _ in 0..400 {
    var pairs = List<Pair>(), gaps = List<Points>()
    for at in 0..60 {
      (a, b) = (at % 5, (at + 1) % 5)
      pairs.push((a, b))
      gaps.push(rounded(truth[a] - truth[b] + 3.0 * rng.normal()))
    }

    network = Network.new(5, pairs)
    for marker, estimate in network.against_group(network.fit(gaps)) {
      miss = (F64(estimate.lean) - truth[marker]).abs()
      if estimate.margin is some(margin) and miss <= F64(margin) { covered += 1 }
    }
  }

  expect 1880 <= covered <= 1950  // of 2,000
}

test "no margin is narrower than the scatter of the essays, each by its say in the estimate" (
  drawn: List<(MarkerOfFive, MarkerOfFive, i8)>,
  marker: MarkerOfFive,
  colleague: MarkerOfFive,
) {
  essays = connected(drawn + [(0, 2, 1)])
  (network, fit) = fitted(5, essays)
  other = if colleague == marker { (marker + 1) % 5 } else { colleague }
  circle: List<Size> = [marker, other]
  readers = essays.flat_map(((a, b, _)) => [a, b]).filter(reader => circle.has(reader))
  misses = essays.map(((a, b, gap)) => F64(gap) - fit.leans[a] + fit.leans[b])
  for (estimate, say) in [
    (network.against_group(fit)[marker], says(essays, leans => leans[marker])),
    (
      network.against_center(fit, marker, network.center_of(circle)),
      says(essays, leans => lean_from(readers, leans, marker)),
    ),
    (network.between(fit, marker, other), says(essays, leans => leans[marker] - leans[other])),
  ] {
    pulls = List.filled_by(essays.size, at => say[at] * misses[at])
    margin = estimate.margin else panic("one essay is spare")
    expect F64(margin) > 1.959 * math.dot(pulls, pulls).sqrt() - 0.005
  }
}

// Whose essays scatter four times as much as the others'.
type Erratic = marker(MarkerOfFive) | pair(MarkerOfFive)

test "margins cover the true lean 92 times in 100, whichever marker or pair is erratic" {
  // The markers stand in a line, and the links in its middle have the fewest essays.
  counts = [40, 12, 12, 40]
  erratic = if each(true, false) { Erratic.marker(each(0..5)) } else { Erratic.pair(each(0..4)) }
  var pairs = List<Pair>()
  for a, count in counts { pairs.grow_by(count, (a, a + 1)) }
  network = Network.new(5, pairs)
  circle = network.center_of([0, 1, 2])

  // Nobody leans. The first marker is compared with the group, a circle and each colleague.
  var rng = random.new(1), missed = List.filled(6, 0)
  for _ in 0..2000 {
    var gaps = List<Points>()
    for (a, b) in pairs {
      is_erratic = erratic == :marker(a) or erratic == :marker(b) or erratic == :pair(a)
      gaps.push(rounded(rng.normal() * if is_erratic { 8.0 } else { 2.0 }))
    }

    fit = network.fit(gaps)
    estimates = List.filled_by(4, at => network.between(fit, 0, at + 1))
      + [network.against_group(fit)[0], network.against_center(fit, 0, circle)]
    for at, estimate in estimates {
      if estimate.lean.abs() > (estimate.margin else 0) { missed[at] += 1 }
    }
  }

  expect missed.all(count => count <= 160)  // of 2,000
}
