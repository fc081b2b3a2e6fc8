// A sheet with its estimates, and the comparisons that can be drawn from them.
part proofs/study

import ./chains
import ./circles
import ./fit { Center, Estimate, Fit, Network, rounded }
import ./score { Points }
import ./sheet { Essay, Marker, Measure, Sheet }
import ./verdict { Finding, Minimum }

// A group's results on one measure.
data Results { average: F64, gaps: ProofOnly<List<Points>>, fit: Fit, estimates: List<Estimate> }

// Markers whom it would take the minimum of essays to part, as positions in their group.
data Circle { members: List<Size>, center: Center }

// Markers whom chains connect. Each group is estimated from its own essays alone.
data Group { network: Network, circles: List<Circle>, results: Map<Measure, Results> }

// Where a marker is: in which group, and at which position in its Network.
data Seat { group: Size, position: Size }

pub type Study {
  pub readonly sheet: Sheet,
  pub readonly minimum: Minimum,
  members: List<List<Marker>>,
  groups: List<Group>,
  seats: Map<Marker, Seat>,
}
  claim @members == chains.groups(chains.links_of(@sheet.essays), @sheet.markers.size)
  claim are_seated(@members, @seats)
  claim @groups.size == @members.size
    and every at, group in @groups { is_fitted(group, @members[at], @sheet.essays, @minimum) }

spec fn are_seated(members: [List<Marker>], seats: Map<Marker, Seat>) -> Bool {
  (every group, markers in members {
    every position, marker in markers {
      seats.get(marker) is some(seat) and seat.group == group and seat.position == position
    }
  })
    and every marker, seat in seats {
      members.get(seat.group) is some(markers) and markers.get(seat.position) == marker
    }
}

spec fn read_in(members: [Marker], essays: [Essay]) -> [Essay] {
  essays.filter(essay => members.has(essay.first.marker))
}

spec fn gap_of(essay: Essay, measure: Measure) -> Int {
  sheet.given(essay.first, measure) - sheet.given(essay.second, measure)
}

// The group's estimates come from all of its own essays and no others, and of each essay only from
// who read it and the gap between their scores.
spec fn is_fitted(group: Group, members: [Marker], essays: [Essay], minimum: Minimum) -> Bool {
  own = read_in(members, essays)
  pairs = group.network.pairs
  pairs.size == own.size
    and pairs.size > 0
    and (every at, (a, b) in pairs {
      members.get(a) == own[at].first.marker and members.get(b) == own[at].second.marker
    })
    and Network.new(members.size, pairs) returns _
    and identical(group.network, Network.new(members.size, pairs))
    and find_circles(group.network, members.size, minimum) returns _
    and identical(group.circles, find_circles(group.network, members.size, minimum))
    and every measure, results in group.results { are_fitted(results, group.network, own, measure) }
}

spec fn are_fitted(results: Results, network: Network, own: [Essay], measure: Measure) -> Bool {
  results.gaps.size == own.size
    and (every at, gap in results.gaps { gap.units == gap_of(own[at], measure) })
    and network.fit(results.gaps) returns _
    and identical(results.fit, network.fit(results.gaps))
    and network.against_group(results.fit) returns _
    and results.estimates == network.against_group(results.fit)
}

// One marker beside the rest of their group. The averages are of the original scores.
pub data Standing {
  marker: Marker,
  measure: Measure,
  group: Size,
  gave: Points,
  // What the other readers of the same essays gave.
  others_gave: Points,
  group_gave: Points,
  // The part of the distance from the group's average that the marker's lean doesn't explain.
  work: Points,
  finding: Finding,
}

// One marker beside one colleague. The lean is how much more the marker gives.
pub data Comparison {
  marker: Marker,
  colleague: Marker,
  measure: Measure,
  // These averages are over the essays that both read. If there are none, each is over all of that
  // marker's own.
  gave: Points,
  colleague_gave: Points,
  finding: Finding,
}

// How the essays that a marker received compare with the group's.
pub type Pile = weaker | stronger

// Returns the mean of `points` for the essays at these positions.
fn average(essays: [Essay], chosen: [Size], points: fn(Essay) -> Points) -> F64 {
  require chosen.size > 0

  F64(chosen.sum(at => points(essays[at]))) / F64(chosen.size)
}

fn fit_measure(network: Network, essays: [Essay], chosen: [Size], measure: Measure) -> Results {
  claim are_fitted(result, network, chosen.map(at => essays[at]), measure)

  points = chosen.map(at => (essays[at].first.points(measure), essays[at].second.points(measure)))
  gaps = points.map(((first, second)) => first - second)
  fitted = network.fit(gaps)
  Results {
    average: F64(points.sum(((first, second)) => first + second)) / F64(2 * points.size),
    gaps: proof_only(gaps),
    estimates: network.against_group(fitted),
    fit: fitted,
  }
}

// This leaves out a circle of one, and one that's the whole group, since neither checks anything.
fn find_circles(network: Network, marker_count: Size, minimum: Minimum) -> List<Circle> {
  circles.find(marker_count, network.pairs, minimum)
    .filter(members => 1 < members.size < marker_count)
    .map(members => Circle { members, center: network.center_of(members) })
}

// Returns the lean of the marker at this position from their circle's average reading.
fn against_circle(network: Network, all: [Circle], fitted: Fit, position: Size) -> Estimate? {
  circle = try all.first_where(each => each.members.has(position))
  network.against_center(fitted, position, circle.center)
}

fn fit_group(
  scores: Sheet,
  seats: Map<Marker, Seat>,
  members: [Marker],
  chosen: [Size],
  minimum: Minimum,
) -> Group {
  proved require every at in chosen { at < scores.essays.size }
  proved require chosen.map(at => scores.essays[at]) == read_in(members, scores.essays)
  proved require chains.is_group(members, chains.links_of(scores.essays))
  proved require every position, marker in members { seats.get(marker)?.position == position }

  claim is_fitted(result, members, scores.essays, minimum)

  essays = scores.essays
  prove every at in chosen {
    members.has(essays[at].first.marker) and members.has(essays[at].second.marker)
  } by {
    chains.link_connects(chains.links_of(essays), essays[at].first.marker, essays[at].second.marker)
  }

  pairs = chosen.map(
    at => (seats[essays[at].first.marker].position, seats[essays[at].second.marker].position)
  )
  network = Network.new(members.size, pairs)

  var results = Map<Measure, Results>()
  for measure in scores.measures() {
    invariant every done, each in results {
      are_fitted(each, network, read_in(members, essays), done)
    }

    results[measure] = fit_measure(network, essays, chosen, measure)
  }

  Group { network, circles: find_circles(network, members.size, minimum), results }
}

fn assign_seats(members: [List<Marker>]) -> Map<Marker, Seat> {
  proved require chains.are_apart(members)
  proved require every markers in members {
    every at, marker in markers {
      every earlier in 0..at { markers[earlier] != marker }
    }
  }

  claim are_seated(members, result)

  var seats = Map<Marker, Seat>()
  for group, markers in members {
    invariant are_seated(members[..group], seats)

    for position, marker in markers {
      invariant are_seated(members[..group] + [markers[..position]], seats)

      seats[marker] = Seat { group, position }
    }
  }

  seats
}

// Returns the positions of each group's essays.
fn essays_by_group(
  essays: [Essay],
  members: [List<Marker>],
  seats: Map<Marker, Seat>,
) -> List<List<Size>> {
  proved require are_seated(members, seats)

  claim result.size == members.size
  claim every group, chosen in result {
    (every at in chosen { at < essays.size })
      and chosen.map(at => essays[at]) == read_in(members[group], essays)
  }

  var found = List.filled(members.size, List<Size>())
  for at, essay in essays {
    invariant every group, chosen in found {
      (every each in chosen { each < essays.size })
        and chosen.map(each => essays[each]) == read_in(members[group], essays[..at])
    }

    found[seats[essay.first.marker].group].push(at)
  }

  found
}

pub fn Study.new(take scores: Sheet, minimum: Minimum) -> Study {
  claim result.sheet == old scores and result.minimum == minimum

  members = chains.groups(chains.links(scores.essays), scores.markers.size)
  seats = assign_seats(members)
  essays_of = essays_by_group(scores.essays, members, seats)
  groups = List.filled_by(
    members.size,
    at => fit_group(scores, seats, members[at], essays_of[at], minimum),
  )
  Study { sheet: scores, minimum, members, groups, seats }
}

pub fn Study.group_count(self) -> Size { @groups.size }

// The finding follows from the group's fit, and nobody is called strict or generous unless their
// lean from their circle bears that out.
spec fn is_judged_in_group(standing: Standing, study: Study) -> Bool {
  finding = standing.finding
  some(seat) = study.seats.get(standing.marker) else return false
  some(group) = study.groups.get(seat.group) else return false
  some(results) = group.results.get(standing.measure) else return false
  some(estimate) = results.estimates.get(seat.position) else return false
  if not (against_circle(group.network, group.circles, results.fit, seat.position) returns _) {
    return false
  }

  in_circle = against_circle(group.network, group.circles, results.fit, seat.position)
  standing.group == seat.group
    and finding == verdict.judge(finding.shared, study.minimum, estimate).checked_by(in_circle)
    and if in_circle is some(within) { verdict.bears_out(within, finding.verdict) }
}

pub fn Study.standing(self, marker: Marker, measure: Measure) -> Standing {
  claim result.marker == marker and result.measure == measure
  claim is_judged_in_group(result, self)
  claim result.finding.shared == chains.count_read(@sheet.essays, marker)
  claim if result.finding.verdict is :strict | :generous {
    chains.count_read(@sheet.essays, marker) >= @minimum
  }

  own = chains.read_by(@sheet.essays, marker)
  seat = @seats[marker]
  group = @groups[seat.group]
  results = group.results[measure]
  gave = average(@sheet.essays, own, essay => essay.reading_by(marker).points(measure))
  others_gave = average(@sheet.essays, own, essay => essay.other_than(marker).points(measure))
  Standing {
    marker,
    measure,
    group: seat.group,
    gave: rounded(gave),
    others_gave: rounded(others_gave),
    group_gave: rounded(results.average),
    work: rounded(gave - results.average - results.fit.leans[seat.position]),
    finding: verdict.judge(own.size, @minimum, results.estimates[seat.position])
      .checked_by(against_circle(group.network, group.circles, results.fit, seat.position)),
  }
}

// Every marker's standing on the total, in the order of `Sheet.markers`.
pub fn Study.standings(self) -> List<Standing> {
  claim result.size == @sheet.markers.size
  claim every marker, standing in result { standing == @standing(marker, :total) }

  List.filled_by(@sheet.markers.size, marker => @standing(marker, :total))
}

// Two markers are shown in the same group exactly when a chain of shared essays connects them.
pub proof fn groups_follow_chains(study: Study, a: Marker, b: Marker, measure: Measure) {
  claim if study.standing(a, measure) returns ours and study.standing(b, measure) returns theirs {
    (ours.group == theirs.group) == chains.connects(chains.links_of(study.sheet.essays), a, b)
  }

  if study.seats.get(a) is some(seat) {
    prove chains.is_group(study.members[seat.group], chains.links_of(study.sheet.essays))
    prove study.members[seat.group].has(a)
    prove study.members[seat.group].has(b) == (study.seats.get(b)?.group == seat.group)
  }
}

pub fn Standing.estimate(self) -> Estimate {
  @finding.estimate else panic("a marker is connected to their own group")
}

// This is a verdict too, so it needs as many essays as one on the marker does.
pub fn Standing.pile(self) -> Pile? {
  claim if result is not none { @finding.verdict is :unclear | :strict | :generous }

  if @finding.verdict is :no_chain | :too_few | :thin_chain { return none }
  margin = try @estimate().margin
  if @work < -margin { :weaker } else if @work > margin { :stronger } else { none }
}

fn Study.estimate_between(self, marker: Marker, colleague: Marker, measure: Measure) -> Estimate {
  require @seats[marker].group == @seats[colleague].group

  group = @groups[@seats[marker].group]
  group.network.between(
    group.results[measure].fit,
    @seats[marker].position,
    @seats[colleague].position,
  )
}

// How much more the marker gave than the colleague, in all, on the essays that both read.
spec fn direct_gap(essays: [Essay], marker: Marker, colleague: Marker, measure: Measure) -> Int {
  essays.filter(essay => chains.joins(essay, marker, colleague)).sum(essay => {
    if essay.first.marker == marker { gap_of(essay, measure) } else { -gap_of(essay, measure) }
  })
}

// Nobody is called stricter than a colleague unless they gave less on the essays that both read.
spec fn agrees_with_scores(comparison: Comparison, essays: [Essay]) -> Bool {
  gap = direct_gap(essays, comparison.marker, comparison.colleague, comparison.measure)
  (if comparison.finding.verdict is :strict { gap < 0 })
    and if comparison.finding.verdict is :generous { gap > 0 }
}

// The finding follows from the group's fit, and from the count and the gaps of the shared essays.
spec fn is_judged(comparison: Comparison, study: Study) -> Bool {
  (marker, colleague, measure) = (comparison.marker, comparison.colleague, comparison.measure)
  finding = comparison.finding
  (if finding.estimate is some(estimate) {
    study.seats.get(marker) is some(ours)
      and study.seats.get(colleague) is some(theirs)
      and ours.group == theirs.group
      and ours.position != theirs.position
      and study.groups.get(ours.group) is some(group)
      and group.results.get(measure) is some(results)
      and group.network.between(results.fit, ours.position, theirs.position) returns _
      and estimate == group.network.between(results.fit, ours.position, theirs.position)
  })
    and any seen: Points {
      seen.units == direct_gap(study.sheet.essays, marker, colleague, measure)
        and finding == verdict.judge(finding.shared, study.minimum, finding.estimate, seen)
    }
}

fn Study.compare(
  self,
  marker: Marker,
  colleague: Marker,
  measure: Measure,
  is_connected: Bool,
) -> Comparison {
  claim result.marker == marker and result.colleague == colleague
  claim result.finding.shared == chains.count_shared(@sheet.essays, marker, colleague)
  claim result.finding.minimum == @minimum
  claim (result.finding.estimate is not none) == is_connected
  claim result.measure == measure and is_judged(result, self)
  claim agrees_with_scores(result, @sheet.essays)

  estimate: Estimate? = if is_connected {
    @estimate_between(marker, colleague, measure)
  } else {
    none
  }

  shared = chains.shared_by(@sheet.essays, marker, colleague)
  seen = shared.sum(at => @sheet.essays[at].gap(marker, measure))
  prove seen.units == direct_gap(@sheet.essays, marker, colleague, measure)
  Comparison {
    marker,
    colleague,
    measure,
    gave: @average_given(marker, measure, shared),
    colleague_gave: @average_given(colleague, measure, shared),
    finding: verdict.judge(shared.size, @minimum, estimate, seen),
  }
}

fn Study.average_given(self, marker: Marker, measure: Measure, shared: [Size]) -> Points {
  chosen = if shared.is_empty() { chains.read_by(@sheet.essays, marker) } else { copy shared }
  rounded(average(@sheet.essays, chosen, essay => essay.reading_by(marker).points(measure)))
}

// Compares a marker with each of the others, in the order of `Sheet.markers`.
pub fn Study.comparisons(self, marker: Marker, measure: Measure) -> List<Comparison> {
  claim if marker < @sheet.markers.size { result.size == @sheet.markers.size - 1 }
  claim every each in result { each.colleague < @sheet.markers.size }
  claim every each in result {
    each.marker == marker
      and each.finding.shared == chains.count_shared(@sheet.essays, marker, each.colleague)
  }

  claim every each in result {
    (each.finding.estimate is not none)
      == chains.connects(chains.links_of(@sheet.essays), marker, each.colleague)
  }

  claim every each in result {
    if each.finding.verdict is :strict | :generous {
      chains.count_shared(@sheet.essays, marker, each.colleague) >= @minimum
    }
  }

  claim every at, each in result {
    each.colleague == (if at < marker { at } else { at + 1 })
      and each.measure == measure
      and is_judged(each, self)
  }

  claim every each in result { agrees_with_scores(each, @sheet.essays) }

  reached = chains.distances(chains.links(@sheet.essays), marker)
  var found = List<Comparison>()
  for colleague in 0..@sheet.markers.size {
    invariant found.size == if colleague > marker { colleague - 1 } else { colleague }

    if colleague != marker {
      found.push(@compare(marker, colleague, measure, reached.has(colleague)))
    }
  }

  found
}

// The same markers read the same essays, and wherever a chain from this marker reaches, the two
// scores of each essay are as far apart as they were. So any essay may have been made weaker or
// stronger, and those that no chain reaches may have any scores at all.
pub spec fn keeps_gaps(before: Study, after: Study, marker: Marker, measure: Measure) -> Bool {
  links = chains.links_of(before.sheet.essays)
  before.minimum == after.minimum
    and before.sheet.markers.size == after.sheet.markers.size
    and before.sheet.essays.size == after.sheet.essays.size
    and links == chains.links_of(after.sheet.essays)
    and every at, essay in before.sheet.essays {
      if chains.connects(links, marker, essay.first.marker) {
        gap_of(essay, measure) == gap_of(after.sheet.essays[at], measure)
      }
    }
}

// Neither the quality of the work nor another group's scores can change a marker's lean, its margin
// or the verdict on them.
pub proof fn only_gaps_decide_a_standing(
  before: Study,
  after: Study,
  marker: Marker,
  measure: Measure,
) {
  require keeps_gaps(before, after, marker, measure)

  claim if before.standing(marker, measure) returns was
      and after.standing(marker, measure) returns now {
    now.finding == was.finding
  }

  same_counts(before.sheet.essays, after.sheet.essays, marker, marker)
  same_fit(before, after, marker, measure)
}

// Nor can they change how a marker compares with any colleague.
pub proof fn only_gaps_decide_a_comparison(
  before: Study,
  after: Study,
  marker: Marker,
  measure: Measure,
  at: Size,
) {
  require keeps_gaps(before, after, marker, measure)

  claim if before.comparisons(marker, measure) returns was
      and after.comparisons(marker, measure) returns now {
    if at < was.size and at < now.size {
      now[at].colleague == was[at].colleague and now[at].finding == was[at].finding
    }
  }

  colleague = if at < marker { at } else { at + 1 }
  if colleague < before.sheet.markers.size {
    same_counts(before.sheet.essays, after.sheet.essays, marker, colleague)
    same_fit(before, after, marker, measure)
    same_direct_gap(before, after, marker, colleague, measure)
  }
}
