// A sheet with its estimates, and the comparisons that can be drawn from them.
import ./chains
import ./fit { Estimate, Fit, Network, rounded }
import ./score { Points }
import ./sheet { Essay, Marker, Measure, Sheet }
import ./verdict { Finding, Minimum }

// A group's results on one measure.
data Results { average: F64, fit: Fit, estimates: List<Estimate> }

// Markers whom chains connect. Each group is estimated from its own essays alone.
data Group { network: Network, results: Map<Measure, Results> }

// Where a marker is: in which group, and at which position in its Network.
data Seat { group: Size, position: Size }

pub type Study {
  pub readonly sheet: Sheet,
  pub readonly minimum: Minimum,
  groups: List<Group>,
  seats: Map<Marker, Seat>,
}

// One marker beside the rest of their group. The averages are of the original scores.
pub data Standing {
  marker: Marker,
  measure: Measure,
  group: Size,
  gave: Points,
  // What the other readers of the same essays gave.
  others_gave: Points,
  group_gave: Points,
  // The part of the distance from the group's average that the marker's lean doesn't explain.
  work: Points,
  finding: Finding,
}

// One marker beside one colleague. The lean is how much more the marker gives.
pub data Comparison {
  marker: Marker,
  colleague: Marker,
  measure: Measure,
  // These averages are over the essays that both read. If there are none, each is over all of that
  // marker's own.
  gave: Points,
  colleague_gave: Points,
  finding: Finding,
}

// How the essays that a marker received compare with the group's.
pub type Pile = weaker | stronger

// Returns the mean of `points` for the essays at these positions.
fn average(essays: [Essay], chosen: [Size], points: fn(Essay) -> Points) -> F64 {
  require chosen.size > 0

  F64(chosen.sum(at => points(essays[at]))) / F64(chosen.size)
}

fn fit_group(scores: Sheet, seats: Map<Marker, Seat>, size: Size, chosen: [Size]) -> Group {
  essays = scores.essays
  pairs = chosen.map(
    at => (seats[essays[at].first.marker].position, seats[essays[at].second.marker].position)
  )
  network = Network.new(size, pairs)

  var results = Map<Measure, Results>()
  for measure in scores.measures() {
    points = chosen.map(at => (essays[at].first.points(measure), essays[at].second.points(measure)))
    fitted = network.fit(points.map(((first, second)) => first - second))
    results[measure] = Results {
      average: F64(points.sum(((first, second)) => first + second)) / F64(2 * points.size),
      estimates: network.against_group(fitted),
      fit: fitted,
    }
  }

  Group { network, results }
}

pub fn Study.new(take scores: Sheet, minimum: Minimum) -> Study {
  claim result.sheet == old scores and result.minimum == minimum

  members = chains.groups(chains.links(scores.essays), scores.markers.size)
  var seats = Map<Marker, Seat>()
  for group, markers in members {
    for position, marker in markers { seats[marker] = Seat { group, position } }
  }

  var essays_of = List.filled(members.size, List<Size>())
  for at, essay in scores.essays { essays_of[seats[essay.first.marker].group].push(at) }

  groups =
    List.filled_by(members.size, at => fit_group(scores, seats, members[at].size, essays_of[at]))
  Study { sheet: scores, minimum, groups, seats }
}

pub fn Study.group_count(self) -> Size { @groups.size }

pub fn Study.standing(self, marker: Marker, measure: Measure) -> Standing {
  claim result.marker == marker and result.measure == measure
  claim result.finding.shared == chains.count_read(@sheet.essays, marker)
  claim if result.finding.verdict is :strict | :generous {
    chains.count_read(@sheet.essays, marker) >= @minimum
  }

  own = chains.read_by(@sheet.essays, marker)
  seat = @seats[marker]
  results = @groups[seat.group].results[measure]
  gave = average(@sheet.essays, own, essay => essay.reading_by(marker).points(measure))
  others_gave = average(@sheet.essays, own, essay => essay.other_than(marker).points(measure))
  Standing {
    marker,
    measure,
    group: seat.group,
    gave: rounded(gave),
    others_gave: rounded(others_gave),
    group_gave: rounded(results.average),
    work: rounded(gave - results.average - results.fit.leans[seat.position]),
    finding: verdict.judge(own.size, @minimum, results.estimates[seat.position]),
  }
}

// Every marker's standing on the total, in the order of `Sheet.markers`.
pub fn Study.standings(self) -> List<Standing> {
  List.filled_by(@sheet.markers.size, marker => @standing(marker, :total))
}

pub fn Standing.estimate(self) -> Estimate {
  @finding.estimate else panic("a marker is connected to their own group")
}

// This is a verdict too, so it needs as many essays as one on the marker does.
pub fn Standing.pile(self) -> Pile? {
  claim if result is not none { @finding.verdict is :unclear | :strict | :generous }

  if @finding.verdict is :no_chain | :too_few | :thin_chain { return none }
  margin = try @estimate().margin
  if @work < -margin { :weaker } else if @work > margin { :stronger } else { none }
}

fn Study.estimate_between(self, marker: Marker, colleague: Marker, measure: Measure) -> Estimate {
  require @seats[marker].group == @seats[colleague].group

  group = @groups[@seats[marker].group]
  group.network.between(
    group.results[measure].fit,
    @seats[marker].position,
    @seats[colleague].position,
  )
}

fn Study.compare(
  self,
  marker: Marker,
  colleague: Marker,
  measure: Measure,
  is_connected: Bool,
) -> Comparison {
  claim result.marker == marker and result.colleague == colleague
  claim result.finding.shared == chains.count_shared(@sheet.essays, marker, colleague)
  claim result.finding.minimum == @minimum
  claim (result.finding.estimate is not none) == is_connected

  estimate: Estimate? = if is_connected {
    @estimate_between(marker, colleague, measure)
  } else {
    none
  }

  shared = chains.shared_by(@sheet.essays, marker, colleague)
  seen = shared.sum(at => @sheet.essays[at].gap(marker, measure))
  Comparison {
    marker,
    colleague,
    measure,
    gave: @average_given(marker, measure, shared),
    colleague_gave: @average_given(colleague, measure, shared),
    finding: verdict.judge(shared.size, @minimum, estimate, seen),
  }
}

fn Study.average_given(self, marker: Marker, measure: Measure, shared: [Size]) -> Points {
  chosen = if shared.is_empty() { chains.read_by(@sheet.essays, marker) } else { copy shared }
  rounded(average(@sheet.essays, chosen, essay => essay.reading_by(marker).points(measure)))
}

// Compares a marker with each of the others, in the order of `Sheet.markers`.
pub fn Study.comparisons(self, marker: Marker, measure: Measure) -> List<Comparison> {
  claim if marker < @sheet.markers.size { result.size == @sheet.markers.size - 1 }
  claim every each in result {
    each.marker == marker
      and each.finding.shared == chains.count_shared(@sheet.essays, marker, each.colleague)
  }

  claim every each in result {
    (each.finding.estimate is not none)
      == chains.connects(chains.links_of(@sheet.essays), marker, each.colleague)
  }

  claim every each in result {
    if each.finding.verdict is :strict | :generous {
      chains.count_shared(@sheet.essays, marker, each.colleague) >= @minimum
    }
  }

  reached = chains.distances(chains.links(@sheet.essays), marker)
  var found = List<Comparison>()
  for colleague in 0..@sheet.markers.size {
    invariant found.size == if colleague > marker { colleague - 1 } else { colleague }

    if colleague != marker {
      found.push(@compare(marker, colleague, measure, reached.has(colleague)))
    }
  }

  found
}
