// Lemmas about two studies whose essays have the same readers and the same gaps.
part of study

spec fn have_same_readers(a: Essay, b: Essay) -> Bool {
  a.first.marker == b.first.marker and a.second.marker == b.second.marker
}

spec fn line_up(a: [Essay], b: [Essay]) -> Bool {
  a.size == b.size and every at, essay in a { have_same_readers(essay, b[at]) }
}

proof fn same_counts(a: [Essay], b: [Essay], marker: Marker, colleague: Marker) {
  require chains.links_of(a) == chains.links_of(b)

  claim line_up(a, b)
  claim chains.count_read(a, marker) == chains.count_read(b, marker)
  claim chains.count_shared(a, marker, colleague) == chains.count_shared(b, marker, colleague)

  if a.size > 0 {
    same_counts(a[..a.size - 1], b[..b.size - 1], marker, colleague)
  }
}

proof fn same_own_essays(a: [Essay], b: [Essay], members: [Marker], measure: Measure) {
  require line_up(a, b)
  require every at, essay in a {
    if members.has(essay.first.marker) { gap_of(essay, measure) == gap_of(b[at], measure) }
  }

  claim line_up(read_in(members, a), read_in(members, b))
  claim every at, essay in read_in(members, a) {
    gap_of(essay, measure) == gap_of(read_in(members, b)[at], measure)
  }

  if a.size > 0 {
    same_own_essays(a[..a.size - 1], b[..b.size - 1], members, measure)
  }
}

spec fn fit_alike(a: Group, b: Group, measure: Measure) -> Bool {
  identical(a.network, b.network)
    and identical(a.circles, b.circles)
    and if a.results.get(measure) is some(was) and b.results.get(measure) is some(now) {
      identical(was.fit, now.fit) and was.estimates == now.estimates
    }
}

proof fn same_group(
  was: Group,
  now: Group,
  members: [Marker],
  a: [Essay],
  b: [Essay],
  measure: Measure,
  minimum: Minimum,
) {
  require is_fitted(was, members, a, minimum), is_fitted(now, members, b, minimum), line_up(a, b)
  require every at, member in members {
    every earlier in 0..at { members[earlier] != member }
  }

  require every at, essay in a {
    if members.has(essay.first.marker) { gap_of(essay, measure) == gap_of(b[at], measure) }
  }

  claim fit_alike(was, now, measure)

  same_own_essays(a, b, members, measure)
  if was.results.get(measure) is some(first) and now.results.get(measure) is some(second) {
    prove are_fitted(first, was.network, read_in(members, a), measure)
    prove are_fitted(second, now.network, read_in(members, b), measure)
  }
}

proof fn same_fit(before: Study, after: Study, marker: Marker, measure: Measure) {
  require keeps_gaps(before, after, marker, measure)

  claim every each: Marker { before.seats.get(each) == after.seats.get(each) }
  claim if before.seats.get(marker) is some(seat) {
    seat.group < before.groups.size
      and seat.group < after.groups.size
      and fit_alike(before.groups[seat.group], after.groups[seat.group], measure)
  }

  if before.seats.get(marker) is some(seat) {
    members = before.members[seat.group]
    same_group(
      before.groups[seat.group],
      after.groups[seat.group],
      members,
      before.sheet.essays,
      after.sheet.essays,
      measure,
      before.minimum,
    )
  }
}

proof fn same_direct_gap(
  before: Study,
  after: Study,
  marker: Marker,
  colleague: Marker,
  measure: Measure,
) {
  require keeps_gaps(before, after, marker, measure)

  claim direct_gap(before.sheet.essays, marker, colleague, measure)
    == direct_gap(after.sheet.essays, marker, colleague, measure)

  links = chains.links_of(before.sheet.essays)
  same_counts(before.sheet.essays, after.sheet.essays, marker, colleague)
  prove every at, essay in before.sheet.essays {
    if chains.joins(essay, marker, colleague) { chains.connects(links, marker, essay.first.marker) }
  } by {
    prove links[at] == (essay.first.marker, essay.second.marker)
    chains.link_connects(links, marker, essay.first.marker)
  }
}
