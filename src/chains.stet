// Which markers share essays, directly or through a chain of colleagues.
part proofs/chains

import ./sheet { Essay, Marker }

// The two readers of one essay. Chains are found from these alone, so no score can affect them.
pub type Link = (Marker, Marker)

pub spec fn links_of(essays: [Essay]) -> [Link] {
  essays.map(essay => (essay.first.marker, essay.second.marker))
}

pub fn links(essays: [Essay]) -> List<Link> {
  claim result == links_of(essays)

  essays.map(essay => (essay.first.marker, essay.second.marker))
}

spec fn is_linked(all: [Link], a: Marker, b: Marker) -> Bool { all.has((a, b)) or all.has((b, a)) }

// The markers lead from `start` to `end`, and each shares an essay with the next.
pub spec fn is_chain(markers: [Marker], all: [Link], start: Marker, end: Marker) -> Bool {
  markers.size > 0
    and markers[0] == start
    and markers[markers.size - 1] == end
    and every at in 1..markers.size { is_linked(all, markers[at - 1], markers[at]) }
}

spec data Chain { markers: List<Marker> }

pub spec fn connects(all: [Link], a: Marker, b: Marker) -> Bool {
  opaque
  any chain: Chain { is_chain(chain.markers, all, a, b) }
}

pub spec fn joins(essay: Essay, a: Marker, b: Marker) -> Bool {
  (essay.first.marker == a and essay.second.marker == b)
    or (essay.first.marker == b and essay.second.marker == a)
}

pub spec fn count_read(essays: [Essay], marker: Marker) -> Int {
  essays.count(essay => essay.first.marker == marker or essay.second.marker == marker)
}

pub spec fn count_shared(essays: [Essay], a: Marker, b: Marker) -> Int {
  essays.count(essay => joins(essay, a, b))
}

// Returns the positions of the essays that this marker read.
pub fn read_by(essays: [Essay], marker: Marker) -> List<Size> {
  claim result.size == count_read(essays, marker)
  claim every at in result {
    at < essays.size and (essays[at].first.marker == marker or essays[at].second.marker == marker)
  }

  var found = List<Size>()
  for at, essay in essays {
    if essay.first.marker == marker or essay.second.marker == marker { found.push(at) }
  }

  found
}

// Returns the positions of the essays that both markers read.
pub fn shared_by(essays: [Essay], a: Marker, b: Marker) -> List<Size> {
  claim result.size == count_shared(essays, a, b)
  claim every at in result { at < essays.size and joins(essays[at], a, b) }
  claim result.map(at => essays[at]) == essays.filter(essay => joins(essay, a, b))

  var found = List<Size>()
  for at, essay in essays {
    readers = (essay.first.marker, essay.second.marker)
    if readers == (a, b) or readers == (b, a) { found.push(at) }
  }

  found
}

// The markers that a chain leads to, each with the number of links in the shortest chain.
pub type Distances = Map<Marker, Size>

// The link joins the marker to someone who is one link nearer the start.
spec fn leads_back(link: Link, marker: Marker, found: Distances) -> Bool {
  nearer = if link.0 == marker { link.1 } else { link.0 }
  (link.0 == marker or link.1 == marker)
    and found.get(marker) is some(far)
    and found.get(nearer) is some(near)
    and near + 1 == far
}

// If one end of the link is fewer than `depth` from the start, the other has been found.
spec fn is_followed(link: Link, found: Distances, depth: Int) -> Bool {
  (a, b) = link
  (if found.get(a) is some(distance) and distance < depth { found.has(b) })
    and (if found.get(b) is some(distance) and distance < depth { found.has(a) })
}

fn search(all: [Link], start: Marker) -> Distances {
  claim result.get(start) == 0

  // Everyone who's found has a chain back to the start.
  claim every marker, _ in result {
    marker == start or any link in all { leads_back(link, marker, result) }
  }

  // No chain leads to anyone else.
  claim every link in all { result.has(link.0) == result.has(link.1) }

  var found = Distances(), depth: Size = 0
  found[start] = 0
  loop {
    invariant every _, distance in found { distance <= depth }
    invariant every link in all { is_followed(link, found, depth) }

    size_before = found.size
    spec before = found
    for at, (a, b) in all {
      invariant every _, distance in found { distance <= depth + 1 }
      invariant found.size >= size_before
      invariant if found.size == size_before { identical(found, before) }
      invariant every each in all { is_followed(each, found, depth) }
      invariant every each in all[..at] { is_followed(each, found, depth + 1) }

      if found.get(a) == depth and not found.has(b) { found[b] = depth + 1 }
      if found.get(b) == depth and not found.has(a) { found[a] = depth + 1 }
    }

    if found.size == size_before { return found }
    depth += 1
  }
}

pub fn distances(all: [Link], start: Marker) -> Distances {
  claim every marker: Marker { result.has(marker) == connects(all, start, marker) }
  claim every marker, distance in result { (distance == 0) == (marker == start) }

  found = search(all, start)
  prove every marker: Marker { found.has(marker) == connects(all, start, marker) } by {
    if found.has(marker) { found_is_connected(all, start, marker, found) }

    // No link leaves those who were found, so no chain can.
    if connects(all, start, marker) { connected_is_found(all, start, marker, found) }
  }

  found
}

// The members are all those whom chains connect to any one of them, each just once.
pub spec fn is_group(members: [Marker], all: [Link]) -> Bool {
  members.size > 0
    and (every at, member in members {
      every earlier in 0..at { members[earlier] != member }
    })
    and every member in members {
      every other: Marker { members.has(other) == connects(all, member, other) }
    }
}

pub spec fn are_apart(found: [List<Marker>]) -> Bool {
  every at, members in found {
    every earlier in 0..at {
      every member in members { not found[earlier].has(member) }
    }
  }
}

// Splits the markers into groups, so that chains connect each group and none leaves it.
pub fn groups(all: [Link], marker_count: Size) -> List<List<Marker>> {
  claim every members in result { is_group(members, all) }
  claim every marker in 0..marker_count {
    any members in result { members.has(marker) }
  }

  claim are_apart(result)

  var found = List<List<Marker>>(), placed = Set<Marker>()
  for marker in 0..marker_count {
    invariant every each: Marker {
      placed.has(each) == any members in found { members.has(each) }
    }

    invariant every each in 0..marker { placed.has(each) }

    if placed.has(marker) { continue }
    members = distances(all, marker).keys()
    proof reached_is_a_group(all, marker, members)

    placed.extend(members)
    found.push(members)
  }

  found
}

// Returns the markers along a shortest chain from `start` to `end`, or none if there's no chain.
// Where there's a choice, it takes the link with the most essays, working back from the end.
pub fn between(essays: [Essay], start: Marker, end: Marker) -> List<Marker>? {
  claim (result is not none) == connects(links_of(essays), start, end)
  claim if result is some(chain) { is_chain(chain, links_of(essays), start, end) }

  found = distances(links(essays), start)
  var chain: List<Marker> = [end], marker = end
  for depth in reverse 0..try found.get(end) {
    invariant found.get(marker) == depth
    invariant is_chain(chain, links_of(essays), end, marker)

    var shared = Map<Marker, Int>()
    for at in read_by(essays, marker) {
      invariant every each, _ in shared {
        found.get(each) == depth and is_linked(links_of(essays), marker, each)
      }

      colleague = essays[at].other_than(marker).marker
      if found.get(colleague) == depth { shared.increment(colleague) }
    }

    strongest = shared.entry_list().max_by(entry => entry.value) else panic("a link leads back")
    marker = strongest.key
    chain.push(marker)
  }

  chain.reversed()
}
