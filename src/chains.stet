// Which markers share essays, directly or through a chain of colleagues.
import ./sheet { Essay, Marker }

spec fn joins(essay: Essay, a: Marker, b: Marker) -> Bool {
  (essay.first.marker == a and essay.second.marker == b)
    or (essay.first.marker == b and essay.second.marker == a)
}

pub spec fn count_read(essays: [Essay], marker: Marker) -> Int {
  essays.count(essay => essay.first.marker == marker or essay.second.marker == marker)
}

pub spec fn count_shared(essays: [Essay], a: Marker, b: Marker) -> Int {
  essays.count(essay => joins(essay, a, b))
}

// Returns the positions of the essays that this marker read.
pub fn read_by(essays: [Essay], marker: Marker) -> List<Size> {
  claim result.size == count_read(essays, marker)

  var found = List<Size>()
  for at, essay in essays {
    if essay.first.marker == marker or essay.second.marker == marker { found.push(at) }
  }

  found
}

// Returns the positions of the essays that both markers read.
pub fn shared_by(essays: [Essay], a: Marker, b: Marker) -> List<Size> {
  claim result.size == count_shared(essays, a, b)
  claim every at in result { at < essays.size and joins(essays[at], a, b) }

  var found = List<Size>()
  for at, essay in essays {
    readers = (essay.first.marker, essay.second.marker)
    if readers == (a, b) or readers == (b, a) { found.push(at) }
  }

  found
}

// The markers that a chain leads to, each with the number of links in the shortest chain.
pub type Distances = Map<Marker, Size>

// The essay links the marker to someone who is one link nearer the start.
spec fn leads_back(essay: Essay, marker: Marker, found: Distances) -> Bool {
  nearer = if essay.first.marker == marker { essay.second.marker } else { essay.first.marker }
  joins(essay, marker, nearer)
    and found.get(marker) is some(far)
    and found.get(nearer) is some(near)
    and near + 1 == far
}

// If one of the essay's readers is fewer than `links` from the start, the other has been found.
spec fn is_followed(essay: Essay, found: Distances, links: Int) -> Bool {
  (a, b) = (essay.first.marker, essay.second.marker)
  (if found.get(a) is some(distance) and distance < links { found.has(b) })
    and (if found.get(b) is some(distance) and distance < links { found.has(a) })
}

pub fn distances(essays: [Essay], start: Marker) -> Distances {
  claim result.get(start) == 0

  // Everyone who's found has a chain back to the start.
  claim every marker, _ in result {
    marker == start or any essay in essays { leads_back(essay, marker, result) }
  }

  // No chain leads to anyone else.
  claim every essay in essays {
    result.has(essay.first.marker) == result.has(essay.second.marker)
  }

  var found = Distances(), links: Size = 0
  found[start] = 0
  loop {
    invariant every _, distance in found { distance <= links }
    invariant every essay in essays { is_followed(essay, found, links) }

    size_before = found.size
    spec before = found
    for at, essay in essays {
      invariant every _, distance in found { distance <= links + 1 }
      invariant found.size >= size_before
      invariant if found.size == size_before { identical(found, before) }
      invariant every each in essays { is_followed(each, found, links) }
      invariant every each in essays[..at] { is_followed(each, found, links + 1) }

      (a, b) = (essay.first.marker, essay.second.marker)
      if found.get(a) == links and not found.has(b) { found[b] = links + 1 }
      if found.get(b) == links and not found.has(a) { found[a] = links + 1 }
    }

    if found.size == size_before { return found }
    links += 1
  }
}

// Splits the markers into groups, so that chains connect each group and none leaves it.
pub fn groups(essays: [Essay], marker_count: Size) -> List<List<Marker>> {
  var found = List<List<Marker>>(), placed = Set<Marker>()
  for marker in 0..marker_count {
    if placed.has(marker) { continue }
    members = distances(essays, marker).keys()
    placed.extend(members)
    found.push(members)
  }

  found
}

// Returns the markers along a shortest chain from `start` to `end`, or none if there's no chain.
// Where there's a choice, it takes the link with the most essays, working back from the end.
pub fn between(essays: [Essay], start: Marker, end: Marker) -> List<Marker>? {
  found = distances(essays, start)
  var chain: List<Marker> = [end], marker = end
  for links in reverse 0..try found.get(end) {
    var shared = Map<Marker, Int>()
    for at in read_by(essays, marker) {
      colleague = essays[at].other_than(marker).marker
      if found.get(colleague) == links { shared.increment(colleague) }
    }

    strongest = shared.entry_list().max_by(entry => entry.value) else panic("a link leads back")
    marker = strongest.key
    chain.push(marker)
  }

  chain.reversed()
}
