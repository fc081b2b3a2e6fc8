// Lemmas about `connects`.
part of chains

proof fn chain_connects(chain: Chain, all: [Link], a: Marker, b: Marker) {
  require is_chain(chain.markers, all, a, b)
  claim connects(all, a, b)
}

pub proof fn link_connects(all: [Link], a: Marker, b: Marker) {
  require a == b or is_linked(all, a, b)
  claim connects(all, a, b)

  if a == b {
    chain_connects(Chain { markers: [a] }, all, a, b)
  } else {
    chain_connects(Chain { markers: [a, b] }, all, a, b)
  }
}

proof fn connects_both_ways(all: [Link], a: Marker, b: Marker) {
  require connects(all, a, b)
  claim connects(all, b, a)

  prove every chain: Chain {
    if is_chain(chain.markers, all, a, b) { connects(all, b, a) }
  } by {
    chain_connects(Chain { markers: chain.markers.reversed() }, all, b, a)
  }
}

proof fn chains_join(all: [Link], a: Marker, b: Marker, c: Marker) {
  require connects(all, a, b), connects(all, b, c)
  claim connects(all, a, c)

  prove every first: Chain {
    every second: Chain {
      if is_chain(first.markers, all, a, b) and is_chain(second.markers, all, b, c) {
        connects(all, a, c)
      }
    }
  } by {
    chain_connects(Chain { markers: first.markers + second.markers[1..] }, all, a, c)
  }
}

proof fn found_is_connected(all: [Link], start: Marker, marker: Marker, found: Distances) {
  require found.has(marker)
  require every each, _ in found {
    each == start or any link in all { leads_back(link, each, found) }
  }

  claim connects(all, start, marker)
  decreases found[marker]

  if marker == start {
    link_connects(all, start, start)
  } else if all.first_where(link => leads_back(link, marker, found)) is some(link) {
    nearer = if link.0 == marker { link.1 } else { link.0 }
    found_is_connected(all, start, nearer, found)
    link_connects(all, nearer, marker)  // This link extends the nearer marker's chain.
    chains_join(all, start, nearer, marker)
  }
}

proof fn chain_stays_inside(
  markers: [Marker],
  all: [Link],
  start: Marker,
  end: Marker,
  found: Distances,
) {
  require is_chain(markers, all, start, end), found.has(start)
  require every link in all { found.has(link.0) == found.has(link.1) }
  claim found.has(end)

  if markers.size > 1 {
    chain_stays_inside(markers[..markers.size - 1], all, start, markers[markers.size - 2], found)
  }
}

proof fn connected_is_found(all: [Link], start: Marker, marker: Marker, found: Distances) {
  require connects(all, start, marker), found.has(start)
  require every link in all { found.has(link.0) == found.has(link.1) }
  claim found.has(marker)

  // No link leads out of what was found, so no chain does.
  prove every chain: Chain {
    if is_chain(chain.markers, all, start, marker) { found.has(marker) }
  } by {
    chain_stays_inside(chain.markers, all, start, marker, found)
  }
}

proof fn reached_is_a_group(all: [Link], start: Marker, members: [Marker]) {
  require every other: Marker { members.has(other) == connects(all, start, other) }
  require every at, member in members {
    every earlier in 0..at { members[earlier] != member }
  }

  claim is_group(members, all) and members.has(start)

  link_connects(all, start, start)
  prove every member in members {
    every other: Marker { members.has(other) == connects(all, member, other) }
  } by {
    connects_both_ways(all, start, member)
    if members.has(other) { chains_join(all, member, start, other) }

    // Whoever a member reaches, the start reaches through that member.
    if connects(all, member, other) { chains_join(all, start, member, other) }
  }
}
