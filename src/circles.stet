// Which markers are connected by more than a few essays.
//
// A marker's circle is that marker and everyone who would still be connected to them by a chain,
// whichever essays were taken away, so long as those were fewer than the minimum. The chains may
// pass through other circles.
import graph
import ./fit { Pair }
import ./verdict { Minimum }

// Returns a network with one edge for each two colleagues, and how many essays each edge has.
fn weigh(marker_count: Size, pairs: [Pair]) -> (graph.Network, List<u32>) {
  var shared = Map<(Int, Int), Int>()
  for (a, b) in pairs { shared.increment((min(a, b), max(a, b))) }
  network = graph.Network.undirected(marker_count, shared.keys())
    else panic("the pairs are of these markers")
  (network, shared.values().map(count => u32(count)))
}

// Splits the markers into circles. `pairs` has the two readers of each essay.
pub fn find(marker_count: Size, pairs: [Pair], minimum: Minimum) -> List<List<Size>> {
  (network, essay_counts) = weigh(marker_count, pairs)

  // For each marker, the first of those whom they haven't been parted from. That's the first of
  // their circle once they've had their turn.
  var firsts = List.filled(marker_count, Size(0))
  for marker in 1..marker_count {
    first = firsts[marker]

    // Most markers need no search, as they share enough with the circle so far, or too few in all.
    var own = 0, direct = 0
    for at, colleague in network.successors(marker) {
      count = essay_counts[network.out_edges(marker)[at]]
      own += count
      if colleague < marker and firsts[colleague] == first { direct += count }
    }

    if direct >= minimum { continue }
    if own < minimum {
      firsts[marker] = marker
      continue
    }

    // The largest flow between two markers equals the fewest essays that would part them.
    flow = network.max_flow(marker, first, essay_counts)
    if flow.total >= minimum { continue }
    for other in marker..marker_count {
      if firsts[other] == first and flow.is_source_side[other] { firsts[other] = marker }
    }
  }

  List.filled_by(marker_count, marker => Size(marker)).group_by(marker => firsts[marker]).values()
}
