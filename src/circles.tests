import ./chains

// Each link is two markers, and how many essays they share.
fn pairs_of(links: [(Size, Size, Size)]) -> List<Pair> {
  links.flat_map(((a, b, count)) => List.filled(count, (a, b)))
}

test "two teams are one circle only if the minimum of essays connects them" {
  expect find(4, pairs_of([(0, 1, 9), (1, 2, 4), (2, 3, 9)]), 5) == [[0, 1], [2, 3]]
  expect find(4, pairs_of([(0, 1, 9), (1, 2, 5), (2, 3, 9)]), 5) == [[0, 1, 2, 3]]
  expect find(4, pairs_of([(0, 1, 9), (1, 2, 3), (3, 0, 2), (2, 3, 9)]), 5) == [[0, 1, 2, 3]]
}

test "a circle's chains may pass through markers who aren't in it" {
  pairs = pairs_of([(0, 1, 2), (0, 2, 2), (0, 3, 2), (1, 4, 2), (2, 4, 2), (3, 4, 2)])
  expect find(5, pairs, 5) == [[0, 4], [1], [2], [3]]
}

test "a marker with a few essays from each of many colleagues is alone" {
  expect find(4, pairs_of([(0, 1, 3), (0, 2, 3), (0, 3, 3)]), 5) == [[0], [1], [2], [3]]
}

type MarkerOfSeven = Int where 0 <= it < 7
type Count = Int where 1 <= it <= 4
type SmallMinimum = Int where 2 <= it <= 6

// Returns those whom a chain connects to the marker, whichever `spare` essays are taken away. It
// only matters which links lose all their essays, so it tries that with each from `from` on.
fn always_reached(links: [(Size, Size, Size)], marker: Size, spare: Int, from: Size) -> Set<Size> {
  var reached = Set.of(chains.distances(links.map(((a, b, _)) => (a, b)), marker).keys())
  for at in from..links.size {
    if links[at].2 > spare { continue }
    rest = links[..at] + links[at + 1..]
    reached = reached.intersection(always_reached(rest, marker, spare - links[at].2, at))
  }

  reached
}

test "circles agree with taking essays away in every way" (
  drawn: [(MarkerOfSeven, MarkerOfSeven, Count); 11],
  minimum: SmallMinimum,
) {
  links =
    drawn.filter(((a, b, _)) => a != b).map(((a, b, count)) => (Size(a), Size(b), Size(count)))
  found = find(7, pairs_of(links), minimum)
  expect found.flat_map(circle => circle).sorted() == [0, 1, 2, 3, 4, 5, 6]
  for circle in found {
    expect Set.of(circle) == always_reached(links, circle[0], minimum - 1, 0)
  }
}
