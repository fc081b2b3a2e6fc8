import graph
import ./samples { School, batch, load, sheet_of }

test "markers fall into the groups that chains connect" {
  scores = sheet_of([batch(1, "A", 1, "B", 1), batch(2, "C", 1, "D", 1), batch(1, "E", 1, "B", 1)])
  expect groups(links(scores.essays), 5) == [[0, 1, 4], [2, 3]]
  expect between(scores.essays, 0, 4) == [0, 1, 4]
  expect between(scores.essays, 0, 2) is none
  expect shared_by(scores.essays, 3, 2) == [1, 2] and read_by(scores.essays, 1) == [0, 3]
}

test "of two equally short chains, the one with more essays is taken" {
  scores = sheet_of([
    batch(1, "A", 1, "B", 1),
    batch(1, "B", 1, "C", 1),
    batch(3, "A", 1, "D", 1),
    batch(3, "D", 1, "C", 1),
  ])
  expect between(scores.essays, 0, 2) == [0, 3, 2]
}

test "groups and chains agree with a union-find" (school: School) {
  scores = load(school.papers()) else return
  var model = graph.UnionFind.new()
  for essay in scores.essays { _ = model.union(essay.first.marker, essay.second.marker) }

  found = groups(links(scores.essays), scores.markers.size)
  for a in 0..scores.markers.size {
    expect found.count(group => group.has(a)) == 1
    for b in 0..scores.markers.size {
      is_connected = model.find(a) == model.find(b)
      expect found.any(group => group.has(a) and group.has(b)) == is_connected
      chain = between(scores.essays, a, b)
      expect (chain is not none) == is_connected
      if chain is some(markers) {
        expect markers.first() == a and markers.last() == b
        for at in 1..markers.size {
          expect shared_by(scores.essays, markers[at - 1], markers[at]).size > 0
        }
      }
    }
  }
}
