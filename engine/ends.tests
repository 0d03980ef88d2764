test "a node's ends are sorted, and show the direction of each edge" {
  edges = [(2, 0, 1), (0, 1, 3), (0, 0, 2), (0, 1, 0)].map(((from, to, rank)) => RankedEdge {
    from: u32(from),
    to: u32(to),
    rank: u32(rank),
  })

  directed = Ends.new(true, 4, edges)
  expect directed.at(0).map(arc => (arc.target, arc.kind))
    == [(0, 4), (0, 5), (1, 0), (1, 6), (2, 3)]
  expect directed.size() == 4 and directed.at(3).is_empty()
  expect Ends.new(false, 4, edges).at(1).map(arc => (arc.target, arc.kind)) == [(0, 0), (0, 6)]
}
