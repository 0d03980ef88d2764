import ../tests/model { SmallWithRelations }

test "a relation's helpers are no larger than it counts for" (small: SmallWithRelations) {
  for (rank, written, _) in small.sketch().relations {
    kind = Kind.all[rank]
    relation = RankedRelation { kind, nodes: spelling.least(kind, written), rank: 0 }
    var wiring = Wiring { first_rank: 0 }
    helpers = wiring.add(relation, 6)
    counted = (extra_nodes(kind, written.size), extra_edges(kind, written.size))
    expect helpers <= counted.0 and wiring.edges.size < counted.1
    if Set.of(written).size == written.size {
      expect (Int(helpers), wiring.edges.size + 1) == counted
    }
  }
}
