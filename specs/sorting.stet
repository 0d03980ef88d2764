// How a form's edges and relations are sorted and written. Nothing here is compiled, and it shares
// no code with what it judges.

import ../graphform { Edge, Relation }
import ./meaning { least_list }

// Whether `before` is a total order on the colours that these edges have, apart from ties.
pub spec fn orders_edge_colours<E: Owned + Copy>(
  edges: [Edge<E>],
  before: fn(E, E) -> Bool,
) -> Bool {
  is_strict_weak_order(edges, (a, b) => before(a.colour, b.colour))
}

// Whether the edges are sorted by `from`, then by `to`, and then by colour.
pub spec fn are_edges_sorted<E: Owned + Copy>(edges: [Edge<E>], before: fn(E, E) -> Bool) -> Bool {
  every later in 0..edges.size {
    every earlier in 0..later {
      (a, b) = (edges[earlier], edges[later])
      (a.from, a.to) < (b.from, b.to)
        or (a.from == b.from and a.to == b.to and not before(b.colour, a.colour))
    }
  }
}

// Like `orders_edge_colours`, for relations.
pub spec fn orders_relation_colours<E: Owned + Copy>(
  relations: [Relation<E>],
  before: fn(E, E) -> Bool,
) -> Bool {
  is_strict_weak_order(relations, (a, b) => before(a.colour, b.colour))
}

// Whether each relation is written as its least list.
pub spec fn are_least<E: Owned + Copy>(relations: [Relation<E>]) -> Bool {
  every relation in relations {
    relation.nodes == least_list(relation.kind(), relation.nodes)
  }
}

// Whether the relations are sorted by kind, then by list, and then by colour.
pub spec fn are_relations_sorted<E: Owned + Copy>(
  relations: [Relation<E>],
  before: fn(E, E) -> Bool,
) -> Bool {
  every later in 0..relations.size {
    every earlier in 0..later {
      (a, b) = (relations[earlier], relations[later])
      (Int(a.kind()), a.nodes) < (Int(b.kind()), b.nodes)
        or (a.kind() == b.kind() and a.nodes == b.nodes and not before(b.colour, a.colour))
    }
  }
}
