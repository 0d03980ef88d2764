// Stands in for relations with helper nodes and directed edges, which the search can work on.
//
// The helpers have exactly the symmetries of the relations, and none of their own. That's why equal
// relations share their helpers, and a ring that repeats itself only has helpers for one period.
// Once the caller's nodes are all told apart, refinement alone tells the helpers apart too.

import graph { UnionFind }
import ./colours { ranks }
import ./ends { Ends }
import ./network { Encoded, RankedEdge }
import ./relations { RankedRelation, Tally }
import ./solver { Solution }
import ./spelling { Kind }
import ./symmetry { Symmetry }

// What a relation with this many places adds to a graph's size, which is the most that its helpers
// can. It counts as one edge more, since its colour is ranked among the edges'.
pub table extra_nodes(kind: Kind, places: Size) -> Int {
  :sequence or :set | _ => 1
  :ring             | _ => places
  :handed           | _ => 6
}

pub table extra_edges(kind: Kind, places: Size) -> Int {
  :sequence or :set | _ => places + 1
  :ring             | _ => 2 * places + 1
  :handed           | _ => 25
}

// Like `network.encode`, with helpers for the relations. They come after the caller's nodes, both
// in their numbers and in their classes.
pub fn encode(node_ranks: [u32], ends: Ends, tally: Tally) -> Encoded {
  if tally.is_empty() { return network.encode(node_ranks, ends) }

  // A helper's rank stands for all that its edges don't show.
  looks =
    tally.map((relation, count) => (Int(relation.kind), relation.rank, relation.nodes.size, count))

  look_ranks = ranks(looks, (a, b) => a == b, (a, b) => a < b) else panic("numbers are ordered")
  var all_ranks = node_ranks.list(), index = 0
  var wiring = Wiring { first_rank: (ends.arcs.max_by(arc => arc.kind)?.kind else 0) / 2 + 1 }
  for relation, _ in tally {
    helpers = wiring.add(relation, all_ranks.size)
    all_ranks.grow_by(helpers, u32(node_ranks.size) + look_ranks[index])
    index += 1
  }

  network.encode(all_ranks, ends.joined(wiring.ends(all_ranks.size)))
}

// The edges that leave the helpers. Their ranks come after those of the caller's edges.
type Wiring { first_rank: u32, edges: List<RankedEdge> = [] }

fn Wiring.join(edit self, from: Int, to: Int, role: Int) {
  @edges.push(RankedEdge { from: u32(from), to: u32(to), rank: @first_rank + u32(role) })
}

fn Wiring.ends(self, size: Size) -> Ends {
  require @edges.all(edge => edge.from < size and edge.to < size)

  Ends.new(true, size, @edges)
}

// Wires up a relation's helpers, which are numbered from `first`, and returns how many it has.
fn Wiring.add(edit self, relation: RankedRelation, first: Size) -> Size {
  nodes = relation.nodes
  match relation.kind {
    :sequence => {
      for place, node in nodes { @join(first, node, place) }
      1
    }
    :set => {
      for node in nodes { @join(first, node, 0) }
      1
    }
    :ring => @add_ring(nodes[..period(nodes)], first)
    :handed => @add_handed(nodes, first)
  }
}

// Each place has a helper, which leads to the next place's.
fn Wiring.add_ring(edit self, nodes: [Int], first: Size) -> Size {
  for place, node in nodes {
    @join(first + place, node, 0)
    @join(first + place, first + (place + 1) % nodes.size, 1)
  }

  nodes.size
}

// The length of the shortest list that a ring repeats. The ring has to be its least rotation, in
// which a node that breaks the pattern so far makes a new period that ends with it.
fn period(ring: [Int]) -> Size {
  var size = min(ring.size, 1)
  for place in 1..ring.size {
    if ring[place] != ring[place - size] { size = place + 1 }
  }

  size
}

// The three ways to split four places into two pairs.
const splits = [[(0, 1), (2, 3)], [(0, 2), (1, 3)], [(0, 3), (1, 2)]]

// Each pair has a helper, which leads to both pairs of the next split. An even number of swaps
// rotates the three splits, and an odd number reverses their order.
fn Wiring.add_handed(edit self, nodes: [Int], first: Size) -> Size {
  for split, pairs in splits {
    next = first + 2 * ((split + 1) % 3)
    for half, (a, b) in pairs {
      helper = first + 2 * split + half
      @join(helper, nodes[a], 0)
      @join(helper, nodes[b], 0)
      @join(helper, next, 1)
      @join(helper, next + 1, 1)
    }
  }

  6
}

// What a solution says of the caller's nodes, which are the first `size`.
//
// A generator that joins none of their orbits is left out. Each level of the search singles out one
// of those nodes, and still gets that node's whole orbit, so the rest generate the same group.
pub fn removed(take solution: Solution, size: Size) -> Solution {
  if solution.order.size == size { return solution }
  var orbits = UnionFind.new(), generators = List<Symmetry>()
  for generator in solution.generators {
    restricted = symmetry.restricted(generator, size)
    if symmetry.join_orbits(edit orbits, restricted) { generators.push(restricted) }
  }

  Solution { order: solution.order[..size], generators }
}
