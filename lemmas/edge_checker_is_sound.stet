// Why a permutation that the checker accepts is a symmetry of the caller's own graph. The checker
// sees ranks and rows of arcs, and this carries its verdict back to colours and edges.

import ../engine/checker { keeps_row, keeps_rows, renumbered_arcs }
import ../engine/ends { Ends, are_within, ends_like }
import ../engine/network { Arc, RankedEdge }
import ../graphform { Edge, Graph }
import ../specs/isomorphism {
  is_isomorphism, is_numbering, link, links, meanings, moved, moved_links, moved_meanings, origin,
  origin_undoes,
}
import ../specs/true_ranks { stand_for_nodes_and_edges }

pub proof fn kept_rows_make_a_symmetry<N: Owned + Copy, E: Owned + Copy>(
  graph: Graph<N, E>,
  nodes: [u32],
  edges: [RankedEdge],
  ends: Ends,
  images: [Int],
) {
  require stand_for_nodes_and_edges(graph, nodes, edges),
    ends.holds(graph.is_directed, nodes.size, edges)
  require is_numbering(images, nodes.size), keeps_rows(images, nodes, ends)
  require is_permutation(meanings(graph.relations), moved_meanings(graph.relations, images))
  claim is_isomorphism(graph, images, graph)

  d = graph.is_directed
  plain = edges.map(edge => widened(edge))
  edges_are_permuted(d, nodes, edges, ends, images)
  (before, after) = (links(d, plain), moved_links(d, plain, images))
  if graph.edges.size > 0 {
    permutation_map(before, after, edge => coloured(edge, graph.edges, edges))

    prove every i in 0..edges.size {
      identical(coloured(after[i], graph.edges, edges), moved_links(d, graph.edges, images)[i])
    }

    prove identical(before.map(edge => coloured(edge, graph.edges, edges)), links(d, graph.edges))
  }
}

spec fn widened(edge: RankedEdge) -> Edge<u32> {
  Edge { from: edge.from, to: edge.to, colour: edge.rank }
}

// Puts back the colour that a rank stands for.
spec fn coloured<E: Owned + Copy>(
  edge: Edge<u32>,
  originals: [Edge<E>],
  ranked: [RankedEdge],
) -> Edge<E> {
  require originals.size == ranked.size > 0

  at = ranked.find_where(other => other.rank == edge.colour) else 0
  Edge { from: edge.from, to: edge.to, colour: originals[at].colour }
}

// How many edges of this rank lead from a to b.
spec fn joining(is_directed: Bool, edges: [RankedEdge], a: Int, b: Int, rank: Int) -> Int {
  edges.count(
    edge => edge.rank == rank
      and ((edge.from == a and edge.to == b)
        or (not is_directed and edge.from == b and edge.to == a))
  )
}

proof fn edges_are_permuted(d: Bool, nodes: [u32], edges: [RankedEdge], ends: Ends, images: [Int]) {
  require nodes.size <= network.max_size,
    are_within(edges, nodes.size),
    every edge in edges { edge.rank < network.max_size }
  require ends.holds(d, nodes.size, edges)
  require is_numbering(images, nodes.size), keeps_rows(images, nodes, ends)
  claim is_permutation(
    links(d, edges.map(edge => widened(edge))),
    moved_links(d, edges.map(edge => widened(edge)), images),
  )

  plain = edges.map(edge => widened(edge))
  (before, after) = (links(d, plain), moved_links(d, plain, images))
  origin_undoes(images)
  prove every x in before {
    x.from < nodes.size
      and x.to < nodes.size
      and x.colour < network.max_size
      and (d or x.from <= x.to)
  }

  prove every x in after {
    x.from < nodes.size
      and x.to < nodes.size
      and x.colour < network.max_size
      and (d or x.from <= x.to)
  }

  prove every x in before + after { before.count_of(x) == after.count_of(x) } by {
    (a, b) = (origin(images, x.from), origin(images, x.to))
    count_links(d, edges, x)
    count_moved_links(d, edges, images, a, b, x)
    joins_are_kept(d, nodes, edges, ends, images, a, b, x.colour)
  }
}

proof fn count_links(d: Bool, edges: [RankedEdge], x: Edge<u32>) {
  require d or x.from <= x.to
  claim links(d, edges.map(edge => widened(edge))).count_of(x)
    == joining(d, edges, x.from, x.to, x.colour)
}

proof fn count_moved_links(
  d: Bool,
  edges: [RankedEdge],
  images: [Int],
  a: Int,
  b: Int,
  x: Edge<u32>,
) {
  require is_numbering(images, images.size),
    images.size <= network.max_size,
    are_within(edges, images.size)
  require 0 <= a < images.size,
    0 <= b < images.size,
    x.from == images[a],
    x.to == images[b],
    d or x.from <= x.to
  claim moved_links(d, edges.map(edge => widened(edge)), images).count_of(x)
    == joining(d, edges, a, b, x.colour)

  prove every edge in edges {
    (link(d, moved(widened(edge), images)) == x)
      == (edge.rank == x.colour
        and ((edge.from == a and edge.to == b) or (not d and edge.from == b and edge.to == a)))
  }
}

// If either node moves, its row shows that the pair's images are joined as the pair is.
proof fn joins_are_kept(
  d: Bool,
  nodes: [u32],
  edges: [RankedEdge],
  ends: Ends,
  images: [Int],
  a: Int,
  b: Int,
  rank: u32,
) {
  require nodes.size <= network.max_size, are_within(edges, nodes.size), rank < network.max_size
  require ends.holds(d, nodes.size, edges)
  require is_numbering(images, nodes.size), keeps_rows(images, nodes, ends)
  require 0 <= a < nodes.size, 0 <= b < nodes.size
  claim joining(d, edges, images[a], images[b], rank) == joining(d, edges, a, b, rank)

  ends_count_joins(d, edges, u32(a), u32(b), rank)
  ends_count_joins(d, edges, u32(images[a]), u32(images[b]), rank)
  if images[a] != a {
    ends_are_kept(d, nodes, edges, ends, images, a, tail(u32(b), rank))
  }

  if images[b] != b {
    ends_are_kept(d, nodes, edges, ends, images, b, head(d, u32(a), rank))
  }
}

spec fn tail(target: u32, rank: u32) -> Arc { Arc { target, kind: u32.of(2 * rank) else 0 } }

spec fn head(d: Bool, target: u32, rank: u32) -> Arc {
  Arc { target, kind: u32.of(2 * rank + Int(d)) else 0 }
}

// An undirected loop has both its ends in one row.
proof fn ends_count_joins(d: Bool, edges: [RankedEdge], a: u32, b: u32, rank: u32) {
  require rank < network.max_size
  claim ends_like(d, edges, a, tail(b, rank))
    == joining(d, edges, a, b, rank) * if not d and a == b { 2 } else { 1 }
  claim ends_like(d, edges, b, head(d, a, rank)) == ends_like(d, edges, a, tail(b, rank))
}

proof fn ends_are_kept(
  d: Bool,
  nodes: [u32],
  edges: [RankedEdge],
  ends: Ends,
  images: [Int],
  node: Int,
  arc: Arc,
) {
  require nodes.size <= network.max_size,
    are_within(edges, nodes.size),
    ends.holds(d, nodes.size, edges)
  require is_numbering(images, nodes.size), 0 <= node < nodes.size, arc.target < nodes.size
  require keeps_row(node, images[node], images, nodes, ends)
  claim ends_like(d, edges, images[node], Arc { ..arc, target: u32(images[arc.target]) })
    == ends_like(d, edges, node, arc)

  (row, image) = (ends.row(node), Arc { ..arc, target: u32(images[arc.target]) })
  prove every other in row { other.target < nodes.size } by { count_of_positive(row, other) }

  count_renumbered_arcs(row, images, arc)
}

proof fn count_renumbered_arcs(row: [Arc], images: [Int], arc: Arc) {
  require is_numbering(images, images.size),
    images.size <= network.max_size,
    arc.target < images.size
  require every other in row { other.target < images.size }
  claim renumbered_arcs(row, images).count_of(Arc { ..arc, target: u32(images[arc.target]) })
    == row.count_of(arc)
}
