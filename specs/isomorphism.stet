// What it means for a renumbering to carry one graph onto another. The package's claims are written
// in these terms. Nothing here is compiled, and it shares no code with what it judges.

import ../graphform { Edge, Graph, Relation, Symmetry }
import ./meaning { Meaning, least_list, meaning, reflected, renumbered }

// Whether `images` has each of the numbers 0..size exactly once.
pub spec fn is_numbering(images: [Int], size: Int) -> Bool {
  images.size == size and every i in 0..size {
    0 <= images[i] < size and every j in 0..i { images[j] != images[i] }
  }
}

// The same edge, in a shape that's the same for both ways of writing an undirected one.
pub spec fn link<E: Owned + Copy>(is_directed: Bool, edge: Edge<E>) -> Edge<E> {
  if not is_directed and edge.to < edge.from {
    Edge { ..edge, from: edge.to, to: edge.from }
  } else {
    edge
  }
}

// The default is never used for a numbering and a node that's in it.
pub spec fn image(images: [Int], node: Int) -> Size { Size.of(images.get(node) else 0) else 0 }

pub spec fn moved<E: Owned + Copy>(edge: Edge<E>, images: [Int]) -> Edge<E> {
  Edge { ..edge, from: image(images, edge.from), to: image(images, edge.to) }
}

pub spec fn links<E: Owned + Copy>(is_directed: Bool, edges: [Edge<E>]) -> [Edge<E>] {
  edges.map(edge => link(is_directed, edge))
}

pub spec fn moved_links<E: Owned + Copy>(
  is_directed: Bool,
  edges: [Edge<E>],
  images: [Int],
) -> [Edge<E>] {
  edges.map(edge => link(is_directed, moved(edge, images)))
}

pub spec fn meanings<E: Owned + Copy>(relations: [Relation<E>]) -> [Meaning<E>] {
  relations.map(relation => meaning(relation.kind(), relation.nodes, relation.colour))
}

pub spec fn moved_meanings<E: Owned + Copy>(
  relations: [Relation<E>],
  images: [Int],
) -> [Meaning<E>] {
  relations.map(
    relation => meaning(relation.kind(), renumbered(relation.nodes, images), relation.colour)
  )
}

// Whether renumbering each node of `a` as `images[node]` gives `b`, with every colour, direction,
// parallel edge and relation, but with those in any order and the relations in any spelling.
pub spec fn is_isomorphism<N: Owned + Copy, E: Owned + Copy>(
  a: Graph<N, E>,
  images: [Int],
  b: Graph<N, E>,
) -> Bool {
  a.is_directed == b.is_directed
    and a.colours.size == b.colours.size
    and is_numbering(images, a.colours.size)
    and (every node in 0..images.size { identical(b.colours[images[node]], a.colours[node]) })
    and is_permutation(links(b.is_directed, b.edges), moved_links(a.is_directed, a.edges, images))
    and is_permutation(meanings(b.relations), moved_meanings(a.relations, images))
}

// Whether each of these maps the graph onto itself, and lists the nodes that it moves in order.
pub spec fn are_symmetries<N: Owned + Copy, E: Owned + Copy>(
  symmetries: [Symmetry],
  graph: Graph<N, E>,
) -> Bool {
  size = graph.colours.size
  every symmetry in symmetries {
    symmetry.is_tidy(size) and is_isomorphism(graph, symmetry.images(size), graph)
  }
}

// Whether `b` is `a` with the first two places of every handed relation swapped, and nothing else.
pub spec fn is_mirror_image<N: Owned, E: Owned>(a: Graph<N, E>, b: Graph<N, E>) -> Bool {
  b.is_directed == a.is_directed
    and identical(b.colours, a.colours)
    and identical(b.edges, a.edges)
    and b.relations.size == a.relations.size
    and every i in 0..a.relations.size { is_reflection(a.relations[i], b.relations[i]) }
}

pub spec fn is_reflection<E: Owned>(a: Relation<E>, b: Relation<E>) -> Bool {
  b.kind() == a.kind() and b.nodes == reflected(a.kind(), a.nodes) and identical(b.colour, a.colour)
}

pub spec fn has_no_hand<N: Owned, E: Owned>(graph: Graph<N, E>) -> Bool {
  every relation in graph.relations { relation.kind() is not :handed }
}

pub spec fn are_isomorphic<N: Owned + Copy, E: Owned + Copy>(
  a: Graph<N, E>,
  b: Graph<N, E>,
) -> Bool {
  any images: List<Int> { is_isomorphism(a, images, b) }
}

// The node that `images` carries to this one.
pub spec fn origin(images: [Int], node: Int) -> Size { Size.of(images.find(node) else 0) else 0 }

// The renumbering that undoes this one.
pub spec fn undoing(images: [Int]) -> [Int] {
  range_list(0, images.size).map(node => Int(origin(images, node)))
}

pub proof fn origin_undoes(images: [Int]) {
  require is_numbering(images, images.size), images.size <= 1 << 56
  claim every node in 0..images.size {
    0 <= origin(images, node) < images.size
      and images[origin(images, node)] == node
      and origin(images, images[node]) == node
  }

  pigeonhole_in_range(images, node => node, 0, images.size)
}
