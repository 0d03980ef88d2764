// Which lists of nodes mean the same in each kind of relation, and which of them is the least.
// Nothing here is compiled, and it shares no code with what it judges.

import ../engine/spelling { Kind }

// Whether a graph of this size can have this relation.
pub spec fn fits(kind: Kind, nodes: [Int], size: Int) -> Bool {
  (every node in nodes { 0 <= node < size })
    and (kind is not :handed or (nodes.size == 4 and nodes.all_distinct(node => node)))
}

pub spec fn means_the_same(kind: Kind, a: [Int], b: [Int]) -> Bool {
  match kind {
    :sequence => a == b
    :set => is_permutation(a, b)
    :ring => any start in 0..=a.size { b == rotated(a, start) }
    :handed => if a.size == 4 { b.size == 4 and is_even_order(four(a), four(b)) } else { a == b }
  }
}

pub spec fn rotated(ring: [Int], start: Int) -> [Int] {
  if 0 <= start <= ring.size { ring[start..] + ring[..start] } else { ring }
}

spec fn four(nodes: [Int]) -> (Int, Int, Int, Int) {
  require nodes.size == 4

  (nodes[0], nodes[1], nodes[2], nodes[3])
}

// The twelve orders that an even number of swaps can make.
spec fn is_even_order(from: (Int, Int, Int, Int), to: (Int, Int, Int, Int)) -> Bool {
  (a, b, c, d) = from
  to == (a, b, c, d)
    or to == (a, c, d, b)
    or to == (a, d, b, c)
    or to == (b, a, d, c)
    or to == (b, c, a, d)
    or to == (b, d, c, a)
    or to == (c, a, b, d)
    or to == (c, b, d, a)
    or to == (c, d, a, b)
    or to == (d, a, c, b)
    or to == (d, b, a, c)
    or to == (d, c, b, a)
}

spec fn lesser(x: (Int, Int, Int, Int), y: (Int, Int, Int, Int)) -> (Int, Int, Int, Int) {
  if y < x { y } else { x }
}

pub spec fn least_list(kind: Kind, nodes: [Int]) -> [Int] {
  opaque

  claim result.size == nodes.size

  match kind {
    :sequence => nodes
    :set => ascending(nodes)
    :ring => rotated(nodes, first_least_start(nodes, nodes.size))
    :handed => if nodes.size == 4 { least_even_order(nodes) } else { nodes }
  }
}

pub spec fn ascending(nodes: [Int]) -> [Int] {
  claim result.sorted((a, b) => a < b) and is_permutation(result, nodes)

  last = nodes.last() else return []
  inserted(ascending(nodes[..nodes.size - 1]), last)
}

spec fn inserted(sorted: [Int], node: Int) -> [Int] {
  claim is_permutation(result, sorted + [node])
  claim if sorted.sorted((a, b) => a < b) { result.sorted((a, b) => a < b) }

  if sorted.last() is some(last) and node < last {
    inserted(sorted[..sorted.size - 1], node) + [last]
  } else {
    sorted + [node]
  }
}

// The first of the starts `0..count` whose rotation none of the others beats.
pub spec fn first_least_start(ring: [Int], count: Int) -> Int {
  claim 0 <= result < max(count, 1)
  claim every start in 0..count { not rotated(ring, start) < rotated(ring, result) }
  claim every start in 0..result { rotated(ring, result) < rotated(ring, start) }

  if count <= 1 { return 0 }
  best = first_least_start(ring, count - 1)
  if rotated(ring, count - 1) < rotated(ring, best) { count - 1 } else { best }
}

pub spec fn least_even_order(nodes: [Int]) -> [Int] {
  require nodes.size == 4
  claim result.size == 4 and is_even_order(four(nodes), four(result))

  (a, b, c, d) = four(nodes)
  with_a = lesser((a, b, c, d), lesser((a, c, d, b), (a, d, b, c)))
  with_b = lesser((b, a, d, c), lesser((b, c, a, d), (b, d, c, a)))
  with_c = lesser((c, a, b, d), lesser((c, b, d, a), (c, d, a, b)))
  with_d = lesser((d, a, c, b), lesser((d, b, a, c), (d, c, b, a)))
  least = lesser(lesser(with_a, with_b), lesser(with_c, with_d))
  [least.0, least.1, least.2, least.3]
}

// An atom is never taken for its mirror image, and always for its mirror image's mirror image.
pub proof fn each_swap_turns_the_hand(nodes: [Int], size: Int, i: Int, j: Int, k: Int, l: Int) {
  require fits(:handed, nodes, size), 0 <= i < j < 4, 0 <= k < l < 4
  claim every other: List<Int> {
    if means_the_same(:handed, nodes, other) {
      not means_the_same(:handed, nodes, other.swapped(i, j))
    }
  }

  claim means_the_same(:handed, nodes, nodes.swapped(i, j).swapped(k, l))
}

// A relation's list as a mirror shows it.
pub spec fn reflected(kind: Kind, nodes: [Int]) -> [Int] {
  if kind is :handed and nodes.size == 4 { [nodes[1], nodes[0], nodes[2], nodes[3]] } else { nodes }
}

// It makes no difference which spelling is reflected.
pub proof fn reflecting_keeps_meaning(kind: Kind, nodes: [Int]) {
  claim least_list(kind, reflected(kind, least_list(kind, nodes)))
    == least_list(kind, reflected(kind, nodes))

  least_is_least(kind, nodes, nodes)
  same_exactly_if_least_is(kind, reflected(kind, nodes), reflected(kind, least_list(kind, nodes)))
}

// The least list is one of a relation's spellings, and no other spelling is less.
pub proof fn least_is_least(kind: Kind, nodes: [Int], other: [Int]) {
  claim means_the_same(kind, nodes, least_list(kind, nodes))
  claim if means_the_same(kind, nodes, other) { not other < least_list(kind, nodes) }

  if means_the_same(kind, nodes, other) {
    if kind is :set { sorted_is_least(ascending(nodes), other) }
    if kind is :ring { prove rotated(nodes, nodes.size) == rotated(nodes, 0) }
  }
}

proof fn sorted_is_least(sorted: [Int], other: [Int]) {
  require sorted.sorted((a, b) => a < b), is_permutation(sorted, other)
  decreases sorted.size
  claim not other < sorted

  if sorted.size > 0 {
    if other[0] == sorted[0] { sorted_is_least(sorted[1..], other[1..]) }
  }
}

// So relations can be compared by their least lists.
pub proof fn same_exactly_if_least_is(kind: Kind, a: [Int], b: [Int]) {
  claim means_the_same(kind, a, b) == (least_list(kind, a) == least_list(kind, b))

  (of_a, of_b) = (least_list(kind, a), least_list(kind, b))
  least_is_least(kind, a, of_b)
  least_is_least(kind, b, of_a)
  is_equivalence(kind, a, b, of_b)
  is_equivalence(kind, b, a, of_a)
  is_equivalence(kind, b, of_b, b)
  is_equivalence(kind, a, of_a, b)
}

proof fn is_equivalence(kind: Kind, a: [Int], b: [Int], c: [Int]) {
  claim if means_the_same(kind, a, b) { means_the_same(kind, b, a) }
  claim if means_the_same(kind, a, b) and means_the_same(kind, b, c) { means_the_same(kind, a, c) }

  if kind is :ring {
    prove every p in 0..=a.size {
      if b == rotated(a, p) { a == rotated(b, a.size - p) }
    }

    prove every p in 0..=a.size {
      every q in 0..=a.size {
        if b == rotated(a, p) and c == rotated(b, q) { means_the_same(kind, a, c) }
      }
    } by {
      rotations_add(a, p, q)
    }
  }
}

pub proof fn rotations_add(ring: [Int], p: Int, q: Int) {
  require 0 <= p <= ring.size, 0 <= q <= ring.size
  claim rotated(rotated(ring, p), q)
    == rotated(ring, if p + q < ring.size { p + q } else { p + q - ring.size })
}

// The default is never used for a numbering and a node that's in it.
pub spec fn renumbered(nodes: [Int], images: [Int]) -> [Int] {
  nodes.map(node => images.get(node) else 0)
}

// It makes no difference which spelling is renumbered.
pub proof fn renumbering_keeps_meaning(kind: Kind, nodes: [Int], images: [Int]) {
  claim least_list(kind, renumbered(least_list(kind, nodes), images))
    == least_list(kind, renumbered(nodes, images))

  least = least_list(kind, nodes)
  least_is_least(kind, nodes, nodes)
  if kind is :set {
    permutation_map(nodes, least, node => images.get(node) else 0)
  }

  if kind is :ring {
    prove renumbered(least, images)
      == rotated(renumbered(nodes, images), first_least_start(nodes, nodes.size))
  }

  prove means_the_same(kind, renumbered(nodes, images), renumbered(least, images))
  same_exactly_if_least_is(kind, renumbered(nodes, images), renumbered(least, images))
}

// A relation that's written as its least list still fits its graph, and stays as it is.
pub proof fn least_fits(kind: Kind, nodes: [Int], size: Int) {
  require fits(kind, nodes, size)
  claim fits(kind, least_list(kind, nodes), size)
  claim least_list(kind, least_list(kind, nodes)) == least_list(kind, nodes)

  least_is_least(kind, nodes, nodes)
  same_exactly_if_least_is(kind, nodes, least_list(kind, nodes))
}

// What a relation says, however it's spelled. Its nodes are its least list.
pub spec data Meaning<C: Owned + Copy> { kind: Kind, nodes: [Int], colour: C }

pub spec fn meaning<C: Owned + Copy>(kind: Kind, nodes: [Int], colour: C) -> Meaning<C> {
  Meaning { kind, nodes: least_list(kind, nodes), colour }
}

pub spec fn renumbered_meaning<C: Owned + Copy>(what: Meaning<C>, images: [Int]) -> Meaning<C> {
  meaning(what.kind, renumbered(what.nodes, images), what.colour)
}
