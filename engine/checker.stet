// Checks that what the search calls a symmetry really is one, by the graph's own edges. It only
// looks at the nodes that are moved, since a graph can have as many generators as nodes.

import ../lemmas/counting { fills }
import ../specs/isomorphism { is_numbering }
import ./budget { Budget }
import ./ends { Ends }
import ./network { Arc }
import ./symmetry { Symmetry }

// Whether each node that `images` moves has the same rank and edges as the one whose place it
// takes.
pub spec fn keeps_rows(images: [Int], node_ranks: [u32], ends: Ends) -> Bool {
  every node, image in images {
    node == image or keeps_row(node, image, images, node_ranks, ends)
  }
}

pub spec fn keeps_row(node: Int, image: Int, images: [Int], node_ranks: [u32], ends: Ends) -> Bool {
  node_ranks.get(image) == node_ranks.get(node)
    and is_permutation(ends.row(image), renumbered_arcs(ends.row(node), images))
}

pub spec fn renumbered_arcs(arcs: [Arc], images: [Int]) -> [Arc] {
  arcs.map(arc => Arc { ..arc, target: u32.of(images.get(arc.target) else 0) else 0 })
}

// The check reads whole rows in order, which takes about a quarter of the search's time for an arc.
// At the full price, a dense graph that the search finds easy could run out of work here.
const arcs_for_each_step = 4

// Panics unless every generator is a symmetry, since only a bug in the search could make one that
// isn't, and a caller who trusted it would merge things that differ.
pub fn confirm(generators: [Symmetry], node_ranks: [u32], ends: Ends, edit budget: Budget) {
  spec size = node_ranks.size
  claim budget.limit == old budget.limit
  claim if succeeds {
    every generator in generators {
      generator.is_tidy(size)
        and is_numbering(generator.images(size), size)
        and keeps_rows(generator.images(size), node_ranks, ends)
    }
  }

  if generators.is_empty() { return }
  var checker = Checker.new(node_ranks.size)
  for generator in generators {
    budget.spend(generator.moves.sum(move => 1 + ends.at(move.from).size / arcs_for_each_step))
    if not checker.accepts(generator, node_ranks, ends) { panic("a generator isn't a symmetry") }
  }
}

// Both of its fields are scratch space. Between checks, each node is its own image.
type Checker { images: List<u32>, by_node: List<u32> }
  claim every node, image in @images { image == node }

fn Checker.new(size: Size) -> Checker {
  claim result.size() == size

  Checker { images: List.filled_by(size, node => u32(node)), by_node: List.filled(size, u32(0)) }
}

fn Checker.size(self) -> Size { @images.size }

fn Checker.accepts(edit self, symmetry: Symmetry, node_ranks: [u32], ends: Ends) -> Bool {
  proved require @size() == node_ranks.size
  spec images = symmetry.images(node_ranks.size)
  claim @size() == old @size()
  claim if result {
    symmetry.is_tidy(node_ranks.size) and is_numbering(images, node_ranks.size)
  }

  claim if result { keeps_rows(images, node_ranks, ends) }

  if not is_tidy(symmetry, @images.size) { return false }
  load(symmetry, edit @images)
  is_symmetry = is_one_to_one(symmetry, @images, edit @by_node)
    and matches_rows(symmetry, @images, node_ranks, ends, edit @by_node)

  unload(symmetry, edit @images)
  is_symmetry
}

fn is_tidy(symmetry: Symmetry, size: Size) -> Bool {
  claim result == symmetry.is_tidy(size)

  moves = symmetry.moves
  moves.all(move => move.from != move.to and move.from < size and move.to < size)
    and every i in 1..moves.size { moves[i - 1].from < moves[i].from }
}

spec fn is_loaded(symmetry: Symmetry, images: [u32]) -> Bool {
  symmetry.is_tidy(images.size)
    and (every move in symmetry.moves { images[move.from] == move.to })
    and (every node, image in images { image == symmetry.images(images.size)[node] })
    and every node, image in images {
      image == node or any move in symmetry.moves { move.from == node }
    }
}

fn load(symmetry: Symmetry, edit images: [u32]) {
  proved require symmetry.is_tidy(images.size), every node, image in images { image == node }
  claim images.size == old images.size and is_loaded(symmetry, images)

  moves = symmetry.moves
  for move in moves { images[move.from] = u32(move.to) }
}

fn unload(symmetry: Symmetry, edit images: [u32]) {
  proved require is_loaded(symmetry, images)
  claim images.size == old images.size and every node, image in images { image == node }

  moves = symmetry.moves
  for i, move in moves {
    invariant every node, image in images {
      image == node or any j in i..moves.size { moves[j].from == node }
    }

    images[move.from] = u32(move.from)
  }
}

// No two nodes go to the same place, and none goes to the place of one that stays.
fn is_one_to_one(symmetry: Symmetry, images: [u32], edit origins: [u32]) -> Bool {
  proved require is_loaded(symmetry, images)
  claim if result { is_numbering(symmetry.images(images.size), images.size) }

  for move in symmetry.moves { origins[move.to] = u32(move.from) }
  is_so = symmetry.moves.all(move => origins[move.to] == move.from and images[move.to] != move.to)

  is_so
}

fn matches_rows(
  symmetry: Symmetry,
  images: [u32],
  node_ranks: [u32],
  ends: Ends,
  edit places: [u32],
) -> Bool {
  proved require is_loaded(symmetry, images)
  spec wide = symmetry.images(images.size)
  claim if result { keeps_rows(wide, node_ranks, ends) }

  moves = symmetry.moves
  for i, move in moves {
    invariant every j in 0..i {
      keeps_row(moves[j].from, moves[j].to, wide, node_ranks, ends)
    }

    if node_ranks[move.from] != node_ranks[move.to] { return false }
    (from, to) = (ends.at(move.from), ends.at(move.to))
    if not is_carried_onto(from, to, images, edit places, proof_only(wide)) { return false }
  }

  true
}

// Pairs each arc off with the next unused one to its target's image, which takes linear time. What
// `places` has left over from other rows can only lead to an arc that doesn't match.
inline fn is_carried_onto(
  from: [Arc],
  to: [Arc],
  images: [u32],
  edit places: [u32],
  wide: ProofOnly<List<Int>>,
) -> Bool {
  proved require wide.size == images.size, every node, image in images { image == wide[node] }
  claim if result { is_permutation(to, renumbered_arcs(from, wide)) }

  if from.size != to.size { return false }
  for place, arc in reverse to { places[arc.target] = u32(place) }
  for i, arc in from {
    invariant every other: Arc {
      renumbered_arcs(from[..i], wide).count_of(other)
        <= to[..min(Int(places.get(other.target) else 0), to.size)].count_of(other)
    }

    image = Arc { ..arc, target: images[arc.target] }
    place = places[image.target]
    if place >= to.size or to[place] != image { return false }
    places[image.target] = place + 1
  }

  proof fills(renumbered_arcs(from, wide), to)
  true
}
