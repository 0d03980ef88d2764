// Symmetries, and the orbits that they form.

import graph { UnionFind }

pub data Move { from: Size, to: Size }

// A permutation of a graph's nodes. `moves` has only the nodes that it moves, in ascending order,
// since a large graph can have as many generators as nodes, each of which moves only a few.
pub type Symmetry { pub readonly moves: List<Move> }
  claim @moves.sorted((a, b) => a.from < b.from)

Symmetry is Equal

// The node that this one is carried to.
pub fn Symmetry.image(self, node: Int) -> Int {
  claim result == @destination(node)

  at = @moves.partition_point(move => move.from < node)
  if @moves.get(at) is some(move) and move.from == node { move.to } else { node }
}

// What `image` returns, for claims.
pub spec fn Symmetry.destination(self, node: Int) -> Int {
  if @moves.find_where(move => move.from == node) is some(at) { @moves[at].to } else { node }
}

// The image of each of a graph's nodes, which is how a relabelling is written.
pub spec fn Symmetry.images(self, size: Int) -> [Int] {
  range_list(0, size).map(node => @destination(node))
}

// The symmetry that carries each node of one order to the node in the same place in the other.
pub fn between(from: [u32], to: [u32]) -> Symmetry {
  require from.size == to.size

  var moves = List<Move>()
  for place, node in from {
    if node != to[place] { moves.push(Move { from: node, to: to[place] }) }
  }

  of_moves(moves)
}

// The symmetry that swaps the nodes in the same places of two lists, which have none in common.
pub fn swapping(a: [u32], b: [u32]) -> Symmetry { between(a + b, b + a) }

// The same symmetry, in a numbering where each node is called `names[node]`.
pub fn renamed(symmetry: Symmetry, names: [u32]) -> Symmetry {
  of_moves(symmetry.moves.map(move => Move { from: names[move.from], to: names[move.to] }))
}

// What a symmetry does to the first `size` nodes, which it has to keep among themselves.
pub fn restricted(symmetry: Symmetry, size: Size) -> Symmetry {
  Symmetry { moves: symmetry.moves[..symmetry.moves.partition_point(move => move.from < size)] }
}

fn of_moves(take unsorted: List<Move>) -> Symmetry {
  var moves = unsorted
  moves.sort_by_int(move => move.from)
  Symmetry { moves }
}

// Joins each node's orbit with that of its image, and says whether any two were separate.
pub fn join_orbits(edit orbits: UnionFind, symmetry: Symmetry) -> Bool {
  claim has_joined(orbits, symmetry.moves) and only_merges(old orbits, orbits)
  claim every set: List<Bool> {
    if keeps(set, symmetry.moves) and stays_inside(old orbits, set) { stays_inside(orbits, set) }
  }

  var joined = false
  for move in symmetry.moves {
    if orbits.union(move.from, move.to) { joined = true }
  }

  joined
}

// Returns the smallest node in each node's orbit.
pub fn orbits_of(generators: [Symmetry], size: Size) -> List<Int> {
  proved require every generator in generators { generator.is_tidy(size) }
  claim are_orbits(result, generators, size)

  var orbits = UnionFind.new()
  for i, generator in generators {
    invariant every j in 0..i { has_joined(orbits, generators[j].moves) }
    invariant every set: List<Bool> {
      if is_closed(set, generators) { stays_inside(orbits, set) }
    }

    _ = join_orbits(edit orbits, generator)
  }

  spec joined = orbits
  List.filled_by(size, node => {
    invariant every k: Int { orbits.smallest_in_set(k) == joined.smallest_in_set(k) }

    Int(orbits.find(node))
  })
}

// Whether `orbits` has, for each node, the smallest one that the generators can carry it to. No
// generator takes a node out of its orbit, and no orbit can be cut in two so that this stays true.
pub spec fn are_orbits(orbits: [Int], generators: [Symmetry], size: Int) -> Bool {
  orbits.size == size
    and (every node, smallest in orbits { 0 <= smallest <= node })
    and (every generator in generators {
      every move in generator.moves { orbits.get(move.from) == orbits.get(move.to) }
    })
    and every set: List<Bool> {
      if is_closed(set, generators) {
        every node, smallest in orbits { set.get(smallest) == set.get(node) }
      }
    }
}

// Whether no generator carries a node into or out of the set, which has a flag for each node.
pub spec fn is_closed(set: [Bool], generators: [Symmetry]) -> Bool {
  every generator in generators { keeps(set, generator.moves) }
}

pub spec fn keeps(set: [Bool], moves: [Move]) -> Bool {
  every move in moves { set.get(move.from) == set.get(move.to) }
}

spec fn has_joined(orbits: UnionFind, moves: [Move]) -> Bool {
  every move in moves {
    orbits.smallest_in_set(move.from) == orbits.smallest_in_set(move.to)
  }
}

spec fn only_merges(before: UnionFind, after: UnionFind) -> Bool {
  every a: Int {
    every b: Int {
      if before.smallest_in_set(a) == before.smallest_in_set(b) {
        after.smallest_in_set(a) == after.smallest_in_set(b)
      }
    }
  }
}

spec fn stays_inside(orbits: UnionFind, set: [Bool]) -> Bool {
  every node: Int { set.get(orbits.smallest_in_set(node)) == set.get(node) }
}

// Whether the moves are in ascending order with no node twice, are all within the graph, and all
// go somewhere.
pub spec fn Symmetry.is_tidy(self, size: Int) -> Bool {
  @moves.strictly_sorted((a, b) => a.from < b.from)
    and every move in @moves { move.from != move.to and move.from < size and move.to < size }
}
