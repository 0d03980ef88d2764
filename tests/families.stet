// Well-known graphs, for the tests and for the script that tries large ones.

import random { Rng }
import ./model { Link, Sketch, handed, identity, pairs, sequence, set }

pub fn plain(size: Size, take links: List<Link>) -> Sketch {
  Sketch { colours: List.filled(size, 0), links }
}

pub fn by_rule(size: Size, is_joined: fn(Int, Int) -> Bool) -> Sketch {
  plain(size, pairs(size, (a, b) => a < b and is_joined(a, b)))
}

pub fn complete(size: Size) -> Sketch { by_rule(size, (_, _) => true) }

pub fn cycle(size: Size) -> Sketch { plain(size, identity(size).map(a => (a, (a + 1) % size, 0))) }

pub fn star(size: Size) -> Sketch { plain(size, identity(size - 1).map(a => (0, a + 1, 0))) }

pub fn binary_tree(size: Size) -> Sketch {
  plain(size, identity(size - 1).map(a => (a / 2, a + 1, 0)))
}

pub fn union(parts: [Sketch]) -> Sketch {
  var all = plain(0, [])
  for part in parts {
    offset = all.colours.size
    all.colours.extend(part.colours)
    for (from, to, colour) in part.links { all.links.push((from + offset, to + offset, colour)) }
    for (kind, nodes, colour) in part.relations {
      all.relations.push((kind, nodes.map(node => node + offset), colour))
    }
  }

  all
}

// Gives each node a copy of `ornament` of its own, and joins it to all of that copy's nodes.
pub fn corona(base: Sketch, ornament: Sketch) -> Sketch {
  (size, width) = (base.colours.size, ornament.colours.size)
  var result = union([base] + List.filled(size, ornament))
  for i in 0..size * width { result.links.push((i / width, size + i, 0)) }
  result
}

// Adds some hubs, of a colour of their own, and joins the graph's nodes to each of them in turn.
pub fn with_hubs(sketch: Sketch, hubs: Size) -> Sketch {
  size = sketch.colours.size
  var result = union([sketch, Sketch { colours: List.filled(hubs, -1), links: [] }])
  for node in 0..size { result.links.push((node, size + node % hubs, 0)) }
  result
}

// Gives each hub a copy of `ornament`, and joins each two hubs through a node of another colour.
// The graph stays in one piece until nearly every hub has been singled out.
pub fn paired_hubs(hubs: Size, ornament: Sketch) -> Sketch {
  var result = corona(plain(hubs, []), ornament)
  for (a, b, _) in complete(hubs).links {
    result.links.extend([(a, result.colours.size, 0), (b, result.colours.size, 0)])
    result.colours.push(-1)
  }

  result
}

// Like `paired_hubs`, but also joins each two pairs that share a hub. With enough hubs, the pairs
// then hold most of the graph together by themselves.
pub fn meshed_hubs(hubs: Size, ornament: Sketch) -> Sketch {
  var result = paired_hubs(hubs, ornament)
  ends = complete(hubs).links.map(((a, b, _)) => [a, b])
  first = result.colours.size - ends.size
  mesh = by_rule(ends.size, (a, b) => ends[a].any(hub => ends[b].has(hub)))
  for (a, b, _) in mesh.links { result.links.push((first + a, first + b, 0)) }
  result
}

// Like `paired_hubs` with no hubs: each pair's node is joined to every node of both its copies. The
// pairs are repeated until they're over a quarter of the nodes, and so too many to be hubs
// themselves.
pub fn paired_copies(copies: Size, ornament: Sketch) -> Sketch {
  require copies >= 2

  width = ornament.colours.size
  var result = union(List.filled(copies, ornament))
  while 3 * result.colours.size <= 4 * copies * width {
    for (a, b, _) in complete(copies).links {
      pair = result.colours.size
      result.colours.push(-1)
      for node in 0..width {
        result.links.extend([(a * width + node, pair, 0), (b * width + node, pair, 0)])
      }
    }
  }

  result
}

// Joins each node of one graph to the same node of the other.
pub fn linked(a: Sketch, b: Sketch) -> Sketch {
  var result = union([a, b])
  for node in 0..a.colours.size { result.links.push((node, node + a.colours.size, 1)) }
  result
}

pub fn complement(sketch: Sketch) -> Sketch {
  joined = Set.of(sketch.links.map(((from, to, _)) => (min(from, to), max(from, to))))
  by_rule(sketch.colours.size, (a, b) => not joined.has((a, b)))
}

// The Cartesian product.
pub fn product(a: Sketch, b: Sketch) -> Sketch {
  width = b.colours.size
  var result = union(List.filled(a.colours.size, b))
  for (from, to, colour) in a.links {
    for i in 0..width {
      result.links.push((from * width + i, to * width + i, colour))
    }
  }

  result
}

pub fn hypercube(dimensions: Size) -> Sketch {
  var cube = complete(1)
  for _ in 0..dimensions { cube = product(complete(2), cube) }
  cube
}

pub fn rooks(side: Size) -> Sketch { product(complete(side), complete(side)) }

// It's strongly regular, with the same parameters as `rooks(4)`.
pub fn shrikhande() -> Sketch {
  steps = [(0, 1), (0, 3), (1, 0), (3, 0), (1, 1), (3, 3)]
  by_rule(16, (a, b) => steps.has(((b / 4 - a / 4).floor_mod(4), (b - a) % 4)))
}

pub fn paley(prime: Size) -> Sketch {
  squares = Set.of(identity(prime).map(a => a * a % prime))
  by_rule(prime, (a, b) => squares.has(b - a))
}

// The line graph of the complete graph on 8 nodes, with every edge flipped that runs between the
// chosen lines and the rest. Three choices give the Chang graphs.
pub fn switched_triangular(chosen: [(Int, Int)]) -> Sketch {
  lines = complete(8).links.map(((from, to, _)) => (from, to))
  by_rule(28, (a, b) => {
    (p, q) = (lines[a], lines[b])
    meet = p.0 == q.0 or p.0 == q.1 or p.1 == q.0 or p.1 == q.1
    meet == (chosen.has(p) == chosen.has(q))
  })
}

// The points and lines of the projective plane over a prime field.
pub fn projective_plane(prime: Size) -> Sketch {
  points = identity(prime * prime).map(i => (1, i / prime, i % prime))
    + identity(prime).map(i => (0, 1, i))
    + [(0, 0, 1)]
  by_rule(2 * points.size, (a, b) => {
    if a >= points.size or b < points.size { return false }
    (p, q) = (points[a], points[b - points.size])
    (p.0 * q.0 + p.1 * q.1 + p.2 * q.2) % prime == 0
  })
}

// Joins the cells of a Latin square that share a row, a column or a symbol.
pub fn latin_square(side: Size, symbol: fn(Int, Int) -> Int) -> Sketch {
  by_rule(
    side * side,
    (a, b) => a / side == b / side
      or a % side == b % side
      or symbol(a / side, a % side) == symbol(b / side, b % side),
  )
}

// Every node has the same degree, so refinement alone learns little. It may have parallel edges.
pub fn random_regular(size: Size, degree: Size, edit rng: Rng) -> Sketch {
  require size % 2 == 0

  var nodes = identity(size), links = List<Link>()
  for _ in 0..degree {
    rng.shuffle(edit nodes)
    for i in 0..size by 2 { links.push((nodes[i], nodes[i + 1], 0)) }
  }

  plain(size, links)
}

// A cycle with random chords, which is connected, has degree 3 and has no parallel edges.
pub fn random_cubic(size: Size, edit rng: Rng) -> Sketch {
  require size >= 4

  loop {
    chords = random_regular(size, 1, edit rng).links
    if chords.all(((from, to, _)) => 1 < (from - to).abs() < size - 1) {
      return plain(size, cycle(size).links + chords)
    }
  }
}

// A Latin square that usually has no symmetry. It starts from addition, and then many times swaps
// the symbols of two lines in a cycle of their cells, taking rows and columns in turn.
pub fn random_latin_square(side: Size, edit rng: Rng) -> Sketch {
  var rows = List.filled_by(side, a => List.filled_by(side, b => (a + b) % side))
  for _ in 0..20 * side {
    (a, b, first) = (rng.below(side), rng.below(side), rng.below(side))
    (upper, lower) = (copy rows[a], copy rows[b])
    var column = first
    loop {
      rows[a][column] = lower[column]
      rows[b][column] = upper[column]
      column = upper.find(lower[column]) else panic("a row has every symbol")
      if column == first { break }
    }

    rows = List.filled_by(side, i => rows.map(row => row[i]))
  }

  latin_square(side, (a, b) => rows[a][b])
}

// Cai, Fürer and Immerman's construction on a connected graph of degree 3. Its two versions, with
// an odd and an even number of twists, aren't isomorphic, but refinement can't tell them apart.
pub fn cfi(base: Sketch, twists: Size) -> Sketch {
  var result = plain(10 * base.colours.size, []), used = List.filled(base.colours.size, 0)
  for node in 0..base.colours.size {
    for middle, bits in [0b000, 0b011, 0b101, 0b110] {
      for side in 0..3 {
        result.links.push((10 * node + 6 + middle, 10 * node + 2 * side + ((bits >> side) & 1), 0))
      }
    }
  }

  for i, (from, to, _) in base.links {
    (a, b, twist) = (10 * from + 2 * used[from], 10 * to + 2 * used[to], Int(i < twists))
    result.links.extend([(a, b + twist, 0), (a + 1, b + 1 - twist, 0)])
    used[from] += 1
    used[to] += 1
  }

  result
}

// Node 0 is joined to four others, which its handed relation lists.
pub fn atom(colours: [Int] = [0, 1, 2, 3, 4], neighbours: [Int] = [1, 2, 3, 4]) -> Sketch {
  Sketch { ..star(5), colours: colours.list(), relations: [(handed, neighbours.list(), 0)] }
}

// A cycle of carbons, each with an oxygen, a hydrogen and a handedness. Inositol has six.
pub fn inositol(size: Size, is_swapped: fn(Int) -> Bool) -> Sketch {
  var result = Sketch { ..cycle(size), colours: identity(3 * size).map(node => node / size) }
  for i in 0..size {
    result.links.extend([(i, size + i, 0), (i, 2 * size + i, 0)])
    var neighbours: List<Int> = [(i + size - 1) % size, (i + 1) % size, size + i, 2 * size + i]
    if is_swapped(i) { neighbours.swap(2, 3) }
    result.relations.push((handed, neighbours, 0))
  }

  result
}

// Every node could send a message to each node, about each node.
pub fn all_messages(size: Size) -> Sketch {
  lists = identity(size * size * size).map(i => [i / size / size, i / size % size, i % size].list())
  Sketch { ..plain(size, []), relations: lists.map(nodes => (sequence, nodes, 0)) }
}

// For each node, the set of all the others.
pub fn all_but_one(size: Size) -> Sketch {
  relations = identity(size).map(node => (set, identity(size).filter(other => other != node), 0))
  Sketch { ..plain(size, []), relations }
}
