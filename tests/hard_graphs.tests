// Graphs that are too large for the model, and that refinement alone can't sort out.

import random
import ./backtracking { Backtracker }
import ./families {
  binary_tree, cfi, complement, complete, corona, cycle, hypercube, latin_square, linked, paley,
  plain, product, projective_plane, random_cubic, random_latin_square, random_regular, rooks,
  shrikhande, star, switched_triangular, union,
}
import ./model { Sketch, pairs }
import ./survey { survey }

fn order_of(sketch: Sketch) -> i128 { survey(sketch).symmetry_count() }

test "well-known graphs have their known numbers of symmetries" {
  expect order_of(cycle(17)) == 34
  expect order_of(Sketch { ..cycle(17), is_directed: true }) == 17
  expect order_of(complete(12)) == 479_001_600
  expect order_of(hypercube(5)) == 32 * 120
  expect order_of(paley(29)) == 29 * 14
  expect order_of(projective_plane(3)) == 2 * 5616
  expect order_of(latin_square(5, (a, b) => (a + b) % 5)) == 600
}

test "strongly regular graphs with the same parameters are told apart" {
  surveys = [
    rooks(4),
    shrikhande(),
    switched_triangular([]),
    switched_triangular([(0, 1), (2, 3), (4, 5), (6, 7)]),
    switched_triangular([(0, 1), (1, 2), (0, 2), (3, 4), (4, 5), (5, 6), (6, 7), (3, 7)]),
    switched_triangular([(0, 1), (1, 2), (2, 3), (3, 4), (4, 5), (5, 6), (6, 7), (0, 7)]),
  ].map(sketch => survey(sketch, 12))

  expect surveys.map(each => each.symmetry_count()) == [1152, 192, 40_320, 384, 360, 96]
  expect Set.of(surveys.map(each => each.form)).size == surveys.size
}

test "only the parity of the twists matters in a CFI graph" {
  prism = product(cycle(3), complete(2))
  even = survey(cfi(prism, 0))
  expect even.symmetry_count() == 12 * 16
  expect survey(cfi(prism, 2)).form == even.form
  expect survey(cfi(prism, 1)).form != even.form
  expect survey(cfi(prism, 1)) == survey(cfi(prism, 3))
}

test "pieces that look alike are only swapped if they're the same" {
  mixed = union([cycle(3), cycle(6), cycle(3), cycle(4), cycle(4)])
  expect order_of(mixed) == (6 * 6 * 2) * 12 * (8 * 8 * 2)
  expect order_of(complement(mixed)) == order_of(mixed)
  expect order_of(union([rooks(4), shrikhande(), shrikhande()])) == 1152 * 192 * 192 * 2
}

test "random regular graphs have one form and one group" (seed: u32, half: u8, is_directed: Bool) {
  var rng = random.new(seed)
  sketch = random_regular(2 * (1 + Int(half) % 10), 2 + rng.below(3), edit rng)
  _ = survey(Sketch { ..sketch, is_directed })
}

test "a rigid regular graph takes far less work than a full refinement for each node" {
  var rng = random.new(1)
  found = random_cubic(2000, edit rng).graph().canonicalise()
  expect found.generators.is_empty()
  expect found.work < 2000 * 8000 / 20
}

// Builds a graph from stacked unions and complements, which nests pieces inside pieces.
type Layer = add_cycle(u8) | add_node | double | flip

test "nested pieces have one form and one group" (layers: List<Layer>) {
  var sketch = complete(1)
  for layer in layers.first_items(8) {
    grown = match layer {
      :add_cycle(size) => union([sketch, cycle(3 + Int(size) % 3)])
      :add_node => union([sketch, complete(1)])
      :double => union([sketch, sketch])
      :flip => complement(sketch)
    }

    if grown.colours.size <= 16 { sketch = grown }
  }

  expect survey(sketch, 2).symmetry_count() == survey(complement(sketch), 1).symmetry_count()
}

fn work_for_each_item(sketch: Sketch) -> Int {
  sketch.graph().canonicalise().work / (sketch.colours.size + sketch.links.size)
}

test "graphs that fall into pieces take nearly linear work" {
  cycles = union(List.filled_by(40, i => cycle(3 + i % 7)))
  for sketch in [
    plain(2000, []),
    star(2000),
    binary_tree(2047),
    complete(100),
    cycles,
    complement(cycles),
  ] {
    expect work_for_each_item(sketch) < 100
  }

  expect order_of(binary_tree(31)) == 1 << 15
}

test "graphs that only fall apart during the search keep all their symmetries" {
  expect order_of(corona(cycle(7), plain(2, []))) == 14 << 7
  expect order_of(corona(cycle(5), cycle(5))) == 10 * 100_000
  expect order_of(corona(shrikhande(), complete(2))) == 192 << 16
  expect work_for_each_item(corona(cycle(500), plain(2, []))) < 200
}

test "hanging twins on every node doubles the group for each" (seed: u32, half: u8) {
  var rng = random.new(seed)
  base = random_regular(2 * (1 + Int(half) % 4), 3, edit rng)
  expect survey(corona(base, plain(2, [])), 2).symmetry_count()
    == survey(base, 1).symmetry_count() << base.colours.size
}

// Here the search meets children that look alike but aren't equivalent, so its best leaf moves, and
// it has to prune far from the first path.
test "the answers don't depend on the numbering when the best leaf is hard to find" {
  set_time_limit(120s)
  var rng = random.new(7)
  for size in [6, 8, 10] { _ = survey(cfi(random_cubic(size, edit rng), 1), 6) }
  for _ in 0..3 { _ = survey(random_latin_square(6, edit rng), 6) }
  expect survey(product(shrikhande(), complete(3)), 6).symmetry_count() == 192 * 6
  expect survey(linked(rooks(4), shrikhande()), 6).symmetry_count()
    == survey(linked(shrikhande(), rooks(4))).symmetry_count()
}

// The nodes are `layers` rings of equal size, and turning them all is a symmetry.
test "graphs with a built-in rotation have one form and one group" (seed: u32, is_directed: Bool) {
  var rng = random.new(seed)
  (layers, ring) = (1 + rng.below(3), 2 + rng.below(6))
  var sketch = Sketch { ..plain(layers * ring, []), is_directed }
  for _ in 0..1 + rng.below(4) {
    (hop, colour) = (rng.below(layers), rng.below(2))
    for layer in 0..layers {
      (next, turn) = ((layer + hop) % layers, rng.below(ring))
      for i in 0..ring {
        sketch.links.push((layer * ring + i, next * ring + (i + turn) % ring, colour))
      }
    }
  }

  order = survey(sketch, 3).symmetry_count()
  expect order % ring == 0

  // Adding an edge of a new colour between every pair changes no symmetry, but makes the graph
  // dense.
  extra = pairs(layers * ring, (a, b) => is_directed or a < b).map(((a, b, _)) => (a, b, 9))
  expect survey(Sketch { ..sketch, links: sketch.links + extra }, 2).symmetry_count() == order
}

test "a hard graph stops at the work limit, and says what the limit was" {
  var rng = random.new(1)
  graph = random_latin_square(12, edit rng).graph()
  _ = graph.canonicalise(work_limit: 50_000) catch e {
    expect e == :work_limit_exceeded(50_000)
    expect "{e}" == "the search exceeded its work_limit of 50000 steps"
    return
  }

  expect false
}

test "orbits and groups agree with backtracking where look-alike nodes aren't equivalent" {
  set_time_limit(120s)
  var rng = random.new(3)
  for sketch in [
    switched_triangular([(0, 1), (2, 3), (4, 5), (6, 7)]),
    switched_triangular([(0, 1), (1, 2), (2, 3), (3, 4), (4, 5), (5, 6), (6, 7), (0, 7)]),
    union([rooks(4), shrikhande()]),
    linked(rooks(4), shrikhande()),
    union([cycle(3), cycle(6), cycle(3), cycle(4), cycle(4)]),
    binary_tree(40),
    cfi(product(cycle(3), complete(2)), 1),
    random_latin_square(6, edit rng),
  ] {
    shuffled = sketch.shuffled(edit rng)
    backtracker = Backtracker.new(shuffled)
    expect shuffled.graph().canonicalise().orbits == backtracker.orbits()
    expect order_of(shuffled) == backtracker.symmetry_count()
  }
}
