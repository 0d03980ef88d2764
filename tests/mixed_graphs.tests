// Hard graphs that have several colours, loops, parallel edges and directions all at once.
//
// Scattering those at random would let refinement tell every node apart, and leave nothing to
// search. So these start from a symmetric skeleton, and dress all the parts that are alike in the
// same way.

import graphform { Graph }
import random { Rng }
import ./answers { within_exact_limit }
import ./backtracking { Backtracker }
import ./families {
  cfi, complete, corona, cycle, hypercube, linked, plain, product, random_cubic,
  random_latin_square, rooks, shrikhande, switched_triangular, union,
}
import ./model { Link, Sketch, identity }
import ./survey { survey }

fn painted(sketch: Sketch, colour_of: fn(Int) -> Int) -> Sketch {
  Sketch { ..sketch, colours: identity(sketch.colours.size).map(node => colour_of(node)) }
}

// Each gadget's middle nodes have one colour, and its ends another.
fn painted_cfi(base: Sketch, twists: Size) -> Sketch {
  painted(cfi(base, twists), node => Int(node % 10 >= 6))
}

// Makes a row of copies of each node of a small graph, and of each of its edges a matching between
// two rows. Refinement can't split a row.
fn random_cover(edit rng: Rng) -> Sketch {
  (rows, width) = (2 + rng.below(4), 2 << rng.below(2))
  colours = List.filled_by(rows, _ => rng.below(3))
  var cover = painted(plain(rows * width, []), node => colours[node / width])
  for _ in 0..rows + rng.below(2 * rows) {
    (from, to, colour, flip) = (rng.below(rows), rng.below(rows), rng.below(3), rng.below(width))
    var matching = identity(width).map(i => i ^ flip)
    if rng.below(4) == 0 { rng.shuffle(edit matching) }
    for i, j in matching { cover.links.push((from * width + i, to * width + j, colour)) }
  }

  Sketch { ..cover, is_directed: true }
}

type Shape = cover | twin_covers | gadgets | strongly_regular | ornamented | cube | latin

fn skeleton(shape: Shape, edit rng: Rng) -> Sketch {
  match shape {
    :cover => random_cover(edit rng)
    :twin_covers => {
      (a, b) = (random_cover(edit rng), random_cover(edit rng))
      Sketch { ..union([a, b, a]), is_directed: true }
    }
    :gadgets => painted_cfi(random_cubic(4 + 2 * rng.below(2), edit rng), rng.below(2))
    :strongly_regular => match rng.below(3) {
      0 => painted(linked(rooks(4), shrikhande()), node => node / 16)
      1 => painted(union([shrikhande(), rooks(4), cycle(4)]), node => node / 32)
      else => switched_triangular([(0, 1), (2, 3), (4, 5), (6, 7)])
    }
    :ornamented => {
      base = random_cubic(6 + 2 * rng.below(2), edit rng)
      painted(corona(base, cycle(3)), node => Int(node < base.colours.size))
    }
    :cube => painted(product(cycle(4), hypercube(3)), node => node / 8 % 2)
    :latin => random_latin_square(5 + rng.below(2), edit rng)
  }
}

// Replaces whatever joins two nodes, or a node and itself, by a random bundle of up to three edges.
// The bundle depends only on the two colours and on those edges, so every symmetry survives. Some
// kinds of pair that weren't joined get one too, which makes the graph dense.
fn dressed(bare: Sketch, is_directed: Bool, edit rng: Rng) -> Sketch {
  size = bare.colours.size
  var joins = List.filled(size, List.filled(size, List<Int>()))
  for (from, to, colour) in bare.links {
    joins[from][to].push(colour)
    if not bare.is_directed { joins[to][from].push(colour) }
  }

  var bundles = Map<(Bool, Int, Int, List<Int>), List<Int>>(), links = List<Link>()
  for a in 0..size {
    for b in 0..size {
      join = joins[a][b].sorted()
      key = (a == b, bare.colours[a], bare.colours[b], join)
      if not bundles.has(key) {
        is_bare = join.is_empty() and a != b and rng.below(4) > 0
        bundles[key] = List.filled_by(if is_bare { 0 } else { 1 + rng.below(3) }, _ => rng.below(4))
      }

      for colour in bundles[key] { links.push((a, b, colour)) }
    }
  }

  // Two colours may become one, and then only their nodes' loops and edges tell them apart.
  colours = List.filled_by(3, _ => rng.below(5) - 2)
  Sketch { is_directed, colours: bare.colours.map(colour => colours[colour]), links }
}

fn expect_right_answers(shape: Shape, is_directed: Bool, seed: Int) {
  var rng = random.new(seed)
  bare = skeleton(shape, edit rng)
  sketch = dressed(bare, is_directed, edit rng).shuffled(edit rng)
  backtracker = Backtracker.new(sketch)
  primes = survey(sketch, 3).count_in_primes
  expect primes == backtracker.count_in_primes()
  expect sketch.graph().canonicalise().orbits == backtracker.orbits()

  // The dressing would test little if it broke the skeleton's symmetries.
  needed = survey(bare, 1).count_in_primes
  expect needed.all(prime => primes.count(p => p == prime) >= needed.count(p => p == prime))
}

test "mixed graphs of every shape agree with backtracking" {
  set_time_limit(120s)
  expect_right_answers(each(Shape.all), each(false, true), each(0..4))
}

test "a dressing that joins all of 36 nodes alike agrees with backtracking" {
  set_time_limit(120s)
  expect_right_answers(:latin, false, 3_800_582_954)
}

test "random mixed graphs agree with backtracking" (shape: Shape, is_directed: Bool, seed: u32) {
  set_time_limit(120s)
  expect_right_answers(shape, is_directed, seed)
}

// On a base of n nodes, there are 2^(n / 2 + 1) symmetries for each of the base's own. Singling out
// a node only removes a few of those factors of two, so the search has to go several levels deep.
test "only the parity of the twists matters in a large CFI graph, however it's dressed" {
  set_time_limit(120s)
  is_directed = each(false, true)
  seed = each(0..3)
  var rng = random.new(seed)
  base = random_cubic(18, edit rng)
  surveys = identity(3).map(twists => {
    var same_dress = random.new(seed)
    survey(dressed(painted_cfi(base, twists), is_directed, edit same_dress), 2)
  })

  expect surveys.all(
    found => found.symmetry_count() == Backtracker.new(base).symmetry_count() << 10
  )
  expect surveys[0].form == surveys[2].form and surveys[0].form != surveys[1].form
}

fn with_text_colours(sketch: Sketch) -> Graph<Text, Text> {
  var graph = if sketch.is_directed {
    Graph<Text, Text>.directed()
  } else {
    Graph<Text, Text>.undirected()
  }

  for colour in sketch.colours { _ = graph.add_node("node {colour}") }
  for (from, to, colour) in sketch.links { graph.add_edge(from, to, "edge {colour}") }
  graph
}

// The proofs are for Int colours, so this tries another type, and an ordering that isn't `<`.
test "text colours in the caller's order give one form and the same orbits" (
  shape: Shape,
  is_directed: Bool,
  seed: u32,
) {
  var rng = random.new(seed)
  bare = skeleton(shape, edit rng)
  sketch = dressed(bare, is_directed, edit rng)
  graph = with_text_colours(sketch)
  found = graph.canonicalise_with((a, b) => a > b, (a, b) => a > b)
  other = with_text_colours(sketch.shuffled(edit rng))
  expect other.canonicalise_with((a, b) => a > b, (a, b) => a > b).form == found.form
  expect graph.relabelled_with(found.relabelling, (a, b) => a > b) == found.form.graph
  expect found.orbits == sketch.graph().canonicalise().orbits
}

test "a deep search succeeds exactly when its work is within the limit" (shape: Shape, seed: u32) {
  var rng = random.new(seed)
  bare = skeleton(shape, edit rng)
  sketch = dressed(bare, true, edit rng)
  expect within_exact_limit(sketch, pick: rng.below(1 << 40)).work > 0
}

// Each distance around a ring is a gap or one of three colours. Multiplying the distances often
// keeps the shape and swaps two colours, or a colour and the gaps, and that isn't a symmetry.
test "every small ring with coloured chords agrees with backtracking" {
  set_time_limit(120s)
  (is_directed, size, distances) = each((false, 10, 5), (true, 6, 5))
  for choices in 0..1 << (2 * distances) {
    var ring = Sketch { ..plain(size, []), is_directed }
    for distance in 1..=distances {
      colour = (choices >> (2 * distance - 2)) & 3
      if colour == 3 { continue }

      // Half way round, an undirected chord would be added from both its ends.
      chords = if not is_directed and 2 * distance == size { distance } else { size }
      for node in 0..chords { ring.links.push((node, (node + distance) % size, colour)) }
    }

    expect survey(ring, 2).symmetry_count() == Backtracker.new(ring).symmetry_count()
  }
}

test "hundreds of colours on nodes and loops all stay apart" {
  size = 3 * 300
  colours = identity(size).map(node => node % 3)
  sketch = Sketch { colours, links: identity(size).map(node => (node, node, node / 3)) }
  var rng = random.new(1)
  found = sketch.graph().canonicalise()
  expect found.orbits == identity(size)
  expect sketch.shuffled(edit rng).graph().canonicalise().form == found.form
}
