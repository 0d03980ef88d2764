// Relations that leave large groups, where the search has more helpers than nodes to choose from.

import random { Rng }
import ./answers { as_lists }
import ./families { cfi, corona, cycle, plain, random_cubic, rooks, shrikhande, union, with_hubs }
import ./group_order { order_in_primes }
import ./model {
  Relation, Sketch, closure, handed, identity, permutations, prime_factors, ring, sequence, set,
  spellings,
}
import ./survey { survey }

fn random_permutation(size: Size, edit rng: Rng) -> List<Int> {
  var images = identity(size)
  rng.shuffle(edit images)
  images
}

// A few relations, each with its images under every member of a random group.
fn under_a_group(size: Size, edit rng: Rng) -> Sketch {
  group = closure(List.filled_by(1 + rng.below(2), _ => random_permutation(size, edit rng)), size)
  var sketch = plain(size, [])
  for _ in 0..1 + rng.below(2) {
    kind = rng.below(4)
    nodes = if kind == handed {
      random_permutation(size, edit rng)[..4].list()
    } else {
      List.filled_by(1 + rng.below(4), _ => rng.below(size))
    }

    for images in group {
      sketch.relations.push_unique((kind, nodes.map(node => images[node]), 0))
    }
  }

  sketch
}

test "generators are fewer than the nodes, however many relations there are" {
  set_time_limit(120s)
  relations = permutations(5).map(images => (sequence, images[..3].list(), 0))
  sketch = Sketch { ..plain(5, []), relations: Set.of(relations).keys() }
  expect survey(sketch, 300).symmetry_count() == 120
}

test "relations under a group have the symmetries that trying every permutation finds" (seed: u32) {
  set_time_limit(120s)
  var rng = random.new(seed)
  sketch = under_a_group(4 + rng.below(2), edit rng)
  expect survey(sketch).symmetry_count() == sketch.symmetries().size
}

// A set that holds a part's nodes keeps them together. So two equal parts that are held by sets of
// one colour have the square of one part's symmetries, times two for the swap.
test "parts that are held together by sets multiply their symmetries" (seed: u32) {
  set_time_limit(120s)
  var rng = random.new(seed)
  var (a, b) = (under_a_group(4, edit rng), under_a_group(4, edit rng))
  a.relations.push((set, identity(4), 1))
  b.relations.push((set, identity(4), 2))
  (of_a, of_b) = (a.symmetries().size, b.symmetries().size)
  var all = union([a, b, a, plain(3, [])])
  all.relations.extend([(set, identity(15), 3), (ring, [12, 13, 14], 3)])
  expect survey(all, 2).symmetry_count() == of_a * of_a * 2 * of_b * 3
}

test "a hard graph keeps its symmetries when relations replace its edges" {
  set_time_limit(120s)
  var rng = random.new(1)
  sketches = [
    cfi(random_cubic(6, edit rng), 1),
    union([shrikhande(), rooks(4), shrikhande()]),
    corona(cycle(5), union([cycle(3), cycle(4)])),
  ]

  sketch = sketches[each(0..3)]
  kind = each(sequence, set, ring)
  relations =
    sketch.links.flat_map(((a, b, _)) => [(kind, [a, b].list(), 0), (kind, [b, a].list(), 0)])
  expect survey(Sketch { ..sketch, links: [], relations }, 3).count_in_primes
    == survey(sketch, 1).count_in_primes
}

// Rows of nodes, with relations and edges that are repeated all the way along the rows. Refinement
// can't split a row.
fn random_rows(edit rng: Rng) -> Sketch {
  (rows, width) = (1 + rng.below(2), 4 + rng.below(4))
  var sketch = plain(rows * width, [])
  for _ in 0..1 + rng.below(2) {
    kind = rng.below(4)
    first = random_permutation(rows * width, edit rng)[
      ..if kind == handed { 4 } else { 2 + rng.below(3) }
    ].list()
    is_edge = rng.below(4) == 0
    for shift in 0..width {
      nodes = first.map(node => node / width * width + (node + shift) % width)
      if is_edge {
        sketch.links.push((nodes[0], nodes[1], 0))
      } else {
        sketch.relations.push((kind, nodes, 0))
      }
    }
  }

  sketch
}

// The same graph with edges alone. Each spelling of a relation gets a node, but a set only gets
// one.
fn spelled_out(sketch: Sketch) -> Sketch {
  var result = Sketch { ..sketch, relations: [] }, counts = Map<Relation, Int>()
  for (kind, nodes, colour) in sketch.relations {
    lists: List<List<Int>> = if kind == set { [nodes.sorted()] } else { spellings(kind, nodes) }
    for list in Set.of(lists) { counts.increment((kind, list, colour)) }
  }

  for (kind, nodes, colour), count in counts {
    for place, node in nodes {
      result.links.push((node, result.colours.size, if kind == set { 0 } else { place }))
    }

    result.colours.push(1000 * count + 10 * colour + kind)
  }

  result
}

fn expect_same_as_spelled_out(sketch: Sketch) {
  size = sketch.colours.size
  found = spelled_out(sketch).graph().canonicalise()
  generators = as_lists(found.generators, size)
  expect survey(sketch, 3).count_in_primes == order_in_primes(generators, size)
  expect sketch.graph().canonicalise().orbits == found.orbits[..size]
}

test "uneven parts on hubs have the symmetries that spelling out their relations gives" (
  seed: u32,
) {
  set_time_limit(120s)
  var rng = random.new(seed)
  parts = List.filled_by(2, _ => random_rows(edit rng))
  var sketch = union(List.filled_by(1 + rng.below(3), _ => parts[rng.below(2)]))
  if rng.below(2) == 0 { sketch = with_hubs(sketch, 1 + rng.below(2)) }
  sketch.is_directed = rng.below(2) == 0
  expect_same_as_spelled_out(sketch)
}

// Copies of some parts, which all share their first row. Without it, what's left of a relation can
// have more symmetries than the whole.
fn sharing_a_row(width: Size, edit rng: Rng) -> Sketch {
  var sketch = plain(width, [])
  for _ in 0..1 + rng.below(3) {
    own = 1 + rng.below(width)
    kind = rng.below(4)
    first = random_permutation(width + own, edit rng)[
      ..if kind == handed { 4 } else { 2 + rng.below(3) }
    ].list()
    for _ in 0..1 + rng.below(3) {
      start = sketch.colours.size
      sketch.colours.grow_by(own, 1)
      for shift in 0..width * own {
        nodes = first.map(node => if node < width {
          (node + shift) % width
        } else {
          start + (node + shift) % own
        })

        sketch.relations.push_unique((kind, nodes, 0))
      }
    }
  }

  sketch
}

test "parts whose relations share hubs have the symmetries that spelling those out gives" (
  seed: u32,
) {
  set_time_limit(120s)
  var rng = random.new(seed)
  expect_same_as_spelled_out(sharing_a_row(3 + rng.below(2), edit rng))
}
