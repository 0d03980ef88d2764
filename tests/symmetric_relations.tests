// Relations that leave large groups, where the search has more helpers than nodes to choose from.

import random { Rng }
import ./families { cfi, corona, cycle, plain, random_cubic, rooks, shrikhande, union }
import ./model {
  Sketch, closure, handed, identity, permutations, prime_factors, ring, sequence, set,
}
import ./survey { survey, survey_in_primes }

fn random_permutation(size: Size, edit rng: Rng) -> List<Int> {
  var images = identity(size)
  rng.shuffle(edit images)
  images
}

// A few relations, each with its images under every member of a random group.
fn under_a_group(size: Size, edit rng: Rng) -> Sketch {
  group = closure(List.filled_by(1 + rng.below(2), _ => random_permutation(size, edit rng)), size)
  var sketch = plain(size, [])
  for _ in 0..1 + rng.below(2) {
    kind = rng.below(4)
    nodes = if kind == handed {
      random_permutation(size, edit rng)[..4].list()
    } else {
      List.filled_by(1 + rng.below(4), _ => rng.below(size))
    }

    for images in group {
      sketch.ties.push_unique((kind, nodes.map(node => images[node]), 0))
    }
  }

  sketch
}

test "generators are fewer than the nodes, however many relations there are" {
  set_time_limit(120s)
  ties = permutations(5).map(images => (sequence, images[..3].list(), 0))
  sketch = Sketch { ..plain(5, []), ties: Set.of(ties).keys() }
  expect survey(sketch, 300).1 == 120
}

test "relations under a group have the symmetries that trying every permutation finds" (seed: u32) {
  set_time_limit(120s)
  var rng = random.new(seed)
  sketch = under_a_group(4 + rng.below(2), edit rng)
  expect survey(sketch).1 == sketch.symmetries().size
}

// A set that holds a part's nodes keeps them together. So two equal parts that are held by sets of
// one colour have the square of one part's symmetries, times two for the swap.
test "parts that are held together by sets multiply their symmetries" (seed: u32) {
  set_time_limit(120s)
  var rng = random.new(seed)
  var (a, b) = (under_a_group(4, edit rng), under_a_group(4, edit rng))
  a.ties.push((set, identity(4), 1))
  b.ties.push((set, identity(4), 2))
  (of_a, of_b) = (a.symmetries().size, b.symmetries().size)
  var all = union([a, b, a, plain(3, [])])
  all.ties.extend([(set, identity(15), 3), (ring, [12, 13, 14], 3)])
  expect survey(all, 2).1 == of_a * of_a * 2 * of_b * 3
}

test "a hard graph keeps its symmetries when relations replace its edges" {
  set_time_limit(120s)
  var rng = random.new(1)
  sketches = [
    cfi(random_cubic(6, edit rng), 1),
    union([shrikhande(), rooks(4), shrikhande()]),
    corona(cycle(5), union([cycle(3), cycle(4)])),
  ]

  sketch = sketches[each(0..3)]
  kind = each(sequence, set, ring)
  ties = sketch.links.flat_map(((a, b, _)) => [(kind, [a, b].list(), 0), (kind, [b, a].list(), 0)])
  expect survey_in_primes(Sketch { ..sketch, links: [], ties }, 3).1
    == survey_in_primes(sketch, 1).1
}
