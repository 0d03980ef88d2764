// Graphs whose search is deep, and has several kinds of node to choose from at every level.

import random { Rng }
import ./families { cycle, meshed_hubs, paired_hubs, plain, rooks, shrikhande, union }
import ./model { Sketch, identity, prime_factors }
import ./survey { answered, survey }

test "sixteen hubs with five rings each are within a small work limit" {
  var rng = random.new(each(0..3))
  sketch = paired_hubs(16, union(List.filled_by(5, i => cycle(3 + i))))
  found = sketch.shuffled(edit rng).graph().canonicalise(work_limit: 10_000_000)
  expect Set.of(found.orbits).size == 7
}

test "many hubs with a small rigid graph each are within a small work limit" {
  var rng = random.new(each(0..3))
  chords = [(2, 9, 0), (5, 11, 0), (0, 7, 0), (3, 10, 0), (1, 4, 0), (6, 8, 0)]
  sketch = paired_hubs(28, plain(12, cycle(12).links + chords))
  found = sketch.shuffled(edit rng).graph().canonicalise(work_limit: 20_000_000)
  expect Set.of(found.orbits).size == 14
}

test "eight hubs with two strongly regular graphs each are within a small work limit" {
  expect answered(paired_hubs(8, union([rooks(4), shrikhande()])), 1_000_000).orbit_count == 4
}

// These rings aren't told apart before the search, so it has to look ahead for good children.
test "thirty meshed hubs with two rings each are within a small work limit" {
  expect answered(meshed_hubs(30, union([cycle(3), cycle(4)])), 20_000_000).orbit_count == 4
}

fn random_rings(count: Size, edit rng: Rng) -> Sketch {
  union(List.filled_by(count, _ => cycle(3 + rng.below(5))))
}

// Each level of the first path may lead to a better one, whose levels may each write out a leaf.
fn expect_polynomial_work(hubs: Size, ornament: Sketch, edit rng: Rng) {
  sketch = Sketch { ..paired_hubs(hubs, ornament), is_directed: ornament.is_directed }
  limit = 100 * hubs * hubs * (sketch.colours.size + sketch.links.size)
  found = sketch.shuffled(edit rng).graph().canonicalise(limit)
  expect sketch.shuffled(edit rng).graph().canonicalise(limit).form == found.form
  expect Set.of(found.orbits).size == 2 + Set.of(ornament.graph().canonicalise().orbits).size
}

test "the choices at each level add to the work, and never multiply it" (
  seed: u32,
  is_directed: Bool,
) {
  set_time_limit(120s)
  var rng = random.new(seed)
  rings = Sketch { ..random_rings(1 + rng.below(5), edit rng), is_directed }
  expect_polynomial_work(2 + rng.below(17), rings, edit rng)
}

test "a search that keeps finding better paths loses no symmetry" (seed: u32) {
  set_time_limit(120s)
  var rng = random.new(seed)
  (hubs, rings) = (5 + rng.below(2), random_rings(2, edit rng))

  // The hubs can be in any order, and each one's rings move independently.
  for_each_hub = survey(rings, 1).count_in_primes
  factors = identity(hubs).flat_map(hub => for_each_hub + [hub + 1])
  expect survey(paired_hubs(hubs, rings), 2).count_in_primes == prime_factors(factors)
}
