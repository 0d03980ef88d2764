// Hubs that are joined in pairs, and have look-alike ornaments. Those are told apart before the
// search, which then only has hubs to choose from. In many_choices.tests they aren't.

import random { Rng }
import ./families { cycle, paired_hubs, plain, rooks, shrikhande, union }
import ./model { Sketch, identity, prime_factors }
import ./survey { answered, survey }

test "sixteen hubs with five rings each are within a small work limit" {
  var rng = random.new(each(0..3))
  sketch = paired_hubs(16, union(List.filled_by(5, i => cycle(3 + i))))
  found = sketch.shuffled(edit rng).graph().canonicalise(work_limit: 10_000_000)
  expect Set.of(found.orbits).size == 7
}

test "many hubs with a small rigid graph each are within a small work limit" {
  var rng = random.new(each(0..3))
  chords = [(2, 9, 0), (5, 11, 0), (0, 7, 0), (3, 10, 0), (1, 4, 0), (6, 8, 0)]
  sketch = paired_hubs(28, plain(12, cycle(12).links + chords))
  found = sketch.shuffled(edit rng).graph().canonicalise(work_limit: 20_000_000)
  expect Set.of(found.orbits).size == 14
}

test "eight hubs with two strongly regular graphs each are within a small work limit" {
  expect answered(paired_hubs(8, union([rooks(4), shrikhande()])), 1_000_000).orbit_count == 4
}

fn random_rings(count: Size, edit rng: Rng) -> Sketch {
  union(List.filled_by(count, _ => cycle(3 + rng.below(5))))
}

fn expect_polynomial_work(hubs: Size, ornament: Sketch, edit rng: Rng) {
  sketch = Sketch { ..paired_hubs(hubs, ornament), is_directed: ornament.is_directed }
  limit = 100 * hubs * hubs * (sketch.colours.size + sketch.links.size)
  found = sketch.shuffled(edit rng).graph().canonicalise(limit)
  expect sketch.shuffled(edit rng).graph().canonicalise(limit).form == found.form
  expect Set.of(found.orbits).size == 2 + Set.of(ornament.graph().canonicalise().orbits).size
}

test "each paired hub adds to the work, and never multiplies it" (seed: u32, is_directed: Bool) {
  set_time_limit(120s)
  var rng = random.new(seed)
  rings = Sketch { ..random_rings(1 + rng.below(5), edit rng), is_directed }
  expect_polynomial_work(2 + rng.below(17), rings, edit rng)
}

test "telling the rings of paired hubs apart loses no symmetry" (seed: u32) {
  set_time_limit(120s)
  var rng = random.new(seed)
  (hubs, rings) = (5 + rng.below(2), random_rings(2, edit rng))

  // The hubs can be in any order, and each one's rings move independently.
  for_each_hub = survey(rings, 1).count_in_primes
  factors = identity(hubs).flat_map(hub => for_each_hub + [hub + 1])
  expect survey(paired_hubs(hubs, rings), 2).count_in_primes == prime_factors(factors)
}
