// Graphs whose search is deep, and has several kinds of node to choose from at every level. They
// have no hubs that would let it tell those apart beforehand, so it keeps finding better paths, and
// looks ahead for good children. After a change to the search, put a panic in the loop of
// `Search.first_child`, and see that every test here fails.

import random { Rng }
import ./families { cycle, meshed_hubs, paired_copies, union }
import ./model { Sketch, identity, prime_factors }
import ./survey { answered, survey }

test "thirty meshed hubs with two rings each are within a small work limit" {
  expect answered(meshed_hubs(30, union([cycle(3), cycle(4)])), 20_000_000).orbit_count == 4
}

// They all differ in size, and there are at least two, so that there's a choice to make.
fn random_rings(count: Size, max_size: Size, edit rng: Rng) -> Sketch {
  var sizes = identity(max_size + 1)[3..].list()
  rng.shuffle(edit sizes)
  union(sizes[..count].map(size => cycle(size)))
}

test "the choices at each level add to the work, and never multiply it" (
  seed: u32,
  is_directed: Bool,
) {
  set_time_limit(120s)
  var rng = random.new(seed)
  (copies, ring_count) = (12 + rng.below(5), 2 + rng.below(2))
  sketch = Sketch { ..paired_copies(copies, random_rings(ring_count, 7, edit rng)), is_directed }

  // Each level of the first path may lead to a better one, whose levels may each write out a leaf.
  // Without looking ahead, many of these would exceed the limit.
  limit = 10 * copies * copies * (sketch.colours.size + sketch.links.size)
  expect answered(sketch.shuffled(edit rng), limit).orbit_count == 1 + ring_count
}

test "a search that keeps finding better paths loses no symmetry" (seed: u32, is_directed: Bool) {
  set_time_limit(120s)
  var rng = random.new(seed)
  (copies, rings) = (8 + rng.below(2), Sketch { ..random_rings(2, 5, edit rng), is_directed })
  sketch = Sketch { ..paired_copies(copies, rings), is_directed }.shuffled(edit rng)

  // The copies can be in any order, and each one's rings move independently. With rings this small,
  // no pair is repeated.
  for_each_copy = survey(rings, 1).count_in_primes
  factors = identity(copies).flat_map(earlier => for_each_copy + [earlier + 1])
  expect survey(sketch, 2).count_in_primes == prime_factors(factors)
}
