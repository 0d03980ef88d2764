import ./answers { as_lists }
import ./model { Sketch, Small, SmallWithRelations, closure, identity, pairs, subset }

fn expect_all_symmetries(sketch: Sketch) {
  size = sketch.colours.size
  found = sketch.graph().canonicalise()
  generators = as_lists(found.generators, size)
  symmetries = sketch.symmetries()
  expect closure(generators, size) == Set.of(symmetries)
  expect not generators.has(identity(size)) and generators.size < max(size, 1)
  expect found.orbits.size == size
  for node in 0..size {
    expect symmetries.map(images => images[node]).min() == found.orbits[node]
  }
}

test "generators and orbits agree with trying every permutation" (small: Small) {
  expect_all_symmetries(small.sketch())
}

test "they agree on graphs with relations" (small: SmallWithRelations) {
  expect_all_symmetries(small.sketch())
}

test "they agree on every graph of up to five nodes" {
  set_time_limit(120s)
  for size in 0..=5 {
    possible = pairs(size, (a, b) => a < b)
    for bits in 0..1 << possible.size { expect_all_symmetries(subset(false, size, possible, bits)) }
  }
}

test "they agree on every directed graph of four nodes" {
  set_time_limit(120s)
  possible = pairs(4, (a, b) => a != b)
  for bits in 0..1 << possible.size { expect_all_symmetries(subset(true, 4, possible, bits)) }
}

test "a generator lists only the nodes that it moves" {
  found = Sketch { colours: [0, 0, 0], links: [(0, 1, 0), (1, 2, 0)] }.graph().canonicalise()
  expect found.generators.map(generator => generator.moves.map(move => (move.from, move.to)))
    == [[(0, 2), (2, 0)]]
  expect found.orbits == [0, 1, 0]
}
