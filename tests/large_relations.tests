// Relations and the work limit.

import ./answers { within_exact_limit }
import ./families { inositol, plain }
import ./model { Sketch, SmallWithRelations, identity, ring, set }

test "a search with relations succeeds exactly when its work is within the limit" (
  small: SmallWithRelations,
) {
  _ = within_exact_limit(small.sketch())
}

test "a ring through 100,000 nodes has one orbit" {
  set_time_limit(120s)
  found =
    within_exact_limit(Sketch { ..plain(100_000, []), relations: [(ring, identity(100_000), 0)] })
  expect found.orbits == List.filled(100_000, 0)
}

test "a cycle of 10,000 handed carbons has three orbits" {
  set_time_limit(120s)
  found = within_exact_limit(inositol(10_000, _ => false))
  expect found.orbits == identity(30_000).map(node => node / 10_000 * 10_000)
}

test "a large set takes linear work, though it has a generator for nearly every node" {
  set_time_limit(120s)
  sketch = Sketch { ..plain(100_000, []), relations: [(set, identity(100_000), 0)] }
  found = sketch.graph().canonicalise(work_limit: 2_000_000)
  expect found.orbits == List.filled(100_000, 0) and found.generators.size == 99_999
}

test "a long ring that repeats itself, or nearly does, is quick" {
  set_time_limit(120s)
  var nodes = identity(100_000).map(place => place % 2)
  expect within_exact_limit(Sketch { ..plain(2, []), relations: [(ring, nodes, 0)] }).orbits
    == [0, 0]
  nodes[50_000] = 1
  expect within_exact_limit(Sketch { ..plain(2, []), relations: [(ring, nodes, 0)] }).orbits
    == [0, 1]
}
