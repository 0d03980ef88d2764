// Graphs that are connected, but fall into one large piece and many small ones during the search.

import random
import ./families { cycle, union, with_hubs }

test "rings of many sizes on two hubs are within a small work limit" {
  var rng = random.new(each(0..3))
  rings = union(List.filled_by(14, i => cycle(4 + 2 * i)) + [cycle(240)])
  found = with_hubs(rings, 2).shuffled(edit rng).graph().canonicalise(work_limit: 1_000_000)
  expect Set.of(found.orbits).size == 16
}
