// Graphs whose search is deep, and has several kinds of node to choose from at every level.

import random
import ./families { cycle, paired_hubs, union }

test "sixteen hubs with five rings each are within a small work limit" {
  var rng = random.new(each(0..3))
  sketch = paired_hubs(16, union(List.filled_by(5, i => cycle(3 + i))))
  found = sketch.shuffled(edit rng).graph().canonicalise(work_limit: 10_000_000)
  expect Set.of(found.orbits).size == 7
}
