// A model checker's states, whose racks look alike but aren't.

import ./families { union }
import ./installations { alternate_crews, racks, recoloured }
import ./model { Sketch, handed }
import ./survey { answered, survey }

const small_limit = 1_000_000

test "racks with many idle workers are answered, in either order of their colours" {
  (count, idle) = each((14, 7), (40, 20))
  colours = each([0, 1, 2, 3, 4], [4, 3, 2, 1, 0])
  var crews = alternate_crews(count)
  (form, orbits) = answered(recoloured(racks(crews, idle), colours), small_limit)
  expect orbits == 9

  crews[0] = crews[1]
  expect answered(recoloured(racks(crews, idle), colours), small_limit).0 != form
}

test "two racks have all their symmetries" {
  expect survey(racks(alternate_crews(2), 7)).1 == 5_486_745_600
}

test "racks beside a handed relation are answered, and so is their mirror image" {
  hand = Sketch { colours: [5, 6, 7, 8], links: [], ties: [(handed, [0, 1, 2, 3], 0)] }
  sketch = Sketch { ..union([racks(alternate_crews(13), 7), hand]), is_directed: true }
  (form, _) = answered(sketch, small_limit)
  mirror = form.mirrored(small_limit)
  expect mirror != form and mirror.mirrored(small_limit) == form
}
