// A model checker's states, whose racks look alike but aren't.

import random { Rng }
import ./backtracking { Backtracker }
import ./families { cycle, random_cubic, union }
import ./installations { alternate_crews, racks, recoloured }
import ./model { Sketch, handed, identity }
import ./survey { answered, survey }

const small_limit = 1_000_000

test "racks with many idle workers are answered, in either order of their colours" {
  (count, idle) = each((14, 7), (40, 20))
  colours = each([0, 1, 2, 3, 4], [4, 3, 2, 1, 0])
  var crews = alternate_crews(count)
  found = answered(recoloured(racks(crews, idle), colours), small_limit)
  expect found.orbit_count == 9

  crews[0] = crews[1]
  expect answered(recoloured(racks(crews, idle), colours), small_limit).form != found.form
}

test "two racks have all their symmetries" {
  expect survey(racks(alternate_crews(2), 7)).symmetry_count() == 5_486_745_600
}

test "racks beside a handed relation are answered, and so is their mirror image" {
  hand = Sketch { colours: [5, 6, 7, 8], links: [], relations: [(handed, [0, 1, 2, 3], 0)] }
  sketch = Sketch { ..union([racks(alternate_crews(13), 7), hand]), is_directed: true }
  form = answered(sketch, small_limit).form
  mirror = form.mirrored(small_limit)
  expect mirror != form and mirror.mirrored(small_limit) == form
}

// All the crews of one state look alike. Directed ones are cycles, and the others are connected.
fn random_crew(is_directed: Bool, edit rng: Rng) -> Sketch {
  if not is_directed { return random_cubic(8, edit rng) }
  lengths: List<List<Size>> = [[9], [3, 6], [4, 5], [3, 3, 3]]
  Sketch { ..union(lengths[rng.below(4)].map(length => cycle(length))), is_directed }
}

test "look-alike racks never multiply the work, whatever else they have" (
  seed: u32,
  is_directed: Bool,
) {
  set_time_limit(120s)
  var rng = random.new(seed), colours = identity(5)
  rng.shuffle(edit colours)
  crews = List.filled_by(2 + rng.below(19), _ => random_crew(is_directed, edit rng))
  (idle, switches) = (rng.below(25), 2 + rng.below(if rng.below(2) == 0 { 3 } else { 25 }))
  state = Sketch { ..recoloured(racks(crews, idle, switches), colours), is_directed }

  // Each kind of crew has its own orbits, and so have its racks, links and idle workers.
  kinds = Set.of(crews.map(crew => crew.graph().canonicalise().form)).keys()
  orbits = 1 + kinds.sum(kind => Set.of(kind.graph.canonicalise().orbits).size + 2 + Int(idle > 0))
  limit = 50 * (crews.size + switches) * (state.colours.size + state.links.size)
  expect answered(state, limit).orbit_count == orbits
}

test "telling racks apart loses no symmetry" (seed: u32, is_directed: Bool) {
  set_time_limit(120s)
  var rng = random.new(seed)
  crews = List.filled_by(2 + rng.below(2), _ => random_crew(is_directed, edit rng))
  state = Sketch { ..racks(crews, rng.below(3), 2 + rng.below(3)), is_directed }
  expect survey(state, 2).count_in_primes == Backtracker.new(state).count_in_primes()
}
