// Graphs that are connected, but fall into one large piece and many small ones during the search.

import random { Rng }
import ./families { cycle, plain, product, union, with_hubs }
import ./model { Sketch, identity, prime_factors }
import ./survey { survey }

test "rings of many sizes on two hubs are within a small work limit" {
  var rng = random.new(each(0..3))
  rings = union(List.filled_by(14, i => cycle(4 + 2 * i)) + [cycle(240)])
  found = with_hubs(rings, 2).shuffled(edit rng).graph().canonicalise(work_limit: 1_000_000)
  expect Set.of(found.orbits).size == 16
}

// The large piece looks just like the small rings, or has cells of its own that are smaller than
// theirs, or is there twice, so that it's only the largest once its twin is settled.
type Core = ring | tube | two_rings

// The parts of a graph. Each goes round the hubs a whole number of times, and is measured in turns.
type Parts { is_directed: Bool, hubs: Size, rings: List<Size>, lone_turns: Size, tube_length: Size }

const tube_turns = 5

fn random_parts(core: Core, small_rings: Size, max_turns: Size, edit rng: Rng) -> Parts {
  rings = List.filled_by(small_rings, _ => Size(1 + rng.below(max_turns)))
  lone_turns = rng.below(max_turns)
  large: Size = rings.sum() + lone_turns + 1 + rng.below(3)
  Parts {
    is_directed: rng.below(2) == 0,
    hubs: 2 + rng.below(2),
    rings: rings + List.filled(
      match core {
        :tube => 0
        :ring => 1
        :two_rings => 2
      },
      large,
    ),
    lone_turns,
    tube_length: if core is :tube { large.ceil_div(tube_turns) } else { 0 },
  }
}

fn Parts.sketch(self) -> Sketch {
  width = @hubs * tube_turns
  path = plain(@tube_length, identity(max(@tube_length - 1, 0)).map(a => (a, a + 1, 0)))
  tube = Sketch {
    ..product(path, cycle(width)),
    colours: identity(width * @tube_length).map(node => 1 + node / width),
  }

  all = union(@rings.map(turns => cycle(@hubs * turns)) + [plain(@hubs * @lone_turns, []), tube])
  Sketch { ..with_hubs(all, @hubs), is_directed: @is_directed }
}

// The numbers whose product is the number of symmetries.
fn Parts.factors(self) -> List<Int> {
  // The hubs can turn, or be mirrored too. While they stay still, the parts move independently.
  var factors: List<Int> = [@hubs, if @is_directed { 1 } else { @hubs - 1 }]
  for _ in 0..@hubs { factors.extend(identity(@lone_turns).map(i => i + 1)) }
  for i, turns in @rings {
    factors.extend([@placings(turns), @rings[..i + 1].count(other => other == turns)])
  }

  if @tube_length > 0 { factors.push(@placings(tube_turns)) }
  factors
}

// The ways to lay a ring on itself, with each node still on its own hub.
fn Parts.placings(self, turns: Int) -> Int {
  if not @is_directed and @hubs == 2 and turns > 1 { 2 * turns } else { turns }
}

test "independent parts add to the work, and never multiply it" (core: Core, seed: u32) {
  set_time_limit(120s)
  var rng = random.new(seed)
  parts = random_parts(core, rng.below(16), 8, edit rng)
  sketch = parts.sketch()

  // The first node that's singled out may be in any part, and each choice may solve all the others.
  limit = 100 * (parts.rings.size + 2) * (sketch.colours.size + sketch.links.size)
  found = sketch.shuffled(edit rng).graph().canonicalise(limit)
  expect sketch.shuffled(edit rng).graph().canonicalise(limit).form == found.form
  expect Set.of(found.orbits).size
    == 1 + Set.of(parts.rings).size + Int(parts.lone_turns > 0) + parts.tube_length
}

test "uneven pieces keep all their symmetries" (core: Core, seed: u32) {
  set_time_limit(120s)
  var rng = random.new(seed)
  parts = random_parts(core, rng.below(4), 3, edit rng)
  expect survey(parts.sketch(), 3).count_in_primes == prime_factors(parts.factors())
}
