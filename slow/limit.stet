// Runs graphs up to the default work limit, and prints the seconds that each took, and its name.

import graphform
import random { Rng }
import ../tests/families { cfi, plain, product, random_cubic, random_latin_square, star }
import ../tests/installations { fat_tree, requests }
import ../tests/model { Sketch, identity, ring, sequence }

fn time(name: Str, sketch: Sketch) {
  graph = sketch.graph()
  start = Clock.monotonic()
  _ = graph.canonicalise() catch :work_limit_exceeded(_) {}
  Console.print("{(Clock.monotonic() - start).seconds()} {name}")
}

fn two_rings(size: Size, edit rng: Rng) -> Sketch {
  var shuffled = identity(size)
  rng.shuffle(edit shuffled)
  Sketch { ..plain(size, []), relations: [(ring, identity(size), 0), (ring, shuffled, 0)] }
}

fn main() {
  var rng = random.new(1)
  time("two rings through 400,000 nodes", two_rings(400_000, edit rng))

  // These have their neighbours scattered over ever more memory.
  time("two rings through 4,000,000 nodes", two_rings(4_000_000, edit rng))
  for size in [600_000, 4_000_000] {
    time("{size.with_commas()} nodes of degree 3", random_cubic(size, edit rng).shuffled(edit rng))
  }

  // These each spend their steps in another part of the search.
  time("latin square", random_latin_square(40, edit rng).shuffled(edit rng))
  time("cfi", cfi(random_cubic(800, edit rng), 1).shuffled(edit rng))
  time("product of stars", product(star(400), star(400)).shuffled(edit rng))
  time("fat tree", fat_tree(128, [0, 0, 0, 0]).shuffled(edit rng))
  time("clients of 50 servers", requests(20_000, 50, sequence).shuffled(edit rng))
}
