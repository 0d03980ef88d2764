// Runs graphs up to the default work limit, and prints the seconds that each took, and its name.

import graphform
import random { Rng }
import ../tests/families { plain }
import ../tests/model { Sketch, identity, ring }

fn time(name: Str, sketch: Sketch) {
  graph = sketch.graph()
  start = Clock.monotonic()
  _ = graph.canonicalise() catch :work_limit_exceeded(_) {}
  Console.print("{(Clock.monotonic() - start).seconds()} {name}")
}

fn two_rings(size: Size, edit rng: Rng) -> Sketch {
  var shuffled = identity(size)
  rng.shuffle(edit shuffled)
  Sketch { ..plain(size, []), ties: [(ring, identity(size), 0), (ring, shuffled, 0)] }
}

fn main() {
  var rng = random.new(1)
  time("two rings through 400,000 nodes", two_rings(400_000, edit rng))
}
