// Like main.stet, for graphs with relations.

import ../tests/families { all_messages, inositol, plain }
import ../tests/model { Sketch, identity, set }
import ./main as bench { measure }

fn main() {
  measure("handed carbons", (edit _) => inositol(100_000, _ => false))
  measure("messages", (edit _) => all_messages(30))
  measure("one set", (edit _) => Sketch {
    ..plain(1_000_000, []),
    relations: [(set, identity(1_000_000), 0)],
  })
}
