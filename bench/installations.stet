// Like main.stet, for graphs that a few hubs hold together. It also checks their numbers of orbits.

import ../tests/installations { alternate_crews, fat_tree, racks, requests }
import ../tests/model { sequence }
import ./main as bench { measure }

fn main() {
  for ports in [48, 52, 56, 64] {
    measure("fat tree of {ports} ports", (edit _) => fat_tree(ports, [0, 0, 0, 0]), orbits: 4)
  }

  measure("racks", (edit _) => racks(alternate_crews(2000), 20), orbits: 9)
  measure("clients", (edit _) => requests(20_000, 2, sequence), orbits: 2)
}
