// Times large and hard graphs, each in two numberings, and fails if their answers differ.
// With arguments, it tries only the graphs whose names contain them all. With `--share 2 4`, it
// tries the second of every four graphs.

import random { Rng }
import ../tests/families {
  all_messages, binary_tree, cfi, complement, complete, corona, cycle, hypercube, inositol,
  latin_square, paired_hubs, paley, plain, product, projective_plane, random_cubic,
  random_latin_square, rooks, shrikhande, star, union, with_hubs,
}
import ../tests/installations { alternate_crews, fat_tree, racks, requests }
import ../tests/model { Sketch, identity, sequence, set }
import ./measuring { Bench }

fn main() {
  var bench = Bench.from_args()
  bench.measure_catalogue("molecules", 100_000, (edit rng) => random_molecule(edit rng))
  measure_plain_graphs(edit bench)
  measure_installations(edit bench)
  measure_relations(edit bench)
}

fn measure_plain_graphs(edit bench: Bench) {
  bench.measure("random", (edit rng) => random_graph(1_000_000, 3_000_000, 1, edit rng))
  bench.measure("directed, coloured", (edit rng) => Sketch {
    ..random_graph(300_000, 1_000_000, 5, edit rng),
    is_directed: true,
  })

  bench.measure("no edges", (edit _) => plain(1_000_000, []))
  bench.measure("star", (edit _) => star(1_000_000))
  bench.measure("binary tree", (edit _) => binary_tree((1 << 20) - 1))
  bench.measure("random tree", (edit rng) => random_tree(1_000_000, edit rng))
  bench.measure("cycle", (edit _) => cycle(1_000_000))
  bench.measure("cycle with twins", (edit _) => corona(cycle(100_000), plain(2, [])))
  bench.measure("torus", (edit _) => product(cycle(500), cycle(500)))
  bench.measure("complete", (edit _) => complete(1500))
  bench.measure("hypercube", (edit _) => hypercube(14))
  bench.measure("rooks", (edit _) => rooks(40))
  bench.measure("cubic", (edit rng) => random_cubic(50_000, edit rng))
  bench.measure("paley", (edit _) => paley(1009))
  bench.measure("latin square", (edit _) => latin_square(30, (a, b) => (a + b) % 30))
  bench.measure("random latin square", (edit rng) => random_latin_square(20, edit rng))
  bench.measure("cfi on a prism", (edit _) => cfi(product(cycle(100), complete(2)), 1))
  bench.measure("projective plane", (edit _) => projective_plane(13))
  bench.measure("cfi", (edit rng) => cfi(random_cubic(400, edit rng), 1))
  bench.measure("complement of cfi", (edit rng) => complement(cfi(random_cubic(400, edit rng), 1)))
  bench.measure(
    "uneven pieces",
    (edit _) => with_hubs(union(List.filled_by(100, i => cycle(4 + 2 * i)) + [cycle(20_000)]), 2),
  )

  bench.measure(
    "paired hubs",
    (edit _) => paired_hubs(40, union(List.filled_by(5, i => cycle(3 + i)))),
  )
  bench.measure(
    "look-alike pieces",
    (edit _) => complement(union(List.filled_by(60, i => if i % 3 == 0 {
      rooks(4)
    } else {
      shrikhande()
    }))),
  )
}

// Graphs that a few hubs hold together.
fn measure_installations(edit bench: Bench) {
  for ports in [48, 52, 56, 64] {
    bench.measure("fat tree of {ports} ports", (edit _) => fat_tree(ports, [0, 0, 0, 0]), orbits: 4)
  }

  bench.measure("racks", (edit _) => racks(alternate_crews(2000), 20), orbits: 9)
  bench.measure("clients", (edit _) => requests(20_000, 2, sequence), orbits: 2)
}

fn measure_relations(edit bench: Bench) {
  bench.measure("handed carbons", (edit _) => inositol(100_000, _ => false))
  bench.measure("messages", (edit _) => all_messages(30))
  bench.measure("one set", (edit _) => Sketch {
    ..plain(1_000_000, []),
    relations: [(set, identity(1_000_000), 0)],
  })
}

fn random_graph(size: Size, edges: Size, edge_colours: Size, edit rng: Rng) -> Sketch {
  plain(
    size,
    List.filled_by(edges, _ => (rng.below(size), rng.below(size), rng.below(edge_colours))),
  )
}

fn random_tree(size: Size, edit rng: Rng) -> Sketch {
  plain(size, identity(size - 1).map(a => (rng.below(a + 1), a + 1, 0)))
}

// A tree with two more edges, in three colours.
fn random_molecule(edit rng: Rng) -> Sketch {
  links = random_tree(30, edit rng).links + random_graph(30, 2, 2, edit rng).links
  Sketch { colours: List.filled_by(30, _ => max(0, rng.below(8) - 5)), links }
}
