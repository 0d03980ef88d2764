// Times large and hard graphs, each in two numberings, and fails if their answers differ.
// With an argument, it tries only the graphs whose names contain it.

import graphform { Form }
import random { Rng }
import ../tests/families {
  binary_tree, cfi, complement, complete, corona, cycle, hypercube, latin_square, paired_hubs,
  paley, plain, product, projective_plane, random_cubic, random_latin_square, rooks, shrikhande,
  star, union, with_hubs,
}
import ../tests/model { Sketch, identity }

pub data AnswersDiffer { name: Text }
pub data WrongOrbits { name: Text }

pub fn measure(name: Str, make: fn(edit Rng) -> Sketch, orbits: Size? = none) {
  if not Env.args().all(word => name.contains(word)) { return }

  var rng = random.new(1)
  sketch = make(edit rng)
  graph = sketch.shuffled(edit rng).graph()
  start = Clock.monotonic()
  found = graph.canonicalise()
  time = Clock.monotonic() - start
  Console.print(
    "{name.pad_end(22)} {sketch.colours.size} nodes, {sketch.links.size} edges: {time.ms()} ms, {found.work} steps, {found.generators.size} generators"
  )

  if orbits is some(count) and Set.of(found.orbits).size != count { fail WrongOrbits { name } }
  other = sketch.graph().canonicalise()
  if other.form != found.form or Set.of(other.orbits).size != Set.of(found.orbits).size {
    fail AnswersDiffer { name }
  }
}

fn random_graph(size: Size, edges: Size, edge_colours: Size, edit rng: Rng) -> Sketch {
  plain(
    size,
    List.filled_by(edges, _ => (rng.below(size), rng.below(size), rng.below(edge_colours))),
  )
}

fn random_tree(size: Size, edit rng: Rng) -> Sketch {
  plain(size, identity(size - 1).map(a => (rng.below(a + 1), a + 1, 0)))
}

// Many small graphs, as in a catalogue of molecules: a tree with two more edges, in three colours.
fn measure_small(name: Str, count: Size) {
  if not Env.args().all(word => name.contains(word)) { return }

  var rng = random.new(1), forms = Set<Form<Int, Int>>()
  graphs = List.filled_by(count, _ => {
    links = random_tree(30, edit rng).links + random_graph(30, 2, 2, edit rng).links
    Sketch { colours: List.filled_by(30, _ => max(0, rng.below(8) - 5)), links }.graph()
  })

  start = Clock.monotonic()
  for graph in graphs { forms.add(graph.canonicalise().form) }
  time = Clock.monotonic() - start
  Console.print("{name.pad_end(22)} {count} graphs of 30 nodes: {time.ms()} ms, {forms.size} forms")
}

fn main() {
  measure_small("molecules", 100_000)
  measure("random", (edit rng) => random_graph(1_000_000, 3_000_000, 1, edit rng))
  measure("directed, coloured", (edit rng) => Sketch {
    ..random_graph(300_000, 1_000_000, 5, edit rng),
    is_directed: true,
  })

  measure("no edges", (edit _) => plain(1_000_000, []))
  measure("star", (edit _) => star(1_000_000))
  measure("binary tree", (edit _) => binary_tree((1 << 20) - 1))
  measure("random tree", (edit rng) => random_tree(1_000_000, edit rng))
  measure("cycle", (edit _) => cycle(1_000_000))
  measure("cycle with twins", (edit _) => corona(cycle(100_000), plain(2, [])))
  measure("torus", (edit _) => product(cycle(500), cycle(500)))
  measure("complete", (edit _) => complete(1500))
  measure("hypercube", (edit _) => hypercube(14))
  measure("rooks", (edit _) => rooks(40))
  measure("cubic", (edit rng) => random_cubic(50_000, edit rng))
  measure("paley", (edit _) => paley(1009))
  measure("latin square", (edit _) => latin_square(30, (a, b) => (a + b) % 30))
  measure("random latin square", (edit rng) => random_latin_square(20, edit rng))
  measure("cfi on a prism", (edit _) => cfi(product(cycle(100), complete(2)), 1))
  measure("projective plane", (edit _) => projective_plane(13))
  measure("cfi", (edit rng) => cfi(random_cubic(400, edit rng), 1))
  measure("complement of cfi", (edit rng) => complement(cfi(random_cubic(400, edit rng), 1)))
  measure(
    "uneven pieces",
    (edit _) => with_hubs(union(List.filled_by(100, i => cycle(4 + 2 * i)) + [cycle(20_000)]), 2),
  )

  measure("many choices", (edit _) => paired_hubs(40, union(List.filled_by(5, i => cycle(3 + i)))))
  measure("look-alike pieces", (edit _) => complement(union(List.filled_by(60, i => if i % 3 == 0 {
    rooks(4)
  } else {
    shrikhande()
  }))))
}
