// Mirroring a form with orderings that may not be those that made it.

import graphform { Form }
import random { Rng }
import ./families { atom }
import ./model { Sketch, handed, identity, ring, set, sketch_of }

fn rising(a: Int, b: Int) -> Bool { a < b }

fn falling(a: Int, b: Int) -> Bool { a > b }

test "a form isn't mirrored with its node colours in another order" {
  form = atom().graph().canonicalise_with(falling, rising).form
  expect form.mirrored() fails :different_orderings
  expect form.mirrored(work_limit: 0) fails :different_orderings
  expect atom()
    .graph()
    .canonicalise().form
    .mirrored_with(falling, rising) fails :different_orderings

  mirror = sketch_of(form.mirrored_with(falling, rising).graph)
  expect mirror.colours == [4, 3, 2, 1, 0] and mirror.relations == [(handed, [0, 1, 3, 2], 0)]
}

test "a form isn't mirrored with its edge colours in another order" {
  links = List.filled_by(4, i => (0, i + 1, i + 1))
  graph = Sketch { ..atom(), colours: [0, 0, 0, 0, 0], links }.graph()
  form = graph.canonicalise_with(rising, falling).form
  expect form.mirrored() fails :different_orderings

  mirror = form.mirrored_with(rising, falling)
  expect mirror != form and mirror == graph.mirrored().canonicalise_with(rising, falling).form
}

test "a form without a handed relation gets itself back under any orderings" {
  graph = Sketch { ..atom(), relations: [] }.graph()
  (usual, form) = (graph.canonicalise().form, graph.canonicalise_with(falling, rising).form)
  expect form.mirrored() == form and form.mirrored(work_limit: 0) == form
  expect form.mirrored_with(falling, rising) == form
    and usual.mirrored_with(falling, rising) == usual
  expect form.mirrored_with((_, _) => false, rising) == form
}

test "orderings that agree on a graph's colours count as the same" {
  form = atom().graph().canonicalise_with((a, b) => a * a < b * b, falling).form
  expect form == atom().graph().canonicalise().form
  expect sketch_of(form.mirrored().graph)
    == Sketch { ..atom(), relations: [(handed, [1, 2, 4, 3], 0)] }
}

test "an ordering that isn't total is refused before one that differs" {
  form = Sketch { ..atom(), links: [(0, 1, 1)] }.graph().canonicalise().form
  expect form.mirrored_with(falling, (_, _) => false) fails :unordered_edge_colours
  expect form.mirrored_with((_, _) => false, falling) fails :unordered_node_colours
  expect form.mirrored_with(rising, falling) fails :different_orderings
}

test "only a form with a handed relation remembers the order of its colours" {
  kind = each(handed, ring)
  relations = [(kind, [0, 1, 2, 3].list(), 0), (set, List<Int>(), 1)]
  graph = Sketch { colours: [0, 1, 2, 3], links: [], relations }.graph()
  (usual, other) = (graph.canonicalise().form, graph.canonicalise_with(rising, falling).form)
  expect usual.graph == other.graph
  expect (usual == other) == (kind == ring)
  expect Set.of([usual, other]).size == if kind == ring { 1 } else { 2 }
}

const colour_count = 4

// Each colour's place among the nodes' colours, and among those of the edges and relations.
type Orderings { nodes: List<Int>, edges: List<Int> }

fn Orderings.form_of(self, sketch: Sketch) -> Form<Int, Int> {
  sketch.graph()
    .canonicalise_with((a, b) => @nodes[a] < @nodes[b], (a, b) => @edges[a] < @edges[b]).form
}

fn Orderings.mirror(self, form: Form<Int, Int>, limit: Size = 1_000_000) -> Form<Int, Int> {
  form.mirrored_with((a, b) => @nodes[a] < @nodes[b], (a, b) => @edges[a] < @edges[b], limit)
}

fn Orderings.lined_up(self, sketch: Sketch) -> (List<Int>, List<Int>) {
  others = sketch.links.map(link => link.2) + sketch.relations.map(relation => relation.2)
  (sketch.colours.sorted_by(colour => @nodes[colour]), others.sorted_by(colour => @edges[colour]))
}

fn Orderings.disturbed(self, swaps: Size, edit rng: Rng) -> Orderings {
  var result = copy self
  for _ in 0..swaps {
    edit places = if rng.below(2) == 0 { result.nodes } else { result.edges }
    places.swap(rng.below(colour_count), rng.below(colour_count))
  }

  result
}

fn random_handed(edit rng: Rng) -> Sketch {
  var nodes = identity(5), shades = 1 + rng.below(colour_count)
  var sketch = Sketch { colours: nodes.map(_ => Int(rng.below(shades))), links: [] }
  for i in 0..1 + rng.below(3) {
    rng.shuffle(edit nodes)
    sketch.relations.push((if i == 1 { set } else { handed }, nodes[..4], rng.below(colour_count)))
    if rng.below(2) == 0 {
      sketch.links.push((nodes[3], nodes[4], rng.below(colour_count)))
    }
  }

  sketch
}

test "orderings that agree on a form's colours give its mirror image, and any others fail" (
  seed: u32,
) {
  var rng = random.new(seed)
  sketch = random_handed(edit rng)
  made = Orderings { nodes: identity(colour_count), edges: identity(colour_count) }.disturbed(
    12,
    edit rng,
  )
  given = made.disturbed(rng.below(3), edit rng)
  form = made.form_of(sketch)
  if given.lined_up(sketch) == made.lined_up(sketch) {
    expect given.form_of(sketch.shuffled(edit rng)) == form
    expect given.mirror(form) == made.form_of(sketch.mirrored().shuffled(edit rng))
    expect made.mirror(given.mirror(form)) == form
  } else {
    expect given.mirror(form) fails :different_orderings
    expect given.mirror(form, limit: 0) fails :different_orderings
    expect given.mirror(made.mirror(form)) fails :different_orderings
  }

  handless = made.form_of(Sketch {
    ..sketch,
    relations: sketch.relations.filter(relation => relation.0 != handed),
  })

  expect given.mirror(handless, limit: 0) == handless
}
