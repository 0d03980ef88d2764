// Mirroring a form under the caller's own orderings, which may not be those that made it.

import graphform { Form }
import random { Rng }
import ./answers { form_of }
import ./families { atom }
import ./model { Sketch, handed, identity, ring, set, sketch_of }

// Each colour's place among the nodes' colours, and among those of the edges and relations.
type Orderings { nodes: List<Int>, edges: List<Int> }

fn Orderings.new(nodes: [Int], edges: [Int]) -> Orderings {
  Orderings { nodes: nodes.list(), edges: edges.list() }
}

fn Orderings.form_of(self, sketch: Sketch) -> Form<Int, Int> {
  sketch.graph()
    .canonicalise_with((a, b) => @nodes[a] < @nodes[b], (a, b) => @edges[a] < @edges[b]).form
}

fn Orderings.mirror(self, form: Form<Int, Int>, limit: Size = 1_000_000) -> Form<Int, Int> {
  form.mirrored_with((a, b) => @nodes[a] < @nodes[b], (a, b) => @edges[a] < @edges[b], limit)
}

const rising = [0, 1, 2, 3, 4]
const falling = [4, 3, 2, 1, 0]
const all_tied = [0, 0, 0, 0, 0]

test "a form's mirror image follows the caller's ordering" {
  made = Orderings(falling, rising)
  form = made.form_of(atom())
  sketch = sketch_of(form.graph)
  expect sketch.colours == [4, 3, 2, 1, 0] and sketch.relations == [(handed, [0, 1, 2, 3], 0)]
  expect sketch_of(made.mirror(form).graph)
    == Sketch { ..sketch, relations: [(handed, [0, 1, 3, 2], 0)] }
}

// Most nodes look alike but for their relations, so the colours of those decide the numbering.
test "a form's mirror image is the form of the model's under the caller's orderings too" (
  seed: u32,
) {
  var rng = random.new(seed), nodes = identity(6)
  var sketch = Sketch { colours: List.filled_by(6, _ => rng.below(4) / 3), links: [] }
  for _ in 0..1 + rng.below(3) {
    rng.shuffle(edit nodes)
    sketch.relations.push((handed, nodes[..4], rng.below(3)))
    if rng.below(2) == 0 { sketch.links.push((nodes[3], nodes[4], rng.below(3))) }
  }

  orderings = Orderings(each(rising, falling), each(rising, falling))
  form = orderings.form_of(sketch)
  mirror = orderings.mirror(form)
  expect mirror == orderings.form_of(sketch.mirrored().shuffled(edit rng))
  expect orderings.mirror(mirror) == form
}

test "a form isn't mirrored with its node colours in another order" {
  made = Orderings(falling, rising)
  form = made.form_of(atom())
  expect form.mirrored() fails :different_orderings
  expect form.mirrored(work_limit: 0) fails :different_orderings
  expect made.mirror(form_of(atom())) fails :different_orderings

  mirror = sketch_of(made.mirror(form).graph)
  expect mirror.colours == [4, 3, 2, 1, 0] and mirror.relations == [(handed, [0, 1, 3, 2], 0)]
}

test "a form isn't mirrored with its edge colours in another order" {
  sketch = Sketch { ..atom([0, 0, 0, 0, 0]), links: List.filled_by(4, i => (0, i + 1, i + 1)) }
  made = Orderings(rising, falling)
  form = made.form_of(sketch)
  expect form.mirrored() fails :different_orderings

  mirror = made.mirror(form)
  expect mirror != form and mirror == made.form_of(sketch.mirrored())
}

test "a form without a handed relation gets itself back under any orderings" {
  sketch = Sketch { ..atom(), relations: [] }
  made = Orderings(falling, rising)
  (usual, form) = (form_of(sketch), made.form_of(sketch))
  expect form.mirrored() == form and form.mirrored(work_limit: 0) == form
  expect made.mirror(form) == form and made.mirror(usual) == usual
  expect Orderings(all_tied, rising).mirror(form) == form
}

test "orderings that agree on a graph's colours count as the same" {
  form = Orderings([0, 1, 4, 9, 16], falling).form_of(atom())
  expect form == form_of(atom())
  expect sketch_of(form.mirrored().graph) == atom(neighbours: [1, 2, 4, 3])
}

test "an ordering that isn't total is refused before one that differs" {
  form = form_of(Sketch { ..atom(), links: [(0, 1, 1)] })
  expect Orderings(falling, all_tied).mirror(form) fails :unordered_edge_colours
  expect Orderings(all_tied, falling).mirror(form) fails :unordered_node_colours
  expect Orderings(rising, falling).mirror(form) fails :different_orderings
}

test "only a form with a handed relation remembers the order of its colours" {
  kind = each(handed, ring)
  relations = [(kind, [0, 1, 2, 3].list(), 0), (set, List<Int>(), 1)]
  sketch = Sketch { colours: [0, 1, 2, 3], links: [], relations }
  (usual, other) = (form_of(sketch), Orderings(rising, falling).form_of(sketch))
  expect usual.graph == other.graph
  expect (usual == other) == (kind == ring)
  expect Set.of([usual, other]).size == if kind == ring { 1 } else { 2 }
}

const colour_count = 4

fn Orderings.lined_up(self, sketch: Sketch) -> (List<Int>, List<Int>) {
  others = sketch.links.map(link => link.2) + sketch.relations.map(relation => relation.2)
  (sketch.colours.sorted_by(colour => @nodes[colour]), others.sorted_by(colour => @edges[colour]))
}

fn Orderings.disturbed(self, swaps: Size, edit rng: Rng) -> Orderings {
  var result = copy self
  for _ in 0..swaps {
    edit places = if rng.below(2) == 0 { result.nodes } else { result.edges }
    places.swap(rng.below(colour_count), rng.below(colour_count))
  }

  result
}

fn random_handed(edit rng: Rng) -> Sketch {
  var nodes = identity(5), shades = 1 + rng.below(colour_count)
  var sketch = Sketch { colours: nodes.map(_ => Int(rng.below(shades))), links: [] }
  for i in 0..1 + rng.below(3) {
    rng.shuffle(edit nodes)
    sketch.relations.push((if i == 1 { set } else { handed }, nodes[..4], rng.below(colour_count)))
    if rng.below(2) == 0 {
      sketch.links.push((nodes[3], nodes[4], rng.below(colour_count)))
    }
  }

  sketch
}

test "orderings that agree on a form's colours give its mirror image, and any others fail" (
  seed: u32,
) {
  var rng = random.new(seed)
  sketch = random_handed(edit rng)
  made = Orderings(identity(colour_count), identity(colour_count)).disturbed(12, edit rng)
  given = made.disturbed(rng.below(3), edit rng)
  form = made.form_of(sketch)
  if given.lined_up(sketch) == made.lined_up(sketch) {
    expect given.form_of(sketch.shuffled(edit rng)) == form
    expect given.mirror(form) == made.form_of(sketch.mirrored().shuffled(edit rng))
    expect made.mirror(given.mirror(form)) == form
  } else {
    expect given.mirror(form) fails :different_orderings
    expect given.mirror(form, limit: 0) fails :different_orderings
    expect given.mirror(made.mirror(form)) fails :different_orderings
  }

  handless = made.form_of(Sketch {
    ..sketch,
    relations: sketch.relations.filter(relation => relation.0 != handed),
  })

  expect given.mirror(handless, limit: 0) == handless
}
