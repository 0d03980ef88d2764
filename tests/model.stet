// A plain version of the spec, which tries every permutation. It calls nothing of the package's but
// the functions that build a graph.

import graphform { Graph, RelationKind }
import random { Rng }

pub type Link = (Int, Int, Int)  // From, to and colour.

// A relation's kind, nodes and colour. The kind is a number, so that these can be sorted.
pub type Relation = (Int, List<Int>, Int)

pub const sequence = 0
pub const set = 1
pub const ring = 2
pub const handed = 3
const kinds: List<RelationKind> = [:sequence, :set, :ring, :handed]

pub data Sketch {
  is_directed: Bool = false,
  colours: List<Int>,
  links: List<Link>,
  relations: List<Relation> = [],
}

pub fn Sketch.graph(self) -> Graph<Int, Int> {
  var graph = if @is_directed { Graph<Int, Int>.directed() } else { Graph<Int, Int>.undirected() }
  for colour in @colours { _ = graph.add_node(colour) }
  for (from, to, colour) in @links { graph.add_edge(from, to, colour) }
  for (kind, nodes, colour) in @relations { graph.add_relation(kinds[kind], nodes, colour) }
  graph
}

// Lists the edges and relations in the graph's own order.
pub fn sketch_of(graph: Graph<Int, Int>) -> Sketch {
  links = graph.edges.map(edge => (Int(edge.from), Int(edge.to), edge.colour))
  relations = graph.relations.map(relation => {
    kind = kinds.find(relation.kind()) else panic("there are four kinds")
    (Int(kind), relation.nodes, relation.colour)
  })

  Sketch { is_directed: graph.is_directed, colours: graph.colours, links, relations }
}

pub fn identity(size: Size) -> List<Int> { List.filled_by(size, node => node) }

// Renumbers the nodes, and lists the edges and relations in a fixed order and spelling.
pub fn Sketch.moved(self, images: [Int]) -> Sketch {
  var colours = copy @colours
  for node, colour in @colours { colours[images[node]] = colour }
  links = @links.map(((from, to, colour)) => {
    (a, b) = (images[from], images[to])
    if @is_directed { (a, b, colour) } else { (min(a, b), max(a, b), colour) }
  })

  relations = @relations.map(
    ((kind, nodes, colour)) => (kind, least(kind, nodes.map(node => images[node])), colour)
  )

  Sketch {
    is_directed: @is_directed,
    colours,
    links: links.sorted(),
    relations: relations.sorted(),
  }
}

// Swaps the first two places of every handed relation.
pub fn Sketch.mirrored(self) -> Sketch {
  relations = @relations.map(((kind, nodes, colour)) => {
    (kind, if kind == handed { [nodes[1], nodes[0]] + nodes[2..] } else { nodes }, colour)
  })

  Sketch { ..self, relations }
}

fn least(kind: Int, nodes: [Int]) -> List<Int> {
  if kind == set { return nodes.sorted() }  // A long one has too many spellings to list.
  spellings(kind, nodes).min() else panic("a list means the same as itself")
}

// Every list that means the same as this one.
pub fn spellings(kind: Int, nodes: [Int]) -> List<List<Int>> {
  if kind == sequence { return [nodes.list()] }
  if kind == ring {
    return List.filled_by(nodes.size + 1, at => nodes[at..] + nodes[..at])
  }

  orders = permutations(nodes.size).filter(places => kind == set or swaps_to_sort(places) % 2 == 0)
  orders.map(places => places.map(place => nodes[place]))
}

fn swaps_to_sort(places: [Int]) -> Int {
  identity(places.size).sum(i => places[..i].count(earlier => earlier > places[i]))
}

fn respelled(kind: Int, nodes: [Int], edit rng: Rng) -> List<Int> {
  var result = nodes.list()
  if kind == set { rng.shuffle(edit result) }
  if kind == ring { result.rotate_left(rng.below(nodes.size + 1)) }
  if kind == handed { result = spellings(kind, nodes)[rng.below(12)] }
  result
}

pub fn Sketch.shuffled(self, edit rng: Rng) -> Sketch {
  var images = identity(@colours.size)
  rng.shuffle(edit images)
  @moved(images).rewritten(edit rng)
}

// The same graph, with its edges and relations in another order, and its relations respelled.
pub fn Sketch.rewritten(self, edit rng: Rng) -> Sketch {
  var result = copy self
  rng.shuffle(edit result.links)
  rng.shuffle(edit result.relations)
  for edit relation in result.relations { relation.1 = respelled(relation.0, relation.1, edit rng) }
  result
}

pub fn permutations(size: Size) -> List<List<Int>> {
  var all: List<List<Int>> = [[]]
  for node in 0..size {
    all = all.flat_map(
      shorter => List.filled_by(node + 1, at => shorter[..at] + [node] + shorter[at..])
    )
  }

  all
}

// Two graphs are isomorphic exactly when these are equal.
pub fn Sketch.least_numbering(self) -> (Bool, List<Int>, List<Link>, List<Relation>) {
  numberings = permutations(@colours.size).map(images => {
    moved = @moved(images)
    (moved.is_directed, moved.colours, moved.links, moved.relations)
  })

  numberings.min() else panic("there's always the identity")
}

pub fn Sketch.symmetries(self) -> List<List<Int>> {
  unmoved = @moved(identity(@colours.size))
  permutations(@colours.size).filter(images => @moved(images) == unmoved)
}

// Every product of the generators.
pub fn closure(generators: [List<Int>], size: Size) -> Set<List<Int>> {
  var all = Set.of([identity(size)]), waiting: List<List<Int>> = [identity(size)]
  while waiting.pop() is some(images) {
    for generator in generators {
      product = images.map(node => generator[node])
      if all.has(product) { continue }
      all.add(product)
      waiting.push(product)
    }
  }

  all
}

// The prime factors of a product, in order. They stand for a group's order where it may be too
// large for an i128, as 34 factorial is.
pub fn prime_factors(numbers: [Int]) -> List<Int> {
  var primes = List<Int>()
  for number in numbers {
    var rest = number
    for divisor in 2..=number {
      while rest % divisor == 0 {
        primes.push(divisor)
        rest /= divisor
      }
    }
  }

  primes.sorted()
}

pub fn multiplied(numbers: [Int]) -> i128 {
  var product: i128 = 1
  for number in numbers { product *= number }
  product
}

// The graph that has each of the possible links whose bit is set.
pub fn subset(is_directed: Bool, size: Size, possible: [Link], bits: Int) -> Sketch {
  chosen = identity(possible.size).filter(i => ((bits >> i) & 1) == 1)
  Sketch { is_directed, colours: List.filled(size, 0), links: chosen.map(i => possible[i]) }
}

pub fn pairs(size: Size, keep: fn(Int, Int) -> Bool) -> List<Link> {
  var links = List<Link>()
  for a in 0..size {
    for b in 0..size {
      if keep(a, b) { links.push((a, b, 0)) }
    }
  }

  links
}

type Node = Int where 0 <= it < 6

// What a test generates to get a small graph, with colours, loops and parallel edges.
pub data Small { is_directed: Bool, last: Node, red: List<Node>, links: List<(Node, Node, Bool)> }

pub fn Small.sketch(self) -> Sketch {
  size = @last + 1
  Sketch {
    is_directed: @is_directed,
    colours: List.filled_by(size, node => Int(@red.first_items(2).any(red => red == node))),
    links: @links.map(((from, to, is_red)) => (from % size, to % size, Int(is_red))),
  }
}

type KindNumber = Int where 0 <= it < 4

// What a test generates to get a small graph with relations. Random ones would seldom leave any
// symmetry, so there are few, and each can be repeated at its images under one permutation.
pub data SmallWithRelations {
  small: Small,
  relations: List<(KindNumber, List<Node>, Bool)>,
  repeats: Node,
  seed: u32,
}

pub fn SmallWithRelations.sketch(self) -> Sketch {
  var sketch = @small.sketch(), rng = random.new(@seed)
  size = sketch.colours.size
  sketch.links.truncate(rng.below(3))
  var turn = identity(size)
  rng.shuffle(edit turn)
  for (kind, drawn, is_red) in @relations.first_items(1 + rng.below(4)) {
    var nodes = drawn.first_items(rng.below(7)).map(node => node % size)
    if kind == handed {
      if size < 4 { continue }
      nodes = Set.of(nodes + copy turn).keys()[..4].list()
    } else if rng.below(3) == 0 {
      nodes.append(copy nodes)
    }

    for _ in 0..=@repeats {
      sketch.relations.push((kind, nodes, Int(is_red)))
      nodes = nodes.map(node => turn[node])
    }
  }

  sketch
}
