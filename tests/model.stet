// A plain version of the spec, which tries every permutation. It calls nothing of the package's but
// the functions that build a graph.

import graphform { Graph }
import random { Rng }

pub type Link = (Int, Int, Int)  // From, to and colour.

pub data Sketch { is_directed: Bool = false, colours: List<Int>, links: List<Link> }

pub fn Sketch.graph(self) -> Graph<Int, Int> {
  var graph = if @is_directed { Graph<Int, Int>.directed() } else { Graph<Int, Int>.undirected() }
  for colour in @colours { _ = graph.add_node(colour) }
  for (from, to, colour) in @links { graph.add_edge(from, to, colour) }
  graph
}

// Lists the edges in the graph's own order.
pub fn sketch_of(graph: Graph<Int, Int>) -> Sketch {
  links = graph.edges.map(edge => (Int(edge.from), Int(edge.to), edge.colour))
  Sketch { is_directed: graph.is_directed, colours: graph.colours, links }
}

pub fn identity(size: Size) -> List<Int> { List.filled_by(size, node => node) }

// Renumbers the nodes, and lists the edges in a fixed order.
pub fn Sketch.moved(self, images: [Int]) -> Sketch {
  var colours = copy @colours
  for node, colour in @colours { colours[images[node]] = colour }
  links = @links.map(((from, to, colour)) => {
    (a, b) = (images[from], images[to])
    if @is_directed { (a, b, colour) } else { (min(a, b), max(a, b), colour) }
  })

  Sketch { is_directed: @is_directed, colours, links: links.sorted() }
}

pub fn Sketch.shuffled(self, edit rng: Rng) -> Sketch {
  var images = identity(@colours.size)
  rng.shuffle(edit images)
  var result = @moved(images)
  rng.shuffle(edit result.links)
  result
}

pub fn permutations(size: Size) -> List<List<Int>> {
  var all: List<List<Int>> = [[]]
  for node in 0..size {
    all = all.flat_map(
      shorter => List.filled_by(node + 1, at => shorter[..at] + [node] + shorter[at..])
    )
  }

  all
}

// Two graphs are isomorphic exactly when these are equal.
pub fn Sketch.least_numbering(self) -> (Bool, List<Int>, List<Link>) {
  numberings = permutations(@colours.size).map(images => {
    moved = @moved(images)
    (moved.is_directed, moved.colours, moved.links)
  })

  numberings.min() else panic("there's always the identity")
}

pub fn Sketch.symmetries(self) -> List<List<Int>> {
  unmoved = @moved(identity(@colours.size))
  permutations(@colours.size).filter(images => @moved(images) == unmoved)
}

// Every product of the generators.
pub fn closure(generators: [List<Int>], size: Size) -> Set<List<Int>> {
  var all = Set.of([identity(size)]), waiting: List<List<Int>> = [identity(size)]
  while waiting.pop() is some(images) {
    for generator in generators {
      product = images.map(node => generator[node])
      if all.has(product) { continue }
      all.add(product)
      waiting.push(product)
    }
  }

  all
}

// The prime factors of a product, in order. They stand for a group's order where it may be too
// large for an i128, as 34 factorial is.
pub fn prime_factors(numbers: [Int]) -> List<Int> {
  var primes = List<Int>()
  for number in numbers {
    var rest = number
    for divisor in 2..=number {
      while rest % divisor == 0 {
        primes.push(divisor)
        rest /= divisor
      }
    }
  }

  primes.sorted()
}

pub fn multiplied(numbers: [Int]) -> i128 {
  var product: i128 = 1
  for number in numbers { product *= number }
  product
}

// The graph that has each of the possible links whose bit is set.
pub fn subset(is_directed: Bool, size: Size, possible: [Link], bits: Int) -> Sketch {
  chosen = identity(possible.size).filter(i => ((bits >> i) & 1) == 1)
  Sketch { is_directed, colours: List.filled(size, 0), links: chosen.map(i => possible[i]) }
}

pub fn pairs(size: Size, keep: fn(Int, Int) -> Bool) -> List<Link> {
  var links = List<Link>()
  for a in 0..size {
    for b in 0..size {
      if keep(a, b) { links.push((a, b, 0)) }
    }
  }

  links
}

type Node = Int where 0 <= it < 6

// What a test generates to get a small graph, with colours, loops and parallel edges.
pub data Small { is_directed: Bool, last: Node, red: List<Node>, links: List<(Node, Node, Bool)> }

pub fn Small.sketch(self) -> Sketch {
  size = @last + 1
  Sketch {
    is_directed: @is_directed,
    colours: List.filled_by(size, node => Int(@red.first_items(2).any(red => red == node))),
    links: @links.map(((from, to, is_red)) => (from % size, to % size, Int(is_red))),
  }
}
