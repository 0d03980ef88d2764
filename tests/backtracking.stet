// A second plain version of the spec, for graphs of some dozens of nodes. It finds symmetries by
// giving one node after another an image, and backing out when two nodes' edges don't match.

import ./model { Sketch, identity, multiplied, prime_factors }

// For each node, the nodes that it could still be carried to.
type Choices = List<List<Int>>

// `joins[a][b]` is a number that stands for the colours of all the edges from a to b.
pub type Backtracker { joins: List<List<Int>>, start: Choices }

pub fn Backtracker.new(sketch: Sketch) -> Backtracker {
  size = sketch.colours.size
  var bundles = List.filled(size, List.filled(size, List<Int>()))
  for (from, to, colour) in sketch.links {
    bundles[from][to].push(colour)
    if not sketch.is_directed { bundles[to][from].push(colour) }
  }

  var numbers = Map<List<Int>, Int>()
  joins = bundles.map(row => row.map(bundle => {
    unused = numbers.size
    numbers.get_or_insert(bundle.sorted(), unused)
  }))

  looks =
    identity(size).map(node => (sketch.colours[node], joins[node][node], joins[node].sorted()))
  Backtracker {
    joins,
    start: looks.map(look => identity(size).filter(other => looks[other] == look)),
  }
}

// For each node, the smallest node that a symmetry carries it to.
pub fn Backtracker.orbits(self) -> List<Int> {
  var orbits = List<Int>()
  for node, images in @start {
    smaller = images.filter(image => image < node and orbits[image] == image)
    orbits.push(smaller.first_where(image => @can_carry(@start, node, image)) else node)
  }

  orbits
}

pub fn Backtracker.symmetry_count(self) -> i128 { multiplied(@count_in_primes()) }

// The number of symmetries is the product of the places where each node can go, while the nodes
// before it stay still.
pub fn Backtracker.count_in_primes(self) -> List<Int> {
  var places = List<Int>(), choices = copy @start
  for node in 0..choices.size {
    others = choices[node].count(image => image != node and @can_carry(choices, node, image))
    places.push(1 + others)
    choices = @narrowed(choices, node, node)
  }

  prime_factors(places)
}

fn Backtracker.can_carry(self, choices: Choices, node: Int, image: Int) -> Bool {
  @can_finish(
    @narrowed(choices, node, image),
    identity(choices.size).filter(other => other != node),
  )
}

// allow(may-not-terminate): each call has fewer nodes waiting.
fn Backtracker.can_finish(self, choices: Choices, waiting: [Int]) -> Bool {
  node = waiting.min_by(other => choices[other].size) else return true
  rest = waiting.filter(other => other != node)
  choices[node].any(image => @can_finish(@narrowed(choices, node, image), rest))
}

// The choices that are left once `node` is carried to `image`.
fn Backtracker.narrowed(self, choices: Choices, node: Int, image: Int) -> Choices {
  List.filled_by(
    choices.size,
    other => choices[other].filter(
      place => (other == node) == (place == image)
        and @joins[node][other] == @joins[image][place]
        and @joins[other][node] == @joins[place][image]
    ),
  )
}
