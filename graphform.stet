// Canonical forms for coloured graphs. Two graphs have equal forms exactly when they're isomorphic.

pub module

pub data Edge<E: Owned> { from: Size, to: Size, colour: E }

// A graph whose nodes have colours of type N, and whose edges have colours of type E. Use `()` for
// no colour. Nodes are numbered from 0 in the order that they're added, and `colours` has an item
// for each. An undirected edge is kept with its smaller end in `from`.
pub type Graph<N: Owned, E: Owned> {
  pub readonly is_directed: Bool,
  pub readonly colours: List<N>,
  pub readonly edges: List<Edge<E>>,
}

pub data NoSuchNode { node: Int }

NoSuchNode is Shown {
  fn text(self) -> Text { "the graph has no node {@node}" }
}

pub data InvalidRelabelling {}

InvalidRelabelling is Shown {
  fn text(self) -> Text {
    "a relabelling must list each of the graph's nodes exactly once"
  }
}

pub fn Graph.undirected() -> Graph<N, E> { Graph { is_directed: false, colours: [], edges: [] } }

pub fn Graph.directed() -> Graph<N, E> { Graph { is_directed: true, colours: [], edges: [] } }

// Adds a node, and returns its number.
pub fn Graph.add_node(edit self, take colour: N) -> Size {
  @colours.push(colour)
  @colours.size - 1
}

// Adds an edge. It may be a loop, or run parallel to an earlier edge.
pub fn Graph.add_edge(edit self, from: Int, to: Int, take colour: E) fails NoSuchNode {
  if not (0 <= from < @colours.size) { fail NoSuchNode { node: from } }
  if not (0 <= to < @colours.size) { fail NoSuchNode { node: to } }
  @edges.push(new_edge(@is_directed, from, to, colour))
}

fn new_edge<E: Owned>(is_directed: Bool, from: Size, to: Size, take colour: E) -> Edge<E> {
  if is_directed or from <= to {
    Edge { from, to, colour }
  } else {
    Edge { from: to, to: from, colour }
  }
}

// Returns the graph in which each node has the number `relabelling[node]`. Its edges are sorted by
// their ends and then their colours, so `==` on two results ignores the order they were added in.
pub fn Graph.relabelled<N: Owned + Copy, E: Owned + Copy + Ordered>(
  self,
  relabelling: [Int],
) -> Graph<N, E> fails InvalidRelabelling {
  @relabelled_with(relabelling, (a, b) => a < b)
}

// Like `relabelled`, for edge colours that are ordered by `edge_before` and not by `<`.
pub fn Graph.relabelled_with<N: Owned + Copy, E: Owned + Copy>(
  self,
  relabelling: [Int],
  edge_before: fn(E, E) -> Bool,
) -> Graph<N, E> fails InvalidRelabelling {
  if relabelling.size != @colours.size { fail InvalidRelabelling {} }
  originals = inverse(relabelling) else fail InvalidRelabelling {}

  var edges = @edges.map(
    edge => new_edge(@is_directed, relabelling[edge.from], relabelling[edge.to], edge.colour)
  )

  edges.sort_with((a, b) => {
    if a.from != b.from { return a.from < b.from }
    if a.to != b.to { return a.to < b.to }
    edge_before(a.colour, b.colour)
  })

  Graph { is_directed: @is_directed, colours: originals.map(node => @colours[node]), edges }
}

// Returns where each number is in the list, or none unless it has each of 0..size exactly once.
fn inverse(numbers: [Int]) -> List<Int>? {
  var places = List.filled(numbers.size, -1)
  for place, number in numbers {
    if not (0 <= number < numbers.size) or places[number] != -1 { return none }
    places[number] = place
  }

  places
}
