// Cuts a network into pieces that can be put in order independently.
//
// Given an equitable partition, many arcs say nothing new. If most pairs between two cells are
// joined by one kind of arc, it's enough to record the pairs that aren't. That removes all the arcs
// of a node that's alone in its cell, and all those of a clique or a complete bipartite graph. It
// changes no symmetry that keeps the cells, and the partition stays equitable. The pieces are the
// connected components of what's left, apart from the nodes that are alone in their cells.

import ./budget { Budget }
import ./network { Arc, Network }
import ./partition { Partition }

// Piece i has the items `starts[i]..starts[i + 1]` of `nodes`, and the same rows of `rows`. There,
// an arc's target is an index within the piece.
pub type Pieces { nodes: List<u32>, starts: List<u32>, rows: Network }

pub fn Pieces.size(self) -> Size { @starts.size - 1 }

pub fn Pieces.nodes_of(self, piece: Size) -> [u32] { @nodes[@starts[piece]..@starts[piece + 1]] }

pub fn Pieces.network_of(self, piece: Size) -> Network {
  @rows.rows(@starts[piece], @starts[piece + 1])
}

// The piece that a search at this depth should go on in, if there is one. Otherwise every piece is
// solved again at each leaf, which only pays if they're all much smaller than the network.
pub fn Pieces.main_piece(self, depth: Size) -> Size? {
  sizes = List.filled_by(@size(), piece => @nodes_of(piece).size)
  piece = try sizes.find_max_by(size => size)
  has_most_nodes = 2 * sizes[piece] > @nodes.size
  if has_most_nodes { return piece }

  // A smaller one has to be over twice as large as any other, and too large to solve again for each
  // level above.
  is_unrivalled = sizes.count(size => 2 * size >= sizes[piece]) == 1
  is_costly = depth * sizes[piece] > @nodes.size
  if is_unrivalled and is_costly { piece } else { none }
}

pub fn split_all(network: Network, partition: Partition, edit budget: Budget) -> Pieces {
  claim if succeeds { Budget.spend never failed }

  split(network, partition, network.size(), edit budget)
    else panic("no piece is larger than the whole")
}

// Like `split_all`, but returns none as soon as it's clear that there's only one piece.
pub fn split_if_divided(network: Network, partition: Partition, edit budget: Budget) -> Pieces? {
  require not partition.is_discrete()
  claim if succeeds { Budget.spend never failed }

  budget.spend(network.size())
  unsettled = partition.order.count(node => partition.cell_size(partition.cell_of(node)) > 1)
  split(network, partition, unsettled - 1, edit budget)
}

// Gives up, and returns none, if any piece has more than `max_piece` nodes.
pub fn split(
  network: Network,
  partition: Partition,
  max_piece: Size,
  edit budget: Budget,
) -> Pieces? {
  // A node's arcs are paid for before they're read.
  claim before Simplifier.simplify(_, _, _, node) {
    last Budget.spend(_, steps) returned _ and steps > network.arcs_of(node).size
  }

  budget.spend(network.size())
  var pieces = Pieces { nodes: [], starts: [0], rows: Network.new() }
  var indexes: List<u32?> = List.filled(network.size(), none)
  var simplifier = Simplifier { is_neighbour: List.filled(network.size(), false) }
  for root in 0..network.size() {
    if indexes[root] is not none or partition.cell_size(partition.cell_of(root)) == 1 { continue }
    start = pieces.nodes.size
    indexes[root] = 0
    pieces.nodes.push(u32(root))

    // This is a breadth-first search, whose queue is the nodes that have no row yet.
    while pieces.nodes.get(pieces.rows.size()) is some(node) {
      if pieces.nodes.size - start > max_piece { return none }
      budget.spend(1 + network.arcs_of(node).size)
      simplifier.simplify(network, partition, node)
      for edit arc in simplifier.row {
        arc.target = indexes[arc.target] else {
          index = u32(pieces.nodes.size - start)
          indexes[arc.target] = index
          pieces.nodes.push(arc.target)
          index
        }
      }

      pieces.rows.add_node(simplifier.row)
    }

    pieces.starts.push(u32(pieces.nodes.size))
  }

  pieces
}

// `row` is the result of `simplify`, and the other fields are its scratch space.
type Simplifier { row: List<Arc> = [], crowded: List<Arc> = [], is_neighbour: List<Bool> }

fn Simplifier.simplify(edit self, network: Network, partition: Partition, node: u32) {
  @row.clear()
  @crowded.clear()
  arcs = network.arcs_of(node)
  for arc in arcs {
    // Only in a small cell can the node be joined to most of the members.
    size = partition.cell_size(partition.cell_of(arc.target))
    if size > 2 * arcs.size { @row.push(arc) } else if size > 1 { @crowded.push(arc) }
  }

  @crowded.sort_by_int(arc => (Int(partition.cell_of(arc.target)) << 32) + arc.kind)
  var start = 0
  while start < @crowded.size {
    cell = partition.cell_of(@crowded[start].target)
    var end = start + 1
    while end < @crowded.size and partition.cell_of(@crowded[end].target) == cell { end += 1 }
    @add_arcs_to_cell(partition, node, cell, start, end)
    start = end
  }
}

// The node's arcs to the cell are `crowded[start..end]`, sorted by kind. If one kind reaches most
// of the cell, it trades places with having no arc.
fn Simplifier.add_arcs_to_cell(
  edit self,
  partition: Partition,
  node: u32,
  cell: u32,
  start: Size,
  end: Size,
) {
  arcs = @crowded[start..end]
  others = partition.cell_size(cell) - Int(partition.cell_of(node) == cell)
  median = arcs[arcs.size / 2].kind
  if 2 * arcs.count(arc => arc.kind == median) <= others {
    @row.extend(arcs)
    return
  }

  for arc in arcs {
    @is_neighbour[arc.target] = true
    if arc.kind != median { @row.push(arc) }
  }

  for member in partition.members(cell) {
    if member != node and not @is_neighbour[member] {
      @row.push(Arc { target: member, kind: median })
    }

    @is_neighbour[member] = false
  }
}
