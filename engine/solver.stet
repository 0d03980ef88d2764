// Puts a network in canonical order by divide and conquer, and searches only what can't be divided.
//
// A search of the whole would take quadratic time on a tree or on many copies of one component, and
// exponential time on components that refinement can't tell apart.

import graph { UnionFind }
import ./budget { Budget }
import ./hubs
import ./network { Network }
import ./partition { Partition }
import ./pieces { Pieces }
import ./search
import ./symmetry { Symmetry }

// `order` keeps each node inside its cell, and the generators generate every symmetry that does.
// They're listed as they were found, deepest level first, which `helpers.removed` relies on.
pub data Solution { order: List<u32>, generators: List<Symmetry> = [] }

// The cell of each of a piece's nodes in canonical order, and the piece's certificate. Two pieces
// have the same shape exactly when a symmetry swaps them.
type Shape = (List<u32>, List<u64>)

// The partition has to be equitable. A piece only divides again if it shares its cells with others
// that are at least half its size, or if it has look-alikes, so the recursion stays shallow.
pub fn solve(network: Network, partition: Partition, edit budget: Budget) -> Solution {
  claim if succeeds { Budget.spend never failed }

  if partition.is_discrete() { return Solution { order: partition.order } }
  solve_pieces(pieces.split_all(network, partition, edit budget), partition, edit budget)
}

// Like `solve`, for a network that has been cut up already.
pub fn solve_pieces(all: Pieces, partition: Partition, edit budget: Budget) -> Solution {
  claim if succeeds { Budget.spend never failed }

  // For each shape, the nodes of one copy after another, each in canonical order.
  var copies = Map<Shape, List<u32>>(), generators = List<Symmetry>()
  for piece in 0..all.size() {
    nodes = all.nodes_of(piece)
    network = all.network_of(piece)
    budget.spend(nodes.size + network.arcs.size)
    inner = partition.restricted(nodes)
    solution = if all.size() == 1 {
      solve_undivided(network, inner, edit budget)
    } else {
      solve(network, inner, edit budget)
    }

    order = solution.order.map(index => nodes[index])
    shape = (order.map(node => partition.cell_of(node)), network.certificate(solution.order))
    edit earlier = copies.get_or_insert(shape, [])

    // The first copy's symmetries and the swaps generate those of the other copies.
    if earlier.is_empty() {
      for generator in solution.generators { generators.push(symmetry.renamed(generator, nodes)) }
    } else {
      generators.push(symmetry.swapping(earlier.last_items(order.size), order))
    }

    earlier.extend(order)
  }

  Solution { order: merged_order(copies, partition), generators }
}

// Like `solve`, for a network that's in one piece.
fn solve_undivided(network: Network, take partition: Partition, edit budget: Budget) -> Solution {
  claim if succeeds { Budget.spend never failed }

  found = hubs.find(network, partition, edit budget)
  if found?.cut is some(cut)
      and without_look_alikes(network, partition, cut, edit budget) is some(finer) {
    return solve(network, finer, edit budget)
  }

  search.solve(network, partition, found, edit budget)
}

// Refinement can't tell a rack with a cycle of six from one with two cycles of three, and a search
// that singled out such racks would try them in every order. So this solves the pieces that the
// hubs hold together, and splits the cells by their orbits, which every symmetry has to keep.
// Returns an equitable partition, or none if no cell was split.
fn without_look_alikes(
  network: Network,
  partition: Partition,
  hub_nodes: [u32],
  edit budget: Budget,
) -> Partition? {
  claim if succeeds { Budget.spend never failed }

  // Each hub gets a cell of its own, and so is in no piece. Helpers count as any other node here,
  // since without the hubs they can have symmetries of their own.
  var classes = List.filled_by(network.size(), node => Int(partition.cell_of(node)) << 32)
  for hub in hub_nodes { classes[hub] += hub }
  solution = solve(network, Partition.new(classes), edit budget)

  // An orbit's class is its last place in the canonical order, and the hubs keep their cells.
  budget.spend(network.size())
  var orbits = UnionFind.new()
  for generator in solution.generators { _ = symmetry.join_orbits(edit orbits, generator) }
  for place, node in solution.order { classes[orbits.find(node)] = place }
  for node in solution.order { classes[node] = classes[orbits.find(node)] }
  for hub in hub_nodes { classes[hub] = partition.cell_of(hub) }

  var finer = Partition.new(classes, helpers: network.size() - partition.helpers_start)
  if finer.cell_count == partition.cell_count { return none }
  finer.refine(network, edit budget)
  finer
}

// Fills each cell with its nodes from one piece after another, in the order of their shapes.
fn merged_order(copies: Map<Shape, List<u32>>, partition: Partition) -> List<u32> {
  var order = copy partition.order, filled = List.filled(order.size, u32(0))
  for entry in copies.entry_list().sorted_by(entry => (entry.key.0[..], entry.key.1[..])) {
    for node in entry.value {
      cell = partition.cell_of(node)
      order[cell + filled[cell]] = node
      filled[cell] += 1
    }
  }

  order
}
