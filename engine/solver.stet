// Puts a network in canonical order by divide and conquer, and searches only what can't be divided.
//
// A search of the whole would take quadratic time on a tree or on many copies of one component, and
// exponential time on components that refinement can't tell apart.

import graph { UnionFind }
import ./budget { Budget }
import ./hubs
import ./network { Network }
import ./partition { Partition }
import ./pieces { Pieces }
import ./search
import ./symmetry { Symmetry }

// `order` keeps each node inside its cell, and the generators generate every symmetry that does.
// They're listed as they were found, deepest level first, which `helpers.removed` relies on.
pub data Solution { order: List<u32>, generators: List<Symmetry> = [] }

// The cell of each of a piece's nodes in canonical order, and the piece's certificate. Two pieces
// have the same shape exactly when a symmetry swaps them.
type Shape = (List<u32>, List<u64>)

// A node that's alone in its cell is in no piece, so its arcs are ignored. The partition has to be
// equitable without those arcs. If it's equitable with them too, ignoring them changes nothing.
//
// A piece only divides again if it shares its cells with others that are at least half its size, or
// if it has look-alikes, so the recursion stays shallow.
pub fn solve(network: Network, partition: Partition, edit budget: Budget) -> Solution {
  claim if succeeds { Budget.spend never failed }

  if partition.is_discrete() { return Solution { order: partition.order } }
  solve_pieces(pieces.split_all(network, partition, edit budget), partition, edit budget)
}

// Like `solve`, for a network that has been cut up already.
pub fn solve_pieces(all: Pieces, partition: Partition, edit budget: Budget) -> Solution {
  claim if succeeds { Budget.spend never failed }

  // For each shape, the nodes of one copy after another, each in canonical order.
  var copies = Map<Shape, List<u32>>(), generators = List<Symmetry>()
  for piece in 0..all.size() {
    nodes = all.nodes_of(piece)
    network = all.network_of(piece)
    budget.spend(nodes.size + network.arcs.size)
    inner = partition.restricted(nodes)
    solution = if all.size() == 1 {
      solve_undivided(network, inner, edit budget)
    } else {
      solve(network, inner, edit budget)
    }

    order = solution.order.map(index => nodes[index])
    shape = (order.map(node => partition.cell_of(node)), network.certificate(solution.order))
    edit earlier = copies.get_or_insert(shape, [])

    // The first copy's symmetries and the swaps generate those of the other copies.
    if earlier.is_empty() {
      for generator in solution.generators { generators.push(symmetry.renamed(generator, nodes)) }
    } else {
      generators.push(symmetry.swapping(earlier.last_items(order.size), order))
    }

    earlier.extend(order)
  }

  Solution { order: merged_order(copies, partition), generators }
}

// Like `solve`, for a network that's in one piece.
fn solve_undivided(network: Network, take partition: Partition, edit budget: Budget) -> Solution {
  claim if succeeds { Budget.spend never failed }

  found = hubs.find(network, partition, edit budget)
  if found?.cut is some(cut)
      and without_look_alikes(network, partition, cut, edit budget) is some(finer) {
    return solve(network, finer, edit budget)
  }

  search.solve(network, partition, found, edit budget)
}

// Refinement can't tell a rack with a cycle of six from one with two cycles of three, and a search
// that singled out such racks would try them in every order. So this solves the pieces that the
// hubs hold together, and splits the cells by their orbits, which every symmetry has to keep.
// Returns an equitable partition, or none if no cell was split.
fn without_look_alikes(
  network: Network,
  partition: Partition,
  hub_nodes: [u32],
  edit budget: Budget,
) -> Partition? {
  claim if succeeds { Budget.spend never failed }

  without_hubs = solve(network, with_hubs_set_aside(partition, hub_nodes), edit budget)
  budget.spend(network.size())
  var finer = split_by_orbits(partition, without_hubs, hub_nodes)
  if finer.cell_count == partition.cell_count { return none }
  finer.refine(network, edit budget)
  finer
}

// Gives each hub a cell of its own, so that `solve` ignores it. The hubs were whole cells, so the
// partition is still equitable without them.
//
// It mustn't be refined. That would tell nodes apart by which hub they're joined to, though a
// symmetry may swap those hubs, and their order here depends on the numbering.
fn with_hubs_set_aside(partition: Partition, hub_nodes: [u32]) -> Partition {
  var classes = List.filled_by(partition.order.size, node => Int(partition.cell_of(node)) << 32)
  for hub in hub_nodes { classes[hub] += hub }

  // Helpers count as any other node, since without the hubs they can have symmetries of their own.
  Partition.new(classes)
}

// Makes a cell of each of the solution's orbits, but leaves the hubs in the cells that they had.
fn split_by_orbits(partition: Partition, solution: Solution, hub_nodes: [u32]) -> Partition {
  size = partition.order.size
  var orbits = UnionFind.new(), last_places = List.filled(size, 0)
  for generator in solution.generators { _ = symmetry.join_orbits(edit orbits, generator) }
  for place, node in solution.order { last_places[orbits.find(node)] = place }

  // An orbit's last place in the canonical order is within its old cell, in any numbering.
  var classes = List.filled_by(size, node => last_places[orbits.find(node)])
  for hub in hub_nodes { classes[hub] = partition.cell_of(hub) }
  Partition.new(classes, helpers: size - partition.helpers_start)
}

// Fills each cell with its nodes from one piece after another, in the order of their shapes.
fn merged_order(copies: Map<Shape, List<u32>>, partition: Partition) -> List<u32> {
  var order = copy partition.order, filled = List.filled(order.size, u32(0))
  for entry in copies.entry_list().sorted_by(entry => (entry.key.0[..], entry.key.1[..])) {
    for node in entry.value {
      cell = partition.cell_of(node)
      order[cell + filled[cell]] = node
      filled[cell] += 1
    }
  }

  order
}
