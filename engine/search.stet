// Finds a canonical order of a network's nodes by individualisation and refinement.
//
// Each level of the search tree picks a cell, and has a child for each way to single out one of its
// nodes. A leaf puts all the nodes in order. The shape of the tree doesn't depend on the numbering,
// so nor does the certificate of its greatest leaf.

import ./budget { Budget }
import ./network { Network }
import ./partition { Partition }

pub data Solution { order: List<u32> }

// A node of the search tree, on the path that's being explored.
type Level {
  cell: u32,
  cell_size: Size,
  mark: Size,
  child: u32? = none,          // The child that's being explored.
  untried: List<u32>? = none,  // Most levels only ever try one child, so this is listed late.
}

type Leaf { order: List<u32>, certificate: List<u64> }

type Search { partition: Partition, levels: List<Level> = [], best: Leaf? = none }

// The partition has to be equitable.
pub fn solve(network: Network, take partition: Partition, edit budget: Budget) -> Solution {
  if partition.is_discrete() { return Solution { order: partition.order } }

  var search = Search { partition }
  search.open_level(edit budget)
  while not search.levels.is_empty() {
    child = search.next_child(edit budget) else {
      _ = search.levels.pop()
      continue
    }

    search.descend(network, child, edit budget)
    if search.partition.is_discrete() {
      search.visit_leaf(network, edit budget)
    } else {
      search.open_level(edit budget)
    }
  }

  best = search.best else panic("every path ends at a leaf")
  Solution { order: best.order }
}

fn Search.open_level(edit self, edit budget: Budget) {
  cell = @first_largest_cell(edit budget)
  @levels.push(Level { cell, cell_size: @partition.cell_size(cell), mark: @partition.mark() })
}

// Large cells give refinement the most to work with, which keeps the tree shallow.
fn Search.first_largest_cell(self, edit budget: Budget) -> u32 {
  // Cells only shrink, so one as large as the parent's can't be beaten, and none comes before it.
  if @levels.last() is some(parent) {
    cell = largest_cell_from(@partition, parent.cell, parent.cell_size, edit budget)
    if @partition.cell_size(cell) == parent.cell_size { return cell }
  }

  largest_cell_from(@partition, 0, @partition.order.size, edit budget)
}

fn largest_cell_from(partition: Partition, start: u32, enough: Size, edit budget: Budget) -> u32 {
  var largest = start, cell = Int(start), steps = 0
  while cell < partition.order.size and partition.cell_size(largest) < enough {
    if partition.cell_size(cell) > partition.cell_size(largest) { largest = u32(cell) }
    cell += partition.cell_size(cell)
    steps += 1
  }

  budget.spend(steps)
  largest
}

// Goes back to the deepest level's partition, and picks its next child, if it has one.
fn Search.next_child(edit self, edit budget: Budget) -> u32? {
  edit level = @levels[@levels.size - 1]
  @partition.restore(level.mark)
  members = @partition.members(level.cell)
  previous = level.child else {
    level.child = members[0]
    return level.child
  }

  if level.untried is none {
    budget.spend(members.size)
    level.untried = members.filter(node => node != previous)
  }

  edit untried = try level.untried
  level.child = untried.pop()
  level.child
}

fn Search.descend(edit self, network: Network, child: u32, edit budget: Budget) {
  budget.spend(1)
  @partition.individualise(child)
  while @partition.refine_step(network, edit budget) is not none {}
}

fn Search.visit_leaf(edit self, network: Network, edit budget: Budget) {
  budget.spend(network.size() + network.arcs.size)
  leaf = Leaf { order: @partition.order, certificate: network.certificate(@partition.order) }
  if @best is some(best) and leaf.certificate <= best.certificate { return }
  @best = leaf
}
