// An ordered partition of a network's nodes into cells, which can be refined and then restored.
//
// A cell is a run of `order`, and is named by the position where it starts. The order of the nodes
// inside a cell is arbitrary. Everything else, including the order in which cells are split, has to
// be independent of how the nodes are numbered, or forms wouldn't be canonical.

import splitmix
import ./budget { Budget }
import ./network { Arc, Network }

// `hits` counts the arcs of the current kind that reach the node from the current splitter.
type Node { position: u32, cell: u32, hits: u32 = 0 }

// The nodes that have hits are the last `hit_count` of their cell.
type Cell { end: u32 = 0, hit_count: u32 = 0, is_queued: Bool = false }

// A cell that's waiting to split others, with the size that it had when it was queued.
type Splitter { size: u32, cell: u32 }

// Small splitters are cheap, and soonest show that a path of the search is hopeless.
fn is_sooner(a: Splitter, b: Splitter) -> Bool { (a.size, a.cell) < (b.size, b.cell) }

// What there was before a cell was split.
type Split { start: u32, end: u32, cell_count: u32 }

pub type Partition {
  pub readonly order: List<u32>,
  pub readonly helpers_start: Size,  // The cells from here on have the relations' helper nodes.
  nodes: List<Node>,
  cells: List<Cell>,  // Only the items at a cell's start mean anything.
  pub readonly cell_count: u32 = 0,
  history: List<Split> = [],
  splitters: Heap<Splitter> = Heap(),  // The cells that may still split others.
  // These two are scratch space for `refine_step`.
  gathered: List<Arc> = [],
  hit_cells: List<u32> = [],
}

// Makes a cell for each class of nodes, in ascending order. Any helpers have the last classes.
pub fn Partition.new(classes: [Int], helpers: Size = 0) -> Partition {
  var order = List.filled_by(classes.size, node => u32(node))
  order.sort_by_int(node => classes[node])

  var nodes = List.filled(order.size, Node { position: 0, cell: 0 })
  var cells = List.filled(order.size, Cell {}), start: u32 = 0, cell_count: u32 = 0
  for position, node in order {
    if classes[node] != classes[order[start]] { start = u32(position) }
    if start == position { cell_count += 1 }
    nodes[node] = Node { position: u32(position), cell: start }
    cells[start].end = u32(position + 1)
  }

  Partition { order, helpers_start: classes.size - helpers, nodes, cells, cell_count }
}

// The partition of just these nodes, which are numbered by their places in the list.
pub fn Partition.restricted(self, nodes: [u32]) -> Partition {
  Partition.new(nodes.map(node => Int(@cell_of(node))), @helpers_among(nodes))
}

pub fn Partition.cell_of(self, node: Int) -> u32 { @nodes[node].cell }

pub fn Partition.cell_size(self, cell: Int) -> Size { Int(@cells[cell].end) - cell }

pub fn Partition.members(self, cell: Int) -> [u32] { @order[cell..@cells[cell].end] }

// This is also true of no nodes.
pub fn Partition.are_all_helpers(self, nodes: [u32]) -> Bool { @helpers_among(nodes) == nodes.size }

fn Partition.helpers_among(self, nodes: [u32]) -> Size {
  if @helpers_start == @order.size { return 0 }
  nodes.count(node => @cell_of(node) >= @helpers_start)
}

// Whether every node has a cell to itself.
pub fn Partition.is_discrete(self) -> Bool { @cell_count == @order.size }

// Whether all the cells have one size.
pub fn Partition.has_even_cells(self) -> Bool {
  @nodes.all(node => @cell_size(node.cell) == @cell_size(0))
}

// Splits cells until the partition is equitable, which means that any two nodes in one cell have
// the same number of arcs of each kind to each cell.
pub fn Partition.refine(edit self, network: Network, edit budget: Budget) {
  claim if succeeds { Budget.spend never failed }

  for position in 0..@order.size {
    if @cell_of(@order[position]) == position { @enqueue(u32(position)) }
  }

  while @refine_step(network, edit budget) is not none {}
}

// Gives a node a cell of its own, at the end of its old one. If the partition was equitable,
// calling `refine_step` until it returns none makes it so again.
pub fn Partition.individualise(edit self, node: u32) {
  require @cell_size(@cell_of(node)) > 1

  @hit(node)
  _ = @split_hit_cells(0)
}

// Splits each cell into the nodes that aren't listed and those that are. If they're one piece of an
// equitable partition, it stays equitable.
pub fn Partition.separate(edit self, nodes: [u32]) {
  for node in nodes { @hit(node) }
  _ = @split_hit_cells(0)
}

// Splits every cell by its arcs from the next splitter, and returns a fingerprint of what happened.
// Returns none if there's nothing left to do.
pub fn Partition.refine_step(edit self, network: Network, edit budget: Budget) -> u64? {
  // Every arc that's followed is paid for.
  claim Partition.hit.calls.size <= budget.spent - old budget.spent

  if @is_discrete() { return none }
  splitter = (try @splitters.pop(is_sooner)).cell
  @cells[splitter].is_queued = false

  @gathered.clear()
  for position in splitter..@cells[splitter].end {
    @gathered.extend(network.arcs_of(@order[position]))
  }

  budget.spend(@cell_size(splitter) + @gathered.size)
  if not @gathered.is_sorted_by(arc => arc.kind) { @gathered.sort_by_int(arc => arc.kind) }

  var fingerprint = u64(splitter)
  for i in 0..@gathered.size {
    Arc { target, kind } = @gathered[i]
    @hit(target)

    // A cell of one node can't split, but the arcs to it still tell paths apart. They come in any
    // order, so they're added up.
    cell = @cell_of(target)
    if @cell_size(cell) == 1 { fingerprint +%= mixed(0, cell, kind) }
    if i + 1 == @gathered.size or @gathered[i + 1].kind != kind {
      fingerprint = @split_hit_cells(mixed(fingerprint, splitter, kind))
    }
  }

  fingerprint
}

// Returns a mark that `restore` can go back to.
pub fn Partition.mark(self) -> Size { @history.size }

// Merges the cells that were split since the mark, and abandons any refinement that's under way.
pub fn Partition.restore(edit self, mark: Size) {
  for splitter in @splitters.unordered() { @cells[splitter.cell].is_queued = false }
  @splitters.clear()
  for split in reverse @history[mark..] {
    for node in @order[@cells[split.start].end..split.end] { @nodes[node].cell = split.start }
    @cells[split.start].end = split.end
    @cell_count = split.cell_count
  }

  @history.truncate(mark)
}

inline fn Partition.hit(edit self, node: u32) {
  Node { position, cell: start, hits } = @nodes[node]
  edit cell = @cells[start]
  if cell.end == start + 1 { return }
  @nodes[node].hits = hits + 1
  if hits > 0 { return }

  if cell.hit_count == 0 { @hit_cells.push(start) }
  cell.hit_count += 1
  new_position = cell.end - cell.hit_count
  displaced = @order[new_position]
  @order[position] = displaced
  @nodes[displaced].position = position
  @order[new_position] = node
  @nodes[node].position = new_position
}

fn Partition.split_hit_cells(edit self, earlier: u64) -> u64 {
  var fingerprint = earlier
  @hit_cells.sort()
  for i in 0..@hit_cells.size { fingerprint = @split(@hit_cells[i], fingerprint) }
  @hit_cells.clear()
  fingerprint
}

// Splits a cell into fragments whose nodes have equal hits, fewest first, and resets the hits. The
// nodes without hits keep the cell's name, so the time taken doesn't depend on how many they are.
fn Partition.split(edit self, start: u32, earlier: u64) -> u64 {
  Cell { end, hit_count, is_queued } = @cells[start]
  @cells[start].hit_count = 0
  first_hit = end - hit_count
  if not @order[first_hit..end].is_sorted_by(node => @nodes[node].hits) {
    @order[first_hit..end].sort_by_int(node => @nodes[node].hits)
  }

  var fingerprint = earlier, fragment = start, fragment_hits: u32 = 0
  before = Split { start, end, cell_count: @cell_count }
  for position in first_hit..end {
    edit node = @nodes[@order[position]]
    if node.hits != fragment_hits {
      if position != start {
        @cells[fragment].end = position
        @cell_count += 1
      }

      fragment = position
      fragment_hits = node.hits
      fingerprint = mixed(fingerprint, fragment, fragment_hits)
    }

    node = Node { position, cell: fragment }
  }

  if fragment != start {
    @cells[fragment].end = end
    @history.push(before)
    @enqueue_fragments(start, end, is_queued)
  }

  fingerprint
}

// If the whole cell has already been a splitter, the arcs to its largest fragment follow from those
// to the others. Leaving that one out is what keeps refinement near linear (Hopcroft's rule).
fn Partition.enqueue_fragments(edit self, start: u32, end: u32, was_queued: Bool) {
  var left_out = start, fragment = @cells[start].end
  while not was_queued and fragment < end {
    if @cell_size(fragment) > @cell_size(left_out) { left_out = fragment }
    fragment = @cells[fragment].end
  }

  fragment = start
  while fragment < end {
    if fragment != left_out { @enqueue(fragment) }
    fragment = @cells[fragment].end
  }
}

fn Partition.enqueue(edit self, cell: u32) {
  @cells[cell].is_queued = true
  @splitters.push(Splitter { size: u32(@cell_size(cell)), cell }, is_sooner)
}

fn mixed(fingerprint: u64, high: u32, low: u32) -> u64 {
  splitmix.mix(fingerprint +% ((u64(high) << 32) | u64(low)))
}
