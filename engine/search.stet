// Finds a canonical order of a network's nodes by individualisation and refinement.
//
// Each level of the search tree picks a cell, and has a child for each way to single out one of its
// nodes. A leaf puts all the nodes in order. The shape of the tree doesn't depend on the numbering,
// so nor does the certificate of its best leaf, which has the greatest trace and then certificate.
//
// Two leaves with equal certificates give a symmetry, and a subtree that a symmetry maps to one
// that's been explored is skipped. Every leaf is compared with the first, so each level of the
// first path ends up with the whole orbit of its first child. The symmetries then generate the
// group.
//
// A path also ends where the network has fallen into small pieces, which are solved one by one.
// While one piece is much the largest, the search picks its cells from that one alone. Branching in
// the others too would try every combination of their choices. If that piece has hubs, it picks
// only those, since that's the shortest way to make it fall apart.
//
// A path that has got ahead of the best leaf has no trace to prune by. If it took arbitrary
// children, each of its levels would be improved on by another such path, and so on. So it looks
// ahead for good children, which only changes the order in which the tree is explored.

import graph { UnionFind }
import ./budget { Budget }
import ./hubs { Hubs }
import ./network { Network }
import ./partition { Partition }
import ./pieces { Pieces }
import ./solver { Solution }
import ./stabiliser { Stabiliser }
import ./symmetry { Symmetry }
import ./trace { Trace }

// The nodes that may be singled out, which were in the main piece when the path last found pieces.
// All the nodes of a cell agree, and those cells lie within `start..end`.
type Focus { has_node: Frozen<List<Bool>>, start: Size, end: Size }

// A node of the search tree, on the path that's being explored.
type Level {
  cell: u32,
  cell_size: Size,
  mark: Size,
  trace_size: Size,
  is_on_first_path: Bool,
  focus: Focus,
  siblings: Siblings? = none,  // Most levels only ever try one child, so these are listed late.
}

// The children of a level, which are tried in ascending order after an arbitrary first one.
type Siblings {
  nodes: List<u32>,
  first: Size,
  next: Size = 0,
  // The orbits of the indexes of `nodes`, under the symmetries that fix the path to this level.
  orbits: UnionFind = UnionFind.new(),
  symmetries_seen: Size = 0,
}

type Leaf { path: List<u32>, order: List<u32>, certificate: List<u64> }

type Search {
  partition: Partition,
  levels: List<Level> = [],
  stabiliser: Stabiliser,  // Its path has the child that each level is exploring.
  trace: Trace = Trace.new(),
  first: Leaf? = none,
  best: Leaf? = none,
  improvements: Size = 0,  // How often the best leaf has been beaten.
  generators: List<Symmetry> = [],
  orbits: UnionFind = UnionFind.new(),
}

// The partition has to be equitable, and not yet discrete. The hubs are from `hubs.find`.
pub fn solve(
  network: Network,
  take partition: Partition,
  found: Hubs?,
  edit budget: Budget,
) -> Solution {
  claim if succeeds { Budget.spend never failed }

  targets = targets_for(found, network, partition)
  var search = Search { partition, stabiliser: Stabiliser.new(network.size()) }
  search.focus_on(targets, edit budget)
  while not search.levels.is_empty() {
    child = search.next_child(network, edit budget) else {
      _ = search.levels.pop()
      continue
    }

    if search.descend(network, child, edit budget) { search.visit(network, edit budget) }
  }

  best = search.best else panic("every path ends at a leaf")
  Solution { order: best.order, generators: search.generators }
}

// Goes on from the end of the path, either to a leaf or to a new level.
// allow(may-not-terminate): it only recurses on pieces of at most half the network.
fn Search.visit(edit self, network: Network, edit budget: Budget) {
  claim if succeeds { Budget.spend never failed }

  if @partition.is_discrete() {
    @visit_leaf(network, Solution { order: @partition.order }, edit budget)
    return
  }

  cell = @next_cell(@deepest(), edit budget) else {
    // The focus is settled, so the next one has to come from the pieces.
    @visit_pieces(network, pieces.split_all(network, @partition, edit budget), edit budget)
    return
  }

  if @should_look_for_pieces()
      and pieces.split_if_divided(network, @partition, edit budget) is some(all) {
    @visit_pieces(network, all, edit budget)
  } else {
    @open_level(cell, @deepest().focus)
  }
}

fn Search.deepest(self) -> read Level { @levels[@levels.size - 1] }

// Looking costs as much as a leaf. So it waits for a depth that's a power of two, or for a node
// that split no cell but its own, and so had come loose.
fn Search.should_look_for_pieces(self) -> Bool {
  depth = @levels.size
  (depth & (depth - 1)) == 0 or @partition.mark() == @deepest().mark + 1
}

// Goes on in the main piece if there is one, and otherwise ends the path by solving every piece.
fn Search.visit_pieces(edit self, network: Network, all: Pieces, edit budget: Budget) {
  claim if succeeds { Budget.spend never failed }

  if all.main_piece(depth: @levels.size) is some(piece) {
    @partition.separate(all.nodes_of(piece))
    @focus_on(@targets_in(all, piece, edit budget), edit budget)
  } else {
    @visit_leaf(network, solver.solve_pieces(all, @partition, edit budget), edit budget)
  }
}

// A path that has begun on some hubs keeps to those, as long as any are left in the main piece.
fn Search.targets_in(self, all: Pieces, piece: Size, edit budget: Budget) -> List<u32> {
  nodes = all.nodes_of(piece)
  kept = nodes.filter(node => @deepest().focus.has_node[node])
  if kept.size < nodes.size and not @partition.are_all_helpers(kept) { return kept }

  (network, partition) = (all.network_of(piece), @partition.restricted(nodes))
  found = hubs.find(network, partition, edit budget)
  targets_for(found, network, partition).map(index => nodes[index])
}

// The nodes to single out in a network that's in one piece. Those are its hubs, but helpers can't
// be singled out, so where all the hubs are those, their neighbours stand in. Failing that, any
// will do.
fn targets_for(found: Hubs?, network: Network, partition: Partition) -> List<u32> {
  hub_nodes = found?.nodes else return partition.order
  if not partition.are_all_helpers(hub_nodes) { return hub_nodes }
  neighbours = hub_nodes.flat_map(hub => network.arcs_of(hub).map(arc => arc.target))
  if partition.are_all_helpers(neighbours) { partition.order } else { neighbours }
}

// Opens a level among some nodes of the main piece, which have cells of their own. Looking for them
// has paid for this.
fn Search.focus_on(edit self, nodes: [u32], edit budget: Budget) {
  var flags = List.filled(@partition.order.size, false), start = flags.size, end = 0
  for node in nodes {
    flags[node] = true
    cell = Int(@partition.cell_of(node))
    start = min(start, cell)
    end = max(end, cell + @partition.cell_size(cell))
  }

  // Helpers are never singled out, which keeps the generators fewer than the caller's nodes.
  focus = Focus { has_node: Frozen.of(flags), start, end: min(end, @partition.helpers_start) }
  cell = @largest_cell(focus, start, nodes.size, edit budget)
    else panic("the main piece has several nodes of each of its cells")

  @open_level(cell, focus)
}

fn Search.open_level(edit self, cell: u32, take focus: Focus) {
  @levels.push(Level {
    cell,
    cell_size: @partition.cell_size(cell),
    mark: @partition.mark(),
    trace_size: @trace.size(),
    is_on_first_path: @first is none,
    focus,
  })
}

// Large cells give refinement the most to work with, which keeps the tree shallow.
fn Search.next_cell(self, parent: Level, edit budget: Budget) -> u32? {
  // Cells only shrink, so one as large as the parent's can't be beaten, and none comes before it.
  if @largest_cell(parent.focus, parent.cell, parent.cell_size, edit budget) is some(cell)
      and @partition.cell_size(cell) == parent.cell_size {
    return cell
  }

  @largest_cell(parent.focus, parent.focus.start, @partition.order.size, edit budget)
}

// The first of the largest cells in the focus from `start` on, unless they're all single nodes.
fn Search.largest_cell(self, focus: Focus, start: Size, enough: Size, edit budget: Budget) -> u32? {
  var largest: u32? = none, largest_size = 1, cell = Int(start), steps = 0
  while cell < focus.end and largest_size < enough {
    size = @partition.cell_size(cell)
    if size > largest_size and focus.has_node[@partition.order[cell]] {
      largest = u32(cell)
      largest_size = size
    }

    cell += size
    steps += 1
  }

  budget.spend(steps)
  largest
}

// Goes back to the deepest level's partition, and picks its next child, if it has one.
fn Search.next_child(edit self, network: Network, edit budget: Budget) -> u32? {
  claim if succeeds { Budget.spend never failed }

  depth = @levels.size - 1
  edit level = @levels[depth]
  @partition.restore(level.mark)
  @trace.truncate(level.trace_size)
  previous = @stabiliser.path.get(depth) else return @first_child(network, edit budget)
  @stabiliser.truncate(depth)

  if level.siblings is none {
    budget.spend(level.cell_size)
    nodes = @partition.members(level.cell).sorted()
    level.siblings = Siblings { nodes, first: index_of(nodes, previous) }
  }

  edit siblings = level.siblings else panic("they were just listed")

  if not level.is_on_first_path { siblings.join_orbits(@stabiliser, edit budget) }
  while siblings.next < siblings.nodes.size {
    index = siblings.next
    siblings.next += 1

    // Every leaf so far is below the first path's levels, so all the symmetries apply to those.
    is_new = if level.is_on_first_path {
      starts_new_orbit(edit @orbits, siblings.nodes[index], siblings.nodes[siblings.first])
    } else {
      starts_new_orbit(edit siblings.orbits, index, siblings.first)
    }

    if is_new { return siblings.nodes[index] }
  }

  none
}

// Any child will do, but a path that's ahead takes the one with the greatest trace among a few.
// They may all be equivalent, so it only tries more as more paths turn out to be wasted.
fn Search.first_child(edit self, network: Network, edit budget: Budget) -> u32 {
  edit level = @levels[@levels.size - 1]
  if @improvements == 0 or @trace.standing() is not :ahead {
    return @partition.members(level.cell)[0]
  }

  budget.spend(level.cell_size)
  var siblings = Siblings { nodes: @partition.members(level.cell).sorted(), first: 0 }
  siblings.join_orbits(@stabiliser, edit budget)

  var trial = Trace.new(), tries = 0
  for index in 0..siblings.nodes.size {
    if tries > @improvements { break }
    if siblings.orbits.find(index) != index { continue }
    tries += 1
    if single_out(edit @partition, network, siblings.nodes[index], edit trial, edit budget)
        and trial.standing() is :ahead {
      trial.keep_as_best()
      siblings.first = index
    }

    trial.truncate(0)
    @partition.restore(level.mark)
  }

  child = siblings.nodes[siblings.first]
  level.siblings = siblings
  child
}

// An orbit is named by its smallest member, so any other has had an equivalent tried before it.
fn starts_new_orbit(edit orbits: UnionFind, child: Size, first_child: Size) -> Bool {
  orbits.find(child) == child and orbits.find(first_child) != child
}

// Takes in the new symmetries that fix the path. Those map the level's cell onto itself.
fn Siblings.join_orbits(edit self, known: Stabiliser, edit budget: Budget) {
  if @symmetries_seen == known.symmetry_count() { return }
  for index, node in @nodes {
    movers = known.movers_of(node, since: @symmetries_seen)
    budget.spend(1 + movers.size)
    for mover in movers {
      if known.fixes_path(mover) { _ = @orbits.union(index, index_of(@nodes, mover.image)) }
    }
  }

  @symmetries_seen = known.symmetry_count()
}

fn index_of(sorted: [u32], node: Int) -> Size { sorted.partition_point(other => other < node) }

// Returns false if there's nothing worth finding below the child.
fn Search.descend(edit self, network: Network, child: u32, edit budget: Budget) -> Bool {
  budget.spend(1 + @stabiliser.movers_of(child).size)
  @stabiliser.push(child)
  single_out(edit @partition, network, child, edit @trace, edit budget)
}

// Individualises a node and refines. Gives up, and returns false, once the trace is hopeless.
fn single_out(
  edit partition: Partition,
  network: Network,
  node: u32,
  edit trace: Trace,
  edit budget: Budget,
) -> Bool {
  partition.individualise(node)
  while partition.refine_step(network, edit budget) is some(fingerprint) {
    trace.push(fingerprint)
    if trace.is_hopeless() { return false }
  }

  true
}

fn Search.visit_leaf(edit self, network: Network, take solution: Solution, edit budget: Budget) {
  // A leaf is paid for before it's written out.
  claim before Network.certificate(_, _) {
    last Budget.spend(_, steps) returned _ and steps >= network.size() + network.arcs.size
  }

  budget.spend(network.size() + network.arcs.size)
  Solution { order, generators } = take solution
  certificate = network.certificate(order)
  leaf = Leaf { path: @stabiliser.path, order, certificate }

  if @first is some(first) and @trace.equals_first() and leaf.certificate == first.certificate {
    @add_symmetry(
      symmetry.between(first.order, leaf.order),
      first.path.common_prefix(leaf.path).size,
    )
    return
  }

  if @best is some(best) {
    match @trace.standing() {
      :behind => return
      :level if leaf.certificate < best.certificate => return
      :level if leaf.certificate == best.certificate => {
        @add_symmetry(
          symmetry.between(best.order, leaf.order),
          best.path.common_prefix(leaf.path).size,
        )
        return
      }
      :level | :ahead => @improvements += 1
    }
  } else {
    // These generate the symmetries that fix the whole first path. A later leaf's aren't needed.
    for generator in take generators {
      _ = symmetry.join_orbits(edit @orbits, generator)
      @stabiliser.add(generator)
      @generators.push(generator)
    }

    @first = leaf
    @trace.keep_as_first()
  }

  @best = leaf
  @trace.keep_as_best()
}

// The symmetry maps an earlier child of the level at `fork` to its current child, so there's
// nothing new below that child.
fn Search.add_symmetry(edit self, take new: Symmetry, fork: Size) {
  @stabiliser.add(new)

  // One that joins no orbits can still prune, but isn't needed as a generator.
  if symmetry.join_orbits(edit @orbits, new) { @generators.push(new) }
  @levels.truncate(fork + 1)
}
