// The path of a search, and which of the symmetries that it has found fix every node on that path.

import ./symmetry { Symmetry }

// A symmetry that moves some node, by its number in order of discovery, and where it moves it to.
pub data Mover { symmetry: Size, image: u32 }

// The symmetries are filed by node. A deep search asks about a few nodes at a time, and looking
// those up in each symmetry would take most of its time.
pub type Stabiliser {
  pub readonly path: List<u32> = [],
  movers: List<List<Mover>>,
  times_on_path: List<u32>,       // For each node, so that adding a symmetry needn't walk the path.
  moved_on_path: List<u32> = [],  // For each symmetry, how many of the path's nodes it moves.
}

pub fn Stabiliser.new(size: Size) -> Stabiliser {
  Stabiliser { movers: List.filled(size, []), times_on_path: List.filled(size, u32(0)) }
}

pub fn Stabiliser.symmetry_count(self) -> Size { @moved_on_path.size }

pub fn Stabiliser.add(edit self, new: Symmetry) {
  for move in new.moves {
    @movers[move.from].push(Mover { symmetry: @moved_on_path.size, image: u32(move.to) })
  }

  @moved_on_path.push(u32(new.moves.sum(move => Int(@times_on_path[move.from]))))
}

pub fn Stabiliser.push(edit self, node: u32) {
  @path.push(node)
  @times_on_path[node] += 1
  for mover in @movers[node] { @moved_on_path[mover.symmetry] += 1 }
}

// Shortens the path.
pub fn Stabiliser.truncate(edit self, size: Size) {
  while @path.size > size and @path.pop() is some(node) {
    @times_on_path[node] -= 1
    for mover in @movers[node] { @moved_on_path[mover.symmetry] -= 1 }
  }
}

// The symmetries that move a node, from the one numbered `since` on.
pub fn Stabiliser.movers_of(self, node: u32, since: Size = 0) -> [Mover] {
  @movers[node][@movers[node].partition_point(mover => mover.symmetry < since)..]
}

pub fn Stabiliser.fixes_path(self, mover: Mover) -> Bool { @moved_on_path[mover.symmetry] == 0 }
