// Graphs that each spend their time in a different part of the search, for test/work.py.

import graphform
import random
import ./families {
  all_but_one, all_messages, binary_tree, cfi, complement, corona, cycle, inositol, meshed_hubs,
  paired_hubs, plain, random_cubic, random_latin_square, rooks, union, with_hubs,
}
import ./installations { alternate_crews, fat_tree, racks }
import ./model { Sketch, identity }

pub type Workload =
  | dense_refinement
  | sparse_refinement
  | many_leaves
  | many_symmetries
  | nested_pieces
  | dense_pieces
  | pieces_at_each_leaf
  | deep_path_to_many_pieces
  | main_piece_at_each_check
  | look_alikes_on_paired_hubs
  | looking_ahead
  | long_check
  | handed_relations
  | many_relations
  | long_check_of_relations
  | many_hubs
  | look_alikes_on_hubs

fn sketch_of(workload: Workload) -> Sketch {
  var rng = random.new(1)
  match workload {
    :dense_refinement => random_latin_square(16, edit rng)
    :sparse_refinement => random_cubic(10_000, edit rng)
    :many_leaves => rooks(24)
    :many_symmetries => cfi(random_cubic(200, edit rng), 1)
    :nested_pieces => binary_tree(32_767)
    :dense_pieces => complement(union(List.filled_by(100, i => cycle(3 + i % 7))))
    :pieces_at_each_leaf => corona(rooks(10), union([cycle(3), cycle(4), cycle(5)]))
    :deep_path_to_many_pieces => {
      gadgets = cfi(random_cubic(4000, edit rng), 1)
      colours = identity(gadgets.colours.size).map(node => node / 10)
      corona(Sketch { ..gadgets, colours }, plain(2, []))
    }
    :main_piece_at_each_check =>
      with_hubs(union(List.filled_by(60, i => cycle(4 + 2 * i)) + [cycle(4000)]), 2)
    :look_alikes_on_paired_hubs => paired_hubs(34, union(List.filled_by(5, i => cycle(3 + i))))
    :looking_ahead => meshed_hubs(34, union([cycle(3), cycle(4)]))
    :long_check => complement(cfi(random_cubic(60, edit rng), 1))
    :handed_relations => inositol(3000, _ => false)
    :many_relations => all_messages(16)
    :long_check_of_relations => all_but_one(300)
    :many_hubs => fat_tree(32, [0, 0, 0, 0])
    :look_alikes_on_hubs => racks(alternate_crews(2000), 7)
  }
}

// The steps that are counted before the search ends or runs out.
pub fn steps(workload: Workload, limit: Size) -> Size {
  found = sketch_of(workload).graph().canonicalise(limit) catch _ { return limit }
  found.work
}
