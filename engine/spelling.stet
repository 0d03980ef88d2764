// The kinds of relation, and the ways to write one.

// A kind says which lists of nodes mean the same. Relations are sorted by kind in this order.
pub type Kind =
  | sequence  // Only the very same list.
  | set       // The list in any order.
  | ring      // The list rotated. Reversing it isn't a rotation.
  | handed    // The list of four different nodes, after an even number of swaps of two places.

// A kind's position in `Kind.all`.
pub type KindRank = Int where 0 <= it < 4
