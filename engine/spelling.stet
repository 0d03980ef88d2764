// The kinds of relation, and the ways to write one.

// A kind says which lists of nodes mean the same. Relations are sorted by kind in this order.
pub type Kind =
  | sequence  // Only the very same list.
  | set       // The list in any order.
  | ring      // The list rotated. Reversing it isn't a rotation.
  | handed    // The list of four different nodes, after an even number of swaps of two places.

// A kind's position in `Kind.all`.
pub type KindRank = Int where 0 <= it < 4

// Returns the least list that means the same as this one.
pub fn least(kind: Kind, take nodes: List<Int>) -> List<Int> {
  var result = nodes
  match kind {
    :sequence => {}
    :set => result.sort()
    :ring => result.rotate_left(least_start(result))
    :handed => turn_to_least(edit result)
  }

  result
}

// Where the least rotation starts. It takes linear time, since if one start beats another after
// they've tied for some places, each of the loser's tied places is beaten as a start too.
fn least_start(ring: [Int]) -> Size {
  var best = 0, rival = 1, tied = 0
  while rival < ring.size and tied < ring.size {
    (ours, theirs) = (around(ring, best + tied), around(ring, rival + tied))
    if ours == theirs {
      tied += 1
    } else if ours < theirs {
      rival += tied + 1
      tied = 0
    } else {
      best = max(best + tied + 1, rival)
      rival = best + 1
      tied = 0
    }
  }

  best
}

// The node at a place in the first two laps of a ring.
fn around(ring: [Int], place: Int) -> Int {
  ring[if place < ring.size { place } else { place - ring.size }]
}

// Two swaps can bring any node to the front, and two more can rotate the other three.
fn turn_to_least(edit nodes: [Int]) {
  (a, b, c, d) = (nodes[0], nodes[1], nodes[2], nodes[3])
  found = min(
    min(least_behind(a, b, c, d), least_behind(b, a, d, c)),
    min(least_behind(c, d, a, b), least_behind(d, c, b, a)),
  )

  (nodes[0], nodes[1], nodes[2], nodes[3]) = found
}

fn least_behind(front: Int, b: Int, c: Int, d: Int) -> (Int, Int, Int, Int) {
  min((front, b, c, d), min((front, c, d, b), (front, d, b, c)))
}
