// The kinds of relation, and the ways to write one.

import ../specs/meaning {
  ascending, first_least_start, least_even_order, least_list, rotated, rotations_add,
}

// A kind says which lists of nodes mean the same. Relations are sorted by kind in this order.
pub type Kind =
  | sequence  // Only the very same list.
  | set       // The list in any order.
  | ring      // The list rotated. Reversing it isn't a rotation.
  | handed    // The list of four different nodes, after an even number of swaps of two places.

// A kind's position in `Kind.all`.
pub type KindRank = Int where 0 <= it < 4

// Returns the least list that means the same as this one.
pub fn least(kind: Kind, take nodes: List<Int>) -> List<Int> {
  require kind is not :handed or nodes.size == 4
  claim result == least_list(kind, old nodes)

  var result = nodes
  match kind {
    :sequence => {}
    :set => result.sort()
    :ring => result.rotate_left(least_start(result))
    :handed => turn_to_least(edit result)
  }

  result
}

// Where the least rotation starts. It takes linear time, since if one start beats another after
// they've tied for some places, each of the loser's tied places is beaten as a start too.
fn least_start(ring: [Int]) -> Size {
  spec first = first_least_start(ring, ring.size)
  claim result == first

  var best = 0, rival = 1, tied = 0
  while rival < ring.size and tied < ring.size {
    invariant 0 <= best < rival and 0 <= tied <= ring.size and (first == best or first >= rival)

    // The two rotations agree so far, which is why `beats` can rule out a run of starts.
    invariant tied == 0 or (rival < ring.size and are_tied(ring, best, rival, tied))

    (ours, theirs) = (around(ring, best + tied), around(ring, rival + tied))
    if ours == theirs {
      tied += 1
    } else if ours < theirs {
      proof if rival <= first <= rival + tied { beats(ring, best, rival, tied, first - rival) }
      rival += tied + 1
      tied = 0
    } else {
      proof if best <= first <= best + tied { beats(ring, rival, best, tied, first - best) }
      best = max(best + tied + 1, rival)
      rival = best + 1
      tied = 0
    }
  }

  // If two starts tie all the way round, a later start is never the first of the least.
  proof if tied == ring.size and first >= rival {
    prove rotated(ring, best) == rotated(ring, rival)
    rotations_add(ring, best, first - rival)
    rotations_add(ring, rival, first - rival)
  }

  best
}

spec fn are_tied(ring: [Int], a: Int, b: Int, places: Int) -> Bool {
  places <= ring.size
    and every place in 0..places { rotated(ring, a).get(place) == rotated(ring, b).get(place) }
}

proof fn beats(ring: [Int], winner: Int, loser: Int, tied: Int, skipped: Int) {
  require 0 <= winner < ring.size,
    0 <= loser,
    loser + skipped < ring.size,
    0 <= skipped <= tied < ring.size
  require are_tied(ring, winner, loser, tied)
  require rotated(ring, winner)[tied] < rotated(ring, loser)[tied]
  claim loser + skipped != first_least_start(ring, ring.size)

  (ours, theirs) = (rotated(rotated(ring, winner), skipped), rotated(rotated(ring, loser), skipped))
  prove ours[..tied - skipped] == theirs[..tied - skipped]
  prove ours[tied - skipped] < theirs[tied - skipped]
  rotations_add(ring, winner, skipped)
}

// The node at a place in the first two laps of a ring.
fn around(ring: [Int], place: Int) -> Int {
  ring[if place < ring.size { place } else { place - ring.size }]
}

// Two swaps can bring any node to the front, and two more can rotate the other three.
fn turn_to_least(edit nodes: [Int]) {
  proved require nodes.size == 4
  claim nodes == least_even_order(old nodes)

  (a, b, c, d) = (nodes[0], nodes[1], nodes[2], nodes[3])
  found = min(
    min(least_behind(a, b, c, d), least_behind(b, a, d, c)),
    min(least_behind(c, d, a, b), least_behind(d, c, b, a)),
  )

  (nodes[0], nodes[1], nodes[2], nodes[3]) = found
}

fn least_behind(front: Int, b: Int, c: Int, d: Int) -> (Int, Int, Int, Int) {
  min((front, b, c, d), min((front, c, d, b), (front, d, b, c)))
}
