import sim
import tasks
import ../tests/model { Sketch, Small, identity, permutations }
import ./fixtures { ends_of, narrow }

// One checker is used throughout, so this also shows that a refusal leaves nothing behind.
test "a permutation is accepted exactly when it's a symmetry" (small: Small) {
  sketch = small.sketch()
  size = sketch.colours.size
  (ends, symmetries) = (ends_of(sketch), Set.of(sketch.symmetries()))
  var checker = Checker.new(size)
  for images in permutations(size) {
    candidate = symmetry.between(narrow(identity(size)), narrow(images))
    expect checker.accepts(candidate, narrow(sketch.colours), ends) == symmetries.has(images)
  }
}

fn accepts_without_edges(from: [u32], to: [u32]) -> Bool {
  var checker = Checker.new(3)
  checker.accepts(symmetry.between(from, to), [0, 0, 0], Ends.new(false, 3, []))
}

test "moves that aren't a permutation of the nodes are refused" {
  expect accepts_without_edges([0, 1, 2], [1, 2, 0])
  expect not accepts_without_edges([0], [1])
  expect not accepts_without_edges([0, 1, 2], [1, 0, 0])
  expect not accepts_without_edges([0, 0, 1, 2], [1, 2, 0, 0])
  expect not accepts_without_edges([0, 3], [3, 0])
}

test "a false generator is never let through" {
  sim.allow_panics(1)
  path = Sketch { colours: [0, 0, 0], links: [(0, 1, 0), (1, 2, 0)] }
  generators = [symmetry.swapping([0], [2]), symmetry.swapping([0], [1])]
  expect tasks.isolated(() => steps_to_confirm(generators[..1], path)) == 2
  expect tasks.isolated(() => steps_to_confirm(generators, path)) fails tasks.StopReport(_)
}

test "a check costs a step for each moved node, and one for every four of its edges" {
  fan = Sketch {
    colours: [0, 0, 0],
    links: List.filled(40, (0, 1, 0)) + List.filled(40, (0, 2, 0)),
  }

  swap = symmetry.swapping([1], [2])
  expect steps_to_confirm([swap, swap], fan) == 2 * 2 * (1 + 10)
  expect steps_to_confirm(List.filled(5, swap), fan) fails budget.OutOfWork {}
}

fn steps_to_confirm(generators: [Symmetry], sketch: Sketch) -> Int {
  var work = Budget.new(100)
  confirm(generators, narrow(sketch.colours), ends_of(sketch), edit work)
  work.spent
}
