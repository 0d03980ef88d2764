import ./model { Small }

test "backtracking agrees with trying every permutation" (small: Small) {
  symmetries = small.sketch().symmetries()
  backtracker = Backtracker.new(small.sketch())
  expect backtracker.symmetry_count() == symmetries.size
  for node, smallest in backtracker.orbits() {
    expect symmetries.map(images => images[node]).min() == smallest
  }
}
