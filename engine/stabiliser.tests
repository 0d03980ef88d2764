type Node = u32 where it < 5
type Step = swap(Node, Node) | push(Node) | truncate(Node)

test "a stabiliser agrees with asking each symmetry" (steps: List<Step>, since: Node) {
  var stabiliser = Stabiliser.new(5), all = List<Symmetry>()
  for step in steps {
    match step {
      :swap(a, b) => {
        new = symmetry.swapping([u32(a)], [u32(b)])
        stabiliser.add(new)
        all.push(new)
      }
      :push(node) => stabiliser.push(node)
      :truncate(size) => stabiliser.truncate(size)
    }
  }

  fixing = all[min(Int(since), all.size)..].filter(
    each => stabiliser.path.all(node => each.image(node) == node)
  )

  for node in 0..5 {
    movers = stabiliser.movers_of(u32(node), since).filter(mover => stabiliser.fixes_path(mover))
    expect movers.map(mover => Int(mover.image))
      == fixing.map(each => each.image(node)).filter(image => image != node)
  }
}
