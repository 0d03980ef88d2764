import sim
import tasks
import ../tests/model { Relation, Sketch, SmallWithRelations, identity, permutations, ring, set }
import ./fixtures { narrow }
import ./relations { tally }

fn steps_to_confirm(images: [Int], relations: [Relation], limit: Size = 1000) -> Int {
  ranked = relations.map(((rank, nodes, colour)) => {
    kind = spelling.Kind.all[rank]
    RankedRelation { kind, nodes: spelling.least(kind, nodes), rank: u32(colour) }
  })

  generator = symmetry.between(narrow(identity(images.size)), narrow(images))
  var work = Budget.new(limit)
  confirm([generator], images.size, ranked, tally(ranked), edit work)
  work.spent
}

test "a permutation is let through exactly when it keeps the relations" (
  small: SmallWithRelations,
) {
  Sketch { colours, relations, .. } = small.sketch()
  symmetries = Sketch { colours: colours.map(_ => 0), links: [], relations }.symmetries()
  for images in symmetries { _ = steps_to_confirm(images, relations) }

  others = permutations(colours.size).filter(images => not symmetries.has(images))
  if others.is_empty() { return }
  sim.allow_panics(1)
  wrong = others[small.seed % others.size]
  expect tasks.isolated(() => steps_to_confirm(wrong, relations)) fails tasks.StopReport(_)
}

test "a check costs two steps for each relation of a moved node, and one for each place rewritten" {
  expect steps_to_confirm([1, 2, 0], [(ring, [0, 1, 2], 0)]) == 2 * 3 + 3
  expect steps_to_confirm([1, 2, 0], [(ring, [0, 1, 2], 0)], limit: 8) fails budget.OutOfWork {}
  expect steps_to_confirm([1, 0, 2], [(set, [0, 2], 0), (set, [1, 2], 0)]) == 2 * 2 + 4
}

test "a swap inside a large set doesn't rewrite it" {
  var images = identity(500)
  images.swap(3, 400)
  expect steps_to_confirm(images, [(set, identity(500), 0)]) == 2 * 2
}
