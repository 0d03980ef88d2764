// Laws about several calls. This file is only here for its proofs, and users can't import it.

import ./engine/symmetry { are_orbits, is_closed }
import ./graphform { Edge, Form, Graph, Relation, Symmetry }
import ./lemmas/mirroring_keeps_isomorphism { mirroring_keeps_isomorphism }
import ./lemmas/relation_checker_is_sound { carrying_back }
import ./specs/isomorphism {
  are_isomorphic, are_symmetries, has_no_hand, is_isomorphism, is_numbering, link, links, meanings,
  moved, moved_links, moved_meanings, origin, origin_undoes, undoing,
}
import ./specs/meaning {
  Meaning, meaning, means_the_same, renumbered, renumbered_meaning, renumbering_keeps_meaning,
  same_exactly_if_least_is,
}
import ./specs/sorting { are_edges_sorted, are_least, are_relations_sorted }
import ./specs/true_ranks { edges_and_relations }

// Graphs that aren't isomorphic never share a form. It's stated for Int colours.
pub fn equal_forms_are_isomorphic(a: Graph<Int, Int>, b: Graph<Int, Int>) -> ProofOnly<Bool> {
  claim if succeeds { result }

  of_a = a.canonicalise()
  of_b = b.canonicalise()
  proof if of_a.form == of_b.form {
    through_shared_form(a, of_a.relabelling, b, of_b.relabelling, of_a.form.graph)
  }

  proof_only(
    of_a.form != of_b.form
      or is_isomorphism(a, there_and_back(of_a.relabelling, of_b.relabelling), b)
  )
}

// Applying the returned relabelling is never refused, and gives the form, with its edges and
// relations in the same order.
pub fn relabelling_gives_the_form(graph: Graph<Int, Int>) -> Bool {
  claim if succeeds { result }

  found = graph.canonicalise()
  relabelled = graph.relabelled(found.relabelling) catch _ { return false }
  proof only_one_image(graph, found.relabelling, relabelled, found.form.graph)
  relabelled == found.form.graph
}

// A graph with Int colours is only ever refused for its size, or for the limit that it was given.
pub fn only_limits_refuse_a_graph(graph: Graph<Int, Int>, work_limit: Size) -> Bool {
  claim result

  _ = graph.canonicalise(work_limit) catch problem {
    return match problem {
      :work_limit_exceeded(limit) => limit == work_limit
      :too_large => is_too_large(graph)
      :unordered_node_colours | :unordered_edge_colours | :different_orderings => false
    }
  }

  true
}

// The limit as README.md gives it.
fn is_too_large(graph: Graph<Int, Int>) -> Bool {
  nodes = graph.relations.sum(relation => match relation.kind() {
    :sequence | :set => 1
    :ring => Int(relation.nodes.size)
    :handed => 6
  })

  edges = graph.relations.sum(relation => match relation.kind() {
    :sequence | :set => relation.nodes.size + 1
    :ring => 2 * relation.nodes.size + 1
    :handed => 25
  })

  max(graph.colours.size + nodes, graph.edges.size + edges) > 1 << 30
}

// The order in which a graph's edges and relations were added doesn't show once it's relabelled,
// and nor does their spelling.
pub fn order_and_spelling_are_ignored(
  a: Graph<Int, Int>,
  b: Graph<Int, Int>,
  images: [Int],
) -> Bool {
  proved require a.is_directed == b.is_directed, a.colours == b.colours
  proved require is_permutation(a.edges, b.edges)
  proved require is_permutation(meanings(a.relations), meanings(b.relations))
  claim if succeeds { result }

  (of_a, of_b) = (a.relabelled(images), b.relabelled(images))
  proof {
    meanings_move(a.relations, images)
    meanings_move(b.relations, images)
    permutation_map(
      meanings(a.relations),
      meanings(b.relations),
      what => renumbered_meaning(what, images),
    )
  }

  proof only_one_image(a, images, of_a, of_b)
  of_a == of_b
}

// Two nodes never share an orbit unless some symmetry carries one to the other.
pub fn orbits_only_join_symmetric_nodes(
  graph: Graph<Int, Int>,
  a: Size,
  b: Size,
) -> ProofOnly<Bool> {
  proved require a < graph.colours.size, b < graph.colours.size
  claim if succeeds { result }

  found = graph.canonicalise()
  proof if found.orbits[a] == found.orbits[b] {
    along_generators(graph, found.generators, found.orbits, a, b)
  }

  proof_only(found.orbits[a] != found.orbits[b] or can_carry(graph, a, b))
}

// Mirroring a graph twice gives it back, and once does exactly if it has no handed relation.
pub proof fn mirroring_undoes_itself(graph: Graph<Int, Int>) {
  claim graph.mirrored().mirrored() == graph
  claim (graph.mirrored() == graph) == has_no_hand(graph)
}

// A catalogue never offers a graph as the mirror image of another unless it really is.
pub fn only_a_mirror_image_is_found(a: Graph<Int, Int>, b: Graph<Int, Int>) -> ProofOnly<Bool> {
  claim if succeeds { result }

  (of_a, of_b) = (a.canonicalise(), b.canonicalise())
  sought = of_a.form.mirrored()
  proof if sought == of_b.form {
    (mirror, form) = (a.mirrored(), of_a.form.graph.mirrored())
    mirroring_keeps_isomorphism(a, of_a.relabelling, of_a.form.graph, mirror, form)
    through_two_forms(mirror, of_a.relabelling, form, b, of_b.relabelling, sought.graph)
  }

  proof_only(sought != of_b.form or are_isomorphic(a.mirrored(), b))
}

// Any total order of some numbers: by their keys, and then by `<`.
pub data Ordering { keys: Map<Int, Int> }

fn Ordering.before(self, a: Int, b: Int) -> Bool {
  (@keys.get(a) else 0, a) < (@keys.get(b) else 0, b)
}

// Whatever orderings it's given, mirroring a form never goes ahead with two of the form's colours
// in another order than the one that made it.
pub fn a_mirror_image_keeps_its_orderings(
  graph: Graph<Int, Int>,
  made: (Ordering, Ordering),
  given: (Ordering, Ordering),
  work_limit: Size,
) -> ProofOnly<Bool> {
  claim if succeeds { result }

  form = graph.canonicalise_with(
    (a, b) => made.0.before(a, b),
    (a, b) => made.1.before(a, b),
    work_limit,
  ).form
  _ = form.mirrored_with((a, b) => given.0.before(a, b), (a, b) => given.1.before(a, b), work_limit)
  spec others = edges_and_relations(form.graph).map(edge => edge.colour)
  proof_only(
    has_no_hand(form.graph)
      or (agree(made.0, given.0, form.graph.colours) and agree(made.1, given.1, others))
  )
}

spec fn agree(one: Ordering, other: Ordering, colours: [Int]) -> Bool {
  every a in colours {
    every b in colours { one.before(a, b) == other.before(a, b) }
  }
}

// A form's mirror image is written as any form is.
pub fn a_mirrored_form_is_sorted(graph: Graph<Int, Int>) -> ProofOnly<Bool> {
  claim if succeeds { result }

  found = graph.canonicalise().form.mirrored().graph
  proof_only(
    are_edges_sorted(found.edges, (a, b) => a < b)
      and are_least(found.relations)
      and are_relations_sorted(found.relations, (a, b) => a < b)
  )
}

// With Int colours, mirroring a form only ever fails for the work limit or the graph's size, or
// because other orderings made it.
pub fn only_limits_and_orderings_refuse_a_mirror_image(
  form: Form<Int, Int>,
  work_limit: Size,
) -> Bool {
  claim result

  _ = form.mirrored(work_limit) catch problem {
    return problem is :work_limit_exceeded(_) | :too_large | :different_orderings
  }

  true
}

// A form that `canonicalise` made is never refused by `mirrored` for its orderings.
pub fn the_usual_orderings_are_accepted(
  graph: Graph<Int, Int>,
  first_limit: Size,
  work_limit: Size,
) -> Bool {
  claim if succeeds { result }

  form = graph.canonicalise(first_limit).form
  _ = form.mirrored(work_limit) catch problem { return problem is not :different_orderings }
  true
}

proof fn through_two_forms(
  a: Graph<Int, Int>,
  p: [Int],
  near: Graph<Int, Int>,
  b: Graph<Int, Int>,
  q: [Int],
  far: Graph<Int, Int>,
) {
  require is_isomorphism(a, p, near), are_isomorphic(near, far), is_isomorphism(b, q, far)
  claim are_isomorphic(a, b)

  prove every r: List<Int> {
    if is_isomorphism(near, r, far) { are_isomorphic(a, b) }
  } by {
    // This carries b onto `near`, which a and b then share.
    through_shared_form(b, q, near, r, far)
    through_shared_form(a, p, b, there_and_back(q, r), near)
  }
}

spec fn can_carry(graph: Graph<Int, Int>, from: Int, to: Int) -> Bool {
  any images: List<Int> { carries(graph, images, from, to) }
}

spec fn carries(graph: Graph<Int, Int>, images: [Int], from: Int, to: Int) -> Bool {
  is_isomorphism(graph, images, graph) and 0 <= from < images.size and images[from] == to
}

// No generator leaves the set of places where `a` can be carried, so that has the whole orbit.
proof fn along_generators(
  graph: Graph<Int, Int>,
  generators: [Symmetry],
  orbits: [Int],
  a: Size,
  b: Size,
) {
  require are_symmetries(generators, graph), are_orbits(orbits, generators, graph.colours.size)
  require a < orbits.size, b < orbits.size, orbits[a] == orbits[b]
  claim can_carry(graph, a, b)

  size = graph.colours.size
  set = range_list(0, size).map(node => can_carry(graph, a, node))
  prove every generator in generators {
    every move in generator.moves { set.get(move.from) == set.get(move.to) }
  } by {
    witness(graph, generator.images(size), move.from, move.to)
    meet(graph, move.to, move.from, move.to)
  }

  stays(graph, a)
}

proof fn witness(graph: Graph<Int, Int>, images: List<Int>, from: Int, to: Int) {
  require carries(graph, images, from, to)
  claim can_carry(graph, from, to)
}

proof fn stays(graph: Graph<Int, Int>, node: Size) {
  require node < graph.colours.size
  claim can_carry(graph, node, node)

  unmoved = range_list(0, graph.colours.size)
  prove links(graph.is_directed, graph.edges)
    == moved_links(graph.is_directed, graph.edges, unmoved)
}

// Two nodes that can be carried to one place can be carried to each other.
proof fn meet(graph: Graph<Int, Int>, a: Int, b: Int, place: Int) {
  claim if can_carry(graph, a, place) and can_carry(graph, b, place) { can_carry(graph, a, b) }

  prove every p: List<Int> {
    every q: List<Int> {
      if carries(graph, p, a, place) and carries(graph, q, b, place) { can_carry(graph, a, b) }
    }
  } by {
    through_shared_form(graph, p, graph, q, graph)
  }
}

// A relabelling carries a graph onto just one graph whose edges and relations are sorted.
proof fn only_one_image(
  graph: Graph<Int, Int>,
  images: [Int],
  a: Graph<Int, Int>,
  b: Graph<Int, Int>,
) {
  require is_isomorphism(graph, images, a), are_edges_sorted(a.edges, (x, y) => x < y)
  require is_isomorphism(graph, images, b), are_edges_sorted(b.edges, (x, y) => x < y)
  require are_least(a.relations), are_relations_sorted(a.relations, (x, y) => x < y)
  require are_least(b.relations), are_relations_sorted(b.relations, (x, y) => x < y)
  claim a == b

  only_one_listing(a.relations, b.relations)
  d = graph.is_directed
  origin_undoes(images)
  prove links(d, a.edges) == a.edges and links(d, b.edges) == b.edges
  permutation_sorted(
    a.edges,
    b.edges,
    (x, y) => (x.from, x.to, x.colour) < (y.from, y.to, y.colour),
  )
}

proof fn only_one_listing(a: [Relation<Int>], b: [Relation<Int>]) {
  require are_least(a), are_relations_sorted(a, (x, y) => x < y)
  require are_least(b), are_relations_sorted(b, (x, y) => x < y)
  require is_permutation(meanings(a), meanings(b))
  claim a == b

  permutation_sorted(
    meanings(a),
    meanings(b),
    (x, y) => (Int(x.kind), x.nodes, x.colour) < (Int(y.kind), y.nodes, y.colour),
  )
}

proof fn meanings_move(relations: [Relation<Int>], images: [Int]) {
  claim meanings(relations).map(what => renumbered_meaning(what, images))
    == moved_meanings(relations, images)

  prove every i, relation in relations {
    renumbered_meaning(meanings(relations)[i], images) == moved_meanings(relations, images)[i]
  } by {
    renumbering_keeps_meaning(relation.kind(), relation.nodes, images)
  }
}

// Follows one relabelling, and then undoes the other.
spec fn there_and_back(there: [Int], back: [Int]) -> [Int] {
  there.map(node => Int(origin(back, node)))
}

// Undoing q turns the form's edges into b's, and so turns a's relabelled edges into b's too.
proof fn through_shared_form(
  a: Graph<Int, Int>,
  p: [Int],
  b: Graph<Int, Int>,
  q: [Int],
  form: Graph<Int, Int>,
) {
  require is_isomorphism(a, p, form), is_isomorphism(b, q, form)
  claim is_isomorphism(a, there_and_back(p, q), b)

  d = a.is_directed
  r = there_and_back(p, q)
  origin_undoes(q)
  relations_through_shared_form(a, p, b, q, form)

  (from_a, from_b) = (moved_links(d, a.edges, p), moved_links(d, b.edges, q))
  permutation_map(from_b, from_a, edge => undone(d, q, edge))
  prove every i in 0..from_b.size { undone(d, q, from_b[i]) == links(d, b.edges)[i] }
  prove every i in 0..from_a.size { undone(d, q, from_a[i]) == moved_links(d, a.edges, r)[i] }
  prove from_b.map(edge => undone(d, q, edge)) == links(d, b.edges)
  prove from_a.map(edge => undone(d, q, edge)) == moved_links(d, a.edges, r)
}

proof fn relations_through_shared_form(
  a: Graph<Int, Int>,
  p: [Int],
  b: Graph<Int, Int>,
  q: [Int],
  form: Graph<Int, Int>,
) {
  require is_isomorphism(a, p, form), is_isomorphism(b, q, form)
  claim is_permutation(meanings(b.relations), moved_meanings(a.relations, there_and_back(p, q)))

  (r, back) = (there_and_back(p, q), undoing(q))
  (from_a, from_b) = (moved_meanings(a.relations, p), moved_meanings(b.relations, q))
  permutation_transitive(from_b, meanings(form.relations), from_a)
  permutation_map(from_b, from_a, what => renumbered_meaning(what, back))
  prove every i, relation in b.relations {
    renumbered_meaning(from_b[i], back) == meanings(b.relations)[i]
  } by {
    carrying_back(relation.kind(), relation.nodes, q)
  }

  prove every i, relation in a.relations {
    renumbered_meaning(from_a[i], back) == moved_meanings(a.relations, r)[i]
  } by {
    renumbering_keeps_meaning(relation.kind(), renumbered(relation.nodes, p), back)
    prove renumbered(renumbered(relation.nodes, p), back) == renumbered(relation.nodes, r)
  }

  prove from_b.map(what => renumbered_meaning(what, back)) == meanings(b.relations)
  prove from_a.map(what => renumbered_meaning(what, back)) == moved_meanings(a.relations, r)
}

spec fn undone(is_directed: Bool, images: [Int], edge: Edge<Int>) -> Edge<Int> {
  (from, to) = (origin(images, edge.from), origin(images, edge.to))
  link(is_directed, Edge { ..edge, from, to })
}
