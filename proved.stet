// Laws about several calls. This file is only here for its proofs, and users can't import it.

import ./graphform { Edge, Graph }
import ./isomorphism {
  is_in_order, is_isomorphism, is_numbering, link, links, moved, moved_links, origin, origin_undoes,
}

// Graphs that aren't isomorphic never share a form. It's stated for Int colours.
pub fn equal_forms_are_isomorphic(a: Graph<Int, Int>, b: Graph<Int, Int>) -> ProofOnly<Bool> {
  claim if succeeds { result }

  of_a = a.canonicalise()
  of_b = b.canonicalise()
  proof if of_a.form == of_b.form {
    through_shared_form(a, of_a.relabelling, b, of_b.relabelling, of_a.form.graph)
  }

  proof_only(
    of_a.form != of_b.form
      or is_isomorphism(a, there_and_back(of_a.relabelling, of_b.relabelling), b)
  )
}

// Applying the returned relabelling is never refused, and gives the form, with its edges in the
// same order.
pub fn relabelling_gives_the_form(graph: Graph<Int, Int>) -> Bool {
  claim if succeeds { result }

  found = graph.canonicalise()
  relabelled = graph.relabelled(found.relabelling) catch _ { return false }
  proof only_one_image(graph, found.relabelling, relabelled, found.form.graph)
  relabelled == found.form.graph
}

// The order in which a graph's edges were added doesn't show once it's relabelled.
pub fn edge_order_is_ignored(a: Graph<Int, Int>, b: Graph<Int, Int>, images: [Int]) -> Bool {
  proved require a.is_directed == b.is_directed, a.colours == b.colours
  proved require is_permutation(a.edges, b.edges)
  claim if succeeds { result }

  (of_a, of_b) = (a.relabelled(images), b.relabelled(images))
  proof only_one_image(a, images, of_a, of_b)
  of_a == of_b
}

// A relabelling carries a graph onto just one graph whose edges are sorted.
proof fn only_one_image(
  graph: Graph<Int, Int>,
  images: [Int],
  a: Graph<Int, Int>,
  b: Graph<Int, Int>,
) {
  require is_isomorphism(graph, images, a), is_in_order(a.edges, (x, y) => x < y)
  require is_isomorphism(graph, images, b), is_in_order(b.edges, (x, y) => x < y)
  claim a == b

  d = graph.is_directed
  origin_undoes(images)
  prove links(d, a.edges) == a.edges and links(d, b.edges) == b.edges
  permutation_sorted(
    a.edges,
    b.edges,
    (x, y) => (x.from, x.to, x.colour) < (y.from, y.to, y.colour),
  )
}

// Follows one relabelling, and then undoes the other.
spec fn there_and_back(there: [Int], back: [Int]) -> [Int] {
  there.map(node => Int(origin(back, node)))
}

// Undoing q turns the form's edges into b's, and so turns a's relabelled edges into b's too.
proof fn through_shared_form(
  a: Graph<Int, Int>,
  p: [Int],
  b: Graph<Int, Int>,
  q: [Int],
  form: Graph<Int, Int>,
) {
  require is_isomorphism(a, p, form), is_isomorphism(b, q, form)
  claim is_isomorphism(a, there_and_back(p, q), b)

  d = a.is_directed
  r = there_and_back(p, q)
  origin_undoes(q)

  (from_a, from_b) = (moved_links(d, a.edges, p), moved_links(d, b.edges, q))
  permutation_transitive(from_b, links(d, form.edges), from_a)
  permutation_map(from_b, from_a, edge => undone(d, q, edge))
  prove every i in 0..from_b.size { undone(d, q, from_b[i]) == links(d, b.edges)[i] }
  prove every i in 0..from_a.size { undone(d, q, from_a[i]) == moved_links(d, a.edges, r)[i] }
  prove from_b.map(edge => undone(d, q, edge)) == links(d, b.edges)
  prove from_a.map(edge => undone(d, q, edge)) == moved_links(d, a.edges, r)
}

spec fn undone(is_directed: Bool, images: [Int], edge: Edge<Int>) -> Edge<Int> {
  (from, to) = (origin(images, edge.from), origin(images, edge.to))
  link(is_directed, Edge { ..edge, from, to })
}
