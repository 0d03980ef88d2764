// Canonical forms for coloured graphs. Two graphs have equal forms exactly when they're isomorphic.

pub module

import ./engine/budget { Budget }
import ./engine/checked_solver
import ./engine/colours { only_one_ranking }
import ./engine/network
import ./engine/ranking { ColourRanks, colour_ranks }
import ./engine/spelling
import ./engine/symmetry { are_orbits }
import ./lemmas/mirroring_keeps_isomorphism { no_hand_is_its_own_mirror }
import ./specs/isomorphism {
  are_isomorphic, are_symmetries, has_no_hand, is_isomorphism, is_mirror_image, is_numbering, links,
  meanings, moved_links, moved_meanings,
}
import ./specs/meaning { fits, least_fits, least_list, renumbered }
import ./specs/sorting {
  are_edges_sorted, are_least, are_relations_sorted, orders_edge_colours, orders_relation_colours,
}
import ./specs/true_ranks { are_total, follow_orderings }

pub data Edge<E: Owned> { from: Size, to: Size, colour: E }

// One of `:sequence`, `:set`, `:ring` and `:handed`. It says which lists of nodes mean the same.
pub type RelationKind = spelling.Kind

// The kind is stored as a number, since a variant has no `<` and forms need one.
pub type Relation<E: Owned> {
  kind_rank: spelling.KindRank,
  pub readonly nodes: List<Int>,
  pub readonly colour: E,
}

pub fn Relation.kind(self) -> RelationKind {
  claim Int(result) == @kind_rank

  RelationKind.all[@kind_rank]
}

// A graph whose nodes have colours of type N, and whose edges and relations have colours of type E.
// Use `()` for no colour. Nodes are numbered from 0 in the order that they're added, and `colours`
// has an item for each. An undirected edge is kept with its smaller end in `from`, and a relation
// is kept as it was written.
pub type Graph<N: Owned, E: Owned> {
  pub readonly is_directed: Bool,
  pub readonly colours: List<N>,
  pub readonly edges: List<Edge<E>>,
  pub readonly relations: List<Relation<E>>,
}
  claim every edge in @edges { edge.from < @colours.size and edge.to < @colours.size }
  claim @is_directed or every edge in @edges { edge.from <= edge.to }
  claim every relation in @relations { fits(relation.kind(), relation.nodes, @colours.size) }

pub data NoSuchNode { node: Int }

NoSuchNode is Shown {
  fn text(self) -> Text { "the graph has no node {@node}" }
}

pub data InvalidHandedRelation {}

InvalidHandedRelation is Shown {
  fn text(self) -> Text { "a handed relation must have exactly four different nodes" }
}

pub data InvalidRelabelling {}

InvalidRelabelling is Shown {
  fn text(self) -> Text {
    "a relabelling must list each of the graph's nodes exactly once"
  }
}

pub fn Graph.undirected() -> Graph<N, E> {
  claim not result.is_directed and result.colours.is_empty() and result.edges.is_empty()
  claim result.relations.is_empty()

  Graph { is_directed: false, colours: [], edges: [], relations: [] }
}

pub fn Graph.directed() -> Graph<N, E> {
  claim result.is_directed and result.colours.is_empty() and result.edges.is_empty()
  claim result.relations.is_empty()

  Graph { is_directed: true, colours: [], edges: [], relations: [] }
}

// Adds a node, and returns its number.
pub fn Graph.add_node(edit self, take colour: N) -> Size {
  claim result == old @colours.size and identical(@colours, old @colours + [colour])
  claim @is_directed == old @is_directed and identical(@edges, old @edges)
  claim identical(@relations, old @relations)

  @colours.push(colour)
  @colours.size - 1
}

// Adds an edge. It may be a loop, or run parallel to an earlier edge.
pub fn Graph.add_edge(edit self, from: Int, to: Int, take colour: E) fails NoSuchNode {
  claim succeeds == (0 <= from < @colours.size and 0 <= to < @colours.size)
  claim if fails NoSuchNode { node } {
    (node == from or node == to) and not (0 <= node < @colours.size)
  }

  claim if fails { identical(self, old self) }
  claim @is_directed == old @is_directed and identical(@colours, old @colours)
  claim identical(@relations, old @relations)

  spec is_turned = not (old @is_directed) and to < from
  claim if succeeds and not is_turned {
    identical(@edges, old @edges + [Edge { from, to, colour }])
  }

  claim if succeeds and is_turned {
    identical(@edges, old @edges + [Edge { from: to, to: from, colour }])
  }

  if not (0 <= from < @colours.size) { fail NoSuchNode { node: from } }
  if not (0 <= to < @colours.size) { fail NoSuchNode { node: to } }
  @edges.push(new_edge(@is_directed, from, to, colour))
}

fn new_edge<E: Owned>(is_directed: Bool, from: Size, to: Size, take colour: E) -> Edge<E> {
  if is_directed or from <= to {
    Edge { from, to, colour }
  } else {
    Edge { from: to, to: from, colour }
  }
}

// Adds a relation among these nodes. A handed one has exactly four different nodes. The others may
// have any number, and may repeat them.
pub fn Graph.add_relation(edit self, kind: RelationKind, nodes: [Int], take colour: E)
    fails NoSuchNode | InvalidHandedRelation {
  spec missing = nodes.first_where(node => node < 0 or node >= old @colours.size)
  claim succeeds == fits(kind, nodes, @colours.size)
  claim if fails NoSuchNode { node } { missing == node }
  claim if fails InvalidHandedRelation {} { missing is none }
  claim if fails { identical(self, old self) }
  claim @is_directed == old @is_directed and identical(@colours, old @colours)
  claim identical(@edges, old @edges)
  claim if succeeds {
    @relations.last() is some(added)
      and identical(@relations, old @relations + [added])
      and added.kind() == kind
      and added.nodes == nodes
      and identical(added.colour, colour)
  }

  for node in nodes {
    if not (0 <= node < @colours.size) { fail NoSuchNode { node } }
  }

  if kind is :handed and not are_four_different(nodes) { fail InvalidHandedRelation {} }
  @relations.push(Relation { kind_rank: Int(kind), nodes: nodes.list(), colour })
}

fn are_four_different(nodes: [Int]) -> Bool {
  [a, b, c, d] = nodes else return false
  a != b and a != c and a != d and b != c and b != d and c != d
}

// Returns the graph with the first two places of every handed relation swapped, and all else as it
// is. The original is copied if it's used again, so this also works for colours that can't be.
pub fn Graph.mirrored(take self) -> Graph<N, E> {
  claim is_mirror_image(old self, result)
  claim never panics

  var result = self
  for edit relation in result.relations {
    if relation.kind() is :handed { relation.nodes.swap(0, 1) }
  }

  result
}

// Returns the graph in which each node has the number `relabelling[node]`. Its edges are sorted by
// their ends and then their colours. Its relations are each written as the least list that means
// the same, and sorted by kind, list and colour. So `==` on two results ignores how either was
// added.
pub fn Graph.relabelled<N: Owned + Copy, E: Owned + Copy + Ordered>(
  self,
  relabelling: [Int],
) -> Graph<N, E> fails InvalidRelabelling {
  claim succeeds == is_numbering(relabelling, @colours.size)
  claim if succeeds { is_isomorphism(self, relabelling, result) }
  claim if succeeds { are_edges_sorted(result.edges, (a, b) => a < b) }
  claim if succeeds {
    are_least(result.relations) and are_relations_sorted(result.relations, (a, b) => a < b)
  }

  @relabelled_with(relabelling, (a, b) => a < b)
}

// Like `relabelled`, for edge colours that are ordered by `edge_before` and not by `<`. It doesn't
// check the ordering, and edges or relations that it ties stay in the order they were added in.
pub fn Graph.relabelled_with<N: Owned + Copy, E: Owned + Copy>(
  self,
  relabelling: [Int],
  edge_before: fn(E, E) -> Bool,
) -> Graph<N, E> fails InvalidRelabelling {
  claim succeeds == is_numbering(relabelling, @colours.size)
  claim if succeeds { is_isomorphism(self, relabelling, result) }
  claim if succeeds and orders_edge_colours(@edges, edge_before) {
    are_edges_sorted(result.edges, edge_before)
  }

  claim if succeeds { are_least(result.relations) }
  claim if succeeds and orders_relation_colours(@relations, edge_before) {
    are_relations_sorted(result.relations, edge_before)
  }

  if relabelling.size != @colours.size { fail InvalidRelabelling {} }
  originals = inverse(relabelling) else fail InvalidRelabelling {}

  var edges = @edges.map(
    edge => new_edge(@is_directed, relabelling[edge.from], relabelling[edge.to], edge.colour)
  )

  prove identical(links(@is_directed, edges), moved_links(@is_directed, @edges, relabelling))
  edges.sort_with((a, b) => {
    if a.from != b.from { return a.from < b.from }
    if a.to != b.to { return a.to < b.to }
    edge_before(a.colour, b.colour)
  })

  relations = relabelled_relations(@relations, relabelling, edge_before)
  colours = originals.map(node => @colours[node])
  Graph { is_directed: @is_directed, colours, edges, relations }
}

fn relabelled_relations<E: Owned + Copy>(
  relations: [Relation<E>],
  relabelling: [Int],
  before: fn(E, E) -> Bool,
) -> List<Relation<E>> {
  spec size = relabelling.size
  proved require is_numbering(relabelling, size)
  proved require every relation in relations { fits(relation.kind(), relation.nodes, size) }
  claim every relation in result { fits(relation.kind(), relation.nodes, size) }
  claim is_permutation(meanings(result), moved_meanings(relations, relabelling))
  claim are_least(result)
  claim if orders_relation_colours(relations, before) { are_relations_sorted(result, before) }

  var moved = relations.map(relation => relabelled_relation(relation, relabelling))
  prove identical(meanings(moved), moved_meanings(relations, relabelling))
  sort_relations(edit moved, before)
  moved
}

fn sort_relations<E: Owned + Copy>(edit relations: [Relation<E>], before: fn(E, E) -> Bool) {
  claim is_permutation(relations, old relations)
  claim if orders_relation_colours(old relations, before) {
    are_relations_sorted(relations, before)
  }

  prove if orders_relation_colours(relations, before) {
    is_strict_weak_order(relations, (a, b) => comes_before(a, b, before))
  }

  relations.sort_with((a, b) => comes_before(a, b, before))
}

fn comes_before<E: Owned>(a: Relation<E>, b: Relation<E>, before: fn(E, E) -> Bool) -> Bool {
  if a.kind_rank != b.kind_rank { return a.kind_rank < b.kind_rank }
  if a.nodes != b.nodes { return a.nodes < b.nodes }
  before(a.colour, b.colour)
}

fn relabelled_relation<E: Owned + Copy>(relation: Relation<E>, relabelling: [Int]) -> Relation<E> {
  spec kind = relation.kind()
  proved require is_numbering(relabelling, relabelling.size),
    fits(kind, relation.nodes, relabelling.size)
  claim result.kind() == kind and identical(result.colour, relation.colour)
  claim result.nodes == least_list(kind, renumbered(relation.nodes, relabelling))
  claim result.nodes == least_list(kind, result.nodes)
    and fits(kind, result.nodes, relabelling.size)

  nodes = relation.nodes.map(node => relabelling[node])
  proof least_fits(kind, nodes, relabelling.size)
  Relation {
    kind_rank: relation.kind_rank,
    nodes: spelling.least(relation.kind(), nodes),
    colour: relation.colour,
  }
}

// Returns where each number is in the list, or none unless it has each of 0..size exactly once.
fn inverse(numbers: [Int]) -> List<Int>? {
  claim (result is not none) == is_numbering(numbers, numbers.size)
  claim if result is some(places) {
    places.size == numbers.size and every place, number in numbers { places[number] == place }
  }

  var places = List.filled(numbers.size, -1)
  for place, number in numbers {
    if not (0 <= number < numbers.size) or places[number] != -1 { return none }
    places[number] = place
  }

  places
}

// A graph in its canonical numbering. Only canonicalising makes one. It can be compared, ordered
// and used as a key whenever its colours can.
pub type Form<N: Owned, E: Owned> {
  pub readonly graph: Graph<N, E>,
  // What the orderings that made it say of its colours. Only mirroring needs that, so it's empty
  // if there's no handed relation.
  colour_ranks: ColourRanks,
}

Graph is Ordered
Edge is Ordered
Relation is Ordered
Form is Ordered

pub type Symmetry = symmetry.Symmetry
pub type Move = symmetry.Move

pub data Canonical<N: Owned, E: Owned> {
  form: Form<N, E>,
  // The number that each node has in the form.
  relabelling: List<Int>,
  // Symmetries of the input graph that generate all the others. None is the identity, and they're
  // fewer than the nodes.
  generators: List<Symmetry>,
  // For each node of the input graph, the smallest node that a symmetry can carry it to.
  orbits: List<Int>,
  // The steps taken to search and to check the generators. It's the smallest `work_limit` that
  // allows this call.
  work: Size,
}

pub type Problem =
  | work_limit_exceeded(Size)
  | unordered_node_colours
  | unordered_edge_colours
  | too_large
  | different_orderings

Problem is Shown {
  fn text(self) -> Text {
    match self {
      :work_limit_exceeded(limit) => "the search exceeded its work_limit of {limit} steps"
      :unordered_node_colours => "the node colours aren't in a total order"
      :unordered_edge_colours => "the edge colours aren't in a total order"
      :too_large => "a graph can have at most {network.max_size} nodes, and as many edges"
      :different_orderings => "the orderings differ from those that made the form"
    }
  }
}

// A step is roughly one visit to a node or an edge.
pub const default_work_limit = 1_000_000_000

// Finds the graph's canonical form. Hard graphs can take exponential time, so it fails if the
// search needs more than `work_limit` steps.
pub fn Graph.canonicalise<N: Owned + Copy + Ordered, E: Owned + Copy + Ordered>(
  self,
  work_limit: Size = default_work_limit,
) -> Canonical<N, E> fails Problem {
  claim if succeeds { is_isomorphism(self, result.relabelling, result.form.graph) }
  claim if succeeds { are_edges_sorted(result.form.graph.edges, (a, b) => a < b) }
  claim if succeeds { are_least(result.form.graph.relations) }
  claim if succeeds {
    are_relations_sorted(result.form.graph.relations, (a, b) => a < b)
  }

  claim if succeeds { are_symmetries(result.generators, self) }
  claim if succeeds { are_orbits(result.orbits, result.generators, @colours.size) }
  claim if succeeds { result.work <= work_limit }
  claim if succeeds and are_total(result.form.graph, (a, b) => a < b, (a, b) => a < b) {
    result.form.suits((a, b) => a < b, (a, b) => a < b)
  }

  @canonicalise_with((a, b) => a < b, (a, b) => a < b, work_limit)
}

// Like `canonicalise`, for colours that have no `<`, such as variants. Each function says whether
// its first colour comes before its second, and has to be a total order that treats equal colours
// alike. Only compare forms that were made with the same orderings.
pub fn Graph.canonicalise_with<N: Owned + Copy + Equal, E: Owned + Copy + Equal>(
  self,
  node_before: fn(N, N) -> Bool,
  edge_before: fn(E, E) -> Bool,
  work_limit: Size = default_work_limit,
) -> Canonical<N, E> fails Problem {
  claim if succeeds { is_isomorphism(self, result.relabelling, result.form.graph) }
  claim if succeeds and orders_edge_colours(@edges, edge_before) {
    are_edges_sorted(result.form.graph.edges, edge_before)
  }

  claim if succeeds { are_least(result.form.graph.relations) }
  claim if succeeds and orders_relation_colours(@relations, edge_before) {
    are_relations_sorted(result.form.graph.relations, edge_before)
  }

  claim if succeeds { are_symmetries(result.generators, self) }
  claim if succeeds { are_orbits(result.orbits, result.generators, @colours.size) }
  claim if succeeds { result.work <= work_limit }
  claim if succeeds and are_total(result.form.graph, node_before, edge_before) {
    result.form.suits(node_before, edge_before)
  }

  // All the work comes out of one budget, and running out of it is never hidden or made up.
  claim Budget.new.calls.size <= 1
  claim before Budget.new(limit) { limit == work_limit }
  claim if succeeds { Budget.spend never failed }
  claim if fails :work_limit_exceeded(limit) { limit == work_limit and Budget.spend failed _ }

  if checked_solver.is_too_large(self) { fail :too_large }
  ranks = colour_ranks(self, node_before, edge_before)
  var budget = Budget.new(work_limit)
  solution = checked_solver.solve(self, ranks, edit budget) catch _ {
    fail :work_limit_exceeded(work_limit)
  }

  relabelling = inverse(solution.order.map(node => Int(node))) else panic("an order lost a node")
  graph = @relabelled_with(relabelling, edge_before) catch _ { panic("an order lost a node") }
  orbits = symmetry.orbits_of(solution.generators, @colours.size)
  form = new_form(graph, node_before, edge_before)
  Canonical { form, relabelling, generators: solution.generators, orbits, work: budget.spent }
}

// The graph has to be in its canonical numbering. It's ranked afresh, since the ranks that the
// search used are listed in the caller's order, and would make equal forms differ.
fn new_form<N: Owned + Copy + Equal, E: Owned + Copy + Equal>(
  take graph: Graph<N, E>,
  node_before: fn(N, N) -> Bool,
  edge_before: fn(E, E) -> Bool,
) -> Form<N, E> fails Problem {
  ranks = if graph.has_hand() {
    colour_ranks(graph, node_before, edge_before)
  } else {
    ColourRanks {}
  }

  Form { graph, colour_ranks: ranks }
}

// Returns the form of the mirror image, for a form that `canonicalise` made. It searches again.
// Unlike a graph's mirror image, which keeps every node's number, it's canonical, and so may be
// renumbered, even in a molecule with no symmetry, such as butan-2-ol.
pub fn Form.mirrored<N: Owned + Copy + Ordered, E: Owned + Copy + Ordered>(
  self,
  work_limit: Size = default_work_limit,
) -> Form<N, E> fails Problem {
  claim if has_no_hand(@graph) { succeeds and identical(result, self) }
  claim if succeeds { are_isomorphic(@graph.mirrored(), result.graph) }
  claim if fails :work_limit_exceeded(limit) { limit == work_limit and Budget.spend failed _ }

  spec is_ordered = are_total(@graph, (a, b) => a < b, (a, b) => a < b)
  claim if fails :different_orderings {
    not (is_ordered and @suits((a, b) => a < b, (a, b) => a < b))
  }

  @mirrored_with((a, b) => a < b, (a, b) => a < b, work_limit)
}

// Like `mirrored`, for a form that `canonicalise_with` made. Give it the same orderings. If the
// form has a handed relation, any that put two of its colours in another order are refused.
pub fn Form.mirrored_with<N: Owned + Copy + Equal, E: Owned + Copy + Equal>(
  self,
  node_before: fn(N, N) -> Bool,
  edge_before: fn(E, E) -> Bool,
  work_limit: Size = default_work_limit,
) -> Form<N, E> fails Problem {
  claim if has_no_hand(@graph) { succeeds and identical(result, self) }
  claim if succeeds { are_isomorphic(@graph.mirrored(), result.graph) }
  claim before Budget.new(limit) { limit == work_limit }
  claim if fails :work_limit_exceeded(limit) { limit == work_limit and Budget.spend failed _ }

  spec is_ordered = are_total(@graph, node_before, edge_before)
  claim if succeeds and is_ordered { @suits(node_before, edge_before) }
  claim if fails :different_orderings { not (is_ordered and @suits(node_before, edge_before)) }

  proof if has_no_hand(@graph) { no_hand_is_its_own_mirror(@graph, @graph.mirrored()) }
  if not @graph.has_hand() { return self }
  given = colour_ranks(@graph, node_before, edge_before)
  proof only_one_ranking(given.nodes, @colour_ranks.nodes)
  proof only_one_ranking(given.edges, @colour_ranks.edges)
  if given != @colour_ranks { fail :different_orderings }
  @graph.mirrored().canonicalise_with(node_before, edge_before, work_limit).form
}

// Whether these orderings agree with all that the form remembers of its own.
spec fn Form.suits<N: Owned + Copy, E: Owned + Copy>(
  self,
  node_before: fn(N, N) -> Bool,
  edge_before: fn(E, E) -> Bool,
) -> Bool {
  has_no_hand(@graph) or follow_orderings(@colour_ranks, @graph, node_before, edge_before)
}

fn Graph.has_hand(self) -> Bool { @relations.any(relation => relation.kind() is :handed) }
