# Reviews

## 2027-01-06, at a9c3465
I found one bug, which is about time. I saw no wrong form, orbit or generator, and no panic.

### Bug: like clients with a message to each of two like servers take cubic time
This is a model checker's state, with its messages written as sequences, as README.md suggests:

```stet
var graph = Graph<Text, Text>.directed()
for _ in 0..1100 { _ = graph.add_node("client") }
for _ in 0..2 {
  server = graph.add_node("server")
  for client in 0..1100 { graph.add_relation(:sequence, [client, server], "request") }
}

found = graph.canonicalise()
```

**The right answer** is a form and two orbits, the clients and the servers, within milliseconds. The
graph has only 1,102 nodes and 2,200 relations, and it isn't hard: any client can swap with any
other, and so can the servers. With an edge for each message, the package answers in 1 ms. With a
node and two edges for each, it takes 5 ms.

**The program** fails with "the search exceeded its work_limit of 1000000000 steps". With the limit
raised, it takes minutes:

| Clients | Steps | Time | Time with a node for each message |
|-:|-:|-:|-:|
| 500 | 113,592,324 | 0.6 s | |
| 1,000 | 870,863,881 | 3.7 s | |
| 2,000 | 6,816,410,971 | 29 s | |
| 4,000 | 53,931,487,002 | 198 s | 18 ms |

It also happens with `:set`, with three servers, and in an undirected graph. It doesn't with one
server, or with servers of different colours.

### For the owner to decide
README.md or NOTES.md names each of these gaps. I tried them, and each could hurt a user.
1. **A form's mirror image usually renumbers its nodes,** though the ticket says that every node keeps
   its number. The notes' example is an atom with two like neighbours, but it also happens to
   molecules with no symmetry at all: to 3,045 of 3,852 random trees of 5 to 14 atoms. Take
   butan-2-ol, with the colours C, C, C, C, O, H, the edges 0-1, 1-2, 2-3, 1-4 and 1-5, and the handed
   relation [0, 2, 4, 5]. Its form's mirror image swaps the carbons numbered 1 and 2, and so has other
   edges. Notes held against them land on the wrong atoms, and `form.mirrored()` doesn't say so.
2. **`form.mirrored()` on a form from `canonicalise_with` misses, with no failure.** Take the ticket's
   case 4, whose Int colours are ordered greatest first. `mirrored()` compiles, but its answer isn't
   the mirrored graph's form, and calling it twice doesn't give the form back. `mirrored_with` is right.
3. **Two faulty orderings give one graph several forms, with no failure.** With
   `a.keys() < b.keys()` on Sets, two nodes coloured {1, 4} and {2, 3} get another form if the first is
   built as {4, 1}, although the graphs are `==`. And among the colours 0 to 98, ordered by `<` except
   that 98 comes before 0, 64 of 99 numberings were refused, and 35 were answered, not all alike.
4. **Some graphs that aren't hard reach the default limit,** after 10 to 26 seconds:
   - a dendrimer of 3,281 atoms, where every inner atom is handed and has three like branches
   - a 5-cycle with a 5-cycle hung on every node, five times over (38,880 nodes, no relations)
   - a 200 by 200 torus in which two edges have traded ends
   - 700 nodes, each two of which are joined through a node of their own. That one used 1.4 GB.

### What I tried
- About 60,000 generated graphs: ones built from known symmetries, regular ones, and unions, products
  and nestings of those and their mirror images, with all four kinds of relation. Each was renumbered
  and respelled twice. I compared forms, orbits and relabellings, mirrored each form twice, and
  checked that the generators make the whole group where it has at most 3,000 members. Seven graphs,
  of 395 to 942 nodes, ran past the 20 million steps that I allowed. All the rest agreed.
- Times for about 40 families of large graphs: polymers with handed atoms, networks, model checkers'
  states, relations of 500,000 places, and one relation added 500,000 times.
- From another package: README.md's examples, forms as colours, an empty ring, a set with repeats, and
  forging or editing a form, which the compiler refuses.

## 2027-01-06, second review, at d30d4ec
I found three more bugs, all about time. I saw no wrong form, orbit or generator, and no panic.
Three of README.md's benchmarks took 1.1 to 1.7 times as long here as it says.

### Bug 1: a seventh idle worker in each rack makes a small state take exponential time
Each rack is linked to two like switches. Its six busy workers wait for each other, in one ring or in
two rings of three. There are no relations, so this isn't the first review's input.

```stet
fn state(racks: Int, idle: Int) -> Graph<Text, ()> {
  var graph = Graph<Text, ()>.directed()
  switches = List.filled_by(2, _ => graph.add_node("switch"))
  for i in 0..racks {
    rack = graph.add_node("rack")
    for switch in switches {
      link = graph.add_node("link")
      graph.add_edge(rack, link, ())
      graph.add_edge(link, switch, ())
    }

    for _ in 0..idle { graph.add_edge(rack, graph.add_node("idle"), ()) }
    busy = List.filled_by(6, _ => graph.add_node("busy"))
    next = if i % 2 == 0 { [1, 2, 3, 4, 5, 0] } else { [1, 2, 0, 4, 5, 3] }
    for at, node in busy {
      graph.add_edge(rack, node, ())
      graph.add_edge(node, busy[next[at]], ())
    }
  }

  graph
}
```

**The right answer** to `state(14, 7).canonicalise()` is a form and nine orbits, within milliseconds.
`state(14, 6)` takes 6 ms, and one more leaf on every rack makes the question no harder. README.md
warns that look-alike nodes are slow, but both graphs have the same ones.

**The program** fails with "the search exceeded its work_limit of 1000000000 steps" from 13 racks on.
With the limit raised:

| Racks | Idle | Nodes | Steps | Time |
|-:|-:|-:|-:|-:|
| 14 | 6 | 212 | 231,316 | 6 ms |
| 8 | 7 | 130 | 1,648,639 | 58 ms |
| 10 | 7 | 162 | 26,398,753 | 0.9 s |
| 12 | 7 | 194 | 236,008,066 | 7 s |
| 14 | 7 | 226 | 11,678,055,341 | 212 s |

### Bug 2: a data centre's fat tree takes minutes, though a larger one takes seconds
```stet
fn fat_tree(ports: Int) -> Graph<(), ()> {
  var graph = Graph<(), ()>.undirected()
  half = ports / 2
  cores = List.filled_by(half * half, _ => graph.add_node(()))
  for _ in 0..ports {
    uppers = List.filled_by(half, _ => graph.add_node(()))
    for core in cores { graph.add_edge(core, uppers[core / half], ()) }
    for _ in 0..half {
      lower = graph.add_node(())
      for upper in uppers { graph.add_edge(upper, lower, ()) }
      for _ in 0..half { graph.add_edge(lower, graph.add_node(()), ()) }
    }
  }

  graph
}
```

**The right answer** is a form and four orbits, one for each layer, within seconds, as for 64 ports.

**The program** exceeds the default limit for the usual 48 ports, also when each layer has its own
colour. With the limit raised:

| Ports | Nodes | Steps | Time |
|-:|-:|-:|-:|
| 28 | 6,468 | 625,079,947 | 10 s |
| 30 | 7,875 | 22,293,083 | 0.6 s |
| 48 | 30,528 | 1,930,498,993 | 27 s |
| 52 | 38,532 | 15,324,698,622 | 192 s |
| 56 | 47,824 | | stopped after 530 s |
| 64 | 70,656 | 460,182,337 | 10 s |

### Bug 3, a small one: the default limit can take two minutes
Take 400,000 nodes of one colour, with no edges, and two rings of one colour. One lists all the nodes
in order, and the other lists them shuffled.

**The right answer** is a form or `:work_limit_exceeded` in "about 5 to 30 seconds", as README.md says.

**The program** took 110 s to fail, with nothing else running, and 128 s for 1,000,000 nodes. With a
limit of 0 it takes under 0.4 s, so the time isn't in the sorting that the count leaves out.

### For the owner to decide
README.md names both of these gaps.
1. **A form can get into the catalogue, and then have no mirror image within the same limit.** Add four
   nodes of new colours to `state(13, 7)`, with a handed relation among them. Of ten random
   numberings, four got a form, one of them in 168 million steps, and six exceeded the default limit.
   `form.mirrored()` exceeded it for all four, and renumbering the input can't help that call.
2. **A graph that's nearly symmetric takes quadratic time.** Take one ring through all the nodes, and
   one of another colour that's the same but for two nodes, a third of the way apart, that have traded
   places. 4,000 nodes take 288 million steps, and 8,000 exceed the default limit.

### What I tried
All of it was from another package.
- Counting forms against known totals, with each graph renumbered at random. All were right:
  - alkanes with every carbon handed, up to 14 carbons (6,563), and those that equal their
    `form.mirrored()`, up to 12 (118)
  - graphs of 8 nodes (12,346), operations on 3 things as sequences (3,330), and families of sets of 4
    (3,984)
  - K5 with a ring of neighbours at each node (78), a hand on each four of 6 nodes (68), and a ring on
    each three of 5 (12)
- Groups too large for the first review to list. In about 5,200 numberings of nested relations, with
  3,000 to 10^87 symmetries, the generators made a group of exactly the known size (by Schreier-Sims).
- Colours: empty and odd text, the extremes of Int and u64, infinities, both zeros in a tuple, Box and
  Frozen, and NaN inside a tuple, a list or a Frozen. Orderings: `<=`, `!=` and one that's always true.
  Eight tasks on one graph. Each was answered or refused as it should be.
- Times for about 25 families, most in three numberings: groups' tables, matrices, butterflies,
  replicas on servers, and chains, macrocycles and dendrimers of cis and trans rings. Those molecules,
  of up to 48,000 atoms, all took under 0.2 s.
