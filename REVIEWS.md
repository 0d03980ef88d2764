# Reviews

## 2027-01-06, at a9c3465
I found one bug, which is about time. I saw no wrong form, orbit or generator, and no panic.

### Bug: like clients with a message to each of two like servers take cubic time
This is a model checker's state, with its messages written as sequences, as README.md suggests:

```stet
var graph = Graph<Text, Text>.directed()
for _ in 0..1100 { _ = graph.add_node("client") }
for _ in 0..2 {
  server = graph.add_node("server")
  for client in 0..1100 { graph.add_relation(:sequence, [client, server], "request") }
}

found = graph.canonicalise()
```

**The right answer** is a form and two orbits, the clients and the servers, within milliseconds. The
graph has only 1,102 nodes and 2,200 relations, and it isn't hard: any client can swap with any
other, and so can the servers. With an edge for each message, the package answers in 1 ms. With a
node and two edges for each, it takes 5 ms.

**The program** fails with "the search exceeded its work_limit of 1000000000 steps". With the limit
raised, it takes minutes:

| Clients | Steps | Time | Time with a node for each message |
|-:|-:|-:|-:|
| 500 | 113,592,324 | 0.6 s | |
| 1,000 | 870,863,881 | 3.7 s | |
| 2,000 | 6,816,410,971 | 29 s | |
| 4,000 | 53,931,487,002 | 198 s | 18 ms |

It also happens with `:set`, with three servers, and in an undirected graph. It doesn't with one
server, or with servers of different colours.

### For the owner to decide
README.md or NOTES.md names each of these gaps. I tried them, and each could hurt a user.
1. **A form's mirror image usually renumbers its nodes,** though the ticket says that every node keeps
   its number. The notes' example is an atom with two like neighbours, but it also happens to
   molecules with no symmetry at all: to 3,045 of 3,852 random trees of 5 to 14 atoms. Take
   butan-2-ol, with the colours C, C, C, C, O, H, the edges 0-1, 1-2, 2-3, 1-4 and 1-5, and the handed
   relation [0, 2, 4, 5]. Its form's mirror image swaps the carbons numbered 1 and 2, and so has other
   edges. Notes held against them land on the wrong atoms, and `form.mirrored()` doesn't say so.
2. **`form.mirrored()` on a form from `canonicalise_with` misses, with no failure.** Take the ticket's
   case 4, whose Int colours are ordered greatest first. `mirrored()` compiles, but its answer isn't
   the mirrored graph's form, and calling it twice doesn't give the form back. `mirrored_with` is right.
3. **Two faulty orderings give one graph several forms, with no failure.** With
   `a.keys() < b.keys()` on Sets, two nodes coloured {1, 4} and {2, 3} get another form if the first is
   built as {4, 1}, although the graphs are `==`. And among the colours 0 to 98, ordered by `<` except
   that 98 comes before 0, 64 of 99 numberings were refused, and 35 were answered, not all alike.
4. **Some graphs that aren't hard reach the default limit,** after 10 to 26 seconds:
   - a dendrimer of 3,281 atoms, where every inner atom is handed and has three like branches
   - a 5-cycle with a 5-cycle hung on every node, five times over (38,880 nodes, no relations)
   - a 200 by 200 torus in which two edges have traded ends
   - 700 nodes, each two of which are joined through a node of their own. That one used 1.4 GB.

### What I tried
- About 60,000 generated graphs: ones built from known symmetries, regular ones, and unions, products
  and nestings of those and their mirror images, with all four kinds of relation. Each was renumbered
  and respelled twice. I compared forms, orbits and relabellings, mirrored each form twice, and
  checked that the generators make the whole group where it has at most 3,000 members. Seven graphs,
  of 395 to 942 nodes, ran past the 20 million steps that I allowed. All the rest agreed.
- Times for about 40 families of large graphs: polymers with handed atoms, networks, model checkers'
  states, relations of 500,000 places, and one relation added 500,000 times.
- From another package: README.md's examples, forms as colours, an empty ring, a set with repeats, and
  forging or editing a form, which the compiler refuses.
