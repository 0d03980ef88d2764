import /tests/model { Sketch }
import ./fixtures { encoded }

type Small = u32 where it < 3

fn encode_triples(is_directed: Bool, triples: [(Small, Small, Small)]) -> Encoded {
  links = triples.map(((from, to, rank)) => (Int(from), Int(to), Int(rank)))
  encoded(Sketch { is_directed, colours: [0, 0, 0], links })
}

fn kind(network: Network, from: Int, to: Int) -> u32? {
  network.arcs_of(from).first_where(arc => arc.target == to)?.kind
}

// The colours of the edges from one node to another, and of those that come back.
fn colours_joining(
  is_directed: Bool,
  triples: [(Small, Small, Small)],
  from: Int,
  to: Int,
) -> (List<u32>, List<u32>) {
  out = triples.filter(edge => edge.0 == from and edge.1 == to).map(edge => u32(edge.2))
  back = triples.filter(edge => edge.0 == to and edge.1 == from).map(edge => u32(edge.2))
  if is_directed { (out.sorted(), back.sorted()) } else { ((out + back).sorted(), []) }
}

test "two pairs have the same kind exactly when the same edges join them" (
  is_directed: Bool,
  triples: List<(Small, Small, Small)>,
) {
  Encoded { network, classes } = encode_triples(is_directed, triples)
  pairs = [(0, 1), (1, 0), (0, 2), (2, 0), (1, 2), (2, 1)]
  for (a, b) in pairs {
    expect kind(network, a, a) is none
    expect (classes[a] == classes[b])
      == (colours_joining(is_directed, triples, a, a)
        == colours_joining(is_directed, triples, b, b))
    for (c, d) in pairs {
      expect (kind(network, a, b) == kind(network, c, d))
        == (colours_joining(is_directed, triples, a, b)
          == colours_joining(is_directed, triples, c, d))
    }
  }
}

test "kinds and classes don't depend on the numbering" (
  is_directed: Bool,
  triples: List<(Small, Small, Small)>,
) {
  plain = encode_triples(is_directed, triples)
  mirrored = encode_triples(
    is_directed,
    triples.reversed().map(((from, to, rank)) => (Small(2 - from), Small(2 - to), rank)),
  )

  for a in 0..3 {
    expect plain.classes[a] == mirrored.classes[2 - a]
    for b in 0..3 {
      expect kind(plain.network, a, b) == kind(mirrored.network, 2 - a, 2 - b)
    }
  }
}

test "a certificate has the place and the whole kind of every arc" (
  is_directed: Bool,
  triples: List<(Small, Small, Small)>,
) {
  network = encode_triples(is_directed, triples).network
  order: List<u32> = each([0, 1, 2], [2, 0, 1], [1, 0, 2])
  var expected = List<(Int, Int)>()
  for node in order {
    for place, other in order {
      if kind(network, other, node) is some(found) { expected.push((place, found)) }
    }
  }

  expect network.certificate(order).map(entry => (Int(entry >> 32), Int(u32.wrap(entry))))
    == expected
}
