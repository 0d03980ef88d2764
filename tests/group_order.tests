// Counts the permutations that some generators generate, by the Schreier-Sims algorithm in Knuth's
// form. It's how the tests know that no symmetry is missing from a group too large to list.

import ./model { closure, identity, multiplied, prime_factors }

// The subgroup that fixes all the nodes before this layer's. `carriers` has a member that takes the
// layer's node to each place where it can go.
type Layer { generators: List<List<Int>> = [], carriers: Map<Int, List<Int>> }

pub fn order_in_primes(generators: [List<Int>], size: Size) -> List<Int> {
  var layers =
    List.filled_by(size, node => Layer { carriers: Map.of_pairs([(node, identity(size))]) })
  for generator in generators { add(edit layers, 0, generator) }
  prime_factors(layers.map(layer => Int(layer.carriers.size)))
}

fn then(first: [Int], second: [Int]) -> List<Int> { first.map(node => second[node]) }

fn inverse(images: [Int]) -> List<Int> {
  var result = images.list()
  for node, image in images { result[image] = node }
  result
}

fn is_member(layers: [Layer], from: Size, images: [Int]) -> Bool {
  var rest = images.list()
  for node in from..layers.size {
    if rest[node] == node { continue }
    carrier = layers[node].carriers.get(rest[node]) else return false
    rest = then(rest, inverse(carrier))
  }

  true
}

fn add(edit layers: List<Layer>, node: Size, generator: [Int]) {
  if is_member(layers, node, generator) { return }
  layers[node].generators.push(generator.list())
  var waiting = layers[node].carriers.values().map(carrier => then(carrier, generator))
  while waiting.pop() is some(images) {
    if layers[node].carriers.get(images[node]) is some(carrier) {
      fixing = then(images, inverse(carrier))
      add(edit layers, node + 1, fixing)
    } else {
      waiting.append(layers[node].generators.map(other => then(images, other)))
      layers[node].carriers[images[node]] = images
    }
  }
}

test "the order is the number of products" (keys: List<[u8; 5]>) {
  generators = keys.first_items(3).map(key => identity(5).sorted_by(node => key[node]))
  expect multiplied(order_in_primes(generators, 5)) == closure(generators, 5).size
}
