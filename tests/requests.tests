// Like clients of like servers, whose requests are relations.

import random
import ./families { cycle }
import ./installations { recoloured, requests }
import ./model { Sketch, identity, ring, sequence, set }
import ./survey { answered, survey }

const small_limit = 20_000_000

test "20,000 clients with a sequence for each of two servers are answered" {
  set_time_limit(120s)
  var state = Sketch { ..requests(20_000, 2, sequence), is_directed: true }
  expect answered(state, small_limit).orbit_count == 2
  _ = state.relations.pop()
  expect answered(state, small_limit).orbit_count == 4
}

test "20,000 clients with a set for each of three servers are answered" {
  set_time_limit(120s)
  expect answered(requests(20_000, 3, set), small_limit).orbit_count == 2
}

test "five clients of two servers have all their symmetries" {
  expect survey(Sketch { ..requests(5, 2, sequence), is_directed: true }).symmetry_count() == 240
}

// What else a state may have.
type Extra =
  | nothing
  | replies
  | client_pairs
  | client_classes
  | client_files
  | ring_of_clients
  | ring_of_servers

// Adds to a state with an even number of clients, and returns its number of orbits.
fn add_extra(edit state: Sketch, clients: Size, extra: Extra) -> Int {
  match extra {
    :nothing => 2
    :replies => {
      state.relations.append(state.relations.map(((kind, nodes, _)) => (kind, nodes.reversed(), 1)))
      2
    }
    :client_pairs => {
      for client in 0..clients by 2 { state.links.push((client, client + 1, 0)) }
      2
    }
    :client_classes => {
      for client in 0..clients { state.links.push((client, client, client / 2)) }
      1 + clients / 2
    }
    :client_files => {
      for file in 0..5 * clients {
        state.links.push((file / 5, state.colours.size, 0))
        state.colours.push(2)
      }

      3
    }
    :ring_of_clients => {
      state.links.append(cycle(2 * clients / 3).links)
      3
    }
    :ring_of_servers => {
      state.relations.push((ring, identity(state.colours.size)[clients..], 0))
      2
    }
  }
}

test "the work grows only in step with the clients, however their requests are written" (
  extra: Extra,
  seed: u32,
) {
  set_time_limit(120s)
  var rng = random.new(seed), colours = identity(3)
  rng.shuffle(edit colours)
  (clients, servers) = (2 * (100 + rng.below(100)), 2 + rng.below(4))
  var state = requests(clients, servers, [sequence, set, ring][rng.below(3)])
  orbits = add_extra(edit state, clients, extra)
  limit = 100 * servers * (state.colours.size + state.links.size + state.relations.size)
  expect answered(recoloured(state, colours), limit).orbit_count == orbits
}
