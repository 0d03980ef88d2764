// Like clients of like servers, whose requests are relations.

import ./installations { requests }
import ./model { Sketch, sequence, set }
import ./survey { answered, survey }

const small_limit = 20_000_000

test "20,000 clients with a sequence for each of two servers are answered" {
  set_time_limit(120s)
  var state = Sketch { ..requests(20_000, 2, sequence), is_directed: true }
  expect answered(state, small_limit).1 == 2
  _ = state.ties.pop()
  expect answered(state, small_limit).1 == 4
}

test "20,000 clients with a set for each of three servers are answered" {
  set_time_limit(120s)
  expect answered(requests(20_000, 3, set), small_limit).1 == 2
}

test "five clients of two servers have all their symmetries" {
  expect survey(Sketch { ..requests(5, 2, sequence), is_directed: true }).1 == 240
}
