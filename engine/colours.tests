fn text_ranks(texts: [Str], before: fn(Str, Str) -> Bool) -> List<u32>? {
  ranks(texts, (a, b) => a == b, before)
}

test "a rank counts the distinct colours that come earlier" (colours: List<u8>) {
  found = ranks(colours, (a, b) => a == b, (a, b) => a < b) else panic("bytes are ordered")
  for i, colour in colours {
    expect found[i] == Set.of(colours.filter(other => other < colour)).size
  }
}

test "the caller's ordering decides" {
  expect text_ranks(["b", "c", "a", "b"], (a, b) => a > b) is some(found) and found == [1, 0, 2, 1]
}

test "an ordering that ties distinct colours is refused" {
  expect text_ranks(["a", "A", "a"], (a, b) => a.lower_ascii() < b.lower_ascii()) is none
  expect text_ranks(["a", "b"], (_, _) => true) is none
}

test "a colour that isn't equal to itself is refused" {
  expect ranks([0.0 / 0.0], (a, b) => a == b, (a, b) => a < b) is none
}
