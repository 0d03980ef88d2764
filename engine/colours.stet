// Replaces colours of any type by small numbers, so that the search never has to compare them.

// Returns each item's rank, which is the number of distinct items that come before it. Returns
// none if `before` puts neither or both of two distinct neighbours first, or an item isn't the same
// as itself, as a NaN isn't. The ranks would then depend on the order of the list.
pub fn ranks<T>(items: [T], same: fn(T, T) -> Bool, before: fn(T, T) -> Bool) -> List<u32>? {
  claim if result is some(found) {
    found.size == items.size and every rank in found { rank < items.size }
  }

  claim if result is some(found) {
    every i in 0..items.size {
      every j in 0..items.size { found[i] != found[j] or same(items[i], items[j]) }
    }
  }

  // An ordering is only refused if it's at fault.
  claim if is_strict_weak_order(items, before)
      and (every a in items {
        every b in items { same(a, b) == (not before(a, b) and not before(b, a)) }
      }) {
    result is not none
  }

  var result = List.filled(items.size, u32(0)), rank: u32 = 0
  sorted = items.sorted_indexes(before)
  for place, index in sorted {
    invariant result.size == items.size and rank <= max(place - 1, 0)
    invariant place == 0 or result[sorted[place - 1]] == rank
    invariant every i in 0..place { result[sorted[i]] <= rank }
    invariant every i in 0..place {
      every j in 0..place {
        result[sorted[i]] != result[sorted[j]] or same(items[sorted[i]], items[sorted[j]])
      }
    }

    item = items[index]
    if not same(item, item) { return none }
    if place > 0 {
      previous = items[sorted[place - 1]]
      if not same(previous, item) {
        if not before(previous, item) or before(item, previous) { return none }
        rank += 1
      }
    }

    result[index] = rank
  }

  result
}
