// Replaces colours of any type by small numbers, so that the search never has to compare them.

// Only comparing every pair can show that an ordering has no circle, and that takes quadratic time.
// So it's done for this many distinct items, and any more are only compared with their neighbours.
const max_fully_checked = 64

// Returns each item's rank, which is the number of distinct items that come before it. Returns
// none if it finds that `before` isn't a total order, or an item isn't the same as itself, as a NaN
// isn't. The ranks would then depend on the order of the list.
pub fn ranks<T>(items: [T], same: fn(T, T) -> Bool, before: fn(T, T) -> Bool) -> List<u32>? {
  claim if result is some(found) {
    found.size == items.size and every rank in found { rank < items.size }
  }

  claim if result is some(found) {
    every i in 0..items.size {
      every j in 0..items.size { found[i] != found[j] or same(items[i], items[j]) }
    }
  }

  // An ordering is only refused if it's at fault.
  claim if is_strict_weak_order(items, before)
      and (every a in items {
        every b in items { same(a, b) == (not before(a, b) and not before(b, a)) }
      }) {
    result is not none
  }

  var result = List.filled(items.size, u32(0)), rank: u32 = 0
  var lower = List<Int>()  // The place of an item of each lower rank that's still to be compared.
  sorted = items.sorted_indexes(before)
  for place, index in sorted {
    invariant result.size == items.size and rank <= max(place - 1, 0)
    invariant place == 0 or result[sorted[place - 1]] == rank
    invariant every i in 0..place { result[sorted[i]] <= rank }
    invariant every i in lower { 0 <= i < place }
    invariant every i in 0..place {
      every j in 0..place {
        result[sorted[i]] != result[sorted[j]] or same(items[sorted[i]], items[sorted[j]])
      }
    }

    item = items[index]
    if not same(item, item) { return none }
    if place > 0 and not same(items[sorted[place - 1]], item) {
      if rank >= max_fully_checked { lower.clear() }
      lower.push(place - 1)
      for i in lower {
        other = items[sorted[i]]
        if same(other, item) or not before(other, item) or before(item, other) { return none }
      }

      rank += 1
    }

    result[index] = rank
  }

  result
}
