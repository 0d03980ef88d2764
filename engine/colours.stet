// Replaces colours of any type by small numbers, so that the search never has to compare them.

// Only comparing every pair can show that an ordering has no circle, and that takes quadratic time.
// So it's done for this many distinct items, and any more are only compared with their neighbours.
const max_fully_checked = 64

// Returns each item's rank, which is the number of distinct items that come before it. Returns
// none if it finds that `before` isn't a total order, or an item isn't the same as itself, as a NaN
// isn't. The ranks would then depend on the order of the list.
pub fn ranks<T>(items: [T], same: fn(T, T) -> Bool, before: fn(T, T) -> Bool) -> List<u32>? {
  spec is_ordered = is_total(items, same, before)
  claim if result is some(found) {
    found.size == items.size and every rank in found { rank < items.size }
  }

  claim if result is some(found) {
    every i in 0..items.size {
      every j in 0..items.size { found[i] != found[j] or same(items[i], items[j]) }
    }
  }

  claim if result is some(found) and is_ordered { are_ranks(found, items, before) }

  // An ordering is only refused if it's at fault.
  claim if is_ordered { result is not none }

  var result = List.filled(items.size, u32(0)), rank: u32 = 0
  var lower = List<Int>()  // The place of an item of each lower rank that's still to be compared.
  spec var firsts = range_list(0, 1)  // The first place of each rank.
  sorted = items.sorted_indexes(before)
  for place, index in sorted {
    invariant result.size == items.size and rank <= max(place - 1, 0)
    invariant place == 0 or result[sorted[place - 1]] == rank
    invariant every i in 0..place { result[sorted[i]] <= rank }
    invariant every i in lower { 0 <= i < place }
    invariant every i in 0..place {
      every j in 0..place {
        result[sorted[i]] != result[sorted[j]] or same(items[sorted[i]], items[sorted[j]])
      }
    }

    invariant firsts.size == rank + 1
    invariant every r, first in firsts {
      place == 0 or (0 <= first < place and result[sorted[first]] == r)
    }

    invariant firsts[0] == 0
    invariant not is_ordered or every j in 0..place {
      every i in 0..j {
        result[sorted[i]] <= result[sorted[j]]
          and (result[sorted[i]] < result[sorted[j]]) == before(items[sorted[i]], items[sorted[j]])
      }
    }

    item = items[index]
    if not same(item, item) { return none }
    if place > 0 and not same(items[sorted[place - 1]], item) {
      if rank >= max_fully_checked { lower.clear() }
      lower.push(place - 1)
      for i in lower {
        other = items[sorted[i]]
        if same(other, item) or not before(other, item) or before(item, other) { return none }
      }

      rank += 1
      spec firsts = firsts + [place]
    }

    result[index] = rank
  }

  prove every number in result {
    number == 0 or result[sorted[firsts[number - 1]]] + 1 == number
  }

  prove has_no_gap(result)
  result
}

// Whether `before` lines the items up, and ties only those that are the same.
pub spec fn is_total<T>(items: [T], same: fn(T, T) -> Bool, before: fn(T, T) -> Bool) -> Bool {
  is_strict_weak_order(items, before) and every a in items {
    every b in items { same(a, b) == (not before(a, b) and not before(b, a)) }
  }
}

// Whether the numbers compare just as their items do, and none is skipped.
pub spec fn are_ranks<T>(numbers: [u32], items: [T], before: fn(T, T) -> Bool) -> Bool {
  numbers.size == items.size and has_no_gap(numbers) and every i in 0..items.size {
    every j in 0..items.size { (numbers[i] < numbers[j]) == before(items[i], items[j]) }
  }
}

pub spec fn has_no_gap(numbers: [u32]) -> Bool {
  every number in numbers {
    number == 0 or any lower in numbers { lower + 1 == number }
  }
}

pub spec fn rank_alike(a: [u32], b: [u32]) -> Bool {
  a.size == b.size and has_no_gap(a) and has_no_gap(b) and every i in 0..a.size {
    every j in 0..a.size { (a[i] < a[j]) == (b[i] < b[j]) }
  }
}

pub proof fn only_one_ranking(a: [u32], b: [u32]) {
  claim if rank_alike(a, b) { a == b }

  if rank_alike(a, b) {
    prove every i in 0..a.size { a[i] == b[i] } by { is_no_higher(a, b, i) }
  }
}

proof fn is_no_higher(a: [u32], b: [u32], i: Int) {
  require rank_alike(a, b), 0 <= i < a.size
  decreases a[i]
  claim a[i] <= b[i]

  if a.find_where(lower => lower + 1 == a[i]) is some(j) { is_no_higher(a, b, j) }
}
