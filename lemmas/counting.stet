// Lemmas that show one list to be a permutation of another, by counting their items.

// A list that fits into another of the same size leaves nothing over.
pub proof fn fills<T: Exact>(some_of: [T], all: [T]) {
  require some_of.size == all.size, every x in some_of { some_of.count_of(x) <= all.count_of(x) }
  decreases all.size
  claim is_permutation(all, some_of)

  if some_of.last() is some(last) {
    if all.find_where(x => identical(x, last)) is some(at) {
      (fewer, rest) = (some_of[..some_of.size - 1], all.without(at))

      fills(fewer, rest)
    }
  }
}

// A one-to-one map that takes each item to an equally common one only reorders the list.
pub proof fn kept_counts_permute<T: Exact>(items: [T], mapped: [T]) {
  require items.size == mapped.size
  require every i in 0..items.size { items.count_of(mapped[i]) == items.count_of(items[i]) }
  require every i in 0..items.size {
    every j in 0..items.size {
      identical(mapped[i], mapped[j]) == identical(items[i], items[j])
    }
  }

  claim is_permutation(items, mapped)

  prove every i in 0..items.size { mapped.count_of(mapped[i]) == items.count_of(items[i]) }

  fills(mapped, items)
}

pub proof fn counts_match<T: Exact, U: Exact>(xs: [T], ys: [U], x: T, y: U) {
  require xs.size == ys.size, every i in 0..xs.size { identical(xs[i], x) == identical(ys[i], y) }
  decreases xs.size
  claim xs.count_of(x) == ys.count_of(y)

  if xs.size > 0 { counts_match(xs[..xs.size - 1], ys[..ys.size - 1], x, y) }
}
