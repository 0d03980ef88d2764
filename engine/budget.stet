// Counts the work of a search. A step is roughly one visit to a node or to an arc.

pub data OutOfWork {}

pub type Budget { pub readonly limit: Size, pub readonly spent: Size }
  claim @spent <= @limit

pub fn Budget.new(limit: Size) -> Budget {
  claim result.limit == limit, result.spent == 0

  Budget { limit, spent: 0 }
}

pub fn Budget.spend(edit self, steps: Size) fails OutOfWork {
  claim fails == (old @spent + steps > @limit)
  claim @limit == old @limit, @spent == if succeeds { old @spent + steps } else { old @spent }

  if steps > @limit - @spent { fail OutOfWork {} }
  @spent += steps
}
