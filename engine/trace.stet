// The fingerprints of the refinement steps on the current path of the search.
//
// Leaves are ordered by their traces before their certificates, and equivalent leaves have equal
// traces. So a path can be abandoned, even in mid-refinement, once it has left the first leaf's
// trace and fallen behind the best one's. Fingerprints that collide only make that happen later.

pub type Standing = behind | level | ahead

// An earlier leaf's trace, and the length of the prefix that it shares with the current one.
type Rival { steps: List<u64> = [], shared_size: Size = 0 }

pub type Trace { steps: List<u64> = [], first: Rival = Rival {}, best: Rival = Rival {} }

pub fn Trace.new() -> Trace { Trace {} }

pub fn Trace.size(self) -> Size { @steps.size }

pub fn Trace.push(edit self, fingerprint: u64) {
  @first.follow(@steps.size, fingerprint)
  @best.follow(@steps.size, fingerprint)
  @steps.push(fingerprint)
}

fn Rival.follow(edit self, at: Size, fingerprint: u64) {
  if @shared_size == at and @steps.get(at) == fingerprint { @shared_size += 1 }
}

pub fn Trace.truncate(edit self, size: Size) {
  @steps.truncate(size)
  @first.shared_size = min(@first.shared_size, size)
  @best.shared_size = min(@best.shared_size, size)
}

pub fn Trace.keep_as_first(edit self) { @first = Rival { steps: @steps, shared_size: @steps.size } }

pub fn Trace.keep_as_best(edit self) { @best = Rival { steps: @steps, shared_size: @steps.size } }

pub fn Trace.equals_first(self) -> Bool { @first.shared_size == @steps.size == @first.steps.size }

// Compares a finished trace with the best one.
pub fn Trace.standing(self) -> Standing {
  at = @best.shared_size
  (ours, theirs) = (@steps[at..], @best.steps[at..])
  if ours < theirs { :behind } else if ours.is_empty() { :level } else { :ahead }
}

// Whether every trace that starts like this one differs from the first and is behind the best.
pub fn Trace.is_hopeless(self) -> Bool {
  max(@first.shared_size, @best.shared_size) < @steps.size and @standing() is :behind
}
