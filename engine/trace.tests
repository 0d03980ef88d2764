type Step = push(Bool) | truncate(u8) | keep_as_first | keep_as_best

test "a trace agrees with comparing whole lists" (steps: List<Step>) {
  var trace = Trace.new(), current = List<u64>(), first = List<u64>(), best = List<u64>()
  for step in steps {
    match step {
      :push(bit) => {
        trace.push(u64(bit))
        current.push(u64(bit))
      }
      :truncate(pick) => {
        current.truncate(Int(pick) % (current.size + 1))
        trace.truncate(current.size)
      }
      :keep_as_first => {
        trace.keep_as_first()
        first = current
      }
      :keep_as_best => {
        trace.keep_as_best()
        best = current
      }
    }

    expect trace.equals_first() == (current == first)
    expect (trace.standing() is :behind) == (current < best)
    expect (trace.standing() is :level) == (current == best)
    expect trace.is_hopeless()
      == (current < best and not best.starts_with(current) and not first.starts_with(current))
  }
}
