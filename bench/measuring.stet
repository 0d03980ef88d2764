// Times and checks the graphs that the command line asks for.

import graphform { Form }
import random { Rng }
import ../tests/model { Sketch }

pub data AnswersDiffer { name: Text }
pub data WrongOrbits { name: Text }
pub data InvalidShare {}

// The graphs are dealt out in turn among the shares, which count from 1.
pub type Bench { words: List<Text> = [], share: Int = 1, shares: Int = 1, graphs_seen: Size = 0 }

pub fn Bench.from_args() -> Bench {
  words = Env.args().map(arg => arg.utf8_lossy())
  ["--share", first, second] = words else return Bench { words }
  share = first.to_int() else fail InvalidShare {}
  shares = second.to_int() else fail InvalidShare {}
  if not (1 <= share <= shares) { fail InvalidShare {} }
  Bench { share, shares }
}

// Counts the next graph, and says whether to try it.
fn Bench.accept(edit self, name: Str) -> Bool {
  is_in_share = @graphs_seen % @shares == @share - 1
  @graphs_seen += 1
  is_in_share and @words.all(word => name.contains(word))
}

// Times one numbering of a graph, and checks it against another, and against any number of orbits.
pub fn Bench.measure(edit self, name: Str, make: fn(edit Rng) -> Sketch, orbits: Size? = none) {
  if not @accept(name) { return }

  var rng = random.new(1)
  sketch = make(edit rng)
  graph = sketch.shuffled(edit rng).graph()
  start = Clock.monotonic()
  found = graph.canonicalise()
  time = Clock.monotonic() - start
  Console.print(
    "{name.pad_end(22)} {sketch.colours.size} nodes, {sketch.links.size} edges: {time.ms()} ms, {found.work} steps, {found.generators.size} generators"
  )

  if orbits is some(count) and Set.of(found.orbits).size != count { fail WrongOrbits { name } }
  other = sketch.graph().canonicalise()
  if other.form != found.form or Set.of(other.orbits).size != Set.of(found.orbits).size {
    fail AnswersDiffer { name }
  }
}

// Times putting many small graphs in a catalogue.
pub fn Bench.measure_catalogue(edit self, name: Str, count: Size, make: fn(edit Rng) -> Sketch) {
  if not @accept(name) { return }

  var rng = random.new(1), forms = Set<Form<Int, Int>>()
  graphs = List.filled_by(count, _ => make(edit rng).graph())
  start = Clock.monotonic()
  for graph in graphs { forms.add(graph.canonicalise().form) }
  time = Clock.monotonic() - start
  size = graphs[0].colours.size
  Console.print(
    "{name.pad_end(22)} {count} graphs of {size} nodes: {time.ms()} ms, {forms.size} forms"
  )
}
