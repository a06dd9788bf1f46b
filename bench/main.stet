// Times the package on large graphs of several shapes. Its arguments are the number of nodes, and
// if only some shapes are wanted, a word from their names.

import retiming { Graph }
import ../shapes/scrambled { circuit, filter, lattice, mesh, pipeline, ring }
import ./options

fn time(name: Str, graph: Graph) {
  before = retiming.pace(graph).round_length
  start = Clock.monotonic()
  after = retiming.retime(graph).round_length
  Console.print("{name}: from {before} to {after} in {(Clock.monotonic() - start).ms()} ms")
  _ = Stdout.flush()
}

type Shape =
  | pipeline
  | filter
  | circuit
  | lattice
  | square_mesh
  | narrow_mesh
  | ring_of_many
  | ring_of_ten
  | ring_of_two

fn Shape.build(self, size: Size) -> Graph {
  match self {
    :pipeline => pipeline(size)
    :filter => filter(size)
    :circuit => circuit(size)
    :lattice => lattice(size)
    :square_mesh => mesh(size, size.isqrt())
    :narrow_mesh => mesh(size, 4)
    :ring_of_many => ring(size, 1 + size / 10)
    :ring_of_ten => ring(size, 10)
    :ring_of_two => ring(size, 2)
  }
}

fn main() -> u8 {
  wanted = options.from_args(least_size: 2) else return 2
  for shape in Shape.all {
    if shape.name.contains(wanted.word) { time(shape.name, shape.build(wanted.size)) }
  }

  0
}
