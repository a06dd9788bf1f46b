// Times the cheapest retiming of graphs of several shapes. Its arguments are the number of nodes,
// and if only some shapes are wanted, a word from their names.

import retiming { Graph }
import ../shapes/fixed
import ../shapes/funnels
import ../shapes/redrawn
import ../shapes/scrambled
import ./options

// Prints the time for the shortest round, for three looser limits, and for one that never binds.
fn time_limits(name: Str, graph: Graph) {
  shortest = retiming.retime(graph).round_length
  halfway = shortest + (retiming.pace(graph).round_length - shortest) / 2
  double = 2 * min(shortest, Int.max_value() / 2)
  times = [shortest, shortest + shortest / 8, double, halfway, Int.max_value()].map(limit => {
    start = Clock.monotonic()
    _ = retiming.cheapest(graph, limit)
    (Clock.monotonic() - start).ms()
  })

  Console.print("{name}, {graph.edges.size} edges: {times} ms")
  _ = Stdout.flush()
}

// Times a shape that has no widths of its own, with four kinds of numbers.
fn time_numbers(name: Str, graph: Graph) {
  time_limits("{name}, widths of 1", graph)
  time_limits("{name}, widths to 64", redrawn.with_widths(graph, 64))
  time_limits("{name}, huge widths and counts", redrawn.with_huge_widths_and_counts(graph))
  time_limits(
    "{name}, widths of 1 and huge durations",
    redrawn.with_spare_buffer(redrawn.with_huge_durations(graph)),
  )
}

type Shape =
  | pipeline
  | filter
  | tapped_filter
  | lattice
  | circuit
  | web
  | random_hub
  | square_mesh
  | narrow_mesh
  | ring_of_ten
  | ring_of_two
  | uneven_hub
  | plain_hub
  | bus
  | wheel
  | funnels
  | layers
  | shared_layers

fn Shape.time(self, size: Size) {
  match self {
    :pipeline => time_numbers(@name, scrambled.pipeline(size))
    :filter => time_numbers(@name, scrambled.filter(size))
    :tapped_filter => time_numbers(@name, scrambled.tapped_filter(size))
    :lattice => time_numbers(@name, scrambled.lattice(size))
    :circuit => time_numbers(@name, scrambled.circuit(size))
    :web => time_numbers(@name, scrambled.web(size))
    :random_hub => time_numbers(@name, scrambled.random_hub(size))
    :square_mesh => time_numbers(@name, scrambled.mesh(size, size.isqrt()))
    :narrow_mesh => time_numbers(@name, scrambled.mesh(size, 4))
    :ring_of_ten => time_numbers(@name, scrambled.ring(size, 10))
    :ring_of_two => time_numbers(@name, scrambled.ring(size, 2))
    :uneven_hub => time_limits(@name, fixed.uneven_hub((size - 3) / 2))
    :plain_hub => time_limits(@name, fixed.plain_hub((size - 3) / 2))
    :bus => time_limits(@name, fixed.bus((size - 102) / 2))
    :wheel => time_limits(@name, fixed.wheel_and_pipeline(size))
    :funnels => for seed in 0..20 {
      time_limits("funnel {seed}", funnels.funnel(size, u64(seed)))
    }
    :layers => time_limits(@name, fixed.layers(size / 8))
    :shared_layers => time_limits(@name, fixed.layers(size / 8, signal: 0))
  }
}

fn main() -> u8 {
  wanted = options.from_args(least_size: 200) else return 2
  for shape in Shape.all {
    if shape.name.contains(wanted.word) { shape.time(wanted.size) }
  }

  0
}
