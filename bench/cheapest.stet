// Times the cheapest retiming of graphs of several shapes. Its argument is the number of nodes.

import retiming { Graph }
import ./shapes

// Prints the time for the shortest round, for three looser limits, and for one that never binds.
fn time_limits(name: Str, graph: Graph) {
  shortest = retiming.retime(graph).round_length
  halfway = shortest + (retiming.pace(graph).round_length - shortest) / 2
  double = 2 * min(shortest, Int.max_value() / 2)
  times = [shortest, shortest + shortest / 8, double, halfway, Int.max_value()].map(limit => {
    start = Clock.monotonic()
    _ = retiming.cheapest(graph, limit)
    (Clock.monotonic() - start).ms()
  })

  Console.print("{name}: {times} ms")
  _ = Stdout.flush()
}

fn time(name: Str, graph: Graph) {
  time_limits("{name}, widths of 1", graph)
  time_limits("{name}, widths to 64", shapes.weighted(graph, 64))
  time_limits("{name}, huge widths and counts", shapes.heaviest(graph))
  time_limits("{name}, widths of 1 and huge durations", shapes.slowest(graph))
}

fn main() -> u8 {
  size = Env.args().first()?.to_int() else 0
  if size < 2 {
    Log.line("usage: cheapest NODES, with at least 2 nodes")
    return 2
  }

  time("pipeline", shapes.pipeline(size))
  time("filter", shapes.filter(size))
  time("tapped filter", shapes.tapped_filter(size))
  time("lattice", shapes.lattice(size))
  time("circuit", shapes.circuit(size))
  time("web", shapes.web(size))
  time("hub", shapes.hub(size))
  time("square mesh", shapes.mesh(size, size.isqrt()))
  time("narrow mesh", shapes.mesh(size, 4))
  time("ring, with ten buffers", shapes.ring(size, 10))
  time("ring, with two buffers", shapes.ring(size, 2))
  0
}
