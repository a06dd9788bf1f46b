// Times the package on large graphs of several shapes. Its argument is the number of nodes.

import retiming { Graph }
import ./shapes { circuit, filter, lattice, mesh, pipeline, ring }

fn time(name: Str, graph: Graph) {
  before = retiming.pace(graph).round_length
  start = Clock.monotonic()
  after = retiming.retime(graph).round_length
  Console.print("{name}: from {before} to {after} in {(Clock.monotonic() - start).ms()} ms")
  _ = Stdout.flush()
}

fn main() -> u8 {
  size = Env.args().first()?.to_int() else 0
  if size < 2 {
    Log.line("usage: bench NODES, with at least 2 nodes")
    return 2
  }

  time("pipeline", pipeline(size))
  time("filter", filter(size))
  time("circuit", circuit(size))
  time("lattice", lattice(size))
  time("square mesh", mesh(size, size.isqrt()))
  time("narrow mesh", mesh(size, 4))
  time("ring, with a buffer for ten nodes", ring(size, 1 + size / 10))
  time("ring, with ten buffers", ring(size, 10))
  0
}
