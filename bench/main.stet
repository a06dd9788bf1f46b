// Times the package on large graphs of several shapes. Its argument is the number of nodes.

import random
import retiming { Edge, Graph, Node }

// Builds a graph with random durations. Its nodes are renumbered at random, so that their order
// gives no hint.
fn scrambled(size: Size, edges: [Edge], pins: [Int]) -> Graph {
  var rng = random.new(1), numbers = List.filled_by(size, at => at)
  rng.shuffle(edit numbers)
  var nodes = List.filled_by(size, _ => Node { duration: 1 + rng.below(1000) })
  for pin in pins { nodes[numbers[pin]].is_pinned = true }
  Graph(nodes, edges.map(edge => Edge { ..edge, from: numbers[edge.from], to: numbers[edge.to] }))
}

fn row(size: Size) -> List<Edge> {
  List.filled_by(size - 1, at => Edge { from: at, to: at + 1 })
}

fn pipeline(size: Size) -> Graph {
  var edges = row(size)
  edges[0].buffers = size / 10
  scrambled(size, edges, [0, size - 1])
}

fn ring(size: Size, buffers: Int) -> Graph {
  scrambled(size, row(size) + [Edge { from: size - 1, to: 0, buffers }], [])
}

// A delay line that runs out, and an unbuffered line of sums that runs back.
fn filter(size: Size) -> Graph {
  taps = size / 2
  var edges = List<Edge>()
  for at in 0..taps {
    edges.push(Edge { from: at, to: taps + at, buffers: Int(at == 0) })
    if at == 0 { continue }
    edges.push(Edge { from: at - 1, to: at, buffers: 1 })
    edges.push(Edge { from: taps + at, to: taps + at - 1 })
  }

  scrambled(size, edges, [0, taps])
}

// A square grid, with buffers only on the edges that lead left or up.
fn mesh(size: Size) -> Graph {
  width = size.isqrt()
  var edges = List<Edge>()
  for at in 0..size {
    for step in [1, width] {
      if at + step >= size or (step == 1 and (at + 1) % width == 0) { continue }
      edges.push(Edge { from: at, to: at + step })
      edges.push(Edge { from: at + step, to: at, buffers: 1 })
    }
  }

  scrambled(size, edges, [0])
}

// Each node reads two recent nodes, and one in ten also reads a later one through buffers.
fn circuit(size: Size) -> Graph {
  var rng = random.new(2), edges = List<Edge>()
  for to in 1..size {
    for _ in 0..2 {
      edges.push(Edge { from: to - 1 - rng.below(min(to, 50)), to, buffers: Int(to % 200 < 50) })
    }

    if to % 10 == 0 {
      edges.push(Edge { from: to + rng.below(min(size - to, 500)), to, buffers: 1 + rng.below(4) })
    }
  }

  scrambled(size, edges, [0, size - 1])
}

fn time(name: Str, graph: Graph) {
  before = retiming.pace(graph).round_length
  start = Clock.monotonic()
  after = retiming.retime(graph).round_length
  Console.print("{name}: from {before} to {after} in {(Clock.monotonic() - start).ms()} ms")
  _ = Stdout.flush()
}

fn main() -> u8 {
  size = Env.args().first()?.to_int() else 0
  if size < 2 {
    Log.line("usage: bench NODES, with at least 2 nodes")
    return 2
  }

  time("pipeline", pipeline(size))
  time("filter", filter(size))
  time("circuit", circuit(size))
  time("mesh", mesh(size))
  time("ring, with a buffer for ten nodes", ring(size, 1 + size / 10))
  time("ring, with ten buffers", ring(size, 10))
  0
}
