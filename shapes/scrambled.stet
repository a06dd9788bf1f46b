// Large graphs with random durations and widths of 1, whose nodes and edges are numbered at random
// so that their order gives no hint. The same arguments always give the same graph.

import random
import retiming { Edge, Graph, Node }
import ./numberings { renumbered }

fn scrambled(size: Size, take edges: List<Edge>, pins: [Int]) -> Graph {
  var rng = random.new(1), numbers = List.filled_by(size, at => at)
  rng.shuffle(edit numbers)
  durations = List.filled_by(size, _ => 1 + rng.below(1000))
  nodes =
    List.filled_by(size, at => Node { duration: durations[numbers[at]], is_pinned: pins.has(at) })
  rng.shuffle(edit edges)
  renumbered(nodes, edges, numbers)
}

fn row(size: Size) -> List<Edge> {
  List.filled_by(size - 1, at => Edge { from: at, to: at + 1 })
}

pub fn pipeline(size: Size) -> Graph {
  var edges = row(size)
  edges[0].buffers = size / 10
  scrambled(size, edges, [0, size - 1])
}

pub fn ring(size: Size, buffers: Int) -> Graph {
  scrambled(size, row(size) + [Edge { from: size - 1, to: 0, buffers }], [])
}

// A delay line that runs out, and an unbuffered line of sums that runs back.
pub fn filter(size: Size) -> Graph {
  taps = size / 2
  var edges = List<Edge>()
  for at in 0..taps {
    edges.push(Edge { from: at, to: taps + at, buffers: Int(at == 0) })
    if at == 0 { continue }
    edges.push(Edge { from: at - 1, to: at, buffers: 1 })
    edges.push(Edge { from: taps + at, to: taps + at - 1 })
  }

  scrambled(size, edges, [0, taps])
}

// A lattice filter. Each stage has two sums and two products, and is fed back from the next.
pub fn lattice(size: Size) -> Graph {
  var edges = List<Edge>()
  for stage in 0..size / 4 {
    (forward, backward) = (4 * stage, 4 * stage + 1)
    (forward_gain, backward_gain) = (4 * stage + 2, 4 * stage + 3)
    edges.push(Edge { from: forward_gain, to: forward })
    edges.push(Edge { from: forward, to: backward_gain })
    edges.push(Edge { from: backward_gain, to: backward })
    if stage == 0 { continue }
    edges.push(Edge { from: forward - 4, to: forward })
    edges.push(Edge { from: backward, to: forward_gain - 4, buffers: 2 })
    edges.push(Edge { from: backward, to: backward - 4, buffers: 2 })
  }

  scrambled(size, edges, [0])
}

// A grid, with buffers only on the edges that lead left or up.
pub fn mesh(size: Size, width: Int) -> Graph {
  var edges = List<Edge>()
  for at in 0..size {
    for step in [1, width] {
      if at + step >= size or (step == 1 and (at + 1) % width == 0) { continue }
      edges.push(Edge { from: at, to: at + step })
      edges.push(Edge { from: at + step, to: at, buffers: 1 })
    }
  }

  scrambled(size, edges, [0])
}

// Each node reads two recent nodes, and one in ten also reads a later one through buffers.
pub fn circuit(size: Size) -> Graph {
  var rng = random.new(2), edges = List<Edge>()
  for to in 1..size {
    for _ in 0..2 {
      edges.push(Edge { from: to - 1 - rng.below(min(to, 50)), to, buffers: Int(to % 200 < 50) })
    }

    if to % 10 == 0 {
      edges.push(Edge { from: to + rng.below(min(size - to, 500)), to, buffers: 1 + rng.below(4) })
    }
  }

  scrambled(size, edges, [0, size - 1])
}

// A long graph that's full of small loops. The seed picks how far its edges reach, how many of them
// are answered by feedback, and how many start with a buffer.
pub fn tangle(size: Size, seed: u64) -> Graph {
  var rng = random.new(seed), edges = List<Edge>()
  reach = [1, 2, 4, 30][rng.below(4)]
  feedback_percent = [50, 100][rng.below(2)]
  buffered_percent = [0, 10, 30][rng.below(3)]
  for to in 1..size {
    for from in [to - 1, to - 1 - rng.below(min(to, reach))] {
      edges.push(Edge { from, to, buffers: Int(rng.below(100) < buffered_percent) })
      if rng.below(100) < feedback_percent {
        edges.push(Edge { from: to, to: from, buffers: 1 + rng.below(to - from + 1) })
      }
    }
  }

  scrambled(size, edges, [0])
}

// A direct-form filter: one delay line with a tap for each product, and a row of sums.
pub fn tapped_filter(size: Size) -> Graph {
  taps = (size - 2) / 2
  var edges: List<Edge> = [Edge { from: 2 * taps, to: size - 1, buffers: 1 + taps / 10 }]
  for at in 1..=taps {
    edges.push(Edge { from: 0, to: at, buffers: at - 1, signal: 0 })
    edges.push(Edge { from: at, to: taps + at })
    if at > 1 { edges.push(Edge { from: taps + at - 1, to: taps + at }) }
  }

  scrambled(size, edges, [0, size - 1])
}

// A row, and for each node an edge to any other, so that every node is a few steps from the rest.
pub fn web(size: Size) -> Graph {
  var rng = random.new(3)
  var edges = row(size).map(edge => Edge { ..edge, buffers: Int(rng.below(4) == 0) })
  for from in 0..size {
    to = rng.below(size)
    edges.push(Edge { from, to, buffers: Int(to <= from) + Int(rng.below(4) == 0) })
  }

  scrambled(size, edges, [0, size - 1])
}

// Half the nodes feed one hub, which feeds the other half. So a route joins each such pair.
pub fn random_hub(size: Size) -> Graph {
  var edges = List<Edge>()
  for at in 1..size - 1 {
    if at == size / 2 { continue }
    (from, to) = if at < size / 2 { (0, size / 2) } else { (size / 2, size - 1) }
    edges.push(Edge { from, to: at, buffers: Int(from == 0) })
    edges.push(Edge { from: at, to })
  }

  scrambled(size, edges, [0, size - 1])
}
