// Large graphs of several shapes, for the benchmark and for test/speed.stet.

import random
import retiming { Edge, Graph, Node }

// Builds a graph with random durations. Its nodes and edges are renumbered at random, so that their
// order gives no hint.
fn scrambled(size: Size, take edges: List<Edge>, pins: [Int]) -> Graph {
  var rng = random.new(1), numbers = List.filled_by(size, at => at)
  rng.shuffle(edit numbers)
  var nodes = List.filled_by(size, _ => Node { duration: 1 + rng.below(1000) })
  for pin in pins { nodes[numbers[pin]].is_pinned = true }
  rng.shuffle(edit edges)
  Graph(nodes, edges.map(edge => Edge { ..edge, from: numbers[edge.from], to: numbers[edge.to] }))
}

fn row(size: Size) -> List<Edge> {
  List.filled_by(size - 1, at => Edge { from: at, to: at + 1 })
}

pub fn pipeline(size: Size) -> Graph {
  var edges = row(size)
  edges[0].buffers = size / 10
  scrambled(size, edges, [0, size - 1])
}

pub fn ring(size: Size, buffers: Int) -> Graph {
  scrambled(size, row(size) + [Edge { from: size - 1, to: 0, buffers }], [])
}

// A delay line that runs out, and an unbuffered line of sums that runs back.
pub fn filter(size: Size) -> Graph {
  taps = size / 2
  var edges = List<Edge>()
  for at in 0..taps {
    edges.push(Edge { from: at, to: taps + at, buffers: Int(at == 0) })
    if at == 0 { continue }
    edges.push(Edge { from: at - 1, to: at, buffers: 1 })
    edges.push(Edge { from: taps + at, to: taps + at - 1 })
  }

  scrambled(size, edges, [0, taps])
}

// A lattice filter. Each stage has two sums and two products, and is fed back from the next.
pub fn lattice(size: Size) -> Graph {
  var edges = List<Edge>()
  for stage in 0..size / 4 {
    (forward, backward) = (4 * stage, 4 * stage + 1)
    (forward_gain, backward_gain) = (4 * stage + 2, 4 * stage + 3)
    edges.push(Edge { from: forward_gain, to: forward })
    edges.push(Edge { from: forward, to: backward_gain })
    edges.push(Edge { from: backward_gain, to: backward })
    if stage == 0 { continue }
    edges.push(Edge { from: forward - 4, to: forward })
    edges.push(Edge { from: backward, to: forward_gain - 4, buffers: 2 })
    edges.push(Edge { from: backward, to: backward - 4, buffers: 2 })
  }

  scrambled(size, edges, [0])
}

// A grid, with buffers only on the edges that lead left or up.
pub fn mesh(size: Size, width: Int) -> Graph {
  var edges = List<Edge>()
  for at in 0..size {
    for step in [1, width] {
      if at + step >= size or (step == 1 and (at + 1) % width == 0) { continue }
      edges.push(Edge { from: at, to: at + step })
      edges.push(Edge { from: at + step, to: at, buffers: 1 })
    }
  }

  scrambled(size, edges, [0])
}

// Each node reads two recent nodes, and one in ten also reads a later one through buffers.
pub fn circuit(size: Size) -> Graph {
  var rng = random.new(2), edges = List<Edge>()
  for to in 1..size {
    for _ in 0..2 {
      edges.push(Edge { from: to - 1 - rng.below(min(to, 50)), to, buffers: Int(to % 200 < 50) })
    }

    if to % 10 == 0 {
      edges.push(Edge { from: to + rng.below(min(size - to, 500)), to, buffers: 1 + rng.below(4) })
    }
  }

  scrambled(size, edges, [0, size - 1])
}

// A long graph that's full of small loops. The seed picks how far its edges reach, how many of them
// are answered by feedback, and how many start with a buffer.
pub fn tangle(size: Size, seed: u64) -> Graph {
  var rng = random.new(seed), edges = List<Edge>()
  reach = [1, 2, 4, 30][rng.below(4)]
  feedback_percent = [50, 100][rng.below(2)]
  buffered_percent = [0, 10, 30][rng.below(3)]
  for to in 1..size {
    for from in [to - 1, to - 1 - rng.below(min(to, reach))] {
      edges.push(Edge { from, to, buffers: Int(rng.below(100) < buffered_percent) })
      if rng.below(100) < feedback_percent {
        edges.push(Edge { from: to, to: from, buffers: 1 + rng.below(to - from + 1) })
      }
    }
  }

  scrambled(size, edges, [0])
}

// A direct-form filter: one delay line with a tap for each product, and a row of sums.
pub fn tapped_filter(size: Size) -> Graph {
  taps = (size - 2) / 2
  var edges: List<Edge> = [Edge { from: 2 * taps, to: size - 1, buffers: 1 + taps / 10 }]
  for at in 1..=taps {
    edges.push(Edge { from: 0, to: at, buffers: at - 1, signal: 0 })
    edges.push(Edge { from: at, to: taps + at })
    if at > 1 { edges.push(Edge { from: taps + at - 1, to: taps + at }) }
  }

  scrambled(size, edges, [0, size - 1])
}

// A row, and for each node an edge to any other, so that every node is a few steps from the rest.
pub fn web(size: Size) -> Graph {
  var rng = random.new(3)
  var edges = row(size).map(edge => Edge { ..edge, buffers: Int(rng.below(4) == 0) })
  for from in 0..size {
    to = rng.below(size)
    edges.push(Edge { from, to, buffers: Int(to <= from) + Int(rng.below(4) == 0) })
  }

  scrambled(size, edges, [0, size - 1])
}

// Half the nodes feed one hub, which feeds the other half. So a route joins each such pair.
pub fn hub(size: Size) -> Graph {
  var edges = List<Edge>()
  for at in 1..size - 1 {
    if at == size / 2 { continue }
    (from, to) = if at < size / 2 { (0, size / 2) } else { (size / 2, size - 1) }
    edges.push(Edge { from, to: at, buffers: Int(from == 0) })
    edges.push(Edge { from: at, to })
  }

  scrambled(size, edges, [0, size - 1])
}

// Gives each line a width from 1 to `widest`, and multiplies each count by 1 to `stretch`.
pub fn weighted(graph: Graph, widest: Int, stretch: Int = 1) -> Graph {
  var rng = random.new(4)
  widths = graph.edges.map(_ => 1 + rng.below(widest))
  Graph(graph.nodes, List.filled_by(widths.size, at => Edge {
    ..graph.edges[at],
    buffers: graph.edges[at].buffers * (1 + rng.below(stretch)),
    width: widths[graph.lines[at]],
  }))
}

// Draws widths and counts that are about as large as can be costed.
pub fn heaviest(graph: Graph) -> Graph {
  most = 1_000_000_000
  weighted(
    graph,
    most / (graph.edges.size + 1),
    (most - graph.nodes.size) / (graph.buffers().sum() + 1),
  )
}

// Draws durations that add up to about half the largest Int, so that a search on the round takes
// the most steps. It also adds a node with a buffer to save, or `cheapest` might leave the graph as
// it is and settle no tie.
pub fn slowest(graph: Graph) -> Graph {
  var rng = random.new(5)
  size = graph.nodes.size
  nodes = graph.nodes.map(node => Node { ..node, duration: rng.below(Int.max_value() / size) })
  Graph(nodes + [Node { duration: 0 }], graph.edges + [Edge { from: size, to: 0, buffers: 1 }])
}

// The shapes from here on have fixed durations, widths and numbers. Node 0 is the input, and node 1
// the output.
fn between_pins(durations: [Int], take edges: List<Edge>) -> Graph {
  pins = List.filled(2, Node { duration: 0, is_pinned: true })
  Graph(pins + durations.map(duration => Node { duration }), edges)
}

// Eight layers of this many nodes. Each node feeds the whole of the next layer, by edges with this
// signal. Along a layer the durations rise from 1 to `longest`, and then start again.
pub fn layers(breadth: Size, signal: Int? = none, longest: Int = 10) -> Graph {
  var edges = List.filled_by(breadth, i => Edge { from: 0, to: 2 + i, buffers: 4, width: 8 })
  for at in 0..7 * breadth {
    (next_layer, width) = (2 + (at / breadth + 1) * breadth, 8 * (1 + at % breadth % 4))
    for i in 0..breadth {
      edges.push(Edge { from: 2 + at, to: next_layer + i, width, signal })
    }
  }

  for i in 0..breadth {
    edges.push(Edge { from: 2 + 7 * breadth + i, to: 1, width: 8 })
  }

  between_pins(List.filled_by(8 * breadth, at => 1 + at % breadth % longest), edges)
}

// Pairs of nodes, one before a hub and one after it, with buffers only before the output.
pub fn plain_hub(pairs: Size) -> Graph {
  var edges = List<Edge>()
  for i in 0..pairs {
    (a, b) = (3 + 2 * i, 4 + 2 * i)
    edges.push(Edge { from: 0, to: a, width: 8 })
    edges.push(Edge { from: a, to: 2, width: 1 + i % 32 })
    edges.push(Edge { from: 2, to: b, width: 16 })
    edges.push(Edge { from: b, to: 1, buffers: i + 1, width: 8 })
  }

  between_pins(List.filled(1 + 2 * pairs, 10), edges)
}

fn uneven_entry(i: Int, to: Int) -> Edge {
  Edge { from: 0, to, buffers: (1 << (i % 20)) + i, width: 1 << (i % 19) }
}

fn uneven_exit(i: Int, from: Int) -> Edge {
  Edge { from, to: 1, buffers: (1 << (i % 21)) + i, width: 8 }
}

// The same pairs around a hub, with counts and widths of every size up to about a million.
pub fn uneven_hub(pairs: Size) -> Graph {
  var edges = List<Edge>()
  for i in 0..pairs {
    (a, b) = (3 + 2 * i, 4 + 2 * i)
    edges.push(uneven_entry(i, a))
    edges.push(Edge { from: a, to: 2, width: i + 1 })
    edges.push(Edge { from: 2, to: b, width: pairs - i })
    edges.push(uneven_exit(i, b))
  }

  between_pins(List.filled(1 + 2 * pairs, 10), edges)
}

// In place of the hub, a row of 100 nodes that take no time. Pairs enter its first half, and leave
// its second.
pub fn bus(pairs: Size) -> Graph {
  var edges = List.filled_by(99, at => Edge { from: 2 + at, to: 3 + at, width: 8 })
  for i in 0..pairs {
    (a, b) = (102 + 2 * i, 103 + 2 * i)
    edges.push(uneven_entry(i, a))
    edges.push(Edge { from: a, to: 2 + i % 50, width: 1 + i % 31 })
    edges.push(Edge { from: 52 + i % 50, to: b, width: 1 + i % 29 })
    edges.push(uneven_exit(i, b))
  }

  between_pins(List.filled(100, 0) + List.filled(2 * pairs, 10), edges)
}

// A row with a buffer on each edge, and each edge one wider than the last, or one narrower.
pub fn tapered_row(size: Size, is_widening: Bool) -> Graph {
  nodes = List.filled_by(size, at => Node { duration: 1, is_pinned: at == 0 or at == size - 1 })
  Graph(nodes, row(size).map(edge => Edge {
    ..edge,
    buffers: 1,
    width: if is_widening { edge.to } else { size - edge.to },
  }))
}

// Most nodes both read a hub and feed it, so a route joins every pair of them. Beside those, a
// pipeline has buffers to pass down its whole length.
pub fn wheel_and_pipeline(size: Size) -> Graph {
  last_stage = 2 + size / 3
  var edges =
    List.filled_by(last_stage - 2, at => Edge { from: 3 + at, to: 4 + at, width: size - at })
  edges[edges.size - 1].to = 1
  edges.push(Edge { from: 0, to: 3, buffers: 5_000, width: 2 * size })
  for node in last_stage + 1..size {
    edges.push(Edge { from: 2, to: node, buffers: 1 + node, width: 1 + node % 29 })
    edges.push(Edge { from: node, to: 2, width: 1 + node % 31 })
  }

  between_pins(List.filled_by(size - 2, at => if 2 + at <= last_stage { 0 } else { 10 }), edges)
}
