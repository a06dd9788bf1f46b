// Graphs with no chance in them, so that their answers can be worked out and checked.

import retiming { Edge, Graph, Node }

// Node 0 is the input and node 1 the output, and then come nodes with these durations.
fn between_pins(durations: [Int], take edges: List<Edge>) -> Graph {
  pins = List.filled(2, Node { duration: 0, is_pinned: true })
  Graph(pins + durations.map(duration => Node { duration }), edges)
}

// Eight layers of this many nodes. Each node feeds the whole of the next layer, by edges with this
// signal. Along a layer the durations rise from 1 to `longest`, and then start again.
pub fn layers(breadth: Size, signal: Int? = none, longest: Int = 10) -> Graph {
  var edges = List.filled_by(breadth, i => Edge { from: 0, to: 2 + i, buffers: 4, width: 8 })
  for at in 0..7 * breadth {
    (next_layer, width) = (2 + (at / breadth + 1) * breadth, 8 * (1 + at % breadth % 4))
    for i in 0..breadth {
      edges.push(Edge { from: 2 + at, to: next_layer + i, width, signal })
    }
  }

  for i in 0..breadth {
    edges.push(Edge { from: 2 + 7 * breadth + i, to: 1, width: 8 })
  }

  between_pins(List.filled_by(8 * breadth, at => 1 + at % breadth % longest), edges)
}

// Pairs of nodes, one before a hub and one after it, with buffers only before the output.
pub fn plain_hub(pairs: Size) -> Graph {
  var edges = List<Edge>()
  for i in 0..pairs {
    (a, b) = (3 + 2 * i, 4 + 2 * i)
    edges.push(Edge { from: 0, to: a, width: 8 })
    edges.push(Edge { from: a, to: 2, width: 1 + i % 32 })
    edges.push(Edge { from: 2, to: b, width: 16 })
    edges.push(Edge { from: b, to: 1, buffers: i + 1, width: 8 })
  }

  between_pins(List.filled(1 + 2 * pairs, 10), edges)
}

fn uneven_entry(i: Int, to: Int) -> Edge {
  Edge { from: 0, to, buffers: (1 << (i % 20)) + i, width: 1 << (i % 19) }
}

fn uneven_exit(i: Int, from: Int) -> Edge {
  Edge { from, to: 1, buffers: (1 << (i % 21)) + i, width: 8 }
}

// The same pairs around a hub, with counts and widths of every size up to about a million.
pub fn uneven_hub(pairs: Size) -> Graph {
  var edges = List<Edge>()
  for i in 0..pairs {
    (a, b) = (3 + 2 * i, 4 + 2 * i)
    edges.push(uneven_entry(i, a))
    edges.push(Edge { from: a, to: 2, width: i + 1 })
    edges.push(Edge { from: 2, to: b, width: pairs - i })
    edges.push(uneven_exit(i, b))
  }

  between_pins(List.filled(1 + 2 * pairs, 10), edges)
}

// In place of the hub, a row of 100 nodes that take no time. Pairs enter its first half, and leave
// its second.
pub fn bus(pairs: Size) -> Graph {
  var edges = List.filled_by(99, at => Edge { from: 2 + at, to: 3 + at, width: 8 })
  for i in 0..pairs {
    (a, b) = (102 + 2 * i, 103 + 2 * i)
    edges.push(uneven_entry(i, a))
    edges.push(Edge { from: a, to: 2 + i % 50, width: 1 + i % 31 })
    edges.push(Edge { from: 52 + i % 50, to: b, width: 1 + i % 29 })
    edges.push(uneven_exit(i, b))
  }

  between_pins(List.filled(100, 0) + List.filled(2 * pairs, 10), edges)
}

// Five edges of these widths, which lead from one pin to another through four nodes that each take
// `duration`. Only the edge `buffered` has buffers.
pub fn row_of_five(widths: [Int], buffers: Int = 1, buffered: Int = 0, duration: Int = 3) -> Graph {
  pin = Node { duration: 0, is_pinned: true }
  step = Node { duration }
  Graph([pin, step, step, step, step, pin], List.filled_by(5, at => Edge {
    from: at,
    to: at + 1,
    buffers: if at == buffered { buffers } else { 0 },
    width: widths[at],
  }))
}

// A row with a buffer on each edge, and each edge one wider than the last, or one narrower.
pub fn tapered_row(size: Size, is_widening: Bool) -> Graph {
  nodes = List.filled_by(size, at => Node { duration: 1, is_pinned: at == 0 or at == size - 1 })
  Graph(nodes, List.filled_by(size - 1, at => Edge {
    from: at,
    to: at + 1,
    buffers: 1,
    width: if is_widening { at + 1 } else { size - 1 - at },
  }))
}

// Most nodes both read a hub and feed it, so a route joins every pair of them. Beside those, a
// pipeline has buffers to pass down its whole length.
pub fn wheel_and_pipeline(size: Size) -> Graph {
  last_stage = 2 + size / 3
  var edges =
    List.filled_by(last_stage - 2, at => Edge { from: 3 + at, to: 4 + at, width: size - at })
  edges[edges.size - 1].to = 1
  edges.push(Edge { from: 0, to: 3, buffers: 5_000, width: 2 * size })
  for node in last_stage + 1..size {
    edges.push(Edge { from: 2, to: node, buffers: 1 + node, width: 1 + node % 29 })
    edges.push(Edge { from: node, to: 2, width: 1 + node % 31 })
  }

  between_pins(List.filled_by(size - 2, at => if 2 + at <= last_stage { 0 } else { 10 }), edges)
}
