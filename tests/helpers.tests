import random
import retiming { Edge, Graph, Node, cheapest }

// Builds a graph from its durations, its edges as (from, to, buffers) and its pinned nodes.
pub fn graph_of(durations: [Int], edges: [(Int, Int, Int)], pins: [Int] = []) -> Graph {
  graph_with(durations, edges.map(((from, to, buffers)) => Edge { from, to, buffers }), pins)
}

pub fn graph_with(durations: [Int], edges: [Edge], pins: [Int] = []) -> Graph {
  Graph(
    List.filled_by(durations.size, at => Node { duration: durations[at], is_pinned: pins.has(at) }),
    edges,
  )
}

pub fn wire(from: Int, to: Int, buffers: Int, width: Int, signal: Int? = none) -> Edge {
  Edge { from, to, buffers, width, signal }
}

// The cheapest retiming's counts, round and memory.
pub fn outcome(graph: Graph, limit: Int? = none) -> (List<Int>, Int, Int) {
  found = cheapest(graph, limit)
  (found.buffers, found.round_length, found.memory)
}

// The correlator from Leiserson and Saxe's "Retiming Synchronous Circuitry". Node 0 is its host,
// 1 to 4 compare and 5 to 7 add.
pub fn correlator() -> Graph {
  delay_line = [(0, 1, 1), (1, 2, 1), (2, 3, 1), (3, 4, 1)]
  sums = [(4, 5, 0), (3, 5, 0), (2, 6, 0), (1, 7, 0), (5, 6, 0), (6, 7, 0), (7, 0, 0)]
  graph_of([0, 3, 3, 3, 3, 7, 7, 7], delay_line[..] + sums, pins: [0])
}

// A small graph, dense enough for ties, parallel edges and loops that share nodes. Zero durations
// are common, and so are loops without a buffer.
pub fn random_graph(seed: u64, most_nodes: Int) -> Graph {
  var rng = random.new(seed)
  size = 1 + rng.below(most_nodes)
  longest = [1, 3, 20, 1_000_000_000_000][rng.below(4)]
  pin_percent = [0, 25, 60][rng.below(3)]
  var nodes = List<Node>(), edges = List<Edge>()
  for _ in 0..size {
    nodes.push(Node { duration: rng.below(longest + 1), is_pinned: rng.below(100) < pin_percent })
  }

  for _ in 0..rng.below(2 * size + 2) {
    from = rng.below(size)
    to = rng.below(size)
    choices = if from < to { [0, 0, 0, 0, 0, 0, 1, 2] } else { [0, 1, 1, 1, 1, 2, 2, 3] }
    edges.push(Edge { from, to, buffers: choices[rng.below(8)] })
  }

  Graph(nodes, edges)
}

// The same, with widths and signals. Shared lines and widths of 0 are common.
pub fn random_wired_graph(seed: u64, most_nodes: Int) -> Graph {
  graph = random_graph(seed, most_nodes)
  var rng = random.new(~seed)
  widest = [1, 4, 32, 1_000_000][rng.below(4)]
  line_widths = List.filled_by(2 * graph.nodes.size, _ => rng.below(widest + 1))
  Graph(graph.nodes, graph.edges.map(edge => match rng.below(3) {
    2 => Edge { ..edge, width: rng.below(widest + 1) }
    signal => Edge { ..edge, width: line_widths[2 * edge.from + signal], signal }
  }))
}

// A row with a few more edges, whose widths are nearly all alike, so that many retimings tie for
// the least memory. Its buffers start on a wider edge, so it's seldom one of those itself.
pub fn random_tied_graph(seed: u64, most_nodes: Int) -> Graph {
  var rng = random.new(seed)
  size = 2 + rng.below(most_nodes - 1)
  line_widths = List.filled_by(size, _ => [0, 1, 1, 1, 1, 2][rng.below(6)])
  var edges: List<Edge> = [wire(0, 1, 1 + rng.below(3), 9)]
  for from in 1..size - 1 { edges.push(wire(from, from + 1, 0, line_widths[from], 0)) }
  for _ in 0..rng.below(size / 2 + 1) {
    (from, to) = (1 + rng.below(size - 1), 1 + rng.below(size - 1))
    buffers = rng.below(2) + Int(to <= from)
    edges.push(wire(from, to, buffers, line_widths[from], [some(0), 0, none][rng.below(3)]))
  }

  graph_with(List.filled_by(size, _ => rng.below(10)), edges, pins: [0, size - 1])
}
