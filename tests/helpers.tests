import retiming { Edge, Graph, Node }

// Builds a graph from its durations, its edges as (from, to, buffers) and its pinned nodes.
pub fn graph_of(durations: [Int], edges: [(Int, Int, Int)], pins: [Int] = []) -> Graph {
  Graph(
    List.filled_by(durations.size, at => Node { duration: durations[at], is_pinned: pins.has(at) }),
    edges.map(((from, to, buffers)) => Edge { from, to, buffers }),
  )
}
