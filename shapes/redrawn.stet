// Gives a graph of any shape other numbers. The same graph always gets the same ones.

import random
import retiming { Edge, Graph, Node }

// Gives each line a width from 1 to `widest`, and multiplies each count by 1 to `stretch`.
pub fn with_widths(graph: Graph, widest: Int, stretch: Int = 1) -> Graph {
  var rng = random.new(4)
  widths = graph.edges.map(_ => 1 + rng.below(widest))
  Graph(graph.nodes, List.filled_by(widths.size, at => Edge {
    ..graph.edges[at],
    buffers: graph.edges[at].buffers * (1 + rng.below(stretch)),
    width: widths[graph.lines[at]],
  }))
}

// Draws widths and counts that are about as large as can be costed.
pub fn with_huge_widths_and_counts(graph: Graph) -> Graph {
  most = 1_000_000_000
  with_widths(
    graph,
    most / (graph.edges.size + 1),
    (most - graph.nodes.size) / (graph.buffers().sum() + 1),
  )
}

// Draws durations that add up to about half the largest Int, so that a search on the round takes
// the most steps.
pub fn with_huge_durations(graph: Graph) -> Graph {
  var rng = random.new(5)
  most = Int.max_value() / graph.nodes.size
  Graph(graph.nodes.map(node => Node { ..node, duration: rng.below(most) }), graph.edges)
}

// Adds a node, and an edge from it with a buffer that can be saved. Without one, `cheapest` might
// leave the graph as it is and settle no tie.
pub fn with_spare_buffer(graph: Graph) -> Graph {
  spare = Edge { from: graph.nodes.size, to: 0, buffers: 1 }
  Graph(graph.nodes + [Node { duration: 0 }], graph.edges + [spare])
}
