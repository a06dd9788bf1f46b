// Changes the positions by which a graph's nodes are known.

import retiming { Edge, Graph, Node }

// Builds the graph with each node moved to the position that `numbers` gives it.
pub fn renumbered(nodes: [Node], edges: [Edge], numbers: [Int]) -> Graph {
  var moved = copy nodes
  for at, node in nodes { moved[numbers[at]] = node }
  Graph(moved, edges.map(edge => Edge { ..edge, from: numbers[edge.from], to: numbers[edge.to] }))
}
