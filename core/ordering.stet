// Chooses the order in which the searches visit the nodes. It affects their time, and no answer.

import ./bounds { are_bounds }
import ./depth_first { are_nodes, postorder }
import ./differences { Constraint }
import ./graphs { Graph }

// Orders the nodes so that edges lead forward, apart from some buffered ones that close loops. One
// sweep in this order then carries a change down a whole pipeline, however it's numbered. A bound
// passes on a change too, so it counts as a buffered edge.
pub fn flow_order(graph: Graph, bounds: [Constraint] = []) -> List<Int> {
  proved require are_bounds(bounds, graph.nodes.size)
  claim terminates
  claim never panics
  claim every node in result { 0 <= node < graph.nodes.size }
  claim every node in 0..graph.nodes.size { result.has(node) }

  size = graph.nodes.size
  forward = graph.hops.map(hop => (hop.from, hop.to)) + bounds.map(bound => (bound.from, bound.to))
  backward = forward.map(((from, to)) => (to, from))
  unbuffered =
    graph.hops.filter_map(hop => if hop.buffers == 0 { (hop.from, hop.to) } else { none })

  // As in Kosaraju's method, the first two searches keep together the nodes that share loops. So
  // the third, which puts the unbuffered edges right, only reorders those among themselves.
  upstream_first = postorder(successors(size, backward), List.filled_by(size, node => node))
  downstream_first = postorder(successors(size, forward), upstream_first.reversed())
  postorder(successors(size, unbuffered), downstream_first).reversed()
}

// For each node, the nodes that these steps lead to from it. A step is (from, to).
fn successors(node_count: Size, steps: [(Int, Int)]) -> List<List<Int>> {
  proved require every step in steps { 0 <= step.0 < node_count and 0 <= step.1 < node_count }
  claim result.size == node_count and every nexts in result { are_nodes(nexts, node_count) }

  var lists = List.filled(node_count, List<Int>())
  for (from, to) in steps { lists[from].push(to) }
  lists
}
