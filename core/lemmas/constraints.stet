// The facts behind the claims of constraints.stet.

part of constraints

spec fn Search.is_sized(self, graph: Graph) -> Bool {
  @labels.size == graph.nodes.size
    and @reasons.size == graph.nodes.size
    and @is_pending.size == graph.nodes.size
}

// Whether an edge either has a buffer, or has none and its end finishes late enough.
spec fn is_met(graph: Graph, labels: [Label], edge: Edge) -> Bool {
  require labels.size == graph.nodes.size, 0 <= edge.from < labels.size, 0 <= edge.to < labels.size

  count = edge.buffers + labels[edge.to].shift - labels[edge.from].shift
  count > 0
    or (count == 0
      and labels[edge.to].finish >= labels[edge.from].finish + graph.nodes[edge.to].duration)
}

// Whether an edge is met, or will be looked at again.
spec fn Search.covers(self, graph: Graph, at: Int) -> Bool {
  require @is_sized(graph), 0 <= at < graph.edges.size

  @is_pending[graph.edges[at].from] or is_met(graph, @labels, graph.edges[at])
}

spec fn Search.covers_all(self, graph: Graph) -> Bool {
  @is_sized(graph) and every at in 0..graph.edges.size { @covers(graph, at) }
}
