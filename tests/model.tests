// Slow, plain answers, written from the words of SPEC.md. They call none of the package's code.

import retiming { Graph, Route }

// The round length with these counts of buffers, or none if some loop has no buffer.
pub fn round_length(graph: Graph, buffers: [Int]) -> Int? {
  // Each pass makes the chains one edge longer. Only a loop allows as many edges as there are
  // nodes.
  var longest = 0
  var ends = graph.nodes.map(node => some(node.duration))
  for _ in graph.nodes {
    var longer = List<Int?>.filled(ends.size, none)
    for end in ends { longest = max(longest, end else 0) }
    for at, edge in graph.edges {
      if buffers[at] == 0 and ends[edge.from] is some(so_far) {
        longer[edge.to] = max(longer[edge.to] else 0, so_far + graph.nodes[edge.to].duration)
      }
    }

    ends = longer
  }

  if ends.all(end => end is none) { longest } else { none }
}

pub fn is_unbuffered(graph: Graph, buffers: [Int], route: Route) -> Bool {
  route.edges.all(edge => buffers[edge] == 0)
    and route.nodes[..route.nodes.size - 1] == route.edges.map(edge => graph.edges[edge].from)
    and route.nodes[1..] == route.edges.map(edge => graph.edges[edge].to)
}

pub fn duration(graph: Graph, route: Route) -> Int {
  route.nodes.sum(node => graph.nodes[node].duration)
}
