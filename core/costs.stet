// Measures the memory that a graph's buffers take.

import ./graphs { Graph }
import ./walks { can_be_costed, line_length, line_memory, memory_of }

// The most that the widths may add up to, and likewise the counts and the number of nodes. Their
// product then fits in an Int, with room to spare for the search.
pub const max_total = 1_000_000_000

// The graph's widths, or its counts and its number of nodes, add up to more than `max_total`.
pub data TooLargeToCost {}

TooLargeToCost is Shown {
  fn text(self) -> Text {
    "the graph is too large to cost: its widths, or its buffers and nodes, add up to over a billion"
  }
}

pub fn check_size(graph: Graph) fails TooLargeToCost {
  claim succeeds == can_be_costed(graph)

  if graph.nodes.size > max_total { fail TooLargeToCost {} }
  var width_left = max_total, buffers_left = max_total - graph.nodes.size
  for edge in graph.edges {
    if edge.width > width_left or edge.buffers > buffers_left { fail TooLargeToCost {} }
    width_left -= edge.width
    buffers_left -= edge.buffers
  }
}

// The memory that the graph takes, given each edge's count.
pub fn measure(graph: Graph, buffers: [Int]) -> Int {
  proved require buffers.size == graph.edges.size, every count in buffers { count >= 0 }
  proved require memory_of(graph, buffers) <= Int.max_value()
  claim never panics
  claim result == memory_of(graph, buffers)

  var memory = 0
  for line, length in line_lengths(graph, buffers) {
    invariant memory == range_list(0, line).sum(at => line_memory(graph, buffers, at))

    prove graph.edges[line].width * length == line_memory(graph, buffers, line)
    prove range_list(0, line + 1).sum(at => line_memory(graph, buffers, at))
      <= memory_of(graph, buffers)
    memory += graph.edges[line].width * length
  }

  memory
}

// The largest count on each line, at the position of its first edge. Its other edges get 0.
pub fn line_lengths(graph: Graph, buffers: [Int]) -> List<Int> {
  proved require buffers.size == graph.edges.size, every count in buffers { count >= 0 }
  claim result.size == graph.edges.size
  claim every at, length in result {
    length == if graph.lines[at] == at { line_length(graph, buffers, at) } else { 0 }
  }

  var lengths = List.filled(graph.edges.size, 0)
  for at, line in graph.lines {
    invariant every tap in 0..at { buffers[tap] <= lengths[graph.lines[tap]] }

    lengths[line] = max(lengths[line], buffers[at])
  }

  lengths
}

pub proof fn memory_fits(graph: Graph, buffers: [Int]) {
  require can_be_costed(graph), buffers.size == graph.edges.size
  require every at, edge in graph.edges { buffers[at] <= edge.buffers + graph.nodes.size }
  claim every count in buffers { count <= max_total }
  claim memory_of(graph, buffers) <= max_total * max_total

  prove every edge in graph.edges { edge.buffers + graph.nodes.size <= max_total }

  positions = range_list(0, graph.edges.size)
  prove every at in positions {
    line_memory(graph, buffers, at) <= max_total * graph.edges[at].width
  }

  sum_le(
    positions,
    at => line_memory(graph, buffers, at),
    at => max_total * (graph.edges.get(at)?.width else 0),
  )
}
