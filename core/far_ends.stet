// Chooses the value that stands for the far end of each delay line.
//
// A line with one tap ends at that tap's node, so it needs no value of its own. A line that's
// shared gets one, numbered after the nodes.

import ./graphs { Graph }

pub data FarEnds {
  // For each edge, the value at the far end of its line.
  of_edge: List<Int>,
  // The lines that have values of their own, in the order of those values.
  shared_lines: List<Int>,
}

pub spec fn FarEnds.value_count(self, graph: Graph) -> Int { graph.nodes.size + @shared_lines.size }

pub spec fn FarEnds.belong_to(self, graph: Graph) -> Bool {
  @of_edge.size == graph.edges.size and are_first_ends(graph, @of_edge, @shared_lines)
}

// Whether these are the far ends for the graph's first edges.
spec fn are_first_ends(graph: Graph, of_edge: [Int], shared_lines: [Int]) -> Bool {
  of_edge.size <= graph.edges.size
    and (every place, line in shared_lines {
      0 <= line < of_edge.size
        and graph.lines[line] == line
        and of_edge[line] == graph.nodes.size + place
    })
    and every at, end in of_edge {
      of_edge.get(graph.lines[at]) == end
        and if end < graph.nodes.size {
          end == graph.edges[at].to and graph.lines[at] == at
        } else {
          shared_lines.get(end - graph.nodes.size) == graph.lines[at]
        }
    }
}

pub fn FarEnds.new(graph: Graph) -> FarEnds {
  claim never panics
  claim result.belong_to(graph)

  var is_shared = List.filled(graph.edges.size, false)
  for at, line in graph.lines {
    invariant every tap in 0..at { graph.lines[tap] == tap or is_shared[graph.lines[tap]] }

    if line != at { is_shared[line] = true }
  }

  var of_edge = List<Int>(), shared_lines = List<Int>()
  for at, line in graph.lines {
    invariant of_edge.size == at and are_first_ends(graph, of_edge, shared_lines)
    invariant every done, end in of_edge { end >= graph.nodes.size or not is_shared[done] }

    if line != at {
      of_edge.push(of_edge[line])
    } else if is_shared[line] {
      of_edge.push(graph.nodes.size + shared_lines.size)
      shared_lines.push(line)
    } else {
      of_edge.push(graph.edges[at].to)
    }
  }

  FarEnds { of_edge, shared_lines }
}
