// Chooses the value that stands for the far end of each delay line.
//
// A line with one tap ends at that tap's node, so it needs no value of its own. A line that's
// shared gets one, numbered after the nodes.

import ./graphs { Graph }

pub data FarEnds {
  // For each edge, the value at the far end of its line.
  of_edge: List<Int>,
  // The lines that have values of their own, in the order of those values.
  shared_lines: List<Int>,
}

pub spec fn FarEnds.value_count(self, graph: Graph) -> Int { graph.nodes.size + @shared_lines.size }

pub spec fn FarEnds.belong_to(self, graph: Graph) -> Bool {
  @of_edge.size == graph.edges.size
    and (every place, line in @shared_lines {
      0 <= line < graph.edges.size
        and graph.lines[line] == line
        and @of_edge[line] == graph.nodes.size + place
    })
    and every at, end in @of_edge {
      end == @of_edge[graph.lines[at]]
        and if end < graph.nodes.size {
          end == graph.edges[at].to and graph.lines[at] == at
        } else {
          @shared_lines.get(end - graph.nodes.size) == graph.lines[at]
        }
    }
}

pub fn FarEnds.new(graph: Graph) -> FarEnds {
  claim never panics
  claim result.belong_to(graph)

  var is_shared = List.filled(graph.edges.size, false)
  for at, line in graph.lines {
    if line != at { is_shared[line] = true }
  }

  var of_edge = List<Int>(), shared_lines = List<Int>()
  for at, line in graph.lines {
    if line != at {
      of_edge.push(of_edge[line])
    } else if is_shared[line] {
      of_edge.push(graph.nodes.size + shared_lines.size)
      shared_lines.push(line)
    } else {
      of_edge.push(graph.edges[at].to)
    }
  }

  FarEnds { of_edge, shared_lines }
}
