// Finds the shifts that meet a limit on the round with the least memory, by posing that as a
// problem for descent.stet.
//
// The problem has a value for each node, which is its shift. After those it has one for each edge.
// If the edge is the first on its line, that's the line's far end: the shift of its starting node,
// plus its length. Otherwise it isn't used.

import ./costs
import ./descent { Constraint, Problem, Span }
import ./graphs { Graph, buffers_after }
import ./overruns

// Improves on `start`, a legal retiming that meets the limit, and changes it only to save memory.
pub fn best_shifts(graph: Graph, limit: Int, start: [Int]) -> List<Int> {
  problem = Problem {
    constraints: legal_constraints(graph)
      + tap_constraints(graph)
      + overruns.constraints(graph, limit),
    spans: line_spans(graph),
  }

  // The buffers travel about as far as their total, so at this tolerance there's at most about one
  // move for each edge.
  mean_count = graph.edges.sum(edge => edge.buffers) / (graph.edges.size + 1)
  values = descent.minimize(problem, values_for(graph, start), mean_count)

  // Shifting every node by the same amount changes no count.
  pinned_shift = if graph.pins.first() is some(pin) { values[pin] } else { 0 }
  values[..graph.nodes.size].map(value => value - pinned_shift)
}

// No count is negative, and the pins move as one.
fn legal_constraints(graph: Graph) -> List<Constraint> {
  counts = graph.edges.map(edge => Constraint { from: edge.from, to: edge.to, gap: -edge.buffers })
  first = graph.pins.first() else return counts
  counts
    + graph.pins.map(pin => Constraint { from: first, to: pin, gap: 0 })
    + graph.pins.map(pin => Constraint { from: pin, to: first, gap: 0 })
}

// A line is at least as long as each of its taps.
fn tap_constraints(graph: Graph) -> List<Constraint> {
  List.filled_by(graph.edges.size, at => Constraint {
    from: graph.edges[at].to,
    to: graph.nodes.size + graph.lines[at],
    gap: graph.edges[at].buffers,
  })
}

fn line_spans(graph: Graph) -> List<Span> {
  List.filled_by(graph.edges.size, at => Span {
    from: graph.edges[at].from,
    to: graph.nodes.size + at,
    weight: if graph.lines[at] == at { graph.edges[at].width } else { 0 },
  })
}

// The values that stand for these shifts, with no line longer than it has to be.
fn values_for(graph: Graph, shifts: [Int]) -> List<Int> {
  lengths = costs.line_lengths(graph, buffers_after(graph, shifts))
  shifts + List.filled_by(graph.edges.size, at => shifts[graph.edges[at].from] + lengths[at])
}
