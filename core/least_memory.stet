// Finds the shifts that meet a limit on the round with the least memory, by posing that as a
// problem for descent.stet.
//
// The problem has a value for each node, which is its shift. After those it has one for each edge.
// If the edge is the first on its line, that's the line's far end: the shift of its starting node,
// plus its length. Otherwise it isn't used.

part lemmas/least_memory

import ./costs { max_total }
import ./descent { Choice, Constraint, Problem, Span, are_met, are_valid, item }
import ./graphs { Graph, buffers_after }
import ./lemmas/totals
import ./overruns
import ./shortest
import ./walks {
  Rival, can_be_costed, fits, has_no_negative_count, line_length, line_memory, memory_of,
  moves_pins_as_one, needs_memory, shifted,
}

// Improves on `start`, a legal retiming that meets the limit, and changes it only to save memory.
pub fn best_shifts(graph: Graph, limit: Int, start: [Int]) -> List<Int> {
  proved require can_be_costed(graph), Rival { shifts: start }.achieves(graph, limit)
  proved require is_near(graph, start)
  claim terminates
  claim never panics
  claim Rival { shifts: result }.achieves(graph, limit)
  claim needs_memory(graph, limit, memory_of(graph, shifted(graph, result)))
  claim result == start
    or memory_of(graph, shifted(graph, result)) < memory_of(graph, shifted(graph, start))
  claim memory_of(graph, shifted(graph, result)) <= Int.max_value()
  claim every count in shifted(graph, result) { count <= Int.max_value() }

  proof totals.every_node_fits(graph, shifted(graph, start), limit)
  problem = pose(graph, limit)
  first_values = values_for(graph, start)
  proof costs.memory_fits(graph, shifted(graph, start))
  proof cost_is_memory(graph, problem, first_values, start)
  proof cost_is_never_negative(graph, limit, problem)
  prove problem.allows(Choice { values: first_values }.values)

  // The buffers travel about as far as their total, so at this tolerance there's at most about one
  // move for each edge.
  mean_count = graph.edges.sum(edge => edge.buffers) / (graph.edges.size + 1)
  values = descent.minimize(problem, first_values, mean_count).values
  prove is_solution(graph, limit, Choice { values }.values)
  proof cost_covers_memory(graph, limit, problem, values)
  proof no_rival_is_cheaper(graph, limit, problem, problem.cost(values))
  shortest.with_pins_at_zero(graph, values[..graph.nodes.size])
}

// Whether no shift, and no gain in a count, is more than the number of nodes.
pub spec fn is_near(graph: Graph, shifts: [Int]) -> Bool {
  has_no_negative_count(graph, shifts)
    and (every shift in shifts { -graph.nodes.size <= shift <= graph.nodes.size })
    and every at, edge in graph.edges {
      shifted(graph, shifts)[at] <= edge.buffers + graph.nodes.size
    }
}

fn pose(graph: Graph, limit: Int) -> Problem {
  proved require can_be_costed(graph), every node in graph.nodes { node.duration <= limit }
  claim terminates
  claim never panics
  claim is_posed(graph, limit, result)

  timing = overruns.constraints(graph, limit)
  Problem {
    constraints: legal_constraints(graph) + tap_constraints(graph) + timing,
    spans: line_spans(graph),
  }
}

// No count is negative, and the pins move as one.
fn legal_constraints(graph: Graph) -> List<Constraint> {
  proved require can_be_costed(graph)
  claim never panics
  claim are_valid(result, graph.nodes.size)
  claim every choice: Choice {
    if choice.values.size == value_count(graph) {
      are_met(result, choice.values)
        == (has_no_negative_count(graph, choice.values[..graph.nodes.size])
          and moves_pins_as_one(graph, choice.values[..graph.nodes.size]))
    }
  }

  counts = graph.edges.map(edge => Constraint { from: edge.from, to: edge.to, gap: -edge.buffers })
  first = graph.pins.first() else return counts
  counts
    + graph.pins.map(pin => Constraint { from: first, to: pin, gap: 0 })
    + graph.pins.map(pin => Constraint { from: pin, to: first, gap: 0 })
}

// A line is at least as long as each of its taps.
fn tap_constraints(graph: Graph) -> List<Constraint> {
  claim never panics
  claim are_valid(result, value_count(graph))
  claim every choice: Choice {
    if choice.values.size == value_count(graph) {
      are_met(result, choice.values) == holds_taps(graph, choice.values)
    }
  }

  List.filled_by(graph.edges.size, at => Constraint {
    from: graph.edges[at].to,
    to: graph.nodes.size + graph.lines[at],
    gap: graph.edges[at].buffers,
  })
}

fn line_spans(graph: Graph) -> List<Span> {
  claim never panics
  claim are_line_spans(graph, result)
  claim result.sum(span => span.weight) <= graph.edges.sum(edge => edge.width)

  List.filled_by(graph.edges.size, at => Span {
    from: graph.edges[at].from,
    to: graph.nodes.size + at,
    weight: if graph.lines[at] == at { graph.edges[at].width } else { 0 },
  })
}

// The values that stand for these shifts, with no line longer than it has to be.
fn values_for(graph: Graph, shifts: [Int]) -> List<Int> {
  proved require can_be_costed(graph), is_near(graph, shifts)
  claim never panics
  claim stand_for(graph, result, shifts)
  claim every value in result { -max_total <= value <= 2 * max_total }

  lengths = costs.line_lengths(graph, buffers_after(graph, shifts))
  shifts + List.filled_by(graph.edges.size, at => shifts[graph.edges[at].from] + lengths[at])
}
