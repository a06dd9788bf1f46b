// Why the problem that least_memory.stet poses has the same answers as the retiming does.

part of least_memory

// How many more buffers an edge has than the first one on its line.
spec fn tap_gap(graph: Graph, at: Int) -> Int {
  require 0 <= at < graph.edges.size

  graph.edges[at].buffers - graph.edges[graph.lines[at]].buffers
}

// Whether no tap is past the far end of its line.
spec fn holds_taps(graph: Graph, ends: FarEnds, values: [Int]) -> Bool {
  ends.belong_to(graph)
    and values.size == ends.value_count(graph)
    and every at, edge in graph.edges {
      values[ends.of_edge[at]] >= values[edge.to] + tap_gap(graph, at)
    }
}

spec fn are_line_spans(graph: Graph, ends: FarEnds, spans: [Span]) -> Bool {
  ends.belong_to(graph) and spans.size == graph.edges.size and every at, span in spans {
    span.from == graph.edges[at].from
      and span.to == ends.of_edge[at]
      and span.base == graph.edges[at].buffers
      and span.weight == if graph.lines[at] == at { graph.edges[at].width } else { 0 }
  }
}

// Whether it leads from a node to another, or to the far end of a line.
spec fn leaves_a_node(graph: Graph, ends: FarEnds, constraint: Constraint) -> Bool {
  0 <= constraint.from < graph.nodes.size and 0 <= constraint.to < ends.value_count(graph)
}

spec fn is_posed(graph: Graph, ends: FarEnds, limit: Int, problem: Problem) -> Bool {
  problem.is_valid(ends.value_count(graph))
    and are_line_spans(graph, ends, problem.spans)
    and (every constraint in problem.constraints { leaves_a_node(graph, ends, constraint) })
    and every choice: Choice {
      if choice.values.size == ends.value_count(graph) {
        problem.allows(choice.values) == is_solution(graph, ends, limit, choice.values)
      }
    }
}

spec fn is_solution(graph: Graph, ends: FarEnds, limit: Int, values: [Int]) -> Bool {
  holds_taps(graph, ends, values)
    and solves(Rival { shifts: values[..graph.nodes.size] }, graph, limit)
}

spec fn stand_for(graph: Graph, ends: FarEnds, values: [Int], shifts: [Int]) -> Bool {
  ends.belong_to(graph)
    and values.size == ends.value_count(graph)
    and values[..graph.nodes.size] == shifts
    and every at, edge in graph.edges {
      if graph.lines[at] == at {
        values[ends.of_edge[at]] + edge.buffers
          == shifts[edge.from] + line_length(graph, shifted(graph, shifts), at)
      }
    }
}

spec fn choice_for(graph: Graph, ends: FarEnds, shifts: [Int]) -> Choice {
  opaque

  require ends.belong_to(graph), has_no_negative_count(graph, shifts)
  claim stand_for(graph, ends, result.values, shifts)

  buffers = shifted(graph, shifts)
  shared_ends = ends.shared_lines.map(
    line => item(shifts, graph.edges.get(line)?.from else 0)
      + line_length(graph, buffers, line)
      - (graph.edges.get(line)?.buffers else 0)
  )
  Choice { values: shifts + shared_ends }
}

spec fn line_cost(problem: Problem, values: [Int], at: Int) -> Int {
  problem.spans.get(at)?.cost(values) else 0
}

// A line may be longer than its taps need, but never shorter.
proof fn cost_covers_memory(
  graph: Graph,
  ends: FarEnds,
  limit: Int,
  problem: Problem,
  values: [Int],
) {
  require are_line_spans(graph, ends, problem.spans), is_solution(graph, ends, limit, values)

  spec buffers = shifted(graph, values[..graph.nodes.size])
  claim 0 <= memory_of(graph, buffers) <= problem.cost(values)

  positions = range_list(0, graph.edges.size)
  prove every at in positions {
    line_memory(graph, buffers, at) <= line_cost(problem, values, at)
  } by {
    if graph.lines[at] == at {
      prove line_length(graph, buffers, at)
        <= graph.edges[at].buffers + values[ends.of_edge[at]] - values[graph.edges[at].from]
    }
  }
}

proof fn cost_is_memory(
  graph: Graph,
  ends: FarEnds,
  problem: Problem,
  values: [Int],
  shifts: [Int],
) {
  require are_line_spans(graph, ends, problem.spans), stand_for(graph, ends, values, shifts)
  claim holds_taps(graph, ends, values)
  claim problem.cost(values) == memory_of(graph, shifted(graph, shifts))

  buffers = shifted(graph, shifts)
  sum_same(
    range_list(0, graph.edges.size),
    at => line_memory(graph, buffers, at),
    at => line_cost(problem, values, at),
  )
}

proof fn cost_is_never_negative(graph: Graph, ends: FarEnds, limit: Int, problem: Problem) {
  require is_posed(graph, ends, limit, problem)
  claim problem.costs_at_least(ends.value_count(graph), 0)

  // Each choice costs at least the memory of its shifts.
  prove every choice: Choice {
    if choice.values.size == ends.value_count(graph) and problem.allows(choice.values) {
      problem.cost(choice.values) >= 0
    }
  }
}

// Every retiming that meets the limit is one of the problem's choices.
proof fn no_rival_is_cheaper(
  graph: Graph,
  ends: FarEnds,
  limit: Int,
  problem: Problem,
  least: Int,
) {
  require is_posed(graph, ends, limit, problem),
    problem.costs_at_least(ends.value_count(graph), least)
  claim needs_memory(graph, limit, least)

  prove every rival: Rival {
    if rival.achieves(graph, limit) { memory_of(graph, shifted(graph, rival.shifts)) >= least }
  } by {
    choice = choice_for(graph, ends, rival.shifts)
    cost_is_memory(graph, ends, problem, choice.values, rival.shifts)
  }
}
