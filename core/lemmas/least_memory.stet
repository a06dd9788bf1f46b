// Why the problem that least_memory.stet poses has the same answers as the retiming does.

part of least_memory

spec fn value_count(graph: Graph) -> Int { graph.nodes.size + graph.edges.size }

// Whether no tap is past the far end of its line.
spec fn holds_taps(graph: Graph, values: [Int]) -> Bool {
  values.size == value_count(graph) and every at, edge in graph.edges {
    values[graph.nodes.size + graph.lines[at]] >= values[edge.to] + edge.buffers
  }
}

spec fn are_line_spans(graph: Graph, spans: [Span]) -> Bool {
  spans.size == graph.edges.size and every at, span in spans {
    span.from == graph.edges[at].from
      and span.to == graph.nodes.size + at
      and span.weight == if graph.lines[at] == at { graph.edges[at].width } else { 0 }
  }
}

// Whether it leads from a node to another, or to the far end of a line.
spec fn leaves_a_node(graph: Graph, constraint: Constraint) -> Bool {
  line = constraint.to - graph.nodes.size
  0 <= constraint.from < graph.nodes.size
    and 0 <= constraint.to < value_count(graph)
    and (line < 0 or graph.lines[line] == line)
}

spec fn is_posed(graph: Graph, limit: Int, problem: Problem) -> Bool {
  problem.is_valid(value_count(graph))
    and are_line_spans(graph, problem.spans)
    and (every constraint in problem.constraints { leaves_a_node(graph, constraint) })
    and every choice: Choice {
      if choice.values.size == value_count(graph) {
        problem.allows(choice.values) == is_solution(graph, limit, choice.values)
      }
    }
}

spec fn is_solution(graph: Graph, limit: Int, values: [Int]) -> Bool {
  holds_taps(graph, values) and Rival { shifts: values[..graph.nodes.size] }.solves(graph, limit)
}

spec fn stand_for(graph: Graph, values: [Int], shifts: [Int]) -> Bool {
  values.size == value_count(graph)
    and values[..graph.nodes.size] == shifts
    and every at, edge in graph.edges {
      if graph.lines[at] == at {
        values[graph.nodes.size + at]
          == shifts[edge.from] + line_length(graph, shifted(graph, shifts), at)
      }
    }
}

spec fn choice_for(graph: Graph, shifts: [Int]) -> Choice {
  opaque

  require shifts.size == graph.nodes.size
  claim stand_for(graph, result.values, shifts)

  buffers = shifted(graph, shifts)
  ends = range_list(0, graph.edges.size)
    .map(at => item(shifts, graph.edges.get(at)?.from else 0) + line_length(graph, buffers, at))
  Choice { values: shifts + ends }
}

spec fn line_cost(problem: Problem, values: [Int], at: Int) -> Int {
  problem.spans.get(at)?.cost(values) else 0
}

// A line may be longer than its taps need, but never shorter.
proof fn cost_covers_memory(graph: Graph, limit: Int, problem: Problem, values: [Int]) {
  require are_line_spans(graph, problem.spans), is_solution(graph, limit, values)

  spec buffers = shifted(graph, values[..graph.nodes.size])
  claim 0 <= memory_of(graph, buffers) <= problem.cost(values)

  positions = range_list(0, graph.edges.size)
  prove every at in positions {
    line_memory(graph, buffers, at) <= line_cost(problem, values, at)
  } by {
    if graph.lines[at] == at {
      prove line_length(graph, buffers, at)
        <= values[graph.nodes.size + at] - values[graph.edges[at].from]
    }
  }
}

proof fn cost_is_memory(graph: Graph, problem: Problem, values: [Int], shifts: [Int]) {
  require are_line_spans(graph, problem.spans), stand_for(graph, values, shifts)
  claim holds_taps(graph, values)
  claim problem.cost(values) == memory_of(graph, shifted(graph, shifts))

  buffers = shifted(graph, shifts)
  sum_same(
    range_list(0, graph.edges.size),
    at => line_memory(graph, buffers, at),
    at => line_cost(problem, values, at),
  )
}

proof fn cost_is_never_negative(graph: Graph, limit: Int, problem: Problem) {
  require is_posed(graph, limit, problem)
  claim problem.costs_at_least(value_count(graph), 0)

  // Each choice costs at least the memory of its shifts.
  prove every choice: Choice {
    if choice.values.size == value_count(graph) and problem.allows(choice.values) {
      problem.cost(choice.values) >= 0
    }
  } by {
    cost_covers_memory(graph, limit, problem, choice.values)
  }
}

// Every retiming that meets the limit is one of the problem's choices.
proof fn no_rival_is_cheaper(graph: Graph, limit: Int, problem: Problem, least: Int) {
  require is_posed(graph, limit, problem), problem.costs_at_least(value_count(graph), least)
  claim needs_memory(graph, limit, least)

  prove every rival: Rival {
    if rival.achieves(graph, limit) { memory_of(graph, shifted(graph, rival.shifts)) >= least }
  } by {
    choice = choice_for(graph, rival.shifts)
    cost_is_memory(graph, problem, choice.values, rival.shifts)
  }
}
