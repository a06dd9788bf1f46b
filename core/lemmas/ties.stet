// Why a retiming ties with the cheapest exactly if it keeps within the bounds.

part of least_memory

spec fn is_anchorable(graph: Graph, ends: FarEnds, optimum: Optimum) -> Bool {
  holds_taps(graph, ends, optimum.values)
    and are_tight(optimum.binding, optimum.values)
    and every constraint in optimum.binding { leaves_a_node(graph, ends, constraint) }
}

spec fn are_anchors(graph: Graph, ends: FarEnds, binding: [Constraint], anchors: [Int?]) -> Bool {
  anchors.size == ends.value_count(graph)
    and (every constraint in binding {
      0 <= constraint.to < anchors.size and anchors[constraint.to] is not none
    })
    and every at, anchor in anchors {
      if at < graph.nodes.size {
        anchor == at
      } else {
        anchor is none
          or any constraint in binding { constraint.to == at and anchor == constraint.from }
      }
    }
}

// Whether the values leave no count negative, and no line longer than it has to be.
spec fn is_snug(graph: Graph, ends: FarEnds, values: [Int]) -> Bool {
  holds_taps(graph, ends, values)
    and has_no_negative_count(graph, values[..graph.nodes.size])
    and stand_for(graph, ends, values, values[..graph.nodes.size])
}

spec fn keep_tight(graph: Graph, ends: FarEnds, optimum: Optimum, bounds: [Constraint]) -> Bool {
  every choice: Choice {
    if is_snug(graph, ends, choice.values) and are_met(optimum.binding, choice.values) {
      are_tight(optimum.binding, choice.values) == are_met(bounds, choice.values)
    }
  }
}

spec fn moved(optimum: Optimum, values: [Int], at: Int) -> Int {
  item(values, at) - item(optimum.values, at)
}

spec fn binders_keep_up(optimum: Optimum, anchors: [Int?], values: [Int]) -> Bool {
  every constraint in optimum.binding {
    0 <= constraint.to < anchors.size
      and anchors[constraint.to] is some(anchor)
      and moved(optimum, values, anchor) <= moved(optimum, values, constraint.from)
  }
}

spec fn taps_stay_behind(
  graph: Graph,
  ends: FarEnds,
  optimum: Optimum,
  anchors: [Int?],
  values: [Int],
) -> Bool {
  ends.belong_to(graph)
    and anchors.size == ends.value_count(graph)
    and every at, edge in graph.edges {
      end = ends.of_edge[at]
      if anchors[end] is some(anchor) {
        item(values, edge.to) + tap_gap(graph, at)
          <= item(optimum.values, end) + moved(optimum, values, anchor)
      }
    }
}

proof fn anchors_decide_tightness(
  graph: Graph,
  ends: FarEnds,
  optimum: Optimum,
  anchors: [Int?],
  values: [Int],
) {
  require is_anchorable(graph, ends, optimum), are_anchors(graph, ends, optimum.binding, anchors)
  require is_snug(graph, ends, values), are_met(optimum.binding, values)
  claim are_tight(optimum.binding, values)
    == (binders_keep_up(optimum, anchors, values)
      and taps_stay_behind(graph, ends, optimum, anchors, values))

  // A snug line ends at one of its taps. So either way, it has moved just as far as its anchor.
  if are_tight(optimum.binding, values) or taps_stay_behind(graph, ends, optimum, anchors, values) {
    prove every at, entry in anchors {
      if entry is some(anchor) { moved(optimum, values, at) == moved(optimum, values, anchor) }
    } by {
      if at >= graph.nodes.size {
        line = ends.shared_lines[at - graph.nodes.size]
        prove any tap, edge in graph.edges {
          ends.of_edge[tap] == at and values[at] == values[edge.to] + tap_gap(graph, tap)
        } by {
          prove values[at] + graph.edges[line].buffers
            == values[graph.edges[line].from]
              + line_length(graph, shifted(graph, values[..graph.nodes.size]), line)
        }
      }
    }
  }
}

proof fn bounds_tell_ties(
  graph: Graph,
  ends: FarEnds,
  limit: Int,
  problem: Problem,
  optimum: Optimum,
  found: Ties,
) {
  require is_posed(graph, ends, limit, problem), optimum.values.size == ends.value_count(graph)
  require problem.is_bound_by(optimum.binding, optimum.values)
  require are_valid_bounds(found.bounds, found.shifts),
    keep_tight(graph, ends, optimum, found.bounds)
  require found.shifts.size == graph.nodes.size, found.memory(graph) == problem.cost(optimum.values)
  require every node, shift in found.shifts {
    shift - optimum.values[node] == found.shifts[0] - optimum.values[0]
  }

  claim found.are_exact(graph, limit)

  prove every rival: Rival {
    if rival.achieves(graph, limit) {
      (memory_of(graph, shifted(graph, rival.shifts)) <= found.memory(graph))
        == are_met(found.bounds, rival.shifts)
    }
  } by {
    choice = choice_for(graph, ends, rival.shifts)
    cost_is_memory(graph, ends, problem, choice.values, rival.shifts)
    prove problem.allows(choice.values)
    prove is_snug(graph, ends, choice.values) and are_met(optimum.binding, choice.values)
  }
}
