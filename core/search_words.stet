// The words that the searches' own claims add to those in walks.stet. No public claim uses them.

import ./differences { Constraint, are_met }
import ./graphs { Graph }
import ./walks { Rival, fits, has_no_negative_count, shifted }

// Whether every edge from a node to itself has a buffer.
pub spec fn has_buffered_self_edges(graph: Graph) -> Bool {
  every edge in graph.edges { edge.from != edge.to or edge.buffers > 0 }
}

pub spec fn moves_pins_as_one(graph: Graph, shifts: [Int]) -> Bool {
  every a in graph.pins {
    every b in graph.pins { shifts.get(a) == shifts.get(b) }
  }
}

// Like `Rival.achieves`, but the pins' common shift needn't be 0.
pub spec fn solves(rival: Rival, graph: Graph, length: Int) -> Bool {
  rival.shifts.size == graph.nodes.size
    and has_no_negative_count(graph, rival.shifts)
    and moves_pins_as_one(graph, rival.shifts)
    and fits(graph, shifted(graph, rival.shifts), length)
}

pub spec fn solves_within(rival: Rival, graph: Graph, bounds: [Constraint], length: Int) -> Bool {
  solves(rival, graph, length) and are_met(bounds, rival.shifts)
}

pub spec fn is_at_most(lower: [Int], upper: [Int]) -> Bool {
  lower.size == upper.size and every node, shift in lower { shift <= upper[node] }
}

// Whether some legal retiming that meets the bounds has a round of at most `length`.
pub spec fn is_feasible_within(graph: Graph, bounds: [Constraint], length: Int) -> Bool {
  any rival: Rival {
    rival.achieves(graph, length) and are_met(bounds, rival.shifts)
  }
}

// Whether these counts fit every round length that any of those can achieve.
pub spec fn is_shortest(graph: Graph, bounds: [Constraint], buffers: [Int]) -> Bool {
  every length: Int {
    if length >= 0 and is_feasible_within(graph, bounds, length) { fits(graph, buffers, length) }
  }
}
