// Finds the shortest round length that the constraints allow, by bisection.

import ./candidates { Goal, Solution }
import ./depth_first { are_nodes, postorder }
import ./graphs { Edge, Graph }
import ./lemmas/spread { is_lowest }
import ./walks {
  fits, has_buffered_self_edges, has_no_negative_count, is_feasible_holding, is_legal, is_shortest,
  keeps_held, moves_pins_as_one, shifted,
}

// Returns a shift for each node, which is 0 for the pinned ones. `round_length` is one that the
// graph fits before any retiming. Each edge from the position `first_held` on keeps a buffer.
pub fn find_shifts(graph: Graph, round_length: Int, first_held: Int) -> List<Int> {
  proved require round_length >= 0, fits(graph, graph.buffers(), round_length)
  proved require has_buffered_self_edges(graph)
  proved require every at, edge in graph.edges { at < first_held or edge.buffers > 0 }
  claim terminates
  claim never panics
  claim is_legal(graph, result) and keeps_held(graph, first_held, result)
  claim is_shortest(graph, first_held, shifted(graph, result))

  claim every shift in result { -graph.nodes.size < shift < graph.nodes.size }
  claim every a in result {
    every b in result { a - b < graph.nodes.size }
  }

  // Nothing moves unless that shortens the round.
  claim (every shift in result { shift == 0 })
    or (round_length > 0 and fits(graph, shifted(graph, result), round_length - 1))

  order = flow_order(graph)
  var best = Solution { shifts: List.filled(graph.nodes.size, 0), round_length }

  // No retiming that's allowed has a round that's shorter than this.
  var low = 0, misses = 0
  while low < best.round_length {
    invariant has_no_negative_count(graph, best.shifts) and moves_pins_as_one(graph, best.shifts)

    invariant best.round_length >= 0 and fits(graph, shifted(graph, best.shifts), best.round_length)
    invariant low == 0 or not is_feasible_holding(graph, first_held, low - 1)
    invariant is_lowest(graph, first_held, best.round_length, best.shifts)
    invariant best.round_length <= round_length
    invariant best.round_length < round_length or every shift in best.shifts { shift == 0 }
    decreases best.round_length - low

    proof spread.lowest_shifts_are_small(graph, first_held, best.round_length, best.shifts)

    // A miss is slow, and once the best round has been found every candidate is one. So after
    // several in a row it tries the least improvement, which ends the search if that misses too.
    length = if misses == 6 { best.round_length - 1 } else { low + (best.round_length - low) / 2 }
    candidate = Goal { round_length: length, first_held }

    // A shorter round only adds constraints, so its search can start where the last one ended.
    match candidates.solve(graph, candidate, best.shifts, order) {
      some(solution) => (best, misses) = (solution, 0)
      none => (low, misses) = (length + 1, misses + 1)
    }
  }

  proof spread.lowest_shifts_are_small(graph, first_held, best.round_length, best.shifts)
  with_pins_at_zero(graph, best.shifts)
}

// Shifts every node by the same amount, which changes no count.
pub fn with_pins_at_zero(graph: Graph, shifts: [Int]) -> List<Int> {
  proved require has_no_negative_count(graph, shifts), moves_pins_as_one(graph, shifts)
  proved require every shift in shifts { -Int.max_value() <= 2 * shift <= Int.max_value() }
  claim never panics
  claim is_legal(graph, result) and shifted(graph, result) == shifted(graph, shifts)
  claim result == shifts or any pin in graph.pins {
    every node, shift in shifts { result[node] == shift - shifts[pin] }
  }

  pinned_shift = if graph.pins.first() is some(pin) { shifts[pin] } else { 0 }
  shifts.map(shift => shift - pinned_shift)
}

// Orders the nodes so that edges lead forward, apart from some buffered ones that close loops. One
// sweep in this order then carries a change down a whole pipeline, however it's numbered.
pub fn flow_order(graph: Graph) -> List<Int> {
  claim terminates
  claim never panics
  claim every node in result { 0 <= node < graph.nodes.size }
  claim every node in 0..graph.nodes.size { result.has(node) }

  size = graph.nodes.size
  turned = graph.edges.map(edge => Edge { from: edge.to, to: edge.from })
  unbuffered = graph.edges.filter(edge => edge.buffers == 0)

  // As in Kosaraju's method, the first two searches keep together the nodes that share loops. So
  // the third, which puts the unbuffered edges right, only reorders those among themselves.
  upstream_first = postorder(successors(size, turned), List.filled_by(size, node => node))
  downstream_first = postorder(successors(size, graph.edges), upstream_first.reversed())
  postorder(successors(size, unbuffered), downstream_first).reversed()
}

// For each node, the nodes that these edges lead to from it.
fn successors(node_count: Size, edges: [Edge]) -> List<List<Int>> {
  proved require every edge in edges { 0 <= edge.from < node_count and 0 <= edge.to < node_count }
  claim result.size == node_count and every nexts in result { are_nodes(nexts, node_count) }

  var lists = List.filled(node_count, List<Int>())
  for edge in edges { lists[edge.from].push(edge.to) }
  lists
}
