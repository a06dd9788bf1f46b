// Why retiming the bounded graph is the same as retiming further within the bounds.

part of further

spec fn is_bounded(
  graph: Graph,
  buffers: [Int],
  start: [Int],
  bounds: [Constraint],
  bounded: Graph,
) -> Bool {
  bounded.nodes == graph.nodes
    and buffers.size == graph.edges.size
    and bounded.edges.size == graph.edges.size + bounds.size
    and (every at, edge in graph.edges {
      bounded.edges[at].from == edge.from
        and bounded.edges[at].to == edge.to
        and bounded.edges[at].buffers == buffers[at]
    })
    and every at, bound in bounds {
      held = bounded.edges[graph.edges.size + at]
      held.from == bound.from and held.to == bound.to and held.buffers == bound.excess(start) + 1
    }
}

spec fn add_up(start: [Int], moves: [Int], shifts: [Int]) -> Bool {
  moves.size == start.size
    and shifts.size == start.size
    and every node, shift in shifts { shift == start[node] + moves[node] }
}

// While the held edges keep their buffers, both graphs have the same counts and the same chains.
proof fn moves_match(
  graph: Graph,
  start: [Int],
  bounds: [Constraint],
  bounded: Graph,
  moves: [Int],
  shifts: [Int],
  length: Int,
) {
  require is_legal(graph, start), add_up(start, moves, shifts)
  require is_bounded(graph, shifted(graph, start), start, bounds, bounded)

  spec is_held = keeps_held(bounded, graph.edges.size, moves)
  claim is_held == are_met(bounds, shifts)
  claim every at, count in shifted(graph, shifts) { count == shifted(bounded, moves)[at] }
  claim if is_held { is_legal(bounded, moves) == is_legal(graph, shifts) }
  claim if is_held {
    fits(bounded, shifted(bounded, moves), length) == fits(graph, shifted(graph, shifts), length)
  }
}

// A rival's moves from the start would retime the bounded graph just as well.
proof fn no_rival_is_faster(
  graph: Graph,
  start: [Int],
  bounds: [Constraint],
  bounded: Graph,
  moves: [Int],
  shifts: [Int],
) {
  require is_legal(graph, start), add_up(start, moves, shifts)
  require is_bounded(graph, shifted(graph, start), start, bounds, bounded)
  require keeps_held(bounded, graph.edges.size, moves),
    is_shortest(bounded, graph.edges.size, shifted(bounded, moves))
  claim is_fastest(graph, bounds, shifts)

  prove every rival: Rival {
    every length: Int {
      if length >= 0 and rival.achieves(graph, length) and are_met(bounds, rival.shifts) {
        fits(graph, shifted(graph, shifts), length)
      }
    }
  } by {
    other = Rival {
      shifts: range_list(0, start.size).map(node => item(rival.shifts, node) - item(start, node)),
    }

    moves_match(graph, start, bounds, bounded, other.shifts, rival.shifts, length)
    moves_match(graph, start, bounds, bounded, moves, shifts, length)
  }
}
