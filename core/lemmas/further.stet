// Why retiming the moved graph is the same as retiming further from the start.

part of further

// Whether `moved` is the graph with these counts.
spec fn has_buffers(graph: Graph, buffers: [Int], moved: Graph) -> Bool {
  moved.nodes == graph.nodes
    and buffers.size == graph.edges.size
    and moved.edges.size == graph.edges.size
    and every at, edge in graph.edges {
      moved.edges[at].from == edge.from
        and moved.edges[at].to == edge.to
        and moved.edges[at].buffers == buffers[at]
    }
}

// Whether `left` says how far each bound lets the shifts move from the start.
spec fn are_left(bounds: [Constraint], start: [Int], left: [Constraint]) -> Bool {
  left.size == bounds.size and every at, bound in bounds {
    left[at].from == bound.from and left[at].to == bound.to and left[at].gap == -bound.excess(start)
  }
}

spec fn add_up(start: [Int], moves: [Int], shifts: [Int]) -> Bool {
  moves.size == start.size
    and shifts.size == start.size
    and every node, shift in shifts { shift == start[node] + moves[node] }
}

// The moves give the moved graph the same counts and chains as the shifts give the graph.
proof fn moves_match(
  graph: Graph,
  start: [Int],
  bounds: [Constraint],
  moved: Graph,
  left: [Constraint],
  moves: [Int],
  shifts: [Int],
  length: Int,
) {
  require is_legal(graph, start), add_up(start, moves, shifts)
  require has_buffers(graph, shifted(graph, start), moved), are_left(bounds, start, left)
  claim are_met(left, moves) == are_met(bounds, shifts)
  claim shifted(moved, moves) == shifted(graph, shifts)
  claim is_legal(moved, moves) == is_legal(graph, shifts)
  claim fits(moved, shifted(moved, moves), length) == fits(graph, shifted(graph, shifts), length)
}

// A rival's moves from the start would retime the moved graph just as well.
proof fn no_rival_is_faster(
  graph: Graph,
  start: [Int],
  bounds: [Constraint],
  moved: Graph,
  left: [Constraint],
  moves: [Int],
  shifts: [Int],
) {
  require is_legal(graph, start), add_up(start, moves, shifts)
  require has_buffers(graph, shifted(graph, start), moved), are_left(bounds, start, left)
  require is_shortest(moved, left, shifted(moved, moves))
  claim is_shortest(graph, bounds, shifted(graph, shifts))

  prove every rival: Rival {
    every length: Int {
      if length >= 0 and rival.achieves(graph, length) and are_met(bounds, rival.shifts) {
        fits(graph, shifted(graph, shifts), length)
      }
    }
  } by {
    other = Rival {
      shifts: range_list(0, start.size).map(node => item(rival.shifts, node) - item(start, node)),
    }

    moves_match(graph, start, bounds, moved, left, other.shifts, rival.shifts, length)
    moves_match(graph, start, bounds, moved, left, moves, shifts, length)
  }
}
