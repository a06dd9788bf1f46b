// Why retiming the bounded graph is the same as retiming further within the bounds.

part of bounded

spec fn is_bounded(graph: Graph, buffers: [Int], bounds: [Bound], bounded: Graph) -> Bool {
  bounded.nodes == graph.nodes
    and buffers.size == graph.edges.size
    and bounded.edges.size == graph.edges.size + bounds.size
    and (every at, edge in graph.edges {
      bounded.edges[at].from == edge.from
        and bounded.edges[at].to == edge.to
        and bounded.edges[at].buffers == buffers[at]
    })
    and every at, bound in bounds {
      held = bounded.edges[graph.edges.size + at]
      held.from == bound.from and held.to == bound.to and held.buffers == bound.slack + 1
    }
}

spec fn add_up(start: [Int], moves: [Int], shifts: [Int]) -> Bool {
  moves.size == start.size
    and shifts.size == start.size
    and every node, shift in shifts { shift == start[node] + moves[node] }
}

// While the held edges keep their buffers, both graphs have the same chains.
proof fn chains_match(graph: Graph, counts: [Int], bounded: Graph, all_counts: [Int], length: Int) {
  require bounded.nodes == graph.nodes, counts.size == graph.edges.size
  require all_counts.size == bounded.edges.size, graph.edges.size <= bounded.edges.size
  require every at, edge in graph.edges {
    bounded.edges[at].from == edge.from
      and bounded.edges[at].to == edge.to
      and all_counts[at] == counts[at]
  }

  require every at, count in all_counts { at < graph.edges.size or count > 0 }
  claim fits(bounded, all_counts, length) == fits(graph, counts, length)

  prove every walk: Walk {
    walk.is_chain(bounded, all_counts) == walk.is_chain(graph, counts)
      and walk.duration(bounded) == walk.duration(graph)
  }
}

proof fn bounded_graph_fits(
  graph: Graph,
  start: [Int],
  bounds: [Bound],
  bounded: Graph,
  limit: Int,
) {
  require Rival { shifts: start }.achieves(graph, limit), has_buffered_self_edges(graph)
  require are_valid_bounds(bounds, graph.nodes.size),
    is_bounded(graph, shifted(graph, start), bounds, bounded)
  claim every at, edge in bounded.edges { at < graph.edges.size or edge.buffers > 0 }
  claim has_buffered_self_edges(bounded) and fits(bounded, bounded.buffers(), limit)

  prove every at, edge in bounded.edges {
    at < graph.edges.size or edge.buffers == bounds[at - graph.edges.size].slack + 1
  }

  chains_match(graph, shifted(graph, start), bounded, bounded.buffers(), limit)
}

proof fn moves_match(
  graph: Graph,
  start: [Int],
  bounds: [Bound],
  bounded: Graph,
  moves: [Int],
  shifts: [Int],
  length: Int,
) {
  require is_legal(graph, start), add_up(start, moves, shifts)
  require is_bounded(graph, shifted(graph, start), bounds, bounded)

  spec is_held = keeps_held(bounded, graph.edges.size, moves)
  claim is_held == are_kept(bounds, start, shifts)
  claim every at, count in shifted(graph, shifts) { count == shifted(bounded, moves)[at] }
  claim if is_held { is_legal(bounded, moves) == is_legal(graph, shifts) }
  claim if is_held {
    fits(bounded, shifted(bounded, moves), length) == fits(graph, shifted(graph, shifts), length)
  }

  prove every at, bound in bounds {
    shifted(bounded, moves)[graph.edges.size + at]
      == bound.slack + 1 + moves[bound.to] - moves[bound.from]
  }

  prove every at, count in shifted(bounded, moves) {
    if at >= graph.edges.size {
      bound = bounds[at - graph.edges.size]
      count == bound.slack + 1 + moves[bound.to] - moves[bound.from]
    }
  }

  if is_held {
    chains_match(graph, shifted(graph, shifts), bounded, shifted(bounded, moves), length)
  }
}

// A rival's moves from the start would retime the bounded graph just as well.
proof fn no_rival_is_faster(
  graph: Graph,
  start: [Int],
  bounds: [Bound],
  bounded: Graph,
  moves: [Int],
  shifts: [Int],
) {
  require is_legal(graph, start), add_up(start, moves, shifts)
  require is_bounded(graph, shifted(graph, start), bounds, bounded)
  require keeps_held(bounded, graph.edges.size, moves),
    is_shortest(bounded, graph.edges.size, shifted(bounded, moves))
  claim is_fastest(graph, start, bounds, shifts)

  prove every rival: Rival {
    every length: Int {
      if length >= 0 and rival.achieves(graph, length) and are_kept(bounds, start, rival.shifts) {
        fits(graph, shifted(graph, shifts), length)
      }
    }
  } by {
    other = Rival {
      shifts: range_list(0, start.size).map(node => item(rival.shifts, node) - item(start, node)),
    }

    moves_match(graph, start, bounds, bounded, other.shifts, rival.shifts, length)
    prove other.achieves(bounded, length)
    prove is_feasible_holding(bounded, graph.edges.size, length)
    moves_match(graph, start, bounds, bounded, moves, shifts, length)
  }
}
