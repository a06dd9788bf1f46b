// Shortens a retiming's round as far as some bounds allow. A bound is a constraint on the shifts.
//
// Each bound becomes an extra edge that has to keep a buffer. Such an edge limits the shifts at its
// ends as any other does, but no chain can ever run along it.

part lemmas/further

import ./differences { Constraint, are_met, item }
import ./graphs { Edge, Graph }
import ./shortest
import ./walks { Rival, fits, has_buffered_self_edges, is_legal, is_shortest, keeps_held, shifted }

// Whether the start meets each bound, and its slack there can be worked out without overflow.
pub spec fn are_valid_bounds(bounds: [Constraint], start: [Int]) -> Bool {
  every bound in bounds {
    0 <= bound.from < start.size
      and 0 <= bound.to < start.size
      and -Int.max_value() <= start[bound.to] - start[bound.from] <= Int.max_value()
      and 0 <= bound.excess(start) < Int.max_value() - start.size
  }
}

// Whether the shifts fit every round length that any legal retiming within the bounds can achieve.
pub spec fn is_fastest(graph: Graph, bounds: [Constraint], shifts: [Int]) -> Bool {
  shifts.size == graph.nodes.size and every rival: Rival {
    every length: Int {
      if length >= 0 and rival.achieves(graph, length) and are_met(bounds, rival.shifts) {
        fits(graph, shifted(graph, shifts), length)
      }
    }
  }
}

// Whether every shift and count can change by the number of nodes without overflowing.
pub spec fn has_room(graph: Graph, shifts: [Int]) -> Bool {
  spec most = Int.max_value() - graph.nodes.size
  shifts.size == graph.nodes.size
    and (every shift in shifts { -most <= shift <= most })
    and every count in shifted(graph, shifts) { count <= most }
}

// Improves on `start`, a legal retiming that meets the limit.
pub fn shorten_round(graph: Graph, limit: Int, start: [Int], bounds: [Constraint]) -> List<Int> {
  proved require limit >= 0, Rival { shifts: start }.achieves(graph, limit), has_room(graph, start)
  proved require has_buffered_self_edges(graph), are_valid_bounds(bounds, start)
  claim terminates
  claim never panics
  claim Rival { shifts: result }.achieves(graph, limit) and are_met(bounds, result)
  claim every count in shifted(graph, result) { count <= Int.max_value() }
  claim is_fastest(graph, bounds, result)

  bounded = with_bounds(graph, graphs.buffers_after(graph, start), start, bounds)
  moves = shortest.find_shifts(bounded, limit, first_held: graph.edges.size)
  shifts = List.filled_by(start.size, node => start[node] + moves[node])
  proof no_rival_is_faster(graph, start, bounds, bounded, moves, shifts)
  shifts
}

// The graph with these counts, and after its own edges one for each bound.
fn with_bounds(graph: Graph, buffers: [Int], start: [Int], bounds: [Constraint]) -> Graph {
  proved require buffers.size == graph.edges.size,
    start.size == graph.nodes.size,
    are_valid_bounds(bounds, start)
  proved require every count in buffers { 0 <= count <= Int.max_value() - graph.nodes.size }
  claim terminates
  claim never panics
  claim is_bounded(graph, buffers, start, bounds, result)

  own = List.filled_by(buffers.size, at => Edge {
    from: graph.edges[at].from,
    to: graph.edges[at].to,
    buffers: buffers[at],
  })

  held =
    bounds.map(bound => Edge { from: bound.from, to: bound.to, buffers: bound.slack(start) + 1 })
  Graph(graph.nodes, own + held) catch _ { panic("the counts and the bounds are in range") }
}
