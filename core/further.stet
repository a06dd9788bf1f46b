// Shortens a retiming's round as far as some bounds allow.
//
// The search in shortest.stet starts from a graph as it stands. So it's given the graph and the
// bounds as the retiming leaves them, and its moves are added to the retiming's shifts.

part lemmas/further

import ./bounds { Bounds }
import ./differences { Constraint, are_met, item }
import ./graphs { Edge, Graph }
import ./search_words { has_buffered_self_edges, is_shortest }
import ./shortest
import ./walks { Rival, fits, is_legal, shifted }

// Whether the start meets each bound, and its slack there can be worked out without overflow.
pub spec fn are_valid_bounds(bounds: [Constraint], start: [Int]) -> Bool {
  every bound in bounds {
    0 <= bound.from < start.size
      and 0 <= bound.to < start.size
      and -Int.max_value() <= start[bound.to] - start[bound.from] <= Int.max_value()
      and 0 <= bound.excess(start) <= Int.max_value()
  }
}

// Whether every shift and count can change by the number of nodes without overflowing.
pub spec fn has_room(graph: Graph, shifts: [Int]) -> Bool {
  spec most = Int.max_value() - graph.nodes.size
  shifts.size == graph.nodes.size
    and (every shift in shifts { -most <= shift <= most })
    and every count in shifted(graph, shifts) { count <= most }
}

// Improves on `start`, a legal retiming that meets the limit.
pub fn shorten_round(graph: Graph, limit: Int, start: [Int], bounds: [Constraint]) -> List<Int> {
  proved require limit >= 0, Rival { shifts: start }.achieves(graph, limit), has_room(graph, start)
  proved require has_buffered_self_edges(graph), are_valid_bounds(bounds, start)
  claim terminates
  claim never panics
  claim Rival { shifts: result }.achieves(graph, limit) and are_met(bounds, result)
  claim every count in shifted(graph, result) { count <= Int.max_value() }
  claim is_shortest(graph, bounds, shifted(graph, result))

  moved = with_buffers(graph, graphs.buffers_after(graph, start))
  left = Bounds(start.size, bounds.map(bound => Constraint { ..bound, gap: -bound.slack(start) }))
  moves = shortest.find_shifts(moved, limit, left)
  shifts = List.filled_by(start.size, node => start[node] + moves[node])
  proof no_rival_is_faster(graph, start, bounds, moved, left.all, moves, shifts)
  shifts
}

// The graph with these counts. It leaves out the widths and signals, which don't affect a round.
fn with_buffers(graph: Graph, buffers: [Int]) -> Graph {
  proved require buffers.size == graph.edges.size
  proved require every count in buffers { 0 <= count <= Int.max_value() - graph.nodes.size }
  claim terminates
  claim never panics
  claim has_buffers(graph, buffers, result)

  edges = List.filled_by(buffers.size, at => Edge {
    from: graph.edges[at].from,
    to: graph.edges[at].to,
    buffers: buffers[at],
  })

  Graph(graph.nodes, edges) catch _ { panic("the counts are in range") }
}
