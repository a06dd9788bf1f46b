// Small graphs whose memory and cheapest retimings the owner worked out.

import retiming { Edge, Graph }
import ../shapes/fixed { row_of_five }
import ./helpers { graph_of, graph_with, wire }

pub fn readme_graph() -> Graph {
  graph_of([0, 2, 3, 4, 0], [(0, 1, 0), (1, 2, 0), (2, 3, 0), (3, 1, 2), (3, 4, 1)], pins: [0, 4])
}

// A row of edges of different widths, with one buffer on the edge `buffered`.
pub fn uneven_row(buffered: Int) -> Graph { row_of_five([16, 8, 32, 12, 4], buffered: buffered) }

// The input reaches three nodes by edges with these signals. Each has a buffer before the output.
pub fn fan(signals: [Int?]) -> Graph {
  spreading = List.filled_by(3, at => wire(0, at + 1, 0, 8, signals[at]))
  joining = List.filled_by(3, at => wire(at + 1, 4, 1, 4, 0))
  graph_with([0, 1, 1, 1, 0], spreading + joining, pins: [0, 4])
}

pub fn four_taps() -> Graph {
  taps = List.filled_by(4, at => wire(0, at + 1, at, 8, 0))
  sums = [(1, 5), (2, 5), (5, 6), (3, 6), (6, 7), (4, 7)].map(((from, to)) => wire(from, to, 0, 16))
  graph_with([0, 10, 10, 10, 10, 4, 4, 4, 0], taps + sums + [wire(7, 8, 2, 16)], pins: [0, 8])
}

pub fn long_delay(second_width: Int) -> Graph {
  graph_with([0, 1, 0], [wire(0, 1, 1_000_000, 32), wire(1, 2, 0, second_width)], pins: [0, 2])
}

// Two pins, and an edge that's this far past the most that can be costed.
pub fn past_largest(buffers: Int, width: Int, others: [Edge] = []) -> Graph {
  edges: List<Edge> = [wire(0, 1, 999_999_998 + buffers, 1_000_000_000 + width)]
  graph_with([1, 1], edges + others, pins: [0, 1])
}
