// Which retiming `cheapest` gives, where several take the least memory.

import retiming { Graph, LimitTooShort, cheapest }
import ../shapes/fixed { row_of_five }
import ./helpers { graph_of, graph_with, outcome, wire }

const most = Int.max_value()

// Node 1 reaches node 4 by two ways, which both begin with an edge of this signal.
fn diamond(signal: Int?) -> Graph {
  fork = [wire(0, 1, 1, 16), wire(1, 2, 0, 8, signal), wire(1, 3, 0, 8, signal)]
  join = [wire(2, 4, 0, 8), wire(3, 4, 0, 8), wire(4, 5, 0, 8)]
  graph_with([0, 5, 3, 2, 4, 0], fork[..] + join, pins: [0, 5])
}

fn ring() -> Graph {
  graph_of([2, 2, 2, 2], [(0, 1, 0), (1, 2, 0), (2, 3, 0), (3, 0, 2)])
}

test "of four places that cost the same, the buffer takes the fastest" {
  (graph, limit) = (row_of_five([16, 8, 8, 8, 8]), each(9, 12, 100))
  expect outcome(graph, limit) == ([0, 0, 1, 0, 0], 6, 8)
  expect cheapest(graph, limit).shifts == [0, -1, -1, 0, 0, 0]
  expect cheapest(graph, 5) fails LimitTooShort { shortest_round: 6 }
}

test "no memory is spent to shorten a round that meets the limit" {
  graph = row_of_five([16, 8, 9, 12, 8])
  expect outcome(graph, 12) == ([0, 1, 0, 0, 0], 9, 8)
  expect outcome(graph, each(some(8), none)) == ([0, 0, 1, 0, 0], 6, 9)
}

test "a shared line can make the tie" {
  expect outcome(diamond(0), 12) == ([0, 1, 1, 0, 0, 0], 7, 8)
  chain = cheapest(diamond(0), 12).chain.nodes
  expect chain.has(2) and chain.has(4)
  expect outcome(diamond(none), 12) == ([0, 0, 0, 0, 0, 1], 12, 8)
}

test "a tie on both memory and round is settled the same way each time" {
  expect outcome(ring(), 7) is ([0, 1, 0, 1] | [1, 0, 1, 0], 4, 2)
  expect cheapest(ring(), 7) == cheapest(ring(), 7)
}

test "a long delay is spread out, even over edges that cost nothing" {
  width = each(1, 0)
  (counts, round, memory) = outcome(row_of_five([32, width, width, width, width], 1_000_000), 12)
  expect round == 3 and memory == width * 1_000_000
  expect counts[0] == 0 and counts[1..4].all(count => count >= 1)
}

test "huge durations under the largest limit" {
  graph = row_of_five([16, 8, 8, 8, 8], duration: 2_000_000_000_000_000_000)
  expect outcome(graph, most) == ([0, 0, 1, 0, 0], 4_000_000_000_000_000_000, 8)
}

test "a graph that meets the limit with the least memory is left alone, though a tie is faster" {
  expect outcome(ring(), each(8, most)) == ([0, 0, 0, 2], 8, 2)
  expect cheapest(ring(), each(8, most)).shifts == [0, 0, 0, 0]
}

test "a row that's already cheapest only moves for a limit under its own round" {
  graph = row_of_five([16, 8, 8, 8, 8], buffered: 4)
  expect outcome(graph, 12) == ([0, 0, 0, 0, 1], 12, 8)
  expect cheapest(graph, 12).shifts == [0, 0, 0, 0, 0, 0]
  expect outcome(graph, 11) == ([0, 0, 1, 0, 0], 6, 8)
}

test "a shorter tap may grow to the length of its line for a faster round, and no further" {
  // Node 1 is slow, so it wants a buffer before it. That comes from 1 -> 2, where it's free. The
  // buffer on 4 -> 0 can be saved, so the graph isn't left alone.
  length = each(0, 1)
  taps = [wire(0, 3, length, 8, 0), wire(0, 1, 0, 8, 0)]
  others = [wire(1, 2, 1, 0), wire(4, 0, 1, 1)]
  graph = graph_with([2, 3, 0, 0, 0], taps[..] + others, pins: [0, 2, 3])
  expect outcome(graph, 5) == if length == 0 { ([0, 0, 1, 0], 5, 0) } else { ([1, 1, 0, 0], 3, 8) }
}
