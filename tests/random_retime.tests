import retiming { Graph, Retiming, UnbufferedLoop, retime }
import ./helpers { random_graph }
import ./model

// Retimes a graph, and checks all of the answer apart from its being the shortest.
fn checked_round_length(graph: Graph) -> Int? {
  before = model.round_length(graph, graph.edges.map(edge => edge.buffers))
  found = retime(graph) catch _ {
    expect before is none
    return none
  }

  expect before is some(length) and found.round_length <= length
  expect model.is_legal(graph, found.shifts)
  expect found.buffers == model.shifted_buffers(graph, found.shifts)
  expect model.round_length(graph, found.buffers) == found.round_length
  expect model.is_unbuffered(graph, found.buffers, found.chain)
  expect model.duration(graph, found.chain) == found.round_length
  if before == found.round_length { expect found.shifts.all(shift => shift == 0) }

  // The limit on an edge's count relies on this.
  expect (found.shifts.max() else 0) - (found.shifts.min() else 0) < graph.nodes.size
  found.round_length
}

test "on tiny graphs, trying every retiming finds no shorter round" (seed: u64) {
  graph = random_graph(seed, 4)
  expect checked_round_length(graph) == model.shortest_by_trying_all(graph)
}

test "on larger graphs, the textbook's method finds the same round" (seed: u64) {
  for step in 0..10 {
    graph = random_graph(seed +% u64(step), 16)
    length = checked_round_length(graph) else continue
    expect model.can_fit(graph, length) and not model.can_fit(graph, length - 1)
  }
}

test "letting pins drift apart where no path joins them gives no shorter round" (seed: u64) {
  for step in 0..10 {
    graph = random_graph(seed +% u64(step), 16)
    length = checked_round_length(graph) else continue
    expect not model.can_fit(graph, length - 1, may_pins_drift: true)
  }
}
