import retiming { CheapestRetiming, Graph, LimitTooShort, cheapest, retime }
import ./helpers { random_tied_graph, random_wired_graph }
import ./model

// A graph's shortest round, its own, one between those and one that every retiming meets. There
// are none if it has a loop without a buffer.
fn limits_for(graph: Graph) -> List<Int> {
  own = model.round_length(graph, graph.buffers()) else return []
  shortest = retime(graph).round_length
  Set.of([shortest, (shortest + own) / 2, own, Int.max_value()]).keys()
}

// Finds the cheapest retiming, and checks all of the answer apart from its being the cheapest.
fn checked_cheapest(graph: Graph, limit: Int) -> CheapestRetiming {
  found = cheapest(graph, limit)
  expect model.memory_within(graph, limit, found.shifts) == found.memory
  expect found.buffers == model.shifted_buffers(graph, found.shifts)
  expect model.round_length(graph, found.buffers) == found.round_length
  expect model.is_unbuffered(graph, found.buffers, found.chain)
  expect model.duration(graph, found.chain) == found.round_length

  if is_left_alone(graph, limit, found.memory) { expect found.shifts.all(shift => shift == 0) }
  found
}

// Whether the graph meets the limit with this much memory as it stands, and so is left alone.
fn is_left_alone(graph: Graph, limit: Int, memory: Int) -> Bool {
  model.memory_within(graph, limit, List.filled(graph.nodes.size, 0)) == memory
}

test "on tiny graphs, trying every retiming finds none cheaper, and no faster tie" (seed: u64) {
  for graph in [random_wired_graph(seed, 4), random_tied_graph(seed, 4)] {
    for limit in limits_for(graph) {
      found = checked_cheapest(graph, limit)
      (memory, round) = model.cheapest_by_trying_all(graph, limit) else panic("the limit is met")
      expect found.memory == memory
      expect found.round_length == round or is_left_alone(graph, limit, memory)
    }
  }
}

test "on larger graphs, any shorter round takes more memory" (seed: u64) {
  for graph in [random_wired_graph(seed, 16), random_tied_graph(seed, 16)] {
    for limit in limits_for(graph) {
      found = checked_cheapest(graph, limit)
      shorter = found.round_length - 1
      if is_left_alone(graph, limit, found.memory) or not model.can_fit(graph, shorter) { continue }
      expect checked_cheapest(graph, shorter).memory > found.memory
    }
  }
}

test "on larger graphs, no set of nodes is worth shifting further" (seed: u64) {
  graph = random_wired_graph(seed, 10)
  for limit in limits_for(graph) {
    found = checked_cheapest(graph, limit)
    expect found.memory == model.cheapest_nearby(graph, limit, found.shifts)
  }
}

test "no limit means the shortest round, and one less is refused" (seed: u64) {
  graph = random_wired_graph(seed, 16)
  shortest = limits_for(graph).first() else return
  expect cheapest(graph) == checked_cheapest(graph, shortest)
  expect not model.can_fit(graph, shortest - 1)
  _ = cheapest(graph, shortest - 1) catch LimitTooShort(refused) {
    expect refused.shortest_round == shortest
    return
  }

  panic("it wasn't refused")
}
