import retiming { Pace, Route, UnbufferedLoop, pace }
import ./helpers { correlator, graph_of, random_graph }
import ./model

fn refusal(graph: retiming.Graph) -> UnbufferedLoop? {
  _ = pace(graph) catch refused { return refused }
  none
}

test "the correlator's pace is set by one comparison and three additions" {
  found = pace(correlator())
  expect found.round_length == 24
  expect found.chain == Route { nodes: [3, 5, 6, 7], edges: [5, 8, 9] }
}

test "an empty graph takes no time, and a lone node takes its own" {
  expect pace(graph_of([], [])) == Pace { round_length: 0, chain: Route { nodes: [], edges: [] } }
  expect pace(graph_of([4], [])) == Pace { round_length: 4, chain: Route { nodes: [0], edges: [] } }
}

test "a loop without a buffer is shown, apart from the way into it" {
  edges = [(0, 1, 0), (1, 2, 1), (1, 2, 0), (2, 3, 0), (3, 1, 0)]
  refused = refusal(graph_of([1, 1, 1, 1], edges)) else panic("it wasn't refused")
  expect refused.route == Route { nodes: [1, 2, 3, 1], edges: [2, 3, 4] }
  expect "{refused}" == "the loop 1 -> 2 -> 3 -> 1 has no buffer"
}

test "a loop without a buffer is refused even if it takes no time" {
  expect refusal(graph_of([0], [(0, 0, 0)]))?.route == Route { nodes: [0, 0], edges: [0] }
}

test "the pace and the refusals agree with the model" (seed: u64) {
  for step in 0..20 {
    graph = random_graph(seed +% u64(step), 12)
    buffers = graph.edges.map(edge => edge.buffers)
    if model.round_length(graph, buffers) is some(round_length) {
      found = pace(graph)
      expect found.round_length == round_length
      expect model.is_unbuffered(graph, buffers, found.chain)
      expect model.duration(graph, found.chain) == round_length
    } else {
      route = refusal(graph)?.route else panic("it wasn't refused")
      expect model.is_unbuffered(graph, buffers, route)
      expect route.nodes.first() == route.nodes.last()
      expect Set.of(route.nodes).size == route.edges.size
    }
  }
}
