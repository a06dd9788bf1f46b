import ./graphs { Edge, Node }

// The constraints as (from, to, gap), given the edges as (from, to, buffers).
fn listed(durations: [Int], edges: [(Int, Int, Int)], limit: Int) -> List<(Int, Int, Int)> {
  graph = Graph(
    durations.map(duration => Node { duration }),
    edges.map(((from, to, buffers)) => Edge { from, to, buffers }),
  )

  constraints(graph, limit).map(found => (found.from, found.to, found.gap))
}

test "a route is followed until it overruns, and may lose all but one of its buffers" {
  row = [(0, 1, 3), (1, 2, 0), (2, 3, 0)]
  expect listed([2, 2, 2, 2], row, 5) == [(0, 2, -2), (1, 3, 1)]
  expect listed([2, 2, 2, 2], row, 8) == []
}

test "a slow route matters only if no other has fewer buffers" {
  expect listed([1, 5, 1], [(0, 2, 1), (0, 1, 0), (1, 2, 1)], 6) == [(0, 2, 0)]
  expect listed([1, 5, 1], [(0, 2, 0), (0, 1, 0), (1, 2, 1)], 6) == []
}

test "going around a loop doesn't overflow a duration" {
  most = Int.max_value()
  expect listed([most - 1, 1], [(0, 1, 0), (1, 0, 1)], most) == []
}
