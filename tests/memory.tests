import retiming { Route, TooLargeToCost, UnbufferedLoop, memory, pace, retime }
import ./helpers { graph_of, graph_with, random_graph, random_wired_graph, wire }
import ./model
import ./samples { fan, four_taps, long_delay, past_largest, readme_graph, uneven_row }

const most = Int.max_value()

test "each buffer takes its edge's width, which is 1 unless it's given" {
  expect memory(readme_graph()) == 3
  expect memory(uneven_row(0)) == 16
  expect memory(long_delay(1)) == 32_000_000
  expect memory(graph_of([], [])) == 0
}

test "taps share a line, but edges from different nodes don't" {
  expect memory(four_taps()) == 56
  expect memory(fan([0, 0, 0])) == 12
}

test "the largest graph is costed, and a larger one can still be paced and retimed" {
  expect memory(past_largest(0, 0)) == 999_999_998_000_000_000

  (buffers, width) = each((1, 0), (0, 1))
  graph = past_largest(buffers, width)
  expect memory(graph) fails TooLargeToCost {}
  expect pace(graph).round_length == 1 and retime(graph).round_length == 1
  expect "{TooLargeToCost {}}".starts_with("the graph is too large to cost")
}

test "every edge counts toward the size, even on a shared line or past what an Int holds" {
  (buffers, width) = each((0, 500_000_001), (500_000_000, 0), (0, most), (most - 2, 0))
  tap = wire(0, 1, buffers, width, 0)
  expect memory(graph_with([1, 1], [tap, tap])) fails TooLargeToCost {}
}

test "a loop without a buffer is shown, even in a graph that's too large" {
  (buffers, width) = each((1, 0), (0, 1))
  expect memory(past_largest(buffers, width, [wire(1, 1, 0, 1)])) fails UnbufferedLoop {
    route: Route { nodes: [1, 1], edges: [1] },
  }
}

test "the memory agrees with the model" (seed: u64) {
  graph = random_wired_graph(seed, 12)
  if model.round_length(graph, graph.buffers()) is none {
    expect memory(graph) fails UnbufferedLoop { .. }
  } else {
    expect memory(graph) == model.memory(graph, graph.buffers())
  }
}

test "pacing and retiming ignore widths and signals" (seed: u64) {
  (plain, wired) = (random_graph(seed, 12), random_wired_graph(seed, 12))
  if model.round_length(plain, plain.buffers()) is none { return }
  expect pace(wired) == pace(plain) and retime(wired) == retime(plain)
}
