import retiming {
  CheapestRetiming, Graph, LimitTooShort, Route, TooLargeToCost, UnbufferedLoop, cheapest, pace,
  retime,
}
import ./helpers { graph_of, graph_with, wire }
import ./samples { fan, four_taps, long_delay, past_largest, readme_graph, uneven_row }

const most = Int.max_value()

// The cheapest retiming's counts, round and memory.
fn outcome(graph: Graph, limit: Int? = none) -> (List<Int>, Int, Int) {
  found = cheapest(graph, limit)
  (found.buffers, found.round_length, found.memory)
}

test "with no limit, the shortest round is met" {
  expect cheapest(readme_graph()) == CheapestRetiming {
    buffers: [0, 0, 1, 1, 0],
    shifts: [0, 0, 0, 1, 0],
    round_length: 5,
    chain: Route { nodes: [0, 1, 2], edges: [0, 1] },
    memory: 2,
  }
}

test "a limit that can't be met is refused, with the shortest round" {
  limit = each(4, 0, -1, Int.min_value())
  expect cheapest(readme_graph(), limit) fails LimitTooShort { shortest_round: 5 }
  expect "{LimitTooShort { shortest_round: 5 }}".ends_with("the shortest possible round is 5")
}

test "a looser limit trades time for memory, wherever the buffer starts" {
  graph = uneven_row(each(0, 2))
  expect outcome(graph) == ([0, 0, 1, 0, 0], 6, 32)
  expect outcome(graph, 8) == ([0, 0, 1, 0, 0], 6, 32)
  expect outcome(graph, each(9, 11)) == ([0, 1, 0, 0, 0], 9, 8)
  expect outcome(graph, each(12, most)) == ([0, 0, 0, 0, 1], 12, 4)
  expect pace(uneven_row(2)).round_length == 6
}

test "buffers move onto a shared line, even though the round is no shorter" {
  expect outcome(fan([0, 0, 0])) == ([1, 1, 1, 0, 0, 0], 1, 8)
}

test "a graph is left as it is if moving its buffers costs more, or only ties" {
  for graph in [fan([none, none, none]), fan([0, 0, 1])] {
    found = cheapest(graph)
    expect found.shifts == [0, 0, 0, 0, 0] and found.round_length == 1 and found.memory == 12
  }
}

test "a four-tap filter takes more memory as its limit tightens" {
  graph = four_taps()
  expect pace(graph).round_length == 22
  expect outcome(graph, 22) == ([2, 3, 4, 5, 0, 0, 0, 0, 0, 0, 0], 22, 40)
  expect cheapest(graph, 18).memory == 56 and cheapest(graph, 14).memory == 72
  expect outcome(graph, 13) == ([1, 2, 3, 4, 1, 1, 0, 1, 0, 1, 0], 12, 96)
  expect outcome(graph) is (_, 10, 112)
}

test "any number of buffers may cross a node" {
  expect outcome(long_delay(1)) == ([0, 1_000_000], 1, 1_000_000)
  expect cheapest(long_delay(1)).shifts == [0, -1_000_000, 0]
  expect outcome(long_delay(0)) == ([0, 1_000_000], 1, 0)
  expect retime(long_delay(1)).shifts == [0, 0, 0]
}

test "a graph needn't have pins" {
  graph = graph_of([2, 2], [(0, 1, 0), (1, 0, 2)])
  expect outcome(graph, 4) == ([0, 2], 4, 2) and cheapest(graph, 4).shifts == [0, 0]
  expect outcome(graph) == ([1, 1], 2, 2)
}

test "buffers leave by an end that isn't pinned, unless the limit needs them" {
  graph = graph_of([2, 2], [(0, 1, 9)], pins: [each(0, 1)])
  expect outcome(graph, 4) == ([0], 4, 0) and outcome(graph) == ([1], 2, 1)
}

test "pins that no path joins stay still, even where drifting would save memory" {
  expect outcome(graph_of([0, 0, 1], [(0, 2, 5), (1, 2, 0)], pins: [0, 1])) == ([5, 0], 1, 5)
}

test "a graph with no nodes meets any limit but a negative one" {
  graph = graph_of([], [])
  expect outcome(graph) == ([], 0, 0) and outcome(graph, 0) == ([], 0, 0)
  expect cheapest(graph).chain == Route { nodes: [], edges: [] }
  expect cheapest(graph, -1) fails LimitTooShort { shortest_round: 0 }
}

test "a graph that's too large to cost is refused before its limit is" {
  expect cheapest(past_largest(0, 0)).memory == 999_999_998_000_000_000

  (buffers, width) = each((1, 0), (0, 1))
  expect cheapest(past_largest(buffers, width)) fails TooLargeToCost {}
  expect cheapest(past_largest(buffers, width), 0) fails TooLargeToCost {}
}

test "a loop without a buffer is shown before any other refusal" {
  (buffers, width) = each((1, 0), (0, 1))
  graph = past_largest(buffers, width, [wire(1, 1, 0, 1)])
  expect cheapest(graph, each(none, some(0))) fails UnbufferedLoop {
    route: Route { nodes: [1, 1], edges: [1] },
  }
}

test "the largest counts, widths and durations move without overflowing" {
  edges = [wire(0, 1, 999_999_997, 500_000_001), wire(1, 2, 0, 499_999_999)]
  graph = graph_with([1, most - 1, 0], edges, pins: [0, 2])
  expect outcome(graph, most) == ([0, 999_999_997], most, 999_999_997 * 499_999_999)
  expect outcome(graph) == ([1, 999_999_996], most - 1, 999_999_997 * 499_999_999 + 2)
}
