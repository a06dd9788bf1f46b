import retiming {
  CheapestRetiming, Edge, Graph, LimitTooShort, Route, TooLargeToCost, UnbufferedLoop, cheapest,
  memory, pace, retime,
}
import ./helpers { correlator, graph_of, graph_with, outcome, wire }
import ./samples { fan, four_taps, long_delay, past_largest, readme_graph, uneven_row }

const most = Int.max_value()

test "with no limit, the shortest round is met" {
  expect cheapest(readme_graph()) == CheapestRetiming {
    buffers: [0, 0, 1, 1, 0],
    shifts: [0, 0, 0, 1, 0],
    round_length: 5,
    chain: Route { nodes: [0, 1, 2], edges: [0, 1] },
    memory: 2,
  }
}

test "a limit that can't be met is refused, with the shortest round" {
  limit = each(4, 0, -1, Int.min_value())
  expect cheapest(readme_graph(), limit) fails LimitTooShort { shortest_round: 5 }
  expect "{LimitTooShort { shortest_round: 5 }}".ends_with("the shortest possible round is 5")
}

test "a looser limit trades time for memory, wherever the buffer starts" {
  graph = uneven_row(each(0, 2))
  expect outcome(graph) == ([0, 0, 1, 0, 0], 6, 32)
  expect outcome(graph, 8) == ([0, 0, 1, 0, 0], 6, 32)
  expect outcome(graph, each(9, 11)) == ([0, 1, 0, 0, 0], 9, 8)
  expect outcome(graph, each(12, most)) == ([0, 0, 0, 0, 1], 12, 4)
  expect pace(uneven_row(2)).round_length == 6
}

test "buffers move onto a shared line, even though the round is no shorter" {
  expect outcome(fan([0, 0, 0])) == ([1, 1, 1, 0, 0, 0], 1, 8)
}

test "a graph is left as it is if moving its buffers costs more, or only ties" {
  for graph in [fan([none, none, none]), fan([0, 0, 1])] {
    found = cheapest(graph)
    expect found.shifts == [0, 0, 0, 0, 0] and found.round_length == 1 and found.memory == 12
  }
}

test "a four-tap filter takes more memory as its limit tightens" {
  graph = four_taps()
  expect pace(graph).round_length == 22
  expect outcome(graph, 22) == ([2, 3, 4, 5, 0, 0, 0, 0, 0, 0, 0], 22, 40)
  expect cheapest(graph, 18).memory == 56 and cheapest(graph, 14).memory == 72
  expect outcome(graph, 13) == ([1, 2, 3, 4, 1, 1, 0, 1, 0, 1, 0], 12, 96)
  expect outcome(graph) is (_, 10, 112)
}

test "feedback takes the input's buffers only if it shares a line with the output" {
  signal = each(some(0), none)
  edges = [wire(0, 1, 2, 8), wire(1, 1, 2, 8, signal), wire(1, 2, 0, 8, signal)]
  graph = graph_with([0, 5, 0], edges, pins: [0, 2])
  expect memory(graph) == 32
  if signal is none {
    expect cheapest(graph).shifts == [0, 0, 0] and cheapest(graph).memory == 32
  } else {
    expect outcome(graph) == ([0, 2, 2], 5, 16)
  }
}

test "parallel taps shorten together until one is empty, though the longest is first" {
  edges = [wire(0, 1, 3, 8, 0), wire(0, 1, 1, 8, 0), wire(1, 2, 0, 2)]
  graph = graph_with([0, 2, 0], edges, pins: [0, 2])
  expect memory(graph) == 24
  expect outcome(graph) == ([2, 0, 1], 2, 18)
}

test "no buffer crosses a pin in the middle of a row, and the pin's time counts" {
  durations = [1, 4, 2, 4, 4, 1]
  edges = [(0, 1, 3), (1, 2, 0), (2, 3, 0), (3, 4, 0), (4, 5, 0)]
  free = graph_of(durations, edges, pins: [0, 5])
  expect retime(free).round_length == 5
  expect cheapest(free).buffers == [0, 1, 1, 1, 0]

  pinned = graph_of(durations, edges, pins: [0, 2, 5])
  (fast, cheap) = (retime(pinned), cheapest(pinned))
  expect fast.round_length == 11 and cheap.round_length == 11
  expect fast.chain.nodes == [2, 3, 4, 5] and cheap.chain.nodes == [2, 3, 4, 5]
  expect fast.buffers[2..] == [0, 0, 0] and cheap.buffers[2..] == [0, 0, 0]
}

test "a lone node sets the round that another part has to meet" {
  edges = [wire(0, 1, 1, 4), wire(1, 2, 0, 16), wire(2, 3, 0, 2)]
  expect outcome(graph_with([0, 3, 3, 0, 6], edges, pins: [0, 3])) == ([0, 0, 1], 6, 2)

  tighter = graph_with([0, 3, 3, 0, 5], edges, pins: [0, 3])
  expect outcome(tighter) == ([0, 1, 0], 5, 16)
  expect cheapest(tighter).chain == Route { nodes: [4], edges: [] }
}

test "a limit of 0 is met by nodes that take no time, and a negative one isn't" {
  graph = graph_with([0, 0, 0], [wire(0, 1, 2, 5), wire(1, 2, 1, 3), wire(2, 0, 0, 4)])
  expect memory(graph) == 13
  expect outcome(graph, 0) == ([0, 3, 0], 0, 9)
  expect cheapest(graph, -1) fails LimitTooShort { shortest_round: 0 }
}

test "the correlator's shortest round takes more memory, unless its lines are shared" {
  plain = correlator()
  on_lines = Graph(plain.nodes, plain.edges.map(edge => Edge { ..edge, signal: 0 }))
  expect memory(plain) == 4
  expect outcome(plain) is (_, 13, 5)
  expect outcome(on_lines) is (_, 13, 4)
  for graph in [plain, on_lines] {
    found = cheapest(graph, 24)
    expect found.shifts == List.filled(8, 0) and found.round_length == 24 and found.memory == 4
  }
}

test "any number of buffers may cross a node" {
  expect outcome(long_delay(1)) == ([0, 1_000_000], 1, 1_000_000)
  expect cheapest(long_delay(1)).shifts == [0, -1_000_000, 0]
  expect outcome(long_delay(0)) == ([0, 1_000_000], 1, 0)
  expect retime(long_delay(1)).shifts == [0, 0, 0]
}

test "a graph needn't have pins" {
  graph = graph_of([2, 2], [(0, 1, 0), (1, 0, 2)])
  expect outcome(graph, 4) == ([0, 2], 4, 2) and cheapest(graph, 4).shifts == [0, 0]
  expect outcome(graph) == ([1, 1], 2, 2)
}

test "buffers leave by an end that isn't pinned, unless the limit needs them" {
  graph = graph_of([2, 2], [(0, 1, 9)], pins: [each(0, 1)])
  expect outcome(graph, 4) == ([0], 4, 0) and outcome(graph) == ([1], 2, 1)
}

test "pins that no path joins stay still, even where drifting would save memory" {
  expect outcome(graph_of([0, 0, 1], [(0, 2, 5), (1, 2, 0)], pins: [0, 1])) == ([5, 0], 1, 5)
}

test "a graph with no nodes meets any limit but a negative one" {
  graph = graph_of([], [])
  expect outcome(graph) == ([], 0, 0) and outcome(graph, 0) == ([], 0, 0)
  expect cheapest(graph).chain == Route { nodes: [], edges: [] }
  expect cheapest(graph, -1) fails LimitTooShort { shortest_round: 0 }
}

test "a graph that's too large to cost is refused before its limit is" {
  expect cheapest(past_largest(0, 0)).memory == 999_999_998_000_000_000

  (buffers, width) = each((1, 0), (0, 1))
  expect cheapest(past_largest(buffers, width)) fails TooLargeToCost {}
  expect cheapest(past_largest(buffers, width), 0) fails TooLargeToCost {}
}

test "a loop without a buffer is shown before any other refusal" {
  (buffers, width) = each((1, 0), (0, 1))
  graph = past_largest(buffers, width, [wire(1, 1, 0, 1)])
  expect cheapest(graph, each(none, some(0))) fails UnbufferedLoop {
    route: Route { nodes: [1, 1], edges: [1] },
  }
}

test "the largest counts, widths and durations move without overflowing" {
  edges = [wire(0, 1, 999_999_997, 500_000_001), wire(1, 2, 0, 499_999_999)]
  graph = graph_with([1, most - 1, 0], edges, pins: [0, 2])
  expect outcome(graph, most) == ([0, 999_999_997], most, 999_999_997 * 499_999_999)
  expect outcome(graph) == ([1, 999_999_996], most - 1, 999_999_997 * 499_999_999 + 2)
}
