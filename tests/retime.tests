import retiming { Retiming, Route, UnbufferedLoop, retime }
import ./helpers { correlator, graph_of }

const most = Int.max_value()

test "the correlator's round falls from 24 to 13, as in the paper" {
  expect retime(correlator()).round_length == 13
}

test "a loop's buffers spread out around it" {
  expect retime(graph_of([2, 3, 4], [(0, 1, 0), (1, 2, 0), (2, 0, 2)])) == Retiming {
    buffers: [0, 1, 1],
    shifts: [0, 0, 1],
    round_length: 5,
    chain: Route { nodes: [0, 1], edges: [0] },
  }
}

test "a buffer moves forward from a pinned input" {
  found = retime(graph_of([0, 5, 5, 0], [(0, 1, 1), (1, 2, 0), (2, 3, 0)], pins: [0, 3]))
  expect found.buffers == [0, 1, 0] and found.shifts == [0, -1, 0, 0] and found.round_length == 5
}

test "a pipeline gains buffers only if an end isn't pinned" {
  edges = [(0, 1, 0), (1, 2, 0)]
  expect retime(graph_of([1, 2, 3], edges, pins: [0, 2])).round_length == 6
  expect retime(graph_of([1, 2, 3], edges, pins: [0])).buffers == [0, 1]
  expect retime(graph_of([1, 2, 3], edges)).buffers == [0, 1]
}

test "pins stay in step even if no path joins them" {
  // Node 3 has to run a round after node 1, and so the unrelated input gets a buffer as well.
  found = retime(graph_of([0, 5, 0, 5], [(0, 1, 0), (1, 3, 0), (2, 3, 0)], pins: [0, 2]))
  expect found.shifts == [0, 0, 0, 1] and found.buffers == [0, 1, 1]
}

test "a graph that can't be improved is left as it is" {
  found = retime(graph_of([4, 1, 1], [(0, 1, 3), (1, 2, 0), (2, 0, 2)]))
  expect found.shifts == [0, 0, 0] and found.buffers == [3, 0, 2] and found.round_length == 4
}

test "a graph with no nodes, or no work, has a round of 0" {
  expect retime(graph_of([], [])).round_length == 0
  expect retime(graph_of([0, 0], [(0, 1, 0), (1, 0, 1)])).round_length == 0
}

test "a loop without a buffer is refused and shown" {
  expect retime(graph_of([1, 1], [(0, 1, 0), (1, 0, 0)])) fails UnbufferedLoop {
    route: Route { nodes: [0, 1, 0], edges: [0, 1] },
  }
}

test "the largest numbers that a graph accepts don't overflow" {
  third = most / 3
  edges = [(0, 1, 0), (1, 2, 0), (0, 2, most - 3), (2, 0, most - 3)]
  found = retime(graph_of([third, third + 1, third], edges))
  expect found.round_length == third + 1 and found.buffers == [1, 1, most - 1, most - 5]
}

test "an edge at its limit still fits when it gains as many buffers as any edge can" {
  // Every edge of the row needs a buffer, so the last edge, which skips it, gains them all.
  size = 500
  row = List.filled_by(size - 1, at => (at, at + 1, 0))
  found = retime(graph_of(List.filled(size, most / size), row + [(0, size - 1, most - size)]))
  expect found.round_length == most / size
  expect found.buffers == List.filled(size - 1, 1) + [most - 1]
}
