import retiming { InvalidGraph }
import ./helpers { graph_of, graph_with, wire }

const most = Int.max_value()

test "a graph may have parallel edges, edges to the same node and nodes without edges" {
  graph = graph_of([1, 0, 2], [(0, 1, 0), (1, 1, 1), (0, 1, 3)])
  expect graph.outgoing == [[0, 2], [1], []]
}

test "a negative number is refused, with its position" {
  expect graph_of([1, -1], []) fails :negative_duration(1)
  expect graph_of([1, 1], [(0, 1, 0), (1, 0, -1)]) fails :negative_buffers(1)
}

test "both ends of an edge have to be nodes" {
  node = each(-1, 2, most, Int.min_value())
  expect graph_of([1, 1], [(0, 1, 0), (node, 0, 1)]) fails :unknown_node(1)
  expect graph_of([1, 1], [(0, node, 1)]) fails :unknown_node(0)
}

test "numbers are refused only where an answer might not fit in an Int" {
  expect graph_of([most - 1, 1], [(0, 1, most - 2)]) succeeds
  expect graph_of([most, 1], []) fails :total_duration_too_large
  expect graph_of([1, 1], [(0, 1, most - 1)]) fails :too_many_buffers(0)
}

test "a width may be 0, but not negative" {
  expect graph_with([1, 1, 1], [wire(0, 1, 0, 8), wire(0, 2, 0, -1)]) fails :negative_width(1)
  expect graph_with([1, 1, 1], [wire(0, 1, 0, 8, 5), wire(0, 2, 0, -1, 5)]) fails :negative_width(1)
  expect graph_with([1, 1, 1], [wire(0, 1, 0, most), wire(0, 2, 0, 0)]) succeeds
}

test "the edges on a line have to be as wide as its first" {
  first = wire(0, 1, 0, 8, 5)
  expect graph_with([1, 1, 1], [first, wire(0, 2, 0, 16, 5)]) fails :width_differs_from_line(1)
  expect graph_with([1, 1, 1], [first, wire(0, 2, 0, 16, 6)]) succeeds
}

test "the first edge at fault is the one that's named" {
  edges = [wire(0, 1, 0, 8, 5), wire(0, 1, 0, 16, 5), wire(0, 7, 0, -1)]
  expect graph_with([1, 1], edges) fails :width_differs_from_line(1)
}

test "edges share a line only if they leave the same node with the same signal" {
  signal = each(0, -1, most, Int.min_value())
  tap = wire(0, 1, 0, 1, signal)
  others = [wire(0, 1, 0, 2), wire(0, 1, 0, 3), wire(1, 0, 1, 4, signal), wire(0, 1, 0, 5, 7)]
  expect graph_with([1, 1], others[..] + [tap, tap]).lines == [0, 1, 2, 3, 4, 4]
}

test "each refusal says what's wrong, and where" {
  expect "{InvalidGraph.negative_duration(3)}" == "node 3 has a negative duration"
  expect "{InvalidGraph.unknown_node(2)}" == "edge 2 names a node that doesn't exist"
  expect "{InvalidGraph.negative_buffers(1)}" == "edge 1 has a negative count of buffers"
  expect "{InvalidGraph.too_many_buffers(4)}".starts_with("edge 4 has so many buffers")
  expect "{InvalidGraph.negative_width(5)}" == "edge 5 has a negative width"
  expect "{InvalidGraph.width_differs_from_line(6)}".starts_with("edge 6 differs in width")
  expect "{InvalidGraph.total_duration_too_large}".starts_with("the durations add up to more")
}
