import ./graphs { Edge, Node }

test "only a line with several taps has a value of its own" {
  taps: List<(Int, Int, Int?)> = [
    (0, 1, 7),
    (0, 2, none),
    (1, 2, 7),
    (1, 0, 8),
    (1, 0, 7),
    (0, 2, 7),
  ]
  edges = taps.map(((from, to, signal)) => Edge { from, to, buffers: 1, signal })
  expect FarEnds(Graph(List.filled(3, Node { duration: 1 }), edges))
    == FarEnds { of_edge: [3, 2, 4, 0, 4, 3], shared_lines: [0, 2] }
}
