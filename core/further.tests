import ./graphs { Node }

// Four nodes in a row, which take 1 each. The last is pinned, and the first edge has 3 buffers.
fn row() -> Graph {
  Graph(List.filled_by(4, at => Node { duration: 1, is_pinned: at == 3 }), [
    Edge { from: 0, to: 1, buffers: 3 },
    Edge { from: 1, to: 2 },
    Edge { from: 2, to: 3 },
  ])
}

fn counts_within(start: [Int], bounds: [Constraint]) -> List<Int> {
  graphs.buffers_after(row(), shorten_round(row(), 4, start, bounds))
}

test "with no bounds, the round is the shortest possible" {
  expect counts_within([0, 0, 0, 0], []) == [3, 1, 1]
}

test "a bound stops a shift that would shorten the round, unless it has the slack" {
  expect counts_within([0, 0, 0, 0], [Constraint { from: 3, to: 1, gap: 0 }]) == [3, 0, 0]
  expect counts_within([0, 0, 0, 0], [Constraint { from: 3, to: 1, gap: -1 }]) == [3, 0, 1]
  expect counts_within([0, 0, 0, 0], [Constraint { from: 3, to: 1, gap: -2 }]) == [3, 1, 1]
}

test "a bound counts the shifts that the start has already made" {
  expect counts_within([-1, -1, 0, 0], [Constraint { from: 3, to: 1, gap: -1 }]) == [3, 1, 0]
}

test "no chain runs along a bound, even one that closes a loop" {
  bounds = [Constraint { from: 1, to: 0, gap: 0 }, Constraint { from: 0, to: 1, gap: 0 }]
  expect counts_within([0, 0, 0, 0], bounds) == [3, 1, 1]
}
