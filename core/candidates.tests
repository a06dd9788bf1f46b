import ./differences { Constraint }
import ./graphs { Node }

// Three nodes in a row, which take 2, 3 and 4. The first edge has the only buffers.
fn row(buffers: Int, is_pinned: Bool) -> Graph {
  Graph(
    [Node { duration: 2, is_pinned }, Node { duration: 3 }, Node { duration: 4, is_pinned }],
    [Edge { from: 0, to: 1, buffers }, Edge { from: 1, to: 2 }],
  )
}

fn solve_row(graph: Graph, round_length: Int, bounds: [Constraint] = []) -> Solution? {
  orders = [[0, 1, 2], [2, 1, 0], [1, 2, 0]]
  within = Bounds(3, bounds)
  solve(graph, Goal { round_length, bounds: within }, [0, 0, 0], orders[each(0..3)])
}

test "nothing moves if the graph already fits" {
  expect solve_row(row(1, true), 8) == Solution { shifts: [0, 0, 0], round_length: 7 }
}

test "pinned nodes rise together" {
  expect solve_row(row(1, true), 6) == Solution { shifts: [1, 0, 1], round_length: 5 }
}

test "a path between pins can't gain a buffer, but another path can" {
  expect solve_row(row(1, true), 4) is none
  expect solve_row(row(1, false), 4) == Solution { shifts: [0, 0, 1], round_length: 4 }
}

test "no round is shorter than the slowest node" { expect solve_row(row(9, false), 3) is none }

test "no shift ends below its floor" {
  bounds = Bounds(3, [])
  goal = Goal { round_length: 9, bounds }
  expect solve(row(1, false), goal, [3, 0, 0], [0, 1, 2])?.shifts == [3, 2, 2]
}

test "a bound raises a shift that the round doesn't need, and may leave no solution" {
  // A round of 6 needs a buffer before node 2. These ask node 0 to keep up with it.
  (level, near) = (Constraint { from: 2, to: 0, gap: 0 }, Constraint { from: 2, to: 0, gap: -1 })
  expect solve_row(row(1, false), 6, [near]) == Solution { shifts: [0, 0, 1], round_length: 4 }
  expect solve_row(row(1, false), 6, [level]) == Solution { shifts: [1, 0, 1], round_length: 5 }
  expect solve_row(row(2, false), 4, [level]) == Solution { shifts: [1, 0, 1], round_length: 4 }
  expect solve_row(row(1, false), 4, [level]) is none
}

test "only a cycle of reasons whose gaps add up to more than 0 is impossible" {
  gap = each(-1, 0, 1)
  reasons: List<Reason?> = [
    none,
    Reason { node: 0, gap: 1 },
    Reason { node: 3, gap: 1 },
    Reason { node: 4, gap: gap - 1 },
    Reason { node: 3, gap: 1 },
  ]

  expect has_impossible_cycle(reasons) == (gap > 0)
}
