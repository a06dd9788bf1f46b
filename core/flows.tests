// The flow once it has settled, and which nodes are stuck.
fn settled(surpluses: [Int], ends: [(Int, Int)], closed: [Int] = []) -> (Flow, List<Bool>) {
  var flow = Flow { amounts: List.filled(ends.size, 0), surpluses }
  is_open = List.filled_by(ends.size, at => not closed.has(at))
  is_stuck = flow.settle(ends.map(((from, to)) => Arc { from, to }), is_open)
  (flow, is_stuck)
}

test "a surplus takes the path with the fewest links" {
  (flow, is_stuck) = settled([5, 0, 0, -5], [(0, 0), (0, 1), (1, 2), (2, 3), (1, 3)])
  expect flow == Flow { amounts: [0, 5, 0, 0, 5], surpluses: [0, 0, 0, 0] }
  expect not is_stuck.has(true)
}

test "what was sent is sent back to make room" {
  (flow, _) = settled([3, 2, -3, -2], [(0, 2), (0, 3), (1, 2)])
  expect flow == Flow { amounts: [1, 2, 2], surpluses: [0, 0, 0, 0] }
}

test "a surplus can't cross a closed arc, or go against an empty one" {
  (flow, is_stuck) = settled([4, -1, -1, -2], [(0, 1), (1, 2), (3, 0)], closed: [1])
  expect flow == Flow { amounts: [1, 0, 0], surpluses: [3, 0, -1, -2] }
  expect is_stuck == [true, true, false, false]
}
