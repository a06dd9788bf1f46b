test "a node comes after its successors, unless they lead back to it" {
  expect postorder([[1], [2], [0, 3], []], [0]) == [3, 2, 1, 0]
  expect postorder([[1], [2], [0, 3], []], [1]) == [0, 3, 2, 1]
}

test "the starts are taken in turn, and each node that they reach is listed once" {
  expect postorder([[2, 2], [2, 1], [], [0]], [1, 0, 1]) == [2, 1, 0]
}
