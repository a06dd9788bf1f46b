fn gap(from: Int, to: Int, size: Int) -> Constraint { Constraint { from, to, gap: size } }

// Each value hangs a margin of 50 below its start, or above it if it has a surplus.
fn tree_of(spans: [Span], start: [Int]) -> Tree {
  Tree(spans, start, start.map(_ => 50), proof_only([]))
}

// Value 0 has a surplus, which values 1 and 2 are short of. They start from 60, 70 and 80.
fn fork(first: Int, second: Int) -> Tree {
  spans = [Span { from: 0, to: 1, weight: first }, Span { from: 0, to: 2, weight: second }]
  tree_of(spans, [60, 70, 80])
}

test "a value hangs below its start, unless it has a surplus" {
  expect fork(2, 0).values() == [110, 20, 30, 0]
  expect fork(2, 0).used() == [gap(0, 3, -110), gap(3, 1, 20)]
}

test "a constraint that's met changes nothing" {
  var tree = fork(2, 3)
  tree.enforce(gap(0, 1, each(-90, -91)))
  expect tree.links == fork(2, 3).links
}

test "a broken constraint moves the end that has less to give up" {
  var tree = fork(2, 3)
  tree.enforce(gap(0, 1, 5))
  expect tree.values() == [110, 115, 30, 0]
  expect tree.links.map(link => link.sent) == [3, -2, -3]

  // Here both ends give up all that they have, and the start of the constraint is lowered.
  tree.enforce(gap(0, 2, 7))
  expect tree.values() == [23, 28, 30, 0]
  expect tree.used() == [gap(0, 2, 7), gap(0, 1, 5)]
}

test "a link with no flow gives way first, and the links below it are turned over" {
  var tree = tree_of([Span { from: 1, to: 0, weight: 4 }], [50, 50, 50])
  tree.enforce(gap(1, 0, 0))
  expect tree.values() == [0, 0, 0, 0]

  tree.enforce(gap(2, 1, 6))
  expect tree.values() == [6, 6, 0, 0]
  expect tree.links[..2]
    == [Link { parent: 1, rise: 0, sent: -4 }, Link { parent: 2, rise: 6, sent: 0 }]
}

test "values may pass the largest Int" {
  var tree = tree_of([], [50, 50, 50])
  for from in 0..2 { tree.enforce(gap(from, from + 1, Int.max_value())) }
  expect tree.values()[2] == 2 * i128(Int.max_value())
}
