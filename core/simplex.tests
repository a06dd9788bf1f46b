import ./problems { Span }

// Value 1 lies between values 0 and 2, which are `length` apart. Each side of it has a weight.
fn slider(length: Int, below: Int, above: Int) -> Problem {
  gaps = [(0, 1, 0), (1, 2, 0), (0, 2, length), (2, 0, -length)]
  Problem {
    constraints: gaps.map(((from, to, gap)) => Constraint { from, to, gap }),
    spans: [Span { from: 0, to: 1, weight: below }, Span { from: 1, to: 2, weight: above }],
  }
}

test "the heavier span is closed up, however long it is" {
  length = each(1, 7, 1_000_000_000)
  up = minimize(slider(length, 2, 3), [0, 1, length]).values
  expect up[1] == up[2] and up[2] - up[0] == length

  down = minimize(slider(length, 3, 2), [0, 1, length]).values
  expect down[1] == down[0] and down[2] - down[0] == length
}

test "a tie moves nothing" {
  weight = each(0, 5)
  expect minimize(slider(9, weight, weight), [0, 4, 9]).values == [0, 4, 9]
}

test "a constraint is binding only if slack in it would cost more" {
  (lower, upper) = (Constraint { from: 0, to: 1, gap: 0 }, Constraint { from: 1, to: 2, gap: 0 })
  uneven = minimize(slider(9, 2, 3), [0, 4, 9]).binding
  expect uneven.has(upper) and not uneven.has(lower)

  even = minimize(slider(9, 3, 3), [0, each(0, 4, 9), 9]).binding
  expect not even.has(upper) and not even.has(lower)
}

test "a value rises no further than it has to" {
  problem = Problem {
    constraints: [Constraint { from: 0, to: 1, gap: 2 }],
    spans: [Span { from: 0, to: 1, weight: 1 }],
  }

  expect minimize(problem, [0, 9, -4]).values == [7, 9, -4]
}

test "a problem may have no values" {
  expect minimize(Problem { constraints: [], spans: [] }, []) == Optimum { values: [], binding: [] }
}
