// Why a flow shows what's cheapest. Whatever the values are, their cost is what the flow pays to
// cross its arcs, less what the unsent surpluses save.

part of descent

spec fn arcs_of(constraints: [Constraint]) -> [Arc] {
  constraints.map(constraint => Arc { from: constraint.from, to: constraint.to })
}

spec fn have_slacks(constraints: [Constraint], values: [Int]) -> Bool {
  are_valid(constraints, values.size)
    and are_met(constraints, values)
    and every value in values { -max_size <= value <= max_size }
}

// What raising one value by 1 would save.
spec fn supply(spans: [Span], at: Int) -> Int {
  spans.sum(span => Arc { from: span.from, to: span.to }.sent_from(at, span.weight))
}

// Whether each value's supply has either been sent, or is still its surplus.
spec fn spends(flow: Flow, problem: Problem) -> Bool {
  flow.amounts.size == problem.constraints.size and every at, surplus in flow.surpluses {
    surplus + sent(arcs_of(problem.constraints), flow.amounts, at) == supply(problem.spans, at)
  }
}

// What the flow pays to cross one arc: its amount, times the rise in value.
spec fn toll(arcs: [Arc], amounts: [Int], values: [Int], at: Int) -> Int {
  arc = arcs.get(at) else return 0
  item(amounts, at) * (item(values, arc.to) - item(values, arc.from))
}

spec fn tolls(arcs: [Arc], amounts: [Int], values: [Int]) -> Int {
  opaque
  range_list(0, arcs.size).sum(at => toll(arcs, amounts, values, at))
}

spec fn savings(surpluses: [Int], values: [Int]) -> Int {
  opaque
  range_list(0, values.size).sum(at => item(surpluses, at) * item(values, at))
}

proof fn only_ends_count(arc: Arc, amount: Int, values: [Int], size: Int) {
  require size >= 0
  decreases size
  claim range_list(0, size).sum(at => arc.sent_from(at, amount) * item(values, at))
    == (if 0 <= arc.from < size { amount * item(values, arc.from) } else { 0 })
      - (if 0 <= arc.to < size { amount * item(values, arc.to) } else { 0 })

  if size > 0 { only_ends_count(arc, amount, values, size - 1) }
}

proof fn tolls_by_value(arcs: [Arc], amounts: [Int], values: [Int]) {
  require are_arcs(arcs, values.size)
  claim tolls(arcs, amounts, values)
    == -range_list(0, values.size).sum(at => sent(arcs, amounts, at) * item(values, at))

  (rows, columns) = (range_list(0, arcs.size), range_list(0, values.size))
  prove every row in rows {
    -toll(arcs, amounts, values, row)
      == columns.sum(at => sent_along(arcs, amounts, row, at) * item(values, at))
  } by {
    only_ends_count(arcs[row], item(amounts, row), values, values.size)
    sum_same(
      columns,
      at => sent_along(arcs, amounts, row, at) * item(values, at),
      at => arcs[row].sent_from(at, item(amounts, row)) * item(values, at),
    )
  }

  sum_by_rows_or_columns(
    rows,
    columns,
    (row, at) => sent_along(arcs, amounts, row, at) * item(values, at),
    row => -toll(arcs, amounts, values, row),
    at => sent(arcs, amounts, at) * item(values, at),
  )
}

proof fn cost_by_value(problem: Problem, values: [Int]) {
  require problem.is_valid(values.size)
  claim problem.cost(values)
    == -range_list(0, values.size).sum(at => supply(problem.spans, at) * item(values, at))

  arcs = problem.spans.map(span => Arc { from: span.from, to: span.to })
  weights = problem.spans.map(span => span.weight)
  tolls_by_value(arcs, weights, values)
  prove problem.cost(values) == tolls(arcs, weights, values)
  prove every at in 0..values.size { supply(problem.spans, at) == sent(arcs, weights, at) }
  sum_same(
    range_list(0, values.size),
    at => supply(problem.spans, at) * item(values, at),
    at => sent(arcs, weights, at) * item(values, at),
  )
}

proof fn cost_splits(problem: Problem, flow: Flow, values: [Int]) {
  require problem.is_valid(values.size), flow.surpluses.size == values.size, spends(flow, problem)

  spec arcs = arcs_of(problem.constraints)
  claim problem.cost(values) == tolls(arcs, flow.amounts, values) - savings(flow.surpluses, values)

  cost_by_value(problem, values)
  tolls_by_value(arcs, flow.amounts, values)
  prove every at in range_list(0, values.size) {
    supply(problem.spans, at) * item(values, at)
      == item(flow.surpluses, at) * item(values, at)
        + sent(arcs, flow.amounts, at) * item(values, at)
  }
}

// The surpluses add up to 0, as raising every value alike changes nothing.
proof fn no_shortage_is_left(problem: Problem, flow: Flow) {
  require problem.is_valid(flow.surpluses.size), spends(flow, problem)
  require every surplus in flow.surpluses { surplus <= 0 }
  claim every surplus in flow.surpluses { surplus == 0 }

  ones = flow.surpluses.map(_ => 1)
  cost_splits(problem, flow, ones)
  prove problem.cost(ones) == 0
  prove tolls(arcs_of(problem.constraints), flow.amounts, ones) == 0
  prove savings(flow.surpluses, ones) == flow.surpluses.sum()
}

// Whether all the surplus is spent, along constraints whose slack is within the tolerance.
spec fn is_spent_within(flow: Flow, problem: Problem, values: [Int], tolerance: Int) -> Bool {
  spends(flow, problem)
    and flow.surpluses.size == values.size
    and (every surplus in flow.surpluses { surplus == 0 })
    and every at, amount in flow.amounts {
      amount == 0 or (amount > 0 and problem.constraints[at].excess(values) <= tolerance)
    }
}

// The flow crosses each of its constraints at the least toll that any values can give it.
proof fn exact_flow_is_cheapest(problem: Problem, flow: Flow, values: [Int]) {
  require problem.is_valid(values.size), is_spent_within(flow, problem, values, 0)
  claim problem.costs_at_least(values.size, problem.cost(values))

  arcs = arcs_of(problem.constraints)
  prove every other: Choice {
    if other.values.size == values.size and problem.allows(other.values) {
      problem.cost(values) <= problem.cost(other.values)
    }
  } by {
    cost_splits(problem, flow, values)
    cost_splits(problem, flow, other.values)
    sum_le(
      range_list(0, arcs.size),
      at => toll(arcs, flow.amounts, values, at),
      at => toll(arcs, flow.amounts, other.values, at),
    )
  }
}

spec fn are_used(found: [Constraint], constraints: [Constraint], amounts: [Int]) -> Bool {
  amounts.size == constraints.size
    and (every at, constraint in constraints { amounts[at] <= 0 or found.has(constraint) })
    and every each in found {
      any at, constraint in constraints { amounts[at] > 0 and constraint == each }
    }
}

// Any slack in a constraint that carries flow raises its toll, and nothing can make up for that.
proof fn used_constraints_bind(problem: Problem, flow: Flow, values: [Int], binding: [Constraint]) {
  require problem.is_valid(values.size), is_spent_within(flow, problem, values, 0)
  require problem.allows(values), are_used(binding, problem.constraints, flow.amounts)
  claim problem.is_bound_by(binding, values)

  prove every other: Choice {
    if other.values.size == values.size and problem.allows(other.values) {
      (problem.cost(other.values) <= problem.cost(values)) == are_tight(binding, other.values)
    }
  } by {
    cost_splits(problem, flow, values)
    cost_splits(problem, flow, other.values)
    slack_raises_tolls(problem.constraints, flow.amounts, values, other.values)
  }
}

proof fn slack_raises_tolls(
  constraints: [Constraint],
  amounts: [Int],
  values: [Int],
  other: [Int],
) {
  require amounts.size == constraints.size, are_met(constraints, other)
  require every at, amount in amounts {
    amount == 0 or (amount > 0 and constraints[at].excess(values) == 0)
  }

  spec arcs = arcs_of(constraints)
  claim (tolls(arcs, amounts, other) <= tolls(arcs, amounts, values))
    == every at, amount in amounts { amount == 0 or constraints[at].excess(other) == 0 }

  positions = range_list(0, arcs.size)
  prove every at in positions {
    toll(arcs, amounts, other, at) - toll(arcs, amounts, values, at)
      == amounts[at] * constraints[at].excess(other)
  }

  prove tolls(arcs, amounts, other) - tolls(arcs, amounts, values)
    == positions.sum(at => toll(arcs, amounts, other, at) - toll(arcs, amounts, values, at))
}

spec fn raised(values: [Int], is_rising: [Bool], distance: Int) -> [Int] {
  opaque

  claim result.size == values.size
  claim every at, value in values {
    result[at] == if is_rising.get(at) == true { value + distance } else { value }
  }

  range_list(0, values.size)
    .map(at => item(values, at) + if is_rising.get(at) == true { distance } else { 0 })
}

// Whether the rising values have a surplus and no shortage, and exchange no flow with the rest.
spec fn is_worth_raising(flow: Flow, problem: Problem, is_rising: [Bool]) -> Bool {
  spends(flow, problem)
    and is_rising.size == flow.surpluses.size
    and (any at, surplus in flow.surpluses { surplus > 0 and is_rising[at] })
    and (every at, surplus in flow.surpluses { surplus >= 0 or not is_rising[at] })
    and every at, constraint in problem.constraints {
      flow.amounts[at] == 0 or is_rising.get(constraint.from) == is_rising.get(constraint.to)
    }
}

// Each unit of a rise saves at least 1. So the search ends, and no value rises by more than the
// cost that it started with.
proof fn raising_saves(
  problem: Problem,
  flow: Flow,
  values: [Int],
  is_rising: [Bool],
  distance: Int,
) {
  require problem.is_valid(values.size), is_rising.size == values.size, distance > 0
  require is_worth_raising(flow, problem, is_rising)

  spec after = raised(values, is_rising, distance)
  claim problem.cost(after) <= problem.cost(values) - distance

  arcs = arcs_of(problem.constraints)
  cost_splits(problem, flow, values)
  cost_splits(problem, flow, after)
  prove tolls(arcs, flow.amounts, after) == tolls(arcs, flow.amounts, values) by {
    sum_same(
      range_list(0, arcs.size),
      at => toll(arcs, flow.amounts, values, at),
      at => toll(arcs, flow.amounts, after, at),
    )
  }

  savings_grow(flow.surpluses, values, is_rising, distance, values.size)
}

proof fn savings_grow(
  surpluses: [Int],
  values: [Int],
  is_rising: [Bool],
  distance: Int,
  size: Int,
) {
  require surpluses.size == values.size,
    is_rising.size == values.size,
    distance > 0,
    0 <= size <= values.size
  require every at, surplus in surpluses { surplus >= 0 or not is_rising[at] }
  decreases size

  spec after = raised(values, is_rising, distance)
  spec gain = range_list(0, size).sum(at => item(surpluses, at) * item(after, at))
    - range_list(0, size).sum(at => item(surpluses, at) * item(values, at))
  claim gain >= 0
  claim gain >= distance or every at in 0..size { surpluses[at] <= 0 or not is_rising[at] }

  if size > 0 {
    savings_grow(surpluses, values, is_rising, distance, size - 1)
  }
}

// If no constraint held the rising values back, the cost could fall below 0.
proof fn rise_is_limited(problem: Problem, flow: Flow, values: [Int], is_rising: [Bool]) {
  require problem.can_start_from(values), is_rising.size == values.size
  require is_worth_raising(flow, problem, is_rising)
  claim any constraint in problem.constraints {
    is_rising[constraint.from] and not is_rising[constraint.to]
  }

  distance = max(problem.cost(values), 0) + 1
  raising_saves(problem, flow, values, is_rising, distance)

  // Rising that far would save more than the whole cost, so it has to break some constraint.
  other = Choice { values: raised(values, is_rising, distance) }
  prove not problem.allows(other.values)
}
