// Finds whole numbers that meet a system of difference constraints at the least cost.
//
// That's the dual of a least-cost flow. Each value has a surplus, which is what raising it by 1
// would save. Raising it also pushes up any value that a tight constraint holds above it, so its
// surplus flows along those constraints to pay for them. Values that are left with a surplus are
// worth raising together. Once all of it has been spent, the flow shows that nothing is cheaper.

part lemmas/duality

import ./flows { Arc, Flow, are_arcs, sent, sent_along, unsent }
import ./problems {
  Choice, Constraint, Optimum, Problem, Span, are_met, are_tight, are_valid, item, max_size,
}

// Improves on `start`, which has to meet the constraints, and changes it only to lower its cost.
//
// A constraint counts as tight if its slack is within a tolerance, so that every move is larger
// than that. The tolerance is halved until it no longer matters, which makes the time depend on
// the number of digits in the gaps, and not on their size. Its first value only affects the time.
pub fn minimize(problem: Problem, start: [Int], first_tolerance: Int) -> Optimum {
  proved require problem.can_start_from(start), first_tolerance >= 0
  claim terminates
  claim never panics
  claim problem.improves(start, result.values)
  claim problem.costs_at_least(start.size, problem.cost(result.values))
  claim problem.is_bound_by(result.binding, result.values)

  var values = copy start, tolerance = first_tolerance
  loop {
    decreases tolerance

    flow = descend(problem, tolerance, edit values)
    loosest = loosest_used(problem.constraints, flow.amounts, values)
    if loosest == 0 {
      proof exact_flow_is_cheapest(problem, flow, values)
      binding = used(problem.constraints, flow.amounts)
      proof used_constraints_bind(problem, flow, values, binding)
      return Optimum { values, binding }
    }

    tolerance = loosest / 2
  }
}

// Raises values until every surplus can be spent within the tolerance, and returns the flow that
// spends it.
fn descend(problem: Problem, tolerance: Int, edit values: List<Int>) -> Flow {
  proved require problem.can_start_from(values), tolerance >= 0
  claim terminates
  claim never panics
  claim problem.improves(old values, values)
  claim is_spent_within(result, problem, values, tolerance)

  arcs = problem.constraints.map(constraint => Arc { from: constraint.from, to: constraint.to })
  var flow = unsent_flow(problem, values.size)
  loop {
    // What raising a value would save is either still its surplus, or has been sent on.
    invariant flow.surpluses.size == values.size and spends(flow, problem)
    invariant every surplus in flow.surpluses { surplus >= -Int.max_value() }
    invariant every at, amount in flow.amounts {
      0 <= amount <= Int.max_value() - unsent(flow.surpluses)
        and (amount == 0 or problem.constraints[at].excess(values) <= tolerance)
    }

    decreases problem.cost(values)

    is_tight = problem.constraints.map(constraint => constraint.slack(values) <= tolerance)
    is_stuck = flow.settle(arcs, is_tight)
    if flow.surpluses.all(surplus => surplus <= 0) {
      proof no_shortage_is_left(problem, flow)
      return flow
    }

    // No flow enters or leaves the stuck values, so it's still on tight constraints afterward.
    raise(problem, is_stuck, edit values, proof_only(flow))
  }
}

fn unsent_flow(problem: Problem, value_count: Size) -> Flow {
  proved require problem.is_valid(value_count)
  claim never panics
  claim result.surpluses.size == value_count and spends(result, problem)
  claim unsent(result.surpluses) <= max_size
    and every surplus in result.surpluses { surplus >= -max_size }
  claim every amount in result.amounts { amount == 0 }

  var surpluses = List.filled(value_count, 0)
  for done, span in problem.spans {
    invariant unsent(surpluses) <= problem.spans[..done].sum(each => each.weight)
    invariant every surplus in surpluses {
      -surplus <= problem.spans[..done].sum(each => each.weight)
    }

    surpluses[span.from] += span.weight
    surpluses[span.to] -= span.weight
  }

  Flow { amounts: List.filled(problem.constraints.size, 0), surpluses }
}

// Raises some of the values together, as far as the others allow.
fn raise(problem: Problem, is_rising: [Bool], edit values: List<Int>, flow: ProofOnly<Flow>) {
  proved require problem.can_start_from(values), is_rising.size == values.size
  proved require is_worth_raising(flow, problem, is_rising)
  proved require every constraint in problem.constraints {
    if is_rising[constraint.from] and not is_rising[constraint.to] { constraint.excess(values) > 0 }
  }

  claim never panics
  claim values.size == (old values).size and problem.can_start_from(values)
  claim problem.cost(values) < problem.cost(old values)
  claim every constraint in problem.constraints {
    if is_rising[constraint.from] == is_rising[constraint.to] {
      constraint.excess(values) == constraint.excess(old values)
    }
  }

  proof rise_is_limited(problem, flow, values, is_rising)
  distance =
    headroom(problem.constraints, is_rising, values) else panic("the cost can't fall forever")

  proof raising_saves(problem, flow, values, is_rising, distance)
  spec after = Choice { values: raised(values, is_rising, distance) }
  prove problem.allows(after.values)
  prove problem.can_start_from(after.values)
  for at in 0..values.size {
    invariant every each, value in values {
      value == if each < at { after.values[each] } else { (old values)[each] }
    }

    if is_rising[at] { values[at] += distance }
  }
}

// The least slack among the constraints that a rise would tighten.
fn headroom(constraints: [Constraint], is_rising: [Bool], values: [Int]) -> Int? {
  proved require have_slacks(constraints, values), is_rising.size == values.size
  claim never panics
  claim every constraint in constraints {
    if is_rising[constraint.from] and not is_rising[constraint.to] {
      result is some(least) and least <= constraint.excess(values)
    }
  }

  claim if result is some(least) {
    any constraint in constraints {
      is_rising[constraint.from]
        and not is_rising[constraint.to]
        and least == constraint.excess(values)
    }
  }

  constraints
    .filter(constraint => is_rising[constraint.from] and not is_rising[constraint.to])
    .map(constraint => constraint.slack(values))
    .min()
}

// The most slack among the constraints that carry some flow.
fn loosest_used(constraints: [Constraint], amounts: [Int], values: [Int]) -> Int {
  proved require have_slacks(constraints, values), amounts.size == constraints.size
  claim never panics
  claim result >= 0
  claim every at, constraint in constraints {
    amounts[at] <= 0 or constraint.excess(values) <= result
  }

  claim result == 0
    or any at, constraint in constraints { amounts[at] > 0 and constraint.excess(values) == result }

  var loosest = 0
  for at, constraint in constraints {
    if amounts[at] > 0 { loosest = max(loosest, constraint.slack(values)) }
  }

  loosest
}

// The constraints that carry some flow.
fn used(constraints: [Constraint], amounts: [Int]) -> List<Constraint> {
  proved require amounts.size == constraints.size
  claim never panics
  claim are_used(result, constraints, amounts)

  var found = List<Constraint>()
  for at, constraint in constraints {
    if amounts[at] > 0 { found.push(constraint) }
  }

  found
}
