// Finds whole numbers that meet a system of difference constraints at the least cost.
//
// That's the dual of a least-cost flow. Each value has a surplus, which is what raising it by 1
// would save. Raising it also pushes up any value that a tight constraint holds above it, so its
// surplus flows along those constraints to pay for them. Values that are left with a surplus are
// worth raising together. Once all of it has been spent, the flow shows that nothing is cheaper.

import ./flows { Arc, Flow }

// The value at `to` has to be at least `gap` more than the one at `from`.
pub data Constraint { from: Int, to: Int, gap: Int }

// Costs its weight times the value at `to` less the one at `from`.
pub data Span { from: Int, to: Int, weight: Int }

pub data Problem { constraints: List<Constraint>, spans: List<Span> }

// Improves on `start`, which has to meet the constraints, and changes it only to lower its cost.
//
// A constraint counts as tight if its slack is within a tolerance, so that every move is larger
// than that. The tolerance is halved until it no longer matters, which makes the time depend on
// the number of digits in the gaps, and not on their size. Its first value only affects the time.
pub fn minimize(problem: Problem, start: [Int], first_tolerance: Int) -> List<Int> {
  var values = copy start, tolerance = first_tolerance
  loop {
    flow = descend(problem, tolerance, edit values)
    loosest = loosest_used(problem.constraints, flow.amounts, values)
    if loosest == 0 { return values }
    tolerance = loosest / 2
  }
}

// Raises values until every surplus can be spent within the tolerance, and returns the flow that
// spends it.
fn descend(problem: Problem, tolerance: Int, edit values: List<Int>) -> Flow {
  arcs = problem.constraints.map(constraint => Arc { from: constraint.from, to: constraint.to })
  var flow = unsent_flow(problem, values.size)
  loop {
    is_tight = problem.constraints.map(constraint => constraint.slack(values) <= tolerance)
    is_stuck = flow.settle(arcs, is_tight)
    if flow.surpluses.all(surplus => surplus <= 0) { return flow }

    // No flow enters or leaves the stuck values, so it's still on tight constraints afterward.
    raise(problem, is_stuck, edit values)
  }
}

fn unsent_flow(problem: Problem, value_count: Size) -> Flow {
  var surpluses = List.filled(value_count, 0)
  for span in problem.spans {
    surpluses[span.from] += span.weight
    surpluses[span.to] -= span.weight
  }

  Flow { amounts: List.filled(problem.constraints.size, 0), surpluses }
}

// Raises some of the values together, as far as the others allow.
fn raise(problem: Problem, is_rising: [Bool], edit values: List<Int>) {
  distance =
    headroom(problem.constraints, is_rising, values) else panic("the cost can't fall forever")

  for at in 0..values.size {
    if is_rising[at] { values[at] += distance }
  }
}

// The least slack among the constraints that a rise would tighten.
fn headroom(constraints: [Constraint], is_rising: [Bool], values: [Int]) -> Int? {
  constraints
    .filter(constraint => is_rising[constraint.from] and not is_rising[constraint.to])
    .map(constraint => constraint.slack(values))
    .min()
}

// The most slack among the constraints that carry some flow.
fn loosest_used(constraints: [Constraint], amounts: [Int], values: [Int]) -> Int {
  var loosest = 0
  for at, constraint in constraints {
    if amounts[at] > 0 { loosest = max(loosest, constraint.slack(values)) }
  }

  loosest
}

fn Constraint.slack(self, values: [Int]) -> Int { values[@to] - values[@from] - @gap }
