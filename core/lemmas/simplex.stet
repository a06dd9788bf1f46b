// Why the ranges that the search adds don't change its answer.

part of simplex

spec fn is_broken(constraint: Constraint, values: [i128]) -> Bool {
  (values.get(constraint.to) else 0) - (values.get(constraint.from) else 0) < constraint.gap
}

spec fn is_floor(constraint: Constraint, start: [Int]) -> Bool {
  constraint.from == start.size
    and 0 <= constraint.to < start.size
    and constraint.gap <= start[constraint.to]
}

spec fn is_ceiling(constraint: Constraint, start: [Int]) -> Bool {
  constraint.to == start.size
    and 0 <= constraint.from < start.size
    and constraint.gap <= -start[constraint.from] - max_rise
}

// Whether these are the problem's constraints and some ranges, in any order.
spec fn is_boxed(problem: Problem, start: [Int], constraints: [Constraint]) -> Bool {
  (every constraint in problem.constraints { constraints.has(constraint) })
    and every constraint in constraints {
      problem.constraints.has(constraint)
        or is_floor(constraint, start)
        or is_ceiling(constraint, start)
    }
}

// If a ceiling held any value back, the start would have cost more than it does. And if a floor
// did, raising every value alike would cost something.
proof fn no_range_binds(problem: Problem, start: [Int], tree: Tree, used: [Constraint]) {
  require problem.can_start_from(start), is_settled(problem, start, tree), tree.is_held_by(used)
  claim every constraint in used { problem.constraints.has(constraint) }

  own = Choice { values: tree.shape.values }

  // The start leaves `max_rise` of slack in a ceiling, which is more than it costs.
  prove every constraint in used { not is_ceiling(constraint, start) }

  raised = Choice { values: own.values.map(value => value + 1) }
  prove problem.cost(raised.values) == problem.cost(own.values) by {
    sum_same(problem.spans, span => span.cost(raised.values), span => span.cost(own.values))
  }

  // Raising every value leaves slack only in the floors.
  prove every constraint in used {
    constraint.excess(raised.values) == Int(is_floor(constraint, start))
  }
}

spec fn is_settled(problem: Problem, start: [Int], tree: Tree) -> Bool {
  tree.setting.spans == problem.spans
    and tree.shape.values.size == start.size
    and is_boxed(problem, start, tree.setting.allowed)
    and problem.allows(tree.shape.values)
    and every at, value in tree.shape.values { start[at] <= value <= start[at] + max_rise }
}

proof fn tree_is_optimal(problem: Problem, start: [Int], tree: Tree, used: [Constraint]) {
  require problem.can_start_from(start), is_settled(problem, start, tree), tree.is_held_by(used)

  spec values = tree.shape.values
  claim problem.improves(start, values)
  claim problem.costs_at_least(start.size, problem.cost(values))
  claim problem.is_bound_by(used, values)

  no_range_binds(problem, start, tree, used)
  prove every other: Choice {
    if problem.allows(other.values) { tree.is_no_dearer_than(used, other.values) }
  }
}
