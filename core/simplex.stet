// Finds whole numbers that meet a system of difference constraints at the least cost.
//
// That's the dual of a least-cost flow, which the network simplex method solves. It keeps a tree of
// tight constraints, and takes broken ones into it until there are none. There may be a constraint
// for each pair of values, so no step looks at them all.

import random
import ./problems { Constraint, Optimum, Problem, max_rise }
import ./trees { Tree }

// How many constraints of a batch compete for one place in the tree.
const contest_size = 16

// Improves on `start`, which has to meet the constraints, and changes it only to lower its cost.
pub fn minimize(take problem: Problem, start: [Int]) -> Optimum {
  proved require problem.can_start_from(start)
  claim terminates
  claim never panics
  claim problem.improves(start, result.values)
  claim problem.costs_at_least(start.size, problem.cost(result.values))
  claim problem.is_bound_by(result.binding, result.values)

  var tree = Tree(problem.spans, start, max_rise)
  var constraints = take problem.constraints + ranges(start)

  // Neighbors in the list tend to be alike, so that a batch of them would all be mended by one
  // step.
  var rng = random.new(0)
  rng.shuffle(edit constraints)
  values = settle(edit tree, constraints)
  Optimum { values: values[..start.size].map(value => Int(value)), binding: tree.used() }
}

// Holds each value at its start, or at most `max_rise` above, by constraints with the tree's root.
fn ranges(start: [Int]) -> List<Constraint> {
  root = start.size
  List.filled_by(root, at => Constraint { from: root, to: at, gap: start[at] })
    + List.filled_by(root, at => Constraint { from: at, to: root, gap: -start[at] - max_rise })
}

// Changes the tree until its values meet all the constraints, and returns those values.
//
// It works out the values afresh after each batch of the constraints, so a batch has as many as
// there are values.
fn settle(edit tree: Tree, constraints: [Constraint]) -> List<i128> {
  var values = tree.values()
  loop {
    var has_changed = false
    for batch in constraints.chunks(values.size) {
      broken = most_broken(batch, values)
      if broken.is_empty() { continue }
      for constraint in broken { tree.enforce(constraint) }
      values = tree.values()
      has_changed = true
    }

    if not has_changed { return values }
  }
}

// The winner of each contest among these constraints, if any of them is broken.
fn most_broken(batch: [Constraint], values: [i128]) -> List<Constraint> {
  var broken = List<Constraint>()
  for contest in batch.chunks(contest_size) {
    var worst: Constraint? = none, least_slack = i128(0)
    for constraint in contest {
      slack = values[constraint.to] - values[constraint.from] - constraint.gap
      if slack < least_slack { (worst, least_slack) = (constraint, slack) }
    }

    if worst is some(constraint) { broken.push(constraint) }
  }

  broken
}
