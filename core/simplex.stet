// Finds whole numbers that meet a system of difference constraints at the least cost.
//
// That's the dual of a least-cost flow, which the network simplex method solves. It keeps a tree of
// tight constraints, and takes broken ones into it until there are none. There may be a constraint
// for each pair of values, so no step looks at them all.

part lemmas/simplex

import random
import ./differences { Constraint, are_met, are_tight, item }
import ./problems { Choice, Optimum, Problem, are_valid, cost_of, max_rise, max_size }
import ./trees { Tree, has_ranges, is_moderate, max_moderate }

// How many constraints of a batch compete for one place in the tree.
const contest_size = 16

// Improves on `start`, which has to meet the constraints, and changes it only to lower its cost.
pub fn minimize(take problem: Problem, start: [Int]) -> Optimum {
  proved require problem.can_start_from(start)
  claim terminates
  claim never panics
  claim problem.improves(start, result.values)
  claim problem.costs_at_least(start.size, problem.cost(result.values))
  claim problem.is_bound_by(result.binding, result.values)

  spec posed = problem
  var constraints = take problem.constraints, rng = random.new(0)

  // Neighbors in the list tend to be alike, and a batch of them might all be mended by one step.
  rng.shuffle(edit constraints)

  // The values begin far out, at uneven distances. If those were equal, only one end of a long row
  // of like values would break a constraint, and each pass would take in one more.
  var margins = List<Int>()
  for _ in start { margins.push(max_rise + rng.below(max_rise)) }

  // The tree's first links are among the outer ranges, which only the proof needs.
  outer = ranges(start, margins, margins)
  inner = ranges(start, List.filled(start.size, 0), List.filled(start.size, max_rise))
  spec allowed = constraints + inner + outer

  var tree = Tree(problem.spans, start, margins, proof_only(allowed))

  // It settles twice. Given from the first, the inner ranges would pull each value back to the same
  // distance, and undo the uneven margins. So the first call only joins up the tree, and its values
  // are still far out.
  _ = settle(edit tree, constraints)

  // The inner ranges bring them back, to the lowest answer that's nowhere below the start.
  values = settle(edit tree, constraints + inner)
  binding = tree.used()
  prove every at, value in tree.shape.values { start[at] <= value <= start[at] + max_rise }
  proof tree_is_optimal(posed, start, tree, binding)
  found = List.filled_by(start.size, at => Int(values[at]))
  prove found == tree.shape.values
  Optimum { values: found, binding }
}

// Holds each value between these distances from its start, by constraints with the tree's root.
fn ranges(start: [Int], below: [Int], above: [Int]) -> List<Constraint> {
  proved require below.size == start.size, above.size == start.size
  proved require every at, value in start {
    -max_rise <= value <= max_rise
      and 0 <= below[at] <= 2 * max_rise
      and max_rise <= above[at] <= 2 * max_rise
  }

  claim terminates
  claim never panics
  claim are_valid(result, start.size + 1) and has_ranges(result, start, below, above)
  claim every constraint in result { is_floor(constraint, start) or is_ceiling(constraint, start) }

  root = start.size
  List.filled_by(root, at => Constraint { from: root, to: at, gap: start[at] - below[at] })
    + List.filled_by(root, at => Constraint { from: at, to: root, gap: -start[at] - above[at] })
}

// Changes the tree until its values meet all the constraints, and returns those values.
//
// It works out the values afresh after each batch of the constraints, so a batch has as many as
// there are values.
fn settle(edit tree: Tree, constraints: [Constraint]) -> List<i128> {
  proved require tree.is_valid(),
    every constraint in constraints { tree.setting.allowed.has(constraint) }
  claim terminates
  claim never panics
  claim tree.is_valid() and tree.setting == (old tree).setting and tree.has_values(result)
  claim are_met(constraints, tree.shape.values)

  spec setting = tree.setting
  var values = tree.values()
  loop {
    invariant tree.is_valid() and tree.setting == setting and tree.has_values(values)
    decreases (
      cost_of(setting.spans, setting.start) - tree.progress().0,
      setting.start.size * max_moderate - tree.progress().1,
    )

    proof trees.start_costs_no_less(tree)
    spec earlier = tree.progress()
    var has_changed = false, done = 0
    while done < constraints.size {
      invariant tree.is_valid() and tree.setting == setting and tree.has_values(values)
      invariant if has_changed {
        tree.progress() > earlier
      } else {
        tree.progress() == earlier and are_met(constraints[..done], tree.shape.values)
      }

      decreases constraints.size - done

      batch = constraints[done..].first_items(values.size)
      done += batch.size
      broken = most_broken(batch, values)
      if broken.is_empty() { continue }
      spec before = tree
      for at, constraint in broken {
        invariant if at == 0 {
          identical(tree, before)
        } else {
          tree.progress() > before.progress()
        }

        tree.enforce(constraint)
      }

      values = tree.values()
      has_changed = true
    }

    if not has_changed { return values }
  }
}

// The winner of each contest among these constraints, if any of them is broken.
fn most_broken(batch: [Constraint], values: [i128]) -> List<Constraint> {
  proved require are_valid(batch, values.size), every value in values { is_moderate(value) }
  claim never panics
  claim every constraint in result { batch.has(constraint) and is_broken(constraint, values) }
  claim result.is_empty() == every constraint in batch { not is_broken(constraint, values) }

  var broken = List<Constraint>()
  for first in 0..batch.size by contest_size {
    var worst: Constraint? = none, least_slack = i128(0)
    for at in first..min(first + contest_size, batch.size) {
      invariant least_slack <= 0
        and if worst is some(found) {
          batch.has(found) and is_broken(found, values)
        } else {
          least_slack == 0 and every done in first..at { not is_broken(batch[done], values) }
        }

      constraint = batch[at]
      slack = values[constraint.to] - values[constraint.from] - constraint.gap
      if slack < least_slack { (worst, least_slack) = (constraint, slack) }
    }

    if worst is some(constraint) { broken.push(constraint) }
  }

  broken
}
