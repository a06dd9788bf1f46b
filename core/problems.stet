// A system of difference constraints on some whole numbers, and what those numbers cost.

import ./differences { Constraint, are_met, are_tight, item }

// Costs its weight times its length, which is `base` plus the value at `to`, less the one at
// `from`.
pub data Span { from: Int, to: Int, weight: Int, base: Int = 0 }

pub data Problem { constraints: List<Constraint>, spans: List<Span> }

// Values of the least cost. Any others that meet the constraints cost as little exactly if they too
// leave no slack in the `binding` ones.
pub data Optimum { values: List<Int>, binding: List<Constraint> }

// Any values at all, however large.
pub spec data Choice { values: List<Int> }

// Values and gaps stay this close to 0, so that any slack fits in an Int.
pub const max_size = Int.max_value() / 3

// More than any value has to rise from a start, since each unit of a rise saves at least 1.
pub const max_rise = max_size / 3

pub spec fn are_valid(constraints: [Constraint], size: Int) -> Bool {
  every constraint in constraints {
    0 <= constraint.from < size and 0 <= constraint.to < size and constraint.gap >= -max_size
  }
}

pub spec fn are_valid_spans(spans: [Span], size: Int) -> Bool {
  (every span in spans {
    0 <= span.from < size and 0 <= span.to < size and span.weight >= 0
  }) and spans.sum(span => span.weight) <= max_size
}

pub spec fn Problem.is_valid(self, size: Int) -> Bool {
  are_valid(@constraints, size) and are_valid_spans(@spans, size)
}

pub spec fn Problem.allows(self, values: [Int]) -> Bool { are_met(@constraints, values) }

pub spec fn Span.cost(self, values: [Int]) -> Int {
  @weight * (@base + item(values, @to) - item(values, @from))
}

pub spec fn cost_of(spans: [Span], values: [Int]) -> Int {
  opaque
  spans.sum(span => span.cost(values))
}

pub spec fn Problem.cost(self, values: [Int]) -> Int { cost_of(@spans, values) }

pub spec fn Problem.costs_at_least(self, size: Int, least: Int) -> Bool {
  every other: Choice {
    if other.values.size == size and @allows(other.values) { @cost(other.values) >= least }
  }
}

// Whether the binding constraints tell which values tie with these.
pub spec fn Problem.is_bound_by(self, binding: [Constraint], values: [Int]) -> Bool {
  (every constraint in binding { @constraints.has(constraint) })
    and are_tight(binding, values)
    and every other: Choice {
      if other.values.size == values.size and @allows(other.values) {
        (@cost(other.values) <= @cost(values)) == are_tight(binding, other.values)
      }
    }
}

// Whether the values meet the constraints, and have room to rise by all that could be saved.
pub spec fn Problem.can_start_from(self, values: [Int]) -> Bool {
  @is_valid(values.size)
    and @costs_at_least(values.size, 0)
    and @allows(values)
    and @cost(values) < max_rise
    and every value in values { -max_rise <= value <= max_rise }
}

pub spec fn Problem.improves(self, before: [Int], after: [Int]) -> Bool {
  after.size == before.size
    and @allows(after)
    and (every value in after { -max_size <= value <= max_size })
    and (after == before or @cost(after) < @cost(before))
}
