// A difference constraint, which relates two values in a list by their positions.

// The value at `to` has to be at least `gap` more than the one at `from`.
pub data Constraint { from: Int, to: Int, gap: Int }

pub fn Constraint.slack(self, values: [Int]) -> Int { values[@to] - values[@from] - @gap }

pub spec fn item(numbers: [Int], at: Int) -> Int { numbers.get(at) else 0 }

// The same as `slack`, for any values.
pub spec fn Constraint.excess(self, values: [Int]) -> Int {
  item(values, @to) - item(values, @from) - @gap
}

pub spec fn are_met(constraints: [Constraint], values: [Int]) -> Bool {
  every constraint in constraints { constraint.excess(values) >= 0 }
}

pub spec fn are_tight(constraints: [Constraint], values: [Int]) -> Bool {
  every constraint in constraints { constraint.excess(values) == 0 }
}
