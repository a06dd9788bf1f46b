// A bound is a constraint on the shifts that a search's caller adds to the graph's own. It limits
// the shifts at its ends as an edge does, but no chain runs along it.

import ./differences { Constraint }

// Whether each joins two nodes, and is met if nothing is shifted.
pub spec fn are_bounds(constraints: [Constraint], node_count: Int) -> Bool {
  every bound in constraints {
    0 <= bound.from < node_count and 0 <= bound.to < node_count and bound.gap <= 0
  }
}

pub type Bounds {
  pub readonly all: List<Constraint>,
  // For each node, the positions of the bounds that leave it.
  pub readonly outgoing: List<List<Int>>,
}
  claim are_bounds(@all, @outgoing.size)
  claim every node, leaving in @outgoing {
    every at in leaving { 0 <= at < @all.size and @all[at].from == node }
  }
  claim every at, bound in @all { @outgoing[bound.from].has(at) }

pub fn Bounds.new(node_count: Size, take all: List<Constraint>) -> Bounds {
  proved require are_bounds(all, node_count)
  claim never panics
  claim result.all == all and result.outgoing.size == node_count

  var outgoing = List.filled(node_count, List<Int>())
  for at, bound in all { outgoing[bound.from].push(at) }

  Bounds { all, outgoing }
}
