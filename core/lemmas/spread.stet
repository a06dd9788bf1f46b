// Why shifts stay small: the lowest solution uses every number from 0 to its highest shift.

import ../bounds { are_bounds }
import ../differences { Constraint }
import ../graphs { Graph }
import ../search_words { is_at_most, solves_within }
import ../walks { Rival, Walk, shifted }

// Whether these shifts solve the constraints with none negative, and no others that do are lower
// anywhere.
pub spec fn is_lowest(graph: Graph, bounds: [Constraint], length: Int, shifts: [Int]) -> Bool {
  solves_within(Rival { shifts }, graph, bounds, length)
    and (every shift in shifts { shift >= 0 })
    and every rival: Rival {
      if solves_within(rival, graph, bounds, length)
          and (every shift in rival.shifts { shift >= 0 }) {
        is_at_most(shifts, rival.shifts)
      }
    }
}

// If no node had this shift, all those above it could come down by one without emptying an edge
// or breaking a bound.
proof fn no_level_is_skipped(
  graph: Graph,
  bounds: [Constraint],
  length: Int,
  shifts: [Int],
  level: Int,
  above: Int,
) {
  require are_bounds(bounds, graph.nodes.size)
  require is_lowest(graph, bounds, length, shifts),
    0 <= above < shifts.size,
    0 <= level <= shifts[above]
  claim shifts.has(level)

  if not shifts.has(level) {
    lower = Rival { shifts: shifts.map(shift => if shift > level { shift - 1 } else { shift }) }
    prove every at in 0..graph.edges.size {
      shifted(graph, lower.shifts)[at] >= min(shifted(graph, shifts)[at], 1)
    }

    prove every walk: Walk {
      if walk.is_chain(graph, shifted(graph, lower.shifts)) {
        walk.is_chain(graph, shifted(graph, shifts))
      }
    }

    prove solves_within(lower, graph, bounds, length)
    prove is_at_most(shifts, lower.shifts)
  }
}

pub proof fn lowest_shifts_are_small(
  graph: Graph,
  bounds: [Constraint],
  length: Int,
  shifts: [Int],
) {
  require are_bounds(bounds, graph.nodes.size)
  require is_lowest(graph, bounds, length, shifts)
  claim every node in 0..shifts.size { shifts[node] < graph.nodes.size } by {
    levels = range_list(0, shifts[node] + 1)
    prove every level in levels { shifts.has(level) } by {
      no_level_is_skipped(graph, bounds, length, shifts, level, node)
    }

    pigeonhole(levels, level => level, shifts)
  }
}
