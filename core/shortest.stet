// Finds the shortest round length that the constraints allow, by bisection.

import ./bounds { Bounds }
import ./candidates { Goal, Solution }
import ./differences { are_met }
import ./graphs { Graph }
import ./lemmas/spread { is_lowest }
import ./ordering
import ./pins
import ./search_words {
  has_buffered_self_edges, is_feasible_within, is_shortest, moves_pins_as_one,
}
import ./walks { fits, has_no_negative_count, is_legal, shifted }

// A miss is slow, and once the best round has been found every candidate is one, up to 63 of them
// if the durations are huge. So after this many in a row it tries the least improvement, which ends
// the search if that misses too. Trying it sooner would more often gain only a little. The number
// affects the time, and no answer.
const misses_before_least_step = 6

// Returns a shift for each node, which is 0 for the pinned ones and meets the bounds.
// `round_length` is one that the graph fits before any retiming.
pub fn find_shifts(graph: Graph, round_length: Int, bounds: Bounds) -> List<Int> {
  proved require round_length >= 0, fits(graph, graph.buffers(), round_length)
  proved require has_buffered_self_edges(graph)
  proved require bounds.outgoing.size == graph.nodes.size
  claim terminates
  claim never panics
  claim is_legal(graph, result) and are_met(bounds.all, result)
  claim is_shortest(graph, bounds.all, shifted(graph, result))

  claim every shift in result { -graph.nodes.size < shift < graph.nodes.size }
  claim every a in result {
    every b in result { a - b < graph.nodes.size }
  }

  // Nothing moves unless that shortens the round.
  claim (every shift in result { shift == 0 })
    or (round_length > 0 and fits(graph, shifted(graph, result), round_length - 1))

  order = ordering.flow_order(graph, bounds.all)
  var best = Solution { shifts: List.filled(graph.nodes.size, 0), round_length }

  // No retiming that's allowed has a round that's shorter than this.
  var low = 0, misses = 0
  while low < best.round_length {
    invariant has_no_negative_count(graph, best.shifts) and moves_pins_as_one(graph, best.shifts)

    invariant best.round_length >= 0 and fits(graph, shifted(graph, best.shifts), best.round_length)
    invariant low == 0 or not is_feasible_within(graph, bounds.all, low - 1)
    invariant is_lowest(graph, bounds.all, best.round_length, best.shifts)
    invariant best.round_length <= round_length
    invariant best.round_length < round_length or every shift in best.shifts { shift == 0 }
    decreases best.round_length - low

    proof spread.lowest_shifts_are_small(graph, bounds.all, best.round_length, best.shifts)

    length = if misses == misses_before_least_step {
      best.round_length - 1
    } else {
      low + (best.round_length - low) / 2
    }

    candidate = Goal { round_length: length, bounds }

    // A shorter round only adds constraints, so its search can start where the last one ended.
    match candidates.solve(graph, candidate, best.shifts, order) {
      some(solution) => (best, misses) = (solution, 0)
      none => (low, misses) = (length + 1, misses + 1)
    }
  }

  proof spread.lowest_shifts_are_small(graph, bounds.all, best.round_length, best.shifts)
  pins.with_pins_at_zero(graph, best.shifts)
}
