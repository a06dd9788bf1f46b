// Retimes a cyclic computation graph: shifts its buffers across nodes so that the longest
// unbuffered chain of work is as short as it can be, while every loop keeps its total. It can also
// find the retiming that meets a limit on that chain with the least memory.

pub module

import ./core/bounds { Bounds }
import ./core/chains
import ./core/costs
import ./core/graphs
import ./core/least_memory
import ./core/lemmas/totals
import ./core/shortest
import ./core/walks {
  Walk, can_be_costed, fits, has_unbuffered_loop, is_feasible, is_legal, is_unbuffered_loop,
  memory_of, needs_memory, passes_no_node_twice, sets_pace, shifted,
}

pub type Node = graphs.Node
pub type Edge = graphs.Edge
pub type Graph = graphs.Graph
pub type InvalidGraph = graphs.InvalidGraph
pub type Route = graphs.Route
pub type Pace = chains.Pace
pub type UnbufferedLoop = chains.UnbufferedLoop
pub type TooLargeToCost = costs.TooLargeToCost

// Measures a graph as it stands, without moving any buffer.
pub fn pace(graph: Graph) -> Pace fails UnbufferedLoop {
  claim terminates
  claim never panics
  claim fails == has_unbuffered_loop(graph, graph.buffers())
  claim if fails UnbufferedLoop { route } { is_unbuffered_loop(graph, graph.buffers(), route) }
  claim if fails UnbufferedLoop { route } { passes_no_node_twice(route) }
  claim if succeeds {
    sets_pace(graph, graph.buffers(), result.chain, result.round_length)
  }

  chains.find_pace(graph, graph.buffers())
}

pub data Retiming {
  // The new count for each edge: its old count, plus the shift at its end, less that at its start.
  buffers: List<Int>,
  // For each node, how many buffers moved from each edge that leaves it to each edge that enters
  // it. That's how many rounds later it now runs. A negative shift is a move the other way.
  shifts: List<Int>,
  round_length: Int,
  // An unbuffered chain that takes the whole round. It's empty only if the graph is.
  chain: Route,
}

// Moves the buffers so that a round is as short as it can be, without shifting a pinned node.
pub fn retime(graph: Graph) -> Retiming fails UnbufferedLoop {
  claim terminates
  claim never panics
  claim fails == has_unbuffered_loop(graph, graph.buffers())
  claim if fails UnbufferedLoop { route } { is_unbuffered_loop(graph, graph.buffers(), route) }
  claim if fails UnbufferedLoop { route } { passes_no_node_twice(route) }
  claim if succeeds {
    is_legal(graph, result.shifts) and result.buffers == shifted(graph, result.shifts)
  }

  claim if succeeds {
    every count in result.buffers { count >= 0 }
  }

  // Each count changes by less than the number of nodes, which is the room that `Graph` leaves.
  claim if succeeds {
    every at, edge in graph.edges {
      -graph.nodes.size < result.buffers[at] - edge.buffers < graph.nodes.size
    }
  }

  // The shifts are small too, which leaves `cheapest` room to start from them.
  claim if succeeds {
    every shift in result.shifts { -graph.nodes.size < shift < graph.nodes.size }
  }

  // Loops, and paths between pinned nodes, keep their totals.
  claim if succeeds {
    every walk: Walk {
      if walk.is_in(graph) and (walk.is_loop() or walk.joins_pins(graph)) {
        walk.total(result.buffers) == walk.total(graph.buffers())
      }
    }
  }

  claim if succeeds {
    sets_pace(graph, result.buffers, result.chain, result.round_length)
  }

  // No legal retiming gives a shorter round.
  claim if succeeds { is_feasible(graph, result.round_length) }
  claim if succeeds {
    every length in 0..result.round_length { not is_feasible(graph, length) }
  }

  // A graph that can't be improved is left as it is.
  claim if succeeds and fits(graph, graph.buffers(), result.round_length) {
    result.buffers == graph.buffers() and every shift in result.shifts { shift == 0 }
  }

  proof totals.self_edges_are_loops(graph)
  shifts = shortest.find_shifts(graph, pace(graph).round_length, Bounds(graph.nodes.size, []))
  buffers = graphs.buffers_after(graph, shifts)
  proof totals.no_loop_is_emptied(graph, shifts)
  proof totals.totals_are_kept(graph, shifts)
  Pace { round_length, chain } = chains.find_pace(graph, buffers)
  Retiming { buffers, shifts, round_length, chain }
}

// Measures the memory that a graph's buffers take as it stands. Each delay line takes its width
// times the largest count among its edges.
pub fn memory(graph: Graph) -> Int fails UnbufferedLoop | TooLargeToCost {
  claim terminates
  claim never panics
  claim (fails UnbufferedLoop) == has_unbuffered_loop(graph, graph.buffers())
  claim if fails UnbufferedLoop { route } { is_unbuffered_loop(graph, graph.buffers(), route) }
  claim if fails UnbufferedLoop { route } { passes_no_node_twice(route) }
  claim fails UnbufferedLoop or succeeds == can_be_costed(graph)
  claim if succeeds { result == memory_of(graph, graph.buffers()) }

  _ = pace(graph)
  costs.check_size(graph)
  proof costs.memory_fits(graph, graph.buffers())
  costs.measure(graph, graph.buffers())
}

// A Retiming's fields, and the memory that its buffers take.
pub data CheapestRetiming {
  buffers: List<Int>,
  shifts: List<Int>,
  // The real length, which may be under the limit, or longer than the graph's own.
  round_length: Int,
  chain: Route,
  memory: Int,
}

// No legal retiming meets the limit.
pub data LimitTooShort { shortest_round: Int }

LimitTooShort is Shown {
  fn text(self) -> Text {
    "the limit can't be met: the shortest possible round is {@shortest_round}"
  }
}

// Of all legal retimings whose round is at most `limit`, finds one that takes the least memory, and
// of those one with the shortest round. But if the graph as it stands is one that takes the least,
// it's left as it is. With no limit, it meets the shortest possible round.
pub fn cheapest(graph: Graph, limit: Int? = none) -> CheapestRetiming
    fails UnbufferedLoop | TooLargeToCost | LimitTooShort {
  claim terminates
  claim never panics
  claim (fails UnbufferedLoop) == has_unbuffered_loop(graph, graph.buffers())
  claim if fails UnbufferedLoop { route } { is_unbuffered_loop(graph, graph.buffers(), route) }
  claim if fails UnbufferedLoop { route } { passes_no_node_twice(route) }
  claim fails UnbufferedLoop or (fails TooLargeToCost) == not can_be_costed(graph)

  // A limit is refused exactly if no legal retiming meets it, and the shortest round is given.
  claim fails UnbufferedLoop
    or fails TooLargeToCost
    or succeeds
      == if limit is some(length) { length >= 0 and is_feasible(graph, length) } else { true }
  claim if fails LimitTooShort { shortest_round } {
    shortest_round >= 0
      and is_feasible(graph, shortest_round)
      and every length in 0..shortest_round { not is_feasible(graph, length) }
  }

  claim if succeeds {
    is_legal(graph, result.shifts) and result.buffers == shifted(graph, result.shifts)
  }

  claim if succeeds {
    every count in result.buffers { count >= 0 }
  }

  // Loops, and paths between pinned nodes, keep their totals.
  claim if succeeds {
    every walk: Walk {
      if walk.is_in(graph) and (walk.is_loop() or walk.joins_pins(graph)) {
        walk.total(result.buffers) == walk.total(graph.buffers())
      }
    }
  }

  // The round is the real one. It meets the limit, or with no limit it's the shortest possible.
  claim if succeeds {
    sets_pace(graph, result.buffers, result.chain, result.round_length)
  }

  claim if succeeds and limit is some(length) { result.round_length <= length }
  claim if succeeds and limit is none {
    every length in 0..result.round_length { not is_feasible(graph, length) }
  }

  // The memory is as reported, and no legal retiming that meets the limit takes less.
  claim if succeeds { result.memory == memory_of(graph, result.buffers) }
  claim if succeeds {
    needs_memory(graph, limit else result.round_length, result.memory)
  }

  // A graph that meets the limit is left as it is, unless that would cost more.
  claim if succeeds and fits(graph, graph.buffers(), limit else result.round_length) {
    result.memory < memory_of(graph, graph.buffers())
      or (result.buffers == graph.buffers() and every shift in result.shifts { shift == 0 })
  }

  // Otherwise, every legal retiming with a shorter round takes more memory.
  claim if succeeds {
    (result.buffers == graph.buffers() and every shift in result.shifts { shift == 0 })
      or every length in 0..result.round_length { needs_memory(graph, length, result.memory + 1) }
  }

  proof totals.self_edges_are_loops(graph)
  own_round = pace(graph).round_length
  costs.check_size(graph)

  // The search starts from the graph as it stands if it can, so that a tie leaves it alone.
  // Otherwise it starts from the fastest retiming, which meets the limit if any does.
  starts_unmoved = limit is some(given) and own_round <= given
  (start, start_round) = if starts_unmoved {
    unmoved = List.filled(graph.nodes.size, 0)
    prove shifted(graph, unmoved) == graph.buffers()
    (unmoved, own_round)
  } else {
    fastest = retime(graph)
    (fastest.shifts, fastest.round_length)
  }

  length = limit else start_round
  if length < start_round { fail LimitTooShort { shortest_round: start_round } }
  ties = least_memory.find(graph, length, start)

  // A graph that's already cheapest stays as it is, even if a tie is faster.
  is_left_alone = starts_unmoved and ties.shifts == start

  // If the limit is the shortest possible round, every tie takes just that long. Searching for a
  // faster one would only show that again, which is slow on a long loop.
  are_equally_fast = not starts_unmoved and length == start_round
  shifts = if is_left_alone or are_equally_fast {
    ties.shifts
  } else {
    least_memory.fastest_tie(graph, length, ties)
  }

  buffers = graphs.buffers_after(graph, shifts)
  proof totals.no_loop_is_emptied(graph, shifts)
  proof totals.totals_are_kept(graph, shifts)
  Pace { round_length, chain } = chains.find_pace(graph, buffers)
  CheapestRetiming { memory: costs.measure(graph, buffers), buffers, shifts, round_length, chain }
}
