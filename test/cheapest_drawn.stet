// Finds the cheapest retimings of drawn circuits in which a route joins most pairs of nodes, under
// a limit on CPU time.

import retiming { Graph }
import ../shapes/fixed
import ../shapes/funnels
import ../shapes/redrawn
import ./timed { check, timed }

// The most routes overrun at a limit that's between one and two times the shortest round.
fn check_limits(name: Str, graph: Graph) {
  shortest = retiming.retime(graph).round_length
  tight = timed(name, graph, none)
  looser = timed(name, graph, shortest + shortest / 2)
  check(tight.round_length == shortest, "the round of the {name}")
  check(looser.round_length <= shortest + shortest / 2, "the looser round of the {name}")
  check(looser.memory <= tight.memory, "the memory of the {name}")
}

fn main() {
  for seed in 0..60 {
    check_limits("funnel from seed {seed}", funnels.funnel(2_000, u64(seed)))
  }

  check_limits("wheel beside a pipeline", fixed.wheel_and_pipeline(2_000))
  check_limits(
    "network with huge widths and counts",
    redrawn.with_huge_widths_and_counts(fixed.layers(200)),
  )
  check_limits(
    "network with huge durations",
    redrawn.with_spare_buffer(redrawn.with_huge_durations(fixed.layers(200))),
  )

  // Each node offers the next layer a longer route than the one before it did.
  _ = timed("network with rising durations", fixed.layers(250, longest: 250), Int.max_value())
}
