// Times `cheapest` on circuits that fan in and out again, so that a route joins most pairs of their
// nodes. Their answers aren't known, so those for different limits are checked against each other.

import retiming { Graph }
import ../shapes/fixed
import ../shapes/funnels
import ../shapes/redrawn
import ./checks { check, timed_cheapest }

// The most routes overrun at a limit that's between one and two times the shortest round.
fn check_most_overruns(name: Str, graph: Graph) {
  shortest = retiming.retime(graph).round_length
  tight = timed_cheapest(name, graph, none)
  looser = timed_cheapest(name, graph, shortest + shortest / 2)
  check(tight.round_length == shortest, "the round of the {name}")
  check(looser.round_length <= shortest + shortest / 2, "the looser round of the {name}")
  check(looser.memory <= tight.memory, "the memory of the {name}")
}

fn main() {
  for seed in 0..60 {
    check_most_overruns("funnel from seed {seed}", funnels.funnel(2_000, u64(seed)))
  }

  check_most_overruns("wheel beside a pipeline", fixed.wheel_and_pipeline(2_000))

  layers = fixed.layers(200)
  check_most_overruns(
    "network with huge widths and counts",
    redrawn.with_huge_widths_and_counts(layers),
  )
  slow = redrawn.with_spare_buffer(redrawn.with_huge_durations(layers))
  check_most_overruns("network with huge durations", slow)

  // Each node offers the next layer a longer route than the one before it did.
  _ = timed_cheapest(
    "network with rising durations",
    fixed.layers(250, longest: 250),
    Int.max_value(),
  )
}
