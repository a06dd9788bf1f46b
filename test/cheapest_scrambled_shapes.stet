// Times `cheapest` on scrambled shapes of 2,000 nodes, each with three kinds of numbers. Their
// answers aren't known, so those for different limits are checked against each other.

import retiming { Edge, Graph }
import ../shapes/redrawn
import ../shapes/scrambled
import ./checks { check, timed_cheapest }

const size = 2_000

fn with_buffers(graph: Graph, buffers: [Int]) -> Graph {
  Graph(graph.nodes, List.filled_by(buffers.size, at => Edge {
    ..graph.edges[at],
    buffers: buffers[at],
  }))
}

// The memory never rises as the limit loosens, and is never more than that of `retime`.
fn check_loosening(name: Str, graph: Graph) {
  fastest = retiming.retime(graph)
  shortest = fastest.round_length
  tight = timed_cheapest(name, graph, shortest)
  looser = timed_cheapest(name, graph, 2 * shortest)
  loosest = timed_cheapest(name, graph, Int.max_value())
  check(
    tight.round_length == shortest and looser.round_length <= 2 * shortest,
    "the {name}'s round",
  )

  plain_memory = retiming.memory(with_buffers(graph, fastest.buffers))
  check(loosest.memory <= looser.memory <= tight.memory <= plain_memory, "the {name}'s memory")
}

// With widths of 1 many retimings tie, and the one that's given has to be the fastest.
fn check_ties(name: Str, graph: Graph) {
  found = timed_cheapest(name, graph, Int.max_value())
  if found.round_length == retiming.retime(graph).round_length { return }
  check(
    timed_cheapest(name, graph, found.round_length - 1).memory > found.memory,
    "the {name}'s tie",
  )
}

fn check_shape(name: Str, shape: Graph) {
  check_loosening(name, redrawn.with_widths(shape, 64))
  check_loosening("{name} with huge widths and counts", redrawn.with_huge_widths_and_counts(shape))
  slow = redrawn.with_spare_buffer(redrawn.with_huge_durations(shape))
  check_ties("{name} with huge durations", slow)
}

fn main() {
  check_shape("pipeline", scrambled.pipeline(size))
  check_shape("filter", scrambled.filter(size))
  check_shape("tapped filter", scrambled.tapped_filter(size))
  check_shape("lattice", scrambled.lattice(size))
  check_shape("circuit", scrambled.circuit(size))
  check_shape("web", scrambled.web(size))
  check_shape("random hub", scrambled.random_hub(size))
  check_shape("narrow mesh", scrambled.mesh(size, 4))
}
