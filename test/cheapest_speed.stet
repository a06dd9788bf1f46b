// Finds the cheapest retimings of large graphs, most of them of 2,000 nodes, under a limit on CPU
// time.

import retiming { Edge, Graph }
import ../shapes/fixed
import ../shapes/redrawn
import ../shapes/scrambled
import ./timed { check, timed }

const size = 2_000

fn with_buffers(graph: Graph, buffers: [Int]) -> Graph {
  Graph(graph.nodes, List.filled_by(buffers.size, at => Edge {
    ..graph.edges[at],
    buffers: buffers[at],
  }))
}

fn check_limits(name: Str, graph: Graph) {
  fastest = retiming.retime(graph)
  shortest = fastest.round_length
  tight = timed(name, graph, shortest)
  looser = timed(name, graph, 2 * shortest)
  loosest = timed(name, graph, Int.max_value())
  check(
    tight.round_length == shortest and looser.round_length <= 2 * shortest,
    "the {name}'s round",
  )

  plain_memory = retiming.memory(with_buffers(graph, fastest.buffers))
  check(loosest.memory <= looser.memory <= tight.memory <= plain_memory, "the {name}'s memory")
}

// With widths of 1 many retimings tie, and the one that's given has to be the fastest.
fn check_ties(name: Str, graph: Graph) {
  found = timed(name, graph, Int.max_value())
  if found.round_length == retiming.retime(graph).round_length { return }
  check(timed(name, graph, found.round_length - 1).memory > found.memory, "the {name}'s tie")
}

// Time doesn't grow in proportion to the limit or the durations.
fn check_huge_durations() {
  duration = 2_000_000_000_000_000_000
  row = fixed.row_of_five([16, 8, 8, 8, 8], duration: duration)
  found = timed("slow row", row, Int.max_value(), 1s)
  check(found.round_length == 2 * duration, "the slow row's round")
}

// One long loop of doubled edges, with a single buffer that's free anywhere. No round is shorter,
// and each candidate is slow to rule out, so the search for a faster tie mustn't try many.
fn check_long_loop() {
  ring = scrambled.ring(size, 1)
  doubled = (ring.edges + ring.edges).map(edge => Edge { ..edge, width: 0 })
  graph = redrawn.with_spare_buffer(redrawn.with_huge_durations(Graph(ring.nodes, doubled)))
  found = timed("long loop", graph, Int.max_value(), 5s)
  check(found.memory == 0, "the long loop's memory")
}

// Nothing can move, but it takes a flow along the whole row to show that. A search that extends the
// flow by one node in each pass takes over ten times as long.
fn check_tapered_rows() {
  for is_widening in [true, false] {
    found = timed("tapered row", fixed.tapered_row(40_000, is_widening), 1)
    check(found.shifts.all(shift => shift == 0), "the tapered row's shifts")
  }
}

fn check_shape(name: Str, shape: Graph) {
  check_limits(name, redrawn.with_widths(shape, 64))
  check_limits("{name} with huge widths and counts", redrawn.with_huge_widths_and_counts(shape))
  check_ties(
    "{name} with huge durations",
    redrawn.with_spare_buffer(redrawn.with_huge_durations(shape)),
  )
}

fn main() {
  check_huge_durations()
  check_long_loop()
  check_tapered_rows()
  check_shape("pipeline", scrambled.pipeline(size))
  check_shape("filter", scrambled.filter(size))
  check_shape("tapped filter", scrambled.tapped_filter(size))
  check_shape("lattice", scrambled.lattice(size))
  check_shape("circuit", scrambled.circuit(size))
  check_shape("web", scrambled.web(size))
  check_shape("hub", scrambled.random_hub(size))
  check_shape("narrow mesh", scrambled.mesh(size, 4))
}
