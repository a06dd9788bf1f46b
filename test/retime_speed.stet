// Retimes large graphs, unevenly timed and numbered at random, under a limit on CPU time.

import retiming { Graph }
import ../shapes/scrambled
import ./checks { check, timed_retime }

// Retimes the graph in time, checks that its round is shorter for it, and returns that round.
fn improved_round(name: Str, graph: Graph) -> Int {
  length = timed_retime(name, graph).round_length
  check(length < retiming.pace(graph).round_length, "the {name} wasn't improved")
  length
}

// How many buffers a row of nodes needs if no chain may take longer than `length`, which is at
// least the longest duration.
fn buffers_needed(durations: [Int], length: Int) -> Int {
  var needed = 0, chain = 0
  for duration in durations {
    if chain + duration > length {
      needed += 1
      chain = 0
    }

    chain += duration
  }

  needed
}

// A pipeline's nodes, from its input to its output.
fn row_of(graph: Graph) -> List<Int> {
  input = graph.pins.first_where(pin => not graph.outgoing[pin].is_empty())
    else panic("a pipeline's input is pinned")

  var row: List<Int> = [input]
  while graph.outgoing[row[row.size - 1]].first() is some(edge) { row.push(graph.edges[edge].to) }
  row
}

// A pipeline's buffers can go anywhere along it, so filling each chain in turn gives the answer.
fn check_pipeline(graph: Graph) {
  length = improved_round("pipeline", graph)
  durations = row_of(graph).map(node => graph.nodes[node].duration)
  available = graph.buffers().sum()
  check(buffers_needed(durations, length) <= available, "the pipeline's round is too short")
  check(buffers_needed(durations, length - 1) > available, "the pipeline's round is too long")
}

fn main() {
  check_pipeline(scrambled.pipeline(100_000))
  _ = improved_round("ring", scrambled.ring(100_000, 10_000))
  _ = improved_round("filter", scrambled.filter(100_000))
  _ = improved_round("circuit", scrambled.circuit(50_000))
  _ = improved_round("square mesh", scrambled.mesh(20_000, 141))
  _ = improved_round("narrow mesh", scrambled.mesh(25_000, 4))
  _ = improved_round("lattice", scrambled.lattice(60_000))
  for seed in 0..16 {
    _ = improved_round("tangle from seed {seed}", scrambled.tangle(25_000, u64(seed)))
  }
}
