// Finds the cheapest retimings of graphs of 2,000 nodes, under a limit on CPU time.

import retiming { CheapestRetiming, Edge, Graph }
import tasks
import ../bench/shapes

const size = 2_000
const cpu_limit = 10s

fn check(is_right: Bool, what: Str) {
  if is_right { return }
  Log.line("wrong: {what}")
  panic("a cheapest retiming was wrong")
}

fn timed(name: Str, graph: Graph, limit: Int) -> CheapestRetiming {
  limits = tasks.Limits { cpu: :total(cpu_limit) }
  tasks.isolated(
    limits: limits,
    () => retiming.cheapest(graph, limit),
  ) catch tasks.StopReport(report) {
    Log.line("the {name} was stopped at a limit of {limit}: {report}")
    panic("a cheapest retiming wasn't found in time")
  }
}

fn with_buffers(graph: Graph, buffers: [Int]) -> Graph {
  Graph(graph.nodes, List.filled_by(buffers.size, at => Edge {
    ..graph.edges[at],
    buffers: buffers[at],
  }))
}

fn check_limits(name: Str, graph: Graph) {
  fastest = retiming.retime(graph)
  shortest = fastest.round_length
  tight = timed(name, graph, shortest)
  looser = timed(name, graph, 2 * shortest)
  loosest = timed(name, graph, Int.max_value())
  check(
    tight.round_length == shortest and looser.round_length <= 2 * shortest,
    "the {name}'s round",
  )

  plain_memory = retiming.memory(with_buffers(graph, fastest.buffers))
  check(loosest.memory <= looser.memory <= tight.memory <= plain_memory, "the {name}'s memory")
}

fn check_shape(name: Str, shape: Graph) {
  check_limits(name, shapes.weighted(shape, 64))
  check_limits("{name} with huge widths and counts", shapes.heaviest(shape))
}

fn main() {
  check_shape("pipeline", shapes.pipeline(size))
  check_shape("filter", shapes.filter(size))
  check_shape("tapped filter", shapes.tapped_filter(size))
  check_shape("lattice", shapes.lattice(size))
  check_shape("circuit", shapes.circuit(size))
  check_shape("web", shapes.web(size))
  check_shape("hub", shapes.hub(size))
  check_shape("narrow mesh", shapes.mesh(size, 4))
}
