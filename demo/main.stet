// Retimes an audio echo, and then shows the refusal of one that's wired wrongly.

import retiming { Edge, Graph, Node, Route }

table Step | duration: Int | is_pinned: Bool {
  input    | 0             | true
  mix      | 2             | false
  clip     | 3             | false
  smooth   | 4             | false
  scale    | 6             | false
  output   | 0             | true
}

fn wire(from: Step, to: Step, buffers: Int = 0) -> Edge {
  Edge { from: Int(from), to: Int(to), buffers }
}

fn echo(echo_buffers: Int) -> Graph {
  nodes = Step.all.map(step => Node { duration: step.duration, is_pinned: step.is_pinned })
  Graph(nodes, [
    wire(:input, :mix),
    wire(:mix, :clip),
    wire(:clip, :output, buffers: 1),
    wire(:clip, :smooth),
    wire(:smooth, :scale),
    wire(:scale, :mix, buffers: echo_buffers),
  ])
}

fn name(node: Int) -> Str { Step.all[node].name }

fn spelled(route: Route) -> Text { route.nodes.map(node => name(node)).join(" -> ") }

fn report(graph: Graph) {
  before = retiming.pace(graph)
  Console.print("Before, a round takes {before.round_length}: {spelled(before.chain)}")

  after = retiming.retime(graph)
  Console.print("After, a round takes {after.round_length}: {spelled(after.chain)}")
  for node, shift in after.shifts {
    if shift != 0 { Console.print("  {name(node)} shifts by {shift}") }
  }

  for at, edge in graph.edges {
    if after.buffers[at] == edge.buffers { continue }
    label = "{name(edge.from)} -> {name(edge.to)}"
    Console.print("  buffers on {label}: {edge.buffers}, now {after.buffers[at]}")
  }
}

fn main() {
  for echo_buffers in [3, 0] {
    graph = echo(echo_buffers)
    report(graph) catch refused {
      Console.print("Refused, as this loop has no buffer: {spelled(refused.route)}")
    }
  }
}
