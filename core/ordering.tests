import random
import ./graphs { Edge, Node }

fn graph_with(size: Size, take edges: List<Edge>) -> Graph {
  Graph(List.filled(size, Node { duration: 1 }), edges)
}

fn reaches(graph: Graph, from: Int, to: Int) -> Bool {
  var reached = Set.of([from])
  for _ in graph.nodes {
    for edge in graph.edges {
      if reached.has(edge.from) { reached.add(edge.to) }
    }
  }

  reached.has(to)
}

test "the order follows a pipeline, however its nodes are numbered" (seed: u64) {
  var rng = random.new(seed), row = List.filled_by(200, at => at)
  rng.shuffle(edit row)
  edges = List.filled_by(199, at => Edge { from: row[at], to: row[at + 1], buffers: rng.below(2) })
  expect flow_order(graph_with(200, edges)) == row
}

test "the order has each node once, and only an edge on a loop leads backward" (seed: u64) {
  var rng = random.new(seed)
  size = 1 + rng.below(20)
  edges = List.filled_by(rng.below(2 * size), _ => Edge {
    from: rng.below(size),
    to: rng.below(size),
    buffers: rng.below(2),
  })

  graph = graph_with(size, edges)
  order = flow_order(graph)
  expect order.sorted() == List.filled_by(size, node => node)
  for edge in graph.edges {
    place = order.find(edge.from) else panic("every node is in the order")
    if order[..place].has(edge.to) { expect reaches(graph, edge.to, edge.from) }
  }
}

test "in a graph that can be retimed, no unbuffered edge leads backward" (seed: u64) {
  var rng = random.new(seed), row = List.filled_by(1 + rng.below(20), at => at)
  rng.shuffle(edit row)
  edges = List.filled_by(rng.below(3 * row.size), _ => {
    (from, to) = (rng.below(row.size), rng.below(row.size))
    Edge { from: row[from], to: row[to], buffers: if from < to { rng.below(2) } else { 1 } }
  })

  order = flow_order(graph_with(row.size, edges))
  for edge in edges {
    place = order.find(edge.from) else panic("every node is in the order")
    if order[..place].has(edge.to) { expect edge.buffers > 0 }
  }
}
