// Finds the longest chain of work that has no buffer in it, or a loop that has none.
//
// The functions here take the counts of buffers apart from the graph, so that they serve both
// before and after a retiming.

import ./graphs { Graph, Route }

// How long a round takes, and a chain that takes that long. The chain is empty only if the graph
// is.
pub data Pace { round_length: Int, chain: Route }

// Every node on this loop would wait for its own result, and no retiming can add a buffer to it.
pub data UnbufferedLoop { route: Route }

UnbufferedLoop is Shown {
  fn text(self) -> Text { "the loop {@route} has no buffer" }
}

// The longest unbuffered chain that begins at some node: its duration, and its first edge.
data Onward { duration: Int, edge: Int? }

type Visit = not_yet | on_trail | done

pub fn find_pace(graph: Graph, buffers: [Int]) -> Pace fails UnbufferedLoop {
  onward = longest_onward(graph, buffers, successors_first(graph, buffers))
  start = onward.find_max_by(each => each.duration)
    else return Pace { round_length: 0, chain: Route { nodes: [], edges: [] } }

  var chain = Route { nodes: [start], edges: [] }, node = start
  while onward[node].edge is some(edge) {
    node = graph.edges[edge].to
    chain.edges.push(edge)
    chain.nodes.push(node)
  }

  Pace { round_length: onward[start].duration, chain }
}

// Orders the nodes so that each comes after all those that its unbuffered edges lead to. It's a
// depth-first search that keeps its own trail, since a chain can be far deeper than the call stack.
fn successors_first(graph: Graph, buffers: [Int]) -> List<Int> fails UnbufferedLoop {
  var order = List<Int>()
  var visits = List.filled(graph.nodes.size, Visit.not_yet)
  var edges_tried = List.filled(graph.nodes.size, 0)
  var trail = Route { nodes: [], edges: [] }
  for root in 0..graph.nodes.size {
    if visits[root] != :not_yet { continue }
    visits[root] = :on_trail
    trail.nodes.push(root)
    while trail.nodes.last() is some(node) {
      if edges_tried[node] == graph.outgoing[node].size {
        visits[node] = :done
        order.push(node)
        _ = trail.nodes.pop()
        _ = trail.edges.pop()
        continue
      }

      edge = graph.outgoing[node][edges_tried[node]]
      edges_tried[node] += 1
      next = graph.edges[edge].to
      if buffers[edge] != 0 or visits[next] == :done { continue }
      trail.edges.push(edge)
      trail.nodes.push(next)
      if visits[next] == :on_trail { fail UnbufferedLoop { route: loop_at_end(trail) } }
      visits[next] = :on_trail
    }
  }

  order
}

// Given a trail that has just come back to one of its nodes, drops the part that led to the loop.
fn loop_at_end(trail: Route) -> Route {
  start = trail.nodes.find(trail.nodes[trail.edges.size]) else panic("the last node is in the list")
  Route { nodes: trail.nodes[start..], edges: trail.edges[start..] }
}

fn longest_onward(graph: Graph, buffers: [Int], order: [Int]) -> List<Onward> {
  var onward = graph.nodes.map(node => Onward { duration: node.duration, edge: none })
  for node in order {
    for edge in graph.outgoing[node] {
      if buffers[edge] != 0 { continue }
      duration = graph.nodes[node].duration + onward[graph.edges[edge].to].duration
      if duration > onward[node].duration { onward[node] = Onward { duration, edge } }
    }
  }

  onward
}
