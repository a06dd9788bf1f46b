// The facts behind the claims of chains.stet.

part of chains

// Whether every unbuffered edge that leaves `node` leads to one of `others`.
spec fn leads_only_to(graph: Graph, buffers: [Int], node: Int, others: [Int]) -> Bool {
  every at, edge in graph.edges {
    if is_step(graph, buffers, node, at) { others.has(edge.to) }
  }
}

spec fn has_successors_first(graph: Graph, buffers: [Int], order: [Int]) -> Bool {
  every at, node in order {
    0 <= node < graph.nodes.size
      and not order[..at].has(node)
      and leads_only_to(graph, buffers, node, order[..at])
  }
}

spec fn has_every_node(graph: Graph, order: [Int]) -> Bool {
  every node in 0..graph.nodes.size { order.has(node) }
}

// What holds between the steps of the depth-first search.
spec fn is_sound(
  graph: Graph,
  buffers: [Int],
  visits: [Visit],
  edges_tried: [Int],
  trail: Route,
  order: [Int],
) -> Bool {
  visits.size == graph.nodes.size
    and edges_tried.size == graph.nodes.size
    and has_successors_first(graph, buffers, order)
    and (if trail.nodes.size == 0 {
      trail.edges.size == 0
    } else {
      walk_of(trail).is_chain(graph, buffers)
    })
    and (every node, visit in visits { (visit == :done) == order.has(node) })
    and (every node, visit in visits {
      if visit == :on_trail { trail.nodes.has(node) }
    })
    and (every node in trail.nodes { visits[node] == :on_trail })
    and (every a in 0..trail.nodes.size {
      every b in 0..a { trail.nodes[a] != trail.nodes[b] }
    })
    and every node, tried in edges_tried {
      0 <= tried <= graph.outgoing[node].size and every k in 0..tried {
        buffers.get(graph.outgoing[node][k]) != 0
          or visits[graph.edges[graph.outgoing[node][k]].to] == :done
      }
    }
}

// How many edges are still to be tried from the trail's last node.
spec fn untried_at_end(graph: Graph, edges_tried: [Int], trail: Route) -> Int {
  node = trail.nodes.last() else return 0
  (graph.outgoing.get(node)?.size else 0) - (edges_tried.get(node) else 0)
}

// Whether `entry` is the longest chain from `node`, if `onward` is right for the node's successors.
spec fn is_best(graph: Graph, buffers: [Int], onward: [Onward], node: Int, entry: Onward) -> Bool {
  require onward.size == graph.nodes.size, 0 <= node < graph.nodes.size

  rest = entry.duration - graph.nodes[node].duration
  is_real = match entry.edge {
    some(at) => is_step(graph, buffers, node, at) and rest == onward[graph.edges[at].to].duration
    none => rest == 0
  }

  is_real and rest >= 0 and every at, edge in graph.edges {
    if is_step(graph, buffers, node, at) { rest >= onward[edge.to].duration }
  }
}

// Whether the edge `at` leaves `node` and has no buffer.
spec fn is_step(graph: Graph, buffers: [Int], node: Int, at: Int) -> Bool {
  0 <= at < graph.edges.size and graph.edges[at].from == node and buffers.get(at) == 0
}

spec fn is_all_best(graph: Graph, buffers: [Int], onward: [Onward]) -> Bool {
  onward.size == graph.nodes.size
    and every node, entry in onward { is_best(graph, buffers, onward, node, entry) }
}

proof fn chain_is_within_onward(graph: Graph, buffers: [Int], onward: [Onward], walk: Walk) {
  require is_all_best(graph, buffers, onward), walk.is_chain(graph, buffers)
  decreases walk.edges.size
  claim walk.duration(graph) <= onward[walk.first()].duration

  if walk.edges.size > 0 {
    chain_is_within_onward(graph, buffers, onward, Walk {
      nodes: walk.nodes[1..],
      edges: walk.edges[1..],
    })
  }
}

// A chain only moves toward the front of the order.
proof fn chain_moves_forward(graph: Graph, buffers: [Int], order: [Int], walk: Walk, at: Int) {
  require has_successors_first(graph, buffers, order), walk.is_chain(graph, buffers)
  require 0 <= at < order.size, order[at] == walk.first(), walk.edges.size > 0
  decreases walk.edges.size
  claim order[..at].has(walk.last())

  if walk.edges.size > 1 and order[..at].find(walk.nodes[1]) is some(next) {
    chain_moves_forward(
      graph,
      buffers,
      order,
      Walk { nodes: walk.nodes[1..], edges: walk.edges[1..] },
      next,
    )
  }
}

proof fn order_rules_out_loops(graph: Graph, buffers: [Int], order: [Int]) {
  require has_successors_first(graph, buffers, order), has_every_node(graph, order)
  claim not has_unbuffered_loop(graph, buffers)

  prove every walk: Walk {
    if walk.is_chain(graph, buffers) { not walk.is_loop() }
  } by {
    prove order.has(walk.first())
    if walk.edges.size > 0 and order.find(walk.first()) is some(at) {
      chain_moves_forward(graph, buffers, order, walk, at)
    }
  }
}

// Why no chain's duration overflows: a chain passes no node twice, and all the nodes together fit.

spec fn duration_of(graph: Graph, nodes: [Int]) -> Int {
  nodes.sum(node => graph.nodes.get(node)?.duration else 0)
}

proof fn distinct_items_are_within_sum(amounts: [Int], picks: [Int]) {
  require every amount in amounts { amount >= 0 }
  require every at, pick in picks { 0 <= pick < amounts.size and not picks[..at].has(pick) }
  decreases picks.size
  claim picks.sum(pick => amounts.get(pick) else 0) <= amounts.sum()

  if picks.last() is some(last) {
    distinct_items_are_within_sum(amounts.with_item_at(last, 0), picks[..picks.size - 1])
  }
}

proof fn distinct_nodes_fit(graph: Graph, nodes: [Int]) {
  require every at, node in nodes { 0 <= node < graph.nodes.size and not nodes[..at].has(node) }
  claim duration_of(graph, nodes) <= Int.max_value()

  durations = graph.nodes.map(node => node.duration)
  distinct_items_are_within_sum(durations, nodes)
}
