// Finds the longest chain of work that has no buffer in it, or a loop that has none.
//
// The functions here take the counts of buffers apart from the graph, so that they serve both
// before and after a retiming.

part lemmas/chains

import ./graphs { Graph, Route }
import ./walks {
  Walk, fits, has_unbuffered_loop, is_unbuffered_loop, passes_no_node_twice, sets_pace, walk_of,
}

// How long a round takes, and a chain that takes that long. The chain is empty only if the graph
// is.
pub data Pace { round_length: Int, chain: Route }

// Every node on this loop would wait for its own result, and no retiming can add a buffer to it.
pub data UnbufferedLoop { route: Route }

UnbufferedLoop is Shown {
  fn text(self) -> Text { "the loop {@route} has no buffer" }
}

// The longest unbuffered chain that begins at some node: its duration, and its first edge.
data Onward { duration: Int, edge: Int? }

type Visit = not_yet | on_trail | done

pub fn find_pace(graph: Graph, buffers: [Int]) -> Pace fails UnbufferedLoop {
  proved require buffers.size == graph.edges.size
  claim terminates
  claim never panics
  claim fails == has_unbuffered_loop(graph, buffers)
  claim if fails UnbufferedLoop { route } { is_unbuffered_loop(graph, buffers, route) }
  claim if fails UnbufferedLoop { route } { passes_no_node_twice(route) }
  claim if succeeds { sets_pace(graph, buffers, result.chain, result.round_length) }

  order = successors_first(graph, buffers)
  proof order_rules_out_loops(graph, buffers, order)
  onward = longest_onward(graph, buffers, order)
  start = onward.find_max_by(each => each.duration)
    else return Pace { round_length: 0, chain: Route { nodes: [], edges: [] } }

  prove fits(graph, buffers, onward[start].duration) by {
    prove every walk: Walk {
      if walk.is_chain(graph, buffers) { walk.duration(graph) <= onward[start].duration }
    } by {
      chain_is_within_onward(graph, buffers, onward, walk)
    }
  }

  var chain = Route { nodes: [start], edges: [] }, node = start
  while onward[node].edge is some(edge) {
    decreases order.find(node) else 0
    invariant walk_of(chain).is_chain(graph, buffers) and walk_of(chain).last() == node
    invariant walk_of(chain).duration(graph) + onward[node].duration - graph.nodes[node].duration
      == onward[start].duration

    node = graph.hops[edge].to
    chain.edges.push(edge)
    chain.nodes.push(node)
  }

  Pace { round_length: onward[start].duration, chain }
}

// Orders the nodes so that each comes after all those that its unbuffered edges lead to. It's a
// depth-first search that keeps its own trail, since a chain can be far deeper than the call stack.
fn successors_first(graph: Graph, buffers: [Int]) -> List<Int> fails UnbufferedLoop {
  proved require buffers.size == graph.edges.size
  claim terminates
  claim never panics
  claim if fails UnbufferedLoop { route } { is_unbuffered_loop(graph, buffers, route) }
  claim if fails UnbufferedLoop { route } { passes_no_node_twice(route) }
  claim if succeeds {
    has_successors_first(graph, buffers, result) and has_every_node(graph, result)
  }

  var order = List<Int>()
  var visits = List.filled(graph.nodes.size, Visit.not_yet)
  var edges_tried = List.filled(graph.nodes.size, 0)
  var trail = Route { nodes: [], edges: [] }
  for root in 0..graph.nodes.size {
    if visits[root] != :not_yet { continue }
    visits[root] = :on_trail
    trail.nodes.push(root)
    while trail.nodes.last() is some(node) {
      decreases (
        visits.count(visit => visit == :not_yet),
        trail.nodes.size,
        untried_at_end(graph, edges_tried, trail),
      )
      invariant is_sound(graph, buffers, visits, edges_tried, trail, order)
      invariant visits[root] != :not_yet and every earlier in 0..root { visits[earlier] == :done }

      if edges_tried[node] == graph.outgoing[node].size {
        visits[node] = :done
        order.push(node)
        _ = trail.nodes.pop()
        _ = trail.edges.pop()
        continue
      }

      edge = graph.outgoing[node][edges_tried[node]]
      next = graph.hops[edge].to
      if buffers[edge] != 0 or visits[next] == :done {
        edges_tried[node] += 1
        continue
      }

      // The edge is tried again once its end is done.
      trail.edges.push(edge)
      trail.nodes.push(next)
      if visits[next] == :on_trail { fail UnbufferedLoop { route: loop_at_end(trail) } }
      visits[next] = :on_trail
    }
  }

  order
}

// Given a trail that has just come back to one of its nodes, drops the part that led to the loop.
fn loop_at_end(trail: Route) -> Route {
  start = trail.nodes.find(trail.nodes[trail.edges.size]) else panic("the last node is in the list")
  Route { nodes: trail.nodes[start..], edges: trail.edges[start..] }
}

fn longest_onward(graph: Graph, buffers: [Int], order: [Int]) -> List<Onward> {
  proved require buffers.size == graph.edges.size
  proved require has_successors_first(graph, buffers, order), has_every_node(graph, order)
  claim never panics
  claim is_all_best(graph, buffers, result)

  var onward = graph.nodes.map(node => Onward { duration: node.duration, edge: none })
  for at, node in order {
    invariant every done in order[..at] { is_best(graph, buffers, onward, done, onward[done]) }
    invariant every done in order[..at] { onward[done].duration <= duration_of(graph, order[..at]) }

    proof distinct_nodes_fit(graph, order[..at + 1])
    onward[node] = best_step(graph, buffers, onward, node)
  }

  onward
}

// The longest chain from a node, given the longest from each of its successors.
fn best_step(graph: Graph, buffers: [Int], onward: [Onward], node: Int) -> Onward {
  proved require buffers.size == graph.edges.size, onward.size == graph.nodes.size
  proved require 0 <= node < graph.nodes.size
  proved require every at, edge in graph.edges {
    if is_step(graph, buffers, node, at) {
      0 <= onward[edge.to].duration <= Int.max_value() - graph.nodes[node].duration
    }
  }

  claim never panics
  claim is_best(graph, buffers, onward, node, result)

  var best = Onward { duration: graph.nodes[node].duration, edge: none }
  for tried, edge in graph.outgoing[node] {
    invariant every earlier in graph.outgoing[node][..tried] {
      if buffers[earlier] == 0 {
        best.duration >= graph.nodes[node].duration + onward[graph.edges[earlier].to].duration
      }
    }

    if buffers[edge] != 0 { continue }
    duration = graph.nodes[node].duration + onward[graph.hops[edge].to].duration
    if duration > best.duration { best = Onward { duration, edge } }
  }

  best
}
