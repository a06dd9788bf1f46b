// How shifting the nodes changes the total of buffers on a walk.

import ../graphs { Graph }
import ../search_words { has_buffered_self_edges }
import ../walks { Walk, fits, has_unbuffered_loop, has_no_negative_count, is_legal, shifted }

// The shifts of the nodes along the way cancel out.
pub proof fn only_the_ends_matter(graph: Graph, shifts: [Int], walk: Walk) {
  require shifts.size == graph.nodes.size, walk.is_in(graph)
  decreases walk.edges.size
  claim walk.total(shifted(graph, shifts))
    == walk.total(graph.buffers()) + shifts[walk.last()] - shifts[walk.first()]

  if walk.edges.size > 0 {
    only_the_ends_matter(graph, shifts, Walk { nodes: walk.nodes[1..], edges: walk.edges[1..] })
  }
}

pub proof fn chain_has_total_of_zero(graph: Graph, buffers: [Int], walk: Walk) {
  require buffers.size == graph.edges.size, walk.is_in(graph), every count in buffers { count >= 0 }
  claim walk.total(buffers) >= 0
  claim walk.is_chain(graph, buffers) == (walk.total(buffers) == 0)
}

pub proof fn no_loop_is_emptied(graph: Graph, shifts: [Int]) {
  require shifts.size == graph.nodes.size, has_no_negative_count(graph, shifts)
  require not has_unbuffered_loop(graph, graph.buffers())
  claim not has_unbuffered_loop(graph, shifted(graph, shifts))

  prove every walk: Walk {
    if walk.is_chain(graph, shifted(graph, shifts)) { not walk.is_loop() }
  } by {
    only_the_ends_matter(graph, shifts, walk)
  }
}

pub proof fn totals_are_kept(graph: Graph, shifts: [Int]) {
  require is_legal(graph, shifts)
  claim every walk: Walk {
    if walk.is_in(graph) and (walk.is_loop() or walk.joins_pins(graph)) {
      walk.total(shifted(graph, shifts)) == walk.total(graph.buffers())
    }
  } by {
    only_the_ends_matter(graph, shifts, walk)
  }
}

pub proof fn self_edges_are_loops(graph: Graph) {
  claim has_buffered_self_edges(graph) or has_unbuffered_loop(graph, graph.buffers())

  if graph.edges.find_where(edge => edge.from == edge.to and edge.buffers == 0) is some(at) {
    walk = Walk { nodes: [graph.edges[at].from, graph.edges[at].to], edges: [at] }
    prove walk.is_chain(graph, graph.buffers()) and walk.is_loop()
  }
}

pub proof fn walk_extends(graph: Graph, walk: Walk, at: Int) {
  require walk.is_in(graph), 0 <= at < graph.edges.size, graph.edges[at].from == walk.last()

  spec longer = followed_by(graph, walk, at)
  claim longer.is_in(graph)
    and longer.first() == walk.first()
    and longer.last() == graph.edges[at].to
  claim longer.duration(graph) == walk.duration(graph) + graph.nodes[graph.edges[at].to].duration
  claim longer.total(graph.buffers()) == walk.total(graph.buffers()) + graph.edges[at].buffers
}

pub spec fn followed_by(graph: Graph, walk: Walk, at: Int) -> Walk {
  require 0 <= at < graph.edges.size

  Walk { nodes: walk.nodes + [graph.edges[at].to], edges: walk.edges + [at] }
}

pub proof fn every_node_fits(graph: Graph, buffers: [Int], length: Int) {
  require fits(graph, buffers, length)
  claim every at, node in graph.nodes { node.duration <= length } by {
    walk = Walk { nodes: [at], edges: [] }
    prove walk.is_chain(graph, buffers) and walk.duration(graph) == node.duration
  }
}
