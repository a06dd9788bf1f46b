// A computation graph, checked once as it's built.

// A step of the computation. Pin the inputs and outputs, so that their timing doesn't change.
pub data Node { duration: Int, is_pinned: Bool = false }

// Carries a value between two nodes, which are given by their positions in the list of nodes. Each
// buffer holds the value back for one round.
pub data Edge {
  from: Int,
  to: Int,
  buffers: Int = 0,
  // The memory that one of its buffers takes, in any unit.
  width: Int = 1,
  // Which of its starting node's values it carries. Edges that leave the same node with the same
  // signal are taps on one delay line. An edge with no signal has a line of its own.
  signal: Int? = none,
}

// The part of an edge that affects timing.
internal data Hop { from: Int, to: Int, buffers: Int }

// A way through a graph, by positions in its lists. `edges[i]` leads from `nodes[i]` to
// `nodes[i + 1]`. A route that's a loop ends with the node that it begins with.
pub data Route { nodes: List<Int>, edges: List<Int> }

Route is Shown {
  fn text(self) -> Text { @nodes.map(node => "{node}").join(" -> ") }
}

// Each case that holds a number holds the position of the node or edge at fault.
pub type InvalidGraph =
  | negative_duration(Int)
  | total_duration_too_large
  | unknown_node(Int)
  | negative_buffers(Int)
  | too_many_buffers(Int)
  | negative_width(Int)
  | width_differs_from_line(Int)

InvalidGraph is Shown {
  fn text(self) -> Text {
    match self {
      :negative_duration(node) => "node {node} has a negative duration"
      :total_duration_too_large => "the durations add up to more than an Int can hold"
      :unknown_node(edge) => "edge {edge} names a node that doesn't exist"
      :negative_buffers(edge) => "edge {edge} has a negative count of buffers"
      :too_many_buffers(edge) => "edge {edge} has so many buffers that its count could overflow"
      :negative_width(edge) => "edge {edge} has a negative width"
      :width_differs_from_line(edge) =>
        "edge {edge} differs in width from the first edge on its line"
    }
  }
}

pub type Graph {
  pub readonly nodes: List<Node>,
  pub readonly edges: List<Edge>,
  // For each node, the positions of the edges that leave it.
  pub readonly outgoing: List<List<Int>>,
  // The positions of the pinned nodes.
  pub readonly pins: List<Int>,
  // For each edge, its delay line, which is known by the position of the first edge on it.
  pub readonly lines: List<Int>,
  // The edges again, more tightly packed. Retiming a large graph mostly waits for these to load.
  internal readonly hops: List<Hop>,
}
  claim every node in @nodes { node.duration >= 0 }
  claim @nodes.sum(node => node.duration) <= Int.max_value()
  claim every edge in @edges { is_valid_edge(edge, @nodes.size) }
  claim @outgoing.size == @nodes.size
  claim every node, leaving in @outgoing {
    every at in leaving { 0 <= at < @edges.size and @edges[at].from == node }
  }
  claim every at, edge in @edges { @outgoing[edge.from].has(at) }
  claim every pin in @pins { 0 <= pin < @nodes.size and @nodes[pin].is_pinned }
  claim every at, node in @nodes {
    if node.is_pinned { @pins.has(at) }
  }
  claim are_lines_of(@edges, @lines)
  claim @hops.size == @edges.size
  claim every at, edge in @edges {
    @hops[at].from == edge.from and @hops[at].to == edge.to and @hops[at].buffers == edge.buffers
  }

pub spec fn is_valid_edge(edge: Edge, node_count: Int) -> Bool {
  0 <= edge.from < node_count
    and 0 <= edge.to < node_count
    and 0 <= edge.buffers <= Int.max_value() - node_count
    and edge.width >= 0
}

// Whether the edges at these two positions are on the same delay line.
pub spec fn share_line(edges: [Edge], a: Int, b: Int) -> Bool {
  0 <= a < edges.size
    and 0 <= b < edges.size
    and (a == b
      or (edges[a].signal is not none
        and edges[a].signal == edges[b].signal
        and edges[a].from == edges[b].from))
}

// Whether `first` is the first edge on the same line as the edge `at`.
pub spec fn begins_line(edges: [Edge], first: Int, at: Int) -> Bool {
  share_line(edges, first, at) and every earlier in 0..first { not share_line(edges, earlier, at) }
}

pub spec fn are_lines_of(edges: [Edge], lines: [Int]) -> Bool {
  lines.size == edges.size and every at, line in lines { begins_line(edges, line, at) }
}

spec fn are_valid_edges(edges: [Edge], node_count: Int) -> Bool {
  every at, edge in edges {
    is_valid_edge(edge, node_count) and every earlier in 0..at {
      if share_line(edges, earlier, at) { edges[earlier].width == edge.width }
    }
  }
}

spec fn are_valid_nodes(nodes: [Node]) -> Bool {
  (every node in nodes { node.duration >= 0 })
    and nodes.sum(node => node.duration) <= Int.max_value()
}

spec fn has_fault(nodes: [Node], edges: [Edge], fault: InvalidGraph) -> Bool {
  match fault {
    :negative_duration(at) => nodes.get(at) is some(node) and node.duration < 0
    :total_duration_too_large => nodes.sum(node => max(node.duration, 0)) > Int.max_value()
    :unknown_node(at) =>
      edges.get(at) is some(edge) and (nodes.get(edge.from) is none or nodes.get(edge.to) is none)
    :negative_buffers(at) => edges.get(at) is some(edge) and edge.buffers < 0
    :too_many_buffers(at) =>
      edges.get(at) is some(edge) and edge.buffers + nodes.size > Int.max_value()
    :negative_width(at) => edges.get(at) is some(edge) and edge.width < 0
    :width_differs_from_line(at) => any first in 0..at {
      begins_line(edges, first, at) and edges[first].width != edges[at].width
    }
  }
}

pub fn Graph.new(take nodes: List<Node>, take edges: List<Edge>) -> Graph fails InvalidGraph {
  claim terminates
  claim never panics
  claim succeeds == (are_valid_nodes(nodes) and are_valid_edges(edges, nodes.size))
  claim if succeeds { result.nodes == nodes and result.edges == edges }
  claim if fails InvalidGraph(fault) { has_fault(nodes, edges, fault) }

  check_nodes(nodes)
  lines = find_lines(edges)
  check_edges(edges, lines, nodes.size)

  var outgoing = List.filled(nodes.size, List<Int>())
  for at, edge in edges {
    invariant every each in 0..at { outgoing[edges[each].from].has(each) }

    outgoing[edge.from].push(at)
  }

  var pins = List<Int>()
  for at, node in nodes {
    invariant every each in 0..at {
      if nodes[each].is_pinned { pins.has(each) }
    }

    if node.is_pinned { pins.push(at) }
  }

  hops = edges.map(edge => Hop { from: edge.from, to: edge.to, buffers: edge.buffers })
  Graph { nodes, edges, outgoing, pins, lines, hops }
}

// The count of buffers on each edge, before any retiming.
pub fn Graph.buffers(self) -> List<Int> {
  claim result.size == @edges.size and every at, edge in @edges { result[at] == edge.buffers }

  @edges.map(edge => edge.buffers)
}

// The count of buffers on each edge, once the nodes have been shifted.
pub fn buffers_after(graph: Graph, shifts: [Int]) -> List<Int> {
  proved require shifts.size == graph.nodes.size
  proved require every edge in graph.edges {
    0 <= edge.buffers + shifts[edge.to] - shifts[edge.from] <= Int.max_value()
  }

  claim never panics
  claim result.size == graph.edges.size
  claim every at, edge in graph.edges {
    result[at] == edge.buffers + shifts[edge.to] - shifts[edge.from]
  }

  graph.edges.map(edge => edge.buffers + (shifts[edge.to] - shifts[edge.from]))
}

fn check_nodes(nodes: [Node]) fails InvalidGraph {
  claim succeeds == are_valid_nodes(nodes)

  // No chain takes longer than all the nodes together, so if that fits, every round length does.
  var total = 0
  for at, node in nodes {
    if node.duration < 0 { fail :negative_duration(at) }
    total = total.checked_add(node.duration) else fail :total_duration_too_large
  }
}

fn find_lines(edges: [Edge]) -> List<Int> {
  claim are_lines_of(edges, result)

  var lines = List<Int>(), first_taps = Map<(Int, Int), Int>()
  for at, edge in edges {
    invariant lines.size == at and every done, line in lines { begins_line(edges, line, done) }
    invariant every done in 0..at {
      if edges[done].signal is some(signal) {
        first_taps.get((edges[done].from, signal)) == lines[done]
      }
    }

    invariant every key, first in first_taps {
      0 <= first < at and edges[first].from == key.0 and edges[first].signal == key.1
    }

    match edge.signal {
      some(signal) => lines.push(first_taps.get_or_insert((edge.from, signal), at))
      none => lines.push(at)
    }
  }

  lines
}

fn check_edges(edges: [Edge], lines: [Int], node_count: Size) fails InvalidGraph {
  proved require are_lines_of(edges, lines)
  claim succeeds == are_valid_edges(edges, node_count)

  for at, edge in edges {
    if not (0 <= edge.from < node_count and 0 <= edge.to < node_count) { fail :unknown_node(at) }
    if edge.buffers < 0 { fail :negative_buffers(at) }

    // Retiming adds fewer buffers to an edge than there are nodes.
    if edge.buffers > Int.max_value() - node_count { fail :too_many_buffers(at) }
    if edge.width < 0 { fail :negative_width(at) }
    if edge.width != edges[lines[at]].width { fail :width_differs_from_line(at) }
  }
}
