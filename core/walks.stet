// The words that the public claims in retiming.stet are written in. Nothing here is compiled, and
// the code calls none of it.

import ./graphs { Graph, Route, share_line }

// Like a Route, but of any length. A walk may pass a node or an edge more than once.
pub spec data Walk { nodes: List<Int>, edges: List<Int> }

pub spec fn walk_of(route: Route) -> Walk { Walk { nodes: route.nodes, edges: route.edges } }

pub spec fn Walk.first(self) -> Int { @nodes.get(0) else -1 }

pub spec fn Walk.last(self) -> Int { @nodes.get(@edges.size) else -1 }

pub spec fn Walk.is_loop(self) -> Bool { @edges.size > 0 and @first() == @last() }

// Whether the walk follows the graph's edges.
pub spec fn Walk.is_in(self, graph: Graph) -> Bool {
  @nodes.size == @edges.size + 1
    and (every node in @nodes { 0 <= node < graph.nodes.size })
    and every step, at in @edges {
      0 <= at < graph.edges.size
        and graph.edges[at].from == @nodes[step]
        and graph.edges[at].to == @nodes[step + 1]
    }
}

// Whether the walk follows the graph's edges and meets no buffer, given each edge's count.
pub spec fn Walk.is_chain(self, graph: Graph, buffers: [Int]) -> Bool {
  @is_in(graph) and every at in @edges { buffers.get(at) == 0 }
}

pub spec fn Walk.duration(self, graph: Graph) -> Int {
  @nodes.sum(node => graph.nodes.get(node)?.duration else 0)
}

pub spec fn is_unbuffered_loop(graph: Graph, buffers: [Int], route: Route) -> Bool {
  walk_of(route).is_chain(graph, buffers) and walk_of(route).is_loop()
}

// Whether a loop's nodes are all different, apart from the last, which is its first again.
pub spec fn passes_no_node_twice(route: Route) -> Bool {
  every a in 0..route.nodes.size - 1 {
    every b in 0..a { route.nodes[a] != route.nodes[b] }
  }
}

pub spec fn has_unbuffered_loop(graph: Graph, buffers: [Int]) -> Bool {
  any walk: Walk { walk.is_chain(graph, buffers) and walk.is_loop() }
}

// Whether no unbuffered chain takes longer than `length`.
pub spec fn fits(graph: Graph, buffers: [Int], length: Int) -> Bool {
  every walk: Walk {
    if walk.is_chain(graph, buffers) { walk.duration(graph) <= length }
  }
}

// Whether the chain takes `length`, and no other takes longer.
pub spec fn sets_pace(graph: Graph, buffers: [Int], chain: Route, length: Int) -> Bool {
  if graph.nodes.size == 0 {
    return length == 0 and chain.nodes == [] and chain.edges == []
  }

  walk_of(chain).is_chain(graph, buffers)
    and walk_of(chain).duration(graph) == length
    and fits(graph, buffers, length)
}

// The total of buffers that a walk meets, given each edge's count.
pub spec fn Walk.total(self, buffers: [Int]) -> Int { @edges.sum(at => buffers.get(at) else 0) }

pub spec fn Walk.joins_pins(self, graph: Graph) -> Bool {
  graph.nodes.get(@first())?.is_pinned == true and graph.nodes.get(@last())?.is_pinned == true
}

// Each edge's count once the nodes have been shifted.
pub spec fn shifted(graph: Graph, shifts: [Int]) -> [Int] {
  require shifts.size == graph.nodes.size
  claim result.size == graph.edges.size
  claim every at, edge in graph.edges {
    result[at] == edge.buffers + shifts[edge.to] - shifts[edge.from]
  }

  graph.edges.map(
    edge => edge.buffers + (shifts.get(edge.to) else 0) - (shifts.get(edge.from) else 0)
  )
}

pub spec fn has_no_negative_count(graph: Graph, shifts: [Int]) -> Bool {
  shifts.size == graph.nodes.size and every count in shifted(graph, shifts) { count >= 0 }
}

pub spec fn is_legal(graph: Graph, shifts: [Int]) -> Bool {
  has_no_negative_count(graph, shifts) and every at, node in graph.nodes {
    if node.is_pinned { shifts[at] == 0 }
  }
}

// Any other choice of shifts, however large.
pub spec data Rival { shifts: List<Int> }

pub spec fn Rival.achieves(self, graph: Graph, length: Int) -> Bool {
  @shifts.size == graph.nodes.size
    and is_legal(graph, @shifts)
    and fits(graph, shifted(graph, @shifts), length)
}

// Whether some legal retiming has a round of at most `length`.
pub spec fn is_feasible(graph: Graph, length: Int) -> Bool {
  any rival: Rival { rival.achieves(graph, length) }
}

// The largest count among the edges on the same delay line as the edge `at`.
pub spec fn line_length(graph: Graph, buffers: [Int], at: Int) -> Int {
  opaque

  claim result >= 0
  claim every tap, count in buffers { count <= result or not share_line(graph.edges, at, tap) }
  claim result == 0
    or any tap, count in buffers { count == result and share_line(graph.edges, at, tap) }

  last = buffers.size - 1
  if last < 0 { return 0 }
  before = line_length(graph, buffers[..last], at)
  if share_line(graph.edges, at, last) { max(before, buffers[last]) } else { before }
}

// The memory of the line whose first edge is `at`, or 0 if that isn't a line's first edge.
pub spec fn line_memory(graph: Graph, buffers: [Int], at: Int) -> Int {
  edge = graph.edges.get(at) else return 0
  if any earlier in 0..at { share_line(graph.edges, earlier, at) } { return 0 }
  edge.width * line_length(graph, buffers, at)
}

pub spec fn memory_of(graph: Graph, buffers: [Int]) -> Int {
  range_list(0, graph.edges.size).sum(at => line_memory(graph, buffers, at))
}

// Whether every legal retiming with a round of at most `length` takes at least this much memory.
pub spec fn needs_memory(graph: Graph, length: Int, memory: Int) -> Bool {
  every rival: Rival {
    if rival.achieves(graph, length) { memory_of(graph, shifted(graph, rival.shifts)) >= memory }
  }
}

pub spec fn can_be_costed(graph: Graph) -> Bool {
  graph.edges.sum(edge => edge.width) <= 1_000_000_000
    and graph.edges.sum(edge => edge.buffers) + graph.nodes.size <= 1_000_000_000
}
