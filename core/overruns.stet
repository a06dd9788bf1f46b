// Lists the constraints that keep a round within a limit: each route that takes longer than the
// limit has to keep a buffer.
//
// Between two nodes, only the routes with the fewest buffers can be emptied, and only the longest
// of those matters. A route needn't be followed once it has overrun.

import ./descent { Constraint }
import ./graphs { Graph }
import ./shortest

// The most pressing route found from some origin to a node. Its `duration` is none if it overruns.
data Reach { buffers: Int, duration: Int? }

// A node whose edges are to be followed. Taking the fewest buffers first, and then the nodes that
// are furthest upstream, settles each node at its first visit.
data Waiting { buffers: Int, rank: Int, node: Int }

// Shifts that leave no count negative fit the limit exactly if they meet these constraints. No
// single node may take longer than the limit.
pub fn constraints(graph: Graph, limit: Int) -> List<Constraint> {
  var ranks = List.filled(graph.nodes.size, 0)
  for rank, node in shortest.flow_order(graph) { ranks[node] = rank }

  var found = List<Constraint>()
  for origin in 0..graph.nodes.size {
    found.append(constraints_from(origin, explore(graph, limit, ranks, origin)))
  }

  found
}

fn constraints_from(origin: Int, reaches: [Reach?]) -> List<Constraint> {
  var found = List<Constraint>()
  for node, entry in reaches {
    if entry is some(reach) and reach.duration is none {
      found.push(Constraint { from: origin, to: node, gap: 1 - reach.buffers })
    }
  }

  found
}

// The most pressing route from the origin to each node, by Dijkstra's method.
fn explore(graph: Graph, limit: Int, ranks: [Int], origin: Int) -> List<Reach?> {
  var reaches = List<Reach?>.filled(graph.nodes.size, none)
  var is_pending = List.filled(graph.nodes.size, false), queue = Heap<Waiting>()
  reaches[origin] = Reach { buffers: 0, duration: graph.nodes[origin].duration }
  is_pending[origin] = true
  queue.push(Waiting { buffers: 0, rank: ranks[origin], node: origin }, is_sooner)
  loop {
    node = queue.pop(is_sooner)?.node else break
    if not is_pending[node] { continue }
    is_pending[node] = false
    source = reaches[node] else panic("a pending node has been reached")
    so_far = source.duration else continue
    for at in graph.outgoing[node] {
      next = graph.edges[at].to
      duration = graph.nodes[next].duration
      reach = Reach {
        buffers: source.buffers + graph.edges[at].buffers,
        duration: if so_far <= limit - duration { so_far + duration } else { none },
      }

      if reaches[next] is some(known) and not reach.outdoes(known) { continue }
      reaches[next] = reach
      is_pending[next] = true
      queue.push(Waiting { buffers: reach.buffers, rank: ranks[next], node: next }, is_sooner)
    }
  }

  reaches
}

fn is_sooner(a: Waiting, b: Waiting) -> Bool { (a.buffers, a.rank) < (b.buffers, b.rank) }

// Whether it has fewer buffers than the other, or as many and takes longer.
fn Reach.outdoes(self, other: Reach) -> Bool {
  if @buffers != other.buffers { return @buffers < other.buffers }
  shorter = other.duration else return false
  duration = @duration else return true
  duration > shorter
}
