// Lists the constraints that keep a round within a limit: each route that takes longer than the
// limit has to keep a buffer.
//
// Between two nodes, only the routes with the fewest buffers can be emptied, and only the longest
// of those matters. A route needn't be followed once it has overrun.

part lemmas/overruns

import ./costs { max_total }
import ./differences { Constraint, are_met, item }
import ./graphs { Graph }
import ./lemmas/totals
import ./ordering
import ./problems { are_valid }
import ./walks { Rival, Walk, can_be_costed, fits, has_no_negative_count, shifted }

// The most pressing route found from some origin to a node. Its `duration` is none if it overruns.
data Reach { buffers: Int, duration: Int? }

// A node whose edges are to be followed. Taking the fewest buffers first, and then the nodes that
// are furthest upstream, settles each node at its first visit.
data Waiting { buffers: Int, rank: Int, node: Int }

// A node is pending if its reach has changed since its edges were last followed.
data Search { reaches: List<Reach?>, is_pending: List<Bool>, queue: Heap<Waiting> }

// Shifts that leave no count negative fit the limit exactly if they meet these constraints.
pub fn constraints(graph: Graph, limit: Int) -> List<Constraint> {
  proved require can_be_costed(graph), every node in graph.nodes { node.duration <= limit }
  claim terminates
  claim never panics
  claim are_valid(result, graph.nodes.size)
  claim every rival: Rival {
    if has_no_negative_count(graph, rival.shifts) {
      are_met(result, rival.shifts) == fits(graph, shifted(graph, rival.shifts), limit)
    }
  }

  var ranks = List.filled(graph.nodes.size, 0)
  for rank, node in ordering.flow_order(graph) { ranks[node] = rank }

  var found = List<Constraint>()
  for origin in 0..graph.nodes.size {
    invariant are_valid(found, graph.nodes.size) and decide_fit(graph, limit, found, 0, origin)

    found.append(constraints_from(graph, limit, ranks, origin))
  }

  prove every rival: Rival {
    if has_no_negative_count(graph, rival.shifts) and are_met(found, rival.shifts) {
      fits(graph, shifted(graph, rival.shifts), limit)
    }
  } by {
    fits_from_every_origin(graph, limit, rival.shifts)
  }

  found
}

fn constraints_from(graph: Graph, limit: Int, ranks: [Int], origin: Int) -> List<Constraint> {
  proved require can_explore(graph, limit, ranks, origin)
  claim terminates
  claim never panics
  claim are_valid(result, graph.nodes.size) and decide_fit(graph, limit, result, origin, origin + 1)

  reaches = explore(graph, limit, ranks, origin)
  var found = List<Constraint>()
  for node, entry in reaches {
    invariant every rival: Rival {
      are_met(found, rival.shifts) == keep_buffers(origin, reaches[..node], rival.shifts)
    }

    if entry is some(reach) and reach.duration is none {
      found.push(Constraint { from: origin, to: node, gap: 1 - reach.buffers })
    }
  }

  prove every rival: Rival {
    if has_no_negative_count(graph, rival.shifts) {
      if are_met(found, rival.shifts) {
        fits_from(graph, limit, origin, rival.shifts)
      } else {
        not fits(graph, shifted(graph, rival.shifts), limit)
      }
    }
  } by {
    reaches_decide_fit(graph, limit, origin, reaches, rival.shifts)
  }

  found
}

// The most pressing route from the origin to each node, by Dijkstra's method.
fn explore(graph: Graph, limit: Int, ranks: [Int], origin: Int) -> List<Reach?> {
  proved require can_explore(graph, limit, ranks, origin)
  claim terminates
  claim never panics
  claim is_explored(graph, limit, origin, result)

  var search = Search {
    reaches: List.filled(graph.nodes.size, none),
    is_pending: List.filled(graph.nodes.size, false),
    queue: Heap(),
  }

  lone = Reach { buffers: 0, duration: graph.nodes[origin].duration }
  proof lone_reach_is_real(graph, limit, origin, lone)
  search.offer(origin, ranks[origin], lone, proof_only(limit))
  loop {
    invariant has_begun(graph, limit, origin, search.reaches) and search.queues_all_pending()
    invariant every at, edge in graph.edges {
      search.is_pending[edge.from] or is_followed(graph, search.reaches, at)
    }

    decreases (
      room(search.reaches, limit).0,
      room(search.reaches, limit).1,
      room(search.reaches, limit).2,
      search.queue.size,
    )

    proof room_is_never_negative(graph, limit, origin, search.reaches)
    node = search.next_pending() else break
    search.follow_edges(graph, limit, ranks, node, proof_only(origin))
  }

  search.reaches
}

fn Search.next_pending(edit self) -> Int? {
  proved require @queues_all_pending()
  claim terminates
  claim never panics
  claim @queues_all_pending() and @reaches == old @reaches
  claim if result is some(node) {
    0 <= node < @reaches.size
      and @reaches[node] is not none
      and @is_pending == (old @is_pending).with_item_at(node, false)
      and @queue.size < (old @queue).size
  } else {
    @is_pending == old @is_pending and not @is_pending.has(true)
  }

  loop {
    invariant @queues_all_pending() and @queue.size <= (old @queue).size
    decreases @queue.size

    node = try @queue.pop(is_sooner)?.node
    if @is_pending[node] {
      @is_pending[node] = false
      return node
    }
  }
}

fn Search.follow_edges(
  edit self,
  graph: Graph,
  limit: Int,
  ranks: [Int],
  node: Int,
  origin: ProofOnly<Int>,
) {
  proved require can_explore(graph, limit, ranks, origin), has_begun(graph, limit, origin, @reaches)
  proved require @queues_all_pending(), 0 <= node < @reaches.size, @reaches[node] is not none
  proved require every at, edge in graph.edges {
    edge.from == node or @is_pending[edge.from] or is_followed(graph, @reaches, at)
  }

  claim never panics
  claim has_begun(graph, limit, origin, @reaches) and @queues_all_pending()
  claim every at, edge in graph.edges { @is_pending[edge.from] or is_followed(graph, @reaches, at) }
  claim identical(self, old self) or room(@reaches, limit) < room(old @reaches, limit)

  source = @reaches[node] else panic("a pending node has been reached")
  so_far = source.duration else return
  for done, at in graph.outgoing[node] {
    invariant has_begun(graph, limit, origin, @reaches) and @queues_all_pending()
    invariant every other, edge in graph.edges {
      edge.from == node or @is_pending[edge.from] or is_followed(graph, @reaches, other)
    }

    invariant @is_pending[node]
      or (@reaches[node] == source
        and every other in graph.outgoing[node][..done] { is_followed(graph, @reaches, other) })
    invariant source.is_in_range(limit, count_reached(@reaches))
    invariant identical(self, old self) or room(@reaches, limit) < room(old @reaches, limit)

    next = graph.hops[at].to
    duration = graph.nodes[next].duration
    reach = Reach {
      buffers: source.buffers + graph.hops[at].buffers,
      duration: if so_far <= limit - duration { so_far + duration } else { none },
    }

    proof longer_reach_is_real(graph, limit, origin, source, at, reach)
    @offer(next, ranks[next], reach, proof_only(limit))
  }
}

// Keeps this route to a node if it's the most pressing so far.
fn Search.offer(edit self, node: Int, rank: Int, reach: Reach, limit: ProofOnly<Int>) {
  proved require @queues_all_pending(), 0 <= node < @reaches.size
  proved require if @reaches[node] is some(known) { (known.duration else limit) <= limit }
  claim never panics
  claim @queues_all_pending()
  claim count_reached(@reaches) == count_reached(old @reaches) + Int((old @reaches)[node] is none)
  claim if (old @reaches)[node] is some(known) and not reach.outdoes(known) {
    identical(self, old self)
  } else {
    @reaches == (old @reaches).with_item_at(node, reach)
      and @is_pending == (old @is_pending).with_item_at(node, true)
      and room(@reaches, limit) < room(old @reaches, limit)
  }

  if @reaches[node] is some(known) and not reach.outdoes(known) { return }

  // A route that's only longer leaves the node's place in the queue as it is.
  is_in_place = @is_pending[node] and @reaches[node]?.buffers == reach.buffers
  @reaches[node] = reach
  @is_pending[node] = true
  if not is_in_place {
    @queue.push(Waiting { buffers: reach.buffers, rank, node }, is_sooner)
  }
}

fn is_sooner(a: Waiting, b: Waiting) -> Bool { (a.buffers, a.rank) < (b.buffers, b.rank) }

// Whether it has fewer buffers than the other, or as many and takes longer.
fn Reach.outdoes(self, other: Reach) -> Bool {
  if @buffers != other.buffers { return @buffers < other.buffers }
  shorter = other.duration else return false
  duration = @duration else return true
  duration > shorter
}
