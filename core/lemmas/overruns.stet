// The facts behind the claims of overruns.stet.

part of overruns

spec fn can_explore(graph: Graph, limit: Int, ranks: [Int], origin: Int) -> Bool {
  ranks.size == graph.nodes.size
    and 0 <= origin < graph.nodes.size <= max_total
    and graph.nodes[origin].duration <= limit
    and every edge in graph.edges { edge.buffers <= max_total }
}

spec fn Reach.describes(self, graph: Graph, limit: Int, walk: Walk) -> Bool {
  walk.is_in(graph) and walk.total(graph.buffers()) == @buffers and match @duration {
    some(duration) => walk.duration(graph) == duration
    none => walk.duration(graph) > limit
  }
}

spec fn Reach.is_real(self, graph: Graph, limit: Int, origin: Int, node: Int) -> Bool {
  opaque
  any walk: Walk {
    @describes(graph, limit, walk) and walk.first() == origin and walk.last() == node
  }
}

// Whether its numbers are no larger than those of a route with this many edges can be.
spec fn Reach.is_in_range(self, limit: Int, edge_count: Int) -> Bool {
  0 <= @buffers <= edge_count * max_total
    and if @duration is some(duration) { 0 <= duration <= limit }
}

spec fn count_reached(reaches: [Reach?]) -> Int { reaches.count(entry => entry is not none) }

spec fn are_real(graph: Graph, limit: Int, origin: Int, reaches: [Reach?]) -> Bool {
  reaches.size == graph.nodes.size and every node, entry in reaches {
    if entry is some(reach) {
      reach.is_real(graph, limit, origin, node) and reach.is_in_range(limit, count_reached(reaches))
    }
  }
}

// Whether the entry is at least as pressing as a route with these buffers and this duration.
spec fn covers(entry: Reach?, buffers: Int, duration: Int) -> Bool {
  entry is some(reach)
    and (reach.buffers < buffers
      or (reach.buffers == buffers and (reach.duration else duration) >= duration))
}

// Whether the route to an edge's start has been followed along it, unless it had overrun.
spec fn is_followed(graph: Graph, reaches: [Reach?], at: Int) -> Bool {
  require reaches.size == graph.nodes.size, 0 <= at < graph.edges.size

  edge = graph.edges[at]
  source = reaches[edge.from] else return true
  so_far = source.duration else return true
  covers(reaches[edge.to], source.buffers + edge.buffers, so_far + graph.nodes[edge.to].duration)
}

spec fn has_begun(graph: Graph, limit: Int, origin: Int, reaches: [Reach?]) -> Bool {
  are_real(graph, limit, origin, reaches)
    and 0 <= origin < reaches.size
    and covers(reaches[origin], 0, graph.nodes[origin].duration)
}

spec fn is_explored(graph: Graph, limit: Int, origin: Int, reaches: [Reach?]) -> Bool {
  has_begun(graph, limit, origin, reaches)
    and every at in 0..graph.edges.size { is_followed(graph, reaches, at) }
}

spec fn Search.queues_all_pending(self) -> Bool {
  @is_pending.size == @reaches.size
    and (every waiting in @queue.items() { 0 <= waiting.node < @reaches.size })
    and every node, is_pending in @is_pending {
      if is_pending {
        @reaches[node] is not none and any waiting in @queue.items() { waiting.node == node }
      }
    }
}

// How much more pressing the routes can get. Every change to one uses some.
spec fn room(reaches: [Reach?], limit: Int) -> (Int, Int, Int) {
  (
    reaches.size - count_reached(reaches),
    reaches.sum(entry => entry?.buffers else 0),
    reaches.sum(entry => if entry is some(reach) and reach.duration is some(duration) {
      limit + 1 - duration
    } else {
      0
    }),
  )
}

proof fn room_is_never_negative(graph: Graph, limit: Int, origin: Int, reaches: [Reach?]) {
  require are_real(graph, limit, origin, reaches)
  claim room(reaches, limit).0 >= 0 and room(reaches, limit).1 >= 0 and room(reaches, limit).2 >= 0
}

proof fn lone_reach_is_real(graph: Graph, limit: Int, origin: Int, reach: Reach) {
  require 0 <= origin < graph.nodes.size,
    reach.buffers == 0,
    reach.duration == graph.nodes[origin].duration
  claim reach.is_real(graph, limit, origin, origin)

  prove reach.describes(graph, limit, Walk { nodes: [origin], edges: [] })
}

proof fn longer_reach_is_real(
  graph: Graph,
  limit: Int,
  origin: Int,
  source: Reach,
  at: Int,
  reach: Reach,
) {
  require 0 <= at < graph.edges.size, source.is_real(graph, limit, origin, graph.edges[at].from)

  spec edge = graph.edges[at]
  spec total = (source.duration else 0) + graph.nodes[edge.to].duration

  require source.duration is not none, reach.buffers == source.buffers + edge.buffers
  require if reach.duration is some(duration) { duration == total } else { total > limit }

  claim reach.is_real(graph, limit, origin, edge.to)

  prove every walk: Walk {
    if source.describes(graph, limit, walk)
        and walk.first() == origin
        and walk.last() == edge.from {
      reach.is_real(graph, limit, origin, edge.to)
    }
  } by {
    totals.walk_extends(graph, walk, at)
  }
}

// Whether each route that overruns still has a buffer after these shifts.
spec fn keep_buffers(origin: Int, reaches: [Reach?], shifts: [Int]) -> Bool {
  every node, entry in reaches {
    if entry is some(reach) and reach.duration is none {
      reach.buffers + item(shifts, node) - item(shifts, origin) >= 1
    }
  }
}

proof fn real_reach_keeps_buffers(
  graph: Graph,
  limit: Int,
  origin: Int,
  node: Int,
  reach: Reach,
  shifts: [Int],
) {
  require reach.is_real(graph, limit, origin, node), has_no_negative_count(graph, shifts)

  spec kept = reach.buffers + item(shifts, node) - item(shifts, origin)
  spec needed = if reach.duration is none and fits(graph, shifted(graph, shifts), limit) {
    1
  } else {
    0
  }

  claim kept >= needed

  prove every walk: Walk {
    if reach.describes(graph, limit, walk) and walk.first() == origin and walk.last() == node {
      kept >= needed
    }
  } by {
    totals.only_the_ends_matter(graph, shifts, walk)
  }
}

// An emptied chain had the fewest buffers of any route between its ends. So the route that was
// found is emptied too, and can't have overrun.
proof fn chain_is_within_reach(
  graph: Graph,
  limit: Int,
  reaches: [Reach?],
  shifts: [Int],
  walk: Walk,
) {
  require is_explored(graph, limit, walk.first(), reaches), has_no_negative_count(graph, shifts)
  require keep_buffers(walk.first(), reaches, shifts), walk.is_chain(graph, shifted(graph, shifts))
  decreases walk.edges.size
  claim reaches[walk.last()] is some(reach)
    and reach.buffers == shifts[walk.first()] - shifts[walk.last()]
    and reach.duration is some(duration)
    and walk.duration(graph) <= duration

  if walk.edges.size > 0 {
    chain_is_within_reach(graph, limit, reaches, shifts, Walk {
      nodes: walk.nodes[..walk.edges.size],
      edges: walk.edges[..walk.edges.size - 1],
    })
  }

  if reaches[walk.last()] is some(found) {
    real_reach_keeps_buffers(graph, limit, walk.first(), walk.last(), found, shifts)
  }
}

// Whether no unbuffered chain that begins at the origin takes longer than the limit.
spec fn fits_from(graph: Graph, limit: Int, origin: Int, shifts: [Int]) -> Bool {
  opaque
  shifts.size == graph.nodes.size and every walk: Walk {
    if walk.is_chain(graph, shifted(graph, shifts)) and walk.first() == origin {
      walk.duration(graph) <= limit
    }
  }
}

proof fn fits_from_every_origin(graph: Graph, limit: Int, shifts: [Int]) {
  require shifts.size == graph.nodes.size
  require every origin in 0..graph.nodes.size { fits_from(graph, limit, origin, shifts) }
  claim fits(graph, shifted(graph, shifts), limit)

  prove every walk: Walk {
    if walk.is_chain(graph, shifted(graph, shifts)) { walk.duration(graph) <= limit }
  } by {
    prove fits_from(graph, limit, walk.first(), shifts)
  }
}

// Whether every retiming that fits meets the constraints, and they're enough to make the chains
// from the nodes in `from..to` fit.
spec fn decide_fit(graph: Graph, limit: Int, found: [Constraint], from: Int, to: Int) -> Bool {
  every rival: Rival {
    if has_no_negative_count(graph, rival.shifts) {
      if are_met(found, rival.shifts) {
        every origin in from..to { fits_from(graph, limit, origin, rival.shifts) }
      } else {
        not fits(graph, shifted(graph, rival.shifts), limit)
      }
    }
  }
}

proof fn reaches_decide_fit(
  graph: Graph,
  limit: Int,
  origin: Int,
  reaches: [Reach?],
  shifts: [Int],
) {
  require is_explored(graph, limit, origin, reaches), has_no_negative_count(graph, shifts)
  claim if keep_buffers(origin, reaches, shifts) {
    fits_from(graph, limit, origin, shifts)
  } else {
    not fits(graph, shifted(graph, shifts), limit)
  }

  if keep_buffers(origin, reaches, shifts) {
    prove every walk: Walk {
      if walk.is_chain(graph, shifted(graph, shifts)) and walk.first() == origin {
        walk.duration(graph) <= limit
      }
    } by {
      chain_is_within_reach(graph, limit, reaches, shifts, walk)
    }
  } else if fits(graph, shifted(graph, shifts), limit) {
    prove every node, entry in reaches {
      if entry is some(reach) and reach.duration is none {
        reach.buffers + item(shifts, node) - item(shifts, origin) >= 1
      }
    } by {
      if entry is some(found) {
        real_reach_keeps_buffers(graph, limit, origin, node, found, shifts)
      }
    }
  }
}
