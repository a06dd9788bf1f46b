// The facts behind the claims of candidates.stet.

part of candidates

pub spec fn Goal.is_met_by(self, graph: Graph, rival: Rival) -> Bool {
  solves_within(rival, graph, @bounds.all, @round_length)
}

spec fn Search.is_sized(self, graph: Graph, goal: Goal) -> Bool {
  @labels.size == graph.nodes.size
    and @reasons.size == graph.nodes.size
    and @is_pending.size == graph.nodes.size
    and goal.bounds.outgoing.size == graph.nodes.size
}

// Whether an edge either has a buffer, or may have none and its end finishes late enough.
spec fn is_met(graph: Graph, labels: [Label], edge: Edge) -> Bool {
  require labels.size == graph.nodes.size, 0 <= edge.from < labels.size, 0 <= edge.to < labels.size

  count = edge.buffers + labels[edge.to].shift - labels[edge.from].shift
  count > 0
    or (count == 0
      and labels[edge.to].finish >= labels[edge.from].finish + graph.nodes[edge.to].duration)
}

// Whether an edge is met, or will be looked at again.
spec fn Search.covers(self, graph: Graph, at: Int) -> Bool {
  require @labels.size == graph.nodes.size, @is_pending.size == graph.nodes.size
  require 0 <= at < graph.edges.size

  @is_pending[graph.edges[at].from] or is_met(graph, @labels, graph.edges[at])
}

// The same, for a bound.
spec fn Search.covers_bound(self, goal: Goal, at: Int) -> Bool {
  require @labels.size == goal.bounds.outgoing.size, @is_pending.size == @labels.size
  require 0 <= at < goal.bounds.all.size

  bound = goal.bounds.all[at]
  @is_pending[bound.from] or @labels[bound.to].shift >= @labels[bound.from].shift + bound.gap
}

spec fn Search.covers_all(self, graph: Graph, goal: Goal) -> Bool {
  @is_sized(graph, goal)
    and (every at in 0..graph.edges.size { @covers(graph, at) })
    and every at in 0..goal.bounds.all.size { @covers_bound(goal, at) }
}

// Whether it covers each edge and bound that it did before.
spec fn Search.still_covers(self, graph: Graph, goal: Goal, before: Search) -> Bool {
  require @is_sized(graph, goal), before.is_sized(graph, goal)

  (every at in 0..graph.edges.size { @covers(graph, at) or not before.covers(graph, at) })
    and every at in 0..goal.bounds.all.size {
      @covers_bound(goal, at) or not before.covers_bound(goal, at)
    }
}

// Why a solution fits its round length.

spec fn are_within(graph: Graph, labels: [Label], length: Int) -> Bool {
  labels.size == graph.nodes.size
    and every node, label in labels { graph.nodes[node].duration <= label.finish <= length }
}

proof fn chain_is_within_finish(
  graph: Graph,
  labels: [Label],
  shifts: [Int],
  length: Int,
  walk: Walk,
) {
  require are_within(graph, labels, length),
    every edge in graph.edges { is_met(graph, labels, edge) }
  require shifts.size == labels.size, every node, label in labels { shifts[node] == label.shift }
  require walk.is_chain(graph, shifted(graph, shifts))
  decreases walk.edges.size
  claim walk.duration(graph) <= labels[walk.last()].finish

  if walk.edges.last() is some(at) {
    chain_is_within_finish(graph, labels, shifts, length, Walk {
      nodes: walk.nodes[..walk.edges.size],
      edges: walk.edges[..walk.edges.size - 1],
    })
  }
}

proof fn met_labels_fit(graph: Graph, labels: [Label], shifts: [Int], length: Int) {
  require are_within(graph, labels, length),
    every edge in graph.edges { is_met(graph, labels, edge) }
  require shifts.size == labels.size, every node, label in labels { shifts[node] == label.shift }
  claim fits(graph, shifted(graph, shifts), length)

  prove every walk: Walk {
    if walk.is_chain(graph, shifted(graph, shifts)) { walk.duration(graph) <= length }
  } by {
    chain_is_within_finish(graph, labels, shifts, length, walk)
  }
}

// Why there's no solution when none is found: each label describes a real walk, and so each reason
// holds of every retiming that meets the goal.

spec fn describes(graph: Graph, label: Label, node: Int, walk: Walk) -> Bool {
  walk.is_in(graph)
    and walk.first() == label.origin
    and walk.last() == node
    and walk.duration(graph) == label.finish
    and walk.total(graph.buffers()) == label.carried
}

spec fn is_real(graph: Graph, label: Label, node: Int) -> Bool {
  opaque
  any walk: Walk { describes(graph, label, node, walk) }
}

spec fn obeys(rival: Rival, node: Int, reason: Reason) -> Bool {
  0 <= node < rival.shifts.size
    and 0 <= reason.node < rival.shifts.size
    and rival.shifts[node] - rival.shifts[reason.node] >= reason.gap
}

spec fn obeys_all(rival: Rival, reasons: [Reason?]) -> Bool {
  rival.shifts.size == reasons.size and every node, entry in reasons {
    if entry is some(reason) { obeys(rival, node, reason) }
  }
}

spec fn is_forced(graph: Graph, goal: Goal, node: Int, reason: Reason) -> Bool {
  opaque
  every rival: Rival {
    if goal.is_met_by(graph, rival) { obeys(rival, node, reason) }
  }
}

// Whether every solution that's nowhere below the floor shifts `node` at least this far.
spec fn is_needed(graph: Graph, goal: Goal, floor: [Int], node: Int, shift: Int) -> Bool {
  opaque
  0 <= node < graph.nodes.size and every rival: Rival {
    if goal.is_met_by(graph, rival) and is_at_most(floor, rival.shifts) {
      shift <= rival.shifts[node]
    }
  }
}

// Whether a label's origin is still shifted far enough to have emptied its chain of buffers.
spec fn is_backed(labels: [Label], label: Label) -> Bool {
  0 <= label.origin < labels.size and 0 <= label.carried <= labels[label.origin].shift - label.shift
}

spec fn Search.is_justified(self, graph: Graph, goal: Goal) -> Bool {
  are_within(graph, @labels, goal.round_length)
    and (every node, label in @labels { is_real(graph, label, node) })
    and (every label in @labels { is_backed(@labels, label) })
    and is_explained(@labels, @reasons)
    and @floor.size == @labels.size
    and (every node, label in @labels {
      label.shift >= @floor[node] >= 0 and is_needed(graph, goal, @floor, node, label.shift)
    })
    and every node, entry in @reasons {
      if entry is some(reason) { is_forced(graph, goal, node, reason) }
    }
}

proof fn lone_node_is_real(graph: Graph, label: Label, node: Int) {
  require 0 <= node < graph.nodes.size
  require label.origin == node, label.finish == graph.nodes[node].duration, label.carried == 0
  claim is_real(graph, label, node)

  prove describes(graph, label, node, Walk { nodes: [node], edges: [] })
}

proof fn longer_label_is_real(graph: Graph, source: Label, at: Int, label: Label) {
  require 0 <= at < graph.edges.size, is_real(graph, source, graph.edges[at].from)
  require label.origin == source.origin, label.carried == source.carried + graph.edges[at].buffers
  require label.finish == source.finish + graph.nodes[graph.edges[at].to].duration
  claim is_real(graph, label, graph.edges[at].to)

  prove every walk: Walk {
    if describes(graph, source, graph.edges[at].from, walk) {
      is_real(graph, label, graph.edges[at].to)
    }
  } by {
    totals.walk_extends(graph, walk, at)
  }
}

proof fn long_walk_keeps_a_buffer(graph: Graph, goal: Goal, walk: Walk, reason: Reason) {
  require walk.is_in(graph), walk.duration(graph) > goal.round_length
  require reason.node == walk.first(), reason.gap == 1 - walk.total(graph.buffers())
  claim is_forced(graph, goal, walk.last(), reason)

  prove every rival: Rival {
    if goal.is_met_by(graph, rival) { obeys(rival, walk.last(), reason) }
  } by {
    totals.only_the_ends_matter(graph, rival.shifts, walk)
    totals.chain_has_total_of_zero(graph, shifted(graph, rival.shifts), walk)
  }
}

proof fn overrun_is_forced(graph: Graph, goal: Goal, source: Label, at: Int, reason: Reason) {
  require 0 <= at < graph.edges.size, is_real(graph, source, graph.edges[at].from)
  require source.finish + graph.nodes[graph.edges[at].to].duration > goal.round_length
  require reason.node == source.origin, reason.gap == 1 - source.carried - graph.edges[at].buffers
  claim is_forced(graph, goal, graph.edges[at].to, reason)

  prove every walk: Walk {
    if describes(graph, source, graph.edges[at].from, walk) {
      is_forced(graph, goal, graph.edges[at].to, reason)
    }
  } by {
    long_walk_keeps_a_buffer(graph, goal, totals.followed_by(graph, walk, at), reason)
  }
}

proof fn raise_is_needed(
  graph: Graph,
  goal: Goal,
  search: Search,
  node: Int,
  shift: Int,
  reason: Reason,
) {
  require search.is_justified(graph, goal), is_forced(graph, goal, node, reason)
  require 0 <= node < graph.nodes.size, 0 <= reason.node < graph.nodes.size
  require shift <= search.labels[reason.node].shift + reason.gap
  claim is_needed(graph, goal, search.floor, node, shift)
}

proof fn slow_node_is_infeasible(graph: Graph, length: Int) {
  require any node in graph.nodes { node.duration > length }
  claim not is_feasible(graph, length)

  if graph.nodes.find_where(node => node.duration > length) is some(slow) {
    walk = Walk { nodes: [slow], edges: [] }
    prove every rival: Rival {
      if rival.shifts.size == graph.nodes.size { not rival.achieves(graph, length) }
    } by {
      prove walk.is_chain(graph, shifted(graph, rival.shifts)) and walk.duration(graph) > length
    }
  }
}
