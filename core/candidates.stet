// Tests one candidate round length, as a system of difference constraints on the shifts:
//
//     shift[to] - shift[from] >= -buffers      for each edge, so that its count isn't negative
//     shift[to] - shift[from] >= gap           for each bound that the caller adds
//     shift[a] - shift[b] >= 0                 for any two pinned nodes, so that they move as one
//     shift[last] - shift[first] >= 1 - total  for each route that takes longer than the round, so
//                                              that it keeps at least one buffer
//
// As in Bellman and Ford's method, shifts are raised until they meet every constraint, or until the
// constraints that raised them form a cycle that no shifts can meet. There are too many of the
// last kind to list. So each node tracks the longest unbuffered chain that reaches it, and a
// constraint is only drawn up when that chain grows too long.

part lemmas/candidates, lemmas/ending

import ./bounds { Bounds }
import ./differences { are_met }
import ./graphs { Edge, Graph }
import ./lemmas/totals
import ./search_words {
  has_buffered_self_edges, is_at_most, is_feasible_within, moves_pins_as_one, solves_within,
}
import ./walks { Rival, Walk, fits, has_no_negative_count, is_feasible, shifted }

// A candidate round length, and the bounds within which it has to be met.
pub data Goal { round_length: Int, bounds: read Bounds }

// Shifts that meet the constraints, with a round length that may be under the candidate. The pinned
// nodes all have the same shift, but it needn't be 0.
pub data Solution { shifts: List<Int>, round_length: Int }

// A node's shift so far, and the longest chain that has reached it under that shift. The chain
// began at `origin`, takes `finish` in all, and held `carried` buffers before any retiming.
data Label { shift: Int, finish: Int, origin: Int, carried: Int }

// The constraint that last raised some node: its shift is at least `gap` more than that of `node`.
data Reason { node: Int, gap: Int }

// How far a node's label has risen in the current pass.
data Rise { shift: Int, finish: Int, node: Int }

// A node is pending if its label has changed since its edges and bounds were last looked at.
data Search {
  labels: List<Label>,
  reasons: List<Reason?>,
  is_pending: List<Bool>,
  floor: ProofOnly<List<Int>>,
} where reasons.size == labels.size and is_pending.size == labels.size

// Finds the lowest shifts, none below its `floor`, that meet the goal. Returns none if there are no
// such shifts. The `order` has to hold every node, and only affects the time that this takes.
pub fn solve(graph: Graph, goal: Goal, floor: [Int], order: [Int]) -> Solution? {
  proved require floor.size == graph.nodes.size, goal.round_length >= 0
  proved require goal.bounds.outgoing.size == graph.nodes.size
  proved require every shift in floor { 0 <= shift <= graph.nodes.size }
  proved require every node in 0..graph.nodes.size { order.has(node) }
  proved require every node in order { 0 <= node < graph.nodes.size }
  proved require has_buffered_self_edges(graph)
  claim terminates
  claim never panics
  claim if result is some(found) {
    has_no_negative_count(graph, found.shifts)
      and moves_pins_as_one(graph, found.shifts)
      and are_met(goal.bounds.all, found.shifts)
  }

  claim if result is some(found) {
    0 <= found.round_length <= goal.round_length
      and fits(graph, shifted(graph, found.shifts), found.round_length)
  }

  claim if result is some(found) { is_at_most(floor, found.shifts) }
  claim if result is some(found) {
    every rival: Rival {
      if goal.is_met_by(graph, rival) and is_at_most(floor, rival.shifts) {
        is_at_most(found.shifts, rival.shifts)
      }
    }
  }

  claim if result is none {
    not is_feasible_within(graph, goal.bounds.all, goal.round_length)
  }

  if graph.nodes.any(node => node.duration > goal.round_length) {
    proof slow_node_is_infeasible(graph, goal.round_length)
    return none
  }

  var search = Search {
    labels: List.filled_by(graph.nodes.size, node => fresh_label(graph, node, floor[node])),
    reasons: List.filled(graph.nodes.size, none),
    is_pending: List.filled(graph.nodes.size, true),
    floor: proof_only(floor),
  }

  proof floor_is_explained(search.labels, search.reasons)
  loop {
    invariant search.covers_all(graph, goal) and search.is_justified(graph, goal)
    invariant every label in search.labels { label.shift <= 2 * graph.nodes.size }
    decreases (search.room(goal.round_length).0, search.room(goal.round_length).1)

    // A pass that uses no room changes no label, so it leaves nothing pending and is the last.
    spec room = search.room(goal.round_length)

    // The room never runs out, so it can only shrink so many times.
    prove room.0 >= 0 and room.1 >= 0

    earlier = copy search.labels

    // Going both ways lets a change travel far against the order too.
    for done, node in order {
      invariant search.highest() <= 2 * graph.nodes.size + done
      invariant search.room(goal.round_length) <= room
      invariant search.room(goal.round_length) < room
        or every visited in order[..done] { search.is_pending.get(visited) != true }

      search.visit(graph, goal, node)
    }

    for left, node in reverse order {
      invariant search.highest() <= 2 * (graph.nodes.size + order.size) - left
      invariant search.room(goal.round_length) <= room
      invariant search.room(goal.round_length) < room or not search.is_pending.has(true)

      search.visit(graph, goal, node)
    }

    search.chase_rises(graph, goal, earlier)
    search.level_pins(graph, proof_only(goal))
    if not search.is_pending.has(true) { break }
    prove search.room(goal.round_length) < room
    proof explained_gaps_add_up(search.labels, search.reasons)
    if has_impossible_cycle(search.reasons) {
      // Any retiming that met the goal would obey every reason, and none can.
      prove every rival: Rival {
        if goal.is_met_by(graph, rival) { obeys_all(rival, search.reasons) }
      }

      return none
    }

    proof explained_shifts_are_bounded(search.labels, search.reasons)
  }

  shifts = search.labels.map(label => label.shift)
  longest = search.labels.max_by(label => label.finish)?.finish else 0
  proof met_labels_fit(graph, search.labels, shifts, longest)
  Solution { shifts, round_length: longest }
}

// The label of a node that begins a chain.
fn fresh_label(graph: Graph, node: Int, shift: Int) -> Label {
  proved require 0 <= node < graph.nodes.size
  claim never panics
  claim is_real(graph, result, node) by { lone_node_is_real(graph, result, node) }

  Label { shift, finish: graph.nodes[node].duration, origin: node, carried: 0 }
}

// Passes a node's label on, along its edges and its bounds, if it's pending. This is where `retime`
// spends its time, so it's inlined along with `relax`. Calls would add about a quarter to its work.
inline fn Search.visit(edit self, graph: Graph, goal: Goal, node: Int) {
  proved require @covers_all(graph, goal) and @is_justified(graph, goal)
  proved require 0 <= node < graph.nodes.size, has_buffered_self_edges(graph)
  proved require @highest() < Int.max_value()
  claim never panics
  claim @highest() <= (old self).highest() + 1
  claim @covers_all(graph, goal) and @is_justified(graph, goal)
  claim @room(goal.round_length) <= (old self).room(goal.round_length)
  claim @room(goal.round_length) < (old self).room(goal.round_length)
    or @is_pending == (old @is_pending).with_item_at(node, false)

  if not @is_pending[node] { return }
  @is_pending[node] = false
  for done, edge in graph.outgoing[node] {
    invariant every at, other in graph.edges { other.from == node or @covers(graph, at) }
    invariant every at in graph.outgoing[node][..done] { @covers(graph, at) }
    invariant every at, other in goal.bounds.all { other.from == node or @covers_bound(goal, at) }
    invariant @labels[node] == (old @labels)[node] and @highest() <= (old self).highest() + 1

    @relax(graph, goal, edge)
  }

  // If there are no bounds, looking for the node's own would only cost a read from memory.
  if goal.bounds.all.is_empty() { return }
  for done, bound in goal.bounds.outgoing[node] {
    invariant every at in 0..graph.edges.size { @covers(graph, at) }
    invariant every at, other in goal.bounds.all { other.from == node or @covers_bound(goal, at) }
    invariant every at in goal.bounds.outgoing[node][..done] { @covers_bound(goal, at) }
    invariant @labels[node] == (old @labels)[node] and @highest() <= (old self).highest() + 1

    @relax_bound(graph, goal, bound)
  }
}

// Visits pending nodes, starting with those that have risen the most since the `earlier` labels.
//
// A sweep drops a change as soon as its way turns against the order, and among many small loops it
// may turn every few nodes. This follows it around any turn. As in Dijkstra's method, the largest
// rise goes first because it overtakes the smaller ones, which then needn't be passed on.
fn Search.chase_rises(edit self, graph: Graph, goal: Goal, earlier: [Label]) {
  proved require @covers_all(graph, goal) and @is_justified(graph, goal)
  proved require has_buffered_self_edges(graph)
  proved require earlier.size == graph.nodes.size, has_no_negative_label(earlier)
  proved require @highest()
    < Int.max_value() - graph.nodes.size - graph.edges.size - goal.bounds.all.size
  claim terminates
  claim never panics
  claim @covers_all(graph, goal) and @is_justified(graph, goal)
  claim @room(goal.round_length) <= (old self).room(goal.round_length)
  claim (old @is_pending).has(true) or not @is_pending.has(true)

  var rises = Heap<Rise>()
  for node, is_pending in @is_pending {
    if is_pending { rises.push(@rise(earlier, node), is_larger) }
  }

  // It does about as much work as a sweep, since labels rise forever if there's no solution.
  var work_left = graph.nodes.size + graph.edges.size + goal.bounds.all.size
  while work_left > 0 {
    invariant every rise in rises.items() { 0 <= rise.node < graph.nodes.size }
    decreases (work_left, rises.size)

    node = rises.pop(is_larger)?.node else break
    if not @is_pending[node] { continue }
    leaving = graph.outgoing[node]
    @visit(graph, goal, node)
    work_left -= 1 + leaving.size
    for edge in leaving {
      next = graph.hops[edge].to
      if @is_pending[next] { rises.push(@rise(earlier, next), is_larger) }
    }

    if goal.bounds.all.is_empty() { continue }
    work_left -= goal.bounds.outgoing[node].size
    for bound in goal.bounds.outgoing[node] {
      next = goal.bounds.all[bound].to
      if @is_pending[next] { rises.push(@rise(earlier, next), is_larger) }
    }
  }
}

fn Search.rise(self, earlier: [Label], node: Int) -> Rise {
  proved require earlier.size == @labels.size, 0 <= node < @labels.size
  proved require has_no_negative_label(@labels), has_no_negative_label(earlier)
  claim never panics
  claim result.node == node

  Rise {
    shift: @labels[node].shift - earlier[node].shift,
    finish: @labels[node].finish - earlier[node].finish,
    node,
  }
}

fn is_larger(a: Rise, b: Rise) -> Bool { (a.shift, a.finish, a.node) > (b.shift, b.finish, b.node) }

// Raises the label at the end of an edge as far as that edge requires.
inline fn Search.relax(edit self, graph: Graph, goal: Goal, at: Int) {
  proved require @is_sized(graph, goal), @is_justified(graph, goal), 0 <= at < graph.edges.size
  proved require has_buffered_self_edges(graph)

  spec from = graph.edges[at].from
  proved require @labels[from].shift < Int.max_value()
  claim never panics
  claim @labels[from] == (old @labels)[from]
  claim @highest() <= max((old self).highest(), @labels[from].shift + 1)
  claim @is_sized(graph, goal) and @is_justified(graph, goal) and @covers(graph, at)
  claim @still_covers(graph, goal, old self)
  claim identical(self, old self) or @room(goal.round_length) < (old self).room(goal.round_length)

  edge = graph.hops[at]
  source = @labels[edge.from]
  target = @labels[edge.to]

  // With this shift at its end, the edge would have no buffer.
  shift = source.shift - edge.buffers
  if target.shift > shift { return }

  duration = graph.nodes[edge.to].duration
  carried = source.carried + edge.buffers
  if source.finish > goal.round_length - duration {
    // The edge needs a buffer, or the chain would be too long.
    reason = Reason { node: source.origin, gap: 1 - carried }
    proof overrun_is_forced(graph, goal, source, at, reason)
    proof raise_is_needed(graph, goal, self, edge.to, shift + 1, reason)
    @raise(graph, edge.to, shift + 1, reason)
    proof raise_is_explained(old self, self, edge.to, reason)
  } else if target.shift < shift or target.finish < source.finish + duration {
    @labels[edge.to] = Label { ..source, shift, finish: source.finish + duration, carried }
    proof longer_label_is_real(graph, source, at, @labels[edge.to])
    if target.shift < shift {
      reason = Reason { node: edge.from, gap: -edge.buffers }

      // No legal retiming leaves this edge with a negative count.
      prove is_forced(graph, goal, edge.to, reason)
      proof raise_is_needed(graph, goal, old self, edge.to, shift, reason)
      @reasons[edge.to] = reason
      proof raise_is_explained(old self, self, edge.to, reason)
    }

    @is_pending[edge.to] = true
  }
}

// Raises the label at the end of a bound as far as that bound requires.
fn Search.relax_bound(edit self, graph: Graph, goal: Goal, at: Int) {
  proved require @is_sized(graph, goal), @is_justified(graph, goal), 0 <= at < goal.bounds.all.size

  spec from = goal.bounds.all[at].from
  claim never panics
  claim @labels[from] == (old @labels)[from] and @highest() <= (old self).highest()
  claim @is_sized(graph, goal) and @is_justified(graph, goal) and @covers_bound(goal, at)
  claim @still_covers(graph, goal, old self)
  claim identical(self, old self) or @room(goal.round_length) < (old self).room(goal.round_length)

  bound = goal.bounds.all[at]
  shift = @labels[bound.from].shift + bound.gap
  if @labels[bound.to].shift >= shift { return }
  reason = Reason { node: bound.from, gap: bound.gap }

  // Whatever meets the goal meets this bound.
  prove is_forced(graph, goal, bound.to, reason)
  proof raise_is_needed(graph, goal, self, bound.to, shift, reason)
  @raise(graph, bound.to, shift, reason)
  proof raise_is_explained(old self, self, bound.to, reason)
}

// Raises a node to a shift at which no chain has reached it yet.
inline fn Search.raise(edit self, graph: Graph, node: Int, shift: Int, reason: Reason) {
  @labels[node] = fresh_label(graph, node, shift)
  @reasons[node] = reason
  @is_pending[node] = true
}

// Raises every pinned node to the shift of the highest.
fn Search.level_pins(edit self, graph: Graph, goal: ProofOnly<Goal>) {
  proved require @covers_all(graph, goal) and @is_justified(graph, goal)
  claim never panics
  claim @covers_all(graph, goal) and @is_justified(graph, goal)
  claim every a in graph.pins {
    every b in graph.pins { @labels[a].shift == @labels[b].shift }
  }

  claim identical(self, old self) or @room(goal.round_length) < (old self).room(goal.round_length)

  highest = graph.pins.max_by(pin => @labels[pin].shift) else return
  shift = @labels[highest].shift
  for done, pin in graph.pins {
    invariant every other in graph.pins { @labels[other].shift <= shift }
    invariant every other in graph.pins[..done] { @labels[other].shift == shift }

    if @labels[pin].shift < shift {
      reason = Reason { node: highest, gap: 0 }

      // Every legal retiming gives these two pins the same shift.
      prove is_forced(graph, goal, pin, reason)
      proof raise_is_needed(graph, goal, self, pin, shift, reason)
      spec before = self
      @raise(graph, pin, shift, reason)
      proof raise_is_explained(before, self, pin, reason)
    }
  }
}

// Whether following the reasons leads around a cycle that requires a shift to exceed itself.
//
// This is what ends a search that can't succeed. Its shifts rise without limit, but no gap is more
// than 1, so they can't pass the highest floor by the number of nodes unless the reasons form a
// cycle. lemmas/ending.stet has the words for that.
fn has_impossible_cycle(reasons: [Reason?]) -> Bool {
  proved require has_ascent_in_range(reasons)
  claim terminates
  claim never panics
  claim if result {
    every rival: Rival { not obeys_all(rival, reasons) }
  }

  claim result or rules_out_high_shifts(reasons)

  // For each node: where the walk that first reached it began, and that walk's total of gaps.
  var reached_from = List.filled(reasons.size, -1), total_at = List.filled(reasons.size, 0)
  for start in 0..reasons.size {
    invariant every walker in reached_from { walker < start }

    spec known = count_reached(reached_from)
    var node = start, total = 0
    while reached_from[node] == -1 {
      invariant every rival: Rival {
        every earlier, walker in reached_from {
          if walker == start and obeys_all(rival, reasons) {
            0 <= node < reasons.size
              and rival.shifts[earlier] - rival.shifts[node] >= total - total_at[earlier]
          }
        }
      }

      invariant 0 <= node < reasons.size and (node == start or reached_from[start] != -1)
      invariant every earlier in 0..start { reached_from[earlier] != -1 }
      invariant known <= count_reached(reached_from) and total <= count_reached(reached_from)

      // The nodes of earlier walks are low enough, and those of this one rest on where it is now.
      invariant every ascent: Ascent {
        every earlier, walker in reached_from {
          if walker != -1 and ascent.follows(reasons) {
            if walker == start {
              ascent.rests_on(earlier, node, total - total_at[earlier])
                and total - total_at[earlier] <= count_reached(reached_from) - known
            } else {
              ascent.shifts[earlier] <= reasons.size + known
            }
          }
        }
      }

      // So the total can't fall far enough to overflow.
      invariant every ascent: Ascent {
        if ascent.follows(reasons) { ascent.shifts[start] <= ascent.shifts[node] + total }
      }

      decreases reasons.size - count_reached(reached_from)

      reached_from[node] = start
      total_at[node] = total
      reason = reasons[node] else break
      node = reason.node
      total += reason.gap
    }

    if reached_from[node] == start and total > total_at[node] { return true }
  }

  false
}
