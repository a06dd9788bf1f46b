// Finds the shifts that meet a limit on the round with the least memory, by posing that as a
// problem for simplex.stet.
//
// The problem has a value for each node, which is its shift. After those it has one for the far
// end of each shared line. That's the shift that the node at its first tap would need, for that tap
// to span the whole line.

part lemmas/least_memory, lemmas/ties

import ./costs { max_total }
import ./differences { Constraint, are_met, are_tight, item }
import ./far_ends { FarEnds }
import ./further { are_valid_bounds, has_room }
import ./graphs { Graph, buffers_after }
import ./lemmas/totals
import ./overruns
import ./pins
import ./problems { Choice, Optimum, Problem, Span, are_valid, max_size }
import ./search_words { has_buffered_self_edges, moves_pins_as_one, solves }
import ./shortest
import ./simplex
import ./walks {
  Rival, can_be_costed, fits, has_no_negative_count, line_length, line_memory, memory_of,
  needs_memory, shifted,
}

// The retimings that tie for the least memory. The shifts are those of one, and any other that
// meets the limit takes as little exactly if it keeps within the bounds.
pub data Ties { shifts: List<Int>, bounds: List<Constraint> }

// Improves on `start`, a legal retiming that meets the limit, and changes it only to save memory.
pub fn find(graph: Graph, limit: Int, start: [Int]) -> Ties {
  proved require can_be_costed(graph), Rival { shifts: start }.achieves(graph, limit)
  proved require is_near(graph, start)
  claim terminates
  claim never panics
  claim Rival { shifts: result.shifts }.achieves(graph, limit)
  claim needs_memory(graph, limit, result.memory(graph))
  claim result.shifts == start or result.memory(graph) < memory_of(graph, shifted(graph, start))
  claim result.memory(graph) <= Int.max_value() and has_room(graph, result.shifts)
  claim result.are_exact(graph, limit)

  proof totals.every_node_fits(graph, shifted(graph, start), limit)
  ends = FarEnds(graph)
  problem = pose(graph, ends, limit)

  // `minimize` takes the problem, so the proof keeps it under another name.
  spec posed = problem
  first_values = values_for(graph, ends, start)
  proof costs.memory_fits(graph, shifted(graph, start))
  proof cost_is_memory(graph, ends, posed, first_values, start)
  proof cost_is_never_negative(graph, ends, limit, posed)
  optimum = simplex.minimize(problem, first_values)
  values = optimum.values
  proof cost_covers_memory(graph, ends, limit, posed, values)
  proof no_rival_is_cheaper(graph, ends, limit, posed, posed.cost(values))
  found = Ties {
    shifts: pins.with_pins_at_zero(graph, values[..graph.nodes.size]),
    bounds: tie_bounds(graph, ends, optimum),
  }

  proof bounds_tell_ties(graph, ends, limit, posed, optimum, found)
  found
}

// Of the retimings that tie with the one found, the shifts of one with the shortest round.
pub fn fastest_tie(graph: Graph, limit: Int, found: Ties) -> List<Int> {
  proved require limit >= 0, Rival { shifts: found.shifts }.achieves(graph, limit)
  proved require needs_memory(graph, limit, found.memory(graph)), found.are_exact(graph, limit)
  proved require has_buffered_self_edges(graph), has_room(graph, found.shifts)
  claim terminates
  claim never panics
  claim Rival { shifts: result }.achieves(graph, limit)
  claim memory_of(graph, shifted(graph, result)) == found.memory(graph)
  claim every count in shifted(graph, result) { count <= Int.max_value() }
  claim every length in 0..limit {
    fits(graph, shifted(graph, result), length)
      or needs_memory(graph, length, found.memory(graph) + 1)
  }

  further.shorten_round(graph, limit, found.shifts, found.bounds)
}

pub spec fn Ties.memory(self, graph: Graph) -> Int {
  require @shifts.size == graph.nodes.size

  memory_of(graph, shifted(graph, @shifts))
}

// Whether the bounds let in just the retimings that tie with the shifts.
pub spec fn Ties.are_exact(self, graph: Graph, limit: Int) -> Bool {
  @shifts.size == graph.nodes.size and are_valid_bounds(@bounds, @shifts) and every rival: Rival {
    if rival.achieves(graph, limit) {
      (memory_of(graph, shifted(graph, rival.shifts)) <= @memory(graph))
        == are_met(@bounds, rival.shifts)
    }
  }
}

// Whether no shift, and no gain in a count, is more than the number of nodes.
pub spec fn is_near(graph: Graph, shifts: [Int]) -> Bool {
  has_no_negative_count(graph, shifts)
    and (every shift in shifts { -graph.nodes.size <= shift <= graph.nodes.size })
    and every at, edge in graph.edges {
      shifted(graph, shifts)[at] <= edge.buffers + graph.nodes.size
    }
}

fn pose(graph: Graph, ends: FarEnds, limit: Int) -> Problem {
  proved require ends.belong_to(graph)
  proved require can_be_costed(graph), every node in graph.nodes { node.duration <= limit }
  claim terminates
  claim never panics
  claim is_posed(graph, ends, limit, result)

  // These may be most of the working memory, so the others are added to them, which copies none.
  timing = overruns.constraints(graph, limit)

  // A line with one tap ends at that tap's node, so its constraint only compares a value with
  // itself. That always holds, and there may be one for each edge, which each pass would read.
  taps = tap_constraints(graph, ends).filter(tap => tap.from != tap.to)
  Problem { constraints: timing + legal_constraints(graph) + taps, spans: line_spans(graph, ends) }
}

// No count is negative, and the pins move as one.
fn legal_constraints(graph: Graph) -> List<Constraint> {
  proved require can_be_costed(graph)
  claim never panics
  claim are_valid(result, graph.nodes.size)
  claim every choice: Choice {
    if choice.values.size >= graph.nodes.size {
      are_met(result, choice.values)
        == (has_no_negative_count(graph, choice.values[..graph.nodes.size])
          and moves_pins_as_one(graph, choice.values[..graph.nodes.size]))
    }
  }

  counts = graph.edges.map(edge => Constraint { from: edge.from, to: edge.to, gap: -edge.buffers })
  first = graph.pins.first() else return counts
  counts
    + graph.pins.map(pin => Constraint { from: first, to: pin, gap: 0 })
    + graph.pins.map(pin => Constraint { from: pin, to: first, gap: 0 })
}

// A line is at least as long as each of its taps.
fn tap_constraints(graph: Graph, ends: FarEnds) -> List<Constraint> {
  proved require can_be_costed(graph), ends.belong_to(graph)
  claim never panics
  claim are_valid(result, ends.value_count(graph))
  claim result.size == graph.edges.size and every at, edge in graph.edges {
    result[at].from == edge.to
      and result[at].to == ends.of_edge[at]
      and result[at].gap == tap_gap(graph, at)
      and result[at].gap >= -max_total
  }

  claim every choice: Choice {
    if choice.values.size == ends.value_count(graph) {
      are_met(result, choice.values) == holds_taps(graph, ends, choice.values)
    }
  }

  List.filled_by(graph.edges.size, at => Constraint {
    from: graph.edges[at].to,
    to: ends.of_edge[at],
    gap: graph.edges[at].buffers - graph.edges[graph.lines[at]].buffers,
  })
}

fn line_spans(graph: Graph, ends: FarEnds) -> List<Span> {
  proved require ends.belong_to(graph)
  claim never panics
  claim are_line_spans(graph, ends, result)
  claim result.sum(span => span.weight) <= graph.edges.sum(edge => edge.width)

  List.filled_by(graph.edges.size, at => Span {
    from: graph.edges[at].from,
    to: ends.of_edge[at],
    weight: if graph.lines[at] == at { graph.edges[at].width } else { 0 },
    base: graph.edges[at].buffers,
  })
}

// The values that stand for these shifts, with no line longer than it has to be.
fn values_for(graph: Graph, ends: FarEnds, shifts: [Int]) -> List<Int> {
  proved require can_be_costed(graph), ends.belong_to(graph), is_near(graph, shifts)
  claim never panics
  claim stand_for(graph, ends, result, shifts)
  claim every value in result { -2 * max_total <= value <= 2 * max_total }

  lengths = costs.line_lengths(graph, buffers_after(graph, shifts))
  shifts + ends.shared_lines.map(
    line => shifts[graph.edges[line].from] + lengths[line] - graph.edges[line].buffers
  )
}

// The bounds that keep the binding constraints tight, in terms of the nodes alone.
fn tie_bounds(graph: Graph, ends: FarEnds, optimum: Optimum) -> List<Constraint> {
  proved require can_be_costed(graph), is_anchorable(graph, ends, optimum)
  proved require every value in optimum.values { -max_size <= value <= max_size }
  claim never panics
  claim are_valid_bounds(result, optimum.values[..graph.nodes.size])
    and keep_tight(graph, ends, optimum, result)

  anchors = find_anchors(graph, ends, optimum.binding)
  values = optimum.values

  // The two ends of a binding constraint may move no further apart than they are now.
  stay_tight = optimum.binding.map(constraint => {
    anchor = anchors[constraint.to] else panic("what's bound has an anchor")
    Constraint { from: anchor, to: constraint.from, gap: values[constraint.from] - values[anchor] }
  })

  // No tap may pass the far end of its line, which keeps its distance from its anchor.
  stay_on_line = tap_constraints(graph, ends).filter_map(tap => {
    anchor = try anchors[tap.to]
    Constraint { ..tap, to: anchor, gap: tap.gap + (values[anchor] - values[tap.to]) }
  })

  prove every choice: Choice {
    are_met(stay_on_line, choice.values)
      == taps_stay_behind(graph, ends, optimum, anchors, choice.values)
  }

  prove every choice: Choice {
    if is_snug(graph, ends, choice.values) and are_met(optimum.binding, choice.values) {
      are_tight(optimum.binding, choice.values) == are_met(stay_tight + stay_on_line, choice.values)
    }
  } by {
    anchors_decide_tightness(graph, ends, optimum, anchors, choice.values)
  }

  // A node that anchors its own line is bound only to itself. That always holds, and would only
  // give the search more to read.
  (stay_tight + stay_on_line).filter(bound => bound.from != bound.to)
}

// The node that each value has to move with. A line's far end moves with any tap that binds it. If
// none does, the line may grow for free.
fn find_anchors(graph: Graph, ends: FarEnds, binding: [Constraint]) -> List<Int?> {
  proved require every constraint in binding { leaves_a_node(graph, ends, constraint) }
  claim never panics
  claim are_anchors(graph, ends, binding, result)

  var anchors = List.filled_by(graph.nodes.size, node => some(node))
  anchors.grow_by(ends.shared_lines.size, none)
  for constraint in binding {
    if constraint.to >= graph.nodes.size { anchors[constraint.to] = constraint.from }
  }

  anchors
}
