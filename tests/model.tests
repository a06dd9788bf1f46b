// Slow, plain answers, written from the words of SPEC.md, README.md and NOTES.md. They call none of
// the package's code.

import retiming { Graph, Route }

// The round length with these counts of buffers, or none if some loop has no buffer.
pub fn round_length(graph: Graph, buffers: [Int]) -> Int? {
  // Each pass makes the chains one edge longer. Only a loop allows as many edges as there are
  // nodes.
  var longest = 0
  var ends = graph.nodes.map(node => some(node.duration))
  for _ in graph.nodes {
    var longer = List<Int?>.filled(ends.size, none)
    for end in ends { longest = max(longest, end else 0) }
    for at, edge in graph.edges {
      if buffers[at] == 0 and ends[edge.from] is some(so_far) {
        longer[edge.to] = max(longer[edge.to] else 0, so_far + graph.nodes[edge.to].duration)
      }
    }

    ends = longer
  }

  if ends.all(end => end is none) { longest } else { none }
}

pub fn is_unbuffered(graph: Graph, buffers: [Int], route: Route) -> Bool {
  route.edges.all(edge => buffers[edge] == 0)
    and route.nodes[..route.nodes.size - 1] == route.edges.map(edge => graph.edges[edge].from)
    and route.nodes[1..] == route.edges.map(edge => graph.edges[edge].to)
}

pub fn duration(graph: Graph, route: Route) -> Int {
  route.nodes.sum(node => graph.nodes[node].duration)
}

pub fn shifted_buffers(graph: Graph, shifts: [Int]) -> List<Int> {
  graph.edges.map(edge => edge.buffers + shifts[edge.to] - shifts[edge.from])
}

pub fn is_legal(graph: Graph, shifts: [Int]) -> Bool {
  for at, node in graph.nodes {
    if node.is_pinned and shifts[at] != 0 { return false }
  }

  shifted_buffers(graph, shifts).all(count => count >= 0)
}

pub fn memory(graph: Graph, buffers: [Int]) -> Int {
  var unshared = 0, lines = Map<(Int, Int), Int>()
  for at, edge in graph.edges {
    if edge.signal is some(signal) {
      edit line = lines.get_or_insert((edge.from, signal), 0)
      line = max(line, edge.width * buffers[at])
    } else {
      unshared += edge.width * buffers[at]
    }
  }

  unshared + lines.values().sum()
}

// Tries every retiming that shifts no node by more than the number of nodes.
pub fn shortest_by_trying_all(graph: Graph) -> Int? {
  size = graph.nodes.size
  choices = 2 * size + 1
  var lengths = List<Int>()
  for code in 0..choices.pow(size) {
    shifts = List.filled_by(size, at => code / choices.pow(at) % choices - size)
    if is_legal(graph, shifts) {
      lengths.push(try round_length(graph, shifted_buffers(graph, shifts)))
    }
  }

  lengths.min()
}

// The memory after these shifts, or none if they aren't legal or don't meet the limit.
pub fn memory_within(graph: Graph, limit: Int, shifts: [Int]) -> Int? {
  if not is_legal(graph, shifts) { return none }
  buffers = shifted_buffers(graph, shifts)
  if (try round_length(graph, buffers)) > limit { return none }
  memory(graph, buffers)
}

// Tries every retiming that shifts no node by more than all the buffers and nodes together. Only
// differences matter, so the first node is held still if nothing is pinned. Gives the least memory,
// and the shortest round that takes no more.
pub fn cheapest_by_trying_all(graph: Graph, limit: Int) -> (Int, Int)? {
  size = graph.nodes.size
  farthest = graph.edges.sum(edge => edge.buffers) + size
  has_pins = graph.nodes.any(node => node.is_pinned)
  var candidates: List<List<Int>> = [[]]
  for at, node in graph.nodes {
    reach = if node.is_pinned or (at == 0 and not has_pins) { 0 } else { farthest }
    candidates =
      candidates.flat_map(so_far => List.filled_by(2 * reach + 1, step => so_far + [step - reach]))
  }

  outcomes = candidates.filter_map(
    shifts => (
      try memory_within(graph, limit, shifts),
      try round_length(graph, shifted_buffers(graph, shifts)),
    )
  )

  outcomes.min()
}

// Tries shifting each set of nodes one further, in each direction. Memory is discretely convex in
// the shifts, so if any retiming is cheaper than these, one of those is.
pub fn cheapest_nearby(graph: Graph, limit: Int, shifts: [Int]) -> Int? {
  var memories = List<Int>()
  for set in 0..1 << shifts.size {
    for step in [-1, 1] {
      moved = List.filled_by(shifts.size, at => shifts[at] + step * ((set >> at) & 1))
      if memory_within(graph, limit, moved) is some(found) { memories.push(found) }
    }
  }

  memories.min()
}

// Leiserson and Saxe's test, for a graph whose loops all have buffers. It writes out the constraint
// for every pair of nodes, and looks for a negative cycle among them. With `may_pins_drift`, two
// pins are only tied together if a path joins them.
pub fn can_fit(graph: Graph, length: Int, may_pins_drift: Bool = false) -> Bool {
  size = graph.nodes.size

  // For each pair, the fewest buffers on a path, and the longest such path's duration before its
  // last node, negated.
  var lightest = List.filled(size, List<(Int, Int)?>.filled(size, none))
  for at in 0..size { lightest[at][at] = (0, 0) }
  for edge in graph.edges {
    lower(edit lightest[edge.from][edge.to], (edge.buffers, -graph.nodes[edge.from].duration))
  }

  close_paths(edit lightest)

  // For each pair, the most that the first one's shift may exceed the second's.
  var limits = List.filled(size, List<(Int, Int)?>.filled(size, none))
  for a in 0..size {
    for b in 0..size {
      are_tied = not may_pins_drift or lightest[a][b] is not none or lightest[b][a] is not none
      if are_tied and graph.nodes[a].is_pinned and graph.nodes[b].is_pinned {
        limits[a][b] = (0, 0)
      }

      (buffers, negated) = lightest[a][b] else continue
      is_too_long = graph.nodes[b].duration - negated > length
      lower(edit limits[a][b], (if is_too_long { buffers - 1 } else { buffers }, 0))
    }
  }

  close_paths(edit limits)
  List.filled_by(size, at => limits[at][at]).all(limit => limit == (0, 0))
}

fn lower(edit best: (Int, Int)?, other: (Int, Int)) {
  if other <= (best else other) { best = other }
}

// Floyd and Warshall's shortest paths. It stops at the first negative cycle.
fn close_paths(edit costs: List<List<(Int, Int)?>>) {
  for via in 0..costs.size {
    if costs[via][via] != (0, 0) { return }
    for a in 0..costs.size {
      first = costs[a][via] else continue
      for b in 0..costs.size {
        second = costs[via][b] else continue
        lower(edit costs[a][b], (first.0 + second.0, first.1 + second.1))
      }
    }
  }
}
