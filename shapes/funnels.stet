// Draws circuits that fan in to a core and out again, so that a route joins most pairs of their
// nodes. The seed picks the core, the durations, the widths, the counts and the numbering.
//
// A case is drawn by its position, so reordering a variant's cases would change each seed's graph.

import random { Rng }
import retiming { Edge, Graph, Node }
import ./numberings { renumbered }

type Spread = alike | even | lopsided | rising

// How a core's nodes are joined. A tree narrows and then widens, and a network is random.
type Core = bus | tree | network | separate_hubs

// Each of these kinds of edge has its own scale of widths.
type Role = from_input | to_output | other | into_core

type Numbering = forward | backward | shuffled

// How one kind of number varies over a graph, from 1 to `most`.
data Scale { spread: Spread, most: Int }

fn draw_scale(edit rng: Rng, mosts: [Int]) -> Scale {
  Scale { spread: pick(edit rng, Spread.all), most: pick(edit rng, mosts) }
}

// The number for the place `at` of `size`.
fn Scale.draw(self, edit rng: Rng, at: Int, size: Int) -> Int {
  match @spread {
    :alike => @most
    :even => 1 + rng.below(@most)
    :lopsided => 1 + rng.below(max(1, @most >> rng.below(20)))
    :rising => 1 + (@most - 1) * at / size
  }
}

fn pick<T: Copy + Owned>(edit rng: Rng, choices: [T]) -> T { choices[rng.below(choices.size)] }

// The edges among a core's nodes, which are numbered from 2.
fn core_edges(edit rng: Rng, size: Int) -> List<Edge> {
  var ends = List<(Int, Int)>()
  kind = pick(edit rng, Core.all)
  for at in 1..size {
    match kind {
      :bus => ends.push((at - 1, at))
      :tree => ends.push(
        if at <= size / 2 { (at - 1, (at + size / 2) / 2) } else { ((at + size / 2 - 1) / 2, at) }
      )
      :network => ends.extend([(rng.below(at), at), (at - 1, at + rng.below(size - at))])
      :separate_hubs => {}
    }
  }

  ends.map(((from, to)) => Edge { from: 2 + from, to: 2 + to })
}

// It has `size` nodes, at least 100, and at most twice as many edges.
pub fn funnel(size: Size, seed: u64) -> Graph {
  var rng = random.new(seed)
  core = pick(edit rng, [1, 1, 3, size / 20, size / 4])
  tail = pick(edit rng, [0, 0, size / 3])
  var edges = core_edges(edit rng, core)
  margin = if edges.is_empty() { core } else { (core + 1) / 2 }

  // An edge that's to have buffers is given one for now. A node that's fed back is on both sides.
  is_fed_back = rng.below(4) == 0
  for node in 2 + core..size - tail {
    (entry, exit) = (2 + rng.below(margin), 1 + core - rng.below(margin))
    (from, to) = if is_fed_back {
      (exit, entry)
    } else if node % 2 == 0 {
      (0, entry)
    } else {
      (exit, 1)
    }

    edges.push(Edge { from, to: node, buffers: Int(is_fed_back or from == 0) })
    edges.push(Edge { from: node, to, buffers: Int(to == 1) })
  }

  // A long pipeline runs from the core to the output.
  for node in size - tail..size {
    edges.push(Edge { from: if node == size - tail { 1 + core } else { node - 1 }, to: node })
    if node == size - 1 or node % 3 == 0 { edges.push(Edge { from: node, to: 1, buffers: 1 }) }
  }

  draw_numbering(
    edit rng,
    draw_nodes(edit rng, size, core),
    draw_edge_numbers(edit rng, edges, size, core),
  )
}

fn draw_nodes(edit rng: Rng, size: Size, core: Int) -> List<Node> {
  durations = draw_scale(edit rng, [1, 10, 1000, 1_000_000_000_000])
  is_core_instant = rng.below(3) > 0
  List.filled_by(size, at => if at < 2 or (at < 2 + core and is_core_instant) {
    Node { duration: 0, is_pinned: at < 2 }
  } else {
    Node { duration: durations.draw(edit rng, at, size) }
  })
}

// Draws the counts and the widths, and sometimes puts edges from the same node on shared lines.
fn draw_edge_numbers(edit rng: Rng, edges: [Edge], size: Size, core: Int) -> List<Edge> {
  most = (1_000_000_000 - size) / edges.size
  counts = draw_scale(edit rng, [2, 1000, most, most])
  widths = Role.all.map(_ => draw_scale(edit rng, [8, 32, 1000, most]))
  signals = pick(edit rng, [0, 0, 0, 1, size / 10])
  var line_widths = Map<(Int, Int), Int>()
  List.filled_by(edges.size, at => {
    edge = edges[at]
    buffers = edge.buffers * counts.draw(edit rng, at, edges.size)
    width = widths[Int(role_of(edge, core))].draw(edit rng, at, edges.size)
    if signals == 0 { return Edge { ..edge, buffers, width } }
    signal = rng.below(signals)
    Edge { ..edge, buffers, width: line_widths.get_or_insert((edge.from, signal), width), signal }
  })
}

fn role_of(edge: Edge, core: Int) -> Role {
  if edge.from == 0 { return :from_input }
  if edge.to == 1 { return :to_output }
  if edge.to < 2 + core { :into_core } else { :other }
}

// Builds the graph, with its nodes and its edges both in the order that's drawn.
fn draw_numbering(edit rng: Rng, nodes: [Node], take edges: List<Edge>) -> Graph {
  var numbers = List.filled_by(nodes.size, at => at)
  match pick(edit rng, Numbering.all) {
    :forward => {}
    :backward => {
      numbers.reverse()
      edges.reverse()
    }
    :shuffled => {
      rng.shuffle(edit numbers)
      rng.shuffle(edit edges)
    }
  }

  renumbered(nodes, edges, numbers)
}
