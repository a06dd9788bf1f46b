// Retimes graphs that are far deeper than the call stack, and whose answers are known.

import retiming { Edge, Graph, Node }
import ./checks { check }

const size = 300_000

// A row of nodes that each take 3, whose edges lead from higher numbers to lower ones. The
// `closing` edge comes last.
fn row_with(closing: Edge, has_pinned_ends: Bool) -> Graph {
  Graph(
    List.filled_by(size, at => Node {
      duration: 3,
      is_pinned: has_pinned_ends and (at == 0 or at == size - 1),
    }),
    List.filled_by(size - 1, at => Edge { from: at + 1, to: at }) + [closing],
  )
}

fn main() {
  // One buffer too few for a round of ten nodes.
  closing = Edge { from: 0, to: size - 1, buffers: size / 10 - 1 }
  ring = retiming.retime(row_with(closing, has_pinned_ends: false))
  check(ring.round_length == 33 and ring.chain.nodes.size == 11, "the ring's round")
  check(ring.buffers.sum() == closing.buffers, "the ring's total")

  pinned = retiming.retime(row_with(closing, has_pinned_ends: true))
  check(pinned.round_length == 3 * size and pinned.chain.nodes.size == size, "the pinned round")

  unbuffered = row_with(Edge { ..closing, buffers: 0 }, has_pinned_ends: false)
  _ = retiming.retime(unbuffered) catch e {
    check(e.route.edges.size == size, "the loop that's shown")
    return
  }

  check(false, "a loop without a buffer was accepted")
}
