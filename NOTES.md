# Notes

## Open questions
None.

## Rules that must always hold
1. No edge ends with a negative count of buffers.
2. Every loop keeps exactly its original total.
3. Pinned nodes don't move, and every path between two of them keeps its total.
4. The round length that I'm told is the real one: the chain that I'm shown has no buffer and takes that long, and no unbuffered chain takes longer.
5. No legal retiming gives a shorter round than `retime` does.
6. A graph that has a loop without any buffer is refused, and I'm shown such a loop. No other graph is refused for that. The loop passes no node twice.
7. A graph that can't be improved is left as it is: by `retime` if no round is shorter, and by `cheapest` if it meets my limit and nothing that does is cheaper, even if a faster round would be free.
8. Every call ends without a panic, and no number overflows in a graph that was accepted.
9. The cheapest retiming meets my limit, its memory is as reported, and no legal retiming that meets the limit takes less.
10. My limit is refused only if no legal retiming meets it, and then I'm told the shortest possible round.
11. Unless rule 7 leaves the graph as it is, no legal retiming that takes as little memory as the cheapest has a shorter round.

## Other rules
- A pinned node's shift is exactly 0, even if no path joins it to another pin.
- No edge is assumed from the outputs back to the inputs. A user who has such feedback adds it as an edge.
- Where several retimings give the shortest round, the one that `retime` returns isn't chosen for having the fewest buffers. The total over the whole graph may grow.
- A chain's duration includes the nodes at both its ends, pinned or not.
- A graph with no nodes has a round of 0 and an empty chain.
- Parallel edges, edges from a node to itself and unconnected parts are allowed. A loop without a buffer is refused even if its nodes take no time.
- A graph is too large if its durations add up to more than an Int holds, or if an edge's count plus the number of nodes does.
- Edges that leave the same node with the same signal share a delay line, which takes its width times their largest count. Any other edge has a line of its own. `pace` and `retime` ignore widths and signals.
- A negative width is refused, and so is one that differs from that of the first edge on its line. If several edges are at fault, the first is named.
- `memory` and `cheapest` refuse a loop without a buffer first, and then a graph that's too large to cost: one whose widths add up to more than 1,000,000,000, or whose counts and number of nodes do. Every edge's width counts there, even on a shared line. A limit is refused last.
- With no limit, `cheapest` meets the shortest possible round. A negative limit is refused even for a graph with no nodes.
- Where several retimings tie on both memory and round, `cheapest` may give any of them, but always the same one for the same input.
- Buffers that take no memory, on an edge of width 0 or on a line's shorter taps, aren't kept few.
