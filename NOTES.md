# Notes

## Open questions
- **Does a pin hold a node still, or only keep the totals between pins?** Here a pinned node's shift is always 0, so that all inputs and outputs stay in step, even two that no path joins. Letting such pins drift apart would give no shorter round, but could sometimes save buffers.
- **Is the outside world a path from the outputs back to the inputs?** Here it isn't: a chain ends at an output, and an unbuffered path from an input to an output is no loop. A user who has such feedback adds it as an edge.
- **Do long loops with few buffers have to be fast?** The spec gives no sizes. Here they take quadratic time, which is minutes for tens of thousands of nodes, as README.md says. Avoiding that would take a different search, which can move a buffer along a chain without going over the whole loop again.

## Rules that must always hold
1. No edge ends with a negative count of buffers.
2. Every loop keeps exactly its original total.
3. Pinned nodes don't move, and every path between two of them keeps its total.
4. The round length that I'm told is the real one: the chain that I'm shown has no buffer and takes that long, and no unbuffered chain takes longer.
5. No legal retiming gives a shorter round.
6. A graph that has a loop without any buffer is refused, and I'm shown such a loop. No other graph is refused for that. The loop passes no node twice.
7. A graph that can't be improved is left as it is.
8. Every call ends without a panic, and no number overflows in a graph that was accepted.

## Other rules
- Where several retimings give the shortest round, the one returned isn't chosen for having the fewest buffers. The total over the whole graph may grow.
- A chain's duration includes the nodes at both its ends, pinned or not.
- A graph with no nodes has a round of 0 and an empty chain.
- Parallel edges, edges from a node to itself and unconnected parts are allowed. A loop without a buffer is refused even if its nodes take no time.
- A graph is too large if its durations add up to more than an Int holds, or if an edge's count plus the number of nodes does.
