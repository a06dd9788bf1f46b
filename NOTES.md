# Notes

## Rules that must always hold
1. No edge ends with a negative count of buffers.
2. Every loop keeps exactly its original total.
3. A pinned node's shift is exactly 0, even if no path joins it to another pin, and every path between two pins keeps its total.
4. The round length that I'm told is the real one: the chain that I'm shown has no buffer and takes that long, and no unbuffered chain takes longer.
5. No legal retiming gives a shorter round than `retime` does.
6. A graph that has a loop without any buffer is refused, even if the loop's nodes take no time, and I'm shown such a loop. No other graph is refused for that. The loop passes no node twice.
7. A graph that can't be improved is left as it is: by `retime` if no round is shorter, and by `cheapest` if it meets my limit and nothing that does is cheaper, even if a faster round would be free.
8. Every call ends without a panic, and no number overflows in a graph that was accepted.
9. The cheapest retiming meets my limit, its memory is as reported, and no legal retiming that meets the limit takes less. Unless rule 7 leaves the graph as it is, none that takes as little has a shorter round.
10. My limit is refused only if no legal retiming meets it, and then I'm told the shortest possible round.

## Other rules
- No edge is assumed from the outputs back to the inputs. A user who has such feedback adds it as an edge.
- A chain's duration includes the nodes at both its ends, pinned or not.
- A graph with no nodes has a round of 0 and an empty chain.
- Parallel edges, edges from a node to itself and unconnected parts are allowed.
- `Graph` refuses a graph as too large if its durations add up to more than an Int holds, or if an edge's count plus the number of nodes does.
- If several edges are at fault, `Graph` names the first. On a line whose widths differ, the first edge's width is taken as the right one.
- Buffers that take no memory, on an edge of width 0 or on a line's shorter taps, aren't kept few.
