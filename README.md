# retiming

A Stet package that retimes a cyclic computation graph. A round of a streaming computation takes as long as its longest chain of work with no buffer in it. This package shifts buffers across nodes to make that chain as short as it can be, without changing how many buffers any loop holds.

Add it to a program with `stet add PATH/TO/THIS/FOLDER local/retiming`.

```stet
import local/retiming { Edge, Graph, Node }

fn main() {
  graph = Graph(
    [
      Node { duration: 0, is_pinned: true },  // 0: the input
      Node { duration: 2 },
      Node { duration: 3 },
      Node { duration: 4 },
      Node { duration: 0, is_pinned: true },  // 4: the output
    ],
    [
      Edge { from: 0, to: 1 },
      Edge { from: 1, to: 2 },
      Edge { from: 2, to: 3 },
      Edge { from: 3, to: 1, buffers: 2 },  // feedback
      Edge { from: 3, to: 4, buffers: 1 },
    ],
  )

  Console.print("{retiming.pace(graph).round_length}")  // 9

  best = retiming.retime(graph)
  Console.print("{best.round_length}")  // 5
  Console.print("{best.buffers}")  // [0, 0, 1, 1, 0]
  Console.print("{best.shifts}")  // [0, 0, 0, 1, 0]
  Console.print("{best.chain}")  // 0 -> 1 -> 2
}
```

| Call | What it gives | When it fails |
|-|-|-|
| `Graph(nodes, edges)` | A graph. Nodes and edges are known by their positions in these lists. | `InvalidGraph`, for a negative number, an edge to or from a missing node, or numbers so large that an answer might not fit in an Int |
| `pace(graph)` | The `round_length` of the graph as it stands, and the `chain` that sets it | `UnbufferedLoop`, whose `route` lists the loop's nodes and edges |
| `retime(graph)` | The shortest `round_length`, each edge's new count in `buffers`, each node's shift in `shifts`, and the `chain` that now sets the pace | The same |

Durations are whole numbers, in any unit. A shift of 1 takes a buffer from each edge that leaves a node and puts one on each edge that enters it, so the node runs a round later. A retiming is *legal* if it leaves no count negative and shifts no pinned node. **Pin all your inputs and outputs,** since a path with an end that isn't pinned may gain or lose buffers.

demo/main.stet gives its nodes names, and handles a refusal. Run it with `stet run demo/main.stet`.

## What's proved
For every input:
- Every call of `Graph`, `pace` and `retime` ends.
- None of them panics. So no index is out of range, and no number overflows in a graph that `Graph` accepts.
- `Graph` keeps the nodes and edges that it's given, and refuses them only for the reasons in the table. The fault that it names is really there.
- `pace` and `retime` refuse a graph exactly when it has a loop without a buffer. The route that they show is such a loop, and passes no node twice.

For every answer:
- No edge ends with a negative count, no pinned node is shifted, and the new counts are the ones that the shifts give.
- Each count changes by less than the number of nodes.
- Every loop keeps its total, and so does every path between pinned nodes.
- The chain has no buffer and takes exactly the round length, and no unbuffered chain takes longer. That goes for `pace` too.
- No legal retiming gives a shorter round.
- A graph that can't be improved is left as it is: every shift is 0, and every count stays.

The claims are in retiming.stet and core/graphs.stet, and core/walks.stet defines their words.

The proofs don't cover running out of memory, and don't say how long a call takes.

## What's only tested
- **Speed.** test/speed.stet retimes seven shapes and sixteen drawn graphs of 20,000 to 100,000 nodes under a limit on CPU time. They're unevenly timed, and their nodes and edges are numbered at random. It catches a search that turns quadratic on one of those, but not one that's a few times slower. core/shortest.tests checks that the order of the search follows the edges.
- **The wording of messages,** and how a route is printed.

Apart from the proofs, the tests compare random graphs with a brute-force search, and with Leiserson and Saxe's all-pairs method.

## Speed
`retime` bisects on the round length, and tests each candidate as a system of difference constraints. It only draws up the constraints that it needs, so its memory grows in step with the graph.

| Shape, as timed by bench/main.stet | 10,000 nodes | 100,000 nodes |
|-|-|-|
| A pipeline, a filter, a lattice, a random circuit, or a ring with many buffers | 0.02 to 0.3 s | about 2 s |
| A square mesh | 0.2 s | 6 s |
| A mesh that's 4 wide | 0.3 s | 20 s |
| A ring with only ten buffers | 0.7 s | more than 8 minutes |

**A long loop with few buffers is slow.** Its time grows with the number of nodes times the length of the chains that are left after retiming, which shows once those are hundreds of nodes long. A ring of 10,000 nodes with two buffers takes about 15 s.
