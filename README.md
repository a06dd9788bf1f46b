# retiming

This Stet package makes a streaming computation, such as a filter or a circuit, run at a faster pace by moving its buffers. It can also find the way to meet a given pace with the least memory.

## How it works
You describe the computation as a graph. Each *node* is a step of work, whose duration is a whole number in any unit. Each *edge* carries a value from one node to another, and may have *buffers*, each of which holds the value back for one *round*. A round takes as long as the longest *chain* of nodes with no buffer between them.

To *shift* a node by 1 is to take a buffer from each edge that leaves it and put one on each edge that enters it, so that the node runs a round later. A *retiming* gives every node a shift. That can break up a long chain, but it never changes how many buffers a loop holds.

A *pinned* node is one that mustn't be shifted. **Pin all your inputs and outputs,** since a path with an end that isn't pinned may gain or lose buffers. A retiming is *legal* if it shifts no pinned node and leaves no edge with a negative count of buffers.

## Finding the shortest round
Add the package to your program with `stet add PATH/TO/THIS/FOLDER local/retiming`. Then save this as src/main.stet, and run it with `stet run src/main.stet`. The comments show what it prints.

```stet
import local/retiming { Edge, Graph, Node }

fn main() {
  graph = Graph(
    [
      Node { duration: 0, is_pinned: true },  // 0: the input
      Node { duration: 2 },
      Node { duration: 3 },
      Node { duration: 4 },
      Node { duration: 0, is_pinned: true },  // 4: the output
    ],
    [
      Edge { from: 0, to: 1 },
      Edge { from: 1, to: 2 },
      Edge { from: 2, to: 3 },
      Edge { from: 3, to: 1, buffers: 2 },  // feedback
      Edge { from: 3, to: 4, buffers: 1 },
    ],
  )

  Console.print("{retiming.pace(graph).round_length}")  // 9

  best = retiming.retime(graph)
  Console.print("{best.round_length}")  // 5
  Console.print("{best.buffers}")  // [0, 0, 1, 1, 0]
  Console.print("{best.shifts}")  // [0, 0, 0, 1, 0]
  Console.print("{best.chain}")  // 0 -> 1 -> 2
}
```

At first, nodes 1, 2 and 3 form a chain that takes 9. Shifting node 3 puts a buffer before it, and the longest chain that's left takes 5.

These are all the package's calls. The last two are explained in the next section.

| Call | What it gives | When it fails |
|-|-|-|
| `Graph(nodes, edges)` | A graph. Nodes and edges are known by their positions in these lists. | `InvalidGraph`, for a negative number, an edge to or from a missing node, a width that differs from its line's, or numbers so large that an answer might not fit in an Int |
| `pace(graph)` | The `round_length` of the graph as it stands, and the `chain` that sets it | `UnbufferedLoop`, whose `route` lists the loop's nodes and edges |
| `retime(graph)` | The shortest `round_length`, each edge's new count in `buffers`, each node's shift in `shifts`, and the `chain` that now sets the pace | The same |
| `memory(graph)` | The memory that the graph's buffers take as it stands | The same, and then `TooLargeToCost` |
| `cheapest(graph)`, `cheapest(graph, limit)` | The same fields as `retime`, and `memory`, for the retiming that meets the limit with the least memory, and then with the shortest round | Those two, and then `LimitTooShort`, which holds the `shortest_round` |

A longer example, demo/main.stet, gives its nodes names and handles a refusal. Run it from this folder with `stet run demo/main.stet`.

## Meeting a round with the least memory
`retime` spends buffers freely, so their total over the whole graph may grow. `cheapest` counts their cost. An edge has two more fields for that, which `pace` and `retime` ignore.
- Its `width` is the memory that one of its buffers takes, in any unit. It's 0 or more, and 1 unless it's given.
- Its `signal`, any whole number, says which of its starting node's values it carries. Edges that leave the same node with the same signal are taps on one *delay line*, and have to be equally wide. An edge with no signal has a line of its own.

A line takes its width times the largest count among its edges, and a graph's memory is the sum over its lines.

```stet
import local/retiming { Edge, Graph, LimitTooShort, Node }

fn main() {
  // A four-tap filter: the input, four products, three sums and the output.
  nodes = [0, 10, 10, 10, 10, 4, 4, 4, 0].map(duration => Node { duration, is_pinned: duration == 0 })
  taps = List.filled_by(4, at => Edge { from: 0, to: at + 1, buffers: at, width: 8, signal: 0 })
  sums = [(1, 5), (2, 5), (5, 6), (3, 6), (6, 7), (4, 7)]
    .map(((from, to)) => Edge { from, to, width: 16 })
  graph = Graph(nodes, taps + sums + [Edge { from: 7, to: 8, buffers: 2, width: 16 }])

  Console.print("{retiming.memory(graph)}")  // 56
  Console.print("{retiming.cheapest(graph, limit: 22).memory}")  // 40

  found = retiming.cheapest(graph, limit: 13)
  Console.print("{found.round_length} for {found.memory}")  // 12 for 96
  Console.print("{found.buffers}")  // [1, 2, 3, 4, 1, 1, 0, 1, 0, 1, 0]

  fastest = retiming.cheapest(graph)
  Console.print("{fastest.round_length} for {fastest.memory}")  // 10 for 112

  _ = retiming.cheapest(graph, limit: 9) catch LimitTooShort(refused) {
    Console.print("{refused.shortest_round}")  // 10
  }
}
```

With no limit, `cheapest` meets the shortest possible round. The round that it reports is the real one, which may be under the limit, or longer than the graph's own. Any number of buffers may cross a node.

Where several legal retimings meet the limit and tie for the least memory:
1. If the graph as it stands is one of them, it's left as it is, **even if another has a shorter round.** To look for that one, ask again with a limit just under the graph's own round, and see whether the memory is the same.
2. Otherwise you get one with the shortest round among them. No memory is ever spent to shorten a round that meets the limit.
3. If several tie on the round too, you may get any of them, but the same input always gives the same answer.

A graph is too large to cost if its edges' widths add up to more than 1,000,000,000, or if its counts and its number of nodes do. Every edge's width counts there, even on a shared line. Such a graph can still be built, paced and retimed.

## What's proved
The compiler proves these for every input:
- Every call of `Graph`, `pace`, `retime`, `memory` and `cheapest` ends.
- None of them panics. So no index is out of range, and no number overflows in a graph that `Graph` accepts.
- `Graph` keeps the nodes and edges that it's given, and refuses them only for the reasons in the table. The fault that it names is really there.
- `pace`, `retime`, `memory` and `cheapest` fail with `UnbufferedLoop` exactly when the graph has a loop without a buffer. The route that they show is such a loop, and passes no node twice.
- If it has no such loop, `memory` and `cheapest` fail with `TooLargeToCost` exactly when the graph is too large to cost.
- If the graph passes both checks, `cheapest` refuses a limit exactly when it's negative or no legal retiming meets it. The refusal holds the shortest possible round.

It proves these of every answer of `retime` and `cheapest`:
- No edge ends with a negative count, no pinned node is shifted, and the new counts are the ones that the shifts give.
- Every loop keeps its total, and so does every path between pinned nodes.
- The chain has no buffer and takes exactly the round length, and no unbuffered chain takes longer. That goes for `pace` too.

It proves these of `retime` alone:
- No legal retiming gives a shorter round.
- Each count changes by less than the number of nodes.
- A graph that can't be improved is left as it is: every shift is 0, and every count stays.

And it proves these of `cheapest`:
- The round is at most the limit. With no limit, no legal retiming gives a shorter one.
- The memory that it reports is what the new counts really take. `memory` is just as exact about the graph as it stands.
- No legal retiming that meets the limit takes less memory, however large its shifts are.
- A graph that already meets the limit with the least memory is left as it is, with every shift 0, even if a shorter round would take no more memory.
- For any other graph, every legal retiming with a shorter round takes more memory.

The claims are in retiming.stet and core/graphs.stet, and core/walks.stet defines their words.

The proofs don't cover running out of memory, and don't say how long a call takes.

## What's only tested
**Speed is only tested.** The tests run `retime` on graphs of up to 100,000 nodes, and `cheapest` on graphs that mostly have 2,000, under limits on CPU time. The graphs have many shapes, with small numbers and huge ones. That catches a search that has become far slower on one of them, but not one that's only a few times slower, and your own shape may be slower than any of them.

The wording of messages and the way that a route is printed are only tested too, and so is which fault `Graph` names when there are several.

As a check on the proofs, the tests also compare the answers for random graphs with those of a brute-force search, and of Leiserson and Saxe's all-pairs method. Run all the tests with `stet test --scripts`, and the proofs with `stet prove`.

## Speed
Every figure here comes from one of two benchmarks, on a machine whose times vary by a factor of two or more. Build them first:

```sh
stet build bench/main.stet -o tmp/retime
stet build bench/cheapest.stet -o tmp/cheapest
```

Each takes a number of nodes. Add a shape's name, or part of it, to time only that, as in `tmp/retime 10000 ring_of_two`.

### `retime`
It bisects on the round length, and tests each candidate as a system of difference constraints. It only draws up the constraints that it needs, so its memory grows in step with the graph.

| Shape | Its name | `tmp/retime 10000` | `tmp/retime 100000` |
|-|-|-|-|
| A pipeline, a filter, a lattice, a random circuit, or a ring with many buffers | pipeline, filter, lattice, circuit, ring_of_many | 0.01 to 0.06 s | 0.2 to 0.8 s |
| A square mesh | square_mesh | 0.05 s | 2 s |
| A mesh that's 4 wide | narrow_mesh | 0.1 s | 11 s |
| A ring with only ten buffers | ring_of_ten | 0.4 s | 3 minutes |
| A ring with only two | ring_of_two | 0.9 s | 6 minutes |

**A long loop with few buffers is slow.** Its time grows with the number of nodes times the length of the chains that are left after retiming, which shows once those are hundreds of nodes long. It also depends on the durations and the numbering, so your own ring may be much quicker or slower than these.

Such loops are slow for `cheapest` too. It begins by retiming the graph unless that already meets the limit, and it settles ties by the same search.

### `cheapest`
It lists all the constraints for its limit, and solves them as a least-cost flow, by the network simplex method. That flow also shows which shifts keep the memory as low, and a search like `retime`'s finds the shortest round among those. The time doesn't grow in proportion to the counts, the widths, the durations or the limit.

The benchmark tries five limits. It tries the shapes in the first five rows with small numbers, with widths and counts that each add up to about 500,000,000, and with durations that add up to about half the largest Int. Each figure is the slowest of all those calls.

| Shape | Its name | Edges for each node | `tmp/cheapest 2000` | `tmp/cheapest 6000` |
|-|-|-|-|-|
| A pipeline or a filter | pipeline, filter | 1 to 1.5 | 0.06 s | 0.8 s |
| A lattice or a random circuit | lattice, circuit, web | 1.5 to 2 | 0.5 s | 7 s |
| A mesh | mesh | 3.5 to 4 | 0.5 s | 6 s |
| A ring with two or ten buffers | ring | 1 | 0.4 s | 3 s |
| A hub that joins half the nodes to the other half | random_hub | 2 | 0.07 s | 1 s |
| The same, with small widths and buffers only before the output | plain_hub | 2 | 0.08 s | 0.8 s |
| The same, with very uneven widths and counts | uneven_hub | 2 | 0.09 s | 0.8 s |
| Those, with a bus of 100 nodes for a hub | bus | 2 | 0.08 s | 1 s |
| A hub in many loops, beside a long pipeline | wheel | 1.7 | 0.2 s | 2 s |
| Twenty drawn circuits that fan in and out | funnels | up to 2 | 0.5 s | 3 s |
| Eight fully connected layers, with or without shared lines | layers | 220, or 660 at 6,000 nodes | 1 s | 30 s |

No filter or circuit of 2,000 nodes and 4,000 edges is known to take ten seconds. The slowest found are long loops with huge durations, where the time goes on retiming.

**Its time grows with the number of nodes times the number of edges,** since it searches from each node to list the constraints. So twice the edges take about twice as long, and twice the nodes and edges about four times. Solving the constraints has no such guarantee, but on these shapes the whole call grows about that way. Layers that are twice as broad have four times the edges, and take eight times as long:

| Command | Edges | Time |
|-|-|-|
| `tmp/cheapest 1000 layers` | 110,000 | 0.15 s |
| `tmp/cheapest 2000 layers` | 438,000 | 1 s |
| `tmp/cheapest 4000 layers` | 1,751,000 | 8 s |

**Its working memory can grow with the square of the number of nodes.** It keeps 24 bytes for each pair of nodes whose route first overruns the limit at its last node, and around a hub that's a quarter of all pairs. The plain hub of 5,999 nodes takes about 220 MB, as `/usr/bin/time -v tmp/cheapest 6000 plain_hub` shows.

So `cheapest` suits thousands of nodes and up to a million or so edges, and not hundreds of thousands of nodes.
