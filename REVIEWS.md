# Reviews

## 2027-01-09, at 05e1b59
I found no wrong answer and no panic. I found one bug, which is in speed.

### Bug: `cheapest` takes over 20 s on a circuit of 2,000 nodes with a hub
**Input.** A circuit of 1,999 nodes and 3,992 edges, with no signals, and a limit of 20. It has a pinned input and a pinned output that take 0, and a hub that takes 10. For each i from 0 to 997, it has two nodes `a` and `b` that take 10 each, and these edges, in this order:

| Edge | Buffers | Width |
|-|-|-|
| input → a | 2^(i mod 20) + i | 2^(i mod 19) |
| a → hub | 0 | i + 1 |
| hub → b | 0 | 998 - i |
| b → output | 2^(i mod 21) + i | 8 |

The nodes are numbered input, output, hub, and then each `a` and its `b`. The counts add up to 151,205,468 and the widths to 28,268,933, so the graph isn't too large to cost.

**The right answer** comes in under ten seconds. The ticket on ties asks that of "a filter or circuit of 2,000 nodes and 4,000 edges". README.md gives 1.3 s for a hub of this size with huge widths and counts.

**What it did.** It took 21 to 22 s on an idle machine, and gave a round of 20 and a memory of 13,892,908,199. A limit of 29 is as slow. With a limit of 30, or none, it takes 1 s. The same build runs the benchmark's hub in 1.4 s, so the machine isn't slower than README.md's.

Those widths are unusual, but small ones are slow too. With widths up to 64 and counts up to 55,000, the worst of 240 hubs took 9 to 14 s. Of 329 hubs with larger ones, 12 took over 10 s, and the worst 33 s.

### For the owner to decide
README.md or NOTES.md names each of these gaps.
- **A free, faster round is still missed if the graph is already cheapest.** Take the ticket's case 1, at a limit of 12, with its buffer starting on 4→5. The answer is a round of 12 for a memory of 8, though a round of 6 takes the same memory, and is what you get if the buffer starts on 0→1. That's the ticket's own complaint, and nothing in the answer warns of it. It follows from rule 7, and is the open question in NOTES.md.
- **Larger hubs take much more time and memory than README.md's table shows.** Take the circuit above with no buffers before `b`, i + 1 after it, and widths of 8, 1 + (i mod 32), 16 and 8. At a limit of 20 it takes 2 s for 2,000 nodes, 17 s for 4,000, and 51 s and 800 MB for 6,000, where the table has 17 s.
- **A long loop with few buffers is slow to retime.** The benchmark's ring of 100,000 nodes and ten buffers takes 65 s, and a ring of that size with two buffers takes 29 s. README.md's figures for rings look out of date: it has more than 8 minutes for the first of those, and 15 s for 10,000 nodes with two buffers, which took me 0.3 s.

### What I tried
All of it went through a caller built by `stet build`, which isn't committed.
- 3,000 random graphs of up to five nodes, against a separate brute-force search, with `retime` and with `cheapest` at seven limits. They had ties, shared lines, widths and durations of 0, huge durations, self-edges, unbuffered loops, no nodes, and limits of -1 and the largest Int. All agreed, given rule 7.
- Sixty signal-processing graphs of about 2,000 nodes, at up to seven limits: direct, sparse, cascaded, recursive and adaptive filters, normalizers and FFTs. None took over 0.5 s.
- 500 random circuits of 2,000 nodes with uneven widths, counts and durations, at up to six limits. The slowest, at 4 s, had a hub, which led to the bug above.
- `retime` on over 350 such circuits of 50,000 nodes. Only the long loops took over a second, and one of those over a minute.
- Each sentence under "What's proved" in README.md, against its claims and their helpers. The claims say all that the sentences do.

## 2027-01-09, at b26ecc2
A second review, of what the first didn't try. I found no wrong answer and no panic. I found one new bug, in speed, and the first review's bug in another shape. Times on this machine varied by a factor of two or more between runs.

### Bug: `cheapest` takes four minutes on 2,000 nodes in fully connected layers
**Input.** A small neural network of 2,002 nodes and 438,000 edges, with no signals and no limit. It has a pinned input and a pinned output that take 0, and eight layers of 250 nodes. In each layer, node i takes 1 + (i mod 10), counting from 0. The nodes are numbered input, output, and then layer by layer. The edges are, in this order:

| Edge | Buffers | Width |
|-|-|-|
| input → each node of the first layer | 4 | 8 |
| node i of a layer → each node of the next | 0 | 8 × (1 + (i mod 4)) |
| each node of the last layer → output | 0 | 8 |

The widths add up to 8,726,000, so it isn't too large to cost, and it has no loop.

**The right answer** comes in seconds. README.md says that `cheapest` "suits thousands of nodes", and warns only of more nodes, a large hub and long loops. `retime` takes 0.02 s on this graph, and `cheapest` takes 0.7 s if the edges between layers all have signal 0. The ticket's ten seconds are for 4,000 edges, so they don't apply here.

**What it did.** It took 228 s on an idle machine, and gave a round of 20 and a memory of 3,740,000. With layers of 63 nodes it takes 0.5 s, and with 125 it takes 13 s, so four times the edges cost about twenty times the time. With 250, every width 8 and every duration 1 apart from the pins', it still takes 28 s.

### Bug: `cheapest` misses its ten seconds without a hub too
This may be the first review's bug, but a cure that only looks for a hub would leave it.

**Input.** A circuit of 2,000 nodes and 3,895 edges, with no signals and no limit. No node but the two pins has more than 21 edges. It has a pinned input, a pinned output and a bus of 100 nodes, all of which take 0. Its first edges join the bus nodes in a row, with no buffers and a width of 8. For each i from 0 to 948, it has two nodes `a` and `b` that take 10 each, and these edges, in this order:

| Edge | Buffers | Width |
|-|-|-|
| input → a | 2^(i mod 20) + i | 2^(i mod 19) |
| a → bus node (i mod 50) | 0 | 1 + (i mod 31) |
| bus node 50 + (i mod 50) → b | 0 | 1 + (i mod 29) |
| b → output | 2^(i mod 21) + i | 8 |

The nodes are numbered input, output, the bus, and then each `a` and its `b`.

**The right answer** comes in under ten seconds, as the ticket asks at this size.

**What it did.** It took 14 to 21 s on an idle machine, and gave a round of 10 and a memory of 1,283,591,979. A limit of 19 took 20 to 37 s, and a limit of 20 under 1 s. The widths are unusual, but a random circuit of this kind with widths of at most 32 took 11 s, with all four cores busy.

### For the owner to decide
Nothing new. The first review's three points stand, as no code has changed.

### What I tried
All of it went through a separate project that added the package by `stet add`, and isn't committed.
- README.md's two examples, which print what their comments say, and the demo.
- Both sides of the limits on durations, counts and cost, the largest widths, the largest and smallest signals, two faults in one graph, and a loop behind a tail. Each answer and message was right.
- `cheapest` at up to six limits on 2,056 graphs of 2,000 nodes. They were pipelines with skips, ripple adders, arrays, sparse layers, trees, overlapping loops, zigzags, random circuits and channels with hundreds of pins. They had rising, falling, huge and mostly zero durations and widths, were numbered forward, backward and at random, and some had their edges turned. Only those that fan in and then out again took over 3 s. That led to 1,063 circuits with a bus or a tree in place of a hub, and to the second bug.
- `retime` on 1,717 graphs of the first set's shapes, of 50,000 nodes. Apart from the long loops that README.md warns of, the slowest was a random circuit, at 7 s.
- About forty dense graphs, with and without shared lines, which led to the first bug.

On the large graphs I checked times and looked for panics, and left the answers to the proofs.
