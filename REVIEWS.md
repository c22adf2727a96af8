# Reviews

## 2027-01-08, at e44efbb
**No bug found.**

### What was tried
Every call came from a separate program that imports the package.
- **Answers,** against a plain model written for this review. It used 28,900 graphs of up to 150 nodes: trees, interval, permutation, line, threshold and random graphs, spiders and their complements, nested in each other and renumbered. Each had three drops in a row, and before each drop the levels, paths, expansion, twins, splitters and `from_rule` were checked. Those of up to 40 nodes got 311,000 choices, with many ties, extreme weights, nodes and limits, and several faults at once. All agreed.
- **Size.** Twenty shapes of 400,000 nodes and up to 3.7 million edges, each numbered in three ways. A decomposition or a drop took at most 3.8 s, and any other call at most 0.5 s.
- **The usual limit.** 864 graphs of 64 nodes, with equal and nearly equal weights, and then a search for slower ones. The slowest choice took 0.22 s. A path of 100,000 nodes was answered when barring left it 64 wide, and refused at 65.

### For the owner to decide
README.md or NOTES.md names each of these gaps, so they aren't counted as bugs.
1. **Should a search under a raised limit be able to give up?** README.md suggests `limit: 120`, shows 0.1 s at that width, and warns only of greater ones. But its graph is dense, and sparse ones are far slower. With every weight 1, `:unlinked`, and the limit set to the node count:

   | Graph | A choice took |
   |-|-|
   | 120 nodes, a random 8% of pairs linked | 3 to 6 s |
   | 120 nodes, each with about six random neighbors | 23 s |
   | 150 nodes, 8% linked | 64 s |
   | 200 nodes, 8% linked | stopped after 2 minutes |
   | A plain path of 1,000, 2,000 and 4,000 nodes | 0.5, 4 and 39 s |

2. **Should a bad node count be a `Problem`?** A caller that reads the count from a file can catch a bad edge, but not a bad count. `Graph.from_edges` panicked on a count of -1, and a count of 2^50 ended the program for lack of memory. Decomposing ten million nodes with one edge took 1.3 GB.

## 2027-01-08, at 778ac73
**One bug found:** ties can make a choice take minutes. No answer was wrong, and nothing panicked.

### Bug: a timetable with many equally good answers takes minutes
**Input.** Ten exams each need one of twelve rooms. Node `12 * exam + room` is a booking, and two bookings clash if they share an exam or a room. Each weighs 1.

```stet
graph = Graph.from_rule(120, (a, b) => a / 12 == b / 12 or a % 12 == b % 12)
best = modular.decompose(graph).choose(List.filled(120, 1), :unlinked, limit: 120)
```

**The right answer** is `[0, 13, 26, 39, 52, 65, 78, 91, 104, 117]`, total 10, in seconds at most. No set has two bookings of one exam, and giving each exam the first free room wins the tie. README.md suggests `limit: 120`, and warns of steep times only beyond that width. The question isn't a hard one: a plain general search written for this review, with the same rule for ties, answered in under 0.01 s.

**The program** gave that answer after **138 s**. Changing only the weights shows that this isn't just the cost of a raised limit, which the last review asked about:

| Graph | Random weights, 1 to 1,000 | Every weight 1 |
|-|-|-|
| 10 exams and 12 rooms, as above | 0.04 s | 138 s |
| 10 exams and 10 rooms, at `limit: 120` | 0.003 s | 5 s |
| A random 100 of the bookings of 14 exams and 15 rooms, at `limit: 120` | 0.04 s | 113 s |
| 400 separate timetables, each a random 64 of the bookings of 10 exams and 11 rooms, **at the usual limit** | 4 s | 103 s |

The weights needn't all be equal. Weighing each booking by its exam's students, `20 + node / 12`, took 150 s.

### What else was tried
Every call came from a separate project that got the package by `stet add`. That project's `stet release` passed.
- **Every graph of seven or eight nodes,** 270 million in all. `decompose` returned on each, so each tree passed its checks.
- **Regular shapes.** 778 graphs of up to 64 nodes, such as grids, chessboards, rings, products and bookings, each numbered in two ways and weighed in five. Also 400 choices from random graphs of 120 nodes. All 8,180 choices agreed with searches written for this review, ties included.
- **The slowest level of width 64** that was found took 0.85 to 1.0 s, where the ticket for `choose` asked for under a second. It was 64 bookings spread evenly over 13 exams and 16 rooms, each weighing 1.
- **Dense and patterned graphs.** Thirteen shapes of up to 18 million edges, each numbered in three ways, including hierarchies with a few edges flipped. No decomposition, drop, list of twins or test of a set took over 8 s.
- **What's only tested.** `from_rule` with a rule that edits, uses a port or fails partway, and the words of each `Refusal` and `Problem`. All were right.
- **Sharing.** 64 tasks that dropped and chose from one tree got the same answers as calls made in turn.

The last review's two questions for the owner are still open.
