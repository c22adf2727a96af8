# Reviews

## 2027-01-08, at e44efbb
**No bug found.**

### What was tried
Every call came from a separate program that imports the package.
- **Answers,** against a plain model written for this review. It used 28,900 graphs of up to 150 nodes: trees, interval, permutation, line, threshold and random graphs, spiders and their complements, nested in each other and renumbered. Each had three drops in a row, and before each drop the levels, paths, expansion, twins, splitters and `from_rule` were checked. Those of up to 40 nodes got 311,000 choices, with many ties, extreme weights, nodes and limits, and several faults at once. All agreed.
- **Size.** Twenty shapes of 400,000 nodes and up to 3.7 million edges, each numbered in three ways. A decomposition or a drop took at most 3.8 s, and any other call at most 0.5 s.
- **The usual limit.** 864 graphs of 64 nodes, with equal and nearly equal weights, and then a search for slower ones. The slowest choice took 0.22 s. A path of 100,000 nodes was answered when barring left it 64 wide, and refused at 65.

### For the owner to decide
README.md or NOTES.md names each of these gaps, so they aren't counted as bugs.
1. **Should a search under a raised limit be able to give up?** README.md suggests `limit: 120`, shows 0.1 s at that width, and warns only of greater ones. But its graph is dense, and sparse ones are far slower. With every weight 1, `:unlinked`, and the limit set to the node count:

   | Graph | A choice took |
   |-|-|
   | 120 nodes, a random 8% of pairs linked | 3 to 6 s |
   | 120 nodes, each with about six random neighbors | 23 s |
   | 150 nodes, 8% linked | 64 s |
   | 200 nodes, 8% linked | stopped after 2 minutes |
   | A plain path of 1,000, 2,000 and 4,000 nodes | 0.5, 4 and 39 s |

2. **Should a bad node count be a `Problem`?** A caller that reads the count from a file can catch a bad edge, but not a bad count. `Graph.from_edges` panicked on a count of -1, and a count of 2^50 ended the program for lack of memory. Decomposing ten million nodes with one edge took 1.3 GB.
