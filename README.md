# modular
This Stet package is for programs that have a conflict graph or a compatibility table, such as a list of exams that clash. It finds the groups of nodes that everything else treats alike, and arranges them in a tree. You can use that to see which nodes are interchangeable, or to choose the heaviest set of nodes that go together.

## Getting started
In your project, run `stet add PATH/TO/THIS/FOLDER graphs/modular`. Save this program as src/main.stet, and run it with `stet run`.

```stet
import graphs/modular { Graph }

fn main() {
  exams = ["Art", "French", "Math", "Physics", "German"]
  students = [5, 3, 4, 4, 3]

  // Nodes are numbered from 0, and two exams are linked if they clash.
  graph = Graph.from_edges(5, [(0, 1), (1, 2), (2, 3), (0, 4), (2, 4)])
  tree = modular.decompose(graph)
  for level in tree.levels {
    Console.print("{level.kind}: {level.children.map(child => tree.members(child))}")
  }

  // The unlinked exams can share a sitting. Which sitting has the most students?
  best = tree.choose(students, :unlinked)
  Console.print("{best.nodes.map(node => exams[node]).join(", ")}: {best.total} students")
}
```

It prints:

```text
irreducible (path 0-1-2-3): [[0], [1, 4], [2], [3]]
fully unlinked: [[1], [4]]
French, Physics, German: 10 students
```

French and German, which are nodes 1 and 4, clash with the same exams. So they form a *module*, which is a set that each outside node is linked to entirely or not at all. The tree of nested modules is the graph's *modular decomposition*. There are more examples in demo/.

## The calls
| Call | What it does |
|-|-|
| `Graph.from_edges(node_count, edges)` | It builds a graph. An edge may repeat, or be either way round. It fails on a node that isn't there or is linked to itself. |
| `Graph.from_rule(node_count, (a, b) => …)` | It builds a graph by asking about each pair. |
| `graph.node_count()`, `edge_count()`, `edges()`, `neighbors(node)`, `are_linked(a, b)` | These read a graph. |
| `graph.find_splitter(members)` | It returns none for a module. Otherwise it names an outside node, a member that it's linked to, and one that it misses. It fails on a node that isn't there. |
| `graph.twins()` | It lists the groups of interchangeable nodes in order of their smallest nodes, and says whether each group is linked within itself. |
| `modular.decompose(graph)` | It returns the tree, which has a `root`, a list of `levels` and a `node_count()`. |
| `tree.members(part)` | It lists the nodes of a `:node(number)` or a `:level(index)`, in ascending order. |
| `tree.expand()` | It rebuilds the graph. |
| `tree.choose(weights, together, required, barred, limit)` | It [chooses the best set](#choosing-the-best-set). You can leave out the last three arguments. |
| `tree.drop(nodes)` | It returns a new tree [without those nodes](#dropping-nodes). |

Levels are numbered breadth first from the root, and each has these fields:
- Its `kind` is `:linked`, `:unlinked` or `:irreducible(path)`, as all, none or only some of its children are linked. The path is four nodes from different children, each linked to the next, with no other edge among them.
- Its `children` are in order of their smallest nodes, which are its `representatives`.
- Its `quotient` is the small graph whose node i stands for `children[i]`.

The graph's modules are the single nodes, the levels, and any set of the children of one linked or unlinked level. The tree can be of any depth.

## Choosing the best set
Give `choose` a weight for each node, and say whether `:unlinked` or `:linked` nodes go together. You get a `Choice`, which is the heaviest set in which every two nodes go together. It has the `nodes` in ascending order, and their `total`. One tree serves any number of questions.

- A weight is a whole number from -1,000,000,000 to 1,000,000,000.
- The set has every `required` node and no `barred` one. Order and repeats in those lists make no difference.
- A node that weighs zero or less is chosen only if it's required. So the set may be empty, and its total may be negative.
- Of two equally heavy sets, the one with the smallest node that the other lacks wins.

If any of these refusals applies, the call fails with the first. It's a `Refusal`, which you can match or print.

| Refusal | What it says |
|-|-|
| `:wrong_weight_count(needed, given)` | There isn't one weight for each node. |
| `:weight_out_of_range(node)` | This is the smallest node whose weight is out of range. |
| `:no_such_node(node)` | This is the smallest required or barred node that isn't in the graph. |
| `:required_and_barred(node)` | This is the smallest node that's both. |
| `:not_together(first, second)` | This is the first pair of required nodes, in ascending order, that don't go together. |
| `:too_wide(level, width)` | This is the lowest-numbered irreducible level that's wider than the limit. |

### The limit
Searching an irreducible level can take exponential time, so none may be wider than the limit. That's 64 unless you pass another, as in `limit: 120`, and a negative one counts as 0. Other levels have no limit.

A level's *width* is the number of its children that hold an open node. A node is *open* if it weighs more than zero, is neither required nor barred, and goes together with every required node. So requiring or barring nodes can bring a level under the limit.

**Above the usual limit, a sparse level can take minutes or far longer, and a search can't be stopped once it has begun.** Raise the limit only for a shape that you know is quick. Two shapes are quick however they're numbered or weighed, whatever you require or bar, and whichever nodes go together:
- In a **timetable**, each node books an exam into a room, and two bookings clash exactly if they share either. No hard one of up to 120 bookings is known. But with any other clash, it can be as slow as any sparse level.
- In a **chain or a ring**, each node clashes only with those next to it. Its time grows with the square of its length.

## Dropping nodes
`drop` returns a `Remainder`, whose `tree` is the decomposition of the graph that remains, so its levels may be regrouped or have other kinds. The nodes are numbered from 0 again in their old order, and node i was `old_numbers[i]`. The first tree is unchanged.

Order and repeats in your list make no difference. If it has nodes that aren't in the tree, the call fails with the `Problem` `:no_such_node(node)`, which names the smallest.

## How long it takes
Decomposing takes O((n + m) log n) time and O(n + m) memory for n nodes and m edges. A drop takes as long however few nodes go, so drop many in one call. A level's search takes memory that grows with the square of its width, and equal or nearly equal weights can make it slower.

| The job | It took |
|-|-|
| Decomposing a random graph of a million nodes and five million edges | about 4 s, and under 700 MB |
| Dropping from 300,000 nodes with up to 1.5 million edges | under 1 s |

| The graph | A choice took |
|-|-|
| 400,000 nodes, in 100,000 irreducible levels of width 4 | about 0.15 s |
| One random level of width 64, from sparse to dense | up to 0.05 s |
| The slowest that's known at width 64: ways to pair off 25 people, with nearly equal weights | about 0.7 s |
| A timetable of 10 exams and 12 rooms, which is 120 bookings of weight 1 | under 0.01 s |
| A chain of 4,000 nodes of weight 1, numbered in order | about 0.2 s |
| That chain with the slowest numbering and weights that are known | about 2.5 s, and 600 MB |
| A random graph of 120 nodes, with a third of its pairs linked | about 0.1 s |
| A sparse level of width 120, in which each node has about six random neighbors | 8 to 20 s |
| An irregular timetable of 120 bookings of weight 1, with ten other clashes added at random | from under 0.01 s to a minute |

## What's proved
`from_edges`, `edges`, `find_splitter` and `twins` never hang or panic, unless memory runs out or you pass a negative node count. Nor do `neighbors` and `are_linked`, given nodes of the graph. The rest holds for every call that ends without a panic.

- A graph has exactly the edges that you listed or that your rule accepts, and `from_rule` fails only if the rule does. `edges` and `neighbors` list each once, in ascending order, and `edge_count` counts the edges.
- `from_edges` and `find_splitter` fail exactly as described above, and name a node that's really at fault.
- `find_splitter` accepts a set exactly when it's a module, and its evidence against any other set is true.
- Two nodes share a group of twins exactly when every other node treats them alike. No node is in two groups, and the groups are in order.
- The order of the edges, their direction and any repeats make no difference to the tree.
- A level's kind, path and small graph are true of its representatives, and `expand` gives exactly the edges that the small graphs stand for.
- `choose` gives the best set by all the rules above, including the one for ties. It refuses exactly when a refusal applies, and gives the first, with the right numbers.
- `drop` fails and renumbers as described above. Its tree is what `decompose` gives for the remaining nodes and the edges among them.

`choose` and `drop` see only the tree, so their proofs rely on the checks below to know that it matches your graph.

## What's checked on every call
The search for modules isn't proved. Instead `decompose` and `drop` check each tree, and would panic before they gave you a wrong one. They check that the levels nest, that the tree expands to the graph, that no irreducible level hides a module, and that no linked or unlinked level has a child of the same kind.

It's proved that all of this is true of a tree that passes:
- Expanding it gives exactly the original graph.
- The root has all the nodes, and each level's members are divided among its children with no overlap. Levels, children, representatives and members are in the orders given above.
- A level's kind and small graph are true of every node of its children, and its path visits four different children.
- The levels are exactly the modules of two or more nodes that cut across no other, and the tree shows every module. Two sets cut across each other if they overlap and neither contains the other.
- If you renumber the nodes, you get the same levels, with the same members, children and kinds. The levels' numbers, the order of children, the representatives and the paths may change.

`choose` also checks its shortcut's answer for a timetable before using it, so a slip there couldn't give you a wrong set.

## What's only tested
- No proof says that `decompose`, `choose` and `drop` always return. The search of a level is proved to end, but a bug could still show as a panic, or elsewhere as a hang. The tests compare them with slow, plain models on every graph of up to five nodes, or six for `decompose`, and on larger random graphs and timetables.
- Time and memory are only tested, and so is recognizing a timetable. Scripts time large graphs of awkward shapes, and hold counts of work and memory to fixed limits.
- Tests show that `from_rule`, `edge_count`, `members` and `expand` don't panic on valid input. They also show that `from_rule` asks about each pair once, and works with a rule that edits something. Its proof leaves out such a rule, and one that uses a port.
- The default limit of 64 is only tested, as are the words that a `Refusal`, a `Problem` or a `kind` prints.

To check all of this yourself, run `stet prove --thorough` and `stet test --thorough --scripts`. The tests of answers are in tests/, and the scripts that measure speed are in test/.
