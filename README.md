# modular
A Stet package that finds the nodes that outsiders see alike. A *module* is a set of nodes that every node outside it is linked to entirely or not at all. The package computes an undirected graph's hierarchy of modules, its *modular decomposition*, and rebuilds the graph from that tree. The tree can also [choose the best set](#choosing-the-best-set) of nodes that go together, and you can [drop nodes](#dropping-nodes) from it.

Add it to a project with `stet add PATH/TO/THIS/FOLDER graphs/modular`. Nodes are numbered from 0, so keep their names in a list of your own.

```stet
import graphs/modular { Graph }

fn main() {
  // A path from 0 to 3, and a node 4 that stands where 1 does.
  graph = Graph.from_edges(5, [(0, 1), (1, 2), (2, 3), (0, 4), (4, 2)])
  tree = modular.decompose(graph)

  // irreducible (path 0-1-2-3): [[0], [1, 4], [2], [3]], joined as [(0, 1), (1, 2), (2, 3)]
  // fully unlinked: [[1], [4]], joined as []
  for level in tree.levels {
    children = level.children.map(child => tree.members(child))
    Console.print("{level.kind}: {children}, joined as {level.quotient.edges()}")
  }

  Console.print("{graph.twins().map(twins => twins.nodes)}")  // [[1, 4]]
  Console.print("{tree.expand() == graph}")  // true

  if graph.find_splitter([1, 2]) is some(found) {
    // 0 is linked to 1 but not to 2
    Console.print("{found.outsider} is linked to {found.linked} but not to {found.missed}")
  }
}
```

demo/main.stet is a longer program, which names its nodes and prints the tree from its root.

| Call | What it does |
|-|-|
| `Graph.from_edges(node_count, edges)` | Builds a graph. An edge may repeat, or be either way round. It fails on a node that isn't there, or one that's linked to itself. |
| `Graph.from_rule(node_count, (a, b) => …)` | Builds a graph by asking about each pair, as from a compatibility table. |
| `graph.node_count()`, `edge_count()`, `edges()`, `neighbors(node)`, `are_linked(a, b)` | Read a graph. |
| `graph.find_splitter(members)` | Returns none if the set is a module. Otherwise it returns an outside node, a member that it's linked to, and one that it misses. It fails on a node that isn't there. |
| `graph.twins()` | Lists the groups of interchangeable nodes, and says whether each group's nodes are linked to each other. |
| `modular.decompose(graph)` | Returns the tree, which has a `root` and a list of `levels`. |
| `tree.members(part)` | Lists the nodes in a part, which is `:node(number)` or `:level(index)`. |
| `tree.expand()` | Rebuilds the graph, which has `tree.node_count()` nodes. |
| `tree.choose(weights, together, required, barred, limit)` | Returns the heaviest set of nodes that go together, or fails with a `Refusal`. The last three arguments can be left out. |
| `tree.drop(nodes)` | Returns a new `tree` of the other nodes, and their `old_numbers`. It fails on a node that isn't there. |

A level has:
- `kind`, which is `:linked`, `:unlinked` or `:irreducible(path)`. The path is four nodes of the graph, from four different children, each linked to the next and with no other edge among them.
- `children`, which are parts, in order of their smallest nodes. `representatives` lists those nodes.
- `quotient`, the small graph whose node i stands for `children[i]`.

The graph's modules are the single nodes, the levels, and any set of the children of one linked or unlinked level.

Decomposing takes O((n + m) log n) time and O(n + m) memory for n nodes and m edges, and doesn't recurse, so the tree can be of any depth. In test/large.stet at ten times its usual size, a random graph with a million nodes and five million edges took about 4 seconds, and the whole run took under 700 MB.

## Choosing the best set
Give `choose` a weight for each node, and say which nodes go together: `:unlinked` ones, as in a conflict graph, or `:linked` ones, as in a compatibility table. It returns a `Choice`, which is the heaviest set in which every two nodes go together: its `nodes` in ascending order, and their `total`. One tree serves any number of questions.

This program, demo/sitting.stet, picks the exams to hold in one sitting so as to examine the most students.

```stet
import graphs/modular { Graph }

fn main() {
  exams = ["Art", "French", "Math", "Physics", "German"]
  students = [5, 3, 4, 4, 3]

  // Two exams are linked if they clash, so it's the unlinked ones that go together.
  tree = modular.decompose(Graph.from_edges(5, [(0, 1), (1, 2), (2, 3), (0, 4), (2, 4)]))

  // French, Physics, German: 10 students
  best = tree.choose(students, :unlinked)
  Console.print("{best.nodes.map(node => exams[node]).join(", ")}: {best.total} students")

  // [0, 3]: 9 students
  with_art = tree.choose(students, :unlinked, required: [0], barred: [2])
  Console.print("{with_art.nodes}: {with_art.total} students")

  // the required nodes 2 and 3 don't go together
  _ = tree.choose(students, :unlinked, required: [2, 3]) catch refusal {
    Console.print("{refusal}")
  }
}
```

Art is the largest exam, but it clashes with French and German, so no sitting with it has more than 9 students.

- A weight is a whole number from -1,000,000,000 to 1,000,000,000.
- The set has every `required` node and no `barred` one. Order and repeats in those lists make no difference.
- A node that weighs zero or less is chosen only if it's required. So the set may be empty, and its total may be negative.
- Of two equally heavy sets, look at the nodes that are in only one. The set with the smallest of those wins.

### The limit
An irreducible level has to be searched, which can take exponential time, so none may be wider than the limit. That's 64, unless you pass another, as in `limit: 120`. A negative limit counts as 0. Fully linked and fully unlinked levels have no limit.

A level's *width* is the number of its children that hold an open node. A node is *open* if it weighs more than zero, is neither required nor barred, and goes together with every required node. So requiring or barring nodes can bring a level under the limit.

**Above the usual limit, a sparse level can take minutes or far longer, and a search can't be stopped once it has begun.** It never gives up partway, so the limit is your only guard. Raise it only for a shape that you know is quick.

| The graph | A choice took |
|-|-|
| 400,000 nodes, in 100,000 irreducible levels of width 4 | about 0.15 s |
| One random level of width 64, from sparse to dense | up to 0.05 s |
| The slowest that's known at width 64: ways to pair off 25 people, with nearly equal weights | about 0.7 s |
| A tied timetable of 10 exams and 12 rooms, which is 120 bookings of weight 1 | under 0.01 s |
| A chain of 4,000 nodes of weight 1, numbered in order | about 0.2 s |
| That chain with the slowest numbering and weights that are known | about 2.5 s, and 600 MB |
| A random graph of 120 nodes, with a third of its pairs linked | about 0.1 s |
| A sparse level of width 120, in which each node has about six random neighbors | 8 to 20 s |
| An irregular timetable of 120 bookings of weight 1, with ten other clashes added at random | from under 0.01 s to a minute |

Two shapes are quick however they're numbered or weighed, and whatever you require or bar. That holds for a compatibility table as for a conflict graph.
- **A timetable,** in which each node books an exam into a room, and two bookings clash exactly if they share either. It can be as irregular as you like, and no hard one of up to 120 bookings is known. But with any other clash it's no longer a timetable, and can be as slow as any sparse level.
- **A chain or a ring,** in which each node clashes only with those next to it. Its time grows with the square of its length.

The search doesn't go through the sets that tie. It finds one heaviest set, and then searches at most once more for each node. Equal or nearly equal weights can still be slower than scattered ones, since they make it harder to rule out a heavier set. A level's search takes memory that grows with the square of its width.

### Refusals
You get the best set or a `Refusal`, which you can match or print. It's the first of these that applies.

| Refusal | What it says |
|-|-|
| `:wrong_weight_count(needed, given)` | There isn't one weight for each node. |
| `:weight_out_of_range(node)` | This is the smallest node whose weight is out of range. |
| `:no_such_node(node)` | This is the smallest required or barred node that isn't in the graph. |
| `:required_and_barred(node)` | This is the smallest node that's both. |
| `:not_together(first, second)` | This is the first pair of required nodes, in ascending order, that don't go together. |
| `:too_wide(level, width)` | This is the lowest-numbered irreducible level that's wider than the limit. |

## Dropping nodes
`tree.drop(nodes)` returns a `Remainder`, whose `tree` has just the other nodes. They're numbered from 0 again, in their old order, so node i was `old_numbers[i]`. You needn't have kept the graph, and the first tree is unchanged.

In this program, demo/cancelled.stet, the French exam is cancelled.

```stet
import graphs/modular { Graph }

fn main() {
  exams = ["Art", "French", "Math", "Physics", "German"]
  students = [5, 3, 4, 4, 3]
  tree = modular.decompose(Graph.from_edges(5, [(0, 1), (1, 2), (2, 3), (0, 4), (2, 4)]))

  left = tree.drop([1])
  Console.print("{left.old_numbers}")  // [0, 2, 3, 4]

  // The new tree goes by the new numbers, so carry the names and weights over.
  names = left.old_numbers.map(node => exams[node])
  weights = left.old_numbers.map(node => students[node])

  // Art, Math: 9 students
  best = left.tree.choose(weights, :unlinked)
  Console.print("{best.nodes.map(node => names[node]).join(", ")}: {best.total} students")

  // the graph has no node 5
  _ = tree.drop([7, 2, 5]) catch problem { Console.print("{problem}") }
}
```

- Order and repeats in the list make no difference.
- If the list has nodes that aren't in the tree, the call fails with the `Problem` `:no_such_node(node)`, which names the smallest.
- The new tree is the one that `decompose` gives for the graph that remains, so you can ask anything of it, and drop more. A level that's left with no nodes goes, and one that's left with a single child gives it its place.
- The nodes may also be regrouped. A linked level that moves up into another is merged with it, and so is an unlinked one. An irreducible level that loses a child may get another mark, or come apart into several levels.

A drop rebuilds the graph and decomposes what remains, in O((n + m) log n) time however few nodes go. So drop many in one call. In test/dropping.stet, with 300,000 nodes and up to 1.5 million edges, each drop took under a second.

## What's proved
`from_edges`, `edges`, `find_splitter` and `twins` never hang or panic, unless memory runs out or you pass a negative node count. Nor do `neighbors` and `are_linked`, given nodes of the graph.

The rest holds for every call that ends without a panic.
- `from_edges` accepts exactly the lists whose edges each join two different nodes of the graph, and the graph has those edges and no others.
- `from_rule` links exactly the pairs that its rule accepts, and fails only if the rule does. For a rule that edits something or uses a port, that's only tested.
- `edges` lists each edge once, and `neighbors` each neighbor once, in ascending order. `edge_count` is the number of edges.
- `find_splitter` accepts a set exactly when it's a module. A rejection names a node outside the set that's linked to one named member and not to the other.
- When `from_edges` or `find_splitter` fails, its `Problem` names a node that you gave it, which really isn't in the graph or really is linked to itself.
- Two nodes share a group of twins exactly when every other node treats them alike. No node is in two groups, and the groups are in order of their smallest nodes.
- The order of the edges, their direction and any repeats make no difference to the tree.
- A level's small graph has exactly the edges that its representatives have among themselves. The level is marked linked exactly when that's all of the possible edges, and unlinked exactly when it's none.
- An irreducible level's path runs through four of its representatives, and is a real path of the graph with no shortcut.
- `expand` links two nodes exactly when some level's small graph links the children that they're in.

`choose` and `drop` see only the tree. That the tree matches your graph is [checked on every call](#whats-checked-on-every-call) that makes one, and their proofs rely on that.

For `choose`, whose terms are defined in parts/rules.stet:
- Every two nodes of the set go together in your graph. It has all your required nodes and no barred one. A node that weighs zero or less is in it only if it's required. Its nodes are in ascending order, and its total is the sum of their weights.
- No other set that goes together, with all the required nodes and no barred one, is heavier. Of two equally heavy sets that meet all of those rules, the one with the smallest node that the other lacks wins.
- You're refused exactly when one of the [refusals](#refusals) applies. You get the first that does, with the right numbers.

For `drop`:
- It fails exactly when a listed node isn't in the tree, and names the smallest.
- `old_numbers` has exactly the nodes that you didn't drop, each once, in ascending order.
- The new tree is what `decompose` gives for those nodes and the edges among them. Dropping nothing gives an equal tree.

## What's checked on every call
The partition refinement isn't proved. Instead `decompose` checks its answer in four ways, and would panic before it gave a tree that failed:
- The levels nest.
- The tree expands to the graph.
- Each irreducible level's small graph has no module but its single nodes and the whole.
- No linked or unlinked level has a child with the same mark.

It's proved that a tree which passes those checks is right, for a graph of any size. So all of this is true of any tree that you're given:
- Expanding it gives exactly the original graph.
- `members` lists each of a part's nodes once, in ascending order.
- The root has all the nodes. A level's members are exactly those of its children, and no two children share a node. Each representative is its child's smallest node, and the children are in that order.
- Where a level's small graph has an edge, every node of one child is linked to every node of the other, and where it has none, no node is. So the mark is true of the whole children. An irreducible level's path visits four different children.
- The hierarchy is whole. Its levels are exactly the modules of two or more nodes that cut across no other. (Two sets cut across each other if they overlap and neither contains the other.) A set of two or more nodes is a module exactly when it's a level, or some of the children of one linked or unlinked level.
- The levels are numbered breadth first.
- If you renumber the nodes, you get the same levels, with the same members, children and marks. The levels' numbers, the order of children, the representatives and the paths may change.

The claims are on `decompose`, in parts/tree.stet, and the last is in parts/renumbering.stet.

A tree from `drop` has passed the same checks. So it has one node for each old number, and two of them are linked exactly when they were before. Those claims are in parts/drop.stet.

## What's only tested
- **That `decompose` returns.** A bug in the refinement, in the search for a path or in a check would show as a panic or a hang, and no proof rules those out. The tests compare its tree with:
  - a brute-force model, on every graph of up to six nodes
  - a plain decomposition, on random conflict graphs of 120 to 180 nodes and their complements
  - planted hierarchies of up to 350 nodes, whose irreducible levels have up to 200 children
- **The time and memory bounds.** test/growth.stet counts both for twelve awkward shapes, each numbered in three ways. It fails if the work for each (n + m) log n rises on a graph 64 times as large, if the memory for each n + m rises by over a quarter, or if either passes a fixed limit. test/large.stet runs those shapes with 100,000 nodes, or about 200,000 edges or more if they're dense, under a loose limit on the clock.
- That `from_rule`, `edge_count`, `members` and `expand` never panic on valid input, and that `from_rule` asks about each pair just once.
- **That `choose` returns, and how soon.** The search of a level is proved to end, but no proof rules out a panic. The tests compare its answers with a model that tries every set, on every graph of up to five nodes, on planted hierarchies, on timetables of up to 30 bookings, and on random graphs of 65 to 79 nodes. test/choosing.stet runs large trees and wide levels under a loose limit on the clock. test/effort.stet counts the work for chains, rings, timetables of up to 120 bookings and other shapes with many ties, and fails if it passes a fixed limit.
- That a timetable is recognized, and solved without branching. The search checks that answer before it uses it, so a slip there couldn't give you a wrong set.
- **That `drop` returns, and how soon.** The tests compare its tree with a plain decomposition, for every drop from every graph of up to five nodes, and for one drop after another from planted hierarchies. test/dropping.stet runs large trees under a loose limit on the clock.
- That the limit is 64 if you leave it out.
- The words that a `Refusal`, a `Problem` or a level's `kind` prints.
