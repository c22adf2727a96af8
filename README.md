# modular
A Stet package that finds the nodes that outsiders see alike. A *module* is a set of nodes that every node outside it is linked to entirely or not at all. The package computes an undirected graph's hierarchy of modules, its *modular decomposition*, and rebuilds the graph from that tree.

Add it to a project with `stet add PATH/TO/THIS/FOLDER graphs/modular`. Nodes are numbered from 0, so keep their names in a list of your own.

```stet
import graphs/modular { Graph }

fn main() {
  // A path from 0 to 3, and a node 4 that stands where 1 does.
  graph = Graph.from_edges(5, [(0, 1), (1, 2), (2, 3), (0, 4), (4, 2)])
  tree = modular.decompose(graph)

  // irreducible (path 0-1-2-3): [[0], [1, 4], [2], [3]], joined as [(0, 1), (1, 2), (2, 3)]
  // fully unlinked: [[1], [4]], joined as []
  for level in tree.levels {
    children = level.children.map(child => tree.members(child))
    Console.print("{level.kind}: {children}, joined as {level.quotient.edges()}")
  }

  Console.print("{graph.twins().map(twins => twins.nodes)}")  // [[1, 4]]
  Console.print("{tree.expand() == graph}")  // true

  if graph.find_splitter([1, 2]) is some(found) {
    // 0 is linked to 1 but not to 2
    Console.print("{found.outsider} is linked to {found.linked} but not to {found.missed}")
  }
}
```

demo/main.stet is a longer program, which names its nodes and prints the tree from its root.

| Call | What it does |
|-|-|
| `Graph.from_edges(node_count, edges)` | Builds a graph. An edge may repeat, or be either way round. It fails on a node that isn't there, or one that's linked to itself. |
| `Graph.from_rule(node_count, (a, b) => …)` | Builds a graph by asking about each pair, as from a compatibility table. |
| `graph.node_count()`, `edge_count()`, `edges()`, `neighbors(node)`, `are_linked(a, b)` | Read a graph. |
| `graph.find_splitter(members)` | Returns none if the set is a module. Otherwise it returns an outside node, a member that it's linked to, and one that it misses. It fails on a node that isn't there. |
| `graph.twins()` | Lists the groups of interchangeable nodes, and says whether each group's nodes are linked to each other. |
| `modular.decompose(graph)` | Returns the tree, which has a `root` and a list of `levels`. |
| `tree.members(part)` | Lists the nodes in a part, which is `:node(number)` or `:level(index)`. |
| `tree.expand()` | Rebuilds the graph. |

A level has:
- `kind`, which is `:linked`, `:unlinked` or `:irreducible(path)`. The path is four nodes of the graph, from four different children, each linked to the next and with no other edge among them.
- `children`, which are parts, in order of their smallest nodes. `representatives` lists those nodes.
- `quotient`, the small graph whose node i stands for `children[i]`.

The graph's modules are the single nodes, the levels, and any set of the children of one linked or unlinked level.

Decomposing takes O((n + m) log n) time and O(n + m) memory for n nodes and m edges, and doesn't recurse, so the tree can be of any depth. In test/large.stet at ten times its usual size, a random graph with a million nodes and five million edges took about 5 seconds, and the whole run took under 700 MB.

## What's proved
These hold for every call that returns.
- `from_edges` accepts exactly the lists whose edges each join two different nodes of the graph, and the graph has those edges and no others.
- `find_splitter` accepts a set exactly when it's a module. A rejection names a node outside the set that's linked to one named member and not to the other.
- Any two nodes in a group of twins are treated alike by every other node, and any two such nodes share a group.
- The order of the edges, their direction and any repeats make no difference to the tree.
- A level's small graph has exactly the edges that its representatives have among themselves. The level is marked linked exactly when that's all of the possible edges, and unlinked exactly when it's none.
- An irreducible level's path runs through four of its representatives, and is a real path of the graph with no shortcut.
- `expand` links two nodes exactly when some level's small graph links the children that they're in.

## What's checked on every call
Expanding the tree gives exactly the original graph. `decompose` tests that before it returns, and would panic before it gave a tree that failed.

## What's only tested
- The partition refinement itself: that the levels are exactly the modules that cut across no other, that they nest as the tree says, and that an irreducible level has no smaller grouping of its children.
- That renumbering the nodes changes only the order of siblings.
- That `decompose` never panics, which includes finding a path for each irreducible level.
- That each representative is its child's smallest node, that no node is in two groups of twins, the order of the lists that are returned, `from_rule` and `edge_count`.

The hierarchy is compared with a brute-force model on every graph of up to six nodes, and with random planted hierarchies of up to 120. The time bound isn't proved. test/large.stet runs large, dense and deep graphs.
