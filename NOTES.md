# Notes

## Open questions
- SPEC.md doesn't say whether edges have a direction. They don't here, since its three marks and its four-node paths only cover undirected graphs.
- SPEC.md doesn't say what an edge from a node to itself means. It's refused, since the tree has no place for it and expanding would lose it. The alternative is to ignore it, which would suit pairs read from a table whose diagonal is filled in.
- "Any input order" is read both ways: the order of the edges, and the numbering of the nodes.
- Is an irreducible level's path part of "the hierarchy"? It isn't here, so renumbering may give another. No single choice could avoid that, since turning a ring of five nodes moves every one of its paths.

## Rules that must always hold
1. Expanding the tree gives back exactly my edges: none is lost, and none is made up.
2. My set is rejected only with an outside node that's linked to one member and not to another, and it's accepted only if there's no such node.
3. I get the same hierarchy whatever order my edges and nodes come in, apart from the order of siblings.
4. The hierarchy is whole: its levels are exactly the modules of two or more nodes that cut across no other module.
5. Each level's mark is true, and its small graph shows how its children really relate.
6. Each irreducible level comes with four nodes that really form a path, with no shortcut.
7. Nodes are listed as twins exactly when every other node treats them alike, and no node is in two groups.
8. A level's members are exactly those of its children, and no two children share a node.

## Other rules
- The empty set counts as a module, as do a single node and the whole graph.
- A set may list a member more than once.
- Levels are numbered breadth first from the root, so a level comes before its children.
- A graph with no nodes has no root. One with a single node has that node as its root, and no levels.
- Groups of twins are in order of their smallest nodes, and a node with no twin isn't listed.
- The same graph always gives the same paths, but renumbering its nodes may give others.
- `neighbors`, `are_linked` and `members` panic on a node or a level that isn't there, as an index does.
- A negative node count panics too. There's no upper limit but memory, which each node takes even if it has no edges.
