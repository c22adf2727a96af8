# Notes

## Rules that must always hold
1. Expanding the tree gives back exactly my edges: none is lost, and none is made up.
2. My set is rejected only with an outside node that's linked to one member and not to another, and it's accepted only if there's no such node.
3. I get the same hierarchy however my edges are ordered and my nodes are numbered, apart from the order of siblings.
4. The levels are exactly the modules of two or more nodes that cut across no other module. Each level's members are exactly those of its children, and no two children share a node.
5. Each level's mark is true, and its small graph shows how its children really relate. An irreducible level comes with four nodes that really form a path, with no shortcut.
6. Nodes are listed as twins exactly when every other node treats them alike, and no node is in two groups.
7. I get the best set or a refusal, never a guess. Every two nodes of the set go together in my graph, it has all my required nodes and no barred one, and its total is the sum of their weights. No other such set is heavier, and of equally heavy sets, the one with the smallest node that the other lacks wins.
8. An easy choice isn't made slow just because many sets tie for the best.
9. What a refusal says of my input is true.
10. After a drop, the new tree has exactly the nodes that I didn't drop, each once, and the list tells me truly which is which. Two of them are linked exactly when they were linked before.

## Other rules
- The empty set counts as a module.
- A set that's tested may list a member more than once.
- A graph with no nodes has no root. One with a single node has that node as its root, and no levels.
- A node with no twin isn't listed among the twins.
- The same graph always gives the same paths, but renumbering its nodes may give others.
- `neighbors`, `are_linked` and `members` panic on a node or a level that isn't there, as an index does.
- A node count that's negative, or too large for memory, is the caller's mistake and ends the program. Each node takes memory even if it has no edges.
- `choose` measures every level before it searches any, so a refusal never waits on a search.
- One level of width 64 takes under a second. A timetable of up to 120 bookings, or a chain of 4,000 nodes, takes seconds at most.
- A drop numbers the levels again too, and gives no list of their old numbers.
