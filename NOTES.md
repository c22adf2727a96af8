# Notes

## Open questions
None.

## Rules that must always hold
1. Expanding the tree gives back exactly my edges: none is lost, and none is made up.
2. My set is rejected only with an outside node that's linked to one member and not to another, and it's accepted only if there's no such node.
3. I get the same hierarchy whatever order my edges and nodes come in, apart from the order of siblings.
4. The hierarchy is whole: its levels are exactly the modules of two or more nodes that cut across no other module.
5. Each level's mark is true, and its small graph shows how its children really relate.
6. Each irreducible level comes with four nodes that really form a path, with no shortcut.
7. Nodes are listed as twins exactly when every other node treats them alike, and no node is in two groups.
8. A level's members are exactly those of its children, and no two children share a node.
9. Every two nodes of my chosen set go together in my graph, it has all my required nodes and no barred one, and its total is the sum of their weights.
10. No other such set is heavier. I get the best or a refusal, never a guess.
11. What a refusal says of my input is true.
12. After a drop, the new tree has exactly the nodes that I didn't drop, each once, and the list tells me truly which is which.
13. Two remaining nodes are linked in the new tree exactly when they were linked before.
14. Of equally heavy sets, the one with the smallest node that the other lacks wins.
15. An easy choice isn't made slow just because many sets tie for the best.

## Other rules
- "Any input order" means both the order of the edges and the numbering of the nodes.
- The empty set counts as a module, as do a single node and the whole graph.
- A set may list a member more than once.
- Levels are numbered breadth first from the root, so a level comes before its children.
- A graph with no nodes has no root. One with a single node has that node as its root, and no levels.
- Groups of twins are in order of their smallest nodes, and a node with no twin isn't listed.
- The same graph always gives the same paths, but renumbering its nodes may give others.
- `neighbors`, `are_linked` and `members` panic on a node or a level that isn't there, as an index does.
- A node count that's negative, or too large for memory, is the caller's mistake and ends the program. Each node takes memory even if it has no edges.
- `choose` measures every level before it searches any, so a refusal never waits on a search.
- One level of width 64 takes under a second. A timetable of up to 120 bookings, or a chain of 4,000 nodes, takes seconds at most.
- A drop numbers the levels again too, and gives no list of their old numbers.
