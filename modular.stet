// Finds a graph's modules, which are the sets of nodes that every node outside sees alike.
//
// Nodes are numbered from 0. Keep names and other data in your own lists, indexed by those numbers.

pub module

part parts/graph, parts/splitter, parts/twins, parts/path, parts/level, parts/tree, parts/expand
part parts/nested, parts/children, parts/irreducible, parts/whole, parts/renumbering
part parts/question, parts/open, parts/choose, parts/rules, parts/drop
part proofs/counting, proofs/whole, proofs/renumbering
part proofs/choose/terms, proofs/choose/clashes, proofs/choose/picking, proofs/choose/offers
part proofs/choose/combining, proofs/choose/walk, proofs/choose/choice

import ./engine/nesting { Nesting }
import ./engine/node_lists { is_among, marks, smallest_unknown }
import ./engine/outline { Outline }
import ./engine/partition { Span }
import ./engine/search { Puzzle }
import ./engine/selection { Selection, is_no_worse, is_set, total_of, weight_of, wins_tie }
import ./engine/sieve { Sieve }
