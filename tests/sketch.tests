// A hierarchy in a form that doesn't depend on the order of siblings, for tests to compare.

import modular { Kind, Tree }

pub type Mark = linked | unlinked | irreducible

pub data Sketch { mark: Mark, children: Set<List<Int>> }

// Each level under its nodes. All lists of nodes are in ascending order.
pub type Sketches = Map<List<Int>, Sketch>

// The tree's levels, with each node under the number that `names` has for it.
pub fn of_tree(tree: Tree, names: [Int]) -> Sketches {
  var levels = Sketches()
  for index, level in tree.levels {
    children = level.children.map(child => tree.members(child).map(node => names[node]).sorted())
    nodes = tree.members(:level(index)).map(node => names[node]).sorted()
    levels[nodes] = Sketch { mark: mark_of(level.kind), children: Set.of(children) }
  }

  expect levels.size == tree.levels.size
  levels
}

fn mark_of(kind: Kind) -> Mark {
  match kind {
    :linked => :linked
    :unlinked => :unlinked
    :irreducible(_) => :irreducible
  }
}
