// The lemmas behind numbering_is_ignored. `these` is the tree of the graph `this`, and `those` of
// `that`.

part of modular

// It's like `is_tree_of`, but asks that the hierarchy is whole, and not how the levels are
// numbered.
spec fn Tree.is_whole_tree_of(self, graph: Graph) -> Bool {
  @is_nested() and @describes(graph) and @is_whole(graph)
}

// The nodes whose entries in `back` are in the set.
spec fn carried(members: [Int], back: [Int]) -> List<Int> {
  claim result.size <= back.size
  claim every node: Int {
    result.has(node) == (0 <= node < back.size and members.has(back[node]))
  }

  range_list(0, back.size).filter(node => back.get(node) is some(source) and members.has(source))
}

proof fn renumbering_reverses(this: Graph, that: Graph, numbers: [Int], back: [Int]) {
  require is_renumbered(this, that, numbers, back)
  claim is_renumbered(that, this, back, numbers)
}

proof fn module_is_carried(
  this: Graph,
  that: Graph,
  numbers: [Int],
  back: [Int],
  members: List<Int>,
) {
  require is_renumbered(this, that, numbers, back), this.is_group(members), this.is_module(members)

  image = carried(members, back)
  claim that.is_group(image) and that.is_module(image)

  renumbering_reverses(this, that, numbers, back)
  prove every node in members { image.has(numbers[node]) }
}

proof fn strength_is_carried(
  this: Graph,
  that: Graph,
  numbers: [Int],
  back: [Int],
  members: List<Int>,
) {
  require is_renumbered(this, that, numbers, back), this.is_group(members), this.is_strong(members)

  image = carried(members, back)
  claim that.is_group(image) and that.is_strong(image)

  renumbering_reverses(this, that, numbers, back)
  module_is_carried(this, that, numbers, back, members)
  prove every other: List<Int> {
    if that.is_group(other) and that.is_module(other) { not cut_across(image, other) }
  } by {
    source = carried(other, numbers)
    prove every node in 0..back.size { source.has(back[node]) == other.has(node) }
    prove cut_across(members, source)
  }
}

// The level of the other tree that has the same members.
spec fn Tree.counterpart(self, index: Int, other: Tree, numbers: [Int]) -> Int {
  claim result == -1
    or (0 <= result < other.levels.size and @has_same_members(index, other, result, numbers))
  claim result >= 0
    or every at in 0..other.levels.size { not @has_same_members(index, other, at, numbers) }

  for at in 0..other.levels.size {
    if @has_same_members(index, other, at, numbers) { return at }
  }

  -1
}

proof fn finds_counterpart(
  this: Graph,
  that: Graph,
  these: Tree,
  those: Tree,
  numbers: [Int],
  back: [Int],
  index: Int,
) {
  require is_renumbered(this, that, numbers, back),
    these.is_whole_tree_of(this),
    those.is_whole_tree_of(that)
  require 0 <= index < these.levels.size

  at = these.counterpart(index, those, numbers)
  claim 0 <= at < those.levels.size and these.has_same_members(index, those, at, numbers)
  claim those.has_same_members(at, these, index, back)

  holds_only_nodes(these, index)
  representatives_are_separated(these, index, 0, 1)
  members = range_list(0, this.node_count()).filter(node => these.holds(:level(index), node))
  prove these.is_exactly(:level(index), members)
  prove members.has(these.levels[index].representatives[0])
    and members.has(these.levels[index].representatives[1])
  prove this.is_group(members) and these.has_level(members)
  strength_is_carried(this, that, numbers, back, members)
  image = carried(members, back)
  prove those.has_level(image)
  prove every found in 0..those.levels.size {
    if those.is_exactly(:level(found), image) {
      these.has_same_members(index, those, found, numbers)
    }
  }
}

proof fn representatives_are_separated(tree: Tree, index: Int, i: Int, j: Int) {
  require tree.is_nested(), 0 <= index < tree.levels.size

  nodes = tree.levels[index].representatives

  require 0 <= i < nodes.size, 0 <= j < nodes.size, i != j

  claim tree.separates(index, nodes[i], nodes[j])
  claim tree.child_with(index, nodes[i]) == i and tree.child_with(index, nodes[j]) == j

  prove tree.is_divided(index)
}

// Two nodes are separated by the smallest level that has both.
proof fn separating_level_is_smallest(tree: Tree, index: Int, other: Int, a: Int, b: Int) {
  require tree.is_nested(), tree.separates(index, a, b), 0 <= other < tree.levels.size
  require tree.holds(:level(other), a), tree.holds(:level(other), b)
  claim tree.is_within(:level(index), :level(other))

  if index < other { later_level_is_inside(tree, index, other, a) }
  if other < index { later_level_is_inside(tree, other, index, a) }
}

// If the counterpart had them in one child, this tree would have a smaller level with both.
proof fn separation_is_carried(
  this: Graph,
  that: Graph,
  these: Tree,
  those: Tree,
  numbers: [Int],
  back: [Int],
  index: Int,
  at: Int,
  a: Int,
  b: Int,
) {
  require is_renumbered(this, that, numbers, back),
    these.is_whole_tree_of(this),
    those.is_whole_tree_of(that)
  require 0 <= at < those.levels.size, these.has_same_members(index, those, at, numbers)
  require 0 <= a < numbers.size, 0 <= b < numbers.size, these.separates(index, a, b)
  claim those.separates(at, numbers[a], numbers[b])

  finds_child(those, at, numbers[a])
  own = those.child_with(at, numbers[a])
  if own == those.child_with(at, numbers[b]) and those.levels[at].children[own] is :level(child) {
    prove those.is_divided(at)
    finds_counterpart(that, this, those, these, back, numbers, child)
    separating_level_is_smallest(these, index, those.counterpart(child, these, back), a, b)
    far = if own == 0 { 1 } else { 0 }
    node = those.levels[at].representatives[far]
    representatives_are_separated(those, at, own, far)
    holds_only_nodes(those, at)
    prove these.holds(:level(index), back[node]) and not those.holds(:level(child), node)
  }
}

// Each pair of the counterpart's children is related as some pair of this level's is.
proof fn mark_is_carried(
  this: Graph,
  that: Graph,
  these: Tree,
  those: Tree,
  numbers: [Int],
  back: [Int],
  index: Int,
  at: Int,
) {
  require is_renumbered(this, that, numbers, back),
    these.is_whole_tree_of(this),
    those.is_whole_tree_of(that)
  require 0 <= index < these.levels.size, 0 <= at < those.levels.size
  require those.has_same_children(at, these, index, back)

  (level, counterpart) = (these.levels[index], those.levels[at])
  claim level.kind is :irreducible(_) or counterpart.kind == level.kind

  holds_only_nodes(those, at)
  prove every i in 0..counterpart.children.size {
    every j in 0..counterpart.children.size {
      if i != j and level.kind is not :irreducible(_) {
        counterpart.quotient.has_edge(i, j) == (level.kind is :linked)
      }
    }
  } by {
    (a, b) = (counterpart.representatives[i], counterpart.representatives[j])
    representatives_are_separated(those, at, i, j)
    small_graph_decides(those, that, at, i, j, a, b)
    mark_decides(these, this, index, back[a], back[b])
  }
}

proof fn levels_are_matched(
  this: Graph,
  that: Graph,
  these: Tree,
  those: Tree,
  numbers: [Int],
  back: [Int],
) {
  require is_renumbered(this, that, numbers, back),
    these.is_whole_tree_of(this),
    those.is_whole_tree_of(that)
  claim these.is_matched_in(those, numbers)

  prove every index, level in these.levels {
    at = these.counterpart(index, those, numbers)
    0 <= at < those.levels.size
      and these.has_same_members(index, those, at, numbers)
      and these.has_same_children(index, those, at, numbers)
      and (level.kind is :linked) == (those.levels[at].kind is :linked)
      and (level.kind is :unlinked) == (those.levels[at].kind is :unlinked)
  } by {
    finds_counterpart(this, that, these, those, numbers, back, index)
    found = these.counterpart(index, those, numbers)
    prove every a in 0..numbers.size {
      every b in 0..numbers.size {
        these.separates(index, a, b) == those.separates(found, numbers[a], numbers[b])
      }
    } by {
      if these.separates(index, a, b) {
        separation_is_carried(this, that, these, those, numbers, back, index, found, a, b)
      } else {
        separation_is_carried(
          that,
          this,
          those,
          these,
          back,
          numbers,
          found,
          index,
          numbers[a],
          numbers[b],
        )
      }
    }

    mark_is_carried(this, that, these, those, numbers, back, index, found)
    mark_is_carried(that, this, those, these, back, numbers, found, index)
  }
}
