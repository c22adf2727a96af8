// Proves that a tree which passes the checks in `decompose` has the graph's whole hierarchy.
//
// The main step is child_is_taken_in: a module that reaches into two children of a level can't stop
// partway through one. So no module cuts across a level, and each is made of some level's children.

part of modular

// What this proof starts from. It's like `is_tree_of`, but asks that the marks alternate, and not
// how the levels are numbered. That each irreducible level really is, is a claim on Level.
spec fn Tree.is_alternating_tree_of(self, graph: Graph) -> Bool {
  opaque

  @is_nested() and @describes(graph) and @alternates()
}

// The positions of the children that have a node of the set.
spec fn Tree.children_met(self, level: Level, members: [Int]) -> List<Int> {
  claim result.size <= level.children.size
  claim every at: Int {
    result.has(at) == (0 <= at < level.children.size and @meets(level.children[at], members))
  }

  range_list(0, level.children.size)
    .filter(at => level.children.get(at) is some(child) and @meets(child, members))
}

proof fn level_facts(tree: Tree, graph: Graph, index: Int) {
  require tree.is_alternating_tree_of(graph), 0 <= index < tree.levels.size

  level = tree.levels[index]
  claim tree.is_divided(index) and tree.relates_children(level, graph)
  claim every node: Int {
    if tree.holds(:level(index), node) { 0 <= node < graph.node_count() }
  }

  children_are_related(tree, graph, index)
  holds_only_nodes(tree, index)
}

// An outsider is in another child of some level above.
proof fn level_looks_alike(tree: Tree, graph: Graph, index: Int, outsider: Int, a: Int, b: Int) {
  require tree.is_nested(), tree.describes(graph), 0 <= index < tree.levels.size
  require 0 <= outsider < graph.node_count(), not tree.holds(:level(index), outsider)
  require tree.holds(:level(index), a), tree.holds(:level(index), b)
  decreases index
  claim graph.has_edge(outsider, a) == graph.has_edge(outsider, b)

  finds_parent(tree, index)
  parent = tree.parent_of(index)
  if tree.holds(:level(parent), outsider) {
    finds_child(tree, parent, a)
    (far, own) = (tree.child_with(parent, outsider), tree.child_with(parent, a))
    small_graph_decides(tree, graph, parent, far, own, outsider, a)
    small_graph_decides(tree, graph, parent, far, own, outsider, b)
  } else {
    level_looks_alike(tree, graph, parent, outsider, a, b)
  }
}

proof fn irreducible_covers(graph: Graph, members: List<Int>, a: Int, b: Int) {
  require graph.is_irreducible(), graph.is_module(members), members.size <= graph.node_count()
  require every node in members { 0 <= node < graph.node_count() }
  require members.has(a), members.has(b), a != b
  claim graph.is_covered_by(members)
}

// Otherwise the other nodes would be a module.
proof fn irreducible_node_is_mixed(graph: Graph, node: Int, are_linked: Bool) {
  require graph.is_irreducible(), graph.node_count() >= 3, 0 <= node < graph.node_count()
  claim any other in 0..graph.node_count() {
    other != node and graph.has_edge(node, other) != are_linked
  }

  others = range_list(0, graph.node_count()).filter(other => other != node)
  prove every other: Int {
    others.has(other) == (0 <= other < graph.node_count() and other != node)
  }

  if graph.is_module(others) {
    irreducible_covers(graph, others, if node == 0 { 1 } else { 0 }, if node == 2 { 1 } else { 2 })
  }
}

// The children that a module meets are a module of the small graph.
proof fn module_meets_all_children(
  tree: Tree,
  graph: Graph,
  index: Int,
  members: List<Int>,
  a: Int,
  b: Int,
) {
  require tree.is_alternating_tree_of(graph), graph.is_module(members), tree.separates(index, a, b)
  require members.has(a), members.has(b), tree.levels[index].kind is :irreducible(_)

  level = tree.levels[index]
  claim every child in level.children { tree.meets(child, members) }

  level_facts(tree, graph, index)
  met = tree.children_met(level, members)
  prove every outsider in 0..level.children.size {
    every at in met {
      met.has(outsider)
        or level.quotient.has_edge(outsider, at)
          == graph.has_edge(level.representatives[outsider], a)
    }
  } by {
    prove tree.holds(level.children[outsider], level.representatives[outsider])
    prove tree.holds(:level(index), level.representatives[outsider])
  }

  irreducible_covers(level.quotient, met, tree.child_with(index, a), tree.child_with(index, b))
}

// The part of the level that's outside the module sees the rest of it as it sees `beyond`.
proof fn cut_level_is_even(
  tree: Tree,
  graph: Graph,
  index: Int,
  members: List<Int>,
  common: Int,
  left_out: Int,
  beyond: Int,
) {
  require tree.is_alternating_tree_of(graph),
    graph.is_module(members),
    0 <= index < tree.levels.size
  require members.has(common), tree.holds(:level(index), common)
  require not members.has(left_out), tree.holds(:level(index), left_out)
  require members.has(beyond),
    not tree.holds(:level(index), beyond),
    0 <= beyond < graph.node_count()

  level = tree.levels[index]
  are_linked = graph.has_edge(beyond, common)
  claim if are_linked { level.kind is :linked } else { level.kind is :unlinked }

  level_facts(tree, graph, index)
  prove every node: Int {
    every member in members {
      if tree.holds(:level(index), node) and not members.has(node) {
        graph.has_edge(node, member) == are_linked
      }
    }
  } by {
    level_looks_alike(tree, graph, index, beyond, common, node)
    prove graph.has_edge(node, beyond) == are_linked
  }

  finds_child(tree, index, left_out)
  (own, far) = (tree.child_with(index, common), tree.child_with(index, left_out))

  if level.kind is :irreducible(_) {
    if members.first_where(member => tree.separates(index, common, member)) is some(second) {
      module_meets_all_children(tree, graph, index, members, common, second)
      irreducible_node_is_mixed(level.quotient, far, are_linked)
      prove every at in 0..level.children.size {
        at == far or level.quotient.has_edge(far, at) == are_linked
      } by {
        prove tree.meets(level.children[at], members)
      }
    } else {
      irreducible_node_is_mixed(level.quotient, own, are_linked)
      prove every at in 0..level.children.size {
        at == own or level.quotient.has_edge(own, at) == are_linked
      } by {
        node = level.representatives[at]
        finds_child(tree, index, node)
        prove tree.separates(index, common, node)
        prove graph.has_edge(node, common) == are_linked
        small_graph_decides(tree, graph, index, own, at, common, node)
      }
    }
  } else {
    other = if own == 0 { 1 } else { 0 }
    node = level.representatives[other]
    if own != far { mark_decides(tree, graph, index, left_out, common) }
    if own == far {
      mark_decides(tree, graph, index, node, common)
      mark_decides(tree, graph, index, left_out, node)
    }
  }
}

proof fn mark_decides(tree: Tree, graph: Graph, index: Int, a: Int, b: Int) {
  require tree.is_nested(), tree.describes(graph), tree.separates(index, a, b)

  kind = tree.levels[index].kind
  claim kind is :irreducible(_) or graph.has_edge(a, b) == (kind is :linked)

  small_graph_decides(
    tree,
    graph,
    index,
    tree.child_with(index, a),
    tree.child_with(index, b),
    a,
    b,
  )
}

// A module that reaches into two children has all of each child that it meets. Otherwise that child
// would have its parent's mark, or under an irreducible parent, both marks.
proof fn child_is_taken_in(
  tree: Tree,
  graph: Graph,
  index: Int,
  members: List<Int>,
  a: Int,
  b: Int,
  node: Int,
) {
  require tree.is_alternating_tree_of(graph), graph.is_module(members), tree.separates(index, a, b)
  require members.has(a), members.has(b)

  level = tree.levels[index]
  own = tree.child_with(index, a)

  require 0 <= own < level.children.size, tree.holds(level.children[own], node)

  claim members.has(node)

  level_facts(tree, graph, index)
  finds_child(tree, index, a)
  finds_child(tree, index, b)
  if not members.has(node) and level.children[own] is :level(inner) {
    cut_level_is_even(tree, graph, inner, members, a, node, b)
    prove not tree.repeats_mark(level, level.children[own])

    // A linked or unlinked parent would have given the child its own mark.
    mark_decides(tree, graph, index, b, a)
    prove level.kind is :irreducible(_)
    module_meets_all_children(tree, graph, index, members, a, b)
    are_linked = graph.has_edge(b, a)
    irreducible_node_is_mixed(level.quotient, own, are_linked)
    prove every at in 0..level.children.size {
      every member in members {
        if at != own and tree.holds(level.children[at], member) {
          level.quotient.has_edge(own, at) == are_linked
        }
      }
    } by {
      prove tree.holds(:level(index), member)
      cut_level_is_even(tree, graph, inner, members, a, node, member)
      small_graph_decides(tree, graph, index, own, at, a, member)
    }
  }
}

// A module that cut across a level would reach into two of its parent's children, or else cut
// across the parent too.
proof fn level_is_not_cut(
  tree: Tree,
  graph: Graph,
  index: Int,
  members: List<Int>,
  common: Int,
  left_out: Int,
  beyond: Int,
) {
  require tree.is_alternating_tree_of(graph),
    graph.is_module(members),
    0 <= index < tree.levels.size
  require members.has(common),
    tree.holds(:level(index), common),
    tree.holds(:level(index), left_out)
  require members.has(beyond),
    not tree.holds(:level(index), beyond),
    0 <= beyond < graph.node_count()
  decreases index
  claim members.has(left_out)

  finds_parent(tree, index)
  parent = tree.parent_of(index)
  if tree.holds(:level(parent), beyond) {
    finds_child(tree, parent, common)
    child_is_taken_in(tree, graph, parent, members, common, beyond, left_out)
  } else {
    level_is_not_cut(tree, graph, parent, members, common, left_out, beyond)
  }
}

proof fn level_is_strong(tree: Tree, graph: Graph, index: Int, members: List<Int>) {
  require tree.is_alternating_tree_of(graph),
    0 <= index < tree.levels.size,
    tree.is_exactly(:level(index), members)
  claim graph.is_module(members) and graph.is_strong(members)

  prove every outsider in 0..graph.node_count() {
    every member in members {
      members.has(outsider)
        or graph.has_edge(outsider, member) == graph.has_edge(outsider, members[0])
    }
  } by {
    level_looks_alike(tree, graph, index, outsider, member, members[0])
  }

  prove every other: List<Int> {
    every common in other {
      every beyond in other {
        every node in members {
          if graph.is_group(other)
              and graph.is_module(other)
              and members.has(common)
              and not members.has(beyond) {
            other.has(node)
          }
        }
      }
    }
  } by {
    level_is_not_cut(tree, graph, index, other, common, node, beyond)
  }
}

proof fn union_is_module(tree: Tree, graph: Graph, index: Int, members: List<Int>) {
  require tree.is_alternating_tree_of(graph), tree.is_union_of_children(index, members)
  require tree.levels[index].kind is not :irreducible(_)
  claim graph.is_module(members)

  prove every outsider in 0..graph.node_count() {
    every member in members {
      members.has(outsider)
        or graph.has_edge(outsider, member) == graph.has_edge(outsider, members[0])
    }
  } by {
    if tree.holds(:level(index), outsider) {
      finds_child(tree, index, outsider)
      mark_decides(tree, graph, index, outsider, member)
      mark_decides(tree, graph, index, outsider, members[0])
    } else {
      level_looks_alike(tree, graph, index, outsider, member, members[0])
    }
  }
}

// The last level that has all of the set, which is the smallest.
spec fn Tree.level_around(self, members: [Int]) -> Int {
  claim result == -1 or (0 <= result < @levels.size and @surrounds(result, members))
  claim every later in result + 1..@levels.size { not @surrounds(later, members) }

  var last = -1
  for index in 0..@levels.size {
    invariant last == -1 or (0 <= last < index and @surrounds(last, members))
    invariant every later in last + 1..index { not @surrounds(later, members) }

    if @surrounds(index, members) { last = index }
  }

  last
}

// A member that's in another child of that level than the first member.
spec fn Tree.far_member(self, members: [Int]) -> Int {
  require members.size > 0

  members.first_where(node => @separates(@level_around(members), members[0], node)) else -1
}

proof fn finds_level_around(tree: Tree, graph: Graph, members: List<Int>) {
  require tree.is_alternating_tree_of(graph), graph.is_group(members)

  index = tree.level_around(members)
  claim 0 <= index < tree.levels.size and tree.surrounds(index, members)
  claim members.has(tree.far_member(members))
    and tree.separates(index, members[0], tree.far_member(members))

  prove tree.levels.size > 0 and tree.surrounds(0, members)
  child = tree.levels[index].children[tree.child_with(index, members[0])]
  if child is :level(later) { prove not tree.surrounds(later, members) }
  prove every node in members {
    tree.holds(child, node) or tree.separates(index, members[0], node)
  }
}

proof fn module_is_shown(tree: Tree, graph: Graph, members: List<Int>) {
  require tree.is_alternating_tree_of(graph), graph.is_group(members), graph.is_module(members)

  index = tree.level_around(members)
  claim 0 <= index < tree.levels.size and tree.is_union_of_children(index, members)
  claim if tree.levels[index].kind is :irreducible(_) { tree.is_exactly(:level(index), members) }

  finds_level_around(tree, graph, members)
  level_facts(tree, graph, index)
  level = tree.levels[index]
  (a, b) = (members[0], tree.far_member(members))
  prove every child in level.children {
    every member in members {
      every node: Int {
        if tree.holds(child, member) and tree.holds(child, node) { members.has(node) }
      }
    }
  } by {
    child_is_taken_in(
      tree,
      graph,
      index,
      members,
      member,
      if tree.separates(index, member, a) { a } else { b },
      node,
    )
  }

  if level.kind is :irreducible(_) { module_meets_all_children(tree, graph, index, members, a, b) }
}

spec fn Tree.nodes_in(self, this: Part, that: Part) -> List<Int> {
  opaque

  claim result.size <= @node_count()
  claim every node: Int {
    result.has(node) == (0 <= node < @node_count() and (@holds(this, node) or @holds(that, node)))
  }

  range_list(0, @node_count()).filter(node => @holds(this, node) or @holds(that, node))
}

proof fn two_children_are_a_union(tree: Tree, index: Int, i: Int, j: Int) {
  require tree.is_nested(), 0 <= index < tree.levels.size

  children = tree.levels[index].children

  require 0 <= i < children.size, 0 <= j < children.size

  claim tree.is_union_of_children(index, tree.nodes_in(children[i], children[j]))

  prove tree.is_divided(index)
  holds_only_nodes(tree, index)
}

// If it left out a child, that child and one of its own would be a module that cuts across it.
proof fn strong_module_is_level(tree: Tree, graph: Graph, members: List<Int>) {
  require tree.is_alternating_tree_of(graph), graph.is_group(members), graph.is_strong(members)
  claim tree.has_level(members)

  finds_level_around(tree, graph, members)
  module_is_shown(tree, graph, members)
  index = tree.level_around(members)
  level_facts(tree, graph, index)
  level = tree.levels[index]
  (a, b) = (members[0], tree.far_member(members))
  prove every node: Int {
    if tree.holds(:level(index), node) { members.has(node) }
  } by {
    finds_child(tree, index, a)
    finds_child(tree, index, b)
    finds_child(tree, index, node)
    (own, far) =
      (level.children[tree.child_with(index, a)], level.children[tree.child_with(index, node)])
    other = tree.nodes_in(own, far)
    two_children_are_a_union(tree, index, tree.child_with(index, a), tree.child_with(index, node))
    union_is_module(tree, graph, index, other)
    prove other.has(a) and other.has(node) and not other.has(b)
    prove graph.is_group(other) and cut_across(members, other)
  }
}

proof fn hierarchy_is_whole(tree: Tree, graph: Graph) {
  require tree.is_nested(), tree.describes(graph), tree.alternates()
  claim tree.is_whole(graph) and tree.shows_all_modules(graph)

  prove every members: List<Int> {
    if graph.is_group(members) and graph.is_strong(members) { tree.has_level(members) }
  } by {
    strong_module_is_level(tree, graph, members)
  }

  prove every members: List<Int> {
    every index in 0..tree.levels.size {
      if tree.is_exactly(:level(index), members) {
        graph.is_strong(members) and graph.is_module(members)
      }
    }
  } by {
    level_is_strong(tree, graph, index, members)
  }

  prove every members: List<Int> {
    if graph.is_group(members) and graph.is_module(members) { tree.shows(members) }
  } by {
    module_is_shown(tree, graph, members)
  }

  prove every members: List<Int> {
    every index, level in tree.levels {
      if level.kind is not :irreducible(_) and tree.is_union_of_children(index, members) {
        graph.is_module(members)
      }
    }
  } by {
    union_is_module(tree, graph, index, members)
  }
}
