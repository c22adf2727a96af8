import modular { Kind, Level }
import ./model { Model }
import ./trees { tree_of }

test "a graph with fewer than two nodes has no levels" {
  empty = tree_of(0, [])
  expect empty.root is none and empty.levels.is_empty()

  single = tree_of(1, [])
  expect single.root == :node(0) and single.levels.is_empty()
  expect single.members(:node(0)) == [0]
}

test "levels are numbered from the root, and siblings are in order of their smallest nodes" {
  // A path from 3 to {0, 5} to {2, 4} to 1, where only 2 and 4 are linked to each other.
  edges = [(3, 0), (3, 5), (0, 2), (0, 4), (5, 2), (5, 4), (2, 4), (2, 1), (4, 1)]
  tree = tree_of(6, edges)
  expect tree.root == :level(0)
  [top, first, second] = tree.levels else panic("three levels")
  expect top.kind == :irreducible([1, 2, 0, 3])
  expect top.children == [:level(1), :node(1), :level(2), :node(3)]
  expect top.representatives == [0, 1, 2, 3]
  expect top.quotient.edges() == [(0, 2), (0, 3), (1, 2)]
  expect first.kind is :unlinked and tree.members(:level(1)) == [0, 5]
  expect second.kind is :linked and tree.members(:level(2)) == [2, 4]
}

test "every graph of up to six nodes has the model's hierarchy" {
  set_time_limit(120s)
  model.each_graph(6, plain => expect_hierarchy(plain))
}

fn expect_hierarchy(plain: Model) {
  tree = tree_of(plain.node_count, plain.edges)
  strong = plain.strong_modules()
  sets = List.filled_by(tree.levels.size, index => model.set_of(tree.members(:level(index))))
  expect sets.sorted() == strong.filter(set => plain.members(set).size >= 2)
  expect tree.root.map(root => tree.members(root).size)
    == if strong.is_empty() { none } else { plain.node_count }

  for index, level in tree.levels {
    inside = strong.filter(set => set != sets[index] and set & sets[index] == set)
    largest = inside.filter(a => inside.all(b => a == b or a & b != a))
    children = level.children.map(child => tree.members(child))
    expect children == largest.map(set => plain.members(set)).sorted()
    expect level.representatives == children.map(members => members[0])
    expect_true_level(plain, level, children)
  }
}

fn expect_true_level(plain: Model, level: Level, children: [List<Int>]) {
  var linked_pairs = 0, unlinked_pairs = 0
  for j in 0..children.size {
    for i in 0..j {
      are_linked = level.quotient.are_linked(i, j)
      expect children[i].all(a => children[j].all(b => plain.are_linked(a, b) == are_linked))
      if are_linked { linked_pairs += 1 } else { unlinked_pairs += 1 }
    }
  }

  match level.kind {
    :linked => expect unlinked_pairs == 0
    :unlinked => expect linked_pairs == 0
    :irreducible(path) => {
      expect children.count(members => path.any(node => members.has(node))) == 4
      for j in 0..4 {
        for i in 0..j { expect plain.are_linked(path[i], path[j]) == (j == i + 1) }
      }

      // Its only modules are the single children and the whole.
      small = Model { node_count: children.size, edges: level.quotient.edges() }
      expect children.size >= 4 and small.modules().size == children.size + 1
    }
  }
}

test "every graph of up to five nodes is rebuilt from its tree" {
  model.each_graph(5, plain => {
    rebuilt = tree_of(plain.node_count, plain.edges).expand()
    expect rebuilt.node_count() == plain.node_count and rebuilt.edges() == plain.edges.sorted()
  })
}

test "a kind can be printed" {
  expect "{Kind.linked}, {Kind.unlinked}" == "fully linked, fully unlinked"
  expect "{Kind.irreducible([3, 0, 2, 1])}" == "irreducible (path 3-0-2-1)"
}
