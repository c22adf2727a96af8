import modular { Graph, Remainder, Tree }
import random
import ./matrix { Matrix }
import ./model
import ./planted
import ./sketch
import ./trees { choice, path_of, path_with_twin, ring_of, tree_of }

// A triangle of 0, 4 and 5, a pair of 1 and 2, and a lone node 3.
fn three_pieces() -> Tree { tree_of(6, [(0, 4), (0, 5), (4, 5), (1, 2)]) }

test "a level that's left with one child gives it its place" {
  left = path_with_twin().drop([4])
  expect left.old_numbers == [0, 1, 2, 3]
  [level] = left.tree.levels else panic("one level")
  expect level.kind is :irreducible(_)
  expect level.children == [:node(0), :node(1), :node(2), :node(3)]
  expect left.tree.expand().edges() == [(0, 1), (1, 2), (2, 3)]
}

test "a set can be chosen from the new tree, and still from the first" {
  first = path_with_twin()
  tree = first.drop([4]).tree
  expect tree.choose([5, 3, 4, 4], :unlinked) == choice([0, 2], 9)
  expect tree.choose([5, 3, 4, 4, 3], :unlinked) fails :wrong_weight_count(4, 5)
  expect first.choose([5, 3, 4, 4, 3], :unlinked) == choice([1, 3, 4], 10)
}

test "the remaining nodes are numbered in their old order, whatever the list's order and repeats" {
  Remainder { tree, old_numbers } = three_pieces().drop([3, 0, 3])
  expect old_numbers == [1, 2, 4, 5]
  expect tree.root == :level(0) and tree.levels[0].children == [:level(1), :level(2)]
  expect tree.levels.map(level => level.kind) == [:unlinked, :linked, :linked]
  expect tree.members(:level(1)) == [0, 1] and tree.members(:level(2)) == [2, 3]
  expect tree.expand().edges() == [(0, 1), (2, 3)]
  expect tree.choose([1, 2, 4, 3], :linked) == choice([2, 3], 7)
}

test "more nodes can be dropped, by their new numbers" {
  once = three_pieces().drop([0])
  expect once.old_numbers == [1, 2, 3, 4, 5]
  twice = once.tree.drop([2])
  expect twice.old_numbers == [0, 1, 3, 4]
  expect twice.tree == three_pieces().drop([3, 0, 3]).tree
}

test "a level that's left with no nodes goes" {
  triangle = three_pieces().drop([1, 2, 3])
  expect triangle.old_numbers == [0, 4, 5]
  [level] = triangle.tree.levels else panic("one level")
  expect level.kind is :linked and level.children == [:node(0), :node(1), :node(2)]

  single = three_pieces().drop([0, 1, 2, 3, 5])
  expect single.old_numbers == [4]
  expect single.tree.root == :node(0) and single.tree.levels.is_empty()
}

test "dropping nothing gives an equal tree, and dropping everything an empty one" {
  tree = path_with_twin()
  expect tree.drop([]) == Remainder { tree, old_numbers: [0, 1, 2, 3, 4] }

  empty = tree.drop([0, 1, 2, 3, 4])
  expect empty == Remainder { tree: tree_of(0, []), old_numbers: [] }
  expect empty.tree.root is none and empty.tree.levels.is_empty()
}

test "the smallest listed node that isn't in the tree is named" {
  tree = path_with_twin()
  expect tree.drop([7, 2, 5]) fails :no_such_node(5)
  expect tree.drop([9, -1]) fails :no_such_node(-1)
  expect tree_of(0, []).drop([0]) fails :no_such_node(0)
  expect tree.drop([0]).tree.drop([4]) fails :no_such_node(4)

  var message = ""
  _ = tree.drop([Int.max_value(), -1, Int.min_value()]) catch problem { message = "{problem}" }
  expect message == "the graph has no node {Int.min_value()}"
}

test "a child that moves up into a level with the same mark is merged with it" {
  tree = tree_of(4, [(0, 1), (0, 2)]).drop([0]).tree
  [level] = tree.levels else panic("one level")
  expect level.kind is :unlinked and level.children == [:node(0), :node(1), :node(2)]
}

test "an irreducible level comes apart if what's left of it has modules" {
  tree = tree_of(4, [(0, 1), (1, 2), (2, 3)]).drop([3]).tree
  [top, ends] = tree.levels else panic("two levels")
  expect top.kind is :linked and top.children == [:level(1), :node(1)]
  expect ends.kind is :unlinked and ends.children == [:node(0), :node(2)]
}

test "a ring that loses one node is a path, and one that loses two can fall apart" {
  ring = ring_of(5)
  [whole] = ring.levels else panic("one level")
  expect whole.kind is :irreducible(_)
  [path] = ring.drop([2]).tree.levels else panic("one level")
  expect path.kind is :irreducible(_) and path.children == [:node(0), :node(1), :node(2), :node(3)]

  left = ring.drop([0, 2])
  expect left.old_numbers == [1, 3, 4]
  [top, pair] = left.tree.levels else panic("two levels")
  expect top.kind is :unlinked and top.children == [:node(0), :level(1)]
  expect pair.kind is :linked and pair.children == [:node(1), :node(2)]
}

test "dropping a node divides a level that barring it leaves too wide" {
  path = path_of(100)
  expect path.choose(List.filled(100, 1), :unlinked, barred: [50]) fails :too_wide(0, 99)

  tree = path.drop([50]).tree
  [top, first, second] = tree.levels else panic("three levels")
  expect top.kind is :unlinked and top.children == [:level(1), :level(2)]
  expect first.kind is :irreducible(_) and first.children.size == 50
  expect second.kind is :irreducible(_) and second.children.size == 49
  evens = List.filled_by(50, half => 2 * half)
  expect tree.choose(List.filled(99, 1), :unlinked) == choice(evens, 50)
}

// Compares a tree with a plain decomposition of the rows and columns that were kept.
fn expect_remains(tree: Tree, whole: Matrix, kept: [Int]) {
  cells = kept.map(a => kept.map(b => whole.cells[a][b]))
  nodes = List.filled_by(kept.size, node => node)
  expect (tree.root.map(root => tree.members(root)) else []) == nodes
  expect tree.expand() == Graph.from_rule(kept.size, (a, b) => cells[a][b])
  expect sketch.of_tree(tree, nodes) == Matrix { cells }.levels()
}

test "every drop from every graph of up to five nodes leaves the model's hierarchy" {
  set_time_limit(120s)
  model.each_graph(5, plain => {
    (tree, whole) = (tree_of(plain.node_count, plain.edges), Matrix(plain.node_count, plain.edges))
    for dropped in 0..1 << plain.node_count {
      left = tree.drop(plain.members(dropped))
      expect left.old_numbers == plain.members(~dropped)
      expect_remains(left.tree, whole, left.old_numbers)
    }
  })
}

test "a planted hierarchy can be dropped a few nodes at a time, until none is left" (seed: u32) {
  set_time_limit(120s)
  var rng = random.new(seed)
  node_count = 1 + rng.below(60)
  edges = planted.plant(node_count, edit rng).edges
  whole = Matrix(node_count, edges)
  var tree = tree_of(node_count, edges), names = List.filled_by(node_count, node => node)
  while not names.is_empty() {
    nodes = List.filled_by(1 + rng.below(10), _ => rng.below(names.size))
    gone = nodes.map(node => names[node])
    left = tree.drop(nodes)
    kept = names.filter(name => not gone.has(name))
    expect left.old_numbers.map(node => names[node]) == kept
    expect_remains(left.tree, whole, kept)
    tree = left.tree
    names = kept
  }
}
