// Choices whose answers are written out. questions.tests compares many more with a model.

import modular { Graph, Refusal, Together }
import ./trees { choice, path_of, path_with_twin, ring_of, tree_of }

const weights: List<Int> = [5, 3, 4, 4, 3]

test "one tree gives the best unlinked set and the best linked one" {
  tree = path_with_twin()
  expect tree.choose(weights, :unlinked) == choice([1, 3, 4], 10)
  expect tree.choose(weights, :linked) == choice([0, 1], 8)
}

test "the set has the required nodes, and no barred one" {
  tree = path_with_twin()
  expect tree.choose(weights, :unlinked, required: [0]) == choice([0, 2], 9)
  expect tree.choose(weights, :unlinked, required: [0, 0], barred: [2]) == choice([0, 3], 9)
  expect tree.choose(weights, :unlinked, barred: [4]) == choice([0, 2], 9)
  expect tree.choose(weights, :linked, required: [4]) == choice([0, 4], 8)
}

test "a tie goes by the nodes that are chosen, and not by the order of the children" {
  square = tree_of(4, [(0, 1), (0, 2), (1, 3), (2, 3)])
  expect square.choose([0, 1, 1, 2], :unlinked) == choice([1, 2], 2)
  expect square.choose([0, 1, 1, 2], :unlinked, required: [0]) == choice([0, 3], 2)
  expect square.choose([0, 1, 1, 2], :linked) == choice([1, 3], 3)
}

test "the ties in a ring go to the smallest nodes" {
  (ring, ones) = (ring_of(13), List.filled(13, 1))
  expect ring.choose(ones, :unlinked) == choice([0, 2, 4, 6, 8, 10], 6)
  expect ring.choose(ones, :unlinked, required: [12]) == choice([1, 3, 5, 7, 9, 12], 6)
  expect ring.choose(ones, :linked, required: [12]) == choice([0, 12], 2)
}

test "a total can be outside the range of a weight" {
  path = path_of(5)
  expect path.choose(List.filled(5, 1_000_000_000), :unlinked) == choice([0, 2, 4], 3_000_000_000)
  expect path.choose(List.filled(5, -1_000_000_000), :unlinked, required: [0, 2, 4])
    == choice([0, 2, 4], -3_000_000_000)
}

test "a node that weighs zero or less is chosen only if it's required" {
  (tree, light) = (path_with_twin(), [-7, 0, 2, -1, 0])
  expect tree.choose(light, :unlinked) == choice([2], 2)
  expect tree.choose(light, :unlinked, required: [0]) == choice([0, 2], -5)
  expect tree.choose(light, :unlinked, barred: [2]) == choice([], 0)
}

test "a tree with no levels can be chosen from" {
  together = each(Together.all)
  expect tree_of(0, []).choose([], together) == choice([], 0)
  expect tree_of(1, []).choose([1_000_000_000], together) == choice([0], 1_000_000_000)
  expect tree_of(1, []).choose([-1_000_000_000], together) == choice([], 0)
}

test "each node needs one weight, in range" {
  tree = path_with_twin()
  expect tree.choose([5, 3, 4, 4], :unlinked) fails :wrong_weight_count(5, 4)
  expect tree.choose([5, 3, 4, 4, 3, Int.max_value()], :unlinked) fails :wrong_weight_count(5, 6)
  expect tree.choose(
    [5, 3, 1_000_000_001, 4, -1_000_000_001],
    :unlinked,
  ) fails :weight_out_of_range(2)
  expect tree.choose([5, 3, 4, 4, -1_000_000_001], :unlinked) fails :weight_out_of_range(4)
  expect tree.choose([Int.min_value(), 3, 4, 4, 3], :unlinked) fails :weight_out_of_range(0)
}

test "required and barred nodes have to be in the graph, and no node can be both" {
  tree = path_with_twin()
  expect tree.choose(weights, :unlinked, required: [7], barred: [5]) fails :no_such_node(5)
  expect tree.choose(weights, :unlinked, required: [0, 5, -1], barred: [0]) fails :no_such_node(-1)
  expect tree.choose(weights, :unlinked, required: [3, 2, 1], barred: [
    3,
  ]) fails :required_and_barred(3)
  expect tree_of(0, []).choose([], :linked, barred: [0]) fails :no_such_node(0)
}

test "the first pair of required nodes that don't go together is named" {
  tree = path_with_twin()
  expect tree.choose(weights, :unlinked, required: [4, 3, 2]) fails :not_together(2, 3)
  expect tree.choose(weights, :linked, required: [4, 3, 2]) fails :not_together(3, 4)
}

test "a level's width counts only the children that hold an open node" {
  tree = path_with_twin()
  expect tree.choose(weights, :unlinked, limit: 3) fails :too_wide(0, 4)
  expect tree.choose(weights, :unlinked, barred: [1], limit: 3) fails :too_wide(0, 4)
  expect tree.choose(weights, :unlinked, barred: [1, 4], limit: 3) == choice([0, 2], 9)
}

test "the limit is 64 unless another is given" {
  (path, ones) = (path_of(65), List.filled(65, 1))
  evens = List.filled_by(33, half => 2 * half)
  expect path.choose(ones, :unlinked) fails :too_wide(0, 65)
  expect path.choose(ones, :unlinked, limit: each(65, Int.max_value())) == choice(evens, 33)
  expect path.choose(ones, :unlinked, barred: [64]) == choice(evens[..32], 32)
  expect path.choose(ones, :unlinked, required: [1])
    == choice(evens[..32].map(even => even + 1), 32)
}

test "a negative limit counts as 0, and only irreducible levels have one" {
  limit = each(0, -1, Int.min_value())
  expect path_with_twin().choose(weights, :unlinked, required: [0, 2], limit: limit)
    == choice([0, 2], 9)
  expect path_with_twin().choose([0, 0, 1, 0, 0], :unlinked, limit: limit) fails :too_wide(0, 1)
  expect tree_of(3, [(0, 1)]).choose([1, 2, 3], :unlinked, limit: limit) == choice([1, 2], 5)
}

test "the first level that's too wide is named, and not the widest" {
  // Paths of four, five and six nodes, which are the levels 1, 2 and 3.
  paths = modular.decompose(Graph.from_rule(15, (a, b) => b == a + 1 and b != 4 and b != 9))
  expect paths.choose(List.filled(15, 1), each(Together.all), limit: 4) fails :too_wide(2, 5)
}

test "a refusal can be printed" {
  expect "{Refusal.wrong_weight_count(5, 4)}" == "the graph needs 5 weights, but was given 4"
  expect "{Refusal.weight_out_of_range(2)}"
    == "node 2's weight isn't from -1,000,000,000 to 1,000,000,000"
  expect "{Refusal.no_such_node(5)}" == "the graph has no node 5"
  expect "{Refusal.required_and_barred(3)}" == "node 3 is both required and barred"
  expect "{Refusal.not_together(2, 3)}" == "the required nodes 2 and 3 don't go together"
  expect "{Refusal.too_wide(0, 65)}" == "irreducible level 0 has width 65, which is over the limit"
}
