// What a caller may ask `choose`, and why it may be refused.

part of modular

// Which nodes go together: unlinked ones, as in a conflict graph, or linked ones, as in a
// compatibility table.
pub type Together = unlinked | linked

// A weight is from -max_weight to max_weight.
pub const max_weight = 1_000_000_000

// How wide an irreducible level may be, unless the caller gives another limit.
pub const default_limit = 64

// The first of these that applies is given, with the smallest node, pair or level that it applies
// to.
pub type Refusal =
  | wrong_weight_count(needed: Int, given: Int)
  | weight_out_of_range(node: Int)
  | no_such_node(node: Int)
  | required_and_barred(node: Int)
  | not_together(first: Int, second: Int)
  | too_wide(level: Int, width: Int)

Refusal is Shown {
  fn text(self) -> Text {
    match self {
      :wrong_weight_count(needed, given) =>
        "the graph needs {needed.with_noun("weight", "weights")}, but was given {given}"
      :weight_out_of_range(node) => "node {node}'s weight isn't from {(-max_weight).with_commas()} to {max_weight.with_commas()}"
      :no_such_node(node) => "the graph has no node {node}"
      :required_and_barred(node) => "node {node} is both required and barred"
      :not_together(first, second) => "the required nodes {first} and {second} don't go together"
      :too_wide(level, width) =>
        "irreducible level {level} has width {width}, which is over the limit"
    }
  }
}

fn check_weights(node_count: Size, weights: [Int]) fails Refusal {
  if weights.size != node_count { fail :wrong_weight_count(node_count, weights.size) }
  if weights.find_where(weight => not -max_weight <= weight <= max_weight) is some(node) {
    fail :weight_out_of_range(node)
  }
}

fn check_lists(node_count: Size, required: [Int], barred: [Int]) fails Refusal {
  spec are_nodes = every node in required + barred { 0 <= node < node_count }

  claim if fails { fails :no_such_node(_) or fails :required_and_barred(_) }
  claim if succeeds {
    are_nodes and every node in required { not barred.has(node) }
  }

  claim if fails :no_such_node(node) {
    (required + barred).has(node)
      and not 0 <= node < node_count
      and every other in required + barred { 0 <= other < node_count or node <= other }
  }

  claim if fails :required_and_barred(node) {
    are_nodes
      and required.has(node)
      and barred.has(node)
      and every other in required { not barred.has(other) or node <= other }
  }

  if smallest_unknown(node_count, required + barred) is some(node) { fail :no_such_node(node) }

  is_barred = marks(node_count, barred)
  if required.filter(each => is_barred[each]).min() is some(node) {
    fail :required_and_barred(node)
  }
}
