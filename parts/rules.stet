// What the claims of `choose` mean. These read the graph, and share no code with `choose`.

part of modular

// The arguments of `choose`, and the graph that its tree was made from.
pub spec data Question {
  graph: Graph,
  weights: List<Int>,
  together: Together,
  required: List<Int>,
  barred: List<Int>,
  limit: Int,
}

// The levels nest, are numbered breadth first, and give exactly the graph's edges. That's all that
// `choose` needs, and it's true of whatever `decompose` returns for the graph.
pub spec fn Tree.is_tree_of(self, graph: Graph) -> Bool {
  opaque

  @is_nested() and @is_breadth_first() and @describes(graph)
}

// The two nodes don't go together.
pub spec fn Graph.clash(self, a: Int, b: Int, together: Together) -> Bool {
  a != b and match together {
    :unlinked => @has_edge(a, b)
    :linked => not @has_edge(a, b)
  }
}

pub spec fn Graph.goes_together(self, nodes: [Int], together: Together) -> Bool {
  every a in nodes {
    every b in nodes { not @clash(a, b, together) }
  }
}

// The set is allowed and lean, and no other that's allowed is better.
pub spec fn Question.is_answered_by(self, set: [Int]) -> Bool {
  opaque

  @allows(set) and @is_lean(set) and every rival: List<Int> {
    if @allows(rival) { @prefers(set, rival) }
  }
}

pub spec fn Question.allows(self, set: [Int]) -> Bool {
  is_set(set)
    and @graph.goes_together(set, @together)
    and (every node in set { 0 <= node < @graph.node_count() and not @barred.has(node) })
    and every node in @required { set.has(node) }
}

pub spec fn Question.is_lean(self, set: [Int]) -> Bool {
  every node in set { weight_of(node, @weights) > 0 or @required.has(node) }
}

// The rival is no heavier. If it's as heavy, it isn't lean or it doesn't win the tie.
pub spec fn Question.prefers(self, set: [Int], rival: [Int]) -> Bool {
  total_of(rival, @weights) <= total_of(set, @weights)
    and if total_of(rival, @weights) == total_of(set, @weights) and @is_lean(rival) {
      wins_tie(set, rival)
    }
}

pub spec fn Question.is_open(self, node: Int) -> Bool {
  weight_of(node, @weights) > 0
    and not @required.has(node)
    and not @barred.has(node)
    and every other in @required { not @graph.clash(node, other, @together) }
}

pub spec fn Question.width_of(self, level: Level, tree: Tree) -> Int {
  level.children.count(child => @has_open_node(child, tree))
}

pub spec fn Question.has_open_node(self, part: Part, tree: Tree) -> Bool {
  any node in 0..@graph.node_count() { tree.holds(part, node) and @is_open(node) }
}

// What the refusal says is true.
pub spec fn Question.deserves(self, refusal: Refusal, tree: Tree) -> Bool {
  size = @graph.node_count()
  match refusal {
    :wrong_weight_count(needed, given) =>
      needed == size and given == @weights.size and needed != given
    :weight_out_of_range(node) =>
      @weights.get(node) is some(weight) and not -1_000_000_000 <= weight <= 1_000_000_000
    :no_such_node(node) => (@required.has(node) or @barred.has(node)) and not 0 <= node < size
    :required_and_barred(node) => @required.has(node) and @barred.has(node)
    :not_together(a, b) =>
      a < b and @required.has(a) and @required.has(b) and @graph.clash(a, b, @together)
    :too_wide(index, width) => tree.levels.get(index) is some(level)
      and level.kind is :irreducible(_)
      and width == @width_of(level, tree)
      and width > max(@limit, 0)
  }
}

// A question gets the first refusal that it deserves, and none if it deserves none.
pub spec fn Question.gets(self, given: Refusal?, tree: Tree) -> Bool {
  (if given is some(refusal) { @deserves(refusal, tree) }) and every other: Refusal {
    if @deserves(other, tree) { given is some(refusal) and refusal.order() <= other.order() }
  }
}

pub spec fn Refusal.order(self) -> (Int, Int, Int) {
  match self {
    :wrong_weight_count(_, _) => (1, 0, 0)
    :weight_out_of_range(node) => (2, node, 0)
    :no_such_node(node) => (3, node, 0)
    :required_and_barred(node) => (4, node, 0)
    :not_together(a, b) => (5, a, b)
    :too_wide(level, _) => (6, level, 0)
  }
}
