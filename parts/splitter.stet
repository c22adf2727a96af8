// Tests whether a set of nodes is a module.

part of modular

// Shows that a set isn't a module: a node outside it is linked to one member, and not to another.
pub data Splitter { outsider: Int, linked: Int, missed: Int }

// Returns none if the set is a module, and otherwise the evidence that it isn't. The members may be
// in any order, and may repeat. It only looks at the members' own edges.
pub fn Graph.find_splitter(self, members: [Int]) -> Splitter? fails Problem {
  claim never panics
  claim terminates
  claim succeeds == every member in members { 0 <= member < @node_count() }
  claim if fails {
    fails :no_such_node(node) and members.has(node) and not 0 <= node < @node_count()
  }

  claim if succeeds { (result is none) == @is_module(members) }
  claim if succeeds and result is some(splitter) {
    0 <= splitter.outsider < @node_count()
      and not members.has(splitter.outsider)
      and members.has(splitter.linked)
      and members.has(splitter.missed)
      and @has_edge(splitter.outsider, splitter.linked)
      and not @has_edge(splitter.outsider, splitter.missed)
  }

  for member in members {
    if not 0 <= member < @node_count() { fail :no_such_node(member) }
  }

  first = try members.first()
  inside = Set.of(members)
  expected = @neighbors_outside(first, inside)
  for member in inside {
    invariant every done in members { _rest.has(done) or @look_alike(done, first, members) }

    if @first_missed_by(member, expected) is some(outsider) {
      return Splitter { outsider, linked: first, missed: member }
    }

    if @first_missed_by(first, @neighbors_outside(member, inside)) is some(outsider) {
      return Splitter { outsider, linked: member, missed: first }
    }
  }

  none
}

fn Graph.neighbors_outside(self, node: Int, set: Set<Int>) -> List<Int> {
  claim every other: Int {
    result.has(other) == (@has_edge(other, node) and not set.has(other))
  }

  @neighbors(node).filter(other => not set.has(other))
}

fn Graph.first_missed_by(self, node: Int, others: [Int]) -> Int? {
  claim match result {
    some(other) => others.has(other) and not @has_edge(other, node)
    none => every other in others { @has_edge(other, node) }
  }

  others.first_where(other => not @are_linked(node, other))
}

// Each node outside the set is linked to all of its members, or to none of them.
pub spec fn Graph.is_module(self, members: [Int]) -> Bool {
  every outsider in 0..@node_count() {
    members.has(outsider)
      or (every member in members { @has_edge(outsider, member) })
      or (every member in members { not @has_edge(outsider, member) })
  }
}

// No node outside the set tells a from b.
spec fn Graph.look_alike(self, a: Int, b: Int, members: [Int]) -> Bool {
  every outsider in 0..@node_count() {
    members.has(outsider) or @has_edge(outsider, a) == @has_edge(outsider, b)
  }
}
