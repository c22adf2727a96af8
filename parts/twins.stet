// Lists the nodes that are interchangeable.

part of modular

// Nodes that every other node treats alike, in ascending order. Either all of them are linked to
// each other, or none are.
pub data Twins { nodes: List<Int>, are_linked: Bool }

// Every largest group of two or more twins, in order of their first nodes. No node is in two
// groups.
pub fn Graph.twins(self) -> List<Twins> {
  claim never panics
  claim terminates
  claim every group in result { @are_all_twins(group) }
  claim every a in 0..@node_count() {
    every b in 0..@node_count() {
      if @are_twins(a, b) {
        any group in result { group.nodes.has(a) and group.nodes.has(b) }
      }
    }
  }

  // So no group is listed twice, and no part of one is listed beside the whole.
  claim are_separate(result)
  claim every j in 0..result.size {
    every i in 0..j { result[i].nodes[0] < result[j].nodes[0] }
  }

  (unlinked, linked) = (@twins_that(are_linked: false), @twins_that(are_linked: true))
  prove every this in unlinked {
    every that in linked { share_no_node(this.nodes, that.nodes) }
  } by {
    kinds_of_twins_are_apart(self, this, that)
  }

  var groups = unlinked + linked
  prove are_separate(groups)
  groups.sort_by(group => group.nodes[0])
  groups
}

fn Graph.twins_that(self, are_linked: Bool) -> List<Twins> {
  claim every group in result { @are_all_twins(group) }
  claim every a in 0..@node_count() {
    every b in 0..@node_count() {
      if @are_twins(a, b) and @has_edge(a, b) == are_linked {
        any group in result { group.nodes.has(a) and group.nodes.has(b) }
      }
    }
  }

  claim every group in result { group.are_linked == are_linked }
  claim are_separate(result)

  keys = List.filled_by(@node_count(), node => @twin_key(node, are_linked))
  groups = equal_groups(keys)
  prove every a in 0..@node_count() {
    every b in 0..@node_count() {
      if a != b {
        (keys[a] == keys[b]) == (@are_twins(a, b) and @has_edge(a, b) == are_linked)
      }
    }
  } by {
    keys_match_for_twins(self, a, b, keys[a], keys[b], are_linked)
  }

  groups.map(nodes => Twins { nodes, are_linked })
}

// Unlinked twins have the same neighbors. So do linked ones, if each counts as its own neighbor.
fn Graph.twin_key(self, node: Int, are_linked: Bool) -> List<Int> {
  claim @is_twin_key(result, node, are_linked)

  var key = copy @neighbors(node)
  if are_linked { key.push(node) }
  sort_distinct(edit key)
  key
}

// The positions of each key that appears more than once.
fn equal_groups(keys: [List<Int>]) -> List<List<Int>> {
  claim every group in result {
    group.size >= 2
      and is_ascending(group)
      and every a in group { 0 <= a < keys.size and keys[a] == keys[group[0]] }
  }

  claim every a in 0..keys.size {
    every b in 0..keys.size {
      if a != b and keys[a] == keys[b] {
        any group in result { group.has(a) and group.has(b) }
      }
    }
  }

  claim every j in 0..result.size {
    every i in 0..j { keys[result[i][0]] != keys[result[j][0]] }
  }

  positions = List.filled_by(keys.size, at => at)
  positions.group_by(at => keys[at]).values().filter(group => group.size >= 2)
}

// They're two different nodes, and no third node is linked to just one of them.
pub spec fn Graph.are_twins(self, a: Int, b: Int) -> Bool {
  is_edge_among(@node_count(), a, b) and every other in 0..@node_count() {
    other == a or other == b or @has_edge(a, other) == @has_edge(b, other)
  }
}

pub spec fn Graph.are_all_twins(self, group: Twins) -> Bool {
  group.nodes.size >= 2 and is_ascending(group.nodes) and every a in group.nodes {
    every b in group.nodes {
      a == b or (@are_twins(a, b) and @has_edge(a, b) == group.are_linked)
    }
  }
}

pub spec fn are_separate(groups: [Twins]) -> Bool {
  every j in 0..groups.size {
    every i in 0..j { share_no_node(groups[i].nodes, groups[j].nodes) }
  }
}

pub spec fn share_no_node(these: [Int], those: [Int]) -> Bool {
  every node in these { not those.has(node) }
}

spec fn Graph.is_twin_key(self, key: [Int], node: Int, are_linked: Bool) -> Bool {
  is_ascending(key) and every other: Int {
    key.has(other) == (@has_edge(node, other) or (are_linked and other == node))
  }
}

proof fn keys_match_for_twins(
  graph: Graph,
  a: Int,
  b: Int,
  a_key: List<Int>,
  b_key: List<Int>,
  are_linked: Bool,
) {
  require is_edge_among(graph.node_count(), a, b)
  require graph.is_twin_key(a_key, a, are_linked), graph.is_twin_key(b_key, b, are_linked)
  claim (a_key == b_key) == (graph.are_twins(a, b) and graph.has_edge(a, b) == are_linked)

  if graph.are_twins(a, b) and graph.has_edge(a, b) == are_linked {
    ascending_lists_agree(a_key, b_key)
  }
}

// If a node had a twin of each kind, its linked twin would tell it from its unlinked one.
proof fn kinds_of_twins_are_apart(graph: Graph, unlinked: Twins, linked: Twins) {
  require graph.are_all_twins(unlinked), not unlinked.are_linked
  require graph.are_all_twins(linked), linked.are_linked
  claim share_no_node(unlinked.nodes, linked.nodes)

  prove every node in unlinked.nodes { not linked.nodes.has(node) } by {
    far = if unlinked.nodes[0] == node { unlinked.nodes[1] } else { unlinked.nodes[0] }
    near = if linked.nodes[0] == node { linked.nodes[1] } else { linked.nodes[0] }
    prove graph.are_twins(node, far) and not graph.has_edge(node, far)
    prove graph.are_twins(node, near) and graph.has_edge(node, near)
  }
}
