// Checks that a level's small graph is irreducible, in O((n + m) log n) time.
//
// First it shows that only the whole graph is a module with both middle nodes of the level's path.
// That gives it two sets that no smaller module crosses. It then splits those by pivots, which
// never part a module's nodes, until each node is alone.

part of modular

// The graph's only module of two or more nodes is the whole of it.
pub spec fn Graph.is_irreducible(self) -> Bool {
  opaque

  every members: List<Int> {
    if @is_module(members) and @is_group(members) { @is_covered_by(members) }
  }
}

// Two or more of the graph's nodes.
pub spec fn Graph.is_group(self, members: [Int]) -> Bool {
  (every node in members { 0 <= node < @node_count() })
    and any node in members { node != members[0] }
}

pub spec fn Graph.is_covered_by(self, members: [Int]) -> Bool {
  every node in 0..@node_count() { members.has(node) }
}

fn Graph.passes_irreducible_check(self, path: FourPath) -> Bool {
  proved require @is_four_path(path)
  claim if result { @is_irreducible() }

  if not @pair_forces_all(path[1], path[2]) { return false }

  // The sieve's work isn't trusted. It only suggests pivots, and labels for the parts they make.
  var labels = @first_labels(path), renaming = List.filled(@node_count(), 0)
  var sieve = Sieve(@node_count(), @neighbors(path[1]).filter(node => labels[node] == 1))
  while sieve.split(self) is some(pivot) {
    // This holds whichever pivots and labels the sieve suggests.
    invariant @keeps_modules_together(labels)

    for node in @neighbors(pivot) { renaming[labels[node]] = sieve.partition.part_of(node) }
    @relabel_neighbors(pivot, renaming, edit labels)
  }

  places = places_in(labels) else return false
  proof lone_labels_leave_no_module(self, labels, places)
  true
}

// Whether the smallest module with these two nodes is the whole graph. It takes in each node that
// tells a member from the first.
fn Graph.pair_forces_all(self, first: Int, second: Int) -> Bool {
  proved require @has_edge(first, second)
  claim if result {
    every node in 0..@node_count() { @forces(first, second, node) }
  }

  // The nodes that are still outside are near if they're linked to the first, and otherwise far.
  var near = copy @neighbors(first), is_far = List.filled(@node_count(), true)
  for done, node in near {
    invariant every each in 0..@node_count() { is_far[each] == not near[..done].has(each) }

    is_far[node] = false
  }

  is_far[first] = false
  var pending: List<Int> = [second]
  proof pair_is_forced(self, first, second)
  while pending.pop() is some(member) {
    invariant @is_forcing(first, second, near, is_far, pending)

    for node in @neighbors(member) {
      invariant @is_forcing(first, second, near, is_far, pending)

      if replace(edit is_far[node], false) {
        proof splitter_is_forced(self, first, second, member, node)
        pending.push(node)
      }
    }

    // Each node that stays is linked to the member, so that edge pays for looking at it.
    prove every node in near {
      if not @has_edge(member, node) { @forces(first, second, node) }
    } by {
      splitter_is_forced(self, first, second, member, node)
    }

    pending.append(near.filter(node => not @are_linked(member, node)))
    near = near.filter(node => @are_linked(member, node))
  }

  near.is_empty() and not is_far.has(true)
}

// Labels with 1 the nodes that could be the path's first, and the others with 0.
fn Graph.first_labels(self, path: FourPath) -> List<Int> {
  proved require @is_four_path(path)
  proved require every node in 0..@node_count() { @forces(path[1], path[2], node) }
  claim @keeps_modules_together(result)

  var labels = List.filled(@node_count(), 0)
  for done, node in @neighbors(path[1]) {
    invariant every each in 0..@node_count() {
      labels[each]
        == if @neighbors(path[1])[..done].has(each) and @starts(each, path) { 1 } else { 0 }
    }

    if not @are_linked(node, path[2]) and not @are_linked(node, path[3]) { labels[node] = 1 }
  }

  proof starts_are_kept_together(self, path, labels)
  labels
}

// Renames the labels of the pivot's neighbors, apart from those that have its own. A pivot outside
// a module sees all of it alike, and one inside it has its label, so neither parts its nodes.
fn Graph.relabel_neighbors(self, pivot: Int, renaming: [Int], edit labels: List<Int>) {
  require 0 <= pivot < @node_count()
  proved require @keeps_modules_together(labels)
  claim @keeps_modules_together(labels)

  spec before = labels
  own = labels[pivot]
  neighbors = @neighbors(pivot)
  for done, node in neighbors {
    invariant every each in 0..@node_count() {
      labels[each]
        == if neighbors[..done].has(each) {
          renamed(before[each], own, renaming)
        } else {
          before[each]
        }
    }

    if labels[node] != own { labels[node] = renaming[labels[node]] }
  }
}

// Every module that has the first two nodes has the third.
spec fn Graph.forces(self, first: Int, second: Int, node: Int) -> Bool {
  opaque

  every members: List<Int> {
    if @is_module(members) and members.has(first) and members.has(second) { members.has(node) }
  }
}

spec fn Graph.is_forcing(
  self,
  first: Int,
  second: Int,
  near: [Int],
  is_far: [Bool],
  pending: [Int],
) -> Bool {
  is_far.size == @node_count()
    and (every node in near { @has_edge(first, node) })
    and (every node in pending { @forces(first, second, node) })
    and every node in 0..@node_count() {
      if is_far[node] {
        not @has_edge(first, node)
      } else {
        near.has(node) or @forces(first, second, node)
      }
    }
}

spec fn Graph.starts(self, node: Int, path: FourPath) -> Bool {
  @has_edge(node, path[1]) and not @has_edge(node, path[2]) and not @has_edge(node, path[3])
}

spec fn renamed(label: Int, own: Int, renaming: [Int]) -> Int {
  if label == own { label } else { renaming.get(label) else label }
}

// In any module but the whole graph, all the nodes have one label.
spec fn Graph.keeps_modules_together(self, labels: [Int]) -> Bool {
  labels.size == @node_count() and every members: List<Int> {
    if @is_module(members) and not @is_covered_by(members) { have_one_label(members, labels) }
  }
}

spec fn have_one_label(members: [Int], labels: [Int]) -> Bool {
  every a in 0..labels.size {
    every b in 0..labels.size {
      if members.has(a) and members.has(b) { labels[a] == labels[b] }
    }
  }
}

proof fn pair_is_forced(graph: Graph, first: Int, second: Int) {
  claim graph.forces(first, second, first) and graph.forces(first, second, second)
}

proof fn splitter_is_forced(graph: Graph, first: Int, second: Int, member: Int, node: Int) {
  require graph.forces(first, second, member)
  require graph.has_edge(first, node) != graph.has_edge(member, node)
  claim graph.forces(first, second, node)
}

// A module with one node that could start the path and one that couldn't would have one of the
// path's other nodes, and then both of the middle ones.
proof fn starts_are_kept_together(graph: Graph, path: FourPath, labels: [Int]) {
  require graph.is_four_path(path), labels.size == graph.node_count()
  require every node in 0..graph.node_count() { graph.forces(path[1], path[2], node) }
  require every node in 0..graph.node_count() {
    labels[node] == if graph.starts(node, path) { 1 } else { 0 }
  }

  claim graph.keeps_modules_together(labels)

  prove every members: List<Int> {
    if graph.is_module(members) and not graph.is_covered_by(members) {
      have_one_label(members, labels)
    }
  } by {
    prove not (members.has(path[1]) and members.has(path[2]))
  }
}

proof fn lone_labels_leave_no_module(graph: Graph, labels: [Int], places: [Int]) {
  require graph.keeps_modules_together(labels), are_inverse(labels, places)
  claim graph.is_irreducible()

  prove every members: List<Int> {
    if graph.is_module(members) and graph.is_group(members) { graph.is_covered_by(members) }
  } by {
    prove every node in members { labels[node] == labels[members[0]] }
  }
}
