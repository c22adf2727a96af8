import ../tests/model

// Each group as a number, with a bit for each of its nodes.
fn Nesting.sets(self) -> List<Int> {
  var sets = List.filled(@groups.size, 0)
  for node, first_parent in @node_parents {
    var parent = first_parent
    while parent is some(index) {
      sets[index] += 1 << node
      parent = @groups[index].parent
    }
  }

  sets
}

test "nodes with no edges make one group, and not a chain of pairs" {
  nesting = Nesting.of(Graph.from_edges(5, []))
  expect nesting.groups == [Group { parent: none, size: 5, shape: :unlinked }]
}

test "in every graph of up to six nodes, the groups are the modules that cut across no other" {
  set_time_limit(120s)
  model.each_graph(6, plain => {
    nesting = Nesting.of(Graph.from_edges(plain.node_count, plain.edges))
    sets = nesting.sets()
    expect sets.sorted() == plain.strong_modules().filter(set => plain.members(set).size >= 2)
    expect nesting.groups.map(group => Int(group.size)) == sets.map(set => plain.members(set).size)
  })
}
