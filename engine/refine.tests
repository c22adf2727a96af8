import ../tests/model

test "refining leaves the largest modules without the center, in order around it" {
  model.each_graph(5, plain => {
    if plain.node_count == 0 { return }
    graph = Graph.from_edges(plain.node_count, plain.edges)
    var refiner = Refiner(plain.node_count)
    center = refiner.refine(graph, Span { start: 0, end: plain.node_count })
    row = refiner.partition.row

    without_center = plain.modules().filter(set => not model.has(set, row[center]))
    for place, node in row {
      part = refiner.partition.part_at(place)
      largest = without_center.filter(set => model.has(set, node)).max() else (1 << node)
      expect model.set_of(row[part.start..part.end]) == largest
      expect plain.are_linked(row[center], node) == (place > center)
    }

    for set in plain.strong_modules().filter(each => model.has(each, row[center])) {
      places = plain.members(set).map(node => refiner.partition.place_of(node)).sorted()
      expect places[places.size - 1] - places[0] == places.size - 1
    }
  })
}
