fn Partition.sets(self) -> List<List<Int>> {
  var sets = List<List<Int>>(), place: Size = 0
  while place < @row.size {
    part = @part_at(place)
    sets.push(@row[part.start..part.end].sorted())
    place = part.end
  }

  sets
}

test "a split only cuts parts in its region, and reports each cut" {
  var partition = Partition(6), cuts = List<Cut>()
  partition.split([1, 4, 5], Span { start: 0, end: 6 }, :right, edit cuts)
  expect partition.sets() == [[0, 2, 3], [1, 4, 5]]

  partition.split([3, 4], Span { start: 3, end: 6 }, :left, edit cuts)
  expect partition.sets() == [[0, 2, 3], [4], [1, 5]]
  expect cuts == [
    Cut { left: Span { start: 0, end: 3 }, right: Span { start: 3, end: 6 } },
    Cut { left: Span { start: 3, end: 4 }, right: Span { start: 4, end: 6 } },
  ]
}

// Each step's byte has a bit for each node that it moves.
test "splitting agrees with a plain list of sets" (steps: List<(u8, Side)>) {
  all = List.filled_by(8, node => node)
  var partition = Partition(8), cuts = List<Cut>(), expected: List<List<Int>> = [all]
  for (bits, side) in steps {
    nodes = all.filter(node => (bits >> node) & 1 == 1)
    partition.split(nodes, Span { start: 0, end: 8 }, side, edit cuts)

    var next = List<List<Int>>()
    for set in expected {
      next.push(set.filter(node => nodes.has(node) == (side is :left)))
      next.push(set.filter(node => nodes.has(node) == (side is :right)))
    }

    expected = next.filter(set => not set.is_empty())
    expect partition.sets() == expected and cuts.size == expected.size - 1
    expect all.all(node => partition.row[partition.place_of(node)] == node)
  }
}
