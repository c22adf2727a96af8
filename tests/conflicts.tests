// Graphs like those that users have, whose modules arise by chance and aren't planted. Most have an
// irreducible level of a hundred children or more, with small modules among them.

import modular { Graph }
import random
import ./matrix { Matrix }
import ./model
import ./sketch

type Source = exams | bookings

// Two exams clash if a student takes both. Some are for the same students as an earlier one.
fn exam_clashes(size: Size, edit rng: random.Rng) -> Graph {
  var students = List<List<Int>>()
  for exam in 0..size {
    students.push(
      if exam > 0 and rng.below(8) == 0 {
        students[rng.below(exam)]
      } else {
        List.filled_by(1 + rng.below(4), _ => rng.below(size))
      }
    )
  }

  Graph.from_rule(size, (a, b) => students[a].any(student => students[b].has(student)))
}

// Two bookings clash if their days overlap.
fn booking_clashes(size: Size, edit rng: random.Rng) -> Graph {
  starts = List.filled_by(size, _ => rng.below(size))
  ends = starts.map(start => start + 1 + rng.below(16))
  Graph.from_rule(size, (a, b) => starts[a] < ends[b] and starts[b] < ends[a])
}

fn clashes(source: Source, size: Size, edit rng: random.Rng) -> Graph {
  match source {
    :exams => exam_clashes(size, edit rng)
    :bookings => booking_clashes(size, edit rng)
  }
}

fn expect_plain_hierarchy(graph: Graph) {
  names = List.filled_by(graph.node_count(), node => node)
  expect sketch.of_tree(modular.decompose(graph), names)
    == Matrix(graph.node_count(), graph.edges()).levels()
}

// tree.tests holds the package to the model on these graphs, so this tests the plain decomposition.
test "the plain decomposition agrees on every graph of up to five nodes" {
  model.each_graph(
    5,
    plain => expect_plain_hierarchy(Graph.from_edges(plain.node_count, plain.edges)),
  )
}

test "a conflict graph has the plain decomposition's hierarchy" (source: Source, seed: u32) {
  set_time_limit(120s)
  var rng = random.new(seed)
  graph = clashes(source, 120 + rng.below(60), edit rng)
  expect_plain_hierarchy(graph)

  // The table of what's compatible is as dense as that graph is sparse.
  expect_plain_hierarchy(Graph.from_rule(graph.node_count(), (a, b) => not graph.are_linked(a, b)))
}

test "each source gives a level of over a hundred children, with modules among them" {
  var rng = random.new(1)
  graph = clashes(each(Source.all), 180, edit rng)
  expect_plain_hierarchy(graph)
  expect modular.decompose(graph).levels.any(level => {
    level.kind is :irreducible(_)
      and level.children.size > 100
      and level.children.count(child => child is :level(_)) >= 5
  })
}
