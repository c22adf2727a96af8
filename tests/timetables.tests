// Timetables, in which two bookings clash if they share an exam or a room. Many sets tie for the
// best, and a search that tried them all wouldn't finish within a test's time limit.

import modular { Graph, Tree, Twins }
import ../test/booking { Booking, all_bookings }
import ./trees { choice, tree_of }

// Exam e can use the rooms `step * e + offset`, wrapping around.
fn staggered(exams: Size, rooms: Size, step: Int, offsets: [Int]) -> List<Booking> {
  all_bookings(exams, rooms)
    .filter(each => offsets.has((each.room - step * each.exam).floor_mod(rooms)))
}

fn conflicts(bookings: [Booking]) -> Tree {
  modular.decompose(Graph.from_rule(bookings.size, (a, b) => bookings[a].clashes_with(bookings[b])))
}

fn compatibility(bookings: [Booking]) -> Tree {
  graph = Graph.from_rule(bookings.size, (a, b) => not bookings[a].clashes_with(bookings[b]))
  modular.decompose(graph)
}

fn ones(bookings: [Booking]) -> List<Int> { List.filled(bookings.size, 1) }

fn students(bookings: [Booking]) -> List<Int> { bookings.map(booking => 20 + booking.exam) }

test "each of ten exams gets the first free room of twelve" {
  bookings = all_bookings(10, 12)
  (tree, nodes) = (conflicts(bookings), [0, 13, 26, 39, 52, 65, 78, 91, 104, 117])
  expect tree.choose(ones(bookings), :unlinked, limit: 120) == choice(nodes, 10)
  expect compatibility(bookings).choose(ones(bookings), :linked, limit: 120) == choice(nodes, 10)
  expect tree.choose(students(bookings), :unlinked, limit: 120) == choice(nodes, 245)
  expect tree.choose(ones(bookings), :unlinked) fails :too_wide(0, 120)
}

test "bookings can be required and barred" {
  bookings = all_bookings(10, 12)
  expect conflicts(bookings).choose(ones(bookings), :unlinked, [119], [0], 120)
    == choice([1, 12, 26, 39, 52, 65, 78, 91, 104, 119], 10)
}

test "ten rooms go to the first ten of twelve exams, or to the largest" {
  bookings = all_bookings(12, 10)
  tree = conflicts(bookings)
  expect tree.choose(ones(bookings), :unlinked, limit: 120)
    == choice([0, 11, 22, 33, 44, 55, 66, 77, 88, 99], 10)
  expect tree.choose(students(bookings), :unlinked, limit: 120)
    == choice([20, 31, 42, 53, 64, 75, 86, 97, 108, 119], 265)
}

test "each of 14 exams can use seven of 15 rooms" {
  bookings = staggered(14, 15, 1, [0, 1, 3, 7, 8, 10, 12])
  expect conflicts(bookings).choose(ones(bookings), :unlinked, limit: 120)
    == choice([0, 7, 14, 22, 29, 37, 44, 52, 60, 67, 74, 81, 89, 96], 14)
}

test "60 bookings are within the usual limit, and so are 200 separate copies of them" {
  (bookings, copies) = (staggered(12, 16, 3, [0, 1, 4, 9, 11]), each(1, 200))
  one = conflicts(bookings).expand().edges()
  var edges = List<(Int, Int)>(), nodes = List<Int>()
  for start in 0..60 * copies by 60 {
    edges.append(one.map(((a, b)) => (start + a, start + b)))
    for node in [0, 5, 10, 15, 21, 27, 32, 38, 44, 45, 51, 58] { nodes.push(start + node) }
  }

  tree = tree_of(60 * copies, edges)
  expect tree.choose(List.filled(60 * copies, 1), :unlinked) == choice(nodes, 12 * copies)
}

// Later exams weigh more, and so do the earlier of four rooms.
fn graded(bookings: [Booking]) -> List<Int> {
  bookings.map(each => (each.exam + 1) * (4 - each.room))
}

test "a clash that isn't of an exam or a room is heeded too" {
  bookings = all_bookings(4, 4)
  tree = conflicts(bookings)
  expect tree.choose(graded(bookings), :unlinked) == choice([3, 6, 9, 12], 30)
  with_clash = tree_of(16, tree.expand().edges() + [(3, 6)])
  expect with_clash.choose(graded(bookings), :unlinked) == choice([2, 7, 9, 12], 29)
}

test "a booking that's listed twice has a twin, which is chosen only if it's heavier" {
  bookings = all_bookings(4, 4)
  (tree, weights) = (conflicts(bookings + [Booking { exam: 1, room: 2 }]), graded(bookings))
  expect tree.expand().twins() == [Twins { nodes: [6, 16], are_linked: true }]
  expect tree.choose(weights + [4], :unlinked) == choice([3, 6, 9, 12], 30)
  expect tree.choose(weights + [5], :unlinked) == choice([3, 9, 12, 16], 31)
  expect tree.choose(weights + [5], :unlinked, limit: 15) fails :too_wide(0, 16)
}
