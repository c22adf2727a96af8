import random
import ../test/booking { all_bookings, random_bookings }

fn timetable_of(node_count: Size, clash: fn(Int, Int) -> Bool) -> Timetable? {
  nodes = List.filled_by(node_count, node => node)
  clash_lists = nodes.map(a => nodes.filter(b => a != b and clash(a, b)))
  Timetable.of(nodes, nodes.map(_ => true), clash_lists)
}

// A chain of clashes joins any two of them, as `Timetable.of` needs.
fn connected_bookings(edit rng: random.Rng) -> List<booking.Booking> {
  (exams, rooms) = (2 + rng.below(20), 2 + rng.below(20))
  count = rng.below(min(exams * rooms + 1, 200))
  var bookings = all_bookings(1, 2)
  for next in random_bookings(exams, rooms, count, edit rng) {
    if bookings.any(other => next.clashes_with(other)) { bookings.push_unique(next) }
  }

  rng.shuffle(edit bookings)
  bookings
}

test "a plan has no clash, and its prices show that no set is heavier" (seed: u32) {
  var rng = random.new(seed)
  (bookings, heaviest) = (connected_bookings(edit rng), [1, 3, 1_000_000_000][rng.below(3)])
  weights = bookings.map(_ => 1 + rng.below(heaviest))
  timetable = timetable_of(bookings.size, (a, b) => bookings[a].clashes_with(bookings[b]))
  plan = (timetable else panic("it's a timetable")).plan(weights)

  for node in plan.nodes {
    expect plan.nodes.count(other => bookings[node].clashes_with(bookings[other])) == 1
  }

  for price in plan.prices {
    expect price.nodes.all(a => price.nodes.all(b => bookings[a].clashes_with(bookings[b])))
  }

  expect plan.prices.sum(price => price.amount) == plan.nodes.sum(node => weights[node])
  for node, weight in weights {
    expect plan.prices.sum(price => if price.nodes.has(node) { price.amount } else { 0 }) >= weight
  }
}

test "a ring is a timetable only if its length is even" {
  length = each(4..10)
  ring = timetable_of(length, (a, b) => (a - b).abs() == 1 or (a - b).abs() == length - 1)
  expect (ring is not none) == (length % 2 == 0)
}

test "whatever is taken for a timetable clashes as its exams and rooms say" (seed: u32) {
  var rng = random.new(seed)
  bookings = connected_bookings(edit rng)
  extra =
    List.filled_by(1 + rng.below(2), _ => (rng.below(bookings.size), rng.below(bookings.size)))
  clashes = List.filled_by(bookings.size, a => {
    List.filled_by(bookings.size, b => {
      bookings[a].clashes_with(bookings[b]) or extra.has((a, b)) or extra.has((b, a))
    })
  })

  if timetable_of(bookings.size, (a, b) => clashes[a][b]) is some(found) {
    for a, row in clashes {
      for b, clash in row {
        expect clash
          == (found.exam_of[a] == found.exam_of[b] or found.room_of[a] == found.room_of[b])
      }
    }
  }
}
