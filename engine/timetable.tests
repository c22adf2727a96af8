import random

fn timetable_of(node_count: Size, clash: fn(Int, Int) -> Bool) -> Timetable? {
  nodes = List.filled_by(node_count, node => node)
  rivals = nodes.map(a => nodes.filter(b => a != b and clash(a, b)))
  Timetable.of(nodes, nodes.map(_ => true), rivals)
}

fn share(a: (Int, Int), b: (Int, Int)) -> Bool { a.0 == b.0 or a.1 == b.1 }

// Each is an exam and a room, and shares one of them with a booking that was drawn before it.
fn random_bookings(edit rng: random.Rng) -> List<(Int, Int)> {
  (exams, rooms) = (2 + rng.below(20), 2 + rng.below(20))
  var bookings: List<(Int, Int)> = [(0, 0), (0, 1)]
  for _ in 0..rng.below(200) {
    booking = (rng.below(exams), rng.below(rooms))
    if bookings.any(other => share(booking, other)) { bookings.push_unique(booking) }
  }

  rng.shuffle(edit bookings)
  bookings
}

test "a plan has no clash, and its prices show that no set is heavier" (seed: u32) {
  var rng = random.new(seed)
  (bookings, heaviest) = (random_bookings(edit rng), [1, 3, 1_000_000_000][rng.below(3)])
  weights = bookings.map(_ => 1 + rng.below(heaviest))
  timetable = timetable_of(bookings.size, (a, b) => share(bookings[a], bookings[b]))
  plan = (timetable else panic("it's a timetable")).plan(weights)

  for node in plan.nodes {
    expect plan.nodes.count(other => share(bookings[node], bookings[other])) == 1
  }

  for price in plan.prices {
    expect price.nodes.all(a => price.nodes.all(b => share(bookings[a], bookings[b])))
  }

  expect plan.prices.sum(price => price.amount) == plan.nodes.sum(node => weights[node])
  for node, weight in weights {
    expect plan.prices.sum(price => if price.nodes.has(node) { price.amount } else { 0 }) >= weight
  }
}

test "a ring is a timetable only if its length is even" {
  length = each(4..10)
  ring = timetable_of(length, (a, b) => (a - b).abs() == 1 or (a - b).abs() == length - 1)
  expect (ring is not none) == (length % 2 == 0)
}

test "whatever is taken for a timetable clashes as its exams and rooms say" (seed: u32) {
  var rng = random.new(seed)
  bookings = random_bookings(edit rng)
  extra =
    List.filled_by(1 + rng.below(2), _ => (rng.below(bookings.size), rng.below(bookings.size)))
  clashes = List.filled_by(bookings.size, a => {
    List.filled_by(bookings.size, b => {
      share(bookings[a], bookings[b]) or extra.has((a, b)) or extra.has((b, a))
    })
  })

  if timetable_of(bookings.size, (a, b) => clashes[a][b]) is some(found) {
    for a, row in clashes {
      for b, clash in row {
        expect clash
          == (found.exam_of[a] == found.exam_of[b] or found.room_of[a] == found.room_of[b])
      }
    }
  }
}
