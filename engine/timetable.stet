// Recognizes a timetable, and finds its heaviest set in polynomial time. In a timetable each node
// is a booking of an exam and a room, and two bookings clash if they share either. Which groups are
// the exams and which the rooms makes no difference.
//
// Nothing here is trusted. A plan comes with evidence, which the search checks.

import ./node_lists { is_among }

// The bookings of one exam or of one room, and what each of them is paid for being in it.
pub data Price { nodes: List<Int>, amount: Int } where amount >= 0

// A set with no clash. The prices add up to its weight, and pay every booking at least its own. So
// no set is heavier, since none has two bookings of one exam or room.
pub data Plan { nodes: List<Int>, prices: List<Price> }

type Side = exam | room

data Group { side: Side, nodes: List<Int> }

// Exams and rooms go by their positions in `groups`.
pub type Timetable { groups: List<Group> = [], exam_of: List<Int?>, room_of: List<Int?> }

// An exam that goes without a room has a booking with no node, of a room that's the exam itself.
data Booking { node: Int?, exam: Int, room: Int, weight: Int }

// An exam takes a booking and gives up its room, if it had one. The loss is for the whole chain of
// moves that ends with this one.
data Move { booking: Booking, vacated: Int?, loss: Int }

// Returns none if the pool isn't a timetable. It has to have two nodes or more, with a chain of
// clashes between any two. Each list of clashes is in ascending order, and may go beyond the pool.
pub fn Timetable.of(pool: [Int], is_in_pool: [Bool], clash_lists: [List<Int>]) -> Timetable? {
  // Two bookings that clash share an exam, say, and so does any that clashes with both.
  near = clash_lists[pool[0]].filter(node => is_in_pool[node])
  first_exam = [pool[0], near[0]] + near.filter(node => is_among(node, clash_lists[near[0]]))

  unknown = List<Int?>.filled(clash_lists.size, none)
  var timetable = Timetable { exam_of: unknown, room_of: unknown }
  _ = timetable.add(:exam, first_exam)

  // Groups are added as the loop goes. Each booking is in just two, so this bound never cuts it
  // short. It's here for the proof that the search ends.
  max_groups = 2 * pool.size
  for at in 0..max_groups {
    if at == timetable.groups.size { break }
    for place in 0..timetable.groups[at].nodes.size {
      node = timetable.groups[at].nodes[place]
      if not timetable.cross(at, node, clash_lists[node], is_in_pool) { return none }
    }
  }

  timetable
}

fn Timetable.group_of(self, side: Side) -> [Int?] {
  if side is :exam { @exam_of } else { @room_of }
}

// Returns false if one of the nodes already has a group on that side.
fn Timetable.add(edit self, side: Side, take nodes: List<Int>) -> Bool {
  edit group_of = if side is :exam { @exam_of } else { @room_of }
  for node in nodes {
    if replace(edit group_of[node], @groups.size) is not none { return false }
  }

  @groups.push(Group { side, nodes })
  true
}

// A booking clashes with the rest of its group, and its other clashes make up its group on the far
// side. This adds that group if it's new, and returns false if the clashes don't fit.
fn Timetable.cross(edit self, at: Int, node: Int, clashing: [Int], is_in_pool: [Bool]) -> Bool {
  side = @groups[at].side
  own = @group_of(side)
  if clashing.count(other => own[other] == at) != @groups[at].nodes.size - 1 { return false }

  far_side: Side = if side is :exam { :room } else { :exam }
  far = @group_of(far_side)

  // These use `|` and `&` for speed, since `or` and `and` would add branches that are hard to
  // predict.
  if far[node] is some(known) {
    return clashing.all(
      other => (not is_in_pool[other]) | (own[other] == at) | (far[other] == known)
    )
  }

  var across = clashing.filter(other => is_in_pool[other] & (own[other] != at))
  across.push(node)
  @add(far_side, across)
}

// This is the Hungarian method. Each room has a price, and each exam holds the booking that's worth
// most to it at those prices. A room that nobody holds is free of charge.
type Seating { options: List<List<Booking>>, holders: List<Booking?>, prices: List<Int> }

pub fn Timetable.plan(self, weights: [Int]) -> Plan {
  count = @groups.size
  var seating = Seating {
    options: List.filled_by(count, at => @options(at, weights)),
    holders: List.filled(count, none),
    prices: List.filled(count, 0),
  }

  for at, group in @groups {
    if group.side is :exam { seating.seat(at) }
  }

  var plan = Plan { nodes: [], prices: [] }
  for holder in seating.holders {
    booking = holder else continue
    plan.nodes.push(booking.node else continue)
    plan.prices.push(Price { nodes: @groups[booking.exam].nodes, amount: seating.worth(booking) })
    plan.prices.push(Price {
      nodes: @groups[booking.room].nodes,
      amount: seating.prices[booking.room],
    })
  }

  plan
}

fn Timetable.options(self, exam: Int, weights: [Int]) -> List<Booking> {
  if @groups[exam].side is :room { return [] }
  bookings = @groups[exam].nodes.map(node => {
    room = @room_of[node] else panic("each booking has a room")
    Booking { node, exam, room, weight: weights[node] }
  })

  bookings + [Booking { node: none, exam, room: exam, weight: 0 }]
}

fn Seating.worth(self, booking: Booking) -> Int { booking.weight - @prices[booking.room] }

// Seats one more exam, by the cheapest chain of moves that ends in a free room.
fn Seating.seat(edit self, exam: Int) {
  moves = @cheapest_moves(exam)
  last = moves.last() else panic("an exam can always go without a room")
  var next: Int? = last.booking.room
  for move in reverse moves {
    room = move.booking.room
    @prices[room] += last.loss - move.loss
    if next == room { (@holders[room], next) = (move.booking, move.vacated) }
  }
}

// The cheapest move into each room, in order of loss, as far as the first room that's free.
fn Seating.cheapest_moves(self, exam: Int) -> List<Move> {
  room_count = @holders.size
  var moves = List<Move>(), is_reached = List.filled(room_count, false)
  var pending =
    @options[exam].map(booking => Move { booking, vacated: none, loss: -@worth(booking) })

  // Each pass reaches a new room, so this bound never cuts the loop short. It's here for the proof
  // that the search ends.
  for _ in 0..room_count {
    // A free room wins a tie, or equal weights would send each exam through all the rooms.
    at = pending.find_min_by(each => (each.loss, @holders[each.booking.room] is not none))
      else break
    move = pending[at]
    room = move.booking.room
    moves.push(move)
    is_reached[room] = true
    held = @holders[room] else break
    for booking in @options[held.exam] {
      pending.push(Move {
        booking,
        vacated: room,
        loss: move.loss + @worth(held) - @worth(booking),
      })
    }

    pending.retain(each => not is_reached[each.booking.room])
  }

  moves
}
