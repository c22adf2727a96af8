// Holds `choose` to little work on questions that are easy, by counts and not the clock.

import modular { Graph }
import random
import ./booking { random_bookings }
import ./measure

// How the nodes are numbered. Apart from the last, each takes every so many in turn, so that
// `evens_first` is 0, 2, 4 and so on, and then 1, 3, 5.
pub table Order | stride: Int {
  in_order      | 1
  evens_first   | 2
  by_threes     | 3
  by_fours      | 4
  shuffled      | 1
}

// What each node weighs, by its place in the shape.
pub type Weighing = equal | nearly_equal | few | scattered | rising | peaked

fn Weighing.weights(self, count: Size) -> List<Int> {
  var rng = random.new(1)
  List.filled_by(count, place => match self {
    :equal => 1
    :nearly_equal => 1000 + rng.below(5)
    :few => 1 + rng.below(2)
    :scattered => 1 + rng.below(1_000_000_000)
    :rising => 20 + place
    :peaked => 1 + min(place, count - place)
  })
}

// Chooses from a shape that's given by the weight of each place, and the places that clash.
fn choose(weights: [Int], order: Order, clash: fn(Int, Int) -> Bool) {
  var rng = random.new(1), places = List.filled_by(weights.size, place => place)
  places.sort_by_int(place => place % order.stride)
  if order is :shuffled { rng.shuffle(edit places) }
  tree = modular.decompose(Graph.from_rule(places.size, (a, b) => clash(places[a], places[b])))
  _ = tree.choose(places.map(place => weights[place]), :unlinked, limit: places.size)
}

const chain_length = 1000

// The work that's allowed for the square of the length. Cubic time takes ten times as much.
const chain_work = 1000.0

// The work that's allowed for a level of about 120 nodes, which is roughly a twentieth of a second.
const level_work = 50_000_000.0

// The lines of `stet eval` call this and the next two.
pub fn chain(is_ring: Bool, order: Order, weighing: Weighing) {
  choose(weighing.weights(chain_length), order, (a, b) => {
    (a - b).abs() == 1 or (is_ring and (a - b).abs() == chain_length - 1)
  })
}

// Up to 120 bookings, drawn from anything between a full timetable and a very sparse one. The
// weights go by exam, by room, by both or by booking.
pub fn timetable(seed: u32, order: Order, weighing: Weighing) {
  var rng = random.new(seed)
  most = [12, 20, 40][rng.below(3)]
  (exams, rooms) = (most - rng.below(most / 2), most - rng.below(most / 2))
  bookings = random_bookings(exams, rooms, 120, edit rng).sorted_by(each => (each.exam, each.room))
  (scale, basis) = (weighing.weights(120), rng.below(4))
  weights = List.filled_by(bookings.size, at => {
    (exam, room) = (bookings[at].exam, bookings[at].room)
    [scale[exam], scale[room], (scale[exam] + scale[room]) / 2, scale[at]][basis]
  })

  choose(weights, order, (a, b) => bookings[a].clashes_with(bookings[b]))
}

// These aren't timetables, but each has a great many best sets, and one that's easy to find.
pub type Tied = queens | kings | box | overlapping_shifts | exams_apart

pub fn tied(shape: Tied) {
  choose(List.filled(if shape is :queens { 100 } else { 120 }, 1), :in_order, (a, b) => {
    (down, across) = ((a / 10 - b / 10).abs(), (a % 10 - b % 10).abs())
    match shape {
      :queens => down == 0 or across == 0 or down == across
      :kings => down <= 1 and across <= 1
      :box =>
        [a / 30 != b / 30, a / 6 % 5 != b / 6 % 5, a % 6 != b % 6].count(is_apart => is_apart) == 1
      :overlapping_shifts => (a - b).abs() <= 2
      :exams_apart => a / 12 == b / 12 or a % 12 == b % 12 or (a - b).abs() == 13
    }
  })
}

// Runs each case of a line, and panics if one takes more work than the limit.
fn hold_to(limit: F64, line: Str) {
  for cost in measure.costs("test/effort.stet", line) {
    percent = 100.0 * cost.work / limit
    Console.print("{cost.choices.join(", ")}: {percent.to_fixed(0)}% of the limit")
    if cost.work > limit { panic("the last choice took too much work") }
  }
}

fn main() {
  hold_to(
    chain_work * F64(chain_length * chain_length),
    "chain(each(false, true), each(Order.all), each(Weighing.all))",
  )
  hold_to(level_work, "tied(each(Tied.all))")
  hold_to(level_work, "timetable(u32(each(0..40)), each(:in_order, :shuffled), each(Weighing.all))")
}
