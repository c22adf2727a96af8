// Builds the timetables of the scripts and the tests. It isn't a .tests file, since a script
// can't import one.

import random

pub data Booking { exam: Int, room: Int }

pub fn Booking.clashes_with(self, other: Booking) -> Bool {
  @exam == other.exam or @room == other.room
}

// Each exam in each room, in order of exam and then of room.
pub fn all_bookings(exams: Size, rooms: Size) -> List<Booking> {
  List.filled_by(exams * rooms, at => Booking { exam: at / rooms, room: at % rooms })
}

// Up to `count` different bookings, in a random order.
pub fn random_bookings(
  exams: Size,
  rooms: Size,
  count: Size,
  edit rng: random.Rng,
) -> List<Booking> {
  var bookings = all_bookings(exams, rooms)
  rng.shuffle(edit bookings)
  bookings.truncate(count)
  bookings
}
