import ./units { Megabytes, ResultId }

// It has these rates from `start` on, and keeps the last.
pub fn pace_of(rates: [Int], start: Time = 0) -> Pace {
  var pace = Pace.steady(rates[0])
  for at, rate in rates { pace.change(start + at, rate) }
  pace
}

// A booking at all of this pace, with no deadline to speak of.
pub fn booking_of(parcel: Parcel, route: Route, offset: Int, pace: Pace, start: Time) -> Booking {
  Booking.within(parcel, route, offset, pace, pace, start, 9999) else panic("the pace is too slow")
}

fn sample(size: Megabytes, offset: Int, pace: Pace, start: Time) -> Booking {
  route = Route { sender: MachineId(0), receiver: MachineId(1) }
  booking_of(Parcel { id: ResultId(0), size, cost: 1 }, route, offset, pace, start)
}

test "a booking's chunks are the rest of the result, in order" {
  booking = sample(30, 5, Pace.steady(10), 7)
  expect booking.until == 10
  expect booking.chunk_at(6) is none and booking.chunk_at(10) is none
  expect booking.chunk_at(7) == Chunk { booking, from: 5, to: 15 }
  expect booking.chunk_at(8) == Chunk { booking, from: 15, to: 25 }
  expect booking.chunk_at(9) == Chunk { booking, from: 25, to: 30 }
}

test "a booking reserves only what it needs of its first and last seconds" {
  (size, first, rate, reserved) = each(
    (20, 3, 10, [0, 3, 10, 7, 0]),
    (13, 3, 10, [0, 3, 10, 0, 0]),
    (2, 3, 10, [0, 2, 0, 0, 0]),
    (3, 3, 0, [0, 3, 0, 0, 0]),
    (12, 9, 2, [0, 9, 2, 1, 0]),
  )

  booking = sample(size, 0, pace_of([first, rate], 1), 1)
  for second, megabytes in reserved { expect booking.reserved_in(second) == megabytes }
}

test "a booking sends nothing in a pause, and goes on from where it stopped" {
  booking = sample(30, 0, pace_of([5, 0, 0, 10, 20], 1), 1)
  expect booking.until == 6
  expect booking.chunk_at(2) is none and booking.chunk_at(3) is none
  expect booking.chunk_at(4) == Chunk { booking, from: 5, to: 15 }
  expect booking.chunk_at(5) == Chunk { booking, from: 15, to: 30 }
}
