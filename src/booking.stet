// A reservation of bandwidth for one transfer, and the data that's sent under it.
import ./pace { Pace }
import ./units { MachineId, Parcel, ResultId, Time }

pub data Route { sender: MachineId, receiver: MachineId }

// Reserves bandwidth in each second of `start..until`: what its pace allows, but in the last second
// only what's left to send, so that another transfer can have the rest. The receiver has `offset`
// megabytes already.
pub type Booking {
  pub readonly parcel: Parcel,
  pub readonly route: Route,
  pub readonly offset: Int,
  pub readonly pace: Pace,
  pub readonly start: Time,
  pub readonly until: Time,
  last: Int,  // the megabytes in its last second
}
  // It reserves just enough for all the rest of the result.
  claim 0 <= @offset < @parcel.size and @start < @until and @pace.first > 0 and @pace.rate >= 0
  claim @offset + @pace.megabytes_in(@until - 1 - @start) + @last == @parcel.size
  claim 0 < @last <= if @until == @start + 1 { @pace.first } else { @pace.rate }

pub fn Booking.new(parcel: Parcel, route: Route, offset: Int, pace: Pace, start: Time) -> Booking {
  require 0 <= offset < parcel.size and pace.first > 0 and pace.rate >= 0
  require pace.rate > 0 or pace.first >= parcel.size - offset

  left = parcel.size - offset
  later_seconds = if left > pace.first { (left - pace.first).ceil_div(pace.rate) } else { 0 }
  last = left - pace.megabytes_in(later_seconds)
  Booking { parcel, route, offset, pace, start, until: start + 1 + later_seconds, last }
}

// The megabytes that it reserves in this second.
pub fn Booking.reserved_in(self, second: Time) -> Int {
  claim result >= 0

  if not @start <= second < @until { return 0 }
  if second == @until - 1 { @last } else if second == @start { @pace.first } else { @pace.rate }
}

// What it takes from a transfer that would start in this second.
pub fn Booking.pace_from(self, second: Time) -> Pace {
  rate = if second < @start { max(@pace.first, @pace.rate) } else { @reserved_in(second + 1) }
  Pace { first: @reserved_in(second), rate }
}

// How much of the result has been sent before this second.
pub fn Booking.sent_before(self, second: Time) -> Int {
  if second >= @until { @parcel.size } else { @offset + @pace.megabytes_in(second - @start) }
}

// The megabytes `from..to` of the booking's result.
pub data Chunk { booking: Booking, from: Int, to: Int }

// The data that's due to be sent in this second.
pub fn Booking.chunk_at(self, second: Time) -> Chunk? {
  claim (result is not none) == (@start <= second < @until)
  claim if result is some(chunk) {
    chunk.booking == self
      and 0 <= chunk.from < chunk.to <= @parcel.size
      and chunk.to - chunk.from == @reserved_in(second)
      and chunk.from + @reserved_from(second) == @parcel.size
  }

  if not @start <= second < @until { return none }
  from = @sent_before(second)
  Chunk { booking: self, from, to: from + @reserved_in(second) }
}

// All that it reserves, from this second to its end.
pub spec fn Booking.reserved_from(self, second: Int) -> Int {
  decreases @until - second
  claim if second >= @start { result == @parcel.size - @sent_before(second) }

  if @start <= second < @until { @reserved_in(second) + @reserved_from(second + 1) } else { 0 }
}

test "a booking's chunks are the rest of the result, in order" {
  parcel = Parcel { id: ResultId(0), size: 30, cost: 1 }
  route = Route { sender: MachineId(0), receiver: MachineId(1) }
  booking = Booking(parcel, route, 5, Pace.steady(10), 7)
  expect booking.until == 10
  expect booking.chunk_at(6) is none and booking.chunk_at(10) is none
  expect booking.chunk_at(7) == Chunk { booking, from: 5, to: 15 }
  expect booking.chunk_at(8) == Chunk { booking, from: 15, to: 25 }
  expect booking.chunk_at(9) == Chunk { booking, from: 25, to: 30 }
}

test "a booking reserves only what it needs of its first and last seconds" {
  route = Route { sender: MachineId(0), receiver: MachineId(1) }
  (size, first, rate, reserved) = each(
    (20, 3, 10, [0, 3, 10, 7, 0]),
    (13, 3, 10, [0, 3, 10, 0, 0]),
    (2, 3, 10, [0, 2, 0, 0, 0]),
    (3, 3, 0, [0, 3, 0, 0, 0]),
    (12, 9, 2, [0, 9, 2, 1, 0]),
  )

  booking = Booking(Parcel { id: ResultId(0), size, cost: 1 }, route, 0, Pace { first, rate }, 1)
  for second, megabytes in reserved { expect booking.reserved_in(second) == megabytes }
}
