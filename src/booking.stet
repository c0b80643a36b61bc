// A reservation of bandwidth for one transfer, and the data that's sent under it.
import ./pace { Pace, carried }
import ./units { MachineId, Parcel, Time }

pub data Route { sender: MachineId, receiver: MachineId }

// Reserves `pace`, which is nothing outside `start..until`. It goes up and down around other
// transfers, and may pause for them. In the last second it's only what's left to send, so that
// another transfer can have the rest. The receiver has `offset` megabytes already.
pub type Booking {
  pub readonly parcel: Parcel,
  pub readonly route: Route,
  pub readonly offset: Int,
  pub readonly pace: Pace,
  pub readonly start: Time,
  pub readonly until: Time,
}
  // It reserves just enough for all the rest of the result.
  claim 0 <= @offset < @parcel.size and @start < @until
  claim every second: Time { @start <= second < @until or @pace.at(second) == 0 }
  claim @offset + @pace.total(@start, @until) == @parcel.size

// The quickest booking that keeps within both paces, unless it would end after the deadline.
pub fn Booking.within(
  parcel: Parcel,
  route: Route,
  offset: Int,
  wanted: Pace,
  spare: Pace,
  start: Time,
  deadline: Time,
) -> Booking? {
  require 0 <= offset < parcel.size
  claim (result is not none) == (carried(wanted, spare, start, deadline) >= parcel.size - offset)
  claim if result is some(booking) {
    booking.parcel == parcel
      and booking.route == route
      and booking.start == start
      and booking.until <= deadline
      and every second: Time {
        booking.pace.at(second) <= min(wanted.at(second), spare.at(second))
      }
  }

  left = parcel.size - offset
  until = try wanted.end_of(spare, left, start, deadline)
  var pace = wanted.at_most(spare).since(start, 0)
  pace.change(until - 1, left - pace.megabytes_in(start, until - 1))
  pace.change(until, 0)
  Booking { parcel, route, offset, pace, start, until }
}

// The megabytes that it reserves in this second.
pub fn Booking.reserved_in(self, second: Time) -> Int {
  claim result >= 0

  @pace.at(second)
}

// When it goes on after its last pause of more than this many seconds, if it has one.
pub fn Booking.resumes_at(self, seconds: Int) -> Time? {
  pause = try @pace.steps.last_where(step => {
    step.rate == 0 and @pace.next_change(step.from) is some(end) and end - step.from > seconds
  })

  @pace.next_change(pause.from)
}

// Whether it has any of this bandwidth, from `start` on.
pub fn Booking.uses_any(self, bandwidth: Pace, start: Time) -> Bool {
  @pace.end_of(bandwidth, 1, start, @until) is not none
}

// How much of the result has been sent before this second.
pub fn Booking.sent_before(self, second: Time) -> Int {
  @offset + @pace.megabytes_in(@start, second)
}

// The megabytes `from..to` of the booking's result.
pub data Chunk { booking: Booking, from: Int, to: Int }

// The data that's due to be sent in this second.
pub fn Booking.chunk_at(self, second: Time) -> Chunk? {
  claim (result is not none) == (@reserved_in(second) > 0)
  claim if result is some(chunk) {
    chunk.booking == self
      and @start <= second < @until
      and 0 <= chunk.from < chunk.to <= @parcel.size
      and chunk.to - chunk.from == @reserved_in(second)
      and chunk.from + @reserved_from(second) == @parcel.size
  }

  if @reserved_in(second) == 0 { return none }
  from = @sent_before(second)
  Chunk { booking: self, from, to: from + @reserved_in(second) }
}

// All that it reserves, from this second to its end.
pub spec fn Booking.reserved_from(self, second: Int) -> Int {
  decreases @until - second
  claim result >= 0
  claim if @start <= second <= @until {
    @offset + @pace.total(@start, second) + result == @parcel.size
  }

  if @start <= second < @until { @reserved_in(second) + @reserved_from(second + 1) } else { 0 }
}
