// A reservation of bandwidth for one transfer, and the data that's sent under it.
import ./units { MachineId, Parcel, Rate, ResultId, Time }

pub data Route { sender: MachineId, receiver: MachineId }

// Reserves `rate` in each second of `start..until`. The receiver has `offset` megabytes already.
pub type Booking {
  pub readonly parcel: Parcel,
  pub readonly route: Route,
  pub readonly offset: Int,
  pub readonly rate: Rate,
  pub readonly start: Time,
  pub readonly until: Time,
}
  // It's long enough for all the rest of the result, and not a second longer.
  claim 0 <= @offset < @parcel.size and @start < @until
  claim @offset + @rate * (@until - @start) >= @parcel.size
  claim @offset + @rate * (@until - 1 - @start) < @parcel.size

pub fn Booking.new(parcel: Parcel, route: Route, offset: Int, rate: Rate, start: Time) -> Booking {
  require 0 <= offset < parcel.size

  until = start + (parcel.size - offset).ceil_div(rate)
  Booking { parcel, route, offset, rate, start, until }
}

// The megabytes `from..to` of the booking's result.
pub data Chunk { booking: Booking, from: Int, to: Int }

// The data that's due to be sent in this second.
pub fn Booking.chunk_at(self, second: Time) -> Chunk? {
  claim (result is not none) == (@start <= second < @until)
  claim if result is some(chunk) {
    chunk.booking == self
      and 0 <= chunk.from < chunk.to <= @parcel.size
      and chunk.to - chunk.from <= @rate
      and chunk.from + @rate * (@until - second) >= @parcel.size
  }

  if not @start <= second < @until { return none }
  from = @offset + @rate * (second - @start)
  Chunk { booking: self, from, to: min(from + @rate, @parcel.size) }
}

test "a booking's chunks are the rest of the result, in order" {
  parcel = Parcel { id: ResultId(0), size: 30, cost: 1 }
  booking = Booking(parcel, Route { sender: MachineId(0), receiver: MachineId(1) }, 5, 10, 7)
  expect booking.until == 10
  expect booking.chunk_at(6) is none and booking.chunk_at(10) is none
  expect booking.chunk_at(7) == Chunk { booking, from: 5, to: 15 }
  expect booking.chunk_at(8) == Chunk { booking, from: 15, to: 25 }
  expect booking.chunk_at(9) == Chunk { booking, from: 25, to: 30 }
}
