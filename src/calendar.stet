// The bookings on one direction of a machine's link.
import ./booking { Booking, Chunk }
import ./pace { Pace }
import ./units { Rate, Time }

pub type Calendar { pub readonly capacity: Rate, pub readonly bookings: List<Booking> = [] }
  // The link is never overbooked.
  claim every second: Int { @bookings.sum(each => each.reserved_in(second)) <= @capacity }

pub fn Calendar.new(capacity: Rate) -> Calendar { Calendar { capacity } }

pub fn Calendar.spare(self, start: Time) -> Pace { left_by(@bookings, @capacity, start) }

// What these bookings leave of a link in the second `start`, and in every one after it. Machines
// book in order of starting time, so no more than that rate is free in the very next second.
pub fn left_by(bookings: [Booking], capacity: Int, start: Time) -> Pace {
  claim result.first == capacity - bookings.sum(each => each.pace_from(start).first)
  claim result.rate == capacity - bookings.sum(each => each.pace_from(start).rate)

  var left = Pace.steady(capacity)
  for each in bookings { left = left.minus(each.pace_from(start)) }
  left
}

// Adds the booking if there's room for it, and returns whether there was.
pub fn Calendar.book(edit self, booking: Booking) -> Bool {
  claim result == (old self).spare(booking.start).covers(booking.pace_from(booking.start))
  claim @bookings == if result { old @bookings + [booking] } else { old @bookings }

  if not @spare(booking.start).covers(booking.pace_from(booking.start)) { return false }
  @bookings.push(booking)
  true
}

// Frees the bookings that match, and returns them.
pub fn Calendar.release(edit self, matches: fn(Booking) -> Bool) -> ignorable List<Booking> {
  claim @bookings == (old @bookings).filter(each => not matches(each))
  claim result == (old @bookings).filter(each => matches(each))

  prove every second: Int {
    every each in @bookings { each.reserved_in(second) >= 0 }
  }

  released = @bookings.filter(matches)
  @bookings.retain(each => not matches(each))
  released
}

// The data that's due to be sent in this second.
pub fn Calendar.chunks_at(self, second: Time) -> List<Chunk> {
  claim result.sum(chunk => chunk.to - chunk.from) <= @capacity
  claim every chunk in result {
    @bookings.has(chunk.booking) and chunk.booking.chunk_at(second) == chunk
  }

  claim every chunk in result { chunk.from < chunk.to }

  // None is left out.
  claim every booking in @bookings {
    if booking.chunk_at(second) is some(chunk) { result.has(chunk) }
  }

  var chunks = List<Chunk>()
  for at, each in @bookings {
    invariant chunks.sum(chunk => chunk.to - chunk.from)
      <= @bookings[..at].sum(done => done.reserved_in(second))

    if each.chunk_at(second) is some(chunk) { chunks.push(chunk) }
  }

  chunks
}
