// The bookings on one direction of a machine's link.
import ./booking { Booking, Chunk }
import ./pace { Pace }
import ./units { Rate, Time }

pub type Calendar {
  pub readonly capacity: Rate,
  pub readonly bookings: List<Booking> = [],
  pub readonly spare: Pace,
}
  // The link is never overbooked.
  claim every second: Int { @bookings.sum(each => each.reserved_in(second)) <= @capacity }

  // What it calls spare is just what the bookings leave.
  claim every second: Int {
    @spare.at(second) == @capacity - @bookings.sum(each => each.reserved_in(second))
  }

pub fn Calendar.new(capacity: Rate) -> Calendar {
  Calendar { capacity, spare: Pace.steady(capacity) }
}

// What these bookings leave of a link.
pub fn left_by(bookings: [Booking], capacity: Size) -> Pace {
  claim every second: Int {
    result.at(second) == max(capacity - bookings.sum(each => each.reserved_in(second)), 0)
  }

  var left = Pace.steady(capacity)
  for at, each in bookings {
    invariant every second: Int {
      left.at(second) == max(capacity - bookings[..at].sum(done => done.reserved_in(second)), 0)
    }

    left = left.minus(each.pace)
  }

  left
}

// What they reserve together, which may be more than a link has.
pub fn taken_by(bookings: [Booking]) -> Pace {
  var taken = Pace.steady(0)
  for each in bookings { taken = taken.plus(each.pace) }
  taken
}

// Adds the booking if there's room for it, and returns whether there was.
pub fn Calendar.book(edit self, booking: Booking) -> Bool {
  claim result == every second: Int { (old @spare).at(second) >= booking.reserved_in(second) }
  claim @bookings == if result { old @bookings + [booking] } else { old @bookings }

  if not @spare.covers(booking.pace) { return false }
  @bookings.push(booking)
  @spare = @spare.minus(booking.pace)
  true
}

// Frees the bookings that match, and returns them.
pub fn Calendar.release(edit self, matches: fn(Booking) -> Bool) -> ignorable List<Booking> {
  claim @bookings == (old @bookings).filter(each => not matches(each))
  claim result == (old @bookings).filter(each => matches(each))

  prove every second: Int {
    every each in @bookings { each.reserved_in(second) >= 0 }
  }

  released = @bookings.filter(matches)
  @bookings.retain(each => not matches(each))
  prove every second: Int {
    (old @bookings).sum(each => each.reserved_in(second))
      == @bookings.sum(each => each.reserved_in(second))
        + released.sum(each => each.reserved_in(second))
  } by {
    sum_splits(old @bookings, matches, second)
  }

  for at, each in released {
    invariant every second: Int {
      @spare.at(second)
        == (old @spare).at(second) + released[..at].sum(done => done.reserved_in(second))
    }

    @spare = @spare.plus(each.pace)
  }

  released
}

proof fn sum_splits(bookings: [Booking], matches: fn(Booking) -> Bool, second: Int) {
  decreases bookings.size
  claim bookings.sum(each => each.reserved_in(second))
    == bookings.filter(each => not matches(each)).sum(each => each.reserved_in(second))
      + bookings.filter(each => matches(each)).sum(each => each.reserved_in(second))

  if bookings.size > 0 { sum_splits(bookings[..bookings.size - 1], matches, second) }
}

// The data that's due to be sent in this second.
pub fn Calendar.chunks_at(self, second: Time) -> List<Chunk> {
  claim result.sum(chunk => chunk.to - chunk.from) <= @capacity
  claim every chunk in result {
    @bookings.has(chunk.booking) and chunk.booking.chunk_at(second) == chunk
  }

  claim every chunk in result { chunk.from < chunk.to }

  // None is left out.
  claim every booking in @bookings {
    if booking.chunk_at(second) is some(chunk) { result.has(chunk) }
  }

  var chunks = List<Chunk>()
  for at, each in @bookings {
    invariant chunks.sum(chunk => chunk.to - chunk.from)
      <= @bookings[..at].sum(done => done.reserved_in(second))

    if each.chunk_at(second) is some(chunk) { chunks.push(chunk) }
  }

  chunks
}
