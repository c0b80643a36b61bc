import ./booking { Route, booking_of, pace_of }
import ./units { MachineId, Megabytes, Parcel, ResultId }

fn sample(size: Megabytes, rate: Rate, start: Time) -> Booking {
  route = Route { sender: MachineId(0), receiver: MachineId(1) }
  booking_of(Parcel { id: ResultId(0), size, cost: 1 }, route, 0, Pace.steady(rate), start)
}

fn Calendar.spare_in(self, first: Time, last: Time) -> List<Int> {
  List.filled_by(last + 1 - first, at => Int(@spare.at(first + at)))
}

test "bookings share a link until it's full, and one can start as another ends" {
  var link = Calendar(100)
  expect link.book(sample(600, 60, 0))
  expect not link.book(sample(41, 41, 9))
  expect link.book(sample(40, 40, 9))
  expect link.spare_in(8, 11) == [40, 0, 100, 100]
  expect link.book(sample(100, 100, 10))
}

test "a released booking frees its bandwidth" {
  var link = Calendar(100)
  expect link.book(sample(600, 60, 0)) and link.book(sample(600, 30, 0))
  expect link.release(each => each.reserved_in(0) == 60) == [sample(600, 60, 0)]
  expect link.spare.at(0) == 70 and link.spare.at(19) == 70
}

test "a booking can start in what another leaves of its last second, and then take the whole link" {
  var link = Calendar(100)
  expect link.book(sample(130, 100, 0))
  expect link.spare_in(1, 2) == [70, 100]
  next = sample(500, 100, 1)
  expect not link.book(next)
  expect link.book(booking_of(next.parcel, next.route, 0, link.spare, 1))
  expect link.spare_in(1, 7) == [0, 0, 0, 0, 0, 70, 100]
}

test "a booking that fits in its first second is refused if it wouldn't fit in a later one" {
  var link = Calendar(100)
  long = sample(500, 100, 0)
  expect link.book(booking_of(long.parcel, long.route, 0, pace_of([10, 100]), 0))
  expect not link.book(sample(91, 90, 0))
  expect link.book(sample(90, 90, 0))
}
