import ./booking { Route }
import ./units { MachineId, Megabytes, Parcel, ResultId }

fn sample(size: Megabytes, rate: Rate, start: Time) -> Booking {
  route = Route { sender: MachineId(0), receiver: MachineId(1) }
  Booking(Parcel { id: ResultId(0), size, cost: 1 }, route, 0, Pace.steady(rate), start)
}

test "bookings share a link until it's full, and one can start as another ends" {
  var link = Calendar(100)
  expect link.book(sample(600, 60, 0))
  expect not link.book(sample(41, 41, 9))
  expect link.book(sample(40, 40, 9))
  expect link.spare(9) == Pace { first: 0, rate: 100 } and link.spare(10) == Pace.steady(100)
  expect link.book(sample(100, 100, 10))
}

test "a released booking frees its bandwidth" {
  var link = Calendar(100)
  expect link.book(sample(600, 60, 0)) and link.book(sample(600, 30, 0))
  expect link.release(each => each.pace.rate == 60) == [sample(600, 60, 0)]
  expect link.spare(0) == Pace.steady(70)
}

test "a booking can start in what another leaves of its last second, and then take the whole link" {
  var link = Calendar(100)
  expect link.book(sample(130, 100, 0))
  expect link.spare(1) == Pace { first: 70, rate: 100 }
  next = sample(500, 100, 1)
  expect not link.book(next)
  expect link.book(Booking(next.parcel, next.route, 0, link.spare(1), 1))
  expect link.spare(1) == Pace.steady(0) and link.spare(6) == Pace { first: 70, rate: 100 }
}

test "a booking that fits in its first second is refused if it wouldn't fit in a later one" {
  var link = Calendar(100)
  long = sample(500, 100, 0)
  expect link.book(Booking(long.parcel, long.route, 0, Pace { first: 10, rate: 100 }, 0))
  expect not link.book(sample(91, 90, 0))
  expect link.book(sample(90, 90, 0))
}
