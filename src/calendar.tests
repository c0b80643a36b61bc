import ./booking { Route }
import ./units { MachineId, Megabytes, Parcel, ResultId }

fn sample(size: Megabytes, rate: Rate, start: Time) -> Booking {
  route = Route { sender: MachineId(0), receiver: MachineId(1) }
  Booking(Parcel { id: ResultId(0), size, cost: 1 }, route, 0, rate, start)
}

test "bookings share a link until it's full, and one can start as another ends" {
  var link = Calendar(100)
  expect link.book(sample(600, 60, 0))
  expect not link.book(sample(41, 41, 9))
  expect link.book(sample(40, 40, 9))
  expect link.spare(9) == 0 and link.spare(10) == 100
  expect link.book(sample(100, 100, 10))
}

test "a released booking frees its bandwidth" {
  var link = Calendar(100)
  expect link.book(sample(600, 60, 0)) and link.book(sample(600, 30, 0))
  expect link.release(each => each.rate == 60) == [sample(600, 60, 0)]
  expect link.spare(0) == 70
}
