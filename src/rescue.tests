import ./booking { Route, booking_of }
import ./units { MachineId, Parcel, ResultId }

// Each has a rate and a cost, and goes on for ten seconds.
fn transfers_of(items: [(Int, Int)]) -> List<Booking> {
  route = Route { sender: MachineId(0), receiver: MachineId(1) }
  List.filled_by(items.size, at => {
    (rate, cost) = items[at]
    booking_of(Parcel { id: ResultId(at), size: 10 * rate, cost }, route, 0, Pace.steady(rate), 0)
  })
}

// The costs of what's dropped, on a link of 100 MB/s, for a result that costs 10 and needs `rate`.
fn dropped_for(rate: Int, items: [(Int, Int)]) -> List<Int>? {
  dropped = try in_the_way(transfers_of(items), Pace.steady(100), 10, spare => spare.at(0) >= rate)
  dropped.map(each => Int(each.parcel.cost))
}

test "only what's in the way is dropped, and only if together it's worth less" {
  expect dropped_for(50, [(50, 1)]) == []
  expect dropped_for(100, [(50, 9)]) == [9]
  expect dropped_for(100, [(50, 10)]) is none
  expect dropped_for(100, [(30, 4), (30, 5)]) == [5, 4]
  expect dropped_for(100, [(30, 5), (30, 5)]) is none
  expect dropped_for(70, [(30, 99), (30, 5)]) == [5]
  expect dropped_for(70, [(30, 4), (30, 5)]) == [4]
  expect dropped_for(50, [(50, 9), (25, 6), (25, 5)]) == [9]
}

type Share = Int where 1 <= it <= 33
type Cost = Int where 0 <= it <= 12
type Few = List<(Share, Cost)> where it.size <= 3

test "of up to three transfers, the cheapest set that would do is dropped" (few: Few, need: Share) {
  items = few.map(((rate, cost)) => (Int(rate), Int(cost)))
  var least: Int? = none
  for set in 0..1 << items.size {
    var spare = 100, cost = 0
    for at, item in items {
      if (set >> at) % 2 == 1 { cost += item.1 } else { spare -= item.0 }
    }

    if spare >= 3 * need and cost < (least else 10) { least = cost }
  }

  expect dropped_for(3 * need, items).map(costs => costs.sum()) == least
}
