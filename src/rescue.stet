// While a result was held up, by a silent survivor or another setback, the machine's link went to
// others. It may now find those transfers in the way.
import ./booking { Booking }
import ./pace { Pace }

fn worth(transfers: [Booking]) -> Int { transfers.sum(each => Int(each.parcel.cost)) }

// The transfers to drop so that what the rest leave of `link` is enough, if together they're worth
// less than `cost`. It's the cheapest one that would do, or else the cheaper set that's left after
// keeping each that it can, from the costliest down.
pub fn in_the_way(
  transfers: [Booking],
  link: Pace,
  cost: Int,
  is_enough: fn(Pace) -> Bool,
) -> List<Booking>? {
  claim if result is some(dropped) { dropped == [] or worth(dropped) < cost }

  var kept = Pace.steady(0), all = Pace.steady(0)
  for each in transfers {
    all = all.plus(each.pace)
    if each.parcel.cost >= cost { kept = kept.plus(each.pace) }
  }

  if is_enough(link.minus(all)) { return [] }
  if not is_enough(link.minus(kept)) { return none }

  cheaper = transfers.filter(each => each.parcel.cost < cost).sorted_by(each => -each.parcel.cost)
  var dropped = List<Booking>()
  for each in cheaper {
    more = kept.plus(each.pace)
    if is_enough(link.minus(more)) { kept = more } else { dropped.push(each) }
  }

  alone = cheaper.last_where(each => is_enough(link.minus(all.minus(each.pace))))
  if alone is some(only) and only.parcel.cost <= worth(dropped) { dropped = [only] }
  if worth(dropped) < cost { dropped } else { none }
}

pub fn without(transfers: [Booking], dropped: [Booking]) -> List<Booking> {
  ids = Set.of(dropped.map(each => each.parcel.id))
  transfers.filter(each => not ids.has(each.parcel.id))
}
