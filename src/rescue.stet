// While a result was held up, its machine's link went to others, which may now leave it no time.
// It's then stranded. To rescue it, the sender bids as if the cheaper transfers in its way were
// gone, and lets them go on until the grant falls due. There are two kinds of rescue:
// - For a survivor that has missed a bid (recall.stet), any result may be rescued. Only transfers
//   to other machines are dropped, so just the sender's own link is cleared.
// - For the foremost work (foremost.stet), any transfer may be dropped, so the survivor's link is
//   cleared of the sender's own too. The survivor cancels those when it grants the bid.
part of sender

// Thousands of grants can fall due in one second, and making way for one visits all the others. So
// that's done only for this many of the costliest that don't fit. The rest go back into the plan.
const most_rescues = 16

// Which of the transfers on one link to drop, for the result to get to this machine in time. `link`
// is what that link would have without any of them, and it may be at either end.
fn Sender.to_drop_for(
  self,
  stranded: Cargo,
  machine: MachineId,
  droppable: [Booking],
  link: Pace,
  other_end: Pace,
  start: Time,
) -> List<Booking>? {
  in_the_way(droppable, link, stranded.parcel.cost, spare => {
    stranded.end_at(machine, spare, other_end, start, @evicted_at) is not none
  })
}

// The bid for all that our link would have without the dropped transfers, up to `theirs`.
fn Sender.rescue_bid(
  self,
  stranded: Cargo,
  machine: MachineId,
  ours: [Booking],
  dropped: [Booking],
  theirs: Pace,
  start: Time,
) -> (Bid, Booking) {
  pace = calendar.left_by(without(ours, dropped), @link.capacity).at_most(theirs)
  route = Route { sender: @me, receiver: machine }
  stranded.bid(route, pace, start, @evicted_at, @foremost.has(stranded.parcel.id))
}

// Drops the cheaper transfers that are in the way of either kind of rescue, as its grant falls due.
fn Sender.make_way(edit self, now: Time) {
  claim @has_no_more_grants_than(old self)

  due = @hold.filter_map((id, each) => {
    :granted(booking) = each.stage else return none
    is_rescue = @foremost.has(id) or @peers.has_ever_missed_bid(booking.route.receiver)
    if booking.start <= now and is_rescue { booking } else { none }
  })

  if due.is_empty() { return }
  link = Pace.steady(@link.capacity)
  var booked = calendar.taken_by(@bookings_from(now)), rescues = 0
  for booking in due.sorted_by(each => -each.parcel.cost) {
    if @cargo(booking.parcel.id).stage is not :granted(_) { continue }
    if link.minus(booked.minus(booking.pace)).covers(booking.pace) { continue }
    if rescues == most_rescues { break }
    rescues += 1
    others = @bookings_from(now).filter(each => each.parcel.id != booking.parcel.id)
    dropped = in_the_way(others, link, booking.parcel.cost, spare => spare.covers(booking.pace))
      else continue

    for each in dropped { @cargo(each.parcel.id).stage = :waiting }
    booked = booked.minus(calendar.taken_by(dropped))
  }
}

fn worth(transfers: [Booking]) -> Int { transfers.sum(each => Int(each.parcel.cost)) }

// The transfers to drop so that what the rest leave of `link` is enough, if together they're worth
// less than `cost`. It's the cheapest one that would do, or else the cheaper set that's left after
// keeping each that it can, from the costliest down.
fn in_the_way(
  transfers: [Booking],
  link: Pace,
  cost: Int,
  is_enough: fn(Pace) -> Bool,
) -> List<Booking>? {
  claim if result is some(dropped) { dropped == [] or worth(dropped) < cost }

  var kept = Pace.steady(0), all = Pace.steady(0)
  for each in transfers {
    all = all.plus(each.pace)
    if each.parcel.cost >= cost { kept = kept.plus(each.pace) }
  }

  if is_enough(link.minus(all)) { return [] }
  if not is_enough(link.minus(kept)) { return none }

  cheaper = transfers.filter(each => each.parcel.cost < cost).sorted_by(each => -each.parcel.cost)
  var dropped = List<Booking>()
  for each in cheaper {
    more = kept.plus(each.pace)
    if is_enough(link.minus(more)) { kept = more } else { dropped.push(each) }
  }

  alone = cheaper.last_where(each => is_enough(link.minus(all.minus(each.pace))))
  if alone is some(only) and only.parcel.cost <= worth(dropped) { dropped = [only] }
  if worth(dropped) < cost { dropped } else { none }
}

// It goes by result, so it also leaves out any call for one whose bid is dropped.
fn without(transfers: [Booking], dropped: [Booking]) -> List<Booking> {
  ids = Set.of(dropped.map(each => each.parcel.id))
  transfers.filter(each => not ids.has(each.parcel.id))
}
