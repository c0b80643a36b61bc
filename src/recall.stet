// How a sender goes on asking the survivors that have left bids unanswered, and what it gives up
// when one answers. A bid to a silent one is a call, which ties up neither the link nor the result.
part of sender

// Thousands of grants can fall due in one second, and making way for one visits all the others. So
// that's done only for this many of the costliest that don't fit. The rest go back into the plan.
const most_rescues = 16

fn Sender.call_on(
  edit self,
  machine: MachineId,
  answering: [MachineId],
  cluster: Cluster,
  start: Time,
  edit out: Outbox,
) {
  claim @has_no_more_grants_than(old self)
  claim every packet in out.packets {
    (old out.packets).has(packet) or (packet.message is :bid(_) and packet.to == machine)
  }

  if not @hold.any((_, each) => each.can_call(machine)) { return }

  // The calls that are out may have got through, so a rescue leaves room for them if it can.
  calls = @hold.filter_map((_, each) => each.call_to(machine))
  var found = @rescue_bid(machine, answering, calls, cluster, start)
  if found is none and not calls.is_empty() {
    found = @rescue_bid(machine, answering, [], cluster, start)
  }

  if found is some((bid, booking)) {
    edit rescued = @hold.get(bid.parcel.id) else panic("a bid is for a result in the hold")
    rescued.call = booking
    rescued.reclassify_bid(each => @peers.is_silent(each))
    out.send(machine, :bid(bid))
  }

  // A silent machine is also asked for whatever it would be sent if it were back.
  if not @peers.is_silent(machine) { return }
  ours = @hold
    .filter_map((_, each) => each.call_to(machine) else each.firm_booking())
    .filter(each => each.until > start)
  var spare = calendar.left_by(ours, @link.capacity)
  is_due = not @hold.any((_, each) => each.awaits(machine))
  if not is_due and spare.at(start) == 0 { return }

  able = answering + [machine]
  var choice = @choose(cluster, able, ours, start, each => {
    if each.call_to(machine) is none { each.loose_candidate() } else { none }
  })

  prospects = @peers.prospects(cluster, [machine], ours, start)
  @place_bids(choice.ready, prospects, :call(is_due), edit spare, start, edit out, booking => {
    choice.ahead.admit(booking)
  })
}

// The bid for the costliest result that could get to this machine only if cheaper transfers were
// dropped. They go on until it's granted. It's never fitted around a costlier result's unanswered
// bid, whose place it would take if that had been lost.
fn Sender.rescue_bid(
  self,
  machine: MachineId,
  answering: [MachineId],
  calls: [Booking],
  cluster: Cluster,
  start: Time,
) -> (Bid, Booking)? {
  ours =
    (@hold.filter_map((_, each) => each.firm_booking()) + calls).filter(each => each.until > start)
  elsewhere = ours.filter(each => each.route.receiver != machine)
  if elsewhere.is_empty() { return none }
  theirs = @peers.prospects(cluster, [machine], ours, start)[0].spare
  spare = calendar.left_by(ours, @link.capacity)
  settled = ours.filter(each => each.route.receiver == machine)
  link = calendar.left_by(settled, @link.capacity)
  unanswered = @hold.filter_map((_, each) => if each.awaits(machine) { each.parcel } else { none })
  dearest = unanswered.max_by(each => each.cost)
  stranded = Set.of(@hold.filter_map((id, each) => {
    is_stranded = each.can_call(machine)
      and (dearest is not some(other) or other.cost < each.parcel.cost)
      and each.end_at(machine, spare, theirs, start, @evicted_at) is none
      and each.end_at(machine, link, theirs, start, @evicted_at) is not none
    if is_stranded { id } else { none }
  }))

  if stranded.is_empty() { return none }

  // A large result can be worth more than what's being sent now, and still crowd out more than it's
  // worth of what's waiting. So it has to be in the plan that we'd make if nothing had started.
  able = answering.filter(each => each != machine) + [machine]
  called = Set.of(calls.map(each => each.parcel.id))
  afresh = @choose(cluster, able, settled, start, each => {
    if called.has(each.parcel.id) { return none }
    booking = each.firm_booking() else return each.loose_candidate()
    if booking.until > start and booking.route.receiver != machine { each.unsent() } else { none }
  })

  wanted = afresh.ready.map(each => each.parcel).filter(parcel => stranded.has(parcel.id))
  others = @peers.prospects(cluster, answering, ours, start)
  for parcel in wanted.sorted_by(each => -each.cost) {
    waiting = @cargo(parcel.id)
    has_other_way = others.any(other => {
      likely = other.rumor else other.spare
      waiting.end_at(other.machine, spare, likely, start, @evicted_at) is not none
    })

    if has_other_way { continue }
    dropped = rescue.in_the_way(elsewhere, link, parcel.cost, freed => {
      waiting.end_at(machine, freed, theirs, start, @evicted_at) is not none
    }) else continue

    freed = calendar.left_by(rescue.without(ours, dropped), @link.capacity)
    route = Route { sender: @me, receiver: machine }
    return waiting.bid(route, freed.at_most(theirs), start, @evicted_at, @foremost.has(parcel.id))
  }

  none
}

// Drops the cheaper transfers that are in the way of such a machine's grants, or of a grant for the
// foremost work, as they fall due.
fn Sender.make_way(edit self, now: Time) {
  claim @has_no_more_grants_than(old self)

  due = @hold.filter_map((id, each) => {
    :granted(booking) = each.stage else return none
    is_rescue = @foremost.has(id) or @peers.has_ever_missed_bid(booking.route.receiver)
    if booking.start <= now and is_rescue { booking } else { none }
  })

  if due.is_empty() { return }
  link = Pace.steady(@link.capacity)
  var booked = calendar.taken_by(@bookings_from(now)), rescues = 0
  for booking in due.sorted_by(each => -each.parcel.cost) {
    if @cargo(booking.parcel.id).stage is not :granted(_) { continue }
    if link.minus(booked.minus(booking.pace)).covers(booking.pace) { continue }
    if rescues == most_rescues { break }
    rescues += 1
    others = @bookings_from(now).filter(each => each.parcel.id != booking.parcel.id)
    dropped = rescue.in_the_way(others, link, booking.parcel.cost, spare => {
      spare.covers(booking.pace)
    }) else continue

    for each in dropped { @cargo(each.parcel.id).stage = :waiting }
    booked = booked.minus(calendar.taken_by(dropped))
  }
}
