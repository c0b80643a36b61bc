// How a sender goes on asking the survivors that have left bids unanswered. A bid to a silent one
// is a call, which ties up neither the link nor the result.
part of sender

fn Sender.call_on(
  edit self,
  machine: MachineId,
  answering: [MachineId],
  cluster: Cluster,
  start: Time,
  edit out: Outbox,
) {
  claim @has_no_more_grants_than(old self)
  claim every packet in out.packets {
    (old out.packets).has(packet) or (packet.message is :bid(_) and packet.to == machine)
  }

  if not @hold.any((_, each) => each.can_call(machine)) { return }

  // The calls that are out may have got through, so a rescue leaves room for them if it can.
  calls = @hold.filter_map((_, each) => each.call_to(machine))
  var found = @call_for_stranded(machine, answering, calls, cluster, start)
  if found is none and not calls.is_empty() {
    found = @call_for_stranded(machine, answering, [], cluster, start)
  }

  if found is some((bid, booking)) {
    edit rescued = @hold.get(bid.parcel.id) else panic("a bid is for a result in the hold")
    rescued.call = booking
    rescued.reclassify_bid(each => @peers.is_silent(each))
    out.send(machine, :bid(bid))
  }

  // A silent machine is also asked for whatever it would be sent if it were back.
  if not @peers.is_silent(machine) { return }
  ours = @hold
    .filter_map((_, each) => each.call_to(machine) else each.firm_booking())
    .filter(each => each.until > start)
  var spare = calendar.left_by(ours, @link.capacity)
  is_due = not @hold.any((_, each) => each.awaits(machine))
  if not is_due and spare.at(start) == 0 { return }

  able = answering + [machine]
  var choice = @choose(cluster, able, ours, start, each => {
    if each.call_to(machine) is none { each.loose_candidate() } else { none }
  })

  prospects = @peers.prospects(cluster, [machine], ours, start)
  @place_bids(choice.ready, prospects, :call(is_due), edit spare, start, edit out, booking => {
    choice.ahead.admit(booking)
  })
}

// The bid for the costliest result that could get to this machine only if cheaper transfers to the
// others were dropped. It's never fitted around a costlier result's unanswered bid, whose place it
// would take if that had been lost.
fn Sender.call_for_stranded(
  self,
  machine: MachineId,
  answering: [MachineId],
  calls: [Booking],
  cluster: Cluster,
  start: Time,
) -> (Bid, Booking)? {
  ours =
    (@hold.filter_map((_, each) => each.firm_booking()) + calls).filter(each => each.until > start)
  elsewhere = ours.filter(each => each.route.receiver != machine)
  if elsewhere.is_empty() { return none }
  theirs = @peers.prospects(cluster, [machine], ours, start)[0].spare
  spare = calendar.left_by(ours, @link.capacity)
  settled = ours.filter(each => each.route.receiver == machine)
  link = calendar.left_by(settled, @link.capacity)
  unanswered = @hold.filter_map((_, each) => if each.awaits(machine) { each.parcel } else { none })
  dearest = unanswered.max_by(each => each.cost)
  stranded = Set.of(@hold.filter_map((id, each) => {
    is_stranded = each.can_call(machine)
      and (dearest is not some(other) or other.cost < each.parcel.cost)
      and each.end_at(machine, spare, theirs, start, @evicted_at) is none
      and each.end_at(machine, link, theirs, start, @evicted_at) is not none
    if is_stranded { id } else { none }
  }))

  if stranded.is_empty() { return none }

  // A large result can be worth more than what's being sent now, and still crowd out more than it's
  // worth of what's waiting. So it has to be in the plan that we'd make if nothing had started.
  able = answering.filter(each => each != machine) + [machine]
  called = Set.of(calls.map(each => each.parcel.id))
  afresh = @choose(cluster, able, settled, start, each => {
    if called.has(each.parcel.id) { return none }
    booking = each.firm_booking() else return each.loose_candidate()
    if booking.until > start and booking.route.receiver != machine { each.unsent() } else { none }
  })

  wanted = afresh.ready.map(each => each.parcel).filter(parcel => stranded.has(parcel.id))
  others = @peers.prospects(cluster, answering, ours, start)
  for parcel in wanted.sorted_by(each => -each.cost) {
    waiting = @cargo(parcel.id)
    has_other_way = others.any(other => {
      likely = other.rumor else other.spare
      waiting.end_at(other.machine, spare, likely, start, @evicted_at) is not none
    })

    if has_other_way { continue }
    dropped = @to_drop_for(waiting, machine, elsewhere, link, theirs, start) else continue
    return @rescue_bid(waiting, machine, ours, dropped, theirs, start)
  }

  none
}
