// How a sender looks after its foremost work, which is worth more than all the rest that it could
// still save. That's bid for first, and if the machine's own transfers leave it no time, they go.
part of sender

// The foremost result, or the forms of a task that are each worth that much, the checkpoint first.
// Nothing is foremost if there's nothing else to save.
fn Sender.find_foremost(self, cluster: Cluster, start: Time) -> List<ResultId> {
  fastest = @staying.max_by(machine => cluster.capacity(machine)) else return []
  (rate, seconds) = (min(@link.capacity, cluster.capacity(fastest)), @evicted_at - start)
  at_stake = @hold.filter_map((id, each) => {
    // A task's time counts once. Its output's cost leaves out only a checkpoint that's under way.
    is_counted = id.is_checkpoint()
      and not each.is_under_way()
      and @hold.get(id.work()) is some(output)
      and output.is_at_stake(rate, seconds)
    if each.is_at_stake(rate, seconds) and not is_counted { each.parcel } else { none }
  })

  dearest = at_stake.max_by(each => each.cost) else return []
  if at_stake.size == 1 { return [] }
  rest = at_stake.sum(each => Int(each.cost)) - dearest.cost
  @forms_of(dearest.id).filter(id => {
    @cargo(id).is_at_stake(rate, seconds) and @cargo(id).parcel.cost > rest
  })
}

// The ways in which it could save this one's work, with any checkpoint first.
fn Sender.forms_of(self, id: ResultId) -> List<ResultId> {
  [id.work().checkpoint(), id.work()].filter(form => @hold.get(form)?.is_needless == false)
}

fn Sender.foremost_first(self, ready: [Candidate]) -> List<Candidate> {
  ready.filter(each => @foremost.has(each.parcel.id))
    + ready.filter(each => not @foremost.has(each.parcel.id))
}

// Finished work is bid for as if the transfers in its way were gone. Work that has yet to be made
// gets the processor, though the plan has no room for it.
type ForemostRescue = send(Bid, Booking) | run(Candidate)

// What to do in this second, if our transfers leave the foremost work no time.
fn Sender.plan_foremost_rescue(
  edit self,
  answering: [MachineId],
  cluster: Cluster,
  start: Time,
) -> ForemostRescue? {
  claim identical(self, Sender { ..old self, rng: @rng })
  claim if result is some(:send(_, booking)) { answering.has(booking.route.receiver) }

  // A timetable has a place for all that it holds.
  if @timetable is not none { return none }
  forms = @foremost.filter_map(id => @cargo(id).candidate())
  work = (try forms.first()).parcel.id
  ours = @bookings_from(start)
  prospects = @peers.prospects(cluster, answering, ours, start)
  if @forms_of(work).any(id => @has_time(@cargo(id), prospects, ours, start)) { return none }

  link = Pace.steady(@link.capacity)
  for form in forms {
    stranded = @cargo(form.parcel.id)
    cleared = prospects.map(each => {
      spare = stranded.room_at(each.machine, cluster.capacity(each.machine), ours)
      Prospect { ..each, spare, rumor: none }
    })

    // Like any other bid, it waits until it could start. Booking ahead would keep a place from
    // rivals whose results are worth more per megabyte.
    ready = start + form.seconds_left
    at = peers.pick(cleared, start, edit @rng, (machine, theirs) => {
      if theirs.at(ready) == 0 { return none }
      stranded.end_at(machine, link, theirs, ready, @evicted_at)
    }) else continue

    if form.seconds_left > 0 { return :run(form) }
    (bid, booking) = @bid_clearing_both_links(stranded, cleared[at], ours, start) else continue
    if bid.pace.at(start) > 0 { return :send(bid, booking) }
  }

  none
}

// Whether it can be expected to get out beside our transfers. Once it's ready to go, it doesn't
// count on a machine that has let us down.
fn Sender.has_time(self, form: Cargo, prospects: [Prospect], ours: [Booking], start: Time) -> Bool {
  candidate = form.candidate() else return false
  ready = start + candidate.seconds_left
  spare = calendar.left_by(ours, @link.capacity)
  form.is_sent_by_another(@staying, start) or prospects.any(each => {
    (each.letdowns == 0 or ready > start)
      and form.end_at(each.machine, spare, each.rumor else each.spare, ready, @evicted_at)
        is not none
  })
}

// A rescue's bid, with our transfers cleared first from the survivor's link, and then from our own.
// The prospect has what would be spare there without any of them.
fn Sender.bid_clearing_both_links(
  self,
  stranded: Cargo,
  prospect: Prospect,
  ours: [Booking],
  start: Time,
) -> (Bid, Booking)? {
  (machine, link) = (prospect.machine, Pace.steady(@link.capacity))
  there = ours.filter(each => each.route.receiver == machine)
  dropped_there = try @to_drop_for(stranded, machine, there, prospect.spare, link, start)
  theirs = prospect.spare.minus(calendar.taken_by(without(there, dropped_there)))
  kept = without(ours, dropped_there)
  dropped_here = try @to_drop_for(stranded, machine, kept, link, theirs, start)
  @rescue_bid(stranded, machine, kept, dropped_here, theirs, start)
}
