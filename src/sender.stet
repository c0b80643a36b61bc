// The rules of a machine that has had its notice: plan, finish tasks, bid, and send.
import random { Rng }
import ./booking { Booking, Chunk, Route }
import ./calendar { Calendar }
import ./cargo { Cargo }
import ./lookahead { Lookahead }
import ./pace { Pace }
import ./peers { Cluster, Peers, Prospect }
import ./plan { Candidate, Outlook }
import ./protocol { Outbox, Packet, Refusal }
import ./timetable { Timetable }
import ./units { MachineId, ResultId, Time }

pub type Sender {
  me: MachineId,
  pub readonly evicted_at: Time,
  pub readonly link: Calendar,  // the transfers that are going on now
  hold: Map<ResultId, Cargo>,
  peers: Peers,
  rng: Rng,
  timetable: Timetable?,  // until it's done, or there's any sign of a rival or a fault
  pub readonly just_finished: ResultId? = none,  // the task that the last step completed
}
  claim every booking in @link.bookings { booking.until <= @evicted_at }

// Whether it's sending under this booking, or waiting to.
pub spec fn Sender.has_grant(self, booking: Booking) -> Bool {
  @link.bookings.has(booking) or any _, each in @hold { each.stage == :granted(booking) }
}

spec fn Sender.has_no_more_grants_than(self, before: Sender) -> Bool {
  every booking: Booking {
    if @has_grant(booking) { before.has_grant(booking) }
  }
}

pub fn Sender.new(
  me: MachineId,
  cluster: Cluster,
  now: Time,
  evicted_at: Time,
  load: [Cargo],
  take rng: Rng,
) -> Sender {
  hold = Map.of(load, each => (each.parcel.id, each))
  seconds = evicted_at - now - cluster.round_trip()
  candidates = load.filter_map(each => each.candidate())
  drawn_up = timetable.draw_up(me, cluster, seconds, candidates, edit rng)
  link = Calendar(cluster.capacity(me))
  Sender { me, evicted_at, link, hold, peers: Peers.new(), rng, timetable: drawn_up }
}

fn Sender.cargo(self, id: ResultId) -> edit Cargo {
  @hold.get(id) else panic("a machine hears only of the results that it has bid for")
}

pub fn Sender.hear_grant(edit self, booking: Booking) {
  @peers.note_grant(booking.route.receiver)
  @cargo(booking.parcel.id).hear_grant(booking)
}

pub fn Sender.hear_refusal(edit self, from: MachineId, refusal: Refusal) {
  @timetable = none
  @peers.note_refusal(from, refusal)
  @cargo(refusal.bid.parcel.id).hear_refusal(from, refusal)
}

pub fn Sender.hear_receipt(edit self, now: Time, from: MachineId, id: ResultId, held: Int) {
  @peers.note_receipt(from)
  @cargo(id).hear_receipt(now, from, held)
}

pub fn Sender.hear_stalled(edit self, booking: Booking, held: Int) {
  @timetable = none
  if @cargo(booking.parcel.id).hear_canceled(booking, held) {
    @peers.note_letdown(booking.route.receiver)
  }
}

pub fn Sender.hear_outbid(edit self, booking: Booking, held: Int) {
  @timetable = none
  _ = @cargo(booking.parcel.id).hear_canceled(booking, held)
}

pub fn Sender.unfinished_tasks(self) -> List<ResultId> {
  @hold.filter_map((id, each) => if each.stage is :running(_) { id } else { none })
}

// Call this once a second, after passing on all that arrived in it. Returns the data to send.
pub fn Sender.step(
  edit self,
  now: Time,
  cluster: Cluster,
  leaving: Set<MachineId>,
  edit out: Outbox,
) -> List<Chunk> {
  claim every chunk in result {
    could_finish(chunk, now, @evicted_at) and not leaving.has(chunk.booking.route.receiver)
  }

  claim every packet in out.packets { (old out.packets).has(packet) or may_send(packet, leaving) }
  claim every chunk in result { @has_grant(chunk.booking) }
  claim @has_no_more_grants_than(old self)
  claim @evicted_at == old @evicted_at and @link.capacity == old @link.capacity
  claim result.sum(chunk => chunk.to - chunk.from) <= @link.capacity

  // Each transfer that's going on sends its data.
  claim every booking in @link.bookings {
    if booking.chunk_at(now) is some(chunk) { result.has(chunk) }
  }

  @revise(now, cluster, leaving)
  @start_transfers(now)
  @follow_plan(now, cluster, leaving, edit out)
  @link.release(booking => leaving.has(booking.route.receiver))
  @link.chunks_at(now)
}

// From this chunk on, the reserved bandwidth gets the whole result out before the eviction.
pub spec fn could_finish(chunk: Chunk, now: Int, evicted_at: Int) -> Bool {
  booking = chunk.booking
  booking.start <= now < booking.until <= evicted_at
    and chunk.to - chunk.from <= booking.reserved_in(now)
    and chunk.from + booking.reserved_from(now) >= booking.parcel.size
}

pub spec fn has_no_bid_to(packets: [Packet], machines: Set<MachineId>) -> Bool {
  every packet in packets {
    if packet.message is :bid(_) { not machines.has(packet.to) }
  }
}

spec fn may_send(packet: Packet, leaving: Set<MachineId>) -> Bool {
  packet.message is :bid(_) and not leaving.has(packet.to)
}

// Takes back the results whose arrangements have fallen through.
fn Sender.revise(edit self, now: Time, cluster: Cluster, leaving: Set<MachineId>) {
  claim @has_no_more_grants_than(old self)

  for _, edit each in @hold {
    each.avoid(leaving)
    each.allow_for_pause(now)
    if each.silent_machine(now, cluster.max_delay) is some(machine) {
      each.stage = :waiting
      @peers.note_letdown(machine)
      @timetable = none
    }
  }
}

// Frees the link of transfers that are over, and starts those that are due.
fn Sender.start_transfers(edit self, now: Time) {
  claim @has_no_more_grants_than(old self)

  @link.release(booking => {
    booking.until <= now or @hold.get(booking.parcel.id)?.booking() != booking
  })

  for _, edit each in @hold {
    :granted(booking) = each.stage else continue
    if booking.start > now { continue }

    // A slower grant lasts longer than was hoped, which can leave no room for a later one.
    can_start = booking.until <= @evicted_at and @link.book(booking)
    each.stage = if can_start { :sending(booking, now) } else { :waiting }
  }
}

fn Sender.follow_plan(
  edit self,
  now: Time,
  cluster: Cluster,
  leaving: Set<MachineId>,
  edit out: Outbox,
) {
  claim every packet in out.packets { (old out.packets).has(packet) or may_send(packet, leaving) }
  claim @has_no_more_grants_than(old self)

  start = now + cluster.round_trip()
  if not leaving.is_empty() { @timetable = none }
  @follow_timetable(start, edit out)

  staying = cluster.others(@me).filter(machine => not leaving.has(machine))
  ours = @bookings_from(start)
  rates = staying.map(machine => (machine, Int(min(@link.capacity, cluster.capacity(machine)))))
  outlook = Outlook {
    seconds: @evicted_at - start,
    total_rate: min(@link.capacity, rates.sum(each => each.1)),
    top_rate: rates.map(each => each.1).max() else 0,
    booked_megabytes: ours.sum(each => each.parcel.size - each.sent_before(start)),
  }

  // The plan keeps no room for a long shot, which gets only what the others leave of our link.
  var candidates = List<Candidate>(), long_shots = List<Candidate>()
  for _, each in @hold {
    edit group = if each.is_long_shot(rates, start, @evicted_at) { long_shots } else { candidates }
    if each.candidate() is some(candidate) { group.push(candidate) }
  }

  chosen = plan.choose(candidates, outlook)
  ready = plan.in_bidding_order(chosen) + plan.in_bidding_order(plan.choose(long_shots, outlook))
  prospects = @peers.prospects(cluster, staying, ours, start)
  var spare = calendar.left_by(ours, @link.capacity)
  if @timetable is some(current) {
    waiting = current.results.filter_map(each => @cargo(each.parcel.id).candidate())
    spare = spare.minus(current.kept(ours, waiting.sum(each => each.megabytes), start, @evicted_at))
  }

  var ahead = Lookahead {
    dearest: chosen.max_by(each => each.parcel.cost),
    ours,
    capacity: @link.capacity,
    cluster,
    staying,
    start,
    deadline: @evicted_at,
  }

  // A bid ties up our link until it's answered, so machines that seem dead get only what's left.
  for seems_dead in [false, true] {
    asked = prospects.filter(each => each.seems_dead() == seems_dead)
    @place_bids(ready, asked, edit spare, start, edit out, booking => ahead.admit(booking))
  }

  @just_finished = none
  if chosen.first_where(each => each.seconds_left > 0) is some(planned) {
    task = ahead.task_to_run(planned)
    @cargo(task.parcel.id).compute()
    if task.seconds_left == 1 { @just_finished = task.parcel.id }
  }
}

// Its bids and transfers that will still be going at `start`.
fn Sender.bookings_from(self, start: Time) -> List<Booking> {
  @hold.filter_map((_, each) => each.booking()).filter(each => each.until > start)
}

// Bids for the timetable's next results.
fn Sender.follow_timetable(edit self, start: Time, edit out: Outbox) {
  current = copy @timetable else return
  var spare = current.spare(@bookings_from(start))
  prospect = Prospect { machine: current.receiver, spare }
  @place_bids(current.results, [prospect], edit spare, start, edit out, _ => true)

  // It has run out of results, or a slow grant has left no time for those that remain.
  if spare.at(start) > 0 { @timetable = none }
}

spec fn is_among(machine: MachineId, prospects: [Prospect]) -> Bool {
  any prospect in prospects { prospect.machine == machine }
}

// Bids for each waiting result in turn, while our own link has some bandwidth to spare.
fn Sender.place_bids(
  edit self,
  ready: [Candidate],
  take prospects: List<Prospect>,
  edit spare: Pace,
  start: Time,
  edit out: Outbox,
  admit: fn(Booking) -> Bool,
) {
  claim @has_no_more_grants_than(old self)

  // It asks only the prospects.
  claim every packet in out.packets {
    (old out.packets).has(packet)
      or (packet.message is :bid(_) and is_among(packet.to, old prospects))
  }

  for candidate in ready {
    invariant every prospect in prospects { is_among(prospect.machine, old prospects) }

    if spare.at(start) == 0 { break }
    prospects.retain(prospect => prospect.spare.at(start) > 0)
    edit each = @hold.get(candidate.parcel.id) else panic("the candidates come from the hold")
    if each.stage is not :waiting { continue }
    at = peers.pick(prospects, start, edit @rng, (machine, theirs) => {
      left = each.parcel.size - each.offset_at(machine)
      spare.end_of(theirs, left, start, @evicted_at)
    }) else continue

    edit prospect = prospects[at]
    route = Route { sender: @me, receiver: prospect.machine }
    (bid, booking) = each.bid(route, spare.at_most(prospect.spare), start, @evicted_at)
    if not admit(booking) { continue }
    each.stage = :asked(booking)
    out.send(prospect.machine, :bid(bid))
    spare = spare.minus(booking.pace)
    prospect.spare = prospect.spare.minus(booking.pace)
  }
}
