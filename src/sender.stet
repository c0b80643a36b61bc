// The rules of a machine that has had its notice. It goes through these every second:
// 1. Revise. After a stall, a silence or being outbid, a result goes back into the plan, and
//    resumes from its partial copy or starts again elsewhere. A refusal's wait counts against that
//    machine (peers.stet).
// 2. Plan. It chooses the tasks and results that would preserve the most computing time in the time
//    that's left (search.stet, plan.stet). One with no tasks also keeps to a timetable, until
//    there's a sign of a rival or a fault (timetable.stet).
// 3. Bid. For each finished result, it asks a machine that seems to be staying for a pace, up to
//    what its own link has left. Cheaper work waits if it would strand the costliest
//    (lookahead.stet). That machine holds an auction (receiver.stet).
// 4. Compute. It gives one task, or the writing of one checkpoint, a second on the processor.
// 5. Send. The receiver acknowledges each second's data, and confirms a whole copy.
part foremost, recall, rescue

import random { Rng }
import ./booking { Booking, Chunk, Route }
import ./calendar { Calendar }
import ./cargo { Cargo }
import ./lookahead { Lookahead }
import ./pace { Pace }
import ./peers { Cluster, Peers, Prospect }
import ./plan { Candidate, Outlook }
import ./protocol { Bid, Outbox, Packet, Refusal }
import ./search
import ./timetable { Timetable }
import ./units { MachineId, ResultId, Time }

const long_pause = 5  // seconds

// With fewer stalls than this, a paused transfer's place is worth more than a new bid.
const frequent_stalls = 4

// Nor is that place given up unless a new bid, which may be refused, could start this much sooner.
const least_gain = 2  // seconds

pub type Sender {
  me: MachineId,
  pub readonly evicted_at: Time,
  pub readonly link: Calendar,  // the transfers that are going on now
  hold: Map<ResultId, Cargo>,
  // the others, less those that it had heard were leaving at its last plan
  staying: List<MachineId>,
  peers: Peers,
  rng: Rng,
  stalls: Int = 0,        // how many of its transfers have been canceled for that
  timetable: Timetable?,  // until it's done, or there's any sign of a rival or a fault
  // what's worth more than all the rest that it could still save
  foremost: List<ResultId> = [],
  // the task or checkpoint that the last step completed
  pub readonly just_finished: ResultId? = none,
}
  claim every booking in @link.bookings { booking.until <= @evicted_at }

// Whether it's sending under this booking, or waiting to.
pub spec fn Sender.has_grant(self, booking: Booking) -> Bool {
  @link.bookings.has(booking) or any _, each in @hold { each.stage == :granted(booking) }
}

spec fn Sender.has_no_more_grants_than(self, before: Sender) -> Bool {
  every booking: Booking {
    if @has_grant(booking) { before.has_grant(booking) }
  }
}

pub fn Sender.new(
  me: MachineId,
  cluster: Cluster,
  now: Time,
  evicted_at: Time,
  load: [Cargo],
  take rng: Rng,
) -> Sender {
  hold = Map.of(load, each => (each.parcel.id, each))
  seconds = evicted_at - now - cluster.round_trip()
  candidates = load.filter_map(each => each.candidate())
  drawn_up = timetable.draw_up(me, cluster, seconds, candidates, edit rng)
  link = Calendar(cluster.capacity(me))
  staying = cluster.others(me)
  Sender { me, evicted_at, link, hold, staying, peers: Peers.new(), rng, timetable: drawn_up }
}

fn Sender.cargo(self, id: ResultId) -> edit Cargo {
  @hold.get(id) else panic("a machine hears only of the results that it has bid for")
}

pub fn Sender.hear_grant(edit self, booking: Booking) {
  @peers.note_answer(booking.route.receiver)
  @peers.note_grant(booking.route.receiver)
  @cargo(booking.parcel.id).hear_grant(booking)
}

pub fn Sender.hear_refusal(edit self, from: MachineId, refusal: Refusal) {
  @timetable = none
  @peers.note_answer(from)
  @peers.note_refusal(from, refusal)
  @cargo(refusal.bid.parcel.id).hear_refusal(from, refusal)
}

pub fn Sender.hear_receipt(edit self, now: Time, from: MachineId, id: ResultId, held: Int) {
  @peers.note_answer(from)
  @peers.note_receipt(from)
  @cargo(id).hear_receipt(now, from, held)
}

pub fn Sender.hear_stalled(edit self, booking: Booking, held: Int) {
  @timetable = none
  @peers.note_answer(booking.route.receiver)
  if @cargo(booking.parcel.id).hear_canceled(booking, held) {
    @peers.note_letdown(booking.route.receiver)
    @stalls += 1
  }
}

pub fn Sender.hear_outbid(edit self, booking: Booking, held: Int) {
  @timetable = none
  @peers.note_answer(booking.route.receiver)
  _ = @cargo(booking.parcel.id).hear_canceled(booking, held)
}

pub fn Sender.unfinished_tasks(self) -> List<ResultId> {
  @hold.filter_map((id, each) => if each.stage is :running(_) and not id.is_checkpoint() {
    id
  } else {
    none
  })
}

// Call this once a second, after passing on all that arrived in it. Returns the data to send.
pub fn Sender.step(
  edit self,
  now: Time,
  cluster: Cluster,
  leaving: Set<MachineId>,
  edit out: Outbox,
) -> List<Chunk> {
  claim every chunk in result {
    could_finish(chunk, now, @evicted_at) and not leaving.has(chunk.booking.route.receiver)
  }

  claim every packet in out.packets { (old out.packets).has(packet) or may_send(packet, leaving) }
  claim every chunk in result { @has_grant(chunk.booking) }
  claim @has_no_more_grants_than(old self)
  claim @evicted_at == old @evicted_at and @link.capacity == old @link.capacity
  claim result.sum(chunk => chunk.to - chunk.from) <= @link.capacity

  // Each transfer that's going on sends its data.
  claim every booking in @link.bookings {
    if booking.chunk_at(now) is some(chunk) { result.has(chunk) }
  }

  @revise(now, cluster, leaving)
  if @stalls >= frequent_stalls { @give_up_pauses(now, now + cluster.round_trip()) }
  @make_way(now)
  @start_transfers(now)
  @weigh_checkpoints()
  @foremost = @find_foremost(cluster, now + cluster.round_trip())
  @follow_plan(now, cluster, leaving, edit out)
  @link.release(booking => leaving.has(booking.route.receiver))
  @link.chunks_at(now)
}

// From this chunk on, the reserved bandwidth gets the whole result out before the eviction.
pub spec fn could_finish(chunk: Chunk, now: Int, evicted_at: Int) -> Bool {
  booking = chunk.booking
  booking.start <= now < booking.until <= evicted_at
    and chunk.to - chunk.from <= booking.reserved_in(now)
    and chunk.from + booking.reserved_from(now) >= booking.parcel.size
}

pub spec fn has_no_bid_to(packets: [Packet], machines: Set<MachineId>) -> Bool {
  every packet in packets {
    if packet.message is :bid(_) { not machines.has(packet.to) }
  }
}

spec fn may_send(packet: Packet, leaving: Set<MachineId>) -> Bool {
  packet.message is :bid(_) and not leaving.has(packet.to)
}

// Takes back the results whose arrangements have fallen through.
fn Sender.revise(edit self, now: Time, cluster: Cluster, leaving: Set<MachineId>) {
  claim @has_no_more_grants_than(old self)

  for _, edit each in @hold {
    each.avoid(leaving)
    each.allow_for_pause(now)
    if each.call is some(call) and now >= call.start {
      @peers.note_unanswered(call.route.receiver, now)
      each.call = none
    }

    if each.overdue_machine(now, cluster.max_delay) is some(machine) {
      if each.stage is :asked(_) { @peers.note_unanswered(machine, now) }
      each.stage = :waiting
      @peers.note_letdown(machine)
      @timetable = none
    }
  }

  for _, edit each in @hold { each.reclassify_bid(machine => @peers.is_silent(machine)) }
}

// What a transfer paused for may have stalled since. If our link is idle and a new bid could start
// sooner, the result goes back into the plan.
fn Sender.give_up_pauses(edit self, now: Time, start: Time) {
  claim @has_no_more_grants_than(old self)

  if calendar.left_by(@bookings_from(start), @link.capacity).at(start) == 0 { return }
  for _, edit each in @hold {
    if each.is_paused(now, start + least_gain) { each.stage = :waiting }
  }
}

// Frees the link of transfers that are over, and starts those that are due.
fn Sender.start_transfers(edit self, now: Time) {
  claim @has_no_more_grants_than(old self)

  @link.release(booking => {
    booking.until <= now or @hold.get(booking.parcel.id)?.booking() != booking
  })

  for _, edit each in @hold {
    :granted(booking) = each.stage else continue
    if booking.start > now { continue }

    // A slower grant lasts longer than was hoped, which can leave no room for a later one.
    can_start = booking.until <= @evicted_at and @link.book(booking)
    each.stage = if can_start { :sending(booking, now) } else { :waiting }
  }
}

// A task's time counts once, so each of its two forms is worth only what it adds to the other.
fn Sender.weigh_checkpoints(edit self) {
  claim @has_no_more_grants_than(old self)

  for id in @hold.filter_map((id, _) => if id.is_checkpoint() { id } else { none }) {
    output = @hold.get(id.work()) else continue
    checkpoint = @cargo(id)
    is_needless = output.supersedes(checkpoint)
    parcel =
      output.parcel.covered_by(if checkpoint.is_under_way() { checkpoint.parcel.cost } else { 0 })
    @cargo(id).is_needless = is_needless
    @cargo(id.work()).parcel = parcel
  }
}

// Makes this second's bids, each of which has what those before it leave, and then runs a task.
fn Sender.follow_plan(
  edit self,
  now: Time,
  cluster: Cluster,
  leaving: Set<MachineId>,
  edit out: Outbox,
) {
  claim every packet in out.packets { (old out.packets).has(packet) or may_send(packet, leaving) }
  claim @has_no_more_grants_than(old self)

  start = now + cluster.round_trip()
  if not leaving.is_empty() { @timetable = none }
  @follow_timetable(start, edit out)
  @just_finished = none
  prove every packet in out.packets { (old out.packets).has(packet) or may_send(packet, leaving) }
  if @hold.all((_, each) => each.stage is :granted(_) | :sending(..) | :confirmed(_)) { return }

  @staying.retain(machine => not leaving.has(machine))
  survivors = @survivors(leaving, now - cluster.round_trip())
  answering = survivors.answering
  prove every machine in answering { not leaving.has(machine) }

  // A rescue comes first, or other bids would take its place at that machine.
  rescue = @plan_foremost_rescue(answering, cluster, start)
  if rescue is some(:send(bid, booking)) { @send_bid(bid, booking, edit out) }
  prove every packet in out.packets { (old out.packets).has(packet) or may_send(packet, leaving) }
  for machine in survivors.doubtful { @call_on(machine, answering, cluster, start, edit out) }

  // The plan counts on nothing from a silent machine, so the others get all that they can take.
  choice = @plan_and_bid(answering, cluster, start, edit out)
  prove every packet in out.packets { (old out.packets).has(packet) or may_send(packet, leaving) }
  for machine in survivors.silent { @call_on(machine, answering, cluster, start, edit out) }

  if @task_to_run(rescue, choice, survivors, cluster, start) is some(task) { @run(task) }
}

fn Sender.send_bid(edit self, bid: Bid, hoped_for: Booking, edit out: Outbox) {
  claim @has_no_more_grants_than(old self)
  claim every packet in out.packets {
    (old out.packets).has(packet)
      or (packet.message is :bid(_) and packet.to == hoped_for.route.receiver)
  }

  @cargo(bid.parcel.id).stage = :asked(hoped_for)
  out.send(hoped_for.route.receiver, :bid(bid))
}

fn Sender.run(edit self, task: Candidate) {
  claim @has_no_more_grants_than(old self)

  @cargo(task.parcel.id).compute()
  if task.seconds_left == 1 { @just_finished = task.parcel.id }
}

// The machines that seem to be staying, by how they've answered our bids.
data Survivors {
  answering: List<MachineId>,
  doubtful: List<MachineId>,  // those of them that have missed a bid lately, or once were silent
  silent: List<MachineId>,
}

fn Sender.survivors(self, leaving: Set<MachineId>, lately: Time) -> Survivors {
  claim every machine in result.answering { @staying.has(machine) }
  claim every machine in result.doubtful { not leaving.has(machine) }
  claim every machine in result.silent { not leaving.has(machine) }

  missed = @peers.to_call(lately).filter(machine => not leaving.has(machine))
  silent = missed.filter(machine => @peers.is_silent(machine))
  Survivors {
    answering: @staying.filter(machine => not silent.has(machine)),
    doubtful: missed.filter(machine => not silent.has(machine)),
    silent,
  }
}

// The task or checkpoint that has the processor in this second. That's the foremost work if it
// needs rescuing, and otherwise the plan's.
fn Sender.task_to_run(
  self,
  rescue: ForemostRescue?,
  choice: Choice,
  survivors: Survivors,
  cluster: Cluster,
  start: Time,
) -> Candidate? {
  if rescue is some(:run(task)) { return task }
  planned = choice.task()
  if survivors.silent.is_empty() { return planned }

  // Only the link is taken from a silent machine. The processor still works for it, but doesn't
  // finish a task in place of writing its checkpoint for the others, which would rule that out.
  if_all_answer = @choose(cluster, @staying, @bookings_from(start), start, each => each.candidate())
  hoped_for = if_all_answer.task() else return planned
  if planned?.parcel.id == hoped_for.parcel.id.checkpoint() { planned } else { hoped_for }
}

// Makes the plan for these machines, bids for its finished results, and returns it.
fn Sender.plan_and_bid(
  edit self,
  answering: [MachineId],
  cluster: Cluster,
  start: Time,
  edit out: Outbox,
) -> Choice {
  claim @has_no_more_grants_than(old self)
  claim every packet in out.packets {
    (old out.packets).has(packet) or (packet.message is :bid(_) and answering.has(packet.to))
  }

  ours = @bookings_from(start)
  var choice = @choose(cluster, answering, ours, start, each => each.candidate())
  var spare = calendar.left_by(ours, @link.capacity)
  @allow_for_timetable(ours, start, edit spare, edit choice.ready)

  // A bid ties up our link until it's answered, so unreliable machines get only what's left.
  for is_unreliable in [false, true] {
    if choice.ready.is_empty() or spare.at(start) == 0 { break }
    machines = answering.filter(machine => @peers.is_unreliable(machine) == is_unreliable)

    // A machine that has just answered may be granting our calls too.
    taken = @bookings_from(start) + @hold.filter_map((_, each) => each.call)
    asked = @peers.prospects(cluster, machines, taken, start)
    @place_bids(choice.ready, asked, :bid, edit spare, start, edit out, booking => {
      choice.ahead.admit(booking)
    })
  }

  choice
}

// The plan for one second, with the results to bid for in order.
data Choice { ready: List<Candidate>, first_task: Candidate?, ahead: Lookahead }

fn Choice.task(self) -> Candidate? { @ahead.task_to_run(try @first_task) }

// Plans as if these machines were the only survivors, and `ours` were all that's on our link.
fn Sender.choose(
  self,
  cluster: Cluster,
  staying: [MachineId],
  ours: [Booking],
  start: Time,
  candidate_of: fn(Cargo) -> Candidate?,
) -> Choice {
  rates = staying.map(machine => (machine, Int(min(@link.capacity, cluster.capacity(machine)))))
  outlook = Outlook {
    seconds: @evicted_at - start,
    total_rate: min(@link.capacity, rates.sum(each => each.1)),
    top_rate: rates.map(each => each.1).max() else 0,
    booked_megabytes: ours.sum(each => each.parcel.size - each.sent_before(start)),
  }

  // The plan keeps no room for a long shot, which gets only what the others leave of our link.
  var ahead = Lookahead(ours, @link.capacity, rates, start, @evicted_at)
  var candidates = List<Candidate>(), long_shots = List<Candidate>()
  for id, each in @hold {
    if each.is_needless { continue }
    candidate = candidate_of(each) else continue

    // A form of a task that our own transfers leave no time for mustn't be chosen over its other.
    has_two_forms = id.is_checkpoint() or @hold.has(id.checkpoint())
    if has_two_forms and not ahead.could_finish(candidate) { continue }
    edit group = if each.is_long_shot(rates, start, @evicted_at) { long_shots } else { candidates }
    group.push(candidate)
  }

  chosen = search.best_plan(candidates, outlook)
  ahead.dearest = chosen.max_by(each => each.parcel.cost)
  Choice {
    ready: @foremost_first(plan.in_bidding_order(chosen))
      + plan.in_bidding_order(search.best_plan(long_shots, outlook)),
    first_task: chosen.first_where(each => each.seconds_left > 0),
    ahead,
  }
}

// A call that's due is made even if our link is full, and asks for what will come free.
type Manner = bid | call(is_due: Bool)

// Its bids and transfers that will still be going at `start`.
fn Sender.bookings_from(self, start: Time) -> List<Booking> {
  @hold.filter_map((_, each) => each.booking()).filter(each => each.until > start)
}

// Bids for the timetable's next results.
fn Sender.follow_timetable(edit self, start: Time, edit out: Outbox) {
  claim @has_no_more_grants_than(old self)
  claim if old @timetable is none { out.packets == old out.packets }

  current = copy @timetable else return
  var spare = current.spare(@bookings_from(start))
  prospect = Prospect { machine: current.receiver, spare }
  ready = @foremost_first(current.results)
  @place_bids(ready, [prospect], :bid, edit spare, start, edit out, _ => true)

  // It has run out of results, or a slow grant has left no time for those that remain.
  if spare.at(start) > 0 { @timetable = none }
}

// Keeps the bandwidth that the timetable's waiting results need from all other bids. If they wait
// behind the foremost, they're also bid for last, so that other survivors get the rest first.
fn Sender.allow_for_timetable(
  self,
  ours: [Booking],
  start: Time,
  edit spare: Pace,
  edit ready: List<Candidate>,
) {
  current = @timetable else return
  waiting = current.results.filter_map(each => @cargo(each.parcel.id).candidate())
  spare = spare.minus(current.kept(ours, waiting.sum(each => each.megabytes), start, @evicted_at))
  if @foremost.is_empty() { return }
  placed = Set.of(waiting.map(each => each.parcel.id))
  ready.sort_by(each => placed.has(each.parcel.id))
}

spec fn is_among(machine: MachineId, prospects: [Prospect]) -> Bool {
  any prospect in prospects { prospect.machine == machine }
}

// Bids for each waiting result in turn, while our own link has some bandwidth to spare.
fn Sender.place_bids(
  edit self,
  ready: [Candidate],
  take prospects: List<Prospect>,
  manner: Manner,
  edit spare: Pace,
  start: Time,
  edit out: Outbox,
  admit: fn(Booking) -> Bool,
) {
  claim @has_no_more_grants_than(old self)

  // It asks only the prospects.
  claim every packet in out.packets {
    (old out.packets).has(packet)
      or (packet.message is :bid(_) and is_among(packet.to, old prospects))
  }

  var must_ask = manner is :call(true)
  for candidate in ready {
    invariant every prospect in prospects { is_among(prospect.machine, old prospects) }

    if spare.at(start) == 0 and not must_ask { break }
    prospects.retain(prospect => prospect.spare.at(start) > 0)
    edit each = @hold.get(candidate.parcel.id) else panic("the candidates come from the hold")
    is_free = match manner {
      :bid => each.stage is :waiting
      :call(_) => prospects.all(prospect => each.can_call(prospect.machine))
    }

    if not is_free { continue }
    at = peers.pick(prospects, start, edit @rng, (machine, theirs) => {
      each.end_at(machine, spare, theirs, start, @evicted_at)
    }) else continue

    edit prospect = prospects[at]
    route = Route { sender: @me, receiver: prospect.machine }
    is_foremost = @foremost.has(candidate.parcel.id)
    (bid, booking) = each.bid(route, spare.at_most(prospect.spare), start, @evicted_at, is_foremost)
    if not must_ask and booking.resumes_at(long_pause) is some(later) {
      // A pause would outlast any cancellation of what it's for, so it's better to start after it.
      end = each.end_at(prospect.machine, spare, prospect.spare, later, @evicted_at)
      if end is not none { continue }
    }

    if not admit(booking) { continue }
    if manner is :call(_) { each.call = booking } else { each.stage = :asked(booking) }
    must_ask = false
    out.send(prospect.machine, :bid(bid))
    spare = spare.minus(booking.pace)
    prospect.spare = prospect.spare.minus(booking.pace)
  }
}
