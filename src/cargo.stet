// One result or checkpoint on a leaving machine, and how far it has got.
import ./booking { Booking, Route }
import ./calendar
import ./pace { Pace }
import ./plan { Candidate }
import ./protocol { Bid, Refusal }
import ./units { MachineId, Parcel, Rate, Seconds, Time }

pub type Stage =
  | running(seconds_left: Int)  // for a checkpoint, of writing
  | waiting
  | asked(hoped_for: Booking)
  | granted(Booking)
  | sending(Booking, heard_at: Time)  // until it's confirmed, which is after the booking's end
  | confirmed(holder: MachineId)

// The longest partial copy that it has heard of. A transfer to that machine resumes from its end.
pub data HeadStart { holder: MachineId, megabytes: Int }

pub data Cargo {
  parcel: Parcel,
  stage: Stage,
  // What it hopes for from a silent machine. That bid, a call, ties up neither the result nor the
  // link, so it's not a stage.
  call: Booking? = none,
  head_start: HeadStart? = none,
  refusals: Map<MachineId, Refusal> = Map(),  // from each machine whose last answer was one
  is_needless: Bool = false,                  // it's a checkpoint that the plan must leave out
}

// How many receipts in a row can be missed before a transfer is given up.
const patience = 4

pub fn Cargo.new(parcel: Parcel, seconds_left: Seconds) -> Cargo {
  Cargo { parcel, stage: if seconds_left > 0 { :running(seconds_left) } else { :waiting } }
}

// The bandwidth that it has, or has asked for.
pub fn Cargo.booking(self) -> Booking? {
  match @stage {
    :asked(booking) | :granted(booking) | :sending(booking, _) => booking
    :running(_) | :waiting | :confirmed(_) => none
  }
}

// Whether it has arrived, or can be expected to.
pub fn Cargo.is_under_way(self) -> Bool { @stage is :confirmed(_) or @firm_booking() is not none }

// A finished task can't be checkpointed, and one whose output is under way needn't be.
pub fn Cargo.supersedes(self, checkpoint: Cargo) -> Bool {
  if checkpoint.stage is :running(_) {
    @stage is not :running(_)
  } else {
    @is_under_way() and not checkpoint.is_under_way()
  }
}

// What's left to send of a finished result.
pub fn Cargo.unsent(self) -> Candidate {
  megabytes = @parcel.size - (@head_start?.megabytes else 0)
  Candidate { parcel: @parcel, megabytes, seconds_left: 0 }
}

// It's a candidate for the plan unless it's on its way or has arrived.
pub fn Cargo.candidate(self) -> Candidate? {
  match @stage {
    :running(seconds_left) => Candidate { parcel: @parcel, megabytes: @parcel.size, seconds_left }
    :waiting => @unsent()
    :asked(_) | :granted(_) | :sending(..) | :confirmed(_) => none
  }
}

// Whether it has been refused, and won't go from here unless another transfer falls through. Either
// another machine is sending it, or no survivor could take it in time. `rates` has the most that it
// could be sent at, for each machine that seems to be staying.
pub fn Cargo.is_long_shot(self, rates: [(MachineId, Int)], start: Time, deadline: Time) -> Bool {
  if @refusals.is_empty() { return false }
  waiting = @candidate() else return false
  @is_sent_by_another(rates.map(each => each.0), start) or rates.all(((machine, rate)) => {
    most = Pace.steady(rate)
    spare = if @refusals.get(machine) is some(refusal) and refusal.obstacle is not :same_result {
      refusal.spare
    } else {
      most
    }

    most.end_of(spare, waiting.megabytes, start, deadline) is none
  })
}

// Whether one of these machines has said that it's on its way there already.
pub fn Cargo.is_sent_by_another(self, staying: [MachineId], start: Time) -> Bool {
  @refusals.any((machine, refusal) => {
    refusal.obstacle is :same_result and start < refusal.until and staying.has(machine)
  })
}

// Whether it isn't safe yet, but is on its way or could be sent in these seconds at this rate.
pub fn Cargo.is_at_stake(self, rate: Int, seconds: Int) -> Bool {
  left = @candidate() else return @stage is not :confirmed(_)
  not @is_needless and left.megabytes <= rate * max(seconds - left.seconds_left, 0)
}

// What that machine would have to spare for it without `ours`, going by its last refusal.
pub fn Cargo.room_at(self, machine: MachineId, capacity: Rate, ours: [Booking]) -> Pace {
  refusal = @refusals.get(machine) else return Pace.steady(capacity)
  if refusal.obstacle is not :rivals { return Pace.steady(capacity) }
  booked = ours.filter(each => each.route.receiver == machine and each.start <= refusal.bid.start)
  refusal.spare.plus(calendar.taken_by(booked))
}

// How much of it that machine is known to have.
fn Cargo.offset_at(self, machine: MachineId) -> Int {
  if @head_start is some(ahead) and ahead.holder == machine { ahead.megabytes } else { 0 }
}

// When that machine would have all of it, if there's this much to spare at each end.
pub fn Cargo.end_at(
  self,
  machine: MachineId,
  ours: Pace,
  theirs: Pace,
  start: Time,
  deadline: Time,
) -> Time? {
  ours.end_of(theirs, @parcel.size - @offset_at(machine), start, deadline)
}

// The bid for a pace that's enough, and the booking that it hopes for. It asks for no more than it
// can use in a second, but asks up to the deadline, in case the grant is slower.
pub fn Cargo.bid(
  self,
  route: Route,
  spare: Pace,
  start: Time,
  deadline: Time,
  is_foremost: Bool,
) -> (Bid, Booking) {
  offset = @offset_at(route.receiver)
  pace = spare.at_most(Pace.steady(@parcel.size - offset)).from(start)
  booking = Booking.within(@parcel, route, offset, pace, spare, start, deadline)
    else panic("a machine bids only for a pace that's enough")
  (Bid { parcel: @parcel, pace, start, deadline, is_foremost }, booking)
}

// Gives a task, or the writing of a checkpoint, one second on the processor.
pub fn Cargo.compute(edit self) {
  :running(seconds_left) = @stage else panic("only a running task is given the processor")
  @stage = if seconds_left > 1 { :running(seconds_left - 1) } else { :waiting }
}

// Whether the only bid that it has out is to a machine that refused it last time.
fn Cargo.is_asking_again(self) -> Bool {
  @stage is :asked(asked) and @refusals.has(asked.route.receiver)
}

// Busy machines can be asked again without end, so that doesn't hold up a call to another.
pub fn Cargo.can_call(self, machine: MachineId) -> Bool {
  @call is none and not @awaits(machine) and (@stage is :waiting or @is_asking_again())
}

// Its booking, unless that's only a bid which is likely to be refused again.
pub fn Cargo.firm_booking(self) -> Booking? {
  if @is_asking_again() { none } else { @booking() }
}

// What it is for the plan, if it has no firm booking.
pub fn Cargo.loose_candidate(self) -> Candidate? {
  if @is_asking_again() { @unsent() } else { @candidate() }
}

// Whether it has a bid or a call out to this machine.
pub fn Cargo.awaits(self, machine: MachineId) -> Bool {
  @call?.route.receiver == machine or (@stage is :asked(asked) and asked.route.receiver == machine)
}

// Its call to this machine, unless it has found a place elsewhere since.
pub fn Cargo.call_to(self, machine: MachineId) -> Booking? {
  if @call?.route.receiver == machine and @stage is :waiting | :asked(_) { @call } else { none }
}

// A bid becomes a call when its machine falls silent, and a call becomes a bid once it isn't.
pub fn Cargo.reclassify_bid(edit self, is_silent: fn(MachineId) -> Bool) {
  if @stage is :waiting and @call is some(call) and not is_silent(call.route.receiver) {
    @stage = :asked(call)
    @call = none
  } else if @stage is :asked(asked) and is_silent(asked.route.receiver) {
    @call = asked
    @stage = :waiting
  }
}

// News is of a booking only if it's from the same machine, and has the same start.
fn is_about(booking: Booking?, machine: MachineId, start: Time) -> Bool {
  booking is some(ours) and ours.route.receiver == machine and ours.start == start
}

pub fn Cargo.hear_grant(edit self, booking: Booking) {
  from = booking.route.receiver
  if is_about(@call, from, booking.start) {
    @call = none
    if @stage is :waiting | :asked(_) { @stage = :granted(booking) }
  } else if @stage is :asked(_) and is_about(@booking(), from, booking.start) {
    @stage = :granted(booking)
  }

  _ = @refusals.swap_remove(from)
}

pub fn Cargo.hear_refusal(edit self, from: MachineId, refusal: Refusal) {
  start = refusal.bid.start
  if is_about(@call, from, start) { @call = none }
  if @stage is :asked(_) and is_about(@booking(), from, start) { @stage = :waiting }
  @refusals[from] = refusal
}

pub fn Cargo.hear_receipt(edit self, now: Time, holder: MachineId, held: Int) {
  @note_copy(holder, held)
  if @stage is :sending(booking, _) and booking.route.receiver == holder {
    @stage = :sending(booking, now)
  }
}

// Returns whether the news ended its current booking.
pub fn Cargo.hear_canceled(edit self, booking: Booking, held: Int) -> Bool {
  @note_copy(booking.route.receiver, held)
  if is_about(@call, booking.route.receiver, booking.start) { @call = none }
  if not is_about(@booking(), booking.route.receiver, booking.start) { return false }
  @stage = :waiting
  true
}

fn Cargo.note_copy(edit self, holder: MachineId, held: Int) {
  if held == @parcel.size {
    @stage = :confirmed(holder)
  } else if held > (@head_start?.megabytes else 0) {
    @head_start = HeadStart { holder, megabytes: held }
  }
}

// Stops counting on machines that are leaving.
pub fn Cargo.avoid(edit self, leaving: Set<MachineId>) {
  if @head_start is some(ahead) and leaving.has(ahead.holder) { @head_start = none }
  if @call is some(call) and leaving.has(call.route.receiver) { @call = none }
  destination = if @stage is :confirmed(holder) { holder } else { @booking()?.route.receiver }
  if destination is some(machine) and leaving.has(machine) { @stage = :waiting }
}

// Whether its transfer isn't over, but has nothing reserved in the seconds `from..until`.
pub fn Cargo.is_paused(self, from: Time, until: Time) -> Bool {
  @stage is :sending(booking, _)
    and from < booking.until
    and booking.pace.megabytes_in(from, until) == 0
}

// No receipts are due while a transfer is paused, so those seconds don't count as silence.
pub fn Cargo.allow_for_pause(edit self, now: Time) {
  if @is_paused(now, now + 1) and @stage is :sending(booking, heard_at) {
    @stage = :sending(booking, heard_at + 1)
  }
}

// The machine that it should have heard from by now, and hasn't.
pub fn Cargo.overdue_machine(self, now: Time, max_delay: Int) -> MachineId? {
  match @stage {
    :asked(booking) if now >= booking.start => booking.route.receiver
    :sending(booking, heard_at) if now >= heard_at + max_delay + patience => booking.route.receiver
    else => none
  }
}
