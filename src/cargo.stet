// One result on a leaving machine, and how far it has got.
import ./booking { Booking, Route }
import ./plan { Candidate }
import ./units { MachineId, Parcel, Seconds, Time }

pub type Stage =
  | running(seconds_left: Int)
  | waiting
  | asked(hoped_for: Booking)
  | granted(Booking)
  | sending(Booking)
  | confirmed(holder: MachineId)

pub data Cargo { parcel: Parcel, stage: Stage }

pub fn Cargo.new(parcel: Parcel, seconds_left: Seconds) -> Cargo {
  Cargo { parcel, stage: if seconds_left > 0 { :running(seconds_left) } else { :waiting } }
}

// The bandwidth that it has, or has asked for.
pub fn Cargo.booking(self) -> Booking? {
  match @stage {
    :asked(booking) | :granted(booking) | :sending(booking) => booking
    :running(_) | :waiting | :confirmed(_) => none
  }
}

// It's a candidate for the plan unless it's on its way or has arrived.
pub fn Cargo.candidate(self) -> Candidate? {
  match @stage {
    :running(seconds_left) => Candidate { parcel: @parcel, megabytes: @parcel.size, seconds_left }
    :waiting => Candidate { parcel: @parcel, megabytes: @parcel.size, seconds_left: 0 }
    :asked(_) | :granted(_) | :sending(_) | :confirmed(_) => none
  }
}

// The booking to ask for, if `rate` is enough. It asks for no more than it can use.
pub fn Cargo.hope_for(self, route: Route, rate: Int, start: Time, deadline: Time) -> Booking? {
  seconds = @parcel.size.ceil_div(rate)
  if start + seconds > deadline { return none }
  Booking(@parcel, route, 0, @parcel.size.ceil_div(seconds), start)
}

// Gives a task one second on the processor.
pub fn Cargo.compute(edit self) {
  :running(seconds_left) = @stage else panic("only a running task is given the processor")
  @stage = if seconds_left > 1 { :running(seconds_left - 1) } else { :waiting }
}

// An answer is for the latest bid only if it has the same start.
pub fn Cargo.hear_grant(edit self, booking: Booking) {
  if @stage is :asked(asked) and asked.start == booking.start { @stage = :granted(booking) }
}

pub fn Cargo.hear_refusal(edit self, start: Time) {
  if @stage is :asked(asked) and asked.start == start { @stage = :waiting }
}

pub fn Cargo.hear_receipt(edit self, holder: MachineId, held: Int) {
  if held == @parcel.size { @stage = :confirmed(holder) }
}

// The machine that it's counting on.
pub fn Cargo.destination(self) -> MachineId? {
  if @stage is :confirmed(holder) { holder } else { @booking()?.route.receiver }
}
