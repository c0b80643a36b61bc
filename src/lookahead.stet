// A plan pools the survivors' bandwidth, though each result goes to one of them, and a grant isn't
// slowed to fit another in. So a cheap transfer can be in the way of a costly one, though the plan
// has room for both.
import ./booking { Booking }
import ./pace { Pace }
import ./plan { Candidate }
import ./units { MachineId, Rate, Time }

// What a machine's own transfers leave for its other work, while one second's choices are made.
pub type Lookahead {
  pub dearest: Candidate? = none,  // the costliest in the plan, until there's a bid for it
  own: Pace,                       // what's left of the machine's own link
  taken: Map<MachineId, Pace>,     // what its transfers use of each survivor's
  rates: List<(MachineId, Int)>,   // the most that each survivor could be sent
  top_rate: Int,
  start: Time,
  deadline: Time,
}

pub fn Lookahead.new(
  ours: [Booking],
  capacity: Rate,
  take rates: List<(MachineId, Int)>,
  start: Time,
  deadline: Time,
) -> Lookahead {
  top_rate = rates.map(each => each.1).max() else 0
  own = Pace.steady(capacity)
  var ahead = Lookahead { own, taken: Map(), rates, top_rate, start, deadline }
  for each in ours { ahead.add(each) }
  ahead
}

fn Lookahead.add(edit self, booking: Booking) {
  @own = @own.minus(booking.pace)
  edit taken = @taken.get_or_insert(booking.route.receiver, Pace.steady(0))
  taken = taken.plus(booking.pace)
}

// Counts the booking as made, unless it would cost the dearest result its last chance.
pub fn Lookahead.admit(edit self, booking: Booking) -> Bool {
  dearest = copy @dearest else return true
  if dearest.parcel.id == booking.parcel.id or not @could_finish(dearest) {
    @dearest = none
    return true
  }

  var next = copy self
  next.add(booking)
  if booking.parcel.cost < dearest.parcel.cost and not next.could_finish(dearest) { return false }
  self = next
  true
}

// The task to run in this second. That's the one that the plan puts first, unless the dearest is a
// task too, and would lose its last chance by waiting a second for the processor.
pub fn Lookahead.task_to_run(self, planned: Candidate) -> Candidate {
  dearest = @dearest else return planned
  if dearest.seconds_left == 0 or dearest.parcel.cost <= planned.parcel.cost { return planned }
  delayed = Candidate { ..dearest, seconds_left: dearest.seconds_left + 1 }
  is_urgent = not @could_finish(delayed) and @could_finish(dearest)
  if is_urgent { dearest } else { planned }
}

// Whether what our transfers leave would carry it to some machine, once it's ready.
pub fn Lookahead.could_finish(self, candidate: Candidate) -> Bool {
  @fits(candidate, Pace.steady(@top_rate)) and @rates.any(((machine, rate)) => {
    taken = @taken.get(machine) else return @fits(candidate, Pace.steady(rate))
    @fits(candidate, Pace.steady(rate).minus(taken))
  })
}

fn Lookahead.fits(self, candidate: Candidate, theirs: Pace) -> Bool {
  @own.end_of(theirs, candidate.megabytes, @start + candidate.seconds_left, @deadline) is not none
}
