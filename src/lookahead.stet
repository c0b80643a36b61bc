// Bids go in order of computing time per megabyte, and a grant isn't slowed to fit another in. So a
// cheap transfer that's slow can be in the way of a costly one, though the plan has room for both.
import ./booking { Booking }
import ./calendar
import ./plan { Candidate }
import ./units { MachineId, Rate, Time }

// Looks after one result or task while the choices for one second are made.
pub data Lookahead {
  dearest: Candidate?,  // the costliest in the plan, until there's a bid for it
  ours: List<Booking>,
  capacity: Rate,                 // of the machine's own link
  rates: List<(MachineId, Int)>,  // the most that each survivor could be sent
  start: Time,
  deadline: Time,
}

// Counts the booking as made, unless it would cost the dearest result its last chance.
pub fn Lookahead.admit(edit self, booking: Booking) -> Bool {
  dearest = copy @dearest else return true
  if dearest.parcel.id == booking.parcel.id or not @could_finish(dearest) {
    @dearest = none
    return true
  }

  @ours.push(booking)
  if booking.parcel.cost >= dearest.parcel.cost or @could_finish(dearest) { return true }
  _ = @ours.pop()
  false
}

// The task to run in this second. That's the one that the plan puts first, unless the dearest is a
// task too, and would lose its last chance by waiting a second for the processor.
pub fn Lookahead.task_to_run(self, planned: Candidate) -> Candidate {
  dearest = @dearest else return planned
  if dearest.seconds_left == 0 or dearest.parcel.cost <= planned.parcel.cost { return planned }
  delayed = Candidate { ..dearest, seconds_left: dearest.seconds_left + 1 }
  is_urgent = not @could_finish(delayed) and @could_finish(dearest)
  if is_urgent { dearest } else { planned }
}

// Whether what our transfers leave would carry it to some machine, once it's ready.
fn Lookahead.could_finish(self, candidate: Candidate) -> Bool {
  ready = @start + candidate.seconds_left
  own = calendar.left_by(@ours, @capacity)
  if own.megabytes_in(ready, @deadline) < candidate.megabytes { return false }
  going = @ours.group_by(each => each.route.receiver)
  @rates.any(((machine, rate)) => {
    theirs = calendar.left_by(going.get(machine) else [], rate)
    own.end_of(theirs, candidate.megabytes, ready, @deadline) is not none
  })
}
