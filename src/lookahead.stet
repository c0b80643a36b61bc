// Bids go in order of computing time per megabyte, and a transfer keeps its pace to the end. So a
// cheap one that's slow can be in the way of a costly one, though the plan has room for both.
import ./booking { Booking }
import ./calendar
import ./peers { Cluster }
import ./plan { Candidate }
import ./units { MachineId, Rate, Time }

// Looks after one result or task while the choices for one second are made.
pub data Lookahead {
  dearest: Candidate?,  // the costliest in the plan, until there's a bid for it
  ours: List<Booking>,
  capacity: Rate,  // of the machine's own link
  cluster: read Cluster,
  staying: [MachineId],
  start: Time,
  deadline: Time,
  chance: Time? = none,  // a second in which the dearest is known to be able to start
}

// Counts the booking as made, unless it would cost the dearest result its last chance.
pub fn Lookahead.admit(edit self, booking: Booking) -> Bool {
  if @dearest is some(dearest) and @chance is none { @chance = @find_chance(dearest) }
  if @chance is none or @dearest?.parcel.id == booking.parcel.id { @dearest = none }
  (some(dearest), some(chance)) = (@dearest, @chance) else return true

  @ours.push(booking)
  if booking.until <= chance { return true }
  later_chance = @find_chance(dearest)
  if later_chance is none and booking.parcel.cost < dearest.parcel.cost {
    _ = @ours.pop()
    return false
  }

  @chance = later_chance
  true
}

// The task to run in this second. That's the one that the plan puts first, unless the dearest is a
// task too, and would lose its last chance by waiting a second for the processor.
pub fn Lookahead.task_to_run(self, planned: Candidate) -> Candidate {
  dearest = @dearest else return planned
  if dearest.seconds_left == 0 or dearest.parcel.cost <= planned.parcel.cost { return planned }
  delayed = Candidate { ..dearest, seconds_left: dearest.seconds_left + 1 }
  is_urgent = @find_chance(delayed) is none and @find_chance(dearest) is not none
  if is_urgent { dearest } else { planned }
}

// It could start as soon as it's ready, or as one of our transfers ends. This finds the latest.
fn Lookahead.find_chance(self, candidate: Candidate) -> Time? {
  ready = @start + candidate.seconds_left
  starts = Set.of(@ours.map(each => max(each.until, ready)) + [ready]).keys().sorted()
  starts.last_where(start => @could_start(candidate, start))
}

fn Lookahead.could_start(self, candidate: Candidate, start: Time) -> Bool {
  seconds = @deadline - start
  own = calendar.left_by(@ours, @capacity, start)
  if not own.can_send(candidate.megabytes, seconds) { return false }
  going = @ours.filter(each => each.until > start).group_by(each => each.route.receiver)
  @staying.any(machine => {
    theirs = calendar.left_by(going.get(machine) else [], @cluster.capacity(machine), start)
    own.at_most(theirs).can_send(candidate.megabytes, seconds)
  })
}
