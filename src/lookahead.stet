// Bids go in order of computing time per megabyte, and a transfer keeps its pace to the end. So a
// cheap one that's slow can be in the way of a costly one, though the plan has room for both.
import ./booking { Booking }
import ./calendar
import ./peers { Cluster }
import ./plan { Candidate }
import ./units { MachineId, Rate, Time }

// Looks after one result while the bids for one second are placed.
pub data Lookahead {
  dearest: Candidate?,  // the costliest in the plan, until there's a bid for it
  ours: List<Booking>,
  capacity: Rate,  // of the machine's own link
  cluster: read Cluster,
  staying: [MachineId],
  start: Time,
  deadline: Time,
}

// Counts the booking as made, unless it would cost the dearest result its last chance.
pub fn Lookahead.admit(edit self, booking: Booking) -> Bool {
  if @dearest?.parcel.id == booking.parcel.id { @dearest = none }
  dearest = @dearest else return true
  is_at_stake = dearest.parcel.cost > booking.parcel.cost and @could_send(dearest)
  @ours.push(booking)
  if not is_at_stake or @could_send(dearest) { return true }
  _ = @ours.pop()
  false
}

// Whether it could go as soon as it's ready, or else when one of our transfers has ended.
fn Lookahead.could_send(self, candidate: Candidate) -> Bool {
  ready = @start + candidate.seconds_left
  @could_start(candidate, ready)
    or Set.of(@ours.map(each => each.until))
      .any(end => end > ready and @could_start(candidate, end))
}

fn Lookahead.could_start(self, candidate: Candidate, start: Time) -> Bool {
  own = calendar.left_by(@ours, @capacity, start)
  own.can_send(candidate.megabytes, @deadline - start) and @staying.any(machine => {
    theirs = @ours.filter(each => each.route.receiver == machine)
    pace = own.at_most(calendar.left_by(theirs, @cluster.capacity(machine), start))
    pace.can_send(candidate.megabytes, @deadline - start)
  })
}
