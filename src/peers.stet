// What a leaving machine believes about the others' bandwidth, and whom it asks for some.
import random { Rng }
import ./booking { Booking }
import ./pace { Pace }
import ./protocol { Refusal }
import ./units { MachineId, PositiveSeconds, Rate, Time }

// All that a machine knows before it hears anything: each link's speed, and the longest delay.
pub data Cluster { capacities: List<Rate>, max_delay: PositiveSeconds }

pub fn Cluster.capacity(self, machine: MachineId) -> Rate { @capacities[Int(machine)] }
pub fn Cluster.round_trip(self) -> Int { 2 * @max_delay }

pub fn Cluster.others(self, me: MachineId) -> List<MachineId> {
  List.filled_by(@capacities.size, at => MachineId(at)).filter(machine => machine != me)
}

// Bandwidth can come free early, so a refusal is believed for this many seconds at most.
const refusal_lifetime = 5

data Busy { spare: Int, until: Time }

pub type Peers {
  busy: Map<MachineId, Busy> = Map(),
  letdowns: Map<MachineId, Int> = Map(),  // silences and stalls since its last receipt or refusal
  // it has sent a grant since it last let us down or favored a rival
  obliging: Set<MachineId> = Set(),
}

pub fn Peers.new() -> Peers { Peers {} }

pub fn Peers.note_grant(edit self, machine: MachineId) { @obliging.add(machine) }

pub fn Peers.note_refusal(edit self, machine: MachineId, refusal: Refusal) {
  until = min(refusal.until, refusal.bid.start + refusal_lifetime)
  @busy[machine] = Busy { spare: refusal.spare, until }
  _ = @letdowns.swap_remove(machine)
  if not refusal.is_own_doing { _ = @obliging.swap_remove(machine) }
}

pub fn Peers.note_letdown(edit self, machine: MachineId) {
  @letdowns.increment(machine)
  _ = @obliging.swap_remove(machine)
}

pub fn Peers.note_receipt(edit self, machine: MachineId) { _ = @letdowns.swap_remove(machine) }

// A machine that could be asked, and the bandwidth that it may have to spare.
pub data Prospect { machine: MachineId, spare: Pace, letdowns: Int = 0, is_obliging: Bool = false }

// One lost message says little. Even after three it's not ruled out, since it may be the only one.
pub fn Prospect.seems_dead(self) -> Bool { @letdowns >= 3 }

// `ours` are the asker's own bids and transfers that will still be going at `start`.
pub fn Peers.prospects(
  self,
  cluster: Cluster,
  staying: [MachineId],
  ours: [Booking],
  start: Time,
) -> List<Prospect> {
  claim every prospect in result { staying.has(prospect.machine) }

  var taken = Map<MachineId, Pace>()
  for each in ours {
    edit pace = taken.get_or_insert(each.route.receiver, Pace.steady(0))
    pace = pace.plus(each.pace_from(start))
  }

  staying.map(machine => {
    var spare = Pace.steady(cluster.capacity(machine))
    if taken.get(machine) is some(pace) { spare = spare.minus(pace) }
    if @busy.get(machine) is some(busy) and start < busy.until {
      spare = spare.at_most(Pace.steady(busy.spare))
    }

    letdowns = @letdowns.get(machine) else 0
    Prospect { machine, spare, letdowns, is_obliging: @obliging.has(machine) }
  })
}

// Returns the booking to bid for. `hope_for` gives none for a prospect that's too slow.
//
// If every machine asked the quickest, they'd all be refused while the others stood idle. So each
// estimate is stretched at random, to as much as twice its length, and again for each letdown. An
// obliging machine is spared the luck, or rivals that had settled on one each would collide again.
pub fn pick(prospects: [Prospect], edit rng: Rng, hope_for: fn(Prospect) -> Booking?) -> Booking? {
  var best: Booking? = none, best_score = F64.infinity()
  for prospect in prospects {
    booking = hope_for(prospect) else continue
    luck = if prospect.is_obliging { 1.0 } else { 1.0 + rng.float() }
    score = F64(booking.until - booking.start) * luck * F64(1 + prospect.letdowns)
    if score < best_score {
      best = booking
      best_score = score
    }
  }

  best
}
