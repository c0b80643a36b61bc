// What a leaving machine believes about the others' bandwidth, and whom it asks for some.
//
// It doubts a machine in four ways, which are kept apart since each changes something different:
// - `is_silent`: the latest bids went unanswered. The plan counts on nothing from it, until any
//   word from it ends that.
// - `was_ever_silent`: it's silent or once was, so it's always among those to call (recall.stet).
// - `has_ever_missed_bid`: even one went unanswered, at any time. Cheaper transfers make way for
//   its grants (rescue.stet).
// - `is_unreliable`: it keeps letting us down, by stalls as well as missed bids, so it's asked
//   last. It may be granting every bid, and so not be silent.
import random { Rng }
import ./booking { Booking }
import ./calendar
import ./pace { Pace }
import ./protocol { Refusal }
import ./units { MachineId, PositiveSeconds, Rate, Time }

// All that a machine knows before it hears anything: each link's speed, and the longest delay.
pub data Cluster { capacities: List<Rate>, max_delay: PositiveSeconds }

pub fn Cluster.capacity(self, machine: MachineId) -> Rate { @capacities[Int(machine)] }
pub fn Cluster.round_trip(self) -> Int { 2 * @max_delay }

pub fn Cluster.others(self, me: MachineId) -> List<MachineId> {
  List.filled_by(@capacities.size, at => MachineId(at)).filter(machine => machine != me)
}

// Bandwidth can come free early, so a busy machine may be asked again after this many seconds.
const refusal_lifetime = 5

// How many bids in a row a machine can leave unanswered before nothing is kept for it.
const silence_limit = 3

// How many letdowns make a machine unreliable. One lost message says little.
const letdown_limit = 3

// `bids` have gone unanswered since the machine was last heard from.
data Silence { bids: Int = 0, noticed_at: Time = 0, was_ever_silent: Bool = false }

pub type Peers {
  refusals: Map<MachineId, Refusal> = Map(),  // its latest for lack of bandwidth
  // missed bids and stalls since its last receipt or refusal
  letdowns: Map<MachineId, Int> = Map(),
  silences: Map<MachineId, Silence> = Map(),  // of each that has ever left a bid unanswered
  // it has sent a grant since it last let us down or favored a rival
  obliging: Set<MachineId> = Set(),
}

pub fn Peers.new() -> Peers { Peers {} }

pub fn Peers.note_grant(edit self, machine: MachineId) { @obliging.add(machine) }

pub fn Peers.note_refusal(edit self, machine: MachineId, refusal: Refusal) {
  _ = @letdowns.swap_remove(machine)
  if refusal.obstacle is :same_result { return }
  @refusals[machine] = refusal
  if refusal.obstacle is :rivals { _ = @obliging.swap_remove(machine) }
}

pub fn Peers.note_letdown(edit self, machine: MachineId) {
  @letdowns.increment(machine)
  _ = @obliging.swap_remove(machine)
}

pub fn Peers.note_receipt(edit self, machine: MachineId) { _ = @letdowns.swap_remove(machine) }

pub fn Peers.note_unanswered(edit self, machine: MachineId, now: Time) {
  edit silence = @silences.get_or_insert(machine, Silence {})
  silence.bids += 1
  silence.noticed_at = now
  if silence.bids >= silence_limit { silence.was_ever_silent = true }
}

// Any word from a machine ends its silence.
pub fn Peers.note_answer(edit self, machine: MachineId) {
  if @is_silent(machine) { _ = @letdowns.swap_remove(machine) }
  if edit @silences.get(machine) is some(silence) { silence.bids = 0 }
}

pub fn Peers.is_silent(self, machine: MachineId) -> Bool {
  @silences.get(machine) is some(silence) and silence.bids >= silence_limit
}

pub fn Peers.has_ever_missed_bid(self, machine: MachineId) -> Bool { @silences.has(machine) }

// An unreliable machine isn't ruled out, since it may be the only one.
pub fn Peers.is_unreliable(self, machine: MachineId) -> Bool {
  (@letdowns.get(machine) else 0) >= letdown_limit
}

// The machines that are silent, that once were, or that have left a bid unanswered since `lately`.
// The one that was asked longest ago comes first, so that they take turns.
pub fn Peers.to_call(self, lately: Time) -> List<MachineId> {
  @silences.entry_list()
    .filter(each => each.value.was_ever_silent or each.value.noticed_at >= lately)
    .sorted_by(each => each.value.noticed_at)
    .map(each => each.key)
}

// A machine that could be asked, and the bandwidth that it may have to spare.
pub data Prospect {
  machine: MachineId,
  spare: Pace,
  rumor: Pace? = none,  // what it has to spare, if an old refusal is still true
  letdowns: Int = 0,
  is_obliging: Bool = false,
}

// `ours` are the asker's own bids and transfers that will still be going at `start`.
pub fn Peers.prospects(
  self,
  cluster: Cluster,
  staying: [MachineId],
  ours: [Booking],
  start: Time,
) -> List<Prospect> {
  claim every prospect in result { staying.has(prospect.machine) }

  going = ours.group_by(each => each.route.receiver)
  staying.map(machine => {
    var spare = calendar.left_by(going.get(machine) else [], cluster.capacity(machine))
    is_obliging = @obliging.has(machine)
    var rumor: Pace? = none
    if @refusals.get(machine) is some(refusal) {
      // Asking just too early would leave us waiting for the answer when it's time to ask.
      is_almost_over = start < refusal.until < start + cluster.round_trip()
      if start < refusal.bid.start + refusal_lifetime or is_almost_over {
        spare = spare.at_most(refusal.spare)
      } else if not is_obliging {
        rumor = spare.at_most(refusal.spare)
      }
    }

    Prospect { machine, spare, rumor, letdowns: @letdowns.get(machine) else 0, is_obliging }
  })
}

// Returns the position of the one to ask. `end_with` says when a machine with this much to spare
// would have the whole result, or gives none if that's too late.
//
// If every machine asked the quickest, they'd all be refused while the others stood idle. So each
// estimate is stretched at random, to as much as twice its length, and again for each letdown. An
// obliging machine is spared the luck, or rivals that had settled on one each would collide again.
// One that has said that it's busy until too late comes last, whatever the luck.
pub fn pick(
  prospects: [Prospect],
  start: Time,
  edit rng: Rng,
  end_with: fn(MachineId, Pace) -> Time?,
) -> Int? {
  var best: Int? = none, best_score = (true, F64.infinity())
  for at, prospect in prospects {
    hoped = end_with(prospect.machine, prospect.spare) else continue
    end = if prospect.rumor is some(rumor) { end_with(prospect.machine, rumor) } else { hoped }
    luck = if prospect.is_obliging { 1.0 } else { 1.0 + rng.float() }
    score = (end is none, F64((end else hoped) - start) * luck * F64(1 + prospect.letdowns))
    if score < best_score {
      best = at
      best_score = score
    }
  }

  best
}
