// Chooses which tasks to finish and which results to send. A leaving machine asks again every
// second, so a plan is only a guess at what's best now, and promises nothing.
import ./units { Parcel }

// `megabytes` is how much remains to be sent, after `seconds_left` on the processor.
pub data Candidate { parcel: Parcel, megabytes: Int, seconds_left: Int }

// What the machine can hope for, if it wins all its bids.
pub data Outlook {
  seconds: Int,           // from the earliest that a new transfer could start, until the eviction
  total_rate: Int,        // of all its transfers together
  top_rate: Int,          // of any one transfer, since each goes to a single receiver
  booked_megabytes: Int,  // what earlier bids will still be sending in those seconds
}

pub fn Candidate.density(self) -> F64 { @parcel.density(@megabytes) }

// This is exact, where `density` can't tell two very large results apart.
fn Candidate.is_denser_than(self, other: Candidate) -> Bool {
  @parcel.cost * other.megabytes > other.parcel.cost * @megabytes
}

pub spec fn total_size(candidates: [Candidate]) -> Int { candidates.sum(each => each.megabytes) }

// They're all finished, and add up to no more than the room.
pub spec fn all_fit(candidates: [Candidate], room: Int) -> Bool {
  total_size(candidates) <= room
    and every each in candidates { each.seconds_left == 0 and each.megabytes > 0 }
}

// Returns the candidates to try for, with the tasks in the order in which to run them.
//
// This is a knapsack problem, and each greedy order has cases that fool it: a small, dense result
// can crowd out a precious one, and a long task several short ones. So it keeps the best of three.
pub fn best_greedy(candidates: [Candidate], outlook: Outlook) -> List<Candidate> {
  if outlook.top_rate <= 0 or outlook.seconds <= 0 { return [] }
  var by_density = copy candidates
  by_density.sort_with((a, b) => a.is_denser_than(b))
  by_cost = candidates.sorted_by(each => -each.parcel.cost)
  by_yield = candidates.sorted_by(each => -cost_per_second(each, outlook))
  var best = fill(by_density, outlook)
  for other in [fill(by_cost, outlook), fill(by_yield, outlook)] {
    if total_cost(other) > total_cost(best) { best = other }
  }

  best
}

// The finished ones, with the most computing time for each megabyte first.
pub fn in_bidding_order(chosen: [Candidate]) -> List<Candidate> {
  chosen.filter(each => each.seconds_left == 0).sorted_by(each => -each.density())
}

pub fn total_cost(chosen: [Candidate]) -> Int { chosen.sum(each => Int(each.parcel.cost)) }

// The computing time that it preserves, for each second that it takes to finish and send.
pub fn cost_per_second(candidate: Candidate, outlook: Outlook) -> F64 {
  sending = F64(candidate.megabytes) / F64(outlook.total_rate)
  F64(candidate.parcel.cost) / (F64(candidate.seconds_left) + sending)
}

// Takes each candidate that still fits.
pub fn fill(candidates: [Candidate], outlook: Outlook) -> List<Candidate> {
  spec room = outlook.total_rate * outlook.seconds - outlook.booked_megabytes
  spec is_one_link = outlook.top_rate == outlook.total_rate and outlook.top_rate > 0
  claim result == [] or total_size(result) <= room
  claim if is_one_link and outlook.booked_megabytes == 0 and all_fit(candidates, room) {
    result == candidates
  }

  var chosen = List<Candidate>(), load = Load(outlook)
  for each in candidates {
    load = load.plus(each, outlook) else continue
    chosen.push(each)
  }

  chosen
}

// What a plan asks of the processor and the link. Time on the link is counted in megabytes.
pub data Load { megabytes: Int, last_task_done: Int = 0, last_task_sent: Int = 0 }

pub fn Load.new(outlook: Outlook) -> Load { Load { megabytes: outlook.booked_megabytes } }

// The load with this candidate after the others, unless it doesn't fit.
pub fn Load.plus(self, next: Candidate, outlook: Outlook) -> Load? {
  link_closes = outlook.total_rate * outlook.seconds
  is_task = next.seconds_left > 0
  done = if is_task { @last_task_done + next.seconds_left } else { 0 }
  if done + next.megabytes.ceil_div(outlook.top_rate) > outlook.seconds { return none }
  megabytes = @megabytes + next.megabytes
  if megabytes > link_closes { return none }
  if not is_task { return Load { ..self, megabytes } }

  // A task's output waits for the task, and for the outputs of those before it.
  sent = max(@last_task_sent, done * outlook.total_rate) + next.megabytes
  if sent > link_closes {
    none
  } else {
    Load { megabytes, last_task_done: done, last_task_sent: sent }
  }
}
