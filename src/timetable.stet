// What a leaving machine can be sure to save, if nobody competes with it and nothing fails.
//
// A plan pools the survivors' bandwidth, though each result goes to one of them, so it can come to
// less than it hoped. A timetable counts on the fastest alone, and sends to it without a gap.
import random { Rng }
import ./booking { Booking }
import ./calendar
import ./pace { Pace }
import ./peers { Cluster }
import ./plan { Candidate, Outlook }
import ./units { MachineId, Time }

pub data Timetable { receiver: MachineId, rate: Int, results: List<Candidate> }

// `seconds` is the time in which data can be sent. There's no timetable for a machine with tasks.
pub fn draw_up(
  me: MachineId,
  cluster: Cluster,
  seconds: Int,
  candidates: [Candidate],
  edit rng: Rng,
) -> Timetable? {
  claim if cluster.capacities.size > 1 and candidates.all(each => each.seconds_left == 0) {
    result is not none
  }

  // It counts on the fastest survivor, and on no more than that one's room. If all the results fit
  // in that room, it has them all.
  claim if result is some(drawn_up) {
    drawn_up.receiver != me
      and drawn_up.rate == min(cluster.capacity(me), cluster.capacity(drawn_up.receiver))
      and every at, capacity in cluster.capacities {
        at == Int(me) or min(cluster.capacity(me), capacity) <= drawn_up.rate
      }
  }

  claim if result is some(drawn_up) and seconds > 0 {
    plan.total_size(drawn_up.results) <= drawn_up.rate * seconds
      and if plan.all_fit(candidates, drawn_up.rate * seconds) {
        is_permutation(drawn_up.results, candidates)
      }
  }

  if candidates.any(each => each.seconds_left > 0) { return none }

  // Machines that get notice together don't know it yet, so they mustn't all break ties alike.
  var others = cluster.others(me)
  rng.shuffle(edit others)
  receiver = try others.max_by(machine => min(cluster.capacity(me), cluster.capacity(machine)))
  rate = min(cluster.capacity(me), cluster.capacity(receiver))
  outlook = Outlook { seconds, total_rate: rate, top_rate: rate, booked_megabytes: 0 }
  results = plan.best_greedy(candidates, outlook).sorted_by(each => -each.density())
  Timetable { receiver, rate, results }
}

// What the machine's bookings leave of the timetable's bandwidth.
pub fn Timetable.spare(self, ours: [Booking]) -> Pace {
  calendar.left_by(ours.filter(each => each.route.receiver == @receiver), @rate)
}

// As much of that as it takes to send these megabytes. No other result may have it.
pub fn Timetable.kept(self, ours: [Booking], megabytes: Int, start: Time, deadline: Time) -> Pace {
  if megabytes == 0 { return Pace.steady(0) }
  var kept = @spare(ours)
  if kept.end_of(kept, megabytes, start, deadline) is some(end) { kept.change(end, 0) }
  kept
}
