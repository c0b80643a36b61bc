// Short ways to write a scenario's machines, results and tasks.
import ./scenario { Checkpoint, FinishedResult, Machine, Outage, RunningTask }
import ./units { Megabytes, PositiveSeconds, Rate, Seconds }

pub fn done(name: Str, size_mb: Megabytes, cost_seconds: Seconds) -> FinishedResult {
  FinishedResult { name, size_mb, cost_seconds }
}

pub fn running(
  name: Str,
  size_mb: Megabytes,
  cost_seconds: Seconds,
  seconds_left: PositiveSeconds,
  checkpoint: Checkpoint? = none,
) -> RunningTask {
  RunningTask { name, size_mb, cost_seconds, seconds_left, checkpoint }
}

pub fn leaver(
  name: Str,
  results: [FinishedResult] = [],
  tasks: [RunningTask] = [],
  rate: Rate = 100,
  notice_at: Seconds = 0,
) -> Machine {
  Machine { name, mb_per_second: rate, notice_at, results, tasks }
}

pub fn survivor(name: Str, rate: Rate) -> Machine { Machine { name, mb_per_second: rate } }

// They're called s0, s1 and so on.
pub fn survivors_at(rates: [Int]) -> List<Machine> {
  List.filled_by(rates.size, at => survivor("s{at}", rates[at]))
}

// The same machine, with an outage in the seconds `from..until`.
pub fn down(machine: Machine, from: Seconds, until: Seconds) -> Machine {
  Machine { ..machine, outages: machine.outages + [Outage { from, until }] }
}

// The end of an outage that never ends.
pub const for_good = units.largest

pub fn dead(machine: Machine, from: Seconds = 0) -> Machine { down(machine, from, for_good) }
