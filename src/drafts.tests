// Makes scenarios from generated values.
import random { Rng }
import ./scenario { Checkpoint, Conditions, FinishedResult, Machine, Outage, RunningTask, Scenario }

// The numbers are small, so that links fill up and deadlines bite.
pub type Small = Int where 1 <= it <= 30
pub type Delay = Int where 1 <= it <= 4
pub type Rates = List<Small> where 1 <= it.size <= 4
type Load = List<(Small, Small, u16, Small?)> where it.size <= 6

// A load's items have two factors of a size, a cost, and a task's seconds left.
pub data Draft { rate: Small, notice_at: Small?, load: Load, outage: (Small, Small)? }
pub type Drafts = List<Draft> where it.size <= 5
pub data Weather { delay: Delay, loss: Small?, stalls: Small? }

// Draws a number up to a limit that's drawn too, so that small and large ones are mixed.
pub fn up_to(most: Int, edit rng: Rng) -> Int { rng.between(1, max(most >> rng.below(5), 1)) }

fn machine_of(name: Str, draft: Draft) -> Machine {
  var results = List<FinishedResult>(), tasks = List<RunningTask>()
  for at, (width, height, cost, left) in draft.load {
    size_mb = width * height
    if left is some(seconds_left) {
      cost_seconds = Int(cost) + seconds_left
      tasks.push(RunningTask { name: "w{at}", size_mb, cost_seconds, seconds_left })
    } else {
      results.push(FinishedResult { name: "w{at}", size_mb, cost_seconds: cost })
    }
  }

  var outages = List<Outage>()
  if draft.outage is some((from, length)) { outages.push(Outage { from, until: from + length }) }
  var machine = Machine { name, mb_per_second: draft.rate, results, tasks, outages }
  if draft.notice_at is some(second) { machine.notice_at = second - 1 }
  machine
}

// Every scenario has a machine that leaves and one that stays, and then any others.
pub fn scenario_of(leaver: Draft, survivor: Draft, others: [Draft], weather: Weather) -> Scenario {
  drafts = [Draft { ..leaver, notice_at: 1 }, Draft { ..survivor, notice_at: none }] + others
  Scenario {
    notice_seconds: 40,
    machines: List.filled_by(drafts.size, at => machine_of("m{at}", drafts[at])),
    network: Conditions {
      max_delay_seconds: weather.delay,
      loss_percent: 2 * (weather.loss else 0),
      stall_percent: weather.stalls else 0,
      max_stall_seconds: 4,
    },
  }
}

// Gives most of the tasks a checkpoint. Some tasks become too long to finish, and some have only
// just begun, so that theirs would keep nothing.
pub fn with_checkpoints(take setup: Scenario, seed: u64) -> Scenario {
  var rng = random.new(seed)
  for edit machine in setup.machines {
    for edit task in machine.tasks {
      if rng.below(5) == 0 { continue }
      size_mb = rng.between(1, 20) * rng.between(1, 20)
      seconds_left = task.seconds_left + 40 * rng.below(2)
      done = if rng.below(8) == 0 { 0 } else { task.cost_seconds }
      checkpoint = Checkpoint { size_mb, write_seconds: rng.between(1, 12) }
      task = RunningTask { ..task, cost_seconds: done + seconds_left, seconds_left, checkpoint }
    }
  }

  setup
}

// Gives about half of the results a copy on another machine, which may get notice too.
pub fn with_copies(take setup: Scenario, seed: u64) -> Scenario {
  var rng = random.new(seed)
  names = setup.machines.map(machine => machine.name)
  for edit machine in setup.machines {
    others = names.filter(name => name != machine.name)
    for edit each in machine.results {
      if rng.below(2) == 0 { each.copy_on = others[rng.below(others.size)] }
    }
  }

  setup
}
