// Work that's worth more than all the rest that its machine could still save.
import random { Rng }
import ./builders { dead, done, down, leaver, running, survivor }
import ./outcomes { escaped, lost, preserved }
import ./scenario { Checkpoint, Conditions, FinishedResult, Machine, Outage, RunningTask, Scenario }

test "a result or task that's worth more than all the rest escapes if it could alone" (seed: u64) {
  var rng = random.new(seed)
  rate = rng.between(10, 100)
  survivors = List.filled_by(rng.between(1, 4), at => survivor("s{at}", rng.between(10, 100)))

  top_rate = min(rate, survivors.map(each => each.mb_per_second).max() else panic("there's one"))
  var results = List.filled_by(rng.between(1, 8), at => {
    size_mb = rng.between(1, top_rate << rng.below(5))
    done("r{at}", size_mb, rng.between(1, 100))
  })

  // It needs most of the time that's left once it's ready.
  seconds_left = if rng.below(3) == 0 { rng.between(1, 30) } else { 0 }
  size_mb = rng.between(top_rate * (32 - seconds_left), top_rate * (40 - seconds_left))
  var tasks = List<RunningTask>()
  if seconds_left > 0 {
    tasks.push(running("dear", size_mb, 1000, seconds_left))
  } else {
    results.push(done("dear", size_mb, 1000))
    tasks.push(running("minor", 1, 9, 9))
  }

  delay = rng.between(1, 4)
  setup = Scenario {
    notice_seconds: 40 + 2 * delay,
    machines: [leaver("home", results, tasks, rate: rate)] + survivors,
    network: Conditions { max_delay_seconds: delay },
  }

  expect not lost(setup, seed).has("home/dear")
}

// The cheap results take a while to send, and the cheap tasks a while to run. No survivor is as
// fast as the machine's own link, so its transfers overlap.
fn with_one_dear_task(edit rng: Rng) -> Scenario {
  survivors = List.filled_by(rng.between(2, 3), at => survivor("s{at}", rng.between(50, 70)))

  results = List.filled_by(rng.between(1, 2), at => {
    done("r{at}", rng.between(500, 2500), rng.between(1, 99))
  })

  var tasks = List.filled_by(rng.between(1, 4), at => {
    size_mb = rng.between(1, 1 << rng.below(6))
    running("t{at}", size_mb, 99, rng.between(1, 25))
  })

  top_rate = survivors.map(each => each.mb_per_second).max() else panic("there's one")
  seconds_left = rng.between(1, 20)
  size_mb = rng.between(1, top_rate * (40 - seconds_left))
  tasks.push(running("dear", size_mb, 1000, seconds_left))
  delay = rng.between(1, 4)
  Scenario {
    notice_seconds: 40 + 2 * delay,
    machines: [leaver("home", results, tasks)] + survivors,
    network: Conditions { max_delay_seconds: delay },
  }
}

test "a task that's worth more than all the rest escapes, however many others there are" (
  seed: u64,
) {
  var rng = random.new(seed)
  for _ in 0..20 {
    expect not lost(with_one_dear_task(edit rng), seed).has("home/dear")
  }
}

// The model's first bid may go to bayes, which is leaving too, or is down throughout.
fn with_bayes(is_leaving: Bool, results: [FinishedResult]) -> List<Machine> {
  [
    leaver("ada", results, rate: 200),
    if is_leaving { leaver("bayes") } else { dead(survivor("bayes", 100)) },
    survivor("harbor", 100),
  ]
}

test "a cheap result gives up the only survivor to one whose first bid failed" (seed: u64) {
  machines = with_bayes(each(true, false), [done("model", 3000, 36_000), done("cache", 11_000, 60)])
  expect escaped(Scenario { machines }, seed) == ["model@harbor"]
}

test "a cheap result that has had to make way goes to a slower survivor" {
  machines = with_bayes(each(true, false), [done("model", 7000, 36_000), done("cache", 5000, 60)])
  expect escaped(Scenario { machines: machines + [survivor("attic", 50)] }, 2)
    == ["model@harbor", "cache@attic"]
}

test "a cheap result doesn't take the link from one that stalled for a second" (seed: u64) {
  harbor = down(survivor("harbor", 100), 5, 6)
  machines = [leaver("ada", [done("model", 600, 36_000), done("cache", 11_000, 60)]), harbor]
  expect escaped(Scenario { machines }, seed).has("model@harbor")
}

// The first's checkpoint fits after the second's output, and finishing it too adds only 3 seconds.
test "nothing is dropped for a task's output while its checkpoint has time" (seed: u64) {
  checkpoint = Checkpoint { size_mb: 1, write_seconds: 1 }
  tasks = [running("x", 11, 23, 3, checkpoint), running("y", 46, 21, 14)]
  setup = Scenario { notice_seconds: 32, machines: [leaver("a", tasks: tasks), survivor("s", 3)] }
  expect preserved(setup, seed) == 41
}

// A bid gets through within a round trip of the outage's end, and its answer takes another.
test "a result that's worth more than all the rest escapes if its survivor is back in time" (
  seed: u64,
) {
  var rng = random.new(seed)
  for _ in 0..10 {
    (delay, back_at) = (rng.between(1, 3), rng.between(1, 40))
    var results = List.filled_by(rng.between(1, 8), at => {
      size_mb = rng.between(1, 100 << rng.below(7))
      done("r{at}", size_mb, rng.between(0, 1000))
    })

    size_mb = 100 * (120 - back_at - 4 * delay) - rng.below(1 << rng.below(11))
    results.push(done("dear", size_mb, 9000))
    machines = List.filled_by(rng.between(1, 3), at => {
      survivor("slow{at}", rng.between(10, 45))
    }) + [leaver("home", results), down(survivor("s", 100), 0, back_at)]

    setup = Scenario { machines, network: Conditions { max_delay_seconds: delay } }
    expect not lost(setup, seed).has("home/dear")
  }
}

type Setback = rival | evicted_copy | dead_survivor | own_outage | survivor_outage

// The dear result is worth just more than the rest, or far more, and may be less dense than any. It
// needs no more of the harbor than the setback leaves. The rest are large enough to be in its way.
fn with_setback(setback: Setback, edit rng: Rng) -> Scenario {
  (delay, from, length) = (rng.between(1, 3), rng.below(1 << rng.below(7)), rng.between(1, 8))
  var home = leaver("home", rate: 50 * rng.between(2, 5))
  var harbor = survivor("harbor", 100)
  var others = List<Machine>()
  outages = [Outage { from, until: from + length }]
  match setback {
    :rival => others.push(leaver("rival", rate: 200, notice_at: from))
    :evicted_copy => others.push(leaver("holder", rate: 1, notice_at: from))
    :dead_survivor => others.push(dead(survivor("dead", 100)))
    :own_outage => home.outages = outages
    :survivor_outage => harbor.outages = outages
  }

  // A silence is noticed within a delay and five seconds, and a bid may just miss an outage's end.
  lost_seconds = match setback {
    :rival | :evicted_copy => from + 3 * delay
    :dead_survivor => 8 * delay
    :own_outage | :survivor_outage => length + 5 + 7 * delay
  }

  // With our own link down, a slow survivor may be too slow to make up for it.
  if setback is not :own_outage and rng.below(2) == 0 {
    others.push(survivor("attic", rng.between(10, 60)))
  }

  home.results = List.filled_by(rng.between(1, 4), at => {
    size_mb = rng.between(1, 100 * (120 - 2 * delay))
    done("r{at}", size_mb, rng.between(0, 3000))
  })

  size_mb = rng.between(1, 100 * (120 - lost_seconds))
  cost_seconds = home.results.sum(each => Int(each.cost_seconds)) + 1 + 36_000 * rng.below(2)
  copy_on: Text? = if setback is :evicted_copy { "holder" } else { none }
  home.results.push(FinishedResult { ..done("dear", size_mb, cost_seconds), copy_on })
  Scenario { machines: [home, harbor] + others, network: Conditions { max_delay_seconds: delay } }
}

test "a result that's worth more than all the rest escapes after a setback, if there's time" (
  setback: Setback,
  seed: u64,
) {
  var rng = random.new(seed)
  for _ in 0..20 {
    expect not lost(with_setback(setback, edit rng), seed).has("home/dear")
  }
}
