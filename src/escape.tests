// Machines that never sent anything would keep all the other rules. These tests check, on generated
// scenarios, that results do escape when there's room for them.
import random { Rng }
import ./builders { dead, done, down, leaver, running, survivor, survivors_at }
import ./drafts { Delay, Draft, Drafts, Rates, Small, Weather, scenario_of }
import ./generate { Recipe }
import ./outcomes { lost, preserved }
import ./scenario { Conditions, FinishedResult, Machine, Outage, RunningTask, Scenario }

fn clear(delay: Delay) -> Weather { Weather { delay, loss: none, stalls: none } }

test "a lone result or task escapes if it possibly could, to the last megabyte" (
  rate: Small,
  survivor_rates: Rates,
  seconds_left: Small?,
  seconds_to_send: Small,
  cost: u16,
  delay: Delay,
  seed: u64,
) {
  most = min(rate, survivor_rates.max() else panic("there's a survivor")) * seconds_to_send
  size_mb = each(1, most, most + 1)
  var home = leaver("home", rate: rate, notice_at: 7)
  if seconds_left is some(left) {
    home.tasks = [running("x", size_mb, Int(cost) + left, left)]
  } else {
    home.results = [done("x", size_mb, cost)]
  }

  survivors = survivors_at(survivor_rates.map(each => Int(each)))
  setup = Scenario {
    notice_seconds: Int(seconds_left else 0) + 2 * delay + seconds_to_send,
    machines: survivors + [home],
    network: Conditions { max_delay_seconds: delay },
  }

  expect lost(setup, seed).is_empty() == (size_mb <= most)
}

type Lengths = List<(Small, u16)> where it.size <= 8

test "results that fill the link exactly all escape" (
  rate: Small,
  lengths: Lengths,
  delay: Delay,
  seed: u64,
) {
  results = List.filled_by(lengths.size, at => done("r{at}", rate * lengths[at].0, lengths[at].1))

  setup = Scenario {
    notice_seconds: 2 * delay + lengths.sum(each => Int(each.0)),
    machines: [leaver("home", results, rate: rate), survivor("safe", rate)],
    network: Conditions { max_delay_seconds: delay },
  }

  expect lost(setup, seed) == []
}

// The time to finish, bargain for and send everything, one at a time, to the slowest survivor.
fn seconds_in_turn(setup: Scenario) -> Int {
  rates = setup.machines.filter(each => each.notice_at is none).map(each => Int(each.mb_per_second))
  slowest = rates.min() else panic("there's a survivor")
  setup.works().sum(work => {
    rate = min(slowest, setup.machines[Int(work.home)].mb_per_second)
    work.seconds_left + 2 * setup.network.max_delay_seconds + work.parcel.size.ceil_div(rate)
  })
}

// Just that time isn't always enough where machines compete. But a result is kept waiting only
// while others use the bandwidth that it needs, so twice that is. `extra` is for what goes wrong.
fn with_room(setup: Scenario, extra: Int) -> Scenario {
  Scenario { ..setup, notice_seconds: 2 * seconds_in_turn(setup) + extra }
}

test "with room for it, everything escapes from machines that get notice together" (
  leaving: Draft,
  staying: Draft,
  others: Drafts,
  delay: Delay,
  seed: u64,
) {
  var setup = scenario_of(leaving, staying, others, clear(delay))
  for edit machine in setup.machines {
    machine.outages = []
    if machine.notice_at is not none { machine.notice_at = 0 }
  }

  // It takes one delay to learn who else is leaving.
  expect lost(with_room(setup, extra: delay), seed) == []
}

test "with room for it, everything escapes despite outages, and holders that get notice too" (
  leaving: Draft,
  staying: Draft,
  others: Drafts,
  delay: Delay,
  seed: u64,
) {
  // Every notice has come and every outage has ended by 60 s, and a silence is noticed within 10.
  setup = scenario_of(leaving, staying, others, clear(delay))
  expect lost(with_room(setup, extra: 70), seed) == []
}

// The waste that's ruled out for a simple scenario (room.tests) mustn't come back with a task.
test "with a task to finish too, a slow transfer doesn't strand a costly result" (seed: u64) {
  results = [done("metrics", 120, 3600), done("model", 10_700, 36_000), done("cache", 900, 60)]
  tasks = [running("sweep", 10, 30, 30)]
  machines = [leaver("home", results, tasks), survivor("fast", 100), survivor("slow", 60)]

  expect not lost(Scenario { machines }, seed).has("home/model")
}

test "a result or task that's worth more than all the rest escapes if it could alone" (seed: u64) {
  var rng = random.new(seed)
  rate = rng.between(10, 100)
  survivors = List.filled_by(rng.between(1, 4), at => survivor("s{at}", rng.between(10, 100)))

  top_rate = min(rate, survivors.map(each => each.mb_per_second).max() else panic("there's one"))
  var results = List.filled_by(rng.between(1, 8), at => {
    size_mb = rng.between(1, top_rate << rng.below(5))
    done("r{at}", size_mb, rng.between(1, 100))
  })

  // It needs most of the time that's left once it's ready.
  seconds_left = if rng.below(3) == 0 { rng.between(1, 30) } else { 0 }
  size_mb = rng.between(top_rate * (32 - seconds_left), top_rate * (40 - seconds_left))
  var tasks = List<RunningTask>()
  if seconds_left > 0 {
    tasks.push(running("dear", size_mb, 1000, seconds_left))
  } else {
    results.push(done("dear", size_mb, 1000))
    tasks.push(running("minor", 1, 9, 9))
  }

  delay = rng.between(1, 4)
  setup = Scenario {
    notice_seconds: 40 + 2 * delay,
    machines: [leaver("home", results, tasks, rate: rate)] + survivors,
    network: Conditions { max_delay_seconds: delay },
  }

  expect not lost(setup, seed).has("home/dear")
}

// The cache leaves the training run 40 MB/s, which is enough only if it's run before the sweep.
test "a cheap task doesn't keep the processor until it's too late for a costly one" (seed: u64) {
  results = [done("cache", 4500, 60)]
  tasks = [running("training", 3000, 36_000, 10), running("sweep", 5, 110, 53)]
  machines = [leaver("home", results, tasks), survivor("s", 60), survivor("t", 60)]

  expect lost(Scenario { machines }, seed) == []
}

// The cheap results take a while to send, and the cheap tasks a while to run. No survivor is as
// fast as the machine's own link, so its transfers overlap.
fn with_one_dear_task(edit rng: Rng) -> Scenario {
  survivors = List.filled_by(rng.between(2, 3), at => survivor("s{at}", rng.between(50, 70)))

  results = List.filled_by(rng.between(1, 2), at => {
    done("r{at}", rng.between(500, 2500), rng.between(1, 99))
  })

  var tasks = List.filled_by(rng.between(1, 4), at => {
    size_mb = rng.between(1, 1 << rng.below(6))
    running("t{at}", size_mb, 99, rng.between(1, 25))
  })

  top_rate = survivors.map(each => each.mb_per_second).max() else panic("there's one")
  seconds_left = rng.between(1, 20)
  size_mb = rng.between(1, top_rate * (40 - seconds_left))
  tasks.push(running("dear", size_mb, 1000, seconds_left))
  delay = rng.between(1, 4)
  Scenario {
    notice_seconds: 40 + 2 * delay,
    machines: [leaver("home", results, tasks)] + survivors,
    network: Conditions { max_delay_seconds: delay },
  }
}

test "a task that's worth more than all the rest escapes, however many others there are" (
  seed: u64,
) {
  var rng = random.new(seed)
  for _ in 0..20 {
    expect not lost(with_one_dear_task(edit rng), seed).has("home/dear")
  }
}

// The survivor is cut off until the holder's notice, by when the holder has all of x. Then it has
// room for both machines, and y needs all but four round trips of the time that's left.
test "a result that two machines hold takes the bandwidth of only one" (seed: u64) {
  var rng = random.new(seed)
  rate = rng.between(1, 100)
  delay = rng.between(1, 3)
  seconds = rng.between(5, 25)
  notice_at = 4 * delay + seconds + rng.between(2, 6)
  results = [
    done("x", rate * seconds, 9000),
    done("y", rate * (120 - notice_at - 8 * delay), rng.between(0, 9000)),
  ]

  machines = [
    leaver("home", results, rate: rate),
    leaver("holder", rate: rate, notice_at: notice_at),
    down(survivor("s", rate * rng.between(2, 4)), 0, notice_at),
  ]

  expect lost(Scenario { machines, network: Conditions { max_delay_seconds: delay } }, seed) == []
}

// Each survivor takes more than half of the machine's link, and neither has room for both results.
test "a result escapes if what another leaves of their own link would carry it" (seed: u64) {
  var rng = random.new(seed)
  survivor_rate = rng.between(2, 100)
  left_over = rng.between(1, survivor_rate - 1)
  delay = rng.between(1, 4)
  seconds = rng.between(1, 60)
  most = left_over * seconds + survivor_rate * (120 - 2 * delay - seconds)
  size_mb = each(most, most + 1)
  results = [done("first", survivor_rate * seconds, 9000), done("second", size_mb, 60)]
  machines = [
    leaver("home", results, rate: survivor_rate + left_over),
    survivor("s", survivor_rate),
    survivor("t", survivor_rate),
  ]

  setup = Scenario { machines, network: Conditions { max_delay_seconds: delay } }
  expect lost(setup, seed).is_empty() == (size_mb == most)
}

// A bid gets through within a round trip of the outage's end, and its answer takes another.
test "a result that's worth more than all the rest escapes if its survivor is back in time" (
  seed: u64,
) {
  var rng = random.new(seed)
  for _ in 0..10 {
    (delay, back_at) = (rng.between(1, 3), rng.between(1, 40))
    var results = List.filled_by(rng.between(1, 8), at => {
      size_mb = rng.between(1, 100 << rng.below(7))
      done("r{at}", size_mb, rng.between(0, 1000))
    })

    size_mb = 100 * (120 - back_at - 4 * delay) - rng.below(1 << rng.below(11))
    results.push(done("dear", size_mb, 9000))
    machines = List.filled_by(rng.between(1, 3), at => {
      survivor("slow{at}", rng.between(10, 45))
    }) + [leaver("home", results), down(survivor("s", 100), 0, back_at)]

    setup = Scenario { machines, network: Conditions { max_delay_seconds: delay } }
    expect not lost(setup, seed).has("home/dear")
  }
}

type Setback = rival | evicted_copy | dead_survivor | own_outage | survivor_outage

// The dear result is worth just more than the rest, or far more, and may be less dense than any. It
// needs no more of the harbor than the setback leaves. The rest are large enough to be in its way.
fn with_setback(setback: Setback, edit rng: Rng) -> Scenario {
  (delay, from, length) = (rng.between(1, 3), rng.below(1 << rng.below(7)), rng.between(1, 8))
  var home = leaver("home", rate: 50 * rng.between(2, 5))
  var harbor = survivor("harbor", 100)
  var others = List<Machine>()
  outages = [Outage { from, until: from + length }]
  match setback {
    :rival => others.push(leaver("rival", rate: 200, notice_at: from))
    :evicted_copy => others.push(leaver("holder", rate: 1, notice_at: from))
    :dead_survivor => others.push(dead(survivor("dead", 100)))
    :own_outage => home.outages = outages
    :survivor_outage => harbor.outages = outages
  }

  // A silence is noticed within a delay and five seconds, and a bid may just miss an outage's end.
  lost_seconds = match setback {
    :rival | :evicted_copy => from + 3 * delay
    :dead_survivor => 8 * delay
    :own_outage | :survivor_outage => length + 5 + 7 * delay
  }

  // With our own link down, a slow survivor may be too slow to make up for it.
  if setback is not :own_outage and rng.below(2) == 0 {
    others.push(survivor("attic", rng.between(10, 60)))
  }

  home.results = List.filled_by(rng.between(1, 4), at => {
    size_mb = rng.between(1, 100 * (120 - 2 * delay))
    done("r{at}", size_mb, rng.between(0, 3000))
  })

  size_mb = rng.between(1, 100 * (120 - lost_seconds))
  cost_seconds = home.results.sum(each => Int(each.cost_seconds)) + 1 + 36_000 * rng.below(2)
  copy_on: Text? = if setback is :evicted_copy { "holder" } else { none }
  home.results.push(FinishedResult { ..done("dear", size_mb, cost_seconds), copy_on })
  Scenario { machines: [home, harbor] + others, network: Conditions { max_delay_seconds: delay } }
}

test "a result that's worth more than all the rest escapes after a setback, if there's time" (
  setback: Setback,
  seed: u64,
) {
  var rng = random.new(seed)
  for _ in 0..20 {
    expect not lost(with_setback(setback, edit rng), seed).has("home/dear")
  }
}

// One scenario's outcome turns on luck, so a change to the rules is judged by the total of many.
// Each recipe has a floor, in seconds. Luck still moves its total by half a percent, so the floor
// of all together is the tight one.
test "over many generated scenarios, the computing time preserved hasn't fallen" {
  set_time_limit(120s)
  floors: List<(Recipe, Int)> = [
    (Recipe {}, 24_960_900),
    (Recipe { leaving: 6, staying: 6, spread: 60 }, 53_521_200),
    (Recipe { leaving: 1, staying: 3, results: 12, loss: 15, stalls: 5 }, 14_957_460),
    (Recipe { results: 15, tasks: 0, delay: 3, loss: 0, stalls: 0 }, 53_183_880),
    (Recipe { checkpoints: 100 }, 27_430_000),
    (Recipe { leaving: 10, staying: 1 }, 58_950_000),
  ]

  var total = 0
  for (recipe, floor) in floors {
    seconds = List
      .filled_by(200, at => u64(at))
      .sum(seed => { preserved(generate.from(Recipe { ..recipe, seed }), seed) })

    expect seconds >= floor
    total += seconds
  }

  expect total >= 234_156_332
}
