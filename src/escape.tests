// Machines that never sent anything would keep all the other rules. These tests check, on generated
// scenarios, that results do escape when there's room for them.
import random { Rng }
import ./builders { dead, done, down, leaver, running, survivor, survivors_at }
import ./drafts { Delay, Draft, Drafts, Rates, Small, Weather, scenario_of }
import ./generate { Recipe }
import ./outcomes { lost, preserved }
import ./scenario { Conditions, FinishedResult, Machine, Outage, RunningTask, Scenario }

fn clear(delay: Delay) -> Weather { Weather { delay, loss: none, stalls: none } }

test "a lone result or task escapes if it possibly could, to the last megabyte" (
  rate: Small,
  survivor_rates: Rates,
  seconds_left: Small?,
  seconds_to_send: Small,
  cost: u16,
  delay: Delay,
  seed: u64,
) {
  most = min(rate, survivor_rates.max() else panic("there's a survivor")) * seconds_to_send
  size_mb = each(1, most, most + 1)
  var home = leaver("home", rate: rate, notice_at: 7)
  if seconds_left is some(left) {
    home.tasks = [running("x", size_mb, Int(cost) + left, left)]
  } else {
    home.results = [done("x", size_mb, cost)]
  }

  survivors = survivors_at(survivor_rates.map(each => Int(each)))
  setup = Scenario {
    notice_seconds: Int(seconds_left else 0) + 2 * delay + seconds_to_send,
    machines: survivors + [home],
    network: Conditions { max_delay_seconds: delay },
  }

  expect lost(setup, seed).is_empty() == (size_mb <= most)
}

type Lengths = List<(Small, u16)> where it.size <= 8

test "results that fill the link exactly all escape" (
  rate: Small,
  lengths: Lengths,
  delay: Delay,
  seed: u64,
) {
  results = List.filled_by(lengths.size, at => done("r{at}", rate * lengths[at].0, lengths[at].1))

  setup = Scenario {
    notice_seconds: 2 * delay + lengths.sum(each => Int(each.0)),
    machines: [leaver("home", results, rate: rate), survivor("safe", rate)],
    network: Conditions { max_delay_seconds: delay },
  }

  expect lost(setup, seed) == []
}

// The time to finish, bargain for and send everything, one at a time, to the slowest survivor.
fn seconds_in_turn(setup: Scenario) -> Int {
  rates = setup.machines.filter(each => each.notice_at is none).map(each => Int(each.mb_per_second))
  slowest = rates.min() else panic("there's a survivor")
  setup.works().sum(work => {
    rate = min(slowest, setup.machines[Int(work.home)].mb_per_second)
    work.seconds_left + 2 * setup.network.max_delay_seconds + work.parcel.size.ceil_div(rate)
  })
}

// Just that time isn't always enough where machines compete. But a result is kept waiting only
// while others use the bandwidth that it needs, so twice that is. `extra` is for what goes wrong.
fn with_room(setup: Scenario, extra: Int) -> Scenario {
  Scenario { ..setup, notice_seconds: 2 * seconds_in_turn(setup) + extra }
}

test "with room for it, everything escapes from machines that get notice together" (
  leaving: Draft,
  staying: Draft,
  others: Drafts,
  delay: Delay,
  seed: u64,
) {
  var setup = scenario_of(leaving, staying, others, clear(delay))
  for edit machine in setup.machines {
    machine.outages = []
    if machine.notice_at is not none { machine.notice_at = 0 }
  }

  // It takes one delay to learn who else is leaving.
  expect lost(with_room(setup, extra: delay), seed) == []
}

test "with room for it, everything escapes despite outages, and holders that get notice too" (
  leaving: Draft,
  staying: Draft,
  others: Drafts,
  delay: Delay,
  seed: u64,
) {
  // Every notice has come and every outage has ended by 60 s, and a silence is noticed within 10.
  setup = scenario_of(leaving, staying, others, clear(delay))
  expect lost(with_room(setup, extra: 70), seed) == []
}

// The waste that's ruled out for a simple scenario (room.tests) mustn't come back with a task.
test "with a task to finish too, a slow transfer doesn't strand a costly result" (seed: u64) {
  results = [done("metrics", 120, 3600), done("model", 10_700, 36_000), done("cache", 900, 60)]
  tasks = [running("sweep", 10, 30, 30)]
  machines = [leaver("home", results, tasks), survivor("fast", 100), survivor("slow", 60)]

  expect not lost(Scenario { machines }, seed).has("home/model")
}

test "a result or task that's worth more than all the rest escapes if it could alone" (seed: u64) {
  var rng = random.new(seed)
  rate = rng.between(10, 100)
  survivors = List.filled_by(rng.between(1, 4), at => survivor("s{at}", rng.between(10, 100)))

  top_rate = min(rate, survivors.map(each => each.mb_per_second).max() else panic("there's one"))
  var results = List.filled_by(rng.between(1, 8), at => {
    size_mb = rng.between(1, top_rate << rng.below(5))
    done("r{at}", size_mb, rng.between(1, 100))
  })

  // It needs most of the time that's left once it's ready.
  seconds_left = if rng.below(3) == 0 { rng.between(1, 30) } else { 0 }
  size_mb = rng.between(top_rate * (32 - seconds_left), top_rate * (40 - seconds_left))
  var tasks = List<RunningTask>()
  if seconds_left > 0 {
    tasks.push(running("dear", size_mb, 1000, seconds_left))
  } else {
    results.push(done("dear", size_mb, 1000))
    tasks.push(running("minor", 1, 9, 9))
  }

  delay = rng.between(1, 4)
  setup = Scenario {
    notice_seconds: 40 + 2 * delay,
    machines: [leaver("home", results, tasks, rate: rate)] + survivors,
    network: Conditions { max_delay_seconds: delay },
  }

  expect not lost(setup, seed).has("home/dear")
}

// The cache leaves the training run 40 MB/s, which is enough only if it's run before the sweep.
test "a cheap task doesn't keep the processor until it's too late for a costly one" (seed: u64) {
  results = [done("cache", 4500, 60)]
  tasks = [running("training", 3000, 36_000, 10), running("sweep", 5, 110, 53)]
  machines = [leaver("home", results, tasks), survivor("s", 60), survivor("t", 60)]

  expect lost(Scenario { machines }, seed) == []
}

// The cheap results take a while to send, and the cheap tasks a while to run. No survivor is as
// fast as the machine's own link, so its transfers overlap.
fn with_one_dear_task(edit rng: Rng) -> Scenario {
  survivors = List.filled_by(rng.between(2, 3), at => survivor("s{at}", rng.between(50, 70)))

  results = List.filled_by(rng.between(1, 2), at => {
    done("r{at}", rng.between(500, 2500), rng.between(1, 99))
  })

  var tasks = List.filled_by(rng.between(1, 4), at => {
    size_mb = rng.between(1, 1 << rng.below(6))
    running("t{at}", size_mb, 99, rng.between(1, 25))
  })

  top_rate = survivors.map(each => each.mb_per_second).max() else panic("there's one")
  seconds_left = rng.between(1, 20)
  size_mb = rng.between(1, top_rate * (40 - seconds_left))
  tasks.push(running("dear", size_mb, 1000, seconds_left))
  delay = rng.between(1, 4)
  Scenario {
    notice_seconds: 40 + 2 * delay,
    machines: [leaver("home", results, tasks)] + survivors,
    network: Conditions { max_delay_seconds: delay },
  }
}

test "a task that's worth more than all the rest escapes, however many others there are" (
  seed: u64,
) {
  var rng = random.new(seed)
  for _ in 0..20 {
    expect not lost(with_one_dear_task(edit rng), seed).has("home/dear")
  }
}

// Its one result is worth more than any other, and fills a link of 100 MB/s almost to the end.
fn hog(name: Str, delay: Int) -> Machine {
  size_mb = 100 * (120 - 4 * delay)
  results = [done("precious", size_mb, 1_000_000)]
  leaver(name, results)
}

test "a result that has lost the only survivor that could take it lets another go" (seed: u64) {
  results = [done("model", 7000, 9000), done("embeddings", each(4000, 5000), 8000)]
  machines = [hog("rival", 1), leaver("home", results), survivor("fast", 100), survivor("slow", 50)]

  expect lost(Scenario { machines }, seed) == ["home/model"]
}

test "a machine that's refused for a long time turns to a slower survivor" (seed: u64) {
  results = [done("model", 2000, 9000)]
  machines = [hog("rival", 5), leaver("home", results), survivor("fast", 100), survivor("slow", 50)]

  expect lost(Scenario { machines, network: Conditions { max_delay_seconds: 5 } }, seed) == []
}

// The fast survivor is free from about 112 s, and a bid for just before then is answered too late.
test "a machine that waits for a busy survivor doesn't miss its turn" (seed: u64) {
  results = [done("x", 552, 5420)]
  machines = [hog("rival", 5), leaver("home", results), survivor("fast", 100), survivor("slow", 7)]

  expect lost(Scenario { machines, network: Conditions { max_delay_seconds: 5 } }, seed) == []
}

// The dear result is too large for the slow survivor, and the rest need up to 80 seconds of it.
test "what a slow survivor has room for escapes, when a rival has won the fast one" (seed: u64) {
  var rng = random.new(seed)
  for _ in 0..20 {
    slow_rate = rng.between(20, 60)
    count = rng.between(1, 3)
    var results = List.filled_by(count, at => {
      size_mb = slow_rate * rng.between(60, 80) / count
      done("r{at}", size_mb, rng.between(1, 1000))
    })

    size_mb = rng.between(120 * slow_rate, 11_000)
    results.push(done("dear", size_mb, rng.between(1000, 9000)))
    delay = rng.between(1, 2)
    machines = [
      hog("rival", delay),
      leaver("home", results),
      survivor("fast", 100),
      survivor("slow", slow_rate),
    ]

    setup = Scenario { machines, network: Conditions { max_delay_seconds: delay } }
    expect lost(setup, seed) == ["home/dear"]
  }
}

// It may take three round trips to rule out each rival and its survivor.
test "a result goes to an idle survivor, however many faster ones are busy" (seed: u64) {
  var rng = random.new(seed)
  for _ in 0..20 {
    delay = rng.between(1, 6)
    rivals = rng.between(1, 12 / delay)
    slow_rate = rng.between(5, 60)
    size_mb = rng.between(1, slow_rate * (120 - 2 * delay * (1 + 3 * rivals)))
    results = [done("x", size_mb, rng.between(0, 9000))]
    var machines: List<Machine> = [leaver("home", results), survivor("slow", slow_rate)]

    for at in 0..rivals {
      machines += [hog("rival{at}", delay), survivor("fast{at}", 100)]
    }

    setup = Scenario { machines, network: Conditions { max_delay_seconds: delay } }
    expect not lost(setup, seed).has("home/x")
  }
}

// The survivor is cut off until the holder's notice, by when the holder has all of x. Then it has
// room for both machines, and y needs all but four round trips of the time that's left.
test "a result that two machines hold takes the bandwidth of only one" (seed: u64) {
  var rng = random.new(seed)
  rate = rng.between(1, 100)
  delay = rng.between(1, 3)
  seconds = rng.between(5, 25)
  notice_at = 4 * delay + seconds + rng.between(2, 6)
  results = [
    done("x", rate * seconds, 9000),
    done("y", rate * (120 - notice_at - 8 * delay), rng.between(0, 9000)),
  ]

  machines = [
    leaver("home", results, rate: rate),
    leaver("holder", rate: rate, notice_at: notice_at),
    down(survivor("s", rate * rng.between(2, 4)), 0, notice_at),
  ]

  expect lost(Scenario { machines, network: Conditions { max_delay_seconds: delay } }, seed) == []
}

// The rival is faster than the machine, so it asks the survivor, and it's too dear to be outbid.
test "a result escapes if what a rival leaves of a survivor would carry it" (seed: u64) {
  var rng = random.new(seed)
  rate = rng.between(2, 100)
  rival_rate = rate + rng.between(1, 50)
  left_over = rng.between(1, rate - 1)
  delay = rng.between(1, 4)
  notice_at = delay + rng.between(1, 5)
  rival_size = rng.between(20 * rival_rate, 100 * rival_rate)
  var most = 0
  for second in notice_at..notice_at + 120 - 2 * delay {
    taken = (rival_size - rival_rate * second).clamp(0, rival_rate)
    most += min(rate, rival_rate + left_over - taken)
  }

  size_mb = each(most, most + 1)
  results = [done("x", size_mb, 60)]
  theirs = [done("x", rival_size, 9000)]
  machines = [
    leaver("home", results, rate: rate, notice_at: notice_at),
    leaver("rival", theirs, rate: rival_rate),
    survivor("s", rival_rate + left_over),
  ]

  setup = Scenario { machines, network: Conditions { max_delay_seconds: delay } }
  expect lost(setup, seed).is_empty() == (size_mb == most)
}

// Each survivor takes more than half of the machine's link, and neither has room for both results.
test "a result escapes if what another leaves of their own link would carry it" (seed: u64) {
  var rng = random.new(seed)
  survivor_rate = rng.between(2, 100)
  left_over = rng.between(1, survivor_rate - 1)
  delay = rng.between(1, 4)
  seconds = rng.between(1, 60)
  most = left_over * seconds + survivor_rate * (120 - 2 * delay - seconds)
  size_mb = each(most, most + 1)
  results = [done("first", survivor_rate * seconds, 9000), done("second", size_mb, 60)]
  machines = [
    leaver("home", results, rate: survivor_rate + left_over),
    survivor("s", survivor_rate),
    survivor("t", survivor_rate),
  ]

  setup = Scenario { machines, network: Conditions { max_delay_seconds: delay } }
  expect lost(setup, seed).is_empty() == (size_mb == most)
}

// The dear result is too large for the slow survivor. It takes three round trips to rule out each
// dead one, and the rest need all the time that's left after that.
test "what a slow survivor has room for escapes, when the fast ones are dead" (seed: u64) {
  var rng = random.new(seed)
  for _ in 0..10 {
    (slow_rate, delay, dead_count) = (rng.between(20, 60), rng.between(1, 3), rng.between(1, 3))
    room = slow_rate * (120 - 2 * delay * (1 + 3 * dead_count))
    count = rng.between(1, 4)
    var results = List.filled_by(count, at => done("r{at}", room / count, rng.between(1, 1000)))

    size_mb = rng.between(120 * slow_rate, 11_000)
    results.push(done("dear", size_mb, rng.between(1000, 9000)))
    machines = List.filled_by(dead_count, at => dead(survivor("dead{at}", 100)))
      + [leaver("home", results), survivor("slow", slow_rate)]

    setup = Scenario { machines, network: Conditions { max_delay_seconds: delay } }
    expect lost(setup, seed) == ["home/dear"]
  }
}

// A bid gets through within a round trip of the outage's end, and its answer takes another.
test "a result that's worth more than all the rest escapes if its survivor is back in time" (
  seed: u64,
) {
  var rng = random.new(seed)
  for _ in 0..10 {
    (delay, back_at) = (rng.between(1, 3), rng.between(1, 40))
    var results = List.filled_by(rng.between(1, 8), at => {
      size_mb = rng.between(1, 100 << rng.below(7))
      done("r{at}", size_mb, rng.between(0, 1000))
    })

    size_mb = 100 * (120 - back_at - 4 * delay) - rng.below(1 << rng.below(11))
    results.push(done("dear", size_mb, 9000))
    machines = List.filled_by(rng.between(1, 3), at => {
      survivor("slow{at}", rng.between(10, 45))
    }) + [leaver("home", results), down(survivor("s", 100), 0, back_at)]

    setup = Scenario { machines, network: Conditions { max_delay_seconds: delay } }
    expect not lost(setup, seed).has("home/dear")
  }
}

type Setback = rival | evicted_copy | dead_survivor | own_outage | survivor_outage

// The dear result is worth just more than the rest, or far more, and may be less dense than any. It
// needs no more of the harbor than the setback leaves. The rest are large enough to be in its way.
fn with_setback(setback: Setback, edit rng: Rng) -> Scenario {
  (delay, from, length) = (rng.between(1, 3), rng.below(1 << rng.below(7)), rng.between(1, 8))
  var home = leaver("home", rate: 50 * rng.between(2, 5))
  var harbor = survivor("harbor", 100)
  var others = List<Machine>()
  outages = [Outage { from, until: from + length }]
  match setback {
    :rival => others.push(leaver("rival", rate: 200, notice_at: from))
    :evicted_copy => others.push(leaver("holder", rate: 1, notice_at: from))
    :dead_survivor => others.push(dead(survivor("dead", 100)))
    :own_outage => home.outages = outages
    :survivor_outage => harbor.outages = outages
  }

  // A silence is noticed within a delay and five seconds, and a bid may just miss an outage's end.
  lost_seconds = match setback {
    :rival | :evicted_copy => from + 3 * delay
    :dead_survivor => 8 * delay
    :own_outage | :survivor_outage => length + 5 + 7 * delay
  }

  // With our own link down, a slow survivor may be too slow to make up for it.
  if setback is not :own_outage and rng.below(2) == 0 {
    others.push(survivor("attic", rng.between(10, 60)))
  }

  home.results = List.filled_by(rng.between(1, 4), at => {
    size_mb = rng.between(1, 100 * (120 - 2 * delay))
    done("r{at}", size_mb, rng.between(0, 3000))
  })

  size_mb = rng.between(1, 100 * (120 - lost_seconds))
  cost_seconds = home.results.sum(each => Int(each.cost_seconds)) + 1 + 36_000 * rng.below(2)
  copy_on: Text? = if setback is :evicted_copy { "holder" } else { none }
  home.results.push(FinishedResult { ..done("dear", size_mb, cost_seconds), copy_on })
  Scenario { machines: [home, harbor] + others, network: Conditions { max_delay_seconds: delay } }
}

test "a result that's worth more than all the rest escapes after a setback, if there's time" (
  setback: Setback,
  seed: u64,
) {
  var rng = random.new(seed)
  for _ in 0..20 {
    expect not lost(with_setback(setback, edit rng), seed).has("home/dear")
  }
}

// Each leaving machine has the same shards, and there's a survivor for each. All links are alike.
fn sharded(leavers: Int, count: Int, size_mb: Int) -> Scenario {
  results = List.filled_by(count, at => done("r{at}", size_mb, 60))
  machines = List.filled_by(leavers, at => leaver("m{at}", results))

  survivors = List.filled_by(leavers, at => survivor("s{at}", 100))
  Scenario { machines: machines + survivors }
}

test "two machines with shards settle on a survivor each, and lose none" {
  expect lost(sharded(2, 100, 110), u64(each(1..=3))) == []
}

// Luck decides how soon rivals settle, so this is about the total of many runs.
test "rivals that have a survivor each save nine tenths of what their links could carry" {
  var rng = random.new(1), shards = 0, lost_shards = 0
  for seed in 0..20 {
    size_mb = rng.between(50, 600)
    setup = sharded(rng.between(2, 4), 11_800 / size_mb, size_mb)
    shards += setup.works().size
    lost_shards += lost(setup, u64(seed)).size
  }

  expect 10 * lost_shards <= shards
}

// One scenario's outcome turns on luck, so a change to the rules is judged by the total of many.
// Each recipe has a floor, in seconds. Luck still moves its total by half a percent, so the floor
// of all together is the tight one.
test "over many generated scenarios, the computing time preserved hasn't fallen" {
  set_time_limit(120s)
  floors: List<(Recipe, Int)> = [
    (Recipe {}, 24_960_900),
    (Recipe { leaving: 6, staying: 6, spread: 60 }, 53_521_200),
    (Recipe { leaving: 1, staying: 3, results: 12, loss: 15, stalls: 5 }, 14_957_460),
    (Recipe { results: 15, tasks: 0, delay: 3, loss: 0, stalls: 0 }, 53_183_880),
    (Recipe { checkpoints: 100 }, 27_430_000),
    (Recipe { leaving: 10, staying: 1 }, 58_950_000),
  ]

  var total = 0
  for (recipe, floor) in floors {
    seconds = List
      .filled_by(200, at => u64(at))
      .sum(seed => { preserved(generate.from(Recipe { ..recipe, seed }), seed) })

    expect seconds >= floor
    total += seconds
  }

  expect total >= 234_156_332
}
