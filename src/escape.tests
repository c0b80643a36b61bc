// Machines that never sent anything would keep all the other rules. These tests check that results
// do escape when there's room for them.
import random
import ./builders { done, leaver, running, survivor, survivors_at }
import ./drafts { Delay, Draft, Drafts, Rates, Small, Weather, scenario_of }
import ./generate { Recipe }
import ./outcomes { escaped, lost, preserved }
import ./scenario { Conditions, Scenario }

test "a result escapes if the 118 seconds after the bargaining are enough" (seed: u64) {
  expect escaped(
    Scenario { machines: [leaver("a", [done("x", 11_800, 60)]), survivor("s", 100)] },
    seed,
  ) == ["x@s"]
  expect escaped(
    Scenario { machines: [leaver("a", [done("x", 11_801, 60)]), survivor("s", 100)] },
    seed,
  ) == []
}

test "transfers follow each other without a gap" (seed: u64) {
  results = List.filled_by(59, at => done("r{at}", 200, 60))
  expect escaped(Scenario { machines: [leaver("a", results), survivor("s", 100)] }, seed).size == 59
}

test "a lone result or task escapes if it possibly could, to the last megabyte" (
  rate: Small,
  survivor_rates: Rates,
  seconds_left: Small?,
  seconds_to_send: Small,
  cost: u16,
  delay: Delay,
  seed: u64,
) {
  most = min(rate, survivor_rates.max() else panic("there's a survivor")) * seconds_to_send
  size_mb = each(1, most, most + 1)
  var home = leaver("home", rate: rate, notice_at: 7)
  if seconds_left is some(left) {
    home.tasks = [running("x", size_mb, Int(cost) + left, left)]
  } else {
    home.results = [done("x", size_mb, cost)]
  }

  survivors = survivors_at(survivor_rates.map(each => Int(each)))
  setup = Scenario {
    notice_seconds: Int(seconds_left else 0) + 2 * delay + seconds_to_send,
    machines: survivors + [home],
    network: Conditions { max_delay_seconds: delay },
  }

  expect lost(setup, seed).is_empty() == (size_mb <= most)
}

type Lengths = List<(Small, u16)> where it.size <= 8

test "results that fill the link exactly all escape" (
  rate: Small,
  lengths: Lengths,
  delay: Delay,
  seed: u64,
) {
  results = List.filled_by(lengths.size, at => done("r{at}", rate * lengths[at].0, lengths[at].1))

  setup = Scenario {
    notice_seconds: 2 * delay + lengths.sum(each => Int(each.0)),
    machines: [leaver("home", results, rate: rate), survivor("safe", rate)],
    network: Conditions { max_delay_seconds: delay },
  }

  expect lost(setup, seed) == []
}

// Each survivor takes more than half of the machine's link, and neither has room for both results.
test "a result escapes if what another leaves of their own link would carry it" (seed: u64) {
  var rng = random.new(seed)
  survivor_rate = rng.between(2, 100)
  left_over = rng.between(1, survivor_rate - 1)
  delay = rng.between(1, 4)
  seconds = rng.between(1, 60)
  most = left_over * seconds + survivor_rate * (120 - 2 * delay - seconds)
  size_mb = each(most, most + 1)
  results = [done("first", survivor_rate * seconds, 9000), done("second", size_mb, 60)]
  machines = [
    leaver("home", results, rate: survivor_rate + left_over),
    survivor("s", survivor_rate),
    survivor("t", survivor_rate),
  ]

  setup = Scenario { machines, network: Conditions { max_delay_seconds: delay } }
  expect lost(setup, seed).is_empty() == (size_mb == most)
}

fn clear(delay: Delay) -> Weather { Weather { delay, loss: none, stalls: none } }

// The time to finish, bargain for and send everything, one at a time, to the slowest survivor.
fn seconds_in_turn(setup: Scenario) -> Int {
  rates = setup.machines.filter(each => each.notice_at is none).map(each => Int(each.mb_per_second))
  slowest = rates.min() else panic("there's a survivor")
  setup.works().sum(work => {
    rate = min(slowest, setup.machines[Int(work.home)].mb_per_second)
    work.seconds_left + 2 * setup.network.max_delay_seconds + work.parcel.size.ceil_div(rate)
  })
}

// Just that time isn't always enough where machines compete. But a result is kept waiting only
// while others use the bandwidth that it needs, so twice that is. `extra` is for what goes wrong.
fn with_room(setup: Scenario, extra: Int) -> Scenario {
  Scenario { ..setup, notice_seconds: 2 * seconds_in_turn(setup) + extra }
}

test "with room for it, everything escapes from machines that get notice together" (
  leaving: Draft,
  staying: Draft,
  others: Drafts,
  delay: Delay,
  seed: u64,
) {
  var setup = scenario_of(leaving, staying, others, clear(delay))
  for edit machine in setup.machines {
    machine.outages = []
    if machine.notice_at is not none { machine.notice_at = 0 }
  }

  // It takes one delay to learn who else is leaving.
  expect lost(with_room(setup, extra: delay), seed) == []
}

test "with room for it, everything escapes despite outages, and holders that get notice too" (
  leaving: Draft,
  staying: Draft,
  others: Drafts,
  delay: Delay,
  seed: u64,
) {
  // Every notice has come and every outage has ended by 60 s, and a silence is noticed within 10.
  setup = scenario_of(leaving, staying, others, clear(delay))
  expect lost(with_room(setup, extra: 70), seed) == []
}

// One scenario's outcome turns on luck, so a change to the rules is judged by the total of many.
// Each recipe has a floor, in seconds. Luck still moves its total by half a percent, so the floor
// of all together is the tight one.
test "over many generated scenarios, the computing time preserved hasn't fallen" {
  set_time_limit(120s)
  floors: List<(Recipe, Int)> = [
    (Recipe {}, 24_960_900),
    (Recipe { leaving: 6, staying: 6, spread: 60 }, 53_521_200),
    (Recipe { leaving: 1, staying: 3, results: 12, loss: 15, stalls: 5 }, 14_957_460),
    (Recipe { results: 15, tasks: 0, delay: 3, loss: 0, stalls: 0 }, 53_183_880),
    (Recipe { checkpoints: 100 }, 27_430_000),
    (Recipe { leaving: 10, staying: 1 }, 58_950_000),
  ]

  var total = 0
  for (recipe, floor) in floors {
    seconds = List
      .filled_by(200, at => u64(at))
      .sum(seed => { preserved(generate.from(Recipe { ..recipe, seed }), seed) })

    expect seconds >= floor
    total += seconds
  }

  expect total >= 234_156_332
}
