// What's promised of results that have had a copy on another machine from the start.
import random
import ./builders { dead, done, leaver, survivor }
import ./drafts { Delay, Draft, Drafts, Weather, scenario_of, with_checkpoints, with_copies }
import ./ledger { Fate }
import ./outcomes { fates }
import ./scenario { Conditions, FinishedResult, Outage, Scenario }
import ./simulation
import ./timeline { Timeline }
import ./units { MachineId }

// The timeline without its reminders, and the fate of each result and task by its machine and name.
fn play(setup: Scenario, seed: u64) -> (Text, Map<(MachineId, Text), Fate>) {
  var story = Timeline(setup), lines = ""
  entries = simulation.run(setup, seed, (now, event) => {
    if event is :posted(packet, _) and packet.is_reminder { return }
    if story.line(now, event) is some(line) { lines.add(line) }
  })

  (lines, Map.of(entries, entry => ((entry.work.home, entry.work.name), entry.fate)))
}

test "a result that's already safe has escaped, and all else goes as if it weren't there" (
  leaving: Draft,
  staying: Draft,
  others: Drafts,
  weather: Weather,
  seed: u64,
) {
  setup = with_copies(with_checkpoints(scenario_of(leaving, staying, others, weather), seed), seed)
  var without = copy setup, safe = Map<(MachineId, Text), Fate>()
  for home, machine in setup.machines {
    for each in machine.results {
      holder = setup.machines.find_where(other => other.name == each.copy_on) else continue
      if setup.machines[holder].notice_at is not none and machine.notice_at is not none { continue }
      without.machines[home].results.retain(other => other.name != each.name)
      if machine.notice_at is none { continue }
      safe[(MachineId(home), each.name)] = :saved(MachineId(holder))
    }
  }

  (lines, rest) = play(without, seed)
  for key, fate in rest { safe[key] = fate }
  expect play(setup, seed) == (lines, safe)
}

const harbor = MachineId(2)

// ada's weights have a copy on bayes, and both get notice.
fn both_leaving(ada_at: Int, bayes_at: Int) -> Scenario {
  weights = FinishedResult { ..done("weights", 9000, 36_000), copy_on: "bayes" }

  Scenario {
    machines: [
      leaver("ada", [weights], notice_at: ada_at),
      leaver("bayes", notice_at: bayes_at),
      survivor("harbor", 100),
    ],
  }
}

test "a result whose copy is leaving too is sent to a survivor, whichever goes first" (
  ada_at: u8,
  bayes_at: u8,
  delay: Delay,
  seed: u64,
) {
  network = Conditions { max_delay_seconds: delay }
  expect fates(Scenario { ..both_leaving(ada_at, bayes_at), network }, seed) == [:saved(harbor)]
}

test "either of the two sends it, if the other is too slow" (seed: u64) {
  var setup = both_leaving(0, 0)
  setup.machines[each(0, 1)].mb_per_second = 1
  expect fates(setup, seed) == [:saved(harbor)]
}

test "a holder that leaves first keeps its link for its own results" (seed: u64) {
  var setup = both_leaving(500, 0)
  setup.machines[0].mb_per_second = 90  // so that bayes turns to harbor, and not to ada
  setup.machines[1].results = [done("own", 11_800, 60)]
  expect fates(setup, seed) == [:saved(harbor), :saved(harbor)]
}

test "a result is lost with its copy, if no survivor gets it" (
  ada_at: u8,
  bayes_at: u8,
  seed: u64,
) {
  var setup = both_leaving(ada_at, bayes_at)
  setup.machines[2] = dead(setup.machines[2])
  expect fates(setup, seed) == [:recompute(:holder_evicted(MachineId(1)))]
}

// ada has a link of this speed, and logs that cost a minute. bayes is too slow to send the weights.
fn with_logs(mb_per_second: Int, size_mb: Int) -> Scenario {
  var setup = both_leaving(0, 0)
  setup.machines[0].mb_per_second = mb_per_second
  setup.machines[0].results.push(done("logs", size_mb, 60))
  setup.machines[1].mb_per_second = 10
  setup
}

test "cheap results make way for one whose copy turns out to be leaving" (seed: u64) {
  expect fates(with_logs(100, 8000), seed)[0] == :saved(harbor)
  var setup = with_logs(200, 5000)
  setup.machines.push(survivor("attic", 50))
  expect fates(setup, seed) == [:saved(harbor), :saved(MachineId(3))]
}

test "a holder that was down for a second still learns that its copy is the last" (seed: u64) {
  var setup = both_leaving(0, 600)
  setup.machines[1].mb_per_second = 90
  setup.machines[1].outages = [Outage { from: 1, until: 2 }]
  expect fates(setup, seed) == [:saved(harbor)]
}

test "a machine learns that its copy is gone, though the first word of that is lost" {
  var setup = both_leaving(300, 0)
  setup.machines[0].results[0].size_mb = 3000
  setup.network.loss_percent = 20
  expect fates(setup, 11) == [:saved(harbor)]
}

// ada is gone before bayes has any notice to tell of.
test "a result is lost if it's left to a holder that's too slow" (seed: u64) {
  var setup = both_leaving(0, 600)
  setup.machines[1].mb_per_second = 50
  expect fates(setup, seed) == [:recompute(:holder_evicted(MachineId(1)))]
}

// One of the two is too slow to send it, so the other has to hear that one's notice.
test "neither an outage nor lost messages hide a notice from the machine with the other copy" (
  seed: u64,
) {
  var rng = random.new(seed)
  for _ in 0..10 {
    (slow, slow_at) = (rng.below(2), rng.below(20))
    var setup = both_leaving(0, 0)
    setup.machines[0].results[0].size_mb = rng.between(200, 2000)
    setup.machines[slow].mb_per_second = 1
    setup.machines[slow].notice_at = slow_at
    setup.machines[1 - slow].notice_at = rng.below(1 << rng.below(10))
    setup.machines[rng.below(2)].outages = [
      Outage { from: slow_at, until: slow_at + rng.between(1, 20) },
    ]
    setup.network = Conditions {
      max_delay_seconds: rng.between(1, 2),
      loss_percent: 5 * rng.below(4),
    }

    expect fates(setup, seed) == [:saved(harbor)]
  }
}
