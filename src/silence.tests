// Survivors that don't answer, for a while or for good.
import random
import ./builders { dead, done, down, for_good, leaver, running, survivor }
import ./outcomes { escaped, lost, preserved }
import ./scenario { Checkpoint, Conditions, FinishedResult, Scenario }
import ./units { Seconds }

test "a transfer moves to another survivor when the first goes silent" (seed: u64) {
  failing = dead(survivor("s", 100), from: 10)
  machines = [leaver("a", [done("x", 2000, 60)]), failing, survivor("t", 25)]
  expect escaped(Scenario { machines }, seed) == ["x@t"]
}

test "waiting for a dead machine doesn't keep other results from a live one" (seed: u64) {
  failing = dead(survivor("t", 100), from: 60)
  machines = [
    leaver("a", [done("stuck", 7000, 9000), done("other", 3000, 60)]),
    failing,
    down(survivor("s", 100), 0, 60),
  ]

  expect escaped(Scenario { machines }, seed) == ["other@s"]
}

// Only the harbor is fast enough for the model.
fn harbor_down(until: Seconds, results: [FinishedResult]) -> Scenario {
  harbor = down(survivor("harbor", 100), 0, until)
  Scenario { machines: [leaver("ada", results), harbor, survivor("attic", 50)] }
}

test "a machine doesn't wait for a dead survivor while another stands idle" (seed: u64) {
  results = [done("model", each(9000, 7000), 36_000), done("features", 4000, 32_400)]
  expect escaped(harbor_down(for_good, results), seed) == ["features@attic"]
  expect escaped(harbor_down(20, results), seed) == ["model@harbor"]
}

test "a result goes to a slow survivor while the fast one is down, and both escape" (seed: u64) {
  results = [done("model", 7500, 36_000), done("features", 1400, 32_400)]
  expect escaped(harbor_down(40, results), seed) == ["model@harbor", "features@attic"]
}

// Only 100 MB/s gets the model out from then on, so both of the others are in its way.
test "transfers are dropped for a survivor that's back only if together they're worth less" (
  seed: u64,
) {
  cost = each(17_999, 18_000)
  results = [done("model", 9800, 36_000), done("a", 2500, 18_000), done("b", 2500, cost)]
  machines = [
    leaver("ada", results),
    down(survivor("harbor", 100), 0, 19),
    survivor("attic", 25),
    survivor("cellar", 25),
  ]

  saved = escaped(Scenario { machines }, seed)
  expect if cost < 18_000 { saved == ["model@harbor"] } else { saved.size == 2 }
}

test "nothing is dropped for a result that can finish beside it" (seed: u64) {
  results = [done("model", 6000, 36_000), done("features", 3000, 32_400)]
  expect escaped(harbor_down(20, results), seed).size == 2
}

// The archive is worth more than the one shard that's being sent, but would take the place of all.
test "a transfer isn't dropped for a result that would crowd out more than it's worth" (seed: u64) {
  shards = List.filled_by(9, at => done("r{at}", 1000, 18_000))
  saved = escaped(harbor_down(each(15..=20), shards + [done("archive", 9800, 36_000)]), seed)
  expect saved.size == 9
}

test "a survivor that's back is found, though another stays dead" (seed: u64) {
  var setup = harbor_down(20, [done("model", 9000, 36_000), done("features", 4000, 32_400)])
  setup.machines.push(dead(survivor("dead", 100)))
  expect escaped(setup, seed) == ["model@harbor"]
}

// At 4 s a small result could have only a reservation with a pause, and waits for a better one.
test "a result that waits out a pause doesn't hold up a costlier one" {
  small = [done("a", 536, 7036), done("b", 1046, 6774), done("c", 842, 4118), done("d", 448, 4720)]
  machines = [
    leaver("ada", [done("model", 10_670, 36_000)] + small, rate: 150),
    down(survivor("harbor", 100), 0, 10),
    survivor("s", 46),
    survivor("t", 32),
    survivor("u", 44),
  ]

  expect escaped(Scenario { machines }, 17_668).has("model@harbor")
}

// The model's bid is lost, and two seconds later it needs what the metrics are using.
test "cheaper results don't take the place of one that a transfer has to be dropped for" (
  seed: u64,
) {
  small = [done("metrics", 245, 9823), done("a", 1344, 5792), done("b", 1124, 4472)]
  setup = harbor_down(4, [done("model", 11_323, 36_000)] + small)
  expect escaped(setup, seed).has("model@harbor")
}

// While a goes to the attic, b is worth dropping it for, and so is the model.
test "bids that a silent survivor hasn't answered don't crowd out a costlier result" (seed: u64) {
  small = [done("a", 591, 10_446), done("b", 733, 11_608), done("c", 757, 1812)]
  var setup = harbor_down(16, [done("model", 9941, 36_000)] + small)
  setup.machines[2].mb_per_second = 20
  expect escaped(setup, seed).has("model@harbor")
}

// The model's bid at 8 s is lost, and one a second later would be answered.
test "a cheaper result isn't fitted around a bid that a survivor may never have heard" {
  results = [done("model", 8445, 36_000), done("a", 620, 14_727), done("b", 2127, 15_543)]
  var setup = harbor_down(10, results)
  setup.machines.insert(2, survivor("cellar", 20))
  setup.network.max_delay_seconds = 2
  expect escaped(setup, 95_765).has("model@harbor")
}

// The harbor hears the call for a, and the model's is made before the answer comes.
test "a call that a survivor does grant doesn't get a costlier result refused" (seed: u64) {
  small = [done("a", 725, 964), done("b", 70, 340), done("c", 25, 250)]
  var setup = harbor_down(9, small + [done("model", 9883, 9000)])
  setup.machines[2].mb_per_second = 21
  setup.network.max_delay_seconds = 3
  expect escaped(setup, seed).has("model@harbor")
}

// The dear result is too large for the slow survivor. It takes three round trips to rule out each
// dead one, and the rest need all the time that's left after that.
test "what a slow survivor has room for escapes, when the fast ones are dead" (seed: u64) {
  var rng = random.new(seed)
  for _ in 0..10 {
    (slow_rate, delay, dead_count) = (rng.between(20, 60), rng.between(1, 3), rng.between(1, 3))
    room = slow_rate * (120 - 2 * delay * (1 + 3 * dead_count))
    count = rng.between(1, 4)
    var results = List.filled_by(count, at => done("r{at}", room / count, rng.between(1, 1000)))

    size_mb = rng.between(120 * slow_rate, 11_000)
    results.push(done("dear", size_mb, rng.between(1000, 9000)))
    machines = List.filled_by(dead_count, at => dead(survivor("dead{at}", 100)))
      + [leaver("home", results), survivor("slow", slow_rate)]

    setup = Scenario { machines, network: Conditions { max_delay_seconds: delay } }
    expect lost(setup, seed) == ["home/dear"]
  }
}

// The output is too large for the slow survivor. The bids for the shards show that the fast is
// dead.
test "a task isn't finished for a silent survivor, if another can take its checkpoint" (seed: u64) {
  results = List.filled_by(3, at => done("r{at}", 300, 60))
  checkpoint = Checkpoint { size_mb: 200, write_seconds: 5 }
  tasks = [running("train", 4000, 36_000, 60, checkpoint)]
  machines = [leaver("home", results, tasks), dead(survivor("dead", 100)), survivor("slow", 20)]

  expect preserved(Scenario { machines }, seed) == 3 * 60 + 35_940
}
