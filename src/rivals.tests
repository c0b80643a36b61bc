// Leaving machines that compete for the same survivors.
import random
import ./builders { done, down, leaver, survivor }
import ./outcomes { escaped, lost }
import ./scenario { Conditions, FinishedResult, Machine, Scenario }
import ./units { Seconds }

test "when two machines compete for one survivor, the most computing time is preserved" (
  seed: u64,
) {
  machines = [
    leaver("a", [done("cheap", 5000, 60), done("dear", 5000, 7200)]),
    leaver("b", [done("fair", 5000, 3600)]),
    survivor("s", 100),
  ]

  expect escaped(Scenario { machines }, seed) == ["dear@s", "fair@s"]
}

test "two machines that ask the same survivor end up with one each" (seed: u64) {
  machines = [
    leaver("a", [done("x", 10_000, 60)]),
    leaver("b", [done("y", 10_000, 60)]),
    survivor("s", 100),
    survivor("t", 100),
  ]

  outcome = escaped(Scenario { machines }, seed)
  expect outcome == ["x@s", "y@t"] or outcome == ["x@t", "y@s"]
}

// It's cut off until its notice, so that nobody sends it anything.
fn latecomer(name: Str, results: [FinishedResult], notice_at: Seconds) -> Machine {
  down(leaver(name, results, notice_at: notice_at), 0, notice_at)
}

test "a precious result takes over from a cheap one that got there first" (seed: u64) {
  machines = [
    leaver("a", [done("cheap", 11_000, 60)]),
    latecomer("b", [done("dear", 11_000, 7200)], notice_at: 20),
    survivor("s", 100),
  ]

  expect escaped(Scenario { machines }, seed) == ["dear@s"]
}

test "a transfer that was outbid resumes afterward" (seed: u64) {
  machines = [
    leaver("a", [done("cheap", 9000, 60)]),
    latecomer("b", [done("dear", 1000, 7200)], notice_at: 50),
    survivor("s", 100),
  ]

  expect escaped(Scenario { machines }, seed) == ["cheap@s", "dear@s"]
}

test "a transfer speeds up when its rival has finished, and leaves time for the next" {
  machines = [
    leaver("ada", [done("model", 5000, 36_000), done("features", 5800, 18_000)]),
    leaver("bayes", [done("metrics", 500, 7200)], rate: 50),
    survivor("harbor", 100),
  ]

  expect escaped(Scenario { machines }, 1) == ["model@harbor", "features@harbor", "metrics@harbor"]
}

// The survivor has 50 MB/s free until the index is done, and from then all of the sender's 90.
test "what comes free later counts toward beating the eviction, to the last megabyte" {
  (notice_at, delay, most) = each((2, 1, 8300), (4, 3, 8020))
  size = each(most, most + 1)
  machines = [
    leaver("ada", [done("model", size, 28_800)], rate: 90, notice_at: notice_at),
    leaver("bayes", [done("index", 6000, 36_000)]),
    survivor("harbor", 150),
  ]

  saved = escaped(Scenario { machines, network: Conditions { max_delay_seconds: delay } }, 1)
  expect saved.has("index@harbor") and saved.has("model@harbor") == (size == most)
}

// The rival is faster than the machine, so it asks the survivor, and it's too dear to be outbid.
test "a result escapes if what a rival leaves of a survivor would carry it" (seed: u64) {
  var rng = random.new(seed)
  rate = rng.between(2, 100)
  rival_rate = rate + rng.between(1, 50)
  left_over = rng.between(1, rate - 1)
  delay = rng.between(1, 4)
  notice_at = delay + rng.between(1, 5)
  rival_size = rng.between(20 * rival_rate, 100 * rival_rate)
  var most = 0
  for second in notice_at..notice_at + 120 - 2 * delay {
    taken = (rival_size - rival_rate * second).clamp(0, rival_rate)
    most += min(rate, rival_rate + left_over - taken)
  }

  size_mb = each(most, most + 1)
  results = [done("x", size_mb, 60)]
  theirs = [done("x", rival_size, 9000)]
  machines = [
    leaver("home", results, rate: rate, notice_at: notice_at),
    leaver("rival", theirs, rate: rival_rate),
    survivor("s", rival_rate + left_over),
  ]

  setup = Scenario { machines, network: Conditions { max_delay_seconds: delay } }
  expect lost(setup, seed).is_empty() == (size_mb == most)
}

// Its one result is worth more than any other, and fills a link of 100 MB/s almost to the end.
fn hog(name: Str, delay: Int) -> Machine {
  size_mb = 100 * (120 - 4 * delay)
  results = [done("precious", size_mb, 1_000_000)]
  leaver(name, results)
}

test "a result that has lost the only survivor that could take it lets another go" (seed: u64) {
  results = [done("model", 7000, 9000), done("embeddings", each(4000, 5000), 8000)]
  machines = [hog("rival", 1), leaver("home", results), survivor("fast", 100), survivor("slow", 50)]

  expect lost(Scenario { machines }, seed) == ["home/model"]
}

test "a machine that's refused for a long time turns to a slower survivor" (seed: u64) {
  results = [done("model", 2000, 9000)]
  machines = [hog("rival", 5), leaver("home", results), survivor("fast", 100), survivor("slow", 50)]

  expect lost(Scenario { machines, network: Conditions { max_delay_seconds: 5 } }, seed) == []
}

// The fast survivor is free from about 112 s, and a bid for just before then is answered too late.
test "a machine that waits for a busy survivor doesn't miss its turn" (seed: u64) {
  results = [done("x", 552, 5420)]
  machines = [hog("rival", 5), leaver("home", results), survivor("fast", 100), survivor("slow", 7)]

  expect lost(Scenario { machines, network: Conditions { max_delay_seconds: 5 } }, seed) == []
}

// The dear result is too large for the slow survivor, and the rest need up to 80 seconds of it.
test "what a slow survivor has room for escapes, when a rival has won the fast one" (seed: u64) {
  var rng = random.new(seed)
  for _ in 0..20 {
    slow_rate = rng.between(20, 60)
    count = rng.between(1, 3)
    var results = List.filled_by(count, at => {
      size_mb = slow_rate * rng.between(60, 80) / count
      done("r{at}", size_mb, rng.between(1, 1000))
    })

    size_mb = rng.between(120 * slow_rate, 11_000)
    results.push(done("dear", size_mb, rng.between(1000, 9000)))
    delay = rng.between(1, 2)
    machines = [
      hog("rival", delay),
      leaver("home", results),
      survivor("fast", 100),
      survivor("slow", slow_rate),
    ]

    setup = Scenario { machines, network: Conditions { max_delay_seconds: delay } }
    expect lost(setup, seed) == ["home/dear"]
  }
}

// It may take three round trips to rule out each rival and its survivor.
test "a result goes to an idle survivor, however many faster ones are busy" (seed: u64) {
  var rng = random.new(seed)
  for _ in 0..20 {
    delay = rng.between(1, 6)
    rivals = rng.between(1, 12 / delay)
    slow_rate = rng.between(5, 60)
    size_mb = rng.between(1, slow_rate * (120 - 2 * delay * (1 + 3 * rivals)))
    results = [done("x", size_mb, rng.between(0, 9000))]
    var machines: List<Machine> = [leaver("home", results), survivor("slow", slow_rate)]

    for at in 0..rivals {
      machines += [hog("rival{at}", delay), survivor("fast{at}", 100)]
    }

    setup = Scenario { machines, network: Conditions { max_delay_seconds: delay } }
    expect not lost(setup, seed).has("home/x")
  }
}

// Each leaving machine has the same shards, and there's a survivor for each. All links are alike.
fn sharded(leavers: Int, count: Int, size_mb: Int) -> Scenario {
  results = List.filled_by(count, at => done("r{at}", size_mb, 60))
  machines = List.filled_by(leavers, at => leaver("m{at}", results))

  survivors = List.filled_by(leavers, at => survivor("s{at}", 100))
  Scenario { machines: machines + survivors }
}

test "two machines with shards settle on a survivor each, and lose none" {
  expect lost(sharded(2, 100, 110), u64(each(1..=3))) == []
}

// Luck decides how soon rivals settle, so this is about the total of many runs.
test "rivals that have a survivor each save nine tenths of what their links could carry" {
  var rng = random.new(1), shards = 0, lost_shards = 0
  for seed in 0..20 {
    size_mb = rng.between(50, 600)
    setup = sharded(rng.between(2, 4), 11_800 / size_mb, size_mb)
    shards += setup.works().size
    lost_shards += lost(setup, u64(seed)).size
  }

  expect 10 * lost_shards <= shards
}
