// Small scenarios whose best outcome can be worked out by hand.
import ./builders { dead, done, down, leaver, survivor }
import ./outcomes { escaped, fates }
import ./scenario { Conditions, Machine }
import ./units { Seconds }

test "a result escapes if the 118 seconds after the bargaining are enough" (seed: u64) {
  expect escaped(
    Scenario { machines: [leaver("a", [done("x", 11_800, 60)]), survivor("s", 100)] },
    seed,
  ) == ["x@s"]
  expect escaped(
    Scenario { machines: [leaver("a", [done("x", 11_801, 60)]), survivor("s", 100)] },
    seed,
  ) == []
}

test "transfers follow each other without a gap" (seed: u64) {
  results = List.filled_by(59, at => done("r{at}", 200, 60))
  expect escaped(Scenario { machines: [leaver("a", results), survivor("s", 100)] }, seed).size == 59
}

test "nothing escapes if every machine is leaving, or the notice is no time at all" (seed: u64) {
  a = leaver("a", [done("x", 1, 60)])
  expect escaped(Scenario { machines: [a, leaver("b")] }, seed) == []
  expect escaped(Scenario { machines: [a, survivor("s", 100)], notice_seconds: 0 }, seed) == []
}

test "a notice far in the future costs no time" {
  machines = [leaver("a", [done("x", 100, 60)], notice_at: 1_000_000_000), survivor("s", 100)]
  expect escaped(Scenario { machines }, 1) == ["x@s"]
}

test "a transfer resumes after an outage, when there's no time to start again" (seed: u64) {
  shaky = down(survivor("s", 100), 60, 70)
  machines = [leaver("a", [done("x", 10_000, 60)]), shaky]
  expect escaped(Scenario { machines }, seed) == ["x@s"]
}

test "when a stall puts one result out of reach, a smaller one goes instead" (seed: u64) {
  shaky = down(survivor("s", 100), 20, 60)
  machines = [leaver("a", [done("large", 11_000, 9000), done("small", 2000, 60)]), shaky]
  expect escaped(Scenario { machines }, seed) == ["small@s"]
}

test "a copy that lacks only its last second's data is recomputed" {
  failing = dead(survivor("s", 100), from: 11)
  setup = Scenario { machines: [leaver("a", [done("x", 1000, 60)]), failing] }
  expect fates(setup, 1)[0] == :recompute(:partial(900))
}

test "a result that arrived whole is saved, though its sender never hears so" {
  deaf = dead(leaver("a", [done("x", 1000, 60)]), from: 12)
  expect escaped(Scenario { machines: [deaf, survivor("s", 100)] }, 1) == ["x@s"]
}

test "with time to spare, everything escapes through a poor network" (seed: u64) {
  network = Conditions { loss_percent: 20, stall_percent: 5, max_delay_seconds: 3 }
  results = List.filled_by(5, at => done("r{at}", 500, 60))
  machines = [leaver("a", results), survivor("s", 100), survivor("t", 50)]
  expect escaped(Scenario { machines, network, notice_seconds: 1000 }, seed).size == 5
}

test "nothing escapes if every message vanishes, or all data stalls" (seed: u64) {
  machines = [leaver("a", [done("x", 1, 60)]), survivor("s", 100)]
  network = each(Conditions { loss_percent: 100 }, Conditions { stall_percent: 100 })
  expect escaped(Scenario { machines, network }, seed) == []
}

// It's cut off at first, so that results go somewhere else.
fn late_survivor(until: Seconds, rate: Int = 100) -> Machine { down(survivor("s", rate), 0, until) }

test "a receiver that gets notice passes on what it took in" (seed: u64) {
  machines = [leaver("a", [done("x", 1000, 60)]), leaver("b", notice_at: 200), late_survivor(150)]
  expect escaped(Scenario { machines }, seed) == ["x@s"]
}

test "a sender sends again if the holder gets notice, and can't pass it on" (seed: u64) {
  doomed = dead(leaver("b", notice_at: 50), from: 53)
  machines = [leaver("a", [done("x", 1000, 60)]), doomed, late_survivor(60)]
  expect escaped(Scenario { machines }, seed) == ["x@s"]
}

// The holder asks first, and its copy of x takes half of the survivor's link.
test "a sender goes on to its next result while the holder passes one on" (seed: u64) {
  machines = [
    leaver("a", [done("x", 2500, 9000), done("y", 8000, 3600)]),
    leaver("b", notice_at: 31),
    late_survivor(31, rate: 200),
  ]

  expect escaped(Scenario { machines }, seed) == ["x@s", "y@s"]
}

test "a sender doesn't ask again for a result that the holder has nearly passed on" (seed: u64) {
  machines = [
    leaver("a", [done("x", 500, 9000), done("y", 8800, 3600)]),
    leaver("b", notice_at: 16),
    late_survivor(16, rate: 200),
  ]

  network = Conditions { max_delay_seconds: 2 }
  expect escaped(Scenario { machines, network }, seed) == ["x@s", "y@s"]
}

test "a confirmed copy is recomputed if its holder is evicted too" {
  machines = [leaver("a", [done("x", 1000, 60)]), leaver("b", notice_at: 200)]
  expect fates(Scenario { machines }, 1)[0] == :recompute(:holder_evicted(MachineId(1)))
}

test "the largest numbers don't overflow" {
  most = units.largest
  results = List.filled_by(130, at => done("r{at}", most, most))
  machines = [leaver("a", results, rate: most, notice_at: most), survivor("s", most)]
  expect escaped(Scenario { machines }, 1).size == 118
  network = Conditions { max_delay_seconds: most }
  expect escaped(Scenario { machines, network }, 1) == []
}

test "the seed decides both the network's luck and whom a machine asks" {
  a = leaver("a", [done("x", 100, 60)])
  setup = each(
    Scenario { machines: [a, survivor("s", 100), survivor("t", 100)] },
    Scenario {
      machines: [a, survivor("s", 100)],
      notice_seconds: 3,
      network: Conditions { stall_percent: 50 },
    },
  )

  expect Set.of(List.filled_by(20, seed => escaped(setup, u64(seed)))).size == 2
}

test "a sender that missed its receiver's announcement is told when more data arrives" {
  deaf = down(leaver("a", [done("x", 5000, 60)]), 11, 12)
  var last_data_at = 0
  _ = run(Scenario { machines: [deaf, leaver("b", notice_at: 10)] }, 1, (now, event) => {
    if event is :carried(..) { last_data_at = now }
  })

  // The data of second 10 is answered in second 11, and that answer is heard in second 12.
  expect last_data_at == 11
}
