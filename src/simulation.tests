// The simulation's clock, its numbers and its seed, at their extremes.
import ./builders { done, leaver, survivor }
import ./outcomes { escaped }
import ./scenario { Conditions }
import ./units

test "nothing escapes if every machine is leaving, or the notice is no time at all" (seed: u64) {
  a = leaver("a", [done("x", 1, 60)])
  expect escaped(Scenario { machines: [a, leaver("b")] }, seed) == []
  expect escaped(Scenario { machines: [a, survivor("s", 100)], notice_seconds: 0 }, seed) == []
}

test "a notice far in the future costs no time" {
  machines = [leaver("a", [done("x", 100, 60)], notice_at: 1_000_000_000), survivor("s", 100)]
  expect escaped(Scenario { machines }, 1) == ["x@s"]
}

test "the largest numbers don't overflow" {
  most = units.largest
  results = List.filled_by(130, at => done("r{at}", most, most))
  machines = [leaver("a", results, rate: most, notice_at: most), survivor("s", most)]
  expect escaped(Scenario { machines }, 1).size == 118
  network = Conditions { max_delay_seconds: most }
  expect escaped(Scenario { machines, network }, 1) == []
}

test "the seed decides both the network's luck and whom a machine asks" {
  a = leaver("a", [done("x", 100, 60)])
  setup = each(
    Scenario { machines: [a, survivor("s", 100), survivor("t", 100)] },
    Scenario {
      machines: [a, survivor("s", 100)],
      notice_seconds: 3,
      network: Conditions { stall_percent: 50 },
    },
  )

  expect Set.of(List.filled_by(20, seed => escaped(setup, u64(seed)))).size == 2
}
