// Transfers that meet outages, stalls and lost messages.
import ./builders { dead, done, down, leaver, survivor }
import ./outcomes { escaped, fates }
import ./scenario { Conditions, Scenario }

test "a transfer resumes after an outage, when there's no time to start again" (seed: u64) {
  shaky = down(survivor("s", 100), 60, 70)
  machines = [leaver("a", [done("x", 10_000, 60)]), shaky]
  expect escaped(Scenario { machines }, seed) == ["x@s"]
}

test "when a stall puts one result out of reach, a smaller one goes instead" (seed: u64) {
  shaky = down(survivor("s", 100), 20, 60)
  machines = [leaver("a", [done("large", 11_000, 9000), done("small", 2000, 60)]), shaky]
  expect escaped(Scenario { machines }, seed) == ["small@s"]
}

test "a copy that lacks only its last second's data is recomputed" {
  failing = dead(survivor("s", 100), from: 11)
  setup = Scenario { machines: [leaver("a", [done("x", 1000, 60)]), failing] }
  expect fates(setup, 1)[0] == :recompute(:partial(900))
}

test "a result that arrived whole is saved, though its sender never hears so" {
  deaf = dead(leaver("a", [done("x", 1000, 60)]), from: 12)
  expect escaped(Scenario { machines: [deaf, survivor("s", 100)] }, 1) == ["x@s"]
}

test "with time to spare, everything escapes through a poor network" (seed: u64) {
  network = Conditions { loss_percent: 20, stall_percent: 5, max_delay_seconds: 3 }
  results = List.filled_by(5, at => done("r{at}", 500, 60))
  machines = [leaver("a", results), survivor("s", 100), survivor("t", 50)]
  expect escaped(Scenario { machines, network, notice_seconds: 1000 }, seed).size == 5
}

test "nothing escapes if every message vanishes, or all data stalls" (seed: u64) {
  machines = [leaver("a", [done("x", 1, 60)]), survivor("s", 100)]
  network = each(Conditions { loss_percent: 100 }, Conditions { stall_percent: 100 })
  expect escaped(Scenario { machines, network }, seed) == []
}
