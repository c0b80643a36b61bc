// Cheaper work waits if it would strand the costliest.
import ./builders { done, leaver, running, survivor }
import ./outcomes { escaped, lost }
import ./scenario { Scenario }

// The waste that's ruled out for a simple scenario (room.tests) mustn't come back with a task.
test "with a task to finish too, a slow transfer doesn't strand a costly result" (seed: u64) {
  results = [done("metrics", 120, 3600), done("model", 10_700, 36_000), done("cache", 900, 60)]
  tasks = [running("sweep", 10, 30, 30)]
  machines = [leaver("home", results, tasks), survivor("fast", 100), survivor("slow", 60)]

  expect not lost(Scenario { machines }, seed).has("home/model")
}

// The cache leaves the training run 40 MB/s, which is enough only if it's run before the sweep.
test "a cheap task doesn't keep the processor until it's too late for a costly one" (seed: u64) {
  results = [done("cache", 4500, 60)]
  tasks = [running("training", 3000, 36_000, 10), running("sweep", 5, 110, 53)]
  machines = [leaver("home", results, tasks), survivor("s", 60), survivor("t", 60)]

  expect lost(Scenario { machines }, seed) == []
}

// The cache would take the harbor until it's too late for the sweep's output. The tasks are worth
// the same, so neither is foremost, and nothing would be dropped for it.
test "a cheap result isn't bid for if it would strand a costly task's output" (seed: u64) {
  tasks = [running("sweep", 2000, 14_400, 40), running("tune", 2000, 14_400, 20)]
  ada = leaver("ada", [done("cache", 10_000, 600)], tasks, rate: 200)
  setup = Scenario { machines: [ada, survivor("harbor", 100), survivor("attic", 20)] }
  expect escaped(setup, seed) == ["sweep@harbor", "tune@harbor"]
}
