// Which tasks a lone machine finishes, and in what order.
import random
import ./builders { done, leaver, running, survivor, survivors_at }
import ./drafts { up_to }
import ./outcomes { escaped, preserved }
import ./scenario { Checkpoint, Conditions, Scenario }

test "of two tasks that can't both finish, the costlier escapes" (seed: u64) {
  tasks = [running("minor", 100, 600, 70), running("major", 100, 900, 70)]
  machines = [leaver("a", tasks: tasks), survivor("s", 100)]
  expect escaped(Scenario { machines }, seed) == ["major@s"]
}

test "a short task with a large output is run before a long one with a small output" (seed: u64) {
  tasks = [running("short", 4000, 18_000, 20), running("long", 800, 36_000, 80)]
  machines = [leaver("ada", tasks: tasks), survivor("harbor", 100)]
  expect escaped(Scenario { machines }, seed) == ["short@harbor", "long@harbor"]
}

test "three tasks are run in an order that gets them all out, beside a result" (seed: u64) {
  tasks = [
    running("train", 200, 36_000, 20),
    running("sweep", 3000, 14_400, 50),
    running("ablation", 2000, 7200, 20),
  ]

  ada = leaver("ada", [done("features", 1000, 3600)], tasks)
  expect escaped(Scenario { machines: [ada, survivor("harbor", 100)] }, seed).size == 4
}

// A slow model of the most that one link could preserve in 40 seconds. Each work is a list of its
// forms: the seconds on the processor, a size and a worth. It tries every choice and order.
fn most_preserved(
  works: [List<(Int, Int, Int)>],
  rate: Int,
  computed: Int = 0,
  sent: Int = 0,
) -> Int {
  var most = 0
  for at, forms in works {
    for (seconds, size, worth) in forms {
      end = max(sent, rate * (computed + seconds)) + size
      if end > 40 * rate { continue }
      others = works[..at] + works[at + 1..]
      most = max(most, worth + most_preserved(others, rate, computed + seconds, end))
    }
  }

  most
}

// None of the tasks has a checkpoint, about half do, or all do.
test "with one survivor and a few tasks, it preserves the most that could be" (seed: u64) {
  var rng = random.new(seed)
  for round in 0..30 {
    (own_rate, survivor_rate, delay) = (rng.between(8, 14), rng.between(8, 14), rng.between(1, 3))
    results = List.filled_by(rng.below(3), at => {
      done("r{at}", up_to(400, edit rng), up_to(999, edit rng))
    })

    tasks = List.filled_by(rng.between(1, 4), at => {
      checkpoint = Checkpoint { size_mb: up_to(300, edit rng), write_seconds: up_to(10, edit rng) }
      seconds_left = up_to(60, edit rng)
      cost_seconds = seconds_left + up_to(999, edit rng)
      running(
        "t{at}",
        up_to(400, edit rng),
        cost_seconds,
        seconds_left,
        if rng.below(2) < round % 3 { checkpoint } else { none },
      )
    })

    var works = List<List<(Int, Int, Int)>>()
    for each in results { works.push([(0, each.size_mb, each.cost_seconds)]) }
    for each in tasks {
      var forms: List<(Int, Int, Int)> = [(each.seconds_left, each.size_mb, each.cost_seconds)]
      if each.checkpoint is some(written) {
        forms.push((written.write_seconds, written.size_mb, each.cost_seconds - each.seconds_left))
      }

      works.push(forms)
    }

    home = leaver("home", results, tasks, rate: own_rate)
    setup = Scenario {
      notice_seconds: 40 + 2 * delay,
      machines: survivors_at([survivor_rate]) + [home],
      network: Conditions { max_delay_seconds: delay },
    }

    expect preserved(setup, seed) == most_preserved(works, min(own_rate, survivor_rate))
  }
}
