// When a task is checkpointed, and what's promised of that.
import random { Rng }
import ./builders { done, leaver, running, survivor, survivors_at }
import ./drafts { Delay, Rates, Small, up_to }
import ./generate { Recipe }
import ./outcomes { fates, preserved }
import ./scenario { Checkpoint, Conditions, Scenario }
import ./units { MachineId }

// Each form is as small as can be, just fits, or is a megabyte too large.
test "a lone task is finished if there's time, and otherwise checkpointed if there's time" (
  rate: Small,
  survivor_rates: Rates,
  seconds: Small,
  seconds_left: Small,
  write_seconds: Small,
  kept: u8,
  delay: Delay,
  seed: u64,
) {
  top_rate = min(rate, survivor_rates.max() else panic("there's a survivor"))
  output_room = top_rate * (seconds - seconds_left)
  checkpoint_room = top_rate * (seconds - write_seconds)
  size_mb = max(each(1, output_room, output_room + 1), 1)
  checkpoint = Checkpoint {
    size_mb: max(each(1, checkpoint_room, checkpoint_room + 1), 1),
    write_seconds,
  }

  task = running("x", size_mb, Int(kept) + seconds_left, seconds_left, checkpoint)
  home = leaver("home", tasks: [task], rate: rate, notice_at: 7)
  setup = Scenario {
    notice_seconds: seconds + 2 * delay,
    machines: survivors_at(survivor_rates.map(each => Int(each))) + [home],
    network: Conditions { max_delay_seconds: delay },
  }

  fate = fates(setup, seed)[0]
  if size_mb <= output_room {
    expect fate is :saved(_)
  } else if kept > 0 and checkpoint.size_mb <= checkpoint_room {
    expect fate is :resume(_)
  } else {
    expect fate == :unfinished(:never_arrived)
  }
}

// No task can finish. The results and checkpoints add up to just the room that the writing leaves.
fn with_full_room(edit rng: Rng) -> Scenario {
  (unit, delay, seconds) = (up_to(40, edit rng), up_to(6, edit rng), up_to(40, edit rng))
  rate = unit * rng.between(1, 8)
  rates = List.filled_by(rng.between(1, 4), _ => unit * rng.between(1, 6))
  var room = seconds * min(rate, rates.max() else 0), notice_seconds = seconds + 2 * delay
  var home = leaver("home", rate: rate, notice_at: rng.below(3))
  for at in 0..12 {
    if room == 0 { break }
    size_mb = if at < 11 { up_to(room, edit rng) } else { room }
    room -= size_mb
    worth = up_to(1000, edit rng)
    if rng.below(2) == 0 {
      home.results.push(done("w{at}", size_mb, worth - 1))
      continue
    }

    checkpoint = Checkpoint { size_mb, write_seconds: up_to(10, edit rng) }
    notice_seconds += checkpoint.write_seconds
    home.tasks.push(running("w{at}", 1, 999 + worth, 999, checkpoint))
  }

  Scenario {
    notice_seconds,
    machines: survivors_at(rates) + [home],
    network: Conditions { max_delay_seconds: delay },
  }
}

test "results and checkpoints that fill the room left by the writing all escape" (seed: u64) {
  var rng = random.new(seed)
  for _ in 0..20 {
    expect fates(with_full_room(edit rng), seed).all(fate => fate is :saved(_) | :resume(_))
  }
}

test "over many generated scenarios, checkpoints raise the computing time preserved" {
  set_time_limit(120s)
  recipe = each(
    Recipe {},
    Recipe { leaving: 6, staying: 6, spread: 60 },
    Recipe { leaving: 1, staying: 3, results: 12, loss: 15, stalls: 5 },
  )

  [without, some_of_them, all_of_them] = [0, 50, 100].map(checkpoints => {
    List.filled_by(100, at => u64(at)).sum(seed => {
      preserved(generate.from(Recipe { ..recipe, checkpoints, seed }), seed)
    })
  }) else panic("there are three")

  expect without < some_of_them < all_of_them
}

// Each fills the survivor. The checkpoint keeps an hour of its task's ten.
test "a checkpoint wins an auction just when it keeps more than its rival's worth" (seed: u64) {
  rival_cost = each(3599, 3601)
  checkpoint = Checkpoint { size_mb: 11_000, write_seconds: 5 }
  tasks = [running("train", 1, 36_000, 32_400, checkpoint)]
  results = [done("x", 11_000, rival_cost)]
  machines = [
    leaver("home", tasks: tasks),
    leaver("rival", results, notice_at: 5),
    survivor("s", 100),
  ]

  expect preserved(Scenario { machines }, seed) == max(rival_cost, 3600)
}

// The first task is the dear one. The others' work is enough to fill the survivors, whose speeds
// differ, and the machine's link can feed more than one at once.
fn with_dear_task(edit rng: Rng) -> Scenario {
  rates = [10] + List.filled_by(up_to(3, edit rng), _ => rng.between(2, 8))
  tasks = List.filled_by(up_to(10, edit rng), at => {
    seconds_left = up_to(50, edit rng)
    checkpoint = Checkpoint { size_mb: up_to(200, edit rng), write_seconds: rng.between(1, 35) }
    running(
      "t{at}",
      rng.between(100, 400),
      seconds_left + if at == 0 { 36_000 } else { up_to(900, edit rng) },
      seconds_left,
      if at == 0 or rng.below(2) == 0 { checkpoint } else { none },
    )
  })

  results = List.filled_by(1 + up_to(10, edit rng), at => {
    size_mb = rng.between(100, 400)
    done("r{at}", size_mb, rng.between(0, 900))
  })

  delay = rng.between(1, 3)
  home = leaver("home", results, tasks, rate: rng.between(8, 30))
  Scenario {
    notice_seconds: 40 + 2 * delay,
    machines: [home] + survivors_at(rates),
    network: Conditions { max_delay_seconds: delay },
  }
}

test "a task whose checkpoint is worth more than all the rest is kept, if it would be alone" (
  seed: u64,
) {
  var rng = random.new(seed)
  for _ in 0..30 {
    setup = with_dear_task(edit rng)
    var alone = copy setup
    alone.machines[0].results = []
    alone.machines[0].tasks.truncate(1)
    fate = fates(setup, seed)[setup.machines[0].results.size]
    expect (fate is :saved(_) | :resume(_)) == (fates(alone, seed)[0] is :saved(_) | :resume(_))
  }
}

// The logs take the harbor until it's too late for the output, but the checkpoint could go
// anywhere.
test "a checkpoint doesn't lose a task that escapes without one" (seed: u64) {
  checkpoint = Checkpoint { size_mb: 100, write_seconds: 20 }
  results = [done("logs", 8000, 300), done("cache", 9000, 300)]
  ada = leaver("ada", results, [running("train", 6000, 36_000, 20, checkpoint)], rate: 200)
  setup = Scenario { machines: [ada, survivor("harbor", 100), survivor("attic", 50)] }
  expect preserved(setup, seed) >= 36_000
}

// The model takes the harbor until it's too late for the output, and the attic is too slow for it.
// The task is worth no more than the model, so it isn't foremost.
test "a task is checkpointed if its machine's own transfers leave no time for its output" (
  seed: u64,
) {
  train = running("train", 8000, 36_000, 10, Checkpoint { size_mb: 100, write_seconds: 20 })
  ada = leaver("ada", [done("model", 8000, 36_000)], [train], rate: 200)
  setup = Scenario { machines: [ada, survivor("harbor", 100), survivor("attic", 60)] }
  expect fates(setup, seed) == [:saved(MachineId(1)), :resume(MachineId(2))]
}
