// What's promised of checkpoints, in a scenario that would be simple but for its tasks.
// Each form is as small as can be, just fits, or is a megabyte too large.
import random { Rng }
import ./builders { done, leaver, running, survivor, survivors_at }
import ./drafts { Delay, Rates, Small, up_to }
import ./generate { Recipe }
import ./outcomes { fates, preserved }
import ./scenario { Checkpoint, Conditions, Scenario }

test "a lone task is finished if there's time, and otherwise checkpointed if there's time" (
  rate: Small,
  survivor_rates: Rates,
  seconds: Small,
  seconds_left: Small,
  write_seconds: Small,
  kept: u8,
  delay: Delay,
  seed: u64,
) {
  top_rate = min(rate, survivor_rates.max() else panic("there's a survivor"))
  output_room = top_rate * (seconds - seconds_left)
  checkpoint_room = top_rate * (seconds - write_seconds)
  size_mb = max(each(1, output_room, output_room + 1), 1)
  checkpoint = Checkpoint {
    size_mb: max(each(1, checkpoint_room, checkpoint_room + 1), 1),
    write_seconds,
  }

  task = running("x", size_mb, Int(kept) + seconds_left, seconds_left, checkpoint)
  home = leaver("home", tasks: [task], rate: rate, notice_at: 7)
  setup = Scenario {
    notice_seconds: seconds + 2 * delay,
    machines: survivors_at(survivor_rates.map(each => Int(each))) + [home],
    network: Conditions { max_delay_seconds: delay },
  }

  fate = fates(setup, seed)[0]
  if size_mb <= output_room {
    expect fate is :saved(_)
  } else if kept > 0 and checkpoint.size_mb <= checkpoint_room {
    expect fate is :resume(_)
  } else {
    expect fate == :unfinished(:never_arrived)
  }
}

// No task can finish. The results and checkpoints add up to just the room that the writing leaves.
fn with_full_room(edit rng: Rng) -> Scenario {
  (unit, delay, seconds) = (up_to(40, edit rng), up_to(6, edit rng), up_to(40, edit rng))
  rate = unit * rng.between(1, 8)
  rates = List.filled_by(rng.between(1, 4), _ => unit * rng.between(1, 6))
  var room = seconds * min(rate, rates.max() else 0), notice_seconds = seconds + 2 * delay
  var home = leaver("home", rate: rate, notice_at: rng.below(3))
  for at in 0..12 {
    if room == 0 { break }
    size_mb = if at < 11 { up_to(room, edit rng) } else { room }
    room -= size_mb
    worth = up_to(1000, edit rng)
    if rng.below(2) == 0 {
      home.results.push(done("w{at}", size_mb, worth - 1))
      continue
    }

    checkpoint = Checkpoint { size_mb, write_seconds: up_to(10, edit rng) }
    notice_seconds += checkpoint.write_seconds
    home.tasks.push(running("w{at}", 1, 999 + worth, 999, checkpoint))
  }

  Scenario {
    notice_seconds,
    machines: survivors_at(rates) + [home],
    network: Conditions { max_delay_seconds: delay },
  }
}

test "results and checkpoints that fill the room left by the writing all escape" (seed: u64) {
  var rng = random.new(seed)
  for _ in 0..20 {
    expect fates(with_full_room(edit rng), seed).all(fate => fate is :saved(_) | :resume(_))
  }
}

// A slow model of the most that one link could preserve in 40 seconds. Each work is a list of its
// forms: the seconds on the processor, a size and a worth. It tries every choice and order.
fn most_preserved(
  works: [List<(Int, Int, Int)>],
  rate: Int,
  computed: Int = 0,
  sent: Int = 0,
) -> Int {
  var most = 0
  for at, forms in works {
    for (seconds, size, worth) in forms {
      end = max(sent, rate * (computed + seconds)) + size
      if end > 40 * rate { continue }
      others = works[..at] + works[at + 1..]
      most = max(most, worth + most_preserved(others, rate, computed + seconds, end))
    }
  }

  most
}

// None of the tasks has a checkpoint, about half do, or all do.
test "with one survivor and a few tasks, it preserves the most that could be" (seed: u64) {
  var rng = random.new(seed)
  for round in 0..30 {
    (own_rate, survivor_rate, delay) = (rng.between(8, 14), rng.between(8, 14), rng.between(1, 3))
    results = List.filled_by(rng.below(3), at => {
      done("r{at}", up_to(400, edit rng), up_to(999, edit rng))
    })

    tasks = List.filled_by(rng.between(1, 4), at => {
      checkpoint = Checkpoint { size_mb: up_to(300, edit rng), write_seconds: up_to(10, edit rng) }
      seconds_left = up_to(60, edit rng)
      cost_seconds = seconds_left + up_to(999, edit rng)
      running(
        "t{at}",
        up_to(400, edit rng),
        cost_seconds,
        seconds_left,
        if rng.below(2) < round % 3 { checkpoint } else { none },
      )
    })

    var works = List<List<(Int, Int, Int)>>()
    for each in results { works.push([(0, each.size_mb, each.cost_seconds)]) }
    for each in tasks {
      var forms: List<(Int, Int, Int)> = [(each.seconds_left, each.size_mb, each.cost_seconds)]
      if each.checkpoint is some(written) {
        forms.push((written.write_seconds, written.size_mb, each.cost_seconds - each.seconds_left))
      }

      works.push(forms)
    }

    home = leaver("home", results, tasks, rate: own_rate)
    setup = Scenario {
      notice_seconds: 40 + 2 * delay,
      machines: survivors_at([survivor_rate]) + [home],
      network: Conditions { max_delay_seconds: delay },
    }

    expect preserved(setup, seed) == most_preserved(works, min(own_rate, survivor_rate))
  }
}

test "over many generated scenarios, checkpoints raise the computing time preserved" {
  set_time_limit(120s)
  recipe = each(
    Recipe {},
    Recipe { leaving: 6, staying: 6, spread: 60 },
    Recipe { leaving: 1, staying: 3, results: 12, loss: 15, stalls: 5 },
  )

  [without, some_of_them, all_of_them] = [0, 50, 100].map(checkpoints => {
    List.filled_by(100, at => u64(at)).sum(seed => {
      preserved(generate.from(Recipe { ..recipe, checkpoints, seed }), seed)
    })
  }) else panic("there are three")

  expect without < some_of_them < all_of_them
}

// Each fills the survivor. The checkpoint keeps an hour of its task's ten.
test "a checkpoint wins an auction just when it keeps more than its rival's worth" (seed: u64) {
  rival_cost = each(3599, 3601)
  checkpoint = Checkpoint { size_mb: 11_000, write_seconds: 5 }
  tasks = [running("train", 1, 36_000, 32_400, checkpoint)]
  results = [done("x", 11_000, rival_cost)]
  machines = [
    leaver("home", tasks: tasks),
    leaver("rival", results, notice_at: 5),
    survivor("s", 100),
  ]

  expect preserved(Scenario { machines }, seed) == max(rival_cost, 3600)
}

// The first task is the dear one. The others' work is enough to fill the survivors, whose speeds
// differ, and the machine's link can feed more than one at once.
fn with_dear_task(edit rng: Rng) -> Scenario {
  rates = [10] + List.filled_by(up_to(3, edit rng), _ => rng.between(2, 8))
  tasks = List.filled_by(up_to(10, edit rng), at => {
    seconds_left = up_to(50, edit rng)
    checkpoint = Checkpoint { size_mb: up_to(200, edit rng), write_seconds: rng.between(1, 35) }
    running(
      "t{at}",
      rng.between(100, 400),
      seconds_left + if at == 0 { 36_000 } else { up_to(900, edit rng) },
      seconds_left,
      if at == 0 or rng.below(2) == 0 { checkpoint } else { none },
    )
  })

  results = List.filled_by(1 + up_to(10, edit rng), at => {
    size_mb = rng.between(100, 400)
    done("r{at}", size_mb, rng.between(0, 900))
  })

  delay = rng.between(1, 3)
  home = leaver("home", results, tasks, rate: rng.between(8, 30))
  Scenario {
    notice_seconds: 40 + 2 * delay,
    machines: [home] + survivors_at(rates),
    network: Conditions { max_delay_seconds: delay },
  }
}

test "a task whose checkpoint is worth more than all the rest is kept, if it would be alone" (
  seed: u64,
) {
  var rng = random.new(seed)
  for _ in 0..30 {
    setup = with_dear_task(edit rng)
    var alone = copy setup
    alone.machines[0].results = []
    alone.machines[0].tasks.truncate(1)
    fate = fates(setup, seed)[setup.machines[0].results.size]
    expect (fate is :saved(_) | :resume(_)) == (fates(alone, seed)[0] is :saved(_) | :resume(_))
  }
}
