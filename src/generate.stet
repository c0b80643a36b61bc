// Makes up a scenario, to run as it is or to edit.
import cli
import random { Rng }
import ./scenario {
  Checkpoint, Conditions, FinishedResult, Machine, Percent, RunningTask, Scenario,
}
import ./units { Megabytes, PositiveSeconds, Seconds }

pub type Count = Int where 0 <= it <= units.largest

pub data Recipe {
  leaving: Count = 3,          // machines that get notice
  staying: Count = 2,          // machines that don't
  results: Count = 5,          // results on each leaving machine
  tasks: Count = 2,            // running tasks on each leaving machine
  checkpoints: Percent = 0,    // percent of tasks that have a checkpoint
  spread: Seconds = 0,         // the notices come within this many seconds
  loss: Percent = 5,           // percent of messages that vanish
  stalls: Percent = 1,         // percent chance each second that a transfer stalls
  delay: PositiveSeconds = 1,  // most seconds that a message takes
  seed: u64 = 1,               // another seed gives another scenario
}

pub Recipe is cli.Cli

pub fn from(recipe: Recipe) -> Scenario {
  var rng = random.new(recipe.seed), machines = List<Machine>()
  for number in 1..=recipe.leaving { machines.push(leaver("spot-{number}", recipe, edit rng)) }
  for number in 1..=recipe.staying {
    machines.push(Machine { name: "safe-{number}", mb_per_second: link_speed(edit rng) })
  }

  // These are drawn last, and for every task, so that a higher percentage only adds checkpoints.
  for edit machine in machines {
    for edit task in machine.tasks {
      checkpoint = Checkpoint { size_mb: size(edit rng), write_seconds: rng.between(2, 20) }
      if rng.below(100) < recipe.checkpoints { task.checkpoint = checkpoint }
    }
  }

  network = Conditions {
    max_delay_seconds: recipe.delay,
    loss_percent: recipe.loss,
    stall_percent: recipe.stalls,
  }

  Scenario { machines, network }
}

fn leaver(name: Str, recipe: Recipe, edit rng: Rng) -> Machine {
  results = List.filled_by(recipe.results, at => {
    FinishedResult {
      name: "result-{at + 1}",
      size_mb: size(edit rng),
      cost_seconds: cost(edit rng),
    }
  })

  tasks = List.filled_by(recipe.tasks, at => {
    RunningTask {
      name: "run-{at + 1}",
      size_mb: size(edit rng),
      cost_seconds: cost(edit rng),
      seconds_left: rng.between(5, 120),
    }
  })

  notice_at = rng.between(0, recipe.spread)
  Machine { name, mb_per_second: link_speed(edit rng), notice_at, results, tasks }
}

fn link_speed(edit rng: Rng) -> Int { 25 * rng.between(2, 6) }

// Sizes and costs vary widely, and neither follows the other.
fn size(edit rng: Rng) -> Megabytes { rng.between(100, 200) << rng.below(7) }
fn cost(edit rng: Rng) -> Seconds { (60 * rng.between(5, 10)) << rng.below(7) }
