import ./scenario { Checkpoint, FinishedResult, RunningTask }

// The fate of a result of 100 MB, if this much of it reached a survivor, and a machine that was
// evicted later.
fn fate_given(on_survivor: Int, on_evicted: Int, is_finished: Bool, copy_on: Text? = none) -> Fate {
  model = FinishedResult { name: "model", size_mb: 100, cost_seconds: 60, copy_on }
  setup = Scenario {
    machines: [
      Machine { name: "home", mb_per_second: 1, notice_at: 0, results: [model] },
      Machine { name: "later", mb_per_second: 1, notice_at: 50 },
      Machine { name: "safe", mb_per_second: 1 },
    ],
  }

  works = setup.works()
  var remains = List.filled(3, Remains { shelf: Shelf.new(), unfinished_tasks: Set() })
  if not is_finished { remains[0].unfinished_tasks.add(works[0].parcel.id) }
  _ = remains[1].shelf.add(works[0].parcel, 0, on_evicted)
  _ = remains[2].shelf.add(works[0].parcel, 0, on_survivor)
  settle(setup, works, remains)[0].fate
}

test fate_given {
  100, 0, true   => :saved(MachineId(2))
  100, 100, true => :saved(MachineId(2))
  99, 0, true    => :recompute(:partial(99))
  50, 50, true   => :recompute(:partial(50))
  30, 70, true   => :recompute(:partial(70))
  70, 30, true   => :recompute(:partial(70))
  0, 70, true    => :recompute(:partial(70))
  99, 100, true  => :recompute(:holder_evicted(MachineId(1)))
  0, 100, true   => :recompute(:holder_evicted(MachineId(1)))
  0, 0, true     => :recompute(:never_arrived)
  0, 0, false    => :unfinished(:never_arrived)
}

fn fate_with_copy_on(holder: Text, on_survivor: Int) -> Fate {
  fate_given(on_survivor, 0, true, holder)
}

test fate_with_copy_on {
  "safe", 0    => :saved(MachineId(2))
  "later", 100 => :saved(MachineId(2))
  "later", 99  => :recompute(:holder_evicted(MachineId(1)))
  "later", 0   => :recompute(:holder_evicted(MachineId(1)))
}

// The fate of a task and the time preserved, if a survivor and a machine that was evicted later
// hold this much of its output of 100 MB, and of its checkpoint of 50 MB. It's finished if any
// output left.
fn task_given(output: (Int, Int), checkpoint: (Int, Int)) -> (Fate, Int) {
  train = RunningTask {
    name: "train",
    size_mb: 100,
    cost_seconds: 60,
    seconds_left: 20,
    checkpoint: Checkpoint { size_mb: 50, write_seconds: 1 },
  }

  setup = Scenario {
    machines: [
      Machine { name: "home", mb_per_second: 1, notice_at: 0, tasks: [train] },
      Machine { name: "later", mb_per_second: 1, notice_at: 50 },
      Machine { name: "safe", mb_per_second: 1 },
    ],
  }

  works = setup.works()
  written = works[0].checkpoint_parcel() else panic("it keeps 40 seconds")
  var remains = List.filled(3, Remains { shelf: Shelf.new(), unfinished_tasks: Set() })
  if output == (0, 0) { remains[0].unfinished_tasks.add(works[0].parcel.id) }
  for (parcel, (on_survivor, on_evicted)) in [(works[0].parcel, output), (written, checkpoint)] {
    _ = remains[1].shelf.add(parcel, 0, on_evicted)
    _ = remains[2].shelf.add(parcel, 0, on_survivor)
  }

  [entry] = settle(setup, works, remains) else panic("a task is listed once")
  (entry.fate, entry.preserved())
}

test task_given {
  (100, 0), (50, 0)  => (:saved(MachineId(2)), 60)
  (0, 0), (50, 50)   => (:resume(MachineId(2)), 40)
  (99, 100), (50, 0) => (:resume(MachineId(2)), 40)
  (0, 0), (49, 50)   => (:unfinished(:holder_evicted(MachineId(1))), 0)
  (0, 0), (49, 20)   => (:unfinished(:partial(49)), 0)
  (0, 0), (0, 0)     => (:unfinished(:never_arrived), 0)
  (7, 0), (49, 50)   => (:recompute(:partial(7)), 0)
}
