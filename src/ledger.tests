import ./scenario { FinishedResult }

// The fate of a result of 100 MB, if this much of it reached a survivor, and a machine that was
// evicted later.
fn fate_given(on_survivor: Int, on_evicted: Int, is_finished: Bool) -> Fate {
  model = FinishedResult { name: "model", size_mb: 100, cost_seconds: 60 }
  setup = Scenario {
    machines: [
      Machine { name: "home", mb_per_second: 1, notice_at: 0, results: [model] },
      Machine { name: "later", mb_per_second: 1, notice_at: 50 },
      Machine { name: "safe", mb_per_second: 1 },
    ],
  }

  works = setup.works()
  var remains = List.filled(3, Remains { shelf: Shelf.new(), unfinished_tasks: Set() })
  if not is_finished { remains[0].unfinished_tasks.add(works[0].parcel.id) }
  _ = remains[1].shelf.add(works[0].parcel, 0, on_evicted)
  _ = remains[2].shelf.add(works[0].parcel, 0, on_survivor)
  settle(setup, works, remains)[0].fate
}

test fate_given {
  100, 0, true   => :saved(MachineId(2))
  100, 100, true => :saved(MachineId(2))
  99, 0, true    => :recompute(:partial(99))
  50, 50, true   => :recompute(:partial(50))
  30, 70, true   => :recompute(:partial(70))
  70, 30, true   => :recompute(:partial(70))
  0, 70, true    => :recompute(:partial(70))
  99, 100, true  => :recompute(:holder_evicted(MachineId(1)))
  0, 100, true   => :recompute(:holder_evicted(MachineId(1)))
  0, 0, true     => :recompute(:never_arrived)
  0, 0, false    => :recompute(:unfinished)
}
