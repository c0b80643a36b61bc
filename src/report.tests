import ./report_audit
import ./scenario { Checkpoint, Machine, RunningTask }
import ./units { MachineId }

fn task(name: Str, cost_seconds: Int, seconds_left: Int) -> RunningTask {
  checkpoint = Checkpoint { size_mb: 2000, write_seconds: 10 }
  RunningTask { name, size_mb: 500, cost_seconds, seconds_left, checkpoint }
}

test "tasks to resume have a table of their own, with the most kept first and ties in order" {
  (bayes, harbor) = (MachineId(1), MachineId(2))
  outcomes: List<(RunningTask, Fate)> = [
    (task("fresh", 7200, 7140), :resume(harbor)),
    (task("tune", 660, 60), :resume(harbor)),
    (task("train", 1200, 600), :resume(harbor)),
    (task("cut", 600, 300), :unfinished(:partial(1800))),
    (task("moved", 540, 300), :unfinished(:holder_evicted(bayes))),
  ]

  setup = Scenario {
    machines: [
      Machine { name: "ada", mb_per_second: 1, notice_at: 0, tasks: outcomes.map(each => each.0) },
      Machine { name: "bayes", mb_per_second: 1, notice_at: 50 },
      Machine { name: "harbor", mb_per_second: 1 },
    ],
  }

  works = setup.works()
  entries = List.filled_by(works.size, at => Entry { work: works[at], fate: outcomes[at].1 })
  report_audit.check(write(setup, entries), setup, entries)
  expect write(setup, entries) == """
    Escaped: nothing

    To resume: 3
      machine  name              size     kept     left  now on
      ada      tune (task)   2,000 MB  0:10:00  0:01:00  harbor
      ada      train (task)  2,000 MB  0:10:00  0:10:00  harbor
      ada      fresh (task)  2,000 MB  0:01:00  1:59:00  harbor

    To recompute: 2
      machine  name            size     cost  why
      ada      cut (task)    500 MB  0:10:00  only 1,800 MB of its checkpoint got out
      ada      moved (task)  500 MB  0:09:00  its checkpoint reached bayes, which was evicted too

    Computing time preserved: 0:21:00 of 2:50:00 (12%)
    Computing time to redo: 2:29:00

    """
}
