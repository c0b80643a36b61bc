import ./units { Megabytes, Parcel, Seconds }

// 1,000 MB can get out.
const outlook = Outlook { seconds: 100, total_rate: 10, top_rate: 10, booked_megabytes: 0 }

// A size, a cost and the seconds left on the processor.
type Form = (Megabytes, Seconds, Int)

fn candidate(id: ResultId, form: Form) -> Candidate {
  Candidate {
    parcel: Parcel { id, size: form.0, cost: form.1 },
    megabytes: form.0,
    seconds_left: form.2,
  }
}

// Each task has an output and a checkpoint. Returns what's done with each.
fn choices(tasks: [(Form, Form)]) -> List<Text> {
  var candidates = List<Candidate>()
  for at, (output, checkpoint) in tasks {
    candidates += [
      candidate(ResultId(at), output),
      candidate(ResultId(at).checkpoint(), checkpoint),
    ]
  }

  chosen = best_plan(candidates, outlook)
  List.filled_by(tasks.size, at => {
    chosen
      .filter(each => each.parcel.id.work() == ResultId(at))
      .map(each => if each.parcel.id.is_checkpoint() { "checkpoint" } else { "finish" })
      .join(" and ")
  })
}

test "a lone task is finished if it can be, and otherwise checkpointed if it can be" {
  expect choices([((100, 900, 90), (1, 810, 1))]) == ["finish"]
  expect choices([((101, 900, 90), (990, 810, 1))]) == ["checkpoint"]
  expect choices([((101, 900, 90), (991, 810, 1))]) == [""]
}

test "three checkpoints beat finishing any one of their tasks" {
  task: (Form, Form) = ((10, 9000, 90), (200, 8910, 15))
  expect choices([task, task, task]) == ["checkpoint", "checkpoint", "checkpoint"]
}

test "it finishes the task that gains most by it, if there's time beside the other's checkpoint" {
  expect choices([((10, 9000, 60), (50, 8940, 5)), ((10, 900, 80), (50, 820, 5))])
    == ["checkpoint", "finish"]
}

test "a large checkpoint is written first, if it needs the link while a dearer one is written" {
  hopeless: Form = (1, 99_999, 999)
  expect choices([(hopeless, (10, 9000, 60)), (hopeless, (900, 500, 5))])
    == ["checkpoint", "checkpoint"]
}
