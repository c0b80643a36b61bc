const two_machines = `
  {"machines": [
    {"name": "safe", "mb_per_second": 50,
      "results": [{"name": "kept", "size_mb": 1, "cost_seconds": 1}]},
    {"name": "spot", "mb_per_second": 100, "notice_at": 0,
      "results": [{"name": "model", "size_mb": 800, "cost_seconds": 3600}],
      "tasks": [{"name": "sweep", "size_mb": 20, "cost_seconds": 600, "seconds_left": 30}]}]}
  `

test "only the work of machines that get notice is at risk" {
  scenario = parse(two_machines)
  expect scenario.notice_seconds == 120
  expect scenario.works() == [
    Work {
      parcel: Parcel { id: ResultId(0), size: 800, cost: 3600 },
      name: "model",
      home: MachineId(1),
      seconds_left: 0,
    },
    Work {
      parcel: Parcel { id: ResultId(1), size: 20, cost: 600 },
      name: "sweep",
      home: MachineId(1),
      seconds_left: 30,
    },
  ]
}

fn complaint(right: Str, wrong: Str) -> Text {
  _ = parse(two_machines.replace(right, wrong)) catch e { return "{e}" }
  "accepted"
}

test complaint {
  "800", "0"          => `"machines[1].results[0].size_mb": must be 1 to 1000000000`
  "800", "1000000001" => `"machines[1].results[0].size_mb": must be 1 to 1000000000`
  ": 30", ": 601"     => `"machines[1].tasks[0]": seconds_left can't be above cost_seconds`
  "sweep", "model"    => `"machines[1]": two of its results or tasks have the same name`
  "spot", "safe"      => "two machines have the same name"
  "spot", " "         => `"machines[1].name": must be printable, and not blank`
  "spot", `a\nb`      => `"machines[1].name": must be printable, and not blank`
}

expect complaint("notice_at", "notice").ends_with("Did you mean notice_at?")

fn with_checkpoint(fields: Str) -> Text { `30, "checkpoint": {` + fields + "}" }

test "a checkpoint is worth what was done by the notice, and there's none if that's nothing" {
  source = two_machines.replace("30", with_checkpoint(`"size_mb": 70, "write_seconds": 9`))
  [model, sweep] = parse(source).works() else panic("there are two works")
  expect model.checkpoint_parcel() is none
  expect sweep.checkpoint == Checkpoint { size_mb: 70, write_seconds: 9 }
  expect sweep.checkpoint_parcel() == Parcel { id: ResultId(1).checkpoint(), size: 70, cost: 570 }
  expect Work { ..sweep, seconds_left: 600 }.checkpoint_parcel() is none
}

fn checkpoint_complaint(fields: Str) -> Text {
  complaint("30", with_checkpoint(fields)).trim_prefix(`"machines[1].tasks[0].checkpoint.`)
}

test checkpoint_complaint {
  `"size_mb": 1, "write_seconds": 1` => "accepted"
  `"size_mb": 0, "write_seconds": 1` => `size_mb": must be 1 to 1000000000`
  `"size_mb": 1, "write_seconds": 0` => `write_seconds": must be 1 to 1000000000`
  `"size_mb": 1`                     => `write_seconds": is needed`
  `"write_seconds": 1`               => `size_mb": is needed`
}

test "a result can't have a checkpoint" {
  said = complaint("3600", with_checkpoint(`"size_mb": 1, "write_seconds": 1`))
  expect said == `"machines[1].results[0]": line 5: the name at column 71 isn't allowed here`
}

fn with_copy(name: Str) -> Text { `3600, "copy_on": "` + name + `"` }

test "a result's copy is on the machine that it names" {
  works = parse(two_machines.replace("3600", with_copy("safe"))).works()
  expect works.map(work => work.copy_on) == [MachineId(0), none]
}

fn copy_complaint(name: Str) -> Text {
  complaint("3600", with_copy(name)).trim_prefix(`"machines[1].results[0].copy_on": `)
}

test copy_complaint {
  "safe"  => "accepted"
  "spot"  => "spot is the result's own machine"
  "attic" => "attic is no machine's name"
  "Safe"  => "Safe is no machine's name"
  "safe " => `"safe " is no machine's name`
  ""      => `"" is no machine's name`
  `a\nb`  => `"a\x0ab" is no machine's name`
}

test "a survivor's result has its copy checked too, and isn't at risk" {
  expect complaint(": 1}", `: 1, "copy_on": "safe"}`)
    == `"machines[0].results[0].copy_on": safe is the result's own machine`
  expect parse(two_machines.replace(": 1}", `: 1, "copy_on": "spot"}`)).works()
    == parse(two_machines).works()
}

test "a task can't have a copy" {
  said = complaint(": 30", `: 30, "copy_on": "safe"`)
  expect said.starts_with(`"machines[1].tasks[0]"`) and said.contains("isn't allowed here")
}
