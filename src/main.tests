// These tests run the real main on a simulated machine.
import server/scenarios { CommandResult, run_command }
import ./builders { for_good }
import ./report_audit

const stranded = `
  {"machines": [{"name": "spot", "mb_per_second": 100, "notice_at": 0,
    "results": [{"name": "model", "size_mb": 800, "cost_seconds": 3600}]}]}
  `

fn with_tool(scene: fn()) {
  scenarios.run(main, autostart: false, files: [("stranded.json", stranded)], scene)
}

test "a scenario is read from a file or from standard input" with scenarios {
  with_tool(() => {
    stdout = """
      Escaped: nothing

      To recompute: 1
        machine  name     size     cost  why
        spot     model  800 MB  1:00:00  none of it got out

      Computing time preserved: 0:00:00 of 1:00:00 (0%)
      Computing time to redo: 1:00:00

      """
    expected = CommandResult { stdout }
    expect run_command("run stranded.json") == expected
    expect run_command("run -", input: stranded) == expected
  })
}

test "a scenario that's missing or wrong exits with 2" with scenarios {
  with_tool(() => {
    expect run_command("run x")
      == CommandResult { exit_code: 2, stderr: "two-minutes: \"x\": no such file or folder\n" }
    expect run_command("run -", input: "\{}")
      == CommandResult { exit_code: 2, stderr: "two-minutes: \"machines\": is needed\n" }
  })
}

test "a generated scenario can be run, and its seed decides it" with scenarios {
  with_tool(() => {
    made = run_command("generate --leaving 2 --results 3 --tasks 1 --spread 60").stdout
    setup = scenario.parse(made)
    expect setup.machines.size == 4 and setup.works().size == 8
    expect run_command("run -", input: made).stdout.contains("Computing time preserved")
    expect run_command("generate --seed 2") == run_command("generate --seed 2")
    expect run_command("generate --seed 2") != run_command("generate --seed 3")
    expect scenario.parse(run_command("generate --loss 7 --stalls 8 --delay 9").stdout).network
      == scenario.Conditions { loss_percent: 7, stall_percent: 8, max_delay_seconds: 9 }
    expect run_command("generate --loss 101").exit_code == 2
    expect not made.contains("checkpoint") and not made.contains("copy_on")
    expect run_command("generate --checkpoints 100").stdout.count("write_seconds") == 6
    expect run_command("generate --checkpoints 101").exit_code == 2
  })
}

test "the command prints the report of the scenario and the seed that it's given" with scenarios {
  with_tool(() => {
    made = run_command("generate --spread 150 --loss 30 --stalls 5").stdout
    setup = scenario.parse(made)
    var reports = Set<Text>()
    for seed in 1..=3 {
      printed = run_command("run - --seed {seed}", input: made).stdout
      report_audit.check(printed, setup, simulation.run(setup, u64(seed), (_, _) => {}))
      expect run_command("run - --seed {seed}", input: made).stdout == printed
      reports.add(printed)
    }

    expect reports.size > 1
  })
}

test "a misspelled field is refused, with the name that may have been meant" with scenarios {
  with_tool(() => {
    ran = run_command("run -", input: with_model(1000, harbor).replace("notice_at", "notice"))
    expect ran.exit_code == 2 and ran.stdout == "" and ran.stderr.contains("notice_at")
  })
}

// ada has one result, which cost an hour. The others are the rest of the machines.
fn with_model(size_mb: Int, others: Str) -> Text {
  `{"machines": [{"name": "ada", "mb_per_second": 100, "notice_at": 0, "results": [{`
    + "\"name\": \"model\", \"size_mb\": {size_mb}, \"cost_seconds\": 3600}]}, {others}]}"
}

test "a survivor's own result isn't at risk" with scenarios {
  with_tool(() => {
    input = `{"machines": [{"name": "harbor", "mb_per_second": 100,`
      + `"results": [{"name": "archive", "size_mb": 700, "cost_seconds": 5400}]}]}`
    expect run_command("run -", input: input) == CommandResult { stdout: "Nothing was at risk.\n" }
  })
}

test "the report says how far a lost result got" with scenarios {
  with_tool(() => {
    expected = """
      Escaped: nothing

      To recompute: 1
        machine  name       size     cost  why
        ada      model  1,000 MB  1:00:00  only 900 MB got out

      Computing time preserved: 0:00:00 of 1:00:00 (0%)
      Computing time to redo: 1:00:00

      """
    cut_off = harbor_down(11, for_good)
    expect report_of(with_model(1000, cut_off)) == expected
    expect report_of(with_model(1000, `{"name": "bayes", "mb_per_second": 100, "notice_at": 200}`))
      == expected.replace("only 900 MB got out", "reached bayes, which was evicted too")
  })
}

// The results differ in little but their machines and their fates.
const worthless = `
  {"notice_seconds": 10, "machines": [
    {"name": "a", "mb_per_second": 1000, "notice_at": 0, "results": [
      {"name": "x", "size_mb": 1000, "cost_seconds": 0},
      {"name": "y", "size_mb": 9000, "cost_seconds": 0}]},
    {"name": "b", "mb_per_second": 1000, "notice_at": 50},
    {"name": "c", "mb_per_second": 1000, "notice_at": 99, "outages": [{"from": 0, "until": 99}],
      "results": [
        {"name": "x", "size_mb": 1000, "cost_seconds": 0},
        {"name": "y", "size_mb": 9000, "cost_seconds": 0}]},
    {"name": "s", "mb_per_second": 1000, "outages": [{"from": 0, "until": 99}]}]}
  `

test "a result that costs nothing is listed like any other" with scenarios {
  with_tool(() => {
    expect run_command("run -", input: worthless).stdout == """
      Escaped: 1
        machine  name      size     cost  now on
        c        x     1,000 MB  0:00:00  s

      To recompute: 3
        machine  name      size     cost  why
        a        x     1,000 MB  0:00:00  reached b, which was evicted too
        a        y     9,000 MB  0:00:00  none of it got out
        c        y     9,000 MB  0:00:00  none of it got out

      Computing time preserved: 0:00:00 of 0:00:00
      Computing time to redo: 0:00:00

      """
  })
}

const eventful = `
  {"notice_seconds": 30, "machines": [
    {"name": "a", "mb_per_second": 10, "notice_at": 0,
      "results": [{"name": "cheap", "size_mb": 250, "cost_seconds": 60}],
      "tasks": [{"name": "endless", "size_mb": 1, "cost_seconds": 99, "seconds_left": 99}]},
    {"name": "b", "mb_per_second": 10, "notice_at": 0,
      "tasks": [{"name": "dear", "size_mb": 90, "cost_seconds": 3600, "seconds_left": 8}]},
    {"name": "s", "mb_per_second": 10, "outages": [{"from": 15, "until": 16}]}]}
  `

const eventful_output: [u8] = embed "../test/eventful.out"

test "the timeline tells of the bargaining, and the report follows it" with scenarios {
  with_tool(() => {
    printed = run_command("run - --timeline", input: eventful).stdout
    expect printed.bytes == eventful_output
    expect printed.ends_with(run_command("run -", input: eventful).stdout)
  })
}

test "the timeline tells of a refusal" with scenarios {
  with_tool(() => {
    printed = run_command("run - --timeline", input: eventful.replace("3600", "8")).stdout
    expect printed.contains("   9s  s > b: refuses b/dear, busy until 28s\n")
  })
}

test "the timeline tells of a stall, and of the transfer that resumes after it" with scenarios {
  with_tool(() => {
    shaky = harbor_down(3, 4)
    expect run_command("run - --timeline", input: with_model(300, shaky)).stdout == """
         0s  ada gets its notice
         0s  ada > harbor: says it's leaving
         0s  ada > harbor: bids for 100 MB/s from 2s for ada/model
         1s  harbor > ada: grants 100 MB/s from 2s to 5s for ada/model
         2s  ada > harbor: starts ada/model at 0 of 300 MB
         3s  ada > harbor: continues ada/model at 100 of 300 MB [lost]
         4s  harbor > ada: cancels ada/model at 100 of 300 MB, stalled
         5s  ada > harbor: bids for 100 MB/s from 7s for ada/model
         5s  harbor > ada: cancels ada/model at 100 of 300 MB, stalled
         6s  harbor > ada: grants 100 MB/s from 7s to 9s for ada/model
         7s  ada > harbor: resumes ada/model at 100 of 300 MB
         9s  harbor > ada: confirms ada/model
       120s  ada is evicted

      Escaped: 1
        machine  name     size     cost  now on
        ada      model  300 MB  1:00:00  harbor

      To recompute: nothing

      Computing time preserved: 1:00:00 of 1:00:00 (100%)
      Computing time to redo: 0:00:00

      """
  })
}

const passed_on = `
  {"machines": [{"name": "a", "mb_per_second": 100, "notice_at": 0,
      "results": [{"name": "x", "size_mb": 2500, "cost_seconds": 9000}]},
    {"name": "b", "mb_per_second": 100, "notice_at": 31},
    {"name": "s", "mb_per_second": 200, "outages": [{"from": 0, "until": 31}]}]}
  `

test "the timeline doesn't call a survivor busy when it refuses a second copy" with scenarios {
  with_tool(() => {
    printed = run_command("run - --timeline", input: passed_on).stdout
    expect printed.contains("  33s  s > a: refuses a/x, on its way here already\n")
  })
}

const sharing = `
  {"machines": [{"name": "s", "mb_per_second": 100}, {"name": "a", "mb_per_second": 100,
    "notice_at": 0, "results": [
      {"name": "model", "size_mb": 9200, "cost_seconds": 28800},
      {"name": "metrics", "size_mb": 30, "cost_seconds": 28800},
      {"name": "cache", "size_mb": 170, "cost_seconds": 120}]}]}
  `

test "the timeline tells how much a grant reserves in each second" with scenarios {
  with_tool(() => {
    lines = run_command("run - --timeline", input: sharing).stdout.lines()
    expect lines.filter(line => line.contains("MB/s")).join("\n") == """
         0s  a > s: bids for 30 MB/s from 2s for a/metrics
         0s  a > s: bids for 70 MB/s from 2s, 100 MB/s from 3s for a/model
         1s  s > a: grants 30 MB/s from 2s to 3s for a/metrics
         1s  s > a: grants 70 MB/s from 2s to 3s, 100 MB/s from 3s to 94s, 30 MB/s from 94s to 95s for a/model
        92s  a > s: bids for 70 MB/s from 94s, 100 MB/s from 95s for a/cache
        93s  s > a: grants 70 MB/s from 94s to 95s, 100 MB/s from 95s to 96s for a/cache
      """
  })
}

const rising = `
  {"machines": [{"name": "s", "mb_per_second": 100},
    {"name": "a", "mb_per_second": 100, "notice_at": 3,
      "results": [{"name": "model", "size_mb": 5000, "cost_seconds": 3600}]},
    {"name": "b", "mb_per_second": 50, "notice_at": 0, "outages": [{"from": 0, "until": 1}],
      "results": [{"name": "x", "size_mb": 500, "cost_seconds": 7200}]},
    {"name": "c", "mb_per_second": 20, "notice_at": 0,
      "results": [{"name": "y", "size_mb": 610, "cost_seconds": 7200}]}]}
  `

test "the timeline lists each step of a grant that rises" with scenarios {
  with_tool(() => {
    lines = run_command("run - --timeline", input: rising).stdout.lines()
    expect lines.filter(line => line.contains("s > a: grants")).join("\n")
      == "   4s  s > a: grants 30 MB/s from 5s to 14s, 80 MB/s from 14s to 34s, "
        + "90 MB/s from 34s to 35s, 100 MB/s from 35s to 65s, 40 MB/s from 65s to 66s for a/model"
  })
}

// ada has one task, whose checkpoint has these fields. The others are the rest of the machines.
fn training(
  checkpoint: Str = `"size_mb": 2000, "write_seconds": 10`,
  others: Str = harbor,
) -> Text {
  `{"machines": [{"name": "ada", "mb_per_second": 100, "notice_at": 0, "tasks": [{"name": "train",`
    + `"size_mb": 500, "cost_seconds": 36000, "seconds_left": 600, "checkpoint": {`
    + "{checkpoint}}}]}, {others}]}"
}

const harbor = `{"name": "harbor", "mb_per_second": 100}`

fn harbor_down(from: Int, until: Int) -> Text {
  `{"name": "harbor", "mb_per_second": 100, "outages": [{`
    + "\"from\": {from}, \"until\": {until}}]}"
}

fn report_of(input: Str) -> Text { run_command("run -", input: input).stdout }

test "a task that can't finish is resumed from its checkpoint, which a holder passes on"
    with scenarios {
  with_tool(() => {
    expected = """
      Escaped: nothing

      To resume: 1
        machine  name              size     kept     left  now on
        ada      train (task)  2,000 MB  9:50:00  0:10:00  harbor

      To recompute: nothing

      Computing time preserved: 9:50:00 of 10:00:00 (98%)
      Computing time to redo: 0:10:00

      """
    expect report_of(training()) == expected
    bayes = `{"name": "bayes", "mb_per_second": 100, "notice_at": 110},`
    expect report_of(training(others: bayes + harbor_down(0, 125))) == expected
    expect report_of(training(others: bayes + harbor_down(0, for_good)))
      .contains("10:00:00  its checkpoint reached bayes, which was evicted too\n")
  })
}

test "a checkpoint that's a megabyte too large, or cut off, preserves nothing" with scenarios {
  with_tool(() => {
    expected = """
      Escaped: nothing

      To recompute: 1
        machine  name            size      cost  why
        ada      train (task)  500 MB  10:00:00  not finished

      Computing time preserved: 0:00:00 of 10:00:00 (0%)
      Computing time to redo: 10:00:00

      """
    expect report_of(training(`"size_mb": 10001, "write_seconds": 18`)) == expected
    cut_off = harbor_down(30, for_good)
    expect report_of(training(others: cut_off))
      == expected.replace("not finished", "only 1,800 MB of its checkpoint got out")
  })
}

test "a checkpoint that takes no time to write is refused" with scenarios {
  with_tool(() => {
    ran = run_command("run -", input: training(`"size_mb": 2000, "write_seconds": 0`))
    expect ran.exit_code == 2 and ran.stdout == "" and ran.stderr.contains("write_seconds")
  })
}

test "the timeline tells of a checkpoint" with scenarios {
  with_tool(() => {
    expect run_command("run - --timeline", input: training()).stdout.cut_text("\n\n").0 == """
         0s  ada gets its notice
         0s  ada > harbor: says it's leaving
         9s  ada checkpoints ada/train
        10s  ada > harbor: bids for 100 MB/s from 12s for ada/train (checkpoint)
        11s  harbor > ada: grants 100 MB/s from 12s to 32s for ada/train (checkpoint)
        12s  ada > harbor: starts ada/train (checkpoint) at 0 of 2,000 MB
        32s  harbor > ada: confirms ada/train (checkpoint)
       120s  ada is evicted
      """
  })
}

const two_long_tasks = `
  {"machines": [{"name": "ada", "mb_per_second": 100, "notice_at": 0,
    "results": [{"name": "metrics", "size_mb": 1000, "cost_seconds": 1800}],
    "tasks": [
      {"name": "train", "size_mb": 500, "cost_seconds": 36000, "seconds_left": 28800,
        "checkpoint": {"size_mb": 6000, "write_seconds": 12}},
      {"name": "tune", "size_mb": 300, "cost_seconds": 14400, "seconds_left": 900,
        "checkpoint": {"size_mb": 3000, "write_seconds": 6}}]},
    {"name": "harbor", "mb_per_second": 100}]}
  `

test "checkpoints and results share the link" with scenarios {
  with_tool(() => {
    expect report_of(two_long_tasks) == """
      Escaped: 1
        machine  name         size     cost  now on
        ada      metrics  1,000 MB  0:30:00  harbor

      To resume: 2
        machine  name              size     kept     left  now on
        ada      tune (task)   3,000 MB  3:45:00  0:15:00  harbor
        ada      train (task)  6,000 MB  2:00:00  8:00:00  harbor

      To recompute: nothing

      Computing time preserved: 6:15:00 of 14:30:00 (43%)
      Computing time to redo: 8:15:00

      """
  })
}

const just_in_time = `
  {"machines": [{"name": "ada", "mb_per_second": 100, "notice_at": 0,
    "tasks": [
      {"name": "train", "size_mb": 800, "cost_seconds": 36000, "seconds_left": 110,
        "checkpoint": {"size_mb": 2000, "write_seconds": 10}}]},
    {"name": "harbor", "mb_per_second": 100}]}
  `

test "a task that can just finish is finished" with scenarios {
  with_tool(() => {
    expect report_of(just_in_time) == """
      Escaped: 1
        machine  name            size      cost  now on
        ada      train (task)  800 MB  10:00:00  harbor

      To recompute: nothing

      Computing time preserved: 10:00:00 of 10:00:00 (100%)
      Computing time to redo: 0:00:00

      """
  })
}

const crowded = `
  {"machines": [{"name": "ada", "mb_per_second": 100, "notice_at": 0,
    "results": [{"name": "features", "size_mb": 7000, "cost_seconds": 18000}],
    "tasks": [
      {"name": "sweep", "size_mb": 200, "cost_seconds": 5400, "seconds_left": 90},
      {"name": "train", "size_mb": 500, "cost_seconds": 36000, "seconds_left": 60,
        "checkpoint": {"size_mb": 1000, "write_seconds": 5}},
      {"name": "fresh", "size_mb": 500, "cost_seconds": 72000, "seconds_left": 68400,
        "checkpoint": {"size_mb": 7000, "write_seconds": 5}}]},
    {"name": "harbor", "mb_per_second": 100}]}
  `

test "a task is checkpointed to leave time for another, and a poor checkpoint is left"
    with scenarios {
  with_tool(() => {
    expect report_of(crowded) == """
      Escaped: 2
        machine  name              size     cost  now on
        ada      features      7,000 MB  5:00:00  harbor
        ada      sweep (task)    200 MB  1:30:00  harbor

      To resume: 1
        machine  name              size     kept     left  now on
        ada      train (task)  1,000 MB  9:59:00  0:01:00  harbor

      To recompute: 1
        machine  name            size      cost  why
        ada      fresh (task)  500 MB  20:00:00  not finished

      Computing time preserved: 16:29:00 of 36:30:00 (45%)
      Computing time to redo: 20:01:00

      """
  })
}

const backed_up = `
  {"machines": [{"name": "ada", "mb_per_second": 100, "notice_at": 0, "results": [
      {"name": "weights", "size_mb": 9000, "cost_seconds": 36000, "copy_on": "harbor"},
      {"name": "embeddings", "size_mb": 11000, "cost_seconds": 7200},
      {"name": "features", "size_mb": 800, "cost_seconds": 900}]},
    {"name": "harbor", "mb_per_second": 100}]}
  `

test "a result with a copy leaves all the room to the others" with scenarios {
  with_tool(() => {
    expect report_of(backed_up) == """
      Escaped: 3
        machine  name             size      cost  now on
        ada      weights      9,000 MB  10:00:00  harbor
        ada      embeddings  11,000 MB   2:00:00  harbor
        ada      features       800 MB   0:15:00  harbor

      To recompute: nothing

      Computing time preserved: 12:15:00 of 12:15:00 (100%)
      Computing time to redo: 0:00:00

      """
  })
}

const out_of_reach = `
  {"network": {"loss_percent": 100}, "machines": [
    {"name": "ada", "mb_per_second": 100, "notice_at": 0, "results": [
      {"name": "corpus", "size_mb": 500000, "cost_seconds": 10800, "copy_on": "attic"},
      {"name": "metrics", "size_mb": 10, "cost_seconds": 3600}]},
    {"name": "harbor", "mb_per_second": 100},
    {"name": "attic", "mb_per_second": 1, "outages": [{"from": 0, "until": 500}]}]}
  `

test "a copy counts whatever its size, and whatever the network does" with scenarios {
  with_tool(() => {
    expect report_of(out_of_reach) == """
      Escaped: 1
        machine  name          size     cost  now on
        ada      corpus  500,000 MB  3:00:00  attic

      To recompute: 1
        machine  name      size     cost  why
        ada      metrics  10 MB  1:00:00  none of it got out

      Computing time preserved: 3:00:00 of 4:00:00 (75%)
      Computing time to redo: 1:00:00

      """
  })
}

const archived = `
  {"machines": [{"name": "ada", "mb_per_second": 100, "notice_at": 0,
    "results": [
      {"name": "features", "size_mb": 3000, "cost_seconds": 1800},
      {"name": "corpus", "size_mb": 11000, "cost_seconds": 1800, "copy_on": "attic"}],
    "tasks": [{"name": "train", "size_mb": 200, "cost_seconds": 36000, "seconds_left": 600,
      "checkpoint": {"size_mb": 2000, "write_seconds": 10}}]},
    {"name": "harbor", "mb_per_second": 100},
    {"name": "attic", "mb_per_second": 1,
      "results": [{"name": "archive", "size_mb": 700, "cost_seconds": 5400, "copy_on": "harbor"}]}]}
  `

test "a result with a copy is listed in the usual order, unless it's a survivor's" with scenarios {
  with_tool(() => {
    expect report_of(archived) == """
      Escaped: 2
        machine  name           size     cost  now on
        ada      features   3,000 MB  0:30:00  harbor
        ada      corpus    11,000 MB  0:30:00  attic

      To resume: 1
        machine  name              size     kept     left  now on
        ada      train (task)  2,000 MB  9:50:00  0:10:00  harbor

      To recompute: nothing

      Computing time preserved: 10:50:00 of 11:00:00 (98%)
      Computing time to redo: 0:10:00

      """
  })
}

// ada has one result, with a copy on `holder`. The others are the rest of the machines.
fn copied_to(holder: Str, size_mb: Int = 500, others: Str = harbor) -> Text {
  `{"machines": [{"name": "ada", "mb_per_second": 100, "notice_at": 0, "results": [{`
    + "\"name\": \"weights\", \"size_mb\": {size_mb}, \"cost_seconds\": 36000, "
    + "\"copy_on\": \"{holder}\"}]}, {others}]}"
}

test "a result with a copy takes nothing from a rival" with scenarios {
  with_tool(() => {
    others = `{"name": "bayes", "mb_per_second": 100, "notice_at": 0,`
      + `"results": [{"name": "features", "size_mb": 11000, "cost_seconds": 900}]}, `
      + harbor
    expect report_of(copied_to("harbor", 5000, others)) == """
      Escaped: 2
        machine  name           size      cost  now on
        ada      weights    5,000 MB  10:00:00  harbor
        bayes    features  11,000 MB   0:15:00  harbor

      To recompute: nothing

      Computing time preserved: 10:15:00 of 10:15:00 (100%)
      Computing time to redo: 0:00:00

      """
  })
}

test "the timeline has no line for a result with a copy" with scenarios {
  with_tool(() => {
    expect run_command("run - --timeline", input: copied_to("harbor")).stdout == """
         0s  ada gets its notice
         0s  ada > harbor: says it's leaving
       120s  ada is evicted

      Escaped: 1
        machine  name       size      cost  now on
        ada      weights  500 MB  10:00:00  harbor

      To recompute: nothing

      Computing time preserved: 10:00:00 of 10:00:00 (100%)
      Computing time to redo: 0:00:00

      """
  })
}

test "the timeline shows a repeated notice until one gets through" with scenarios {
  with_tool(() => {
    down = harbor_down(1, 3)
    expect run_command("run - --timeline", input: copied_to("harbor", others: down)).stdout == """
         0s  ada gets its notice
         0s  ada > harbor: says it's leaving [lost]
         1s  ada > harbor: says it's leaving [lost]
         2s  ada > harbor: says it's leaving
       120s  ada is evicted

      Escaped: 1
        machine  name       size      cost  now on
        ada      weights  500 MB  10:00:00  harbor

      To recompute: nothing

      Computing time preserved: 10:00:00 of 10:00:00 (100%)
      Computing time to redo: 0:00:00

      """
  })
}

test "a copy on a machine that's evicted too counts only if the result gets to a survivor"
    with scenarios {
  with_tool(() => {
    bayes = `{"name": "bayes", "mb_per_second": 100, "notice_at": 300}`
    expect report_of(copied_to("bayes", others: "{bayes}, {harbor}"))
      == report_of(copied_to("harbor"))
    expect report_of(copied_to("bayes", others: bayes)) == """
      Escaped: nothing

      To recompute: 1
        machine  name       size      cost  why
        ada      weights  500 MB  10:00:00  reached bayes, which was evicted too

      Computing time preserved: 0:00:00 of 10:00:00 (0%)
      Computing time to redo: 10:00:00

      """
  })
}

test "a copy on no machine, on the result's own, or of a task is refused" with scenarios {
  with_tool(() => {
    field = `two-minutes: "machines[0].results[0].copy_on":`
    expect run_command("run -", input: copied_to("harbour"))
      == CommandResult { exit_code: 2, stderr: "{field} harbour is no machine's name\n" }
    expect run_command("run -", input: copied_to("ada"))
      == CommandResult { exit_code: 2, stderr: "{field} ada is the result's own machine\n" }
    of_task = training().replace(`"seconds_left"`, `"copy_on": "harbor", "seconds_left"`)
    ran = run_command("run -", input: of_task)
    expect ran.exit_code == 2 and ran.stdout == ""
  })
}
