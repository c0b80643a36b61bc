# Reviews

## 2027-01-09, of f984328
No wrong report and no panic was found. There's one bug, which is about speed.

### What was tried
All of it went through the built program, with models that share no code with it.
- The 28 given cases, and the README's two examples.
- The promises for a simple scenario, a lone task, and checkpoints that fill the room: 80,000 drawn
  scenarios each, to the last megabyte, with ties, costs of 0 and delays of up to 20 s.
- 80,000 with rivals, faults, later notices, checkpoints, copies and numbers up to a billion. Each
  fate and total agreed with the timeline, and taking out the safe results left the timeline alone.
- 30,000 each of: a work that's worth more than all the rest, a survivor that comes back, and the
  best choice of checkpoints. With ample room, 120,000 more lost one result, to two outages.
- Input that's cut short, doubled or empty, repeated keys, odd names, bad names in `copy_on`, a
  notice of 0, a full disk, and the program piped into itself.
- Large fleets with notices spread over up to a month, long notices, and up to 100,000 results.

### Bug: with many small results, a few lost messages make a run 70 times slower
    python3 -c 'import json; print(json.dumps({"network": {"loss_percent": 1}, "machines": [
      {"name": "ada", "mb_per_second": 12500, "notice_at": 0, "results": [
        {"name": f"r{i}", "size_mb": 1 + i % 3, "cost_seconds": 1 + i % 1000} for i in range(100000)]},
      {"name": "harbor", "mb_per_second": 12500}]}))' | tmp/main run -

That's two machines on 100 Gb/s links, with 100,000 files of 1 to 3 MB.
- **Right:** a few seconds. With `"loss_percent": 0` it takes 1.4 s, and everything escapes in both.
  README.md warns of many bids in one second, but the quick run has as many.
- **Seen:** 98 s, and then a correct report. At 1,250 MB/s it takes 22 s. The 50,000 results of
  `full.json` in test/run.sh take 1 s, and 28 s with 1% of messages lost.

### For the owner to decide
README.md or NOTES.md allows each of these, but each can cost a user hours. Links are 100 MB/s and
notices come at 0, unless it says otherwise.
1. **Naming a copy on a machine that's evicted later can lose a result that would have escaped.**
   ada has 9,000 MB that cost 10 hours, with `"copy_on": "bayes"`. bayes gets notice at 600, and
   harbor survives. ada sits idle for its two minutes. Without `copy_on`, it escapes in each case.
   - With bayes at 50 MB/s it's lost, though nothing fails. The README's limits don't name this.
   - With bayes at 90 MB/s and an outage there from 1 to 2, bayes misses ada's one announcement, and
     sits idle too. With 5% of messages lost instead, that happened for 56 seeds of 1,000.

   This bears on the open question in NOTES.md. The ticket would list the result as escaped.
2. **A machine finishes a task for a dead survivor, in place of one that could get out.** ada has a
   result (6,000 MB, 60 s) and two tasks with 70 seconds left: big (4,000 MB, 7,200 s) and small
   (10 MB, 7,000 s). One survivor is down throughout, and the other takes 20 MB/s. ada finishes big,
   and nothing is preserved. small had time to escape.
3. **A checkpoint isn't written as insurance.** A 10-hour task of 1,000 MB has 100 seconds left, and
   a checkpoint of 100 MB that takes 2 s to write. The survivor is down from 105 to 112. All 10
   hours are lost, though there was time to write and send the checkpoint, and finish the task too.
4. **A fast machine can shut out a slow one.** Two machines, at 100 and 50 MB/s, each have 5,000 MB
   for one survivor. Both would arrive at 50 MB/s, but the slow one's is lost if it's the cheaper.
5. **Dead survivors use up the notice.** A lone result of 5,000 MB has one live survivor, at 50 MB/s.
   Beside five dead ones it was lost for 25 seeds of 100, and beside ten for all of them.

## 2027-01-09, of 4c28e5a
Two bugs, in each of which a machine loses 10 hours of work to save a few minutes. The reports are
true to what happened, and there was no panic.

### What was tried
All of it went through the built program, and looks where the review above didn't.
- Builds from before `copy_on` and from before checkpoints, on 10,000 scenarios without those, and
  on 2,000 sets of options for `generate`. The output was the same.
- The promises for simple scenarios and for checkpoints that fill the room, with up to 400 items and
  30 survivors, and many ties. They held in all 30,000.
- The timeline's own words, in 30,000 scenarios with rivals and faults: each start has a grant that
  covers it, nothing is bid for too early or sent to a known leaver, and tasks take their time. In
  two, with 30% of messages lost, a machine bid again for a result that a survivor had confirmed.
- One leaver with tasks, against the best possible choice for its fastest survivor (40,000). One
  10-hour work among cheap ones, alone or with a short outage, a rival, a later notice or a dead
  survivor (about 200,000). These found the bugs.
- Speed, with many small results and outages, stalls, rivals or holders. The slowness above needs no
  random loss: with 50,000 of its results at 1,250 MB/s, one outage of harbor from 5 to 6 takes the
  run from 2 s to 23 s.

### Bug 1: after a setback, a machine's own cheap result shuts out its costliest
**Two machines get notice together, and nothing fails.**

    echo '{"machines": [{"name": "ada", "mb_per_second": 200, "notice_at": 0, "results": [
        {"name": "model", "size_mb": 3000, "cost_seconds": 36000},
        {"name": "cache", "size_mb": 11000, "cost_seconds": 60}]},
      {"name": "bayes", "mb_per_second": 100, "notice_at": 0},
      {"name": "harbor", "mb_per_second": 100}]}' | tmp/main run - --timeline --seed 2

- **Right:** model escapes, and 10:00:00 is preserved. It needs 30 seconds of harbor, which nobody
  else wants. ada hears at 1 s that bayes is leaving, before it has sent anything.
- **Seen:** 0:01:00. ada bids to bayes for model and to harbor for cache, and never asks harbor for
  model. It starts cache at 2 s, and sends that for 110 seconds. That's so for 514 seeds of 1,000,
  and for as many if bayes gets notice at 10 instead, or is a survivor that's down throughout.

**One survivor, which is down for one second.**

    echo '{"machines": [{"name": "ada", "mb_per_second": 100, "notice_at": 0, "results": [
        {"name": "model", "size_mb": 600, "cost_seconds": 36000},
        {"name": "cache", "size_mb": 11000, "cost_seconds": 60}]},
      {"name": "harbor", "mb_per_second": 100, "outages": [{"from": 5, "until": 6}]}]}' |
      tmp/main run - --timeline

- **Right:** model escapes. ada hears of the stall at 7 s, and needs 3 more seconds of the 113 left.
- **Seen:** 0:01:00 for each of 1,000 seeds, and "only 300 MB got out". ada starts cache at 8 s, and
  never bids for model again. Without cache, model escapes.

README.md makes no promise with rivals or faults. But SPEC.md has machines "revise their choices
when transfers stall", and the README's rules say that a cheaper result waits if it would strand the
costliest, and that a bid can displace transfers that are worth less. Here model is worth 600 times
as much, and no owner would choose cache.

### Bug 2: with no rival and no fault, giving a task a checkpoint loses the task
    echo '{"machines": [{"name": "ada", "mb_per_second": 200, "notice_at": 0,
        "results": [{"name": "logs", "size_mb": 8000, "cost_seconds": 300},
          {"name": "cache", "size_mb": 9000, "cost_seconds": 300}],
        "tasks": [{"name": "train", "size_mb": 6000, "cost_seconds": 36000, "seconds_left": 20,
          "checkpoint": {"size_mb": 100, "write_seconds": 20}}]},
      {"name": "harbor", "mb_per_second": 100},
      {"name": "attic", "mb_per_second": 50}]}' | tmp/main run - --timeline

- **Right:** at least 10:00:00. That's what is preserved without the `checkpoint` field, and without
  attic it's 10:04:40. The checkpoint would take 2 seconds to send to attic, which stands idle.
- **Seen:** 0:05:00 for each of 1,000 seeds. ada gives harbor to logs until 82 s, which leaves no
  time for train's output. It still finishes train, at 32 s, so it can't checkpoint it, and then it
  bids for nothing more.

README.md allows that a scenario can do worse with checkpoints, but as the result of a lost bid, a
rival or a fault. Here every bid was won, and a result of 5 minutes stranded the costliest work.

### For the owner to decide
README.md allows both, since it calls these plans greedy. Nothing fails in either.
6. **Two tasks that would both escape are run in the wrong order.** ada and harbor have 100 MB/s.
   short (4,000 MB, 5 hours) has 20 seconds left, and long (800 MB, 10 hours) has 80. ada runs long
   first, and short is lost. Give short a checkpoint that's far too large to send, and ada runs short
   first, and both escape.
7. **Something that takes no bandwidth can end the promise for simple scenarios.** ada (200 MB/s,
   notice at 1,000) has results of 7,200 MB (9,800 s), 4,000 MB (9,100 s) and 1,000 MB (2,400 s).
   The survivors have 100 and 20 MB/s, and 5:55:00 is preserved. Add a task that can't finish, or an
   empty machine that had its notice at 0 and is long gone, and it's 3:23:20.
