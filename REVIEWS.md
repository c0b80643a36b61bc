# Reviews

## 2027-01-09, of f984328
No wrong report and no panic was found. There's one bug, which is about speed.

### What was tried
All of it went through the built program, with models that share no code with it.
- The 28 given cases, and the README's two examples.
- The promises for a simple scenario, a lone task, and checkpoints that fill the room: 80,000 drawn
  scenarios each, to the last megabyte, with ties, costs of 0 and delays of up to 20 s.
- 80,000 with rivals, faults, later notices, checkpoints, copies and numbers up to a billion. Each
  fate and total agreed with the timeline, and taking out the safe results left the timeline alone.
- 30,000 each of: a work that's worth more than all the rest, a survivor that comes back, and the
  best choice of checkpoints. With ample room, 120,000 more lost one result, to two outages.
- Input that's cut short, doubled or empty, repeated keys, odd names, bad names in `copy_on`, a
  notice of 0, a full disk, and the program piped into itself.
- Large fleets with notices spread over up to a month, long notices, and up to 100,000 results.

### Bug: with many small results, a few lost messages make a run 70 times slower
    python3 -c 'import json; print(json.dumps({"network": {"loss_percent": 1}, "machines": [
      {"name": "ada", "mb_per_second": 12500, "notice_at": 0, "results": [
        {"name": f"r{i}", "size_mb": 1 + i % 3, "cost_seconds": 1 + i % 1000} for i in range(100000)]},
      {"name": "harbor", "mb_per_second": 12500}]}))' | tmp/main run -

That's two machines on 100 Gb/s links, with 100,000 files of 1 to 3 MB.
- **Right:** a few seconds. With `"loss_percent": 0` it takes 1.4 s, and everything escapes in both.
  README.md warns of many bids in one second, but the quick run has as many.
- **Seen:** 98 s, and then a correct report. At 1,250 MB/s it takes 22 s. The 50,000 results of
  `full.json` in test/run.sh take 1 s, and 28 s with 1% of messages lost.

### For the owner to decide
README.md or NOTES.md allows each of these, but each can cost a user hours. Links are 100 MB/s and
notices come at 0, unless it says otherwise.
1. **Naming a copy on a machine that's evicted later can lose a result that would have escaped.**
   ada has 9,000 MB that cost 10 hours, with `"copy_on": "bayes"`. bayes gets notice at 600, and
   harbor survives. ada sits idle for its two minutes. Without `copy_on`, it escapes in each case.
   - With bayes at 50 MB/s it's lost, though nothing fails. The README's limits don't name this.
   - With bayes at 90 MB/s and an outage there from 1 to 2, bayes misses ada's one announcement, and
     sits idle too. With 5% of messages lost instead, that happened for 56 seeds of 1,000.

   This bears on the open question in NOTES.md. The ticket would list the result as escaped.
2. **A machine finishes a task for a dead survivor, in place of one that could get out.** ada has a
   result (6,000 MB, 60 s) and two tasks with 70 seconds left: big (4,000 MB, 7,200 s) and small
   (10 MB, 7,000 s). One survivor is down throughout, and the other takes 20 MB/s. ada finishes big,
   and nothing is preserved. small had time to escape.
3. **A checkpoint isn't written as insurance.** A 10-hour task of 1,000 MB has 100 seconds left, and
   a checkpoint of 100 MB that takes 2 s to write. The survivor is down from 105 to 112. All 10
   hours are lost, though there was time to write and send the checkpoint, and finish the task too.
4. **A fast machine can shut out a slow one.** Two machines, at 100 and 50 MB/s, each have 5,000 MB
   for one survivor. Both would arrive at 50 MB/s, but the slow one's is lost if it's the cheaper.
5. **Dead survivors use up the notice.** A lone result of 5,000 MB has one live survivor, at 50 MB/s.
   Beside five dead ones it was lost for 25 seeds of 100, and beside ten for all of them.
