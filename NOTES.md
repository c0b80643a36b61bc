# Notes

## Open questions about the spec
None.

## Rules that must always hold
1. A transfer starts only if its reserved bandwidth could finish it before the eviction.
2. No data and no bid is sent to a machine that the sender has heard is leaving. Other messages
   may be, since a survivor has to answer a bid.
3. Every result and task of an evicted machine is in the report exactly once, and the time preserved
   and the time to redo add up to the total. Only a whole copy on a survivor counts as saved, even
   if its receipt was lost, and a partial copy never does. Whatever has escaped preserves its whole
   cost. A checkpoint has to be fully written, and preserves just what was done by the notice, which
   is also its worth in every plan, auction and drop. All else is listed for recomputation.
4. No link promises or carries more than its speed in any second, to send or to receive.
5. The same scenario and seed always give the same report.
6. A machine runs one task or writes one checkpoint at a time. It never checkpoints a finished
   task, or one that had done nothing by the notice.
7. A survivor never refuses a bid that its unreserved bandwidth, second by second and up to what's
   asked, could finish in time. The exceptions are a second copy, and a bid in whose first second it
   has nothing free. A grant is never slowed to fit another in.
8. A machine drops its own transfers for a result only if together they're worth less than it, and
   they go back into the plan. A result that's worth more than all the other work that its machine
   could still save comes first. When a bid or transfer for it fails, the machine promptly holds
   back or drops the cheaper transfers that leave it no time, on its own link or a survivor's.
9. A result whose `copy_on` is a survivor has escaped to that one, whatever the network does. It's
   never bid for or sent, and changes no other fate, though the timeline may show repeated notices.
   A copy on a machine that gets notice never counts. Machines learn of notices only by messages, so
   a leaving machine keeps telling the other that has such a result. Once a machine hears that the
   other copy is leaving, the result competes like any other.
10. With one leaver and no faults, these hold for any seed. README.md defines their terms. Results
    with `copy_on` are left out of them, and take no room.
    - With no tasks, everything escapes if it fits in the room. Otherwise at least as much is
      preserved as by the better of the lists by cost and by cost per megabyte.
    - A lone task escapes if there's time to finish, bargain and send. Otherwise its checkpoint
      does, just when there's time to write, bargain and send.
    - If every task has more seconds left than the notice and a checkpoint that keeps something, all
      results and checkpoints escape if they fit in the room of a notice shortened by all the
      writing.
    - A task whose checkpoint is worth more than all the other work escapes or is resumed, if it
      would alone.
    - With one survivor, and up to two results and four tasks, as much is preserved as by the best
      of all choices and orders, with or without checkpoints.
11. With tens of thousands of small results, a few lost messages or a short outage make a run at
    most three times as slow as it is with no fault.

## Other rules that a user would notice
- Only bandwidth is scarce. A receiver has room for all that it's sent.
- A result goes to one receiver, and is never split among several.
- A survivor serves bids in order of computing time per megabyte. One that it would refuse can
  displace transfers that are worth less, both per megabyte and in total. A foremost result's can
  displace its own machine's even if they're worth more per megabyte.
- A result that no survivor could now take in time, or that another machine is already sending, gets
  only the bandwidth that the rest leave.
- A grant in the timeline lists all that it reserves, as in `70 MB/s from 2s to 3s, 100 MB/s from 3s
  to 94s`, with `0 MB/s` for a pause.
- A refusal's "busy until" is the next second in which the survivor has more free than in the bid's
  first, or else the bidder's eviction.
- A machine doesn't bid for a reservation with a pause of over 5 seconds if it could finish by
  starting after the pause. After four stalls, it gives up a paused transfer whenever its link is
  idle, and bids again.
- A survivor cancels a booking when its sender bids for that result again.
- Bids that are sent in the same second each count toward a survivor's silence, and any word from it
  ends that. Transfers are also dropped for one that answers after missing only one or two bids.
- A transfer that a machine drops from its own link goes on until the grant that it makes way for
  falls due. It keeps its partial copy, and the timeline shows its receiver canceling it as stalled.
- A foremost task is still run if only its machine's own transfers are in the way of its output.
- Bargaining for a task's output begins when the task ends, and for a checkpoint when the writing
  does.
- An outage stops a message if it covers the second in which that's sent, or the one in which it
  would arrive. It stops data, at either end, if it covers the second in which that's sent.
- Data that's sent in the last second before the eviction still arrives.
- Data that arrives in the second of the receiver's own notice, or later, isn't stored.
- Data for a canceled booking is dropped, and takes none of the receiver's bandwidth.
- Transfers go on while a checkpoint is written. The writing can be interrupted and taken up again,
  as running a task can. The timeline says `ada checkpoints ada/train` in its last second, and other
  lines call it `ada/train (checkpoint)`.
- A machine may still finish a task that it has checkpointed. It never prefers an output that its
  own transfers leave no time for to a checkpoint that has time.
- While a task's checkpoint is on its way or has arrived, its output is worth only its
  `seconds_left` in plans, auctions and drops. A holder that passes the output on counts its whole
  cost, unless it's passing on the checkpoint too.
- No bid is made for a written checkpoint while the task's output is on its way or has arrived.
- If a holder of a result or checkpoint gets notice, it and a sender that's still alive both try to
  save it. It counts once, and the report names the first survivor in the file that has it.
- "To resume" gives a checkpoint's size, has the most kept first, and is left out if it's empty. The
  other tables give a task's output's size, and have the costliest first.
- An unfinished task's reason is the first of these that's true: `its checkpoint reached bayes,
  which was evicted too`, `only 1,800 MB of its checkpoint got out`, and `not finished`. The size of
  a partial copy is that of the longest.
- The timeline shows a repeated notice only until one gets through.
- A lost result that has `copy_on` is said to have reached that machine, "which was evicted too",
  wherever else it got to.
- A survivor's result with a copy on a leaving machine isn't sent, no notice is repeated for it, and
  its `copy_on` is checked like any other.
- A scenario with an unknown field is refused, and so is one that repeats a machine's name, or the
  name of a result or task within one machine. So is a `copy_on` that's on a task, or that names no
  machine or the result's own.
- `generate --checkpoints` changes nothing else in the scenario, and `generate` never writes
  `copy_on`.
