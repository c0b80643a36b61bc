# Notes

## Open questions about the spec
1. How long should a machine keep its link for a survivor that has gone silent? Today it waits as
   long as its costliest result could still get there. Say the only fast survivor is down for good,
   and a machine has 7,000 MB that only that one could take, and 4,000 MB that a slow one could. It
   loses both. Giving up after three silences would save the second, but a short outage would then
   cost a checkpoint, and on drawn scenarios that lost far more than it gained. To have both, a
   machine would have to drop its own cheaper transfers when the survivor answers again.
2. Should a transfer speed up when bandwidth comes free? Today it doesn't. If a rival has half of a
   survivor's 100 MB/s for ten seconds, 5,000 MB go at half speed to their end, and 6,000 MB that
   would have fitted behind them are lost. The alternative is to bid again for a running transfer.
3. May a machine bid for a task's output before the task ends? Today it doesn't, so a task with 60 s
   left can send for 58 s, not 60. Bidding ahead would reserve bandwidth for what may never exist.
4. How large a scenario must run quickly? The spec gives no size. 500 leaving machines with 20,000
   results take 2 s. But 40,000 bids to one survivor in one second take 30 s, 4,000 machines take
   20 s, and a notice of a billion seconds would take five minutes. The alternatives are to refuse
   such scenarios, or to index the bookings and skip idle seconds.

## Rules that must always hold
1. A transfer starts only if its reserved bandwidth could finish it before the eviction.
2. No data and no bid is sent to a machine that the sender has heard is leaving. Other messages
   may be, since a survivor has to answer a bid.
3. Every result and task of an evicted machine is in the report exactly once: confirmed on a
   machine that survives, or listed for recomputation. A whole copy on a survivor is confirmed,
   even if its receipt was lost.
4. A partial copy never counts as saved.
5. No link promises or carries more than its speed in any second, to send or to receive.
6. The same scenario and seed always give the same report.
7. In a simple scenario, with any seed, everything escapes if it fits in the room. Otherwise at
   least as much is preserved as by the better of the lists by cost and by cost per megabyte.
   README.md defines those terms.
8. A machine runs one task at a time. A task is finished and sent, or recomputed in full.

## Other rules that a user would notice
- A survivor's own results and tasks are never at risk, so they aren't in the report or its totals.
- Only bandwidth is scarce. A receiver has room for all that it's sent.
- A result goes to one receiver, and is never split among several.
- A transfer keeps the pace that it was granted, even if more bandwidth comes free.
- A machine keeps room for its costliest result even if only a silent survivor could take it.
- Bargaining takes two of the longest message delays, so at most 118 of 120 seconds carry data. For
  a task's output, it begins when the task ends.
- An outage stops a message if it covers the second in which that's sent, or the one in which it
  would arrive. It stops data, at either end, if it covers the second in which that's sent.
- Data that's sent in the last second before the eviction still arrives.
- Data that arrives in the second of the receiver's own notice, or later, isn't stored.
- Data for a canceled booking is dropped, and takes none of the receiver's bandwidth.
- A saved task counts its whole cost as preserved, including what ran after the notice. A lost one
  counts its whole cost as time to redo.
- If a holder gets notice, it and a sender that's still alive both try to save the result. It counts
  once, and the report names the first survivor in the file that has it.
- A run takes time in proportion to the seconds in which some machine is under notice. Time grows
  with the square of the number of machines, and of the bids that one survivor gets in a second.
- A scenario with an unknown field is refused, and so is one that repeats a machine's name, or the
  name of a result or task within one machine.
