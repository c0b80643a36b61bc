# Notes

## Open questions about the spec
1. When a silent survivor answers, should a transfer be dropped for a result that would crowd out
   more than it's worth? Today it isn't. Say a 9,800 MB archive (10 hours) waits with nine 1,000 MB
   shards (5 hours each), and one shard is in its way. By the ticket's words that shard is dropped,
   and the archive then takes the time of nearly all the others. On drawn scenarios of that kind,
   the totals fell by 2% to 6%, which the ticket also rules out. So the result must be one that the
   machine's plan would choose. The alternative is to remove that check from `rescue_bid`.

## Rules that must always hold
1. A transfer starts only if its reserved bandwidth could finish it before the eviction.
2. No data and no bid is sent to a machine that the sender has heard is leaving. Other messages
   may be, since a survivor has to answer a bid.
3. Every result and task of an evicted machine is in the report exactly once: confirmed on a
   machine that survives, or listed for recomputation. A whole copy on a survivor is confirmed,
   even if its receipt was lost.
4. A partial copy never counts as saved.
5. No link promises or carries more than its speed in any second, to send or to receive.
6. The same scenario and seed always give the same report.
7. In a simple scenario, with any seed, everything escapes if it fits in the room. Otherwise at
   least as much is preserved as by the better of the lists by cost and by cost per megabyte.
   README.md defines those terms.
8. A machine runs one task at a time. A task is finished and sent, or recomputed in full.
9. A survivor never refuses a bid that its unreserved bandwidth, second by second and up to what's
   asked, could finish in time. The exceptions are a second copy, and a bid in whose first second it
   has nothing free. A grant is never slowed to fit another in.
10. A machine drops its own transfers for a result only if together they're worth less than it.

## Other rules that a user would notice
- A survivor's own results and tasks are never at risk, so they aren't in the report or its totals.
- Only bandwidth is scarce. A receiver has room for all that it's sent.
- A result goes to one receiver, and is never split among several.
- A refusal's "busy until" is the next second in which the survivor has more free than in the bid's
  first, or else the bidder's eviction.
- A machine doesn't bid for a reservation with a pause of over 5 seconds if it could finish by
  starting after the pause. After four stalls, it gives up a paused transfer whenever its link is
  idle, and bids again.
- A survivor cancels a booking when its sender bids for that result again.
- Bids that are sent in the same second each count toward a survivor's three.
- Bargaining takes two of the longest message delays, so at most 118 of 120 seconds carry data. For
  a task's output, it begins when the task ends.
- An outage stops a message if it covers the second in which that's sent, or the one in which it
  would arrive. It stops data, at either end, if it covers the second in which that's sent.
- Data that's sent in the last second before the eviction still arrives.
- Data that arrives in the second of the receiver's own notice, or later, isn't stored.
- Data for a canceled booking is dropped, and takes none of the receiver's bandwidth.
- A saved task counts its whole cost as preserved, including what ran after the notice. A lost one
  counts its whole cost as time to redo.
- If a holder gets notice, it and a sender that's still alive both try to save the result. It counts
  once, and the report names the first survivor in the file that has it.
- A scenario with an unknown field is refused, and so is one that repeats a machine's name, or the
  name of a result or task within one machine.
