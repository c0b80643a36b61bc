# Notes

## Open questions about the spec
- **How good must the choices be?** The spec doesn't say, and ours can be poor even on a perfect
  network. A transfer keeps the rate that it was granted, so one that takes a link's leftovers can
  strand a result that needs nearly all of it. At 100 MB/s, results of 90 MB (1 hour), 10,700 MB
  (10 hours) and 1,000 MB (1 minute) would all fit in 120 seconds, yet the 10 hours are lost.
  Mending that means planning rates as well as results, or letting a transfer change its rate.
- **Who has to hear the confirmation?** A result counts as confirmed when a machine that is never
  evicted holds all of it, even if that machine's receipt never reached the sender. The sender is
  gone by the time of the report, and recomputing a result that's safe would help nobody.
- **Does "nothing is sent" cover short messages?** It can't cover them all, since a survivor has to
  answer the leaving machine that asks it for bandwidth. We take it to mean no data, and no
  requests for bandwidth. "Known" means that the sender has heard so.
- **Why can't a machine finish all its tasks?** We give each machine one processor, which runs one
  task at a time. A task can't be moved half done, so it's finished and sent, or recomputed in full.

## Rules that must always hold
1. A transfer starts only if its reserved bandwidth could finish it before the eviction.
2. No data and no bid is sent to a machine that the sender knows to be leaving.
3. Every result and task of an evicted machine is in the report exactly once: confirmed on a
   machine that survives, or listed for recomputation.
4. A partial copy never counts as saved.
5. No machine promises more bandwidth than it has, to send or to receive.
6. The same scenario and seed always give the same report.

## Other rules that a user would notice
- A survivor's own results and tasks are never at risk, so they aren't in the report or its totals.
- Only bandwidth is scarce. A receiver has room for all that it's sent.
- A result goes to one receiver, and is never split among several.
- Bargaining takes two of the longest message delays, so at most 118 of 120 seconds carry data.
- An outage stops a message if it covers the second in which that's sent, or the one in which it
  would arrive. It stops data, at either end, if it covers the second in which that's sent.
- Data that's sent in the last second before the eviction still arrives.
- Data that arrives in the second of the receiver's own notice, or later, isn't stored.
- Data for a canceled booking is dropped, and takes none of the receiver's bandwidth.
- A saved task counts its whole cost as preserved, including what ran after the notice. A lost one
  counts its whole cost as time to redo.
- If a holder gets notice, it and a sender that's still alive both try to save the result. It counts
  once, and the report names the first survivor in the file that has it.
- A run takes time in proportion to the seconds in which some machine is under notice.
- A scenario with an unknown field is refused, and so is one that repeats a machine's name, or the
  name of a result or task within one machine.
