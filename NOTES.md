# Notes

## Open questions about the spec
- **Who has to hear the confirmation?** A result counts as confirmed when a machine that is never
  evicted holds all of it, even if that machine's receipt never reached the sender. The sender is
  gone by the time of the report, and recomputing a result that's safe would help nobody.
- **Does "nothing is sent" cover short messages?** It can't cover them all, since a survivor has to
  answer the leaving machine that asks it for bandwidth. We take it to mean no data, and no
  requests for bandwidth. "Known" means that the sender has heard so.
- **Why can't a machine finish all its tasks?** We give each machine one processor, which runs one
  task at a time. A task can't be moved half done, so it's finished and sent, or recomputed in full.

## Rules that must always hold
1. A transfer starts only if its reserved bandwidth could finish it before the eviction.
2. No data is sent to a machine that the sender knows to be leaving.
3. Every result and task of an evicted machine is in the report exactly once: confirmed on a
   machine that survives, or listed for recomputation.
4. A partial copy never counts as saved.
5. No machine promises more bandwidth than it has, to send or to receive.
6. The same scenario and seed always give the same report.
