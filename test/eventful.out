   0s  a gets its notice
   0s  a > b: says it's leaving
   0s  a > s: says it's leaving
   0s  a > b: bids for 10 MB/s from 2s for a/cheap
   0s  b gets its notice
   0s  b > a: says it's leaving
   0s  b > s: says it's leaving
   1s  a > s: bids for 10 MB/s from 3s for a/cheap
   1s  b > a: says it's leaving
   2s  s > a: grants 10 MB/s from 3s to 28s for a/cheap
   3s  a > s: starts a/cheap at 0 of 250 MB
   7s  b finishes b/dear
   8s  b > s: bids for 10 MB/s from 10s for b/dear
   9s  s > a: cancels a/cheap at 60 of 250 MB, outbid
   9s  s > b: grants 10 MB/s from 10s to 19s for b/dear
  10s  b > s: starts b/dear at 0 of 90 MB
  10s  s > a: cancels a/cheap at 60 of 250 MB, stalled
  15s  b > s: continues b/dear at 50 of 90 MB [lost]
  16s  s > b: cancels b/dear at 50 of 90 MB, stalled
  17s  b > s: bids for 10 MB/s from 19s for b/dear
  17s  s > b: cancels b/dear at 50 of 90 MB, stalled
  18s  s > b: grants 10 MB/s from 19s to 23s for b/dear
  19s  b > s: resumes b/dear at 50 of 90 MB
  23s  s > b: confirms b/dear
  30s  a is evicted
  30s  b is evicted

Escaped: 1
  machine  name          size     cost  now on
  b        dear (task)  90 MB  1:00:00  s

To recompute: 2
  machine  name              size     cost  why
  a        endless (task)    1 MB  0:01:39  not finished
  a        cheap           250 MB  0:01:00  only 60 MB got out

Computing time preserved: 1:00:00 of 1:02:39 (95%)
Computing time to redo: 0:02:39
