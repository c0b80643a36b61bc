#!/bin/sh
# Tests the output and exit codes of the built program, $PROGRAM. It runs in an empty folder.
set -eu

# Runs a command, saves what it prints in the files out and err, and checks its exit code.
expect_exit() {
  expected_code=$1
  shift
  code=0
  "$@" > out 2> err || code=$?
  if [ "$code" != "$expected_code" ]; then
    echo "$*: expected exit code $expected_code, but got $code: $(cat err)"
    exit 1
  fi
}

expect_text() {
  grep -qF -- "$2" "$1" || { echo "expected '$2' in $1, but got: $(cat "$1")"; exit 1; }
}

echo '{"machines": []}' > empty.json
expect_exit 0 "$PROGRAM" run empty.json
expect_text out 'at risk'

expect_exit 2 "$PROGRAM" run missing
expect_text err 'no such file or folder'

expect_exit 0 "$PROGRAM" --help
expect_text out usage

# A large fleet: each of its 20,000 results and tasks is listed once, and some escape.
"$PROGRAM" generate --leaving 500 --staying 200 --results 35 --tasks 5 --spread 60 > fleet.json
expect_exit 0 "$PROGRAM" run fleet.json
expect_text out 'safe-200'
[ "$(grep -c '^  spot-' out)" = 20000 ]
[ "$(awk '/^  spot-/ { print $1, $2 }' out | sort -u | wc -l)" -eq 20000 ]

# The fleet that README.md gives a time for, which is about three seconds.
"$PROGRAM" generate --leaving 1000 --staying 300 > fleet.json
expect_exit 0 timeout 60 "$PROGRAM" run fleet.json
[ "$(grep -c '^  spot-' out)" = 7000 ]

# The same fleet with checkpoints. Each task is still listed once.
"$PROGRAM" generate --leaving 1000 --staying 300 --checkpoints 100 > fleet.json
expect_exit 0 timeout 60 "$PROGRAM" run fleet.json
expect_text out 'To resume: '
[ "$(grep -c '^  spot-' out)" = 7000 ]
[ "$(awk '/^  spot-/ { print $1, $2 }' out | sort -u | wc -l)" -eq 7000 ]

# One machine with far more checkpoints than its plan could try every choice of.
"$PROGRAM" generate --leaving 1 --results 0 --tasks 20000 --checkpoints 100 > tasks.json
expect_exit 0 timeout 60 "$PROGRAM" run tasks.json
[ "$(grep -c '^  spot-' out)" = 20000 ]

# A large simple scenario: 50,000 results fill the room of 118 seconds at 50,000 MB/s exactly.
awk 'BEGIN {
  printf "{\"machines\": [{\"name\": \"slow\", \"mb_per_second\": 30000},"
  printf "{\"name\": \"fast\", \"mb_per_second\": 50000},"
  printf "{\"name\": \"home\", \"mb_per_second\": 50000, \"notice_at\": 0, \"results\": ["
  for (i = 0; i < 50000; i++) {
    printf "%s{\"name\": \"r%d\", \"size_mb\": %d, \"cost_seconds\": %d}",
      i ? "," : "", i, i % 2 ? 7 : 229, i % 1000
  }
  print "]}]}"
}' > full.json
expect_exit 0 "$PROGRAM" run full.json
expect_text out 'Escaped: 50000'

# The same, with 50,000 more results that have a copy on the slow survivor, and so take no room.
awk '{
  at = index($0, "\"results\": [") + 11
  printf "%s", substr($0, 1, at)
  for (i = 0; i < 50000; i++) {
    printf "{\"name\": \"c%d\", \"size_mb\": 9, \"cost_seconds\": 9999, \"copy_on\": \"slow\"},", i
  }
  print substr($0, at + 1)
}' full.json > copies.json
expect_exit 0 timeout 60 "$PROGRAM" run copies.json
expect_text out 'Escaped: 100000'
[ "$(grep -c '^  home  *c.* slow$' out)" = 50000 ]
