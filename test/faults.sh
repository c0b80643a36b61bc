#!/bin/sh
# Tests that network faults make a large run at most three times as slow as it is without them.
set -eu

# Prints a scenario in which ada has $1 small results. Its link and harbor's carry $2 MB/s. $3 is
# the network's fields, $4 is harbor's outages, and $5 is any other machines.
scenario() {
  printf '{"network": {%s}, "machines": [%s' "$3" "${5:+$5,}"
  printf '{"name": "harbor", "mb_per_second": %d, "outages": [%s]},' "$2" "$4"
  printf '{"name": "ada", "mb_per_second": %d, "notice_at": 0, "results": [' "$2"
  awk -v count="$1" 'BEGIN {
    for (i = 0; i < count; i++) {
      printf "%s{\"name\": \"r%d\", \"size_mb\": %d, \"cost_seconds\": %d}",
        i ? "," : "", i, 1 + i % 3, 1 + i % 1000
    }
  }'
  echo ']}]}'
}

# Runs such a scenario, and sets $took to its processor time in milliseconds, which depends less on
# what else the machine is doing than the time on the clock does. Everything has to escape.
measure() {
  scenario "$@" > scenario.json
  (timeout 60 "$PROGRAM" run scenario.json > out || true; times > used)
  grep -qx "Escaped: $1" out || { echo "$*: didn't all escape within a minute"; exit 1; }
  took=$(awk -F '[ms ]' 'NR == 2 { printf "%d", 1000 * (60 * $1 + $2) }' used)
}

without_faults() {
  measure "$1" "$2" '' '' "${3:-}"
  count=$1 rate=$2 others=${3:-} usual=$took
}

# Runs the last scenario again, with these network fields and outages.
with_faults() {
  measure "$count" "$rate" "$1" "$2" "$others"
  if [ "$took" -gt $((3 * usual)) ]; then
    echo "$count results with $1$2 took $took ms, and $usual ms with no fault"
    exit 1
  fi
}

without_faults 50000 1250
with_faults '"loss_percent": 1' ''
with_faults '' '{"from": 5, "until": 6}'
with_faults '' '{"from": 5, "until": 25}'
with_faults '"stall_percent": 3' ''
with_faults '"loss_percent": 5, "max_delay_seconds": 2' ''

without_faults 100000 12500
with_faults '"loss_percent": 1' ''

# While harbor is silent the link goes to the attic, so thousands of harbor's grants find it taken.
without_faults 100000 12500 '{"name": "attic", "mb_per_second": 6250}'
with_faults '"loss_percent": 1' ''
with_faults '' '{"from": 3, "until": 9}'
