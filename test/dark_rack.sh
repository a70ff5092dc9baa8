#!/bin/sh
set -eu
# Runs 999 nodes in three racks for 3,000 ticks, with 50,000 blocks that each need all three racks.
# One goes dark for good. This takes about 20 seconds, or three minutes if each block that can't be
# repaired looks at every node in every round.
ulimit -t 90

awk 'BEGIN {
  printf "{\"ticks\": 3000, \"racks\": ["
  for (rack = 0; rack < 3; rack++) {
    printf "%s{\"name\": \"r%d\", \"nodes\": [\"n%d\"", (rack ? "," : ""), rack, rack
    for (node = rack + 3; node < 999; node += 3) printf ",\"n%d\"", node
    printf "]}"
  }

  printf "], \"blocks\": ["
  for (block = 0; block < 50000; block++) {
    printf "%s{\"name\": \"b%d\", \"racks\": 3, ", (block ? "," : ""), block
    printf "\"on\": [\"n%d\", \"n%d\", \"n%d\"]}", block % 999, (block + 1) % 999, (block + 2) % 999
  }

  printf "], \"events\": [{\"at\": 10, \"action\": \"power_off\", \"rack\": \"r0\"}]}"
}' > scenario.json

code=0
"$PROGRAM" scenario.json --log > out || code=$?
test "$code" = 1 || { echo "exit code $code"; exit 1; }

# Each block gets a third copy in a rack that it has already, and is then stuck.
test "$(grep -c ' finishes a copy of ' out)" = 50000
test "$(tail -n 1 out)" = \
  "Blocks after 3,000 ticks: 0 safe, 50000 endangered, 0 unreachable, 0 lost."
