#!/bin/sh
set -eu
# Makes one thing in a scenario huge. Each run takes a second or two if the work is in proportion to
# that, and over a minute if it grows with its square. The limit is on CPU time, not the clock's.
ulimit -t 30

# Three racks, and blocks that start on n0 alone and need a copy in a second rack.
# The arguments are awk's, and change the defaults below.
scenario() {
  awk -v nodes=3 -v blocks=1 -v size=1 -v limit=2 -v ticks=60 "$@" 'BEGIN {
    printf "{\"ticks\": %d, \"transfer_limit\": %d, \"racks\": [", ticks, limit
    for (rack = 0; rack < 3; rack++) {
      printf "%s{\"name\": \"r%d\", \"nodes\": [\"n%d\"", (rack ? "," : ""), rack, rack
      for (node = rack + 3; node < nodes; node += 3) printf ",\"n%d\"", node
      printf "]}"
    }

    printf "], \"blocks\": ["
    for (block = 0; block < blocks; block++) {
      printf "%s{\"name\": \"b%d\", \"size\": %d, ", (block ? "," : ""), block, size
      printf "\"copies\": 2, \"on\": [\"n0\"]}"
    }

    printf "]}"
  }'
}

# The exit code is 0 only if every block has been repaired.
ends_safe() {
  scenario "$@" > scenario.json
  "$PROGRAM" scenario.json > out || { echo "exit code $? with $*"; exit 1; }
}

ends_safe -v blocks=100000 -v limit=1000000
