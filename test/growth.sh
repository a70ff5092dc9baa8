#!/bin/sh
set -eu
# Makes one thing at a time huge. A run takes about a second if its work is in proportion to that,
# and over a minute if it grows with the square. The limit is on each run's CPU time.
ulimit -t 30

# Three racks, and blocks that start on n0 alone and need a copy in a second rack.
# The arguments are awk's, and change the defaults below.
scenario() {
  awk -v nodes=3 -v blocks=1 -v size=1 -v limit=2 -v ticks=60 -v retire=0 -v cuts=0 \
    -v capacity=0 "$@" -f "$(dirname "$0")/scenario.awk" -f - > scenario.json <<'END'
  BEGIN {
    set("ticks", ticks)
    set("transfer_limit", limit)
    if (capacity) set("capacity", capacity)
    deal_nodes(nodes, 3)
    for (block = 0; block < blocks; block++) {
      add_block(size, 2)
      add_copy("n0")
    }

    add_event(0, retire ? "retire" : "power_on", "node", "n0")
    for (at = 0; at < 2 * cuts; at++) add_event(at, at % 2 ? "power_on" : "power_off", "node", "n0")
    print_scenario()
  }
END
}

# The exit code is 0 only if every block has been repaired.
ends_safe() {
  scenario "$@"
  "$PROGRAM" scenario.json > out || { echo "exit code $? with $*"; exit 1; }
}

ends_safe -v blocks=100000 -v limit=1000000              # transfers at once
ends_safe -v blocks=100000 -v limit=1000000 -v retire=1  # deletions at once
ends_safe -v nodes=100000
ends_safe -v size=500000 -v ticks=500100
ends_safe -v cuts=200000 -v ticks=400100                 # failures, and periods of danger
ends_safe -v blocks=100000 -v limit=1000000 -v retire=1 -v capacity=100000  # disks that fill exactly
