#!/bin/sh
set -eu
# Runs 999 nodes in three racks for 3,000 ticks, with 50,000 blocks that each need all three racks.
# One goes dark for good. This takes about 20 seconds, or three minutes if each block that can't be
# repaired looks at every node in every round.
ulimit -t 90

awk -f "$(dirname "$0")/scenario.awk" -f - > scenario.json <<'END'
  BEGIN {
    set("ticks", 3000)
    deal_nodes(999, 3)
    for (block = 0; block < 50000; block++) {
      add_block(1, 3, 3)
      for (node = block; node < block + 3; node++) add_copy("n" node % 999)
    }

    add_event(10, "power_off", "rack", "r0")
    print_scenario()
  }
END

code=0
"$PROGRAM" scenario.json --log > out || code=$?
test "$code" = 1 || { echo "exit code $code"; exit 1; }

# Each block gets a third copy in a rack that it has already, and is then stuck.
test "$(grep -c ' finishes a copy of ' out)" = 50000
test "$(tail -n 1 out)" = \
  "Blocks after 3,000 ticks: 0 safe, 50000 endangered, 0 unreachable, 0 lost."
