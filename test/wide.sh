#!/bin/sh
set -eu
# Trims blocks that start on every node. A run takes about a second, or minutes if each copy is
# weighed against all of the others. The limit is on each run's CPU time.
ulimit -t 15

# The nodes are dealt out to the racks in turn, and `action` happens to the first rack at the start.
# The arguments are awk's, and change the defaults below.
scenario() {
  awk -v nodes=1000 -v racks=10 -v blocks=1 -v copies=3 -v spread=2 -v ticks=1000 \
    -v action= "$@" -f "$(dirname "$0")/scenario.awk" -f - > scenario.json <<'END'
  BEGIN {
    set("ticks", ticks)
    fix_delay(1)
    deal_nodes(nodes, racks)
    for (block = 0; block < blocks; block++) {
      add_block(1, copies, spread)
      for (node = 0; node < nodes; node++) add_copy("n" node)
    }

    if (action) add_event(0, action, "rack", "r0")
    print_scenario()
  }
END
}

# The first two arguments are the exit code and the number of trims.
expect_trims() {
  expected="exit code $1 and $2 trims"
  shift 2
  scenario "$@"
  code=0
  "$PROGRAM" scenario.json --log > out || code=$?
  got="exit code $code and $(grep -c 'coordinator: trim' out || true) trims"
  test "$got" = "$expected" || { echo "expected $expected, but got $got with $*"; failed=1; }
}

# The checksums pin which copies go, and when.
failed=0
expect_trims 0 99
test "$(cksum < out | cut -d ' ' -f 1)" = 3760279173
expect_trims 0 495 -v blocks=5
test "$(cksum < out | cut -d ' ' -f 1)" = 4078555307

# At this size, even work that grows with the square of a block's copies takes too long.
huge="-v nodes=60000 -v ticks=200"
expect_trims 0 19 $huge
expect_trims 0 19 $huge -v racks=1 -v spread=1
expect_trims 0 19 $huge -v racks=60000
expect_trims 0 13 $huge -v racks=30000 -v copies=30000 -v spread=30000
expect_trims 0 19 $huge -v action=retire
expect_trims 1 0 $huge -v action=power_off -v copies=10 -v spread=10  # extras, but too few racks
expect_trims 1 0 $huge -v action=power_off -v copies=60000            # too few nodes
exit "$failed"
