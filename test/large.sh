#!/bin/sh
set -eu
# Runs 100 nodes in 10 racks with 20,000 blocks. A rack goes dark and returns, and a node retires.

# The arguments are awk's, and change the defaults below.
scenario() {
  awk -v capacity=0 -v returns=1 -v resizes=0 "$@" \
    -f "$(dirname "$0")/scenario.awk" -f - > scenario.json <<'END'
  BEGIN {
    set("ticks", 1200)
    set("transfer_limit", 8)
    if (capacity) set("capacity", capacity)
    for (rack = 0; rack < 10; rack++) {
      for (node = 0; node < 10; node++) add_node(rack, "n" rack node)
    }

    # Two copies share a rack, and the third is in another.
    for (block = 0; block < 20000; block++) {
      rack = block % 10
      node = int(block / 10) % 10
      other = (rack + 1 + int(block / 100) % 9) % 10
      add_block(2)
      add_copy("n" rack node)
      add_copy("n" rack ((node + 1) % 10))
      add_copy("n" other node)
    }

    if (resizes) {
      for (rack = 2; rack <= 4; rack++) add_event(600, "resize", "rack", "r" rack, 2000)
      add_event(600, "resize", "rack", "r5", 1000)
    }

    add_event(10, "power_off", "rack", "r0")
    add_event(300, "retire", "node", "n10")
    add_event(600, returns ? "power_on" : "power_off", "rack", "r0")
    print_scenario()
  }
END
}

scenario
"$PROGRAM" scenario.json > out

cat > expected <<'END'
Blocks after 1,200 ticks: 20000 safe, 0 endangered, 0 unreachable, 0 lost.
Retiring node n10 is empty.
END
tail -n 2 out | diff expected -

# Just the blocks that had a copy in the dark rack were endangered, once each, and from tick 10.
test "$(grep -c ' endangered$' out)" = "$(grep -o '"on": [^]]*"n0' scenario.json | grep -c .)"
test "$(awk '/ endangered$/ && $2 != 10' out)" = ""

# Each node starts with 1,200 chunks. With the rack dark for good, the other 90 can't hold it all,
# so they fill to the brim and no further. So does n10, before it retires.
scenario -v capacity=1250 -v returns=0
code=0
"$PROGRAM" scenario.json > out || code=$?
test "$code" = 1
grep -q '^Blocks with no room: [0-9]* (.*, \.\.\.)\.$' out
test "$(grep -c '^n[0-9]* *1250 *[0-9]* *1250 *1250$' out)" = 90

# Once they're full, three racks grow, and every block that was stuck is repaired. A fourth rack
# holds too much to shrink.
scenario -v capacity=1250 -v returns=0 -v resizes=1
"$PROGRAM" scenario.json --log > out
grep -A 1 '^Blocks after' out | diff expected -
test "$(grep -c '^n[234][0-9]  *2000 ' out)" = 30
test "$(grep -c "^  600  n5. can't be resized to 1000$" out)" = 10
