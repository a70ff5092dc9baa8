#!/bin/sh
set -eu
# Runs 100 nodes in 10 racks with 20,000 blocks. A rack goes dark and returns, and a node retires.

awk 'BEGIN {
  printf "{\"ticks\": 1200, \"transfer_limit\": 8, \"racks\": ["
  for (rack = 0; rack < 10; rack++) {
    printf "%s{\"name\": \"r%d\", \"nodes\": [", (rack ? "," : ""), rack
    for (node = 0; node < 10; node++) printf "%s\"n%d%d\"", (node ? "," : ""), rack, node
    printf "]}"
  }

  # Two copies share a rack, and the third is in another.
  printf "], \"blocks\": ["
  for (block = 0; block < 20000; block++) {
    rack = block % 10
    node = int(block / 10) % 10
    other = (rack + 1 + int(block / 100) % 9) % 10
    printf "%s{\"name\": \"b%d\", \"size\": 2, ", (block ? "," : ""), block
    printf "\"on\": [\"n%d%d\", \"n%d%d\", \"n%d%d\"]}", rack, node, rack, (node + 1) % 10, other, node
  }

  printf "], \"events\": ["
  printf "{\"at\": 10, \"action\": \"power_off\", \"rack\": \"r0\"},"
  printf "{\"at\": 300, \"action\": \"retire\", \"node\": \"n10\"},"
  printf "{\"at\": 600, \"action\": \"power_on\", \"rack\": \"r0\"}]}"
}' > scenario.json

"$PROGRAM" scenario.json > out

cat > expected <<'END'
Blocks after 1,200 ticks: 20000 safe, 0 endangered, 0 unreachable, 0 lost.
Retiring node n10 is empty.
END
tail -n 2 out | diff expected -

# Just the blocks that had a copy in the dark rack were endangered, once each, and from tick 10.
test "$(grep -c ' endangered$' out)" = "$(grep -o '"on": [^]]*"n0' scenario.json | grep -c .)"
test "$(awk '/ endangered$/ && $2 != 10' out)" = ""

# Each node starts with 1,200 chunks. With the rack dark for good, the other 90 can't hold it all,
# so they fill to the brim and no further. So does n10, before it retires.
sed 's/"ticks"/"capacity": 1250, "ticks"/; s/power_on/power_off/' scenario.json > cramped.json
code=0
"$PROGRAM" cramped.json > out || code=$?
test "$code" = 1
grep -q '^Blocks with no room: [0-9]* (.*, \.\.\.)\.$' out
test "$(grep -c '^n[0-9]* *1250 *[0-9]* *1250 *1250$' out)" = 90

# Once they're full, three racks grow, and every block that was stuck is repaired. A fourth rack
# holds too much to shrink.
resize() { printf '{"at": 600, "action": "resize", "rack": "%s", "capacity": %d},' "$1" "$2"; }
resizes=$(resize r2 2000; resize r3 2000; resize r4 2000; resize r5 1000)
sed "s/\"events\": \[/&$resizes/" cramped.json > resized.json
"$PROGRAM" resized.json --log > out
grep -A 1 '^Blocks after' out | diff expected -
test "$(grep -c '^n[234][0-9]  *2000 ' out)" = 30
test "$(grep -c "^  600  n5. can't be resized to 1000$" out)" = 10
