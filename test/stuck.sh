#!/bin/sh
set -eu
# A block that can't be repaired should cost about as much as a safe one, whatever it's stuck on.
# Each run here may take six times the CPU time of one in which all is well, as some have thousands
# of transfers under way. It takes over 20 times as long if each stuck block looks at every node.

# 3,000 nodes are dealt out to the racks in turn. There are 10,000 blocks of three sizes, each with
# one copy in r1 and one in r2. The arguments are awk's, and change the defaults below.
#   action, rack  happens to that rack at tick 5, and the node `spared` then gets power
#   roomy         the nodes whose names match this have room, and the others are full
#   hub           has a third copy of every block
scenario() {
  awk -v racks=3 -v copies=2 -v spread=2 -v action=power_on -v rack=r0 -v spared=n1 \
    -v missing_after=20 -v roomy=. -v hub= "$@" \
    -f "$(dirname "$0")/scenario.awk" -f - > scenario.json <<'END'
  BEGIN {
    set("ticks", 1000)
    set("missing_after", missing_after)
    deal_nodes(3000, racks)
    for (block = 0; block < 10000; block++) {
      size = 4 - int(block / 3334)
      add_block(size, copies, spread)
      first = 3 * (block % 999) + 4
      for (node = first; node <= first + 1; node++) {
        add_copy("n" node)
        held[node] += size
      }

      if (hub) add_copy(hub)
    }

    for (node = 0; node < 3000; node++) {
      room = ("n" node ~ roomy || "r" node % racks ~ roomy) ? 100000 : 1
      set_capacity("n" node, held[node] + room)
    }

    add_event(5, action, "rack", rack)
    add_event(5, "power_on", "node", spared)
    print_scenario()
  }
END
}

scenario
("$PROGRAM" scenario.json > out && times > spent)
limit=$(awk -F '[ms ]' 'NR == 2 { print int(6 * (60 * $1 + $2 + 60 * $4 + $5)) + 2 }' spent)

# Over 9,000 blocks have to be stuck to the end, or the run shows nothing.
stays_stuck() {
  scenario "$@"
  code=0
  (ulimit -t "$limit" && exec "$PROGRAM" scenario.json > out) || code=$?
  if [ "$code" != 1 ] || ! grep -Eq '^Blocks after.* (9[0-9]{3}|10000) endangered' out; then
    echo "exit code $code with $*, and a limit of $limit seconds"
    failed=1
  fi
}

failed=0
lacks_a_rack="-v hub=n1 -v copies=3 -v spread=3"
stays_stuck $lacks_a_rack -v action=power_off                        # the rack is missing
stays_stuck $lacks_a_rack -v action=power_off -v missing_after=9999  # or quiet
stays_stuck $lacks_a_rack -v action=retire                           # or retiring
stays_stuck $lacks_a_rack -v action=power_off -v spared=n0           # or has one node, which is busy
stays_stuck $lacks_a_rack -v 'roomy=^r[12]$'                         # or is the one that's full
stays_stuck -v copies=3 -v roomy=none                                # every disk is full
stays_stuck -v copies=3 -v 'roomy=^n0$'                              # but one, which is busy
stays_stuck -v copies=4 -v 'roomy=^n0$' -v hub=n0                    # or has every block already
stays_stuck -v racks=3000 -v copies=3 -v spread=3 -v roomy=none      # and each is a rack of its own
exit "$failed"
