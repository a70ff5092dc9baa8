# Notes

README.md explains the terms that are used here, such as *known*, *confirmed*, *quiet* and *canceled*.

## Rules that must always hold

1. Trimming never takes a block below its required number of confirmed copies or racks, however
   late, repeated or out of order the messages are, and however high `missing_after` is.
2. An unfinished copy never counts as a copy.
3. No repair starts from or to a quiet node. Among repairs that can start, the block with the fewest known
   copies goes first, and among those, one that's short of copies or racks goes before one that isn't.
4. No node takes part in more transfers at once than its limit, which covers both sending and receiving.
5. Once failures and resizes stop, every block that still has a reachable copy gets back to its required
   copies and racks, extras are removed and retiring nodes are emptied, if enough nodes and racks with
   room for it are left, even if it was stuck before. A canceled copy never stands in the way of that.
   This is required only where each node's reports arrive less than `missing_after` apart.
6. The timeline shows what was really on the nodes, and not what the coordinator believed.
7. The same scenario and seed always give the same run.
8. A node's finished and unfinished copies never exceed its capacity, however late, repeated or out of
   order the messages are, and however it's resized. A resize never drops a copy that isn't canceled.

## Other rules

These are the ones that neither SPEC.md nor README.md gives.

### Repairs

- The coordinator never fails, and starts out knowing no copies.
- Among blocks that rule 3 ranks alike, the one with the fewest transfers under way goes first, then the
  one in the fewest racks, and then the first in the scenario.
- A copy is read from the least busy holder. It's written to a new rack if one can take it, then to the
  node with the most free room, and then to the one with the fewest blocks.
- A block that's short of copies gets one in a rack that it already has, if no node in a new rack can take
  it, even when those nodes are only quiet. The extra is trimmed once the block has been spread out.
- A transfer under way is canceled if either end goes missing, its source loses the block, its target
  retires, the block no longer needs it or it no longer fits.

### Trims and retirement

- A trim takes a retiring node's copy first, then one from the block's most crowded rack, then the one
  with the least free room once the round's repairs are planned, and then the one on the node with the
  most blocks. A trim isn't called back once it's ordered.
- When a quiet node reports again, a surplus that was waiting for it doesn't have to be noticed afresh.
- A retiring node isn't emptied while too few other nodes or racks are up. Retirement can't be undone.
- Copies are never moved just to balance the nodes.

### Room

- A node's free room is its reported capacity, less its reported blocks, less the whole size of each
  transfer to it that the round has kept or started so far. Transfers under way are weighed first, in the
  order they started. Unlimited nodes have more than any other, and tie with each other.
- An exact fit will do, for a copy or a resize. A block that fits nowhere holds up no other.
- An unfinished copy takes up room only from when its node first asks for a chunk.
- A copy that the coordinator has stopped isn't canceled until those orders reach its node, and a change
  of source doesn't cancel it. Unless the node has dropped a canceled copy, it goes on from the chunks
  that it has if it's told to fetch that block again.
- A node begins its copies in the order they were started. One that waits for room is tried again each
  tick, holds up no other and still counts toward the transfer limits.
- A retiring node can be resized.

### Scenarios and the timeline

- Events in the same tick happen in the scenario's order, before anything else in that tick. One that
  changes nothing, such as powering on a running node, is allowed. A message that's already on its way
  still arrives if its sender fails.
- A wiped node keeps its name, its report count and the number of its latest orders.
- The timeline shows the state at the end of each tick, and a column shows the worst of its ticks.
  Its digit is the fewest copies that the block had while endangered. A retiring node's copies count.
- A scenario is refused if it has an unknown field, a name that's repeated, unknown or not one word, an
  empty rack, an event after the last tick, a need that the whole layout couldn't meet, or a
  `missing_after` that isn't above `report_every`. A block may start with too few copies, or none.
