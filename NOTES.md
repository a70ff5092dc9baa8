# Notes

## Open questions about the spec

None.

## Rules that must always hold

1. Trimming never takes a block below its required number of confirmed copies or racks, however
   late, repeated or out of order the messages are. A trim is ordered only if those copies are on nodes
   that aren't quiet, however high `missing_after` is.
2. An unfinished copy never counts as a copy.
3. Among repairs that can start, the block with the fewest known copies goes first, and among those, one
   that's short of copies or racks goes before one that isn't.
4. No node takes part in more transfers at once than its limit, which covers both sending and receiving.
5. Once failures and resizes stop, every block that still has a reachable copy gets back to its required
   copies and racks, extras are removed and retiring nodes are emptied, if enough nodes and racks with
   room for it are left, even if it was stuck before. A canceled copy never stands in the way of that.
   This is required only where each node's reports arrive less than `missing_after` apart.
6. The timeline shows what was really on the nodes, and not what the coordinator believed.
7. The same scenario and seed always give the same run.
8. Being quiet changes nothing in a run whose `missing_after` is at most four times its `report_every`.
9. A node's finished and unfinished copies never exceed its capacity, however late, repeated or out of
   order the messages are, and however it's resized.
10. Room changes nothing in the run or the output of a scenario that has no capacities.
11. No repair starts from or to a quiet node.
12. A resize never drops a copy that isn't canceled.

## Other rules

- The coordinator never fails. It starts out knowing no copies, and starts no repair until every node
  has reported or gone missing.
- A transfer that's under way isn't interrupted for a more urgent one. It's canceled if either end
  goes missing, its source loses the block, its target retires, the block no longer needs it or it no
  longer fits. The target keeps the chunks that arrived until it needs their room, and goes on from
  them if it's told to fetch that block again.
- A node's free room is the capacity in its newest report, less the blocks in that report, less the whole
  size of each transfer to it that the round has kept or started so far. Transfers under way are weighed
  first, in the order they started. Unlimited nodes have more than any other, and tie with each other.
- For a resize, an exact fit will do, and a copy that's ordered but not begun takes no room. A copy that
  the coordinator has stopped isn't canceled until those orders reach its node. A retiring node can be
  resized. The new capacity outlasts a power cut and a wipe.
- A repair starts only if the block fits in its target's free room, and an exact fit will do. A block
  that fits nowhere holds up no other.
- An unfinished copy takes up its whole size from when its node first asks for a chunk, until it's
  dropped or lost to a power cut or a wipe. To a node, a copy is canceled while its latest orders don't
  tell it to fetch that block from any source.
- A node begins its copies in the order they were started, each only if it fits. If one would fit without
  the canceled copies, the node drops all of those. Otherwise it drops nothing, goes on with its other
  transfers, even later ones, and tries again each tick. Neither dropping nor waiting is logged, and a
  copy that waits still counts toward the transfer limits.
- Among blocks that rule 3 ranks alike, the one with the fewest transfers under way goes first, then the
  one in the fewest racks, and then the first in the scenario.
- A copy is read from the least busy holder. It's written to a new rack if one can take it, then to
  the node with the most free room, and then to the one with the fewest blocks.
- A copy in a rack that already has one is a repair, while the block is short of copies and no node
  in a new rack can take it. The extra is trimmed once the block has been spread out.
- A copy is confirmed only by a report that its node wrote after the coordinator noticed the surplus.
  A node can still fail just after it confirms, and a trim can then delete even a last copy.
- A node is quiet once no new report from it has arrived for four times `report_every` ticks. A repeated
  or overtaken report is no sign of life. A quiet node's copies aren't confirmed, whether for trimming
  an extra or for emptying a retiring node. Its next new report ends that, and the surplus doesn't have
  to be noticed afresh.
- A quiet node is passed over as if it couldn't take the copy, so a block that's short of copies may get one
  in a rack that it already has, while the nodes of the other racks are quiet.
- A block that's short of racks isn't trimmed, even if the extra copy shares a rack with another. So a
  retiring node isn't emptied while too few other nodes or racks are up.
- A trim takes a retiring node's copy first, then one from the block's most crowded rack, then the one
  with the least free room once the round's repairs are planned, and then the one on the node with the
  most blocks. That copy may be on a quiet node. The trim waits until enough of the others are confirmed,
  and isn't called back once it's ordered. Copies are never moved just to balance the nodes or make room.
- A retiring node's copies count as real on the timeline. Retirement can't be undone.
- A wiped node keeps its name, its report count and the number of its latest orders.
- Events in the same tick happen in the scenario's order, before anything else in that tick. One that
  changes nothing, such as powering on a running node, is allowed. A message that's already on its way
  still arrives if its sender fails.
- The timeline shows the state at the end of each tick, and a column shows the worst of its ticks.
  Its digit is the fewest copies that the block had while endangered. Blocks that were always safe
  are left out.
- A scenario is refused if it has an unknown field, a name that's repeated, unknown or not one word, an
  empty rack, an event after the last tick, a need that the whole layout couldn't meet, or a
  `missing_after` that isn't above `report_every`. A block may start with too few copies, or none.
