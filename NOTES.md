# Notes

## Open questions about the spec

- **How fresh must a "confirmed" copy be?** Reports are delayed, so a node may be dead while its
  last report still stands. We take the safer reading: for trimming, a copy is confirmed only by a
  report that its node wrote after the coordinator noticed the surplus. A node can still fail between
  that report and the deletion, and no coordinator could know. The block is then repaired as usual.
- **May a block that's already short of racks be trimmed?** We say no, even if the extra copy shares
  a rack with another. So a retiring node isn't emptied while too few other nodes or racks are up.
- **Is a copy in a rack that already has one a repair?** We say yes, while the block is short of
  copies and no node in a new rack is free. It's trimmed once the block has been spread out. This
  makes more copies than waiting would, and gets a block away from its last copy sooner.
- **Does a transfer limit cover sending, receiving or both?** We count both against one limit.

## Rules that must always hold

1. Trimming never takes a block below its required number of confirmed copies or racks, however
   late, repeated or out of order the messages are.
2. An unfinished copy never counts as a copy.
3. Among repairs that can start, the block with the fewest known copies goes first.
4. No node takes part in more transfers at once than its limit.
5. Once failures stop, every block that still has a reachable copy gets back to its required copies
   and racks, extras are removed and retiring nodes are emptied, if enough nodes and racks are left.
6. The timeline shows what was really on the nodes, and not what the coordinator believed.
7. The same scenario and seed always give the same run.
