# Reviews

## 2027-01-06, of commit 0a3cfcc

One bug was found, and it's in run time. No wrong answer or panic was seen.

### Bug: minutes of work while nothing happens, when blocks can't be repaired

The input has 999 nodes in three racks, and 50,000 blocks that each need all three racks. One rack loses
power and stays dark. This Python writes it:

```python
import json
print(json.dumps({
  "racks": [{"name": f"r{r}", "nodes": [f"n{n}" for n in range(r, 999, 3)]} for r in range(3)],
  "blocks": [{"name": f"b{b}", "racks": 3, "on": [f"n{(b + i) % 999}" for i in range(3)]}
             for b in range(50000)],
  "events": [{"at": 10, "action": "power_off", "rack": "r0"}],
  "ticks": 3000}))
```

**What's right:** seconds. A dark rack is the spec's main case, and the same input with `"racks": 2` makes
about as many copies in 22 s.

**What it did:** it took 140 s. The log's last line is at tick 795, and a run of 800 ticks takes 8 s, so
over two minutes go on ticks in which nothing changes. At the size for which README.md gives 8 s for 200
ticks, a run of 1,200 ticks takes over five minutes.

| Nodes | Blocks | Ticks | With `"racks": 3` | With `"racks": 2` |
|-|-|-|-|-|
| 999 | 50,000 | 3,000 | 140 s | 22 s |
| 3,999 | 80,000 | 1,200 | 311 s | 27 s |

Other stuck blocks are slow too. With 1,000 nodes, 50,000 blocks and 3,000 ticks, one of two racks going
dark took 122 s. One of ten took 47 s with full disks, and 18 s with unlimited ones. (These last three were
timed beside other runs.)

### For the owner to decide

Each of these follows README.md or NOTES.md, but could hurt a user. Unless it says otherwise, a case has
nodes a1, b1 and c1, each in its own rack, and `"network": {"max_delay": 1}`.

1. **A node that looks empty can't be shrunk.** `capacity` is 50. Block x has size 40, needs 2 copies and is
   on a1 and b1. b1 is off from tick 3 to 30, so a copy to c1 starts, and is canceled at 35. A resize at 190
   logs `c1 can't be resized to 10`, with no reason, and the table shows that c1 never held anything.
   This is the open question in NOTES.md.
2. **Extra copies can keep each other's blocks endangered for good.** There are two racks of three nodes,
   and `capacity` is 1. x is on all of one rack and y on all of the other, and each needs 2 copies in 2 racks.
   Trimming one extra of each would let both be repaired. But a block that's short of racks isn't trimmed, so
   after 1,000 ticks both have no room. That rule was settled before disks had capacities.
3. **A last copy can wait behind a less urgent transfer.** `transfer_limit` is 1. Blocks big (size 300,
   3 copies) and x (size 1, 2 copies) are on a1 and b1. big starts copying from a1 at tick 5, and b1 is wiped
   at 10. x, now with one copy, never gets a turn, and is lost when a1 is wiped at 200.
4. **One node that's off from the start holds up every repair.** x needs 2 copies and is on a1, c1 loses
   power at tick 0, and `missing_after` is 1,000. Nothing is copied in 300 ticks, though b1 is up and idle.
5. **The exit code is 0 though a retiring node has the only copy.** x has size 2, needs 1 copy and is on a1,
   which retires. b1 and c1 have a capacity of 1. The output says that a1 still holds it, but a script that
   goes by the exit code sees success.

The owner has already accepted these two, which still happen:

- A trim can delete a last copy. x needs 1 copy and is on a1 and b1. b1 is wiped at tick 8, and a1 deletes
  its copy at 11.
- A lossy network makes needless copies. The example, with 70% loss for 5,000 ticks, makes 23 copies, and
  5 once `missing_after` is 200.

### What else was tried

- The 24 given cases, which all match.
- 20,000 random scenarios with tight disks, every action, and lost, late and repeated messages. A separate
  script replayed each log, and worked out the chart, the periods, the blocks with no room, the table of disks
  and the exit code. All matched, and no disk's finished copies overflowed. The 8,012 long runs with a high
  enough `missing_after` all settled, with no extra left and no block unrepaired that had room.
- The largest 64-bit number as a size, capacity, resize, limit, delay and interval; resizes to 0, -1, a
  fraction, text and null; an empty cluster; total loss; and a block of a million chunks on a slow network.
- Input that's empty, cut short, doubled, nested or not UTF-8, or has a byte-order mark or a repeated key.
  Names with wide, combining or control characters, and names that look like the output.

### What's called proved

These three slips were made together in a scratch copy, and all 185 claims were still proved. So README.md
should list those jobs as only tested.

- `Coordinator.hear` took every report's capacity to be unlimited.
- `Cluster.new` gave the coordinator a `missing_after` of 20, whatever the scenario said.
- `Node.is_waiting`, which the claim on canceled copies shares with the code, left out blocks of 100 chunks
  or more, so that no node would begin one.
