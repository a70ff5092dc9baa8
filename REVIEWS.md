# Reviews

## 2027-01-06, of commit 0a3cfcc

One bug was found, and it's in run time. No wrong answer or panic was seen.

### Bug: minutes of work while nothing happens, when blocks can't be repaired

The input has 999 nodes in three racks, and 50,000 blocks that each need all three racks. One rack loses
power and stays dark. This Python writes it:

```python
import json
print(json.dumps({
  "racks": [{"name": f"r{r}", "nodes": [f"n{n}" for n in range(r, 999, 3)]} for r in range(3)],
  "blocks": [{"name": f"b{b}", "racks": 3, "on": [f"n{(b + i) % 999}" for i in range(3)]}
             for b in range(50000)],
  "events": [{"at": 10, "action": "power_off", "rack": "r0"}],
  "ticks": 3000}))
```

**What's right:** seconds. A dark rack is the spec's main case, and the same input with `"racks": 2` makes
about as many copies in 22 s.

**What it did:** it took 140 s. The log's last line is at tick 795, and a run of 800 ticks takes 8 s, so
over two minutes go on ticks in which nothing changes. At the size for which README.md gives 8 s for 200
ticks, a run of 1,200 ticks takes over five minutes.

| Nodes | Blocks | Ticks | With `"racks": 3` | With `"racks": 2` |
|-|-|-|-|-|
| 999 | 50,000 | 3,000 | 140 s | 22 s |
| 3,999 | 80,000 | 1,200 | 311 s | 27 s |

Other stuck blocks are slow too. With 1,000 nodes, 50,000 blocks and 3,000 ticks, one of two racks going
dark took 122 s. One of ten took 47 s with full disks, and 18 s with unlimited ones. (These last three were
timed beside other runs.)

### For the owner to decide

Each of these follows README.md or NOTES.md, but could hurt a user. Unless it says otherwise, a case has
nodes a1, b1 and c1, each in its own rack, and `"network": {"max_delay": 1}`.

1. **A node that looks empty can't be shrunk.** `capacity` is 50. Block x has size 40, needs 2 copies and is
   on a1 and b1. b1 is off from tick 3 to 30, so a copy to c1 starts, and is canceled at 35. A resize at 190
   logs `c1 can't be resized to 10`, with no reason, and the table shows that c1 never held anything.
   This is the open question in NOTES.md.
2. **Extra copies can keep each other's blocks endangered for good.** There are two racks of three nodes,
   and `capacity` is 1. x is on all of one rack and y on all of the other, and each needs 2 copies in 2 racks.
   Trimming one extra of each would let both be repaired. But a block that's short of racks isn't trimmed, so
   after 1,000 ticks both have no room. That rule was settled before disks had capacities.
3. **A last copy can wait behind a less urgent transfer.** `transfer_limit` is 1. Blocks big (size 300,
   3 copies) and x (size 1, 2 copies) are on a1 and b1. big starts copying from a1 at tick 5, and b1 is wiped
   at 10. x, now with one copy, never gets a turn, and is lost when a1 is wiped at 200.
4. **One node that's off from the start holds up every repair.** x needs 2 copies and is on a1, c1 loses
   power at tick 0, and `missing_after` is 1,000. Nothing is copied in 300 ticks, though b1 is up and idle.
5. **The exit code is 0 though a retiring node has the only copy.** x has size 2, needs 1 copy and is on a1,
   which retires. b1 and c1 have a capacity of 1. The output says that a1 still holds it, but a script that
   goes by the exit code sees success.

The owner has already accepted these two, which still happen:

- A trim can delete a last copy. x needs 1 copy and is on a1 and b1. b1 is wiped at tick 8, and a1 deletes
  its copy at 11.
- A lossy network makes needless copies. The example, with 70% loss for 5,000 ticks, makes 23 copies, and
  5 once `missing_after` is 200.

### What else was tried

- The 24 given cases, which all match.
- 20,000 random scenarios with tight disks, every action, and lost, late and repeated messages. A separate
  script replayed each log, and worked out the chart, the periods, the blocks with no room, the table of disks
  and the exit code. All matched, and no disk's finished copies overflowed. The 8,012 long runs with a high
  enough `missing_after` all settled, with no extra left and no block unrepaired that had room.
- The largest 64-bit number as a size, capacity, resize, limit, delay and interval; resizes to 0, -1, a
  fraction, text and null; an empty cluster; total loss; and a block of a million chunks on a slow network.
- Input that's empty, cut short, doubled, nested or not UTF-8, or has a byte-order mark or a repeated key.
  Names with wide, combining or control characters, and names that look like the output.

### What's called proved

These three slips were made together in a scratch copy, and all 185 claims were still proved. So README.md
should list those jobs as only tested.

- `Coordinator.hear` took every report's capacity to be unlimited.
- `Cluster.new` gave the coordinator a `missing_after` of 20, whatever the scenario said.
- `Node.is_waiting`, which the claim on canceled copies shares with the code, left out blocks of 100 chunks
  or more, so that no node would begin one.

## 2027-01-06, a second review, of commit 0c7ec9d

This one looked where the first didn't. It found two bugs: a repair order that NOTES.md rules out, and slow
trimming. No panic was seen. The code is unchanged, so the first review's bug is still open too.

### Bug 1: a real loss waits while a retiring node is emptied

d1 is wiped, which leaves x with 2 of its 3 copies. Then a1 retires. Its 40 blocks have both of their copies.

```python
import json
print(json.dumps({
  "racks": [{"name": r, "nodes": [r + "1"]} for r in "abcd"],
  "blocks": [{"name": f"s{i}", "size": 10, "copies": 2, "on": ["a1", "b1"]} for i in range(40)]
            + [{"name": "x", "copies": 3, "on": ["b1", "c1", "d1"]}],
  "events": [{"at": 5, "action": "wipe", "node": "d1"}, {"at": 10, "action": "retire", "node": "a1"}],
  "network": {"max_delay": 1}, "ticks": 400}))
```

**What's right:** x is copied first, and is safe at tick 13, as it is when a1 doesn't retire or x is listed
first. It's the only block that's ever endangered. SPEC.md rescues "the most endangered blocks first", and
NOTES.md says that "emptying a node waits behind real losses".

**What it did:** it started all 40 safe blocks first, and x was endangered until tick 163. If b1 and c1 are
also wiped at 100, x is lost, though it survives that when a1 doesn't retire.

This order does follow the tie-break in NOTES.md, since all of these blocks have 2 known copies. So two lines
there disagree whenever blocks need different numbers of copies. Safe blocks that need 1 copy go ahead of x
too, and there SPEC.md's "fewest known copies" demands it, so that case is for the owner.

### Bug 2: minutes to trim a few blocks that are on many nodes

Five blocks were put on all 1,000 nodes, as a shared file might be, and now need just 3 copies.

```python
import json
print(json.dumps({
  "racks": [{"name": f"r{r}", "nodes": [f"n{n}" for n in range(r, 1000, 10)]} for r in range(10)],
  "blocks": [{"name": f"b{b}", "copies": 3, "on": [f"n{n}" for n in range(1000)]} for b in range(5)],
  "ticks": 1000}))
```

**What's right:** seconds. There are only 5,000 copies. With `"copies": 1000` the run takes 0.4 s, and
spreading the same blocks from one node to all of them takes 1 s.

**What it did:** it took 187 s. README.md names this gap, but gives it as "about 4 seconds". One block on
4,000 nodes took 244 s for 100 ticks. A rack that returns sets it off too. With 20 blocks that have and need
500 copies, and a rack dark from tick 10 to 200, 1,000 ticks took 99 s, against 0.6 s if it stays dark.
(These last three were timed beside other runs.)

### For the owner to decide

These follow README.md or NOTES.md, and are numbered on from the first review's. Unless it says otherwise,
a node's rack is its letter, and `max_delay` is 1.

6. **A repair keeps reading from a long-dead node, while a live holder is idle.** There are a1, b1, c1 and
   d1, and `missing_after` is 500. x needs 3 copies and is on a1, b1 and c1. a1 loses power at 10, and c1 is
   wiped at 100. The repair at 105 reads from a1, which is quiet, and never from b1. When b1 is wiped at 400,
   x has no reachable copy. The owner ruled that a quiet node may be a source, but a high `missing_after` is
   also the advice for a lossy network.
7. **A node that keeps rebooting holds a repair for good.** There are a1, b1 and c1. x has size 100, needs
   2 copies and is on a1. b1 is off for 5 ticks in every 90, so it's never missing and never finishes. After
   2,000 ticks x still has one copy, and c1 was never tried.
8. **On a lossy network, a retiring node may in practice never be emptied.** There are 60 nodes in three
   racks, default delays, 70% loss and a `missing_after` of 1,000, and no node ever goes missing. One holder
   of a block retires at 10. It's empty at tick 517 if the block needs 10 copies, and at 15,112 if 30. With
   50, no trim is ordered in 100,000 ticks. README.md says only that trims "take longer".
9. **A block can be shown as lost, and then be safe.** There are a1 and b1, and every delay is 2. x needs
   2 copies and is on a1, which is wiped at 10, while the last chunk is on its way. The chart has `1X1`, the
   period's worst is `lost`, and the exit code is 0. README.md doesn't say that a loss can end.
10. **A full cluster that started safe can stay endangered once every node is back.** `capacity` is 2 and
    `transfer_limit` is 1. Blocks x0 to x5 need 2 copies, and are on a3 b1, a1 b2, a2 b2, a3 c1, a2 b1 and
    a1 c1. b2 is wiped at 10, and a1 and a2 are off from 10 to 100. The repairs and trims leave room only in
    rack a, so x2 never gets a second rack. This was 1 in 12,000 small, tight clusters that were tried.

### What else was tried

- A separate model of the coordinator and the nodes, written from NOTES.md after reading the code. It
  predicted every line of the log in 6,000 random scenarios with fixed delays of 1 to 25 ticks, tight disks
  and every action. That covers each choice of block, source, target and trim, and nodes that wait or drop
  canceled copies. Each run settled, and repeating every message changed nothing.
- The three tickets' promises that old scenarios keep their output. The program as it was before each ticket
  gave the same log, results and exit code on 6,000 scenarios with lost, late and repeated messages.
- Input through a link, a loop of links, a folder, a pipe and odd file names, and the program piped into
  itself. A writer and a reader that each stall for 100 s, and output that's closed, full or cut off. Seeds
  that are zero, negative, at the 64-bit limits or malformed.
- A 148 MB file of 2 million blocks (7 s for 10 ticks). With 1,000 nodes and 50,000 blocks: a rolling reboot,
  half of the racks retiring, a blackout with a staged return, and a transfer limit of 1,000. Each took under
  10 s.
