# Rack Aware Copy Repair

This program shows how a storage cluster would come through the failures that you describe. A cluster keeps
several copies of each block of data in different racks, since a whole rack can lose power. You give the
program a layout, blocks and failures, and it simulates the repairs. A coordinator learns what survives from
delayed inventory reports, copies the most endangered blocks first, empties retiring nodes and trims extra
copies. A timeline then shows which blocks were really endangered, and for how long.

## Running it

In this scenario, one block needs two copies, and a rack that has one of them is dark from tick 5 to tick 40.
Run these commands in the project's folder.

```sh
stet build
tmp/main --log <<'END'
{
  "racks": [
    {"name": "east", "nodes": ["e1"]},
    {"name": "west", "nodes": ["w1"]},
    {"name": "north", "nodes": ["n1"]}
  ],
  "blocks": [{"name": "photos", "size": 4, "copies": 2, "on": ["e1", "w1"]}],
  "events": [
    {"at": 5, "action": "power_off", "rack": "east"},
    {"at": 40, "action": "power_on", "rack": "east"}
  ],
  "ticks": 60
}
END
```

The program prints the log, and then the results.

```text
    5  e1 loses power
   22  coordinator: e1 is missing
   25  coordinator: copy photos from w1 to n1 (1 known copy)
   32  n1 finishes a copy of photos
   35  coordinator: done copying photos from w1 to n1
   40  e1 gets power
   41  coordinator: e1 is back
   50  coordinator: trim photos from e1
   51  e1 deletes its copy of photos

Timeline, with 1 tick to a column
tick    0         10        20        30        40        50
photos  .....111111111111111111111111111............................
. safe   1-9 or + endangered, with that many copies   0 unreachable   X lost

block   from  safe at  ticks  fewest copies  fewest racks  worst
photos     5       32     27         1 of 2        1 of 2  endangered

Blocks after 60 ticks: 1 safe, 0 endangered, 0 unreachable, 0 lost.
```

The block was down to one copy for 27 ticks, until n1 had a new one. When the rack came back, the extra copy
was trimmed.

To read a scenario from a file, name it, as in `tmp/main examples/rack-outage.json`. That
[larger example](examples/rack-outage.json) also has a retirement, a wipe and a lossy network, and
[its output](examples/rack-outage.out) is beside it. With no file, the scenario is read from standard input.
`--log` first lists each failure, decision and change to a disk, and `--seed N` tries another run of the
network.

The exit code is 0 if every block is safe at the end, and 1 if not. It's 2 for bad input, 3 if the output
couldn't be written, and 141 if the output's pipe was closed.

## Writing a scenario

A scenario is a JSON object with these fields. Times are in ticks, from 0, and sizes are in chunks.

| Field | Default | Meaning |
|-|-|-|
| `racks` | | Each has a `name`, and `nodes`, a list of names. |
| `blocks` | | Each has a `name`, and `on`, the nodes that it starts on. It may have a `size` in chunks (1), and required `copies` (3) and `racks` (2, or 1 for a single copy). |
| `events` | none | Each has `at`, an `action`, and either a `node` or a `rack`. A `resize` also has a `capacity`, and no other action may. |
| `ticks` | | How long to run. |
| `transfer_limit` | 2 | How many transfers a node takes part in at once, sending or receiving. Each asks for one chunk a tick. |
| `transfer_limits` | none | Other limits for some nodes, as in `{"e1": 4}`. |
| `capacity` | unlimited | Each node's size in chunks, until it's resized. It's at least 1, and no node may start with more than it can hold. |
| `capacities` | none | Other capacities for some nodes, as in `{"e1": 400}`, with or without `capacity`. |
| `report_every` | 5 | The time between a node's reports, and between the coordinator's rounds of orders. |
| `missing_after` | 20 | How long a node may be silent before its copies stop counting. |
| `network` | | May have `min_delay` (1), `max_delay` (2), `loss_percent` (0) and `duplicate_percent` (0). |
| `seed` | 1 | Decides each delay, loss and repeat. |

| Action | Effect |
|-|-|
| `power_off`, `power_on` | The node stops and starts. It keeps finished copies, and loses unfinished ones. |
| `disconnect`, `reconnect` | The node is cut off from all others, and loses nothing. |
| `wipe` | The node loses all of its copies. |
| `retire` | The node's copies are replaced elsewhere, and then deleted. |
| `resize` | The node's capacity becomes the event's `capacity`. It keeps its finished and running copies, and stays up. |

A resize looks like this. The capacity may be more, fewer or the same number of chunks, but at least 1.
A scenario that resizes an unlimited node is refused.

    {"at": 120, "action": "resize", "rack": "east", "capacity": 4000}

## Reading the results

The timeline has a row for each block that was ever unsafe, and the table below it has a line for each such
period. They count only finished copies, on nodes that have power and are connected.

- A block is *safe* if it has the copies and racks that it needs.
- It's *endangered* if it can be read, but has too few copies or racks.
- It's *unreachable* if its only copies are on nodes that are off or disconnected.
- It's *lost* if no disk has it.

If any node has a capacity, the results end with lines like these. They go by the finished copies that are
really on the disks and by the capacities at the end, and have no say in the exit code.

```
Blocks with no room: 2 (x, y).

node  capacity  at start  peak  at end
c1           5         4     4       3
```

A block has no room if, at the end, it has a reachable copy, and some reachable nodes that aren't retiring
could give it a copy or a rack that it lacks, but it fits on none of them. What it lacks goes by its
reachable copies on nodes that aren't retiring. The line names the first ten, and is left out if there are
none. The table has each node with a capacity, whether up or down. `peak` is the most that it held at the
start or at the end of any tick.

## How the cluster behaves

The nodes send the coordinator reports of what they hold. In each round, the coordinator plans repairs and
trims from those reports, and sends each node orders that replace all of its earlier ones.

**Silent nodes.** A node is *quiet* once no new report from it has arrived for four times `report_every`
ticks, however high `missing_after` is. It's *missing* once none has for `missing_after` ticks. A repeated or
overtaken report isn't a new one. A copy is *known* if it's in the newest report of a node that isn't missing,
and no order to delete it is outstanding. So a quiet node's copies aren't replaced until it's missing.

**Repairs.** The block with the fewest known copies is repaired first. Among blocks with equally few, one
that's short of copies or racks goes before one that isn't. Both go by known copies, including a retiring
node's, so emptying a node usually waits behind real losses. No repair starts from or to a quiet node. If only
a quiet node would do, the block waits and holds up no other. A transfer that's under way isn't stopped for a
more urgent one, or because an end is quiet.

**Trims.** A surplus copy is deleted only once enough of the others are *confirmed*, and a retiring node is
emptied in the same way. A known copy is confirmed if its report was written after the surplus was noticed,
and its node isn't quiet. The copy that goes may itself be on a quiet node.

**Room.** A repair starts only if the block fits in its target's free room. The coordinator works that out
from the node's newest report, so it learns of a deletion or a resize only once that's reported. A node goes
by its new capacity at once, and may be told to fetch more than it can hold. It then waits until the copy
fits, which doesn't show in the log.

**Canceled copies.** An unfinished copy is *running* while its node's latest orders tell it to fetch that
block, and is otherwise *canceled*. Either kind takes up its whole size. If a new copy or a resize would fit
only without a node's canceled copies, the node drops all of those, which isn't logged. It drops nothing to
make room at any other time.

**Resizes.** The log says `e1 is resized to 4000`. It says `e1 can't be resized to 4000` if the node is off or
disconnected, or if its finished and running copies wouldn't fit. Such a resize changes nothing and isn't
tried again, and the rack's other nodes are still resized.

NOTES.md has the finer rules, such as how ties are broken.

## Limits

A repair can wait longer than you might expect:

- A last copy can wait behind a less urgent transfer that's already under way.
- A safe block that has fewer copies goes before an endangered one that has more. So a block with 2 of its 3
  copies waits while a retiring node's single-copy blocks are moved.
- No repair starts until every node has reported or gone missing, so one that's off from the start holds up
  all of them for `missing_after` ticks.
- A transfer whose node dies partway holds its block until that node is missing.
- A target that keeps rebooting, but never for long enough to go missing, can hold a long copy for good.

Trims and full disks can leave a block unsafe:

- A node can still fail after it confirms a copy, and its word stands until it's quiet, is missing or reports
  again. So a trim can endanger a block, or even delete its last copy. That's why `backups` is endangered at
  tick 201 in the larger example.
- Copies aren't moved to make room, so a block can be stuck though another arrangement would fit.
- A block that's short of racks isn't trimmed, so on full disks its extras can keep another block endangered.
  A full cluster that started safe may not be safe again once every node is back.

A lossy network can keep the cluster from settling:

- The cluster is only sure to settle where each node's reports arrive less than `missing_after` apart. On a
  lossier network, healthy nodes keep seeming missing, so repairs start over and extras keep being made and
  trimmed. The cure is a higher `missing_after`.
- Where nodes are often quiet, a repair waits for a round in which neither end is. Trims take longer too, since
  enough of a block's copies have to be confirmed in the same round.
- On a very lossy network, a block that needs dozens of copies may in practice never be trimmed, so a retiring
  node that holds one isn't emptied.

The results can mislead in two ways:

- The exit code can be 0 while a retiring node still has a block's only copy.
- A block is shown as lost while no disk has it, so it can come back if its last chunk was on its way.

### Run time

Run time grows with copies times rounds. A block that can't be repaired, or that's being trimmed, costs about
as much as any other with as many copies. It also grows with blocks times nodes, since every node is looked
at when a repair starts or a block's copies change. Each report on its way holds a whole inventory, so memory
grows with copies times delay.

| Nodes | Blocks | Ticks | What happens | Seconds |
|-|-|-|-|-|
| 100 | 20,000 | 1,200 | One rack of ten goes dark and returns, and a node retires. | 2 |
| 100 | 100,000 | 3,000 | The same. | 40 |
| 999 | 50,000 | 3,000 | One rack of three stays dark, whether the blocks need two racks or all three. | 18 |
| 1,000 | 50,000 | 3,000 | One rack of two stays dark, and the other has no room. | 10 |
| 4,000 | 80,000 | 200 | One rack of ten goes dark. | 17 |
| 1,000 | 5 | 1,000 | The blocks start on every node, and are being trimmed. | 0.2 |

## What's proved

These rules are proved for every scenario, however messages are delayed, lost, repeated or reordered. They use
the terms from [How the cluster behaves](#how-the-cluster-behaves).

- **Trimming.** A deletion is ordered only if enough confirmed copies remain, in enough racks, on other
  nodes that are neither retiring nor quiet. No report from before the surplus was noticed confirms a
  copy. At most one copy of a block is trimmed in a round, and a further surplus has to be noticed and
  confirmed afresh.
- **What a trim leaves.** However late a deletion is carried out, the copies that it relied on stay on their
  disks until the block is trimmed again by the same rule. The one exception is a node that's wiped after it
  wrote its report. A block that was never trimmed loses a copy only to a wipe.
- **Known copies are real.** Each is on its node's disk, unless the node was wiped after it wrote the
  report, and no order that's on its way can delete it.
- **Unfinished copies.** A node counts a copy as finished only once it has received every chunk. It reports
  only finished copies, and sends chunks only from those. Known copies come from reports alone.
- **Repair order.** Each repair that the coordinator starts is for a block with the fewest known copies,
  among those that can start. If one with as few is short of copies or racks, so is the one that's chosen.
  Once every node has reported or gone missing, a round leaves none that could start. A transfer that's
  under way can keep a more urgent one waiting, but only while it's still needed and possible.
- **Transfer limits.** No node ever has more transfers than its limit, and it asks for, sends and
  takes chunks only for those.
- **Capacity.** A node's finished and unfinished copies, each at its whole size, never exceed its capacity,
  however it's resized. That they fit at the start is checked as each run begins. The coordinator starts or
  keeps a transfer only if it fits on its target, going by the report that it has on record and counting the
  round's earlier transfers to that node.
- **Resizing.** If a node is up and its finished and running copies fit, a resize sets its capacity at that
  tick and keeps them. It keeps the canceled copies too if they all fit, and drops them all if not. Any other
  resize leaves the node as it was. Nothing else changes a capacity, and a node puts its current one in each
  report that it writes.
- **Canceled copies.** When a node tries to begin a copy, canceled copies never keep it waiting, and no
  other kind is dropped to make room.
- **Failures.** Each failure and retirement happens at its tick, and no node is off, disconnected or
  retiring without one. A power cut loses a node's unfinished copies and keeps the rest, a wipe loses
  both, and a disconnection neither. While a node is off or disconnected, it sends nothing and no message
  changes it.
- **Missing nodes.** A node's silence is timed from when its newest report arrived, so a repeated or
  overtaken one doesn't end it. When the coordinator checks for silence, it marks as missing just the nodes
  that have been silent for `missing_after` ticks. Only a new report brings one back.
- **Quiet nodes.** No repair starts from or to a quiet node. Given the round's repairs, a quiet node doesn't
  change whether a surplus is noticed, or which copy is chosen to go. It only delays the decision to trim,
  until enough of the other copies are confirmed. If `missing_after` is at most four times `report_every`, a
  check for silence marks every quiet node as missing.

### Where the proofs stop

- A copy that a trim relies on may be on a node that has gone down or been wiped since it confirmed. So
  a trim can endanger a block, and deletes its last copy if all the others have just been wiped.
- The proofs don't say that the work gets done. It's only tested that the coordinator runs its rounds on time
  and sends its orders, that a node tries to begin each copy that it's told to fetch, and that repairs and
  trims finish.
- It's only tested that the coordinator records each new report just as its node wrote it, and so
  learns of a resize. That no disk overflows is proved either way.
- It's only tested that the coordinator checks for silence in every tick, and takes its `missing_after` from
  the scenario.
- What may be sent, and what may change a disk, is proved for each part of a tick, but not for the few lines
  that run those parts in turn (`step` and `exchange_messages`).
- The proofs don't rule out a crash. Some indexes, arithmetic and other conditions are checked at run time, and
  a check that fails stops the run.

## What's only tested

The rules below are tested and not proved. Most are checked by auditing every tick of generated runs with
failures and lost, late and repeated messages (`src/*audit.tests`).

- A trim relies on a wiped copy only while the news of that may still be on its way.
- A silent node goes missing on time, and no disk changes without a line in the log.
- Once failures and resizes stop, blocks are repaired, extras are trimmed and retiring nodes are emptied, as
  far as there's room, even where nodes are often quiet.
- A transfer under way goes on while it's needed and possible, even if an end is quiet.
- The log says which resizes were carried out.
- When several blocks, sources, targets or surplus copies would do, the one that NOTES.md describes is chosen.
- A node begins its copies in order, and drops the canceled ones all together and only when it must.
- The timeline, the blocks with no room and the table of disks match what was really on the nodes.
- Reading a scenario, the network's delays and losses, the output and the exit codes work as described above,
  and a seed repeats its run.
- Stuck blocks, and blocks on many nodes, don't slow a run down (`test/stuck.sh` and `test/wide.sh`).

## Finding your way in the code

`stet prove` checks the proofs, and `stet test --scripts` runs all of the tests. These files are in `src/`.

| Files | What they do |
|-|-|
| `main.stet`, `scenario.stet` | They read the command line and the scenario. |
| `cluster.stet`, `network.stet` | They run the nodes and the coordinator on the simulated network. The claims that span the network are in `cluster.stet`. |
| `messages.stet` | It has all that the nodes and the coordinator say to each other. Orders are numbered, and a report names the latest that its node has obeyed, which is how the coordinator tells a fresh report from a stale one. |
| `node.stet`, `download.stet`, `space.stet` | They have the rules that each node follows. |
| `coordinator.stet`, `peer.stet` | They hear the reports and run the rounds. |
| `survey.stet`, `picture.stet` | They turn the reports into the picture that a round is decided from. |
| `repair.stet`, `repair_queue.stet`, `repair_ends.stet`, `plan.stet` | They plan a round's transfers. |
| `repair_shortcut.stet`, `openings.stet` | They find the stuck blocks quickly, and change no decision. |
| `trim.stet` | It picks a round's deletions. |
| `timeline.stet`, `usage.stet`, `event_log.stet`, `output.stet` | They record and print what really happened. |
| `*_rules.stet`, `trim_history.stet` | They define the terms that the claims use. |

A module's tests are in the `.tests` file beside it. `src/runs/` has whole runs of the command, with a file for
each subject, and the scripts in `test/` try the built program, mostly on large scenarios.
