# Rack Aware Copy Repair

Simulates a storage cluster that restores lost copies across racks. You give it a layout, blocks and
failures. A coordinator learns what survives from delayed inventory reports, copies the most
endangered blocks first, empties retiring nodes and trims extras. A timeline shows which blocks were
really endangered, and for how long.

    stet build
    tmp/main examples/rack-outage.json

In that scenario a rack is dark from tick 20 to 150, a node retires at 180, and another loses its
data at 200.

```
Timeline, with 5 ticks to a column
tick      0         50        100       150       200       250
backups   ....222222222222........................2222................
invoices  ....222222222222........................2222................
photos    ....11111122222222......................222.................
videos    ....1111111111222222222.....................................
. safe   1-9 or + endangered, with that many copies   0 unreachable   X lost

block     from  safe at  ticks  fewest copies  fewest racks  worst
backups     20       76     56         2 of 3        2 of 2  endangered
backups    201      217     16         2 of 3        2 of 2  endangered
invoices    20       80     60         2 of 3        2 of 2  endangered
invoices   200      218     18         2 of 3        2 of 2  endangered
photos      20       87     67         1 of 3        1 of 2  endangered
photos     200      212     12         2 of 3        1 of 2  endangered
videos      20      112     92         1 of 3        1 of 2  endangered

Blocks after 300 ticks: 5 safe, 0 endangered, 0 unreachable, 0 lost.
Retiring node w1 is empty.
```

`--log` first lists each failure, decision and change to a disk, and `--seed N` tries another run of
the network. With no file, the scenario is read from standard input. The exit code is 0 if every block
is safe at the end, 1 if not, 2 for bad input and 3 if the output couldn't be written, or
141 if its pipe was closed.

## A scenario

It's a JSON object, like [the example](examples/rack-outage.json). Times are in ticks, from 0.

| Field | Default | Meaning |
|-|-|-|
| `racks` | | Each has a `name`, and `nodes`, a list of names. |
| `blocks` | | Each has a `name`, and `on`, the nodes that it starts on. It may have a `size` in chunks (1), and required `copies` (3) and `racks` (2, or 1 for a single copy). |
| `events` | none | Each has `at`, an `action`, and either a `node` or a `rack`. A `resize` also has a `capacity`, and no other action may. |
| `ticks` | | How long to run. |
| `transfer_limit` | 2 | How many transfers a node takes part in at once, sending or receiving. Each asks for one chunk a tick. |
| `transfer_limits` | none | Other limits for some nodes, as in `{"e1": 4}`. |
| `capacity` | unlimited | Each node's size in chunks, until it's resized. It's at least 1, and no node may start with more than it can hold. |
| `capacities` | none | Other capacities for some nodes, as in `{"e1": 400}`, with or without `capacity`. |
| `report_every` | 5 | The time between a node's reports, and between the coordinator's rounds of orders. |
| `missing_after` | 20 | How long a node may be silent before its copies stop counting. |
| `network` | | May have `min_delay` (1), `max_delay` (2), `loss_percent` (0) and `duplicate_percent` (0). |
| `seed` | 1 | Decides each delay, loss and repeat. |

| Action | Effect |
|-|-|
| `power_off`, `power_on` | The node stops and starts. It keeps finished copies, and loses unfinished ones. |
| `disconnect`, `reconnect` | The node is cut off from all others, and loses nothing. |
| `wipe` | The node loses all of its copies. |
| `retire` | The node's copies are replaced elsewhere, and then deleted. |
| `resize` | The node's capacity becomes the event's `capacity`. It keeps its finished and running copies, and stays up. |

A resize looks like this. The capacity may be more, fewer or the same number of chunks, but at least 1.
A scenario that resizes an unlimited node is refused.

    {"at": 120, "action": "resize", "rack": "east", "capacity": 4000}

The log says `e1 is resized to 4000`. It says `e1 can't be resized to 4000` if the node is off or
disconnected, or if its finished and running copies wouldn't fit. A running copy is an unfinished one that
isn't canceled, and counts at its whole size. Such a resize changes nothing and isn't tried again, and the
rack's other nodes are still resized. A node that would fit only without its canceled copies drops all of
those, which isn't logged, and is resized. No other resize drops anything.

## When disks fill up

If any node has a capacity, the results end like this. They go by the finished copies that are really on
the disks and by the capacities at the end, and have no say in the exit code.

```
Blocks with no room: 2 (x, y).

node  capacity  at start  peak  at end
c1           5         4     4       3
```

A block has no room if, at the end, it has a reachable copy, and some reachable nodes that aren't retiring
could give it a copy or a rack that it lacks, but it fits on none of them. What it lacks goes by its
reachable copies on nodes that aren't retiring. The line names the first ten, and is left out if there are
none. The table has each node with a capacity, whether up or down. `peak` is the most that it held at the
start or at the end of any tick.

Copies aren't moved to make room, so a block can be stuck though another arrangement would fit.

## How it works

The rules are in `src/node.stet` and `src/coordinator.stet`, which only exchange the messages in
`src/messages.stet`. Each round, the coordinator lists the known copies (`survey`), plans transfers
(`repair`) and picks deletions (`trim`). Then it sends each node numbered orders, which replace all
earlier ones. A report names the latest orders that its node has obeyed, which is how the coordinator
tells a fresh report from a stale one. `src/cluster.stet` runs them all on the simulated network.

A copy is *known* if it's in the newest report of a node that isn't missing, and no order to delete
it is outstanding. It's *confirmed* if that report was written after a surplus was noticed, and its node
isn't *quiet*. A node is quiet once no new report from it has arrived for four times `report_every` ticks,
however high `missing_after` is. A node can still fail after it confirms, and its word stands until it's
quiet, is missing or reports again. That's why `backups` is endangered at tick 201 above.

No repair starts from or to a quiet node. If only a quiet node would do, the block waits and holds up no
other. A quiet node's copies are still known, so they aren't replaced until it's missing. Nor is a transfer
stopped because an end is quiet, so one whose node dies partway holds its block until that node is missing.

The block with the fewest known copies is repaired first. Among blocks with equally few, one that's short
of copies or racks goes before one that isn't. Both go by known copies, including a retiring node's. So
emptying a node waits behind real losses, with one limit: a safe block that has fewer copies still goes
first. A block with 2 of its 3 copies waits while a retiring node's single-copy blocks are moved.

The coordinator works out each node's free room from its newest report, so it learns of a deletion or a
resize only once that's reported. A node goes by its new capacity at once, and may be told to fetch more
than it can hold. It then drops its canceled copies if that's enough, and otherwise waits. Neither shows
in the log.

The cluster is only sure to settle where each node's reports arrive less than `missing_after` apart. On a
lossier network, healthy nodes keep seeming missing, so repairs start over and extras keep being made
and trimmed. The cure is a higher `missing_after`. Where nodes are often quiet, a repair waits for a round
in which neither end is. Trims take longer too, since enough of a block's copies have to be confirmed in the
same round.

## What's proved

These hold however messages are delayed, lost, repeated or reordered. *Known*, *confirmed* and *quiet* are
explained above, and the limits of the proofs follow the list.

- **Trimming.** A deletion is ordered only if enough confirmed copies remain, in enough racks, on other
  nodes that are neither retiring nor quiet. No report from before the surplus was noticed confirms a
  copy. At most one copy of a block is trimmed in a round, and a further surplus has to be noticed and
  confirmed afresh.
- **What a trim leaves.** However late a deletion is carried out, the copies that it relied on stay on their
  disks until the block is trimmed again by the same rule. The one exception is a node that's wiped after it
  wrote its report. A block that was never trimmed loses a copy only to a wipe.
- **Known copies are real.** Each is on its node's disk, unless the node was wiped after it wrote the
  report, and no order that's on its way can delete it.
- **Unfinished copies.** A node counts a copy as finished only once it has received every chunk. It reports
  only finished copies, and sends chunks only from those. Known copies come from reports alone.
- **Repair order.** Each repair that the coordinator starts is for a block with the fewest known copies,
  among those that can start. If one with as few is short of copies or racks, so is the one that's chosen.
  Once every node has reported or gone missing, a round leaves none that could start. A transfer that's
  under way can keep a more urgent one waiting, but only while it's still needed and possible.
- **Transfer limits.** No node ever has more transfers than its limit, and it asks for, sends and
  takes chunks only for those.
- **Capacity.** A node's finished and unfinished copies, each at its whole size, never exceed its capacity,
  however it's resized. That they fit at the start is checked as each run begins. The coordinator starts or
  keeps a transfer only if it fits on its target, going by the report that it has on record and counting the
  round's earlier transfers to that node.
- **Resizing.** If a node is up and its finished and running copies fit, a resize sets its capacity at that
  tick and keeps them. It keeps the canceled copies too if they all fit, and drops them all if not. Any other
  resize leaves the node as it was. Nothing else changes a capacity, and a node puts its current one in each
  report that it writes.
- **Canceled copies.** When a node tries to begin a copy, canceled copies never keep it waiting, and no
  other kind is dropped to make room.
- **Failures.** Each failure and retirement happens at its tick, and no node is off, disconnected or
  retiring without one. A power cut loses a node's unfinished copies and keeps the rest, a wipe loses
  both, and a disconnection neither. While a node is off or disconnected, it sends nothing and no message
  changes it.
- **Missing nodes.** A node's silence is timed from when its newest report arrived, so a repeated or
  overtaken one doesn't end it. When the coordinator checks for silence, it marks as missing just the nodes
  that have been silent for `missing_after` ticks. Only a new report brings one back.
- **Quiet nodes.** No repair starts from or to a quiet node. Given the round's repairs, a quiet node doesn't
  change whether a surplus is noticed, or which copy is chosen to go. It only delays the decision to trim,
  until enough of the other copies are confirmed. If `missing_after` is at most four times `report_every`, a
  check for silence marks every quiet node as missing.

The proofs stop in these places:

- A copy that a trim relies on may be on a node that has gone down or been wiped since it confirmed. So
  a trim can endanger a block, and deletes its last copy if all the others have just been wiped.
- They don't say that the work gets done. It's only tested that the coordinator runs its rounds on time and
  sends its orders, that a node tries to begin each copy that it's told to fetch, and that repairs and trims
  finish.
- It's only tested that the coordinator records each new report just as its node wrote it, and so
  learns of a resize. That no disk overflows is proved either way.
- It's only tested that the coordinator checks for silence in every tick, and takes its `missing_after` from
  the scenario.
- What may be sent, and what may change a disk, is proved for each part of a tick, but not for the few lines
  that run those parts in turn (`step` and `exchange_messages`).
- They don't rule out a crash. Some indexes, arithmetic and other conditions are checked at run time, and
  a check that fails stops the run.

The claims that span the network are in `src/cluster.stet`, and their terms in `src/*_rules.stet` and
`src/trim_history.stet`.

## What's only tested

These are tested, mostly by auditing every tick of generated runs with failures and lost, late and
repeated messages (`src/*audit.tests`):

- that a trim relies on a wiped copy only while the news of that may still be on its way
- that a silent node goes missing on time, and that no disk changes without a line in the log
- that once failures and resizes stop, blocks are repaired, extras are trimmed and retiring nodes are
  emptied, as far as there's room, even where nodes are often quiet
- that a transfer under way goes on while it's needed and possible, even if an end is quiet
- that the log says which resizes were carried out
- which block, source, target or surplus copy is chosen when several would do
- that a node begins its copies in order, and drops the canceled ones all together and only when it must
- the blocks with no room, and the table of disks
- the timeline, the network's delays and losses, reading a scenario, the output, the exit codes, and
  that a seed repeats its run
- that stuck blocks, and blocks on many nodes, don't slow a run down (`test/stuck.sh` and `test/wide.sh`)

## Limits

- A last copy can wait behind a less urgent transfer that's already under way.
- No repair starts until every node has reported or gone missing, so one that's off from the start holds up
  all of them for `missing_after` ticks.
- A target that keeps rebooting, but never for long enough to go missing, can hold a long copy for good.
- A block that's short of racks isn't trimmed, so on full disks its extras can keep another block endangered.
  A full cluster that started safe may not be safe again once every node is back.
- On a very lossy network, a block that needs dozens of copies may in practice never be trimmed, so a retiring
  node that holds one isn't emptied.
- The exit code can be 0 while a retiring node still has a block's only copy.
- A block is shown as lost while no disk has it, so it can come back if its last chunk was on its way.

## Run time

Run time grows with copies times rounds. A block that can't be repaired, or that's being trimmed, costs about
as much as any other with as many copies. It also grows with blocks times nodes, since every node is looked
at when a repair starts or a block's copies change. Each report on its way holds a whole inventory, so memory
grows with copies times delay.

| Nodes | Blocks | Ticks | What happens | Seconds |
|-|-|-|-|-|
| 100 | 20,000 | 1,200 | One rack of ten goes dark and returns, and a node retires. | 2 |
| 100 | 100,000 | 3,000 | The same. | 40 |
| 999 | 50,000 | 3,000 | One rack of three stays dark, whether the blocks need two racks or all three. | 18 |
| 1,000 | 50,000 | 3,000 | One rack of two stays dark, and the other has no room. | 10 |
| 4,000 | 80,000 | 200 | One rack of ten goes dark. | 17 |
| 1,000 | 5 | 1,000 | The blocks start on every node, and are being trimmed. | 0.2 |
