// Decides which copies are made in a round.
import ./messages { Transfer }
import ./openings { Opening, Openings }
import ./picture { Picture, is_talking }
import ./placement { BlockId, NodeId, Site, rack_count }
import ./repair_rules {
  can_run, can_start, destination, destinations, expected_sites, has_enough, has_slot, inflow,
  is_most_urgent, is_source, is_target, is_whole, known_copies, load, starting_enables_nothing,
}
import ./room { Room }

pub type Plan {
  pub readonly known: Picture,
  pub readonly transfers: List<Transfer>,
  busy: List<Size>,            // How many of the transfers each node takes part in.
  incoming: List<List<Site>>,  // Where each block is being copied to.
  pub readonly free_room: List<Room>,
}
  claim @free_room.size == @known.hosts.size
  claim every node, room in @free_room {
    room.is_left_of(@known.hosts[node].room, inflow(@transfers, node))
  }

  claim @busy.size == @known.hosts.size
  claim every node, count in @busy { count == load(@transfers, node) }
  claim @incoming.size == @known.blocks.size
  claim every block, sites in @incoming { sites == destinations(@known, @transfers, block) }
  claim every transfer in @transfers { is_whole(@known, transfer) }

  // No node takes part in more transfers than its limit.
  claim every node, host in @known.hosts { load(@transfers, node) <= host.transfer_limit }

pub fn Plan.new(take known: Picture) -> Plan {
  claim result.known == old known and result.transfers.is_empty()

  busy = List.filled(known.hosts.size, Size(0))
  incoming = List.filled(known.blocks.size, List<Site>())
  free_room = known.hosts.map(host => host.room)
  Plan { known, transfers: [], busy, incoming, free_room }
}

pub fn Plan.transfers_of(self, node: NodeId) -> List<Transfer> {
  claim result.size == load(@transfers, node)

  @transfers.filter(transfer => transfer.involves(node))
}

fn Plan.expected(self, block: BlockId) -> List<Site> {
  claim result == expected_sites(@known, @transfers, block)

  @known.blocks[block].staying() + @incoming[block]
}

fn Plan.is_free(self, node: NodeId) -> Bool {
  claim result == has_slot(@known, @transfers, node)

  @busy[node] < @known.hosts[node].transfer_limit
}

fn Plan.is_open(self, node: NodeId) -> Bool {
  @is_free(node) and @known.hosts[node].is_present and not @known.hosts[node].is_retiring
}

fn Plan.would_help(self, block: BlockId, expected: [Site], node: NodeId) -> Bool {
  proved require expected == expected_sites(@known, @transfers, block)
  claim result == is_target(@known, @transfers, block, node)

  host = @known.hosts[node]
  if not @is_open(node) or not @free_room[node].fits(@known.blocks[block].chunks) { return false }
  if @known.blocks[block].is_on(node) or expected.any(site => site.node == node) { return false }
  need = @known.blocks[block].need
  expected.size < need.copies
    or (not expected.any(site => site.rack == host.rack) and rack_count(expected) < need.racks)
}

fn Plan.add(edit self, transfer: Transfer) {
  proved require can_run(@known, @transfers, transfer) and is_whole(@known, transfer)
  claim @known == old @known and @transfers == old @transfers + [transfer]

  @transfers.push(transfer)
  @busy[transfer.source] += 1
  @busy[transfer.target] += 1
  @free_room[transfer.target] = @free_room[transfer.target].less(transfer.chunks)
  site = Site { node: transfer.target, rack: @known.hosts[transfer.target].rack }
  @incoming[transfer.block].push(site)
}

// Keeps a transfer from the last round if it can still run. So it's dropped once it has finished,
// an end has gone missing, its source has lost the block, or it no longer fits or is needed.
pub fn Plan.carry_over(edit self, transfer: Transfer) -> Bool {
  proved require is_whole(@known, transfer)
  claim result == can_run(@known, old @transfers, transfer)
  claim @known == old @known
  claim @transfers == if result { old @transfers + [transfer] } else { old @transfers }

  is_wanted = @known.blocks[transfer.block].is_on(transfer.source)
    and @is_free(transfer.source)
    and @would_help(transfer.block, @expected(transfer.block), transfer.target)
  if is_wanted { @add(transfer) }
  is_wanted
}

// The least busy holder.
fn Plan.best_source(self, block: BlockId) -> NodeId? {
  claim if result is some(node) {
    is_source(@known, @transfers, block, node) and is_talking(@known.hosts, node)
  } else {
    every node: NodeId {
      not (is_source(@known, @transfers, block, node) and is_talking(@known.hosts, node))
    }
  }

  sources = @known.blocks[block].copies.filter(held => {
    @is_free(held.site.node) and not @known.hosts[held.site.node].is_quiet
  })

  (try sources.min_by(held => @busy[held.site.node])).site.node
}

// A node in a new rack if there's one, then the one with the most free room, and then the one with
// the fewest blocks. This looks at every node.
fn Plan.best_target(self, block: BlockId) -> NodeId? {
  claim if result is some(node) {
    is_target(@known, @transfers, block, node) and is_talking(@known.hosts, node)
  } else {
    every node: NodeId {
      not (is_target(@known, @transfers, block, node) and is_talking(@known.hosts, node))
    }
  }

  expected = @expected(block)
  var targets = List<NodeId>()
  for node in 0..@known.hosts.size {
    invariant every other: NodeId {
      targets.has(other)
        == (other < node
          and is_talking(@known.hosts, other)
          and is_target(@known, @transfers, block, other))
    }

    if not @known.hosts[node].is_quiet and @would_help(block, expected, node) { targets.push(node) }
  }

  try targets.min_by(node => {
    host = @known.hosts[node]
    is_old_rack = expected.any(site => site.rack == host.rack)
    (is_old_rack, @free_room[node].tightness(), host.stored, @busy[node])
  })
}

spec fn has_target(known: Picture, openings: Openings, repair: Transfer) -> Bool {
  repair.block < known.blocks.size and any opening in openings.nodes {
    opening.site == destination(known, repair.target)
      and opening.room.holds(known.blocks[repair.block].chunks)
  }
}

// Openings may be out of date, and have nodes that have since become busy or full, but they leave
// out none that a repair could go to.
spec fn cover_all_targets(known: Picture, running: [Transfer], openings: Openings) -> Bool {
  every repair: Transfer {
    if can_start(known, running, repair) { has_target(known, openings, repair) }
  }
}

fn Plan.openings(self) -> Openings {
  claim cover_all_targets(@known, @transfers, result)

  var openings = List<Opening>()
  for node, host in @known.hosts {
    invariant every repair: Transfer {
      if repair.target < node and can_start(@known, @transfers, repair) {
        openings.has(Opening {
          site: destination(@known, repair.target),
          room: @free_room[repair.target],
        })
      }
    }

    if host.is_quiet or not @is_open(node) { continue }
    openings.push(Opening { site: Site { node, rack: host.rack }, room: @free_room[node] })
  }

  Openings.new(openings)
}

// If this is false, the block lacks nothing or is stuck.
fn Plan.has_opening(self, block: BlockId, openings: Openings) -> Bool {
  claim every repair: Transfer {
    if repair.block == block
        and can_run(@known, @transfers, repair)
        and has_target(@known, openings, repair) {
      result
    }
  }

  room = openings.most_room_for(@known.blocks[block].need, @expected(block)) else return false
  room.fits(@known.blocks[block].chunks)
}

// A block's place in the queue. Among blocks with as few copies, one that's short of copies or
// racks goes first, then one that nothing is being done for, and then the one in the fewest racks.
data Turn { copies: Size, has_enough: Bool, under_way: Size, racks: Size, block: BlockId }

fn goes_before(a: Turn, b: Turn) -> Bool {
  (a.copies, a.has_enough, a.under_way, a.racks, a.block)
    < (b.copies, b.has_enough, b.under_way, b.racks, b.block)
}

// The turns of all the blocks that have an opening.
fn Plan.turns(self, openings: Openings) -> List<Turn> {
  claim are_accurate(@known, result)
  claim every repair: Transfer {
    if can_run(@known, @transfers, repair) and has_target(@known, openings, repair) {
      any turn in result { turn.block == repair.block }
    }
  }

  var turns = List<Turn>()
  for id, block in @known.blocks {
    invariant every repair: Transfer {
      if repair.block < id
          and can_run(@known, @transfers, repair)
          and has_target(@known, openings, repair) {
        any turn in turns { turn.block == repair.block }
      }
    }

    if not @has_opening(id, openings) { continue }
    sites = block.copies.map(held => held.site)
    turns.push(Turn {
      copies: sites.size,
      has_enough: block.need.is_met_by(sites),
      under_way: @incoming[id].size,
      racks: rack_count(sites),
      block: id,
    })
  }

  turns
}

spec fn are_accurate(known: Picture, turns: [Turn]) -> Bool {
  every turn in turns {
    turn.copies == known_copies(known, turn.block)
      and turn.has_enough == has_enough(known, turn.block)
  }
}

spec fn cover_all_repairs(known: Picture, running: [Transfer], turns: [Turn]) -> Bool {
  every repair: Transfer {
    if can_start(known, running, repair) {
      any turn in turns { turn.block == repair.block }
    }
  }
}

// Starts repairs, the most urgent first, until no more can start.
pub fn Plan.fill(edit self) {
  claim @known == old @known and (old @transfers).is_prefix_of(@transfers)
  claim every at in (old @transfers).size..@transfers.size {
    is_most_urgent(@known, @transfers[..at], @transfers[at])
  }

  claim every repair: Transfer { not can_start(@known, @transfers, repair) }

  var openings = @openings()
  var queue = Heap.of(@turns(openings), goes_before)
  loop {
    invariant is_heap(queue.items(), goes_before) and are_accurate(@known, queue.items())
    invariant cover_all_repairs(@known, @transfers, queue.items())
    invariant cover_all_targets(@known, @transfers, openings)

    // Each repair that's been added so far was the most urgent at its turn.
    invariant every at in (old @transfers).size..@transfers.size {
      is_most_urgent(@known, @transfers[..at], @transfers[at])
    }

    turn = queue.pop(goes_before) else return

    // A block that can't start now can't later in this round, so it leaves the queue.
    block = turn.block
    source = @best_source(block) else continue
    if not @has_opening(block, openings) { continue }
    target = @best_target(block) else {
      // A repair has used up that opening. With new ones, no other block searches in vain before
      // another repair starts.
      openings = @openings()
      continue
    }

    repair = Transfer { block, chunks: @known.blocks[block].chunks, source, target }

    // Every block that could start is in the queue, and this one was the most urgent there.
    prove is_most_urgent(@known, @transfers, repair)
    proof starting_enables_nothing(@known, @transfers, repair)
    @add(repair)
    queue.push(Turn { ..turn, under_way: turn.under_way + 1 }, goes_before)
  }
}
