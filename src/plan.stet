// A round's transfers so far, and what they leave of each node's slots and room. A plan takes
// only a transfer that can run, and chooses none itself.
import ./messages { Transfer }
import ./picture { Picture }
import ./placement { BlockId, NodeId, Site, rack_count }
import ./repair_rules {
  can_run, destinations, expected_sites, has_slot, inflow, is_target, is_whole, load,
}
import ./room { Room }

pub type Plan {
  pub readonly known: Picture,
  pub readonly transfers: List<Transfer>,
  pub readonly busy: List<Size>,            // How many of the transfers each node takes part in.
  pub readonly incoming: List<List<Site>>,  // Where each block is being copied to.
  pub readonly free_room: List<Room>,
}
  claim @free_room.size == @known.hosts.size
  claim every node, room in @free_room {
    room.is_left_of(@known.hosts[node].room, inflow(@transfers, node))
  }

  claim @busy.size == @known.hosts.size
  claim every node, count in @busy { count == load(@transfers, node) }
  claim @incoming.size == @known.blocks.size
  claim every block, sites in @incoming { sites == destinations(@known, @transfers, block) }
  claim every transfer in @transfers { is_whole(@known, transfer) }

  // No node takes part in more transfers than its limit.
  claim every node, host in @known.hosts { load(@transfers, node) <= host.transfer_limit }

pub fn Plan.new(take known: Picture) -> Plan {
  claim result.known == old known and result.transfers.is_empty()

  busy = List.filled(known.hosts.size, Size(0))
  incoming = List.filled(known.blocks.size, List<Site>())
  free_room = known.hosts.map(host => host.room)
  Plan { known, transfers: [], busy, incoming, free_room }
}

pub fn Plan.transfers_of(self, node: NodeId) -> List<Transfer> {
  claim result.size == load(@transfers, node)

  @transfers.filter(transfer => transfer.involves(node))
}

// Where the block will be if its transfers finish.
pub fn Plan.expected(self, block: BlockId) -> List<Site> {
  claim result == expected_sites(@known, @transfers, block)

  @known.blocks[block].staying() + @incoming[block]
}

pub fn Plan.has_spare_slot(self, node: NodeId) -> Bool {
  claim result == has_slot(@known, @transfers, node)

  @busy[node] < @known.hosts[node].transfer_limit
}

// Whether it could be the target of another transfer, if some block fit there and needed it.
pub fn Plan.can_receive(self, node: NodeId) -> Bool {
  @has_spare_slot(node) and @known.hosts[node].is_present and not @known.hosts[node].is_retiring
}

pub fn Plan.would_help(self, block: BlockId, expected: [Site], node: NodeId) -> Bool {
  proved require expected == expected_sites(@known, @transfers, block)
  claim result == is_target(@known, @transfers, block, node)

  host = @known.hosts[node]
  if not @can_receive(node) or not @free_room[node].fits(@known.blocks[block].chunks) {
    return false
  }

  if @known.blocks[block].is_on(node) or expected.any(site => site.node == node) { return false }
  need = @known.blocks[block].need
  expected.size < need.copies
    or (not expected.any(site => site.rack == host.rack) and rack_count(expected) < need.racks)
}

pub fn Plan.add(edit self, transfer: Transfer) {
  proved require can_run(@known, @transfers, transfer) and is_whole(@known, transfer)
  claim @known == old @known and @transfers == old @transfers + [transfer]

  @transfers.push(transfer)
  @busy[transfer.source] += 1
  @busy[transfer.target] += 1
  @free_room[transfer.target] = @free_room[transfer.target].less(transfer.chunks)
  site = Site { node: transfer.target, rack: @known.hosts[transfer.target].rack }
  @incoming[transfer.block].push(site)
}

// Keeps a transfer from the last round if it can still run. So it's dropped once it has finished,
// an end has gone missing, its source has lost the block, or it no longer fits or is needed.
pub fn Plan.carry_over(edit self, transfer: Transfer) -> Bool {
  proved require is_whole(@known, transfer)
  claim result == can_run(@known, old @transfers, transfer)
  claim @known == old @known
  claim @transfers == if result { old @transfers + [transfer] } else { old @transfers }

  is_wanted = @known.blocks[transfer.block].is_on(transfer.source)
    and @has_spare_slot(transfer.source)
    and @would_help(transfer.block, @expected(transfer.block), transfer.target)
  if is_wanted { @add(transfer) }
  is_wanted
}
