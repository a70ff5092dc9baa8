// Which repairs may run, which may start and which is the most urgent. These are the terms of the
// claims. None of this is built, so the code that it judges can't share a slip with it.
import ./messages { Transfer }
import ./picture { Picture, is_talking }
import ./placement { BlockId, NodeId, Site, distinct_racks, meets }

pub spec fn load(transfers: [Transfer], node: Int) -> Int {
  transfers.count(transfer => transfer.source == node or transfer.target == node)
}

pub spec fn has_slot(known: Picture, running: [Transfer], node: NodeId) -> Bool {
  node < known.hosts.size and load(running, node) < known.hosts[node].transfer_limit
}

pub spec fn inflow(transfers: [Transfer], node: Int) -> Int {
  transfers.sum(transfer => if transfer.target == node { transfer.chunks } else { 0 })
}

spec fn holds(known: Picture, block: BlockId, node: NodeId) -> Bool {
  block < known.blocks.size and known.blocks[block].copies.any(held => held.site.node == node)
}

pub spec fn destination(known: Picture, node: NodeId) -> Site {
  Site { node, rack: if node < known.hosts.size { known.hosts[node].rack } else { 0 } }
}

pub spec fn destinations(known: Picture, running: [Transfer], block: Int) -> [Site] {
  running
    .filter(transfer => transfer.block == block)
    .map(transfer => destination(known, transfer.target))
}

// Where the block will be if its transfers finish. This only keeps a repair from being ordered
// twice. An unfinished copy has no say in how urgent a block is, or in trimming.
pub spec fn expected_sites(known: Picture, running: [Transfer], block: BlockId) -> [Site] {
  if block >= known.blocks.size { return [] }
  known.blocks[block].copies.filter(held => not held.is_retiring).map(held => held.site)
    + destinations(known, running, block)
}

spec fn is_source(known: Picture, running: [Transfer], block: BlockId, node: NodeId) -> Bool {
  holds(known, block, node) and has_slot(known, running, node)
}

pub spec fn is_target(known: Picture, running: [Transfer], block: BlockId, node: NodeId) -> Bool {
  if block >= known.blocks.size or not has_slot(known, running, node) { return false }
  host = known.hosts[node]
  need = known.blocks[block].need
  sites = expected_sites(known, running, block)
  adds_a_copy = sites.size < need.copies
  adds_a_rack = distinct_racks(sites) < need.racks and not sites.any(site => site.rack == host.rack)
  host.is_present
    and not host.is_retiring
    and host.room.holds(inflow(running, node) + known.blocks[block].chunks)
    and not holds(known, block, node)
    and not sites.any(site => site.node == node)
    and (adds_a_copy or adds_a_rack)
}

// A repair can run if a node with a known copy has a slot for another transfer, and so does one
// that's present and staying, where a copy would fit and give the block something that it lacks.
pub spec fn can_run(known: Picture, running: [Transfer], repair: Transfer) -> Bool {
  is_source(known, running, repair.block, repair.source)
    and is_target(known, running, repair.block, repair.target)
}

// A repair can start if it can run and neither end is quiet. A quiet node may be long dead, so
// nothing new is asked of it. But on a lossy network it's often well, and a transfer that was
// stopped for that might never finish.
pub spec fn can_start(known: Picture, running: [Transfer], repair: Transfer) -> Bool {
  can_start_from(known, running, repair.block, repair.source)
    and can_start_to(known, running, repair.block, repair.target)
}

pub spec fn can_start_from(
  known: Picture,
  running: [Transfer],
  block: BlockId,
  node: NodeId,
) -> Bool {
  is_source(known, running, block, node) and is_talking(known.hosts, node)
}

pub spec fn can_start_to(
  known: Picture,
  running: [Transfer],
  block: BlockId,
  node: NodeId,
) -> Bool {
  is_target(known, running, block, node) and is_talking(known.hosts, node)
}

pub spec fn is_whole(known: Picture, transfer: Transfer) -> Bool {
  transfer.block < known.blocks.size and transfer.chunks == known.blocks[transfer.block].chunks
}

pub spec fn known_copies(known: Picture, block: BlockId) -> Int {
  if block < known.blocks.size { known.blocks[block].copies.size } else { 0 }
}

// Whether the block has the copies and racks that it needs, counting those of retiring nodes.
pub spec fn has_enough(known: Picture, block: BlockId) -> Bool {
  block < known.blocks.size
    and meets(known.blocks[block].copies.map(held => held.site), known.blocks[block].need)
}

spec fn is_more_urgent(known: Picture, block: BlockId, other: BlockId) -> Bool {
  known_copies(known, block) < known_copies(known, other)
    or (known_copies(known, block) == known_copies(known, other)
      and not has_enough(known, block)
      and has_enough(known, other))
}

// Among repairs that can start, this one's block has the fewest known copies. If any of those with
// as few is short of copies or racks, so is this one.
pub spec fn is_most_urgent(known: Picture, running: [Transfer], repair: Transfer) -> Bool {
  can_start(known, running, repair) and every other: Transfer {
    if can_start(known, running, other) { not is_more_urgent(known, other.block, repair.block) }
  }
}

// So what's ruled out once in a round stays ruled out.
pub proof fn starting_enables_nothing(known: Picture, running: [Transfer], started: Transfer) {
  claim every repair: Transfer {
    if can_start(known, running + [started], repair) { can_start(known, running, repair) }
  }

  claim every block: BlockId {
    every node: NodeId {
      if can_start_to(known, running + [started], block, node) {
        can_start_to(known, running, block, node)
      }
    }
  }
}
