// Decides which surplus copies are deleted in a round.
//
// A node's last report may be from before it died. So a surplus is first only noticed, and a copy
// is deleted once the ones that will remain have been reported again. A node's word lapses when
// it goes quiet, which may be long before it's missing.
import ./messages { Round }
import ./picture { Block, Host, KnownCopy, Picture, are_on_different_nodes, is_talking }
import ./placement {
  BlockId, Need, NodeId, RackId, Site, distinct_racks, meets, racks_apart, racks_within,
}
import ./room { Room }

pub data Deletion { block: BlockId, node: NodeId }

spec fn is_confirmed(held: KnownCopy, since: Round, hosts: [Host]) -> Bool {
  held.as_of >= since and is_talking(hosts, held.site.node)
}

// The copies that would remain: on other nodes that aren't retiring.
pub spec fn staying_elsewhere(copies: [KnownCopy], node: NodeId) -> [Site] {
  copies.filter(held => held.site.node != node and not held.is_retiring).map(held => held.site)
}

// Those of them that have been reported since that round, by nodes that aren't quiet.
pub spec fn confirmed_elsewhere(
  copies: [KnownCopy],
  node: NodeId,
  since: Round,
  hosts: [Host],
) -> [Site] {
  claim every site in result {
    any held in copies { held.site == site }
  }

  staying_elsewhere(copies.filter(held => is_confirmed(held, since, hosts)), node)
}

fn can_spare(copies: [KnownCopy], node: NodeId, need: Need) -> Bool {
  claim result == meets(staying_elsewhere(copies, node), need)

  others = copies.filter(held => held.site.node != node and not held.is_retiring)
  need.is_met_by(others.map(held => held.site))
}

fn can_trim(block: Block, node: NodeId, since: Round, hosts: [Host]) -> Bool {
  claim result == meets(confirmed_elsewhere(block.copies, node, since, hosts), block.need)
  claim if every held in block.copies { is_confirmed(held, since, hosts) } {
    result == meets(staying_elsewhere(block.copies, node), block.need)
  }

  confirmed =
    block.copies.filter(held => held.as_of >= since and not hosts[held.site.node].is_quiet)
  can_spare(confirmed, node, block.need)
}

pub spec fn has_surplus(block: Block) -> Bool {
  any held in block.copies {
    meets(staying_elsewhere(block.copies, held.site.node), block.need)
  }
}

spec fn crowd(copies: [KnownCopy], rack: RackId) -> Int {
  copies.count(held => held.site.rack == rack)
}

fn copies_by_rack(copies: [KnownCopy]) -> Map<RackId, Int> {
  claim every rack: RackId { (result.get(rack) else 0) == crowd(copies, rack) }

  var crowds = Map<RackId, Int>()
  for held in copies { crowds.increment(held.site.rack) }
  crowds
}

// The copy with the highest rank goes: one on a retiring node, then one in the block's most crowded
// rack, then the one with the least free room, and then the one on the node with the most blocks.
spec fn rank(
  known: Picture,
  free_room: [Room],
  block: Block,
  held: KnownCopy,
) -> (Bool, Int, (Bool, Int), Int) {
  node = held.site.node
  tightness = if free_room.get(node) is some(:limited(free)) { (true, -free) } else { (false, 0) }
  stored = if node < known.hosts.size { known.hosts[node].stored } else { 0 }
  (held.is_retiring, crowd(block.copies, held.site.rack), tightness, stored)
}

// Among equals, the first goes. So just one copy is the first choice, whichever nodes are quiet.
spec fn is_first_choice(known: Picture, free_room: [Room], block: Block, node: NodeId) -> Bool {
  any at, held in block.copies {
    best = rank(known, free_room, block, held)
    held.site.node == node and every other_at, other in block.copies {
      its_rank = rank(known, free_room, block, other)
      if other_at < at { its_rank < best } else { its_rank <= best }
    }
  }
}

// Picks a copy that the block could do without, if all of its known copies turn out to be there.
fn surplus_copy(known: Picture, free_room: [Room], block: Block) -> NodeId? {
  proved require are_on_different_nodes(block.copies)
  claim if result is some(node) {
    block.is_on(node) and meets(staying_elsewhere(block.copies, node), block.need)
  }

  claim if result is some(node) { is_first_choice(known, free_room, block, node) }
  claim (result is not none) == has_surplus(block)

  if block.copies.size <= block.need.copies { return none }
  crowds = copies_by_rack(block.copies)
  chosen = try block.copies.max_by(held => {
    node = held.site.node
    (
      held.is_retiring,
      crowds[held.site.rack],
      free_room[node].tightness(),
      known.hosts[node].stored,
    )
  })

  // If the block can't spare this copy, it can't spare any.
  prove every other in block.copies {
    if meets(staying_elsewhere(block.copies, other.site.node), block.need) {
      meets(staying_elsewhere(block.copies, chosen.site.node), block.need)
    }
  } by {
    first_choice_leaves_most(block.copies, chosen, other)
  }

  if can_spare(block.copies, chosen.site.node, block.need) { chosen.site.node } else { none }
}

// Losing a retiring node's copy, or else one from the most crowded rack, leaves as many copies and
// racks as losing any other.
proof fn first_choice_leaves_most(copies: [KnownCopy], chosen: KnownCopy, other: KnownCopy) {
  require are_on_different_nodes(copies) and copies.has(chosen) and copies.has(other)
  require chosen.is_retiring or every held in copies {
    not held.is_retiring and crowd(copies, held.site.rack) <= crowd(copies, chosen.site.rack)
  }

  spec left = staying_elsewhere(copies, chosen.site.node)
  spec else_left = staying_elsewhere(copies, other.site.node)
  claim else_left.size <= left.size and distinct_racks(else_left) <= distinct_racks(left)

  one_copy_goes(copies, chosen)
  one_copy_goes(copies, other)
  prove else_left.size <= left.size
  prove every held in copies { held == chosen or held.is_retiring or left.has(held.site) }
  prove every site in else_left {
    any held in copies { held.site == site and not held.is_retiring }
  }

  if chosen.is_retiring {
    racks_within(else_left, left)
  } else if crowd(copies, chosen.site.rack) > 1 {
    spec mates = copies.filter(held => held.site.rack == chosen.site.rack)
    prove are_on_different_nodes(mates)
    prove mates[0].site.node != mates[1].site.node
    prove left.has(mates[0].site) or left.has(mates[1].site)
    prove left.any(site => site.rack == chosen.site.rack)
    racks_within(else_left, left)
  } else {
    prove copies.all_distinct(held => held.site.rack)
    racks_apart(left)
  }
}

proof fn one_copy_goes(copies: [KnownCopy], gone: KnownCopy) {
  require are_on_different_nodes(copies) and copies.has(gone)
  claim staying_elsewhere(copies, gone.site.node).size
    == copies.count(held => not held.is_retiring) - if gone.is_retiring { 0 } else { 1 }

  earlier = copies[..copies.size - 1]
  if earlier.has(gone) { one_copy_goes(earlier, gone) }
}

pub type Trimmer { pub readonly noticed_in: Map<BlockId, Round> = Map() }

pub fn Trimmer.new() -> Trimmer { Trimmer {} }

pub spec fn is_safe(known: Picture, noticed_in: Map<BlockId, Round>, deletion: Deletion) -> Bool {
  if deletion.block >= known.blocks.size { return false }
  block = known.blocks[deletion.block]
  since = noticed_in.get(deletion.block) else return false
  meets(confirmed_elsewhere(block.copies, deletion.node, since, known.hosts), block.need)
}

// A block loses at most one copy in a round, and a further surplus has to be confirmed afresh.
// `free_room` is what each node has left once the round's repairs are planned.
pub fn Trimmer.decide(
  edit self,
  known: Picture,
  free_room: [Room],
  round: Round,
) -> List<Deletion> {
  proved require every block in known.blocks { are_on_different_nodes(block.copies) }
  claim every deletion in result { is_safe(known, old @noticed_in, deletion) }
  claim every a in result {
    every b in result { a.block != b.block or a.node == b.node }
  }

  // A notice dates from the round that first saw the surplus, and ends with it or with a deletion.
  claim every block, since in @noticed_in { since == ((old @noticed_in).get(block) else round) }
  claim every block, _ in @noticed_in {
    block < known.blocks.size and has_surplus(known.blocks[block])
  }

  claim every deletion in result { not @noticed_in.has(deletion.block) }

  // No surplus is overlooked, and none is left waiting once all of the copies are confirmed.
  claim every id, block in known.blocks {
    if has_surplus(block) {
      @noticed_in.has(id) or any deletion in result { deletion.block == id }
    }
  }

  claim every id, block in known.blocks {
    if @noticed_in.has(id) and (old @noticed_in).get(id) is some(since) {
      any held in block.copies { not is_confirmed(held, since, known.hosts) }
    }
  }

  // Being quiet has no say in which copy goes, and its trim waits only until the others suffice.
  claim every deletion in result {
    surplus_copy(known, free_room, known.blocks[deletion.block]) == deletion.node
  }

  claim every id, block in known.blocks {
    if @noticed_in.has(id) and surplus_copy(known, free_room, block) is some(node) {
      not is_safe(known, old @noticed_in, Deletion { block: id, node })
    }
  }

  var deletions = List<Deletion>(), waiting = Map<BlockId, Round>()
  for id, block in known.blocks {
    invariant every deletion in deletions {
      deletion.block < id and is_safe(known, @noticed_in, deletion)
    }

    invariant every earlier, _ in waiting {
      earlier < id
        and if surplus_copy(known, free_room, known.blocks[earlier]) is some(node) {
          not is_safe(known, @noticed_in, Deletion { block: earlier, node })
        }
    }

    node = surplus_copy(known, free_room, block) else continue
    match @noticed_in.get(id) {
      none => waiting[id] = round
      some(since) if can_trim(block, node, since, known.hosts) => {
        deletions.push(Deletion { block: id, node })
      }
      some(since) => waiting[id] = since
    }
  }

  @noticed_in = waiting
  deletions
}
