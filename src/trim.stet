// Decides which surplus copies are deleted in a round.
//
// A node's last report may be from before it died. So a surplus is first only noticed, and a copy
// is deleted once the ones that will remain have been reported again.
import ./messages { Round }
import ./picture { Block, KnownCopy, Picture }
import ./placement { BlockId, NodeId, Site, meets }

pub data Deletion { block: BlockId, node: NodeId }

// The copies that would remain: on other nodes that aren't retiring, and reported since that round.
pub spec fn confirmed_elsewhere(copies: [KnownCopy], node: NodeId, since: Round) -> [Site] {
  copies
    .filter(held => held.site.node != node and not held.is_retiring and held.as_of >= since)
    .map(held => held.site)
}

fn can_spare(block: Block, node: NodeId, since: Round) -> Bool {
  claim result == meets(confirmed_elsewhere(block.copies, node, since), block.need)

  others = block.copies.filter(held => {
    held.site.node != node and not held.is_retiring and held.as_of >= since
  })

  block.need.is_met_by(others.map(held => held.site))
}

pub spec fn has_surplus(block: Block) -> Bool {
  any held in block.copies {
    meets(confirmed_elsewhere(block.copies, held.site.node, 0), block.need)
  }
}

// Picks a copy that the block could do without, if all of its known copies turn out to be there. It
// prefers a retiring node, then the block's most crowded rack, and then the fullest node.
fn surplus_copy(known: Picture, block: Block) -> NodeId? {
  claim if result is some(node) { block.is_on(node) }
  claim (result is not none) == has_surplus(block)

  if block.copies.size <= block.need.copies { return none }
  spare = block.copies.filter(held => can_spare(block, held.site.node, since: 0))
  chosen = try spare.max_by(held => {
    crowd = block.copies.count(other => other.site.rack == held.site.rack)
    (held.is_retiring, crowd, known.hosts[held.site.node].stored)
  })

  chosen.site.node
}

pub type Trimmer { pub readonly noticed_in: Map<BlockId, Round> = Map() }

pub fn Trimmer.new() -> Trimmer { Trimmer {} }

pub spec fn is_safe(known: Picture, noticed_in: Map<BlockId, Round>, deletion: Deletion) -> Bool {
  if deletion.block >= known.blocks.size { return false }
  block = known.blocks[deletion.block]
  since = noticed_in.get(deletion.block) else return false
  meets(confirmed_elsewhere(block.copies, deletion.node, since), block.need)
}

// A block loses at most one copy in a round, and a further surplus has to be confirmed afresh.
pub fn Trimmer.decide(edit self, known: Picture, round: Round) -> List<Deletion> {
  claim every deletion in result { is_safe(known, old @noticed_in, deletion) }
  claim every a in result {
    every b in result { a.block != b.block or a.node == b.node }
  }

  // A notice dates from the round that first saw the surplus, and ends with it or with a deletion.
  claim every block, since in @noticed_in { since == ((old @noticed_in).get(block) else round) }
  claim every block, _ in @noticed_in {
    block < known.blocks.size and has_surplus(known.blocks[block])
  }

  claim every deletion in result { not @noticed_in.has(deletion.block) }

  // No surplus is overlooked, and none is left waiting once all of the copies are confirmed.
  claim every id, block in known.blocks {
    if has_surplus(block) {
      @noticed_in.has(id) or any deletion in result { deletion.block == id }
    }
  }

  claim every id, block in known.blocks {
    if @noticed_in.has(id) and (old @noticed_in).get(id) is some(since) {
      any held in block.copies { held.as_of < since }
    }
  }

  var deletions = List<Deletion>(), waiting = Map<BlockId, Round>()
  for id, block in known.blocks {
    invariant every deletion in deletions {
      deletion.block < id and is_safe(known, @noticed_in, deletion)
    }

    node = surplus_copy(known, block) else continue
    match @noticed_in.get(id) {
      none => waiting[id] = round
      some(since) if can_spare(block, node, since) => deletions.push(Deletion { block: id, node })
      some(since) => waiting[id] = since
    }
  }

  @noticed_in = waiting
  deletions
}
