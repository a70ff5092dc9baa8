// What each block's latest trim relied on. Only proofs keep this, to follow those copies from when
// a deletion is ordered until long after it's carried out.
import ./layout { Layout }
import ./messages { Round }
import ./peer { Peer }
import ./picture { Host }
import ./placement { BlockId, NodeId, Site, meets }
import ./survey { reported_copies }
import ./trim { Deletion, confirmed_elsewhere }

// The node that was told to delete its copy, and what the coordinator knew just before that.
pub data Trim { node: NodeId, noticed: Round, hosts: List<Host>, peers: List<Peer> }

pub type Trims = SpecMap<BlockId, Trim>

pub spec fn Trim.confirmed(self, layout: Layout, block: BlockId) -> [Site] {
  confirmed_elsewhere(reported_copies(layout, @peers, block, @peers.size), @node, @noticed, @hosts)
}

// Each trim left enough copies, and none of those is being deleted. Nor is any untrimmed block.
pub spec fn are_upheld(trims: Trims, layout: Layout, peers: [Peer]) -> Bool {
  (every peer in peers {
    every block, _ in peer.deleting { trims.has(block) }
  })
    and every block, trim in trims {
      block < layout.blocks.size
        and meets(trim.confirmed(layout, block), layout.blocks[block].need)
        and trim.peers.size == peers.size
        and every id, was in trim.peers {
          was.sequence <= peers[id].sequence
            and (id == trim.node
              or not was.has_known_copy(block)
              or not peers[id].deleting.has(block))
        }
    }
}

pub spec fn with_trims(
  trims: Trims,
  deletions: [Deletion],
  noticed_in: Map<BlockId, Round>,
  hosts: [Host],
  peers: [Peer],
) -> Trims {
  claim every block: BlockId {
    result.has(block) == (trims.has(block) or any deletion in deletions { deletion.block == block })
  }

  claim every block, trim in result {
    if any deletion in deletions { deletion.block == block } {
      deletions.has(Deletion { block, node: trim.node })
        and trim.noticed == (noticed_in.get(block) else 0)
        and trim.hosts == hosts
        and identical(trim.peers, peers)
    } else {
      identical(trims[block], trim)
    }
  }

  last = deletions.last() else return trims
  trim = Trim { node: last.node, noticed: noticed_in.get(last.block) else 0, hosts, peers }
  with_trims(trims, deletions[..deletions.size - 1], noticed_in, hosts, peers)
    .with_entry(last.block, trim)
}
