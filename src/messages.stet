// All that the nodes and the coordinator say to each other. The network may delay, lose, repeat or
// reorder any of it. No message holds a time, so the nodes' clocks don't have to agree.
import ./placement { BlockId, NodeId, Positive }
import ./room { Room }

// The coordinator numbers its rounds of orders from 1.
pub type Round = Size

pub data Transfer { block: BlockId, chunks: Positive, source: NodeId, target: NodeId }

pub fn Transfer.involves(self, node: NodeId) -> Bool { @source == node or @target == node }

// A node's whole inventory, and the capacity that it had when it wrote this.
pub data Report {
  node: NodeId,
  sequence: Size,  // Higher in each report that this node writes.
  obeyed: Round,   // The latest orders that the node had carried out when it wrote this, or 0.
  blocks: Set<BlockId>,
  capacity: Room,
}

// Orders replace all earlier ones, so a transfer that's left out is canceled.
pub data Orders { round: Round, transfers: List<Transfer>, deletions: List<BlockId> }

// One piece of a transfer. The target asks for it, and the source sends it back.
pub data Chunk { transfer: Transfer, index: Size }
