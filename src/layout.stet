// The cluster as its operator describes it, without saying where any copy is.
import ./placement { BlockId, Need, Positive, RackId }
import ./room { Room }

pub data NodeSpec {
  name: Text,
  rack: RackId,
  transfer_limit: Positive,
  capacity: Room = :unlimited,
}

pub data BlockSpec { name: Text, chunks: Positive, need: Need }
pub data Layout { nodes: List<NodeSpec>, blocks: List<BlockSpec> }

pub spec fn total_size(specs: [BlockSpec], blocks: [BlockId]) -> Int {
  blocks.sum(block => if block < specs.size { specs[block].chunks } else { 0 })
}

pub fn room_left(capacity: Room, specs: [BlockSpec], blocks: [BlockId]) -> Room {
  claim result.is_left_of(capacity, total_size(specs, blocks))

  :limited(chunks) = capacity else return :unlimited
  :limited(chunks - blocks.sum(block => specs[block].chunks))
}

// Simulated time, counted from 0.
pub type Tick = Int where it >= 0
