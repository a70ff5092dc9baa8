// The cluster as its operator describes it, without saying where any copy is.
import ./placement { Need, Positive, RackId }
import ./room { Room }

pub data NodeSpec {
  name: Text,
  rack: RackId,
  transfer_limit: Positive,
  capacity: Room = :unlimited,
}

pub data BlockSpec { name: Text, chunks: Positive, need: Need }
pub data Layout { nodes: List<NodeSpec>, blocks: List<BlockSpec> }

// Simulated time, counted from 0.
pub type Tick = Int where it >= 0
