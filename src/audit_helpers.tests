// What the audits ask about a cluster. Each answer is worked out afresh from its fields, and not by
// the code that the audits check.
import ./cluster { Cluster, Machine }
import ./network { Message }
import ./placement { BlockId, NodeId }
import ./room { Room }

// This doesn't call `is_reachable`, which is among the things being checked.
pub fn is_up(machine: Machine) -> Bool { machine.is_powered and machine.is_connected }

pub fn nodes_where(cluster: Cluster, is_wanted: fn(NodeId) -> Bool) -> List<NodeId> {
  List.filled_by(cluster.machines.size, id => NodeId(id)).filter(is_wanted)
}

pub fn racks_of(cluster: Cluster, nodes: [NodeId]) -> Int {
  Set.of(nodes.map(node => cluster.scenario.layout.nodes[node].rack)).size
}

pub fn is_enough(cluster: Cluster, block: BlockId, nodes: [NodeId]) -> Bool {
  need = cluster.scenario.layout.blocks[block].need
  nodes.size >= need.copies and racks_of(cluster, nodes) >= need.racks
}

pub fn known_holders(cluster: Cluster, block: BlockId) -> List<NodeId> {
  nodes_where(cluster, node => {
    peer = cluster.coordinator.peers[node]
    peer.standing == :present and peer.blocks.has(block) and not peer.deleting.has(block)
  })
}

pub fn size_of(cluster: Cluster, blocks: [BlockId]) -> Int {
  blocks.sum(block => cluster.scenario.layout.blocks[block].chunks)
}

pub fn fit_in(cluster: Cluster, capacity: Room, blocks: [BlockId]) -> Bool {
  :limited(chunks) = capacity else return true
  size_of(cluster, blocks) <= chunks
}

pub fn fit_on(cluster: Cluster, node: NodeId, blocks: [BlockId]) -> Bool {
  fit_in(cluster, cluster.machines[node].node.capacity, blocks)
}

pub fn sent_between(before: Cluster, after: Cluster) -> List<Message> {
  latest = before.network.in_flight.unordered().map(sent => sent.serial).max() else 0
  after.network.in_flight.unordered().filter(sent => sent.serial > latest).map(sent => sent.message)
}
