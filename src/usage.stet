// How full the disks really were, whatever the coordinator believed. Only finished copies count.
import ./cluster { Cluster, Step }
import ./node { Node }
import ./placement { BlockId, NodeId, Site }

// All in chunks. `peak` is the most that was held at the start or at the end of any tick.
pub data DiskUsage { capacity: Int, at_start: Int, peak: Int, at_end: Int }

// Has the nodes with a capacity, in the scenario's order.
pub type Usage { pub readonly disks: Map<NodeId, DiskUsage> }

fn measure(node: Node) -> DiskUsage? {
  (:limited(capacity), :limited(free)) = (node.capacity, node.room) else return none
  held = capacity - free
  DiskUsage { capacity, at_start: held, peak: held, at_end: held }
}

// Call this before the first step.
pub fn Usage.new(cluster: Cluster) -> Usage {
  var disks = Map<NodeId, DiskUsage>()
  for id, machine in cluster.machines {
    if measure(machine.node) is some(disk) { disks[id] = disk }
  }

  Usage { disks }
}

// Call this after each step.
pub fn Usage.record(edit self, cluster: Cluster, step: Step) {
  for event in step.events {
    node = match event {
      :stored(_, changed) | :deleted(_, changed) | :incident(:wipe, changed) => changed
      else => continue
    }

    now = measure(cluster.machines[node].node) else continue
    edit disk = @disks[node]
    disk.peak = max(disk.peak, now.peak)
    disk.at_end = now.at_end
  }
}

// In the scenario's order.
pub fn blocks_with_no_room(cluster: Cluster) -> List<BlockId> {
  layout = cluster.scenario.layout
  if layout.nodes.all(node => node.capacity is :unlimited) { return [] }
  List.filled_by(layout.blocks.size, id => BlockId(id)).filter(block => has_no_room(cluster, block))
}

// The block can be read, and some nodes could give it a copy or a rack that it lacks, but it fits
// on none of them.
fn has_no_room(cluster: Cluster, block: BlockId) -> Bool {
  layout = cluster.scenario.layout
  var is_readable = false, staying = List<Site>(), others = List<Site>()
  for node, machine in cluster.machines {
    if not machine.is_reachable() { continue }
    is_held = machine.node.blocks.has(block)
    if is_held { is_readable = true }
    if cluster.coordinator.peers[node].is_retiring { continue }
    site = Site { node, rack: layout.nodes[node].rack }
    if is_held { staying.push(site) } else { others.push(site) }
  }

  need = layout.blocks[block].need
  if not is_readable or need.is_met_by(staying) { return false }
  if staying.size >= need.copies {
    others.retain(other => not staying.any(site => site.rack == other.rack))
  }

  chunks = layout.blocks[block].chunks
  not others.is_empty()
    and not others.any(site => cluster.machines[site.node].node.room.fits(chunks))
}
