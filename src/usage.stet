// How full the disks really were, whatever the coordinator believed. Only finished copies count.
import ./cluster { Cluster, Step }
import ./node { Node }
import ./placement { BlockId, NodeId, Site }

// All in chunks. `capacity` is the latest, and `peak` is the most that was held at the start or at
// the end of any tick.
pub data DiskUsage { capacity: Int, at_start: Int, peak: Int, at_end: Int }

// Has the nodes with a capacity, in the scenario's order.
pub type Usage { pub readonly disks: Map<NodeId, DiskUsage> }

fn measure(node: Node) -> DiskUsage? {
  (:limited(capacity), :limited(free)) = (node.capacity, node.room) else return none
  held = capacity - free
  DiskUsage { capacity, at_start: held, peak: held, at_end: held }
}

// Call this before the first step.
pub fn Usage.new(cluster: Cluster) -> Usage {
  var disks = Map<NodeId, DiskUsage>()
  for id, machine in cluster.machines {
    if measure(machine.node) is some(disk) { disks[id] = disk }
  }

  Usage { disks }
}

// Call this after each step.
pub fn Usage.record(edit self, cluster: Cluster, step: Step) {
  for event in step.events {
    node = match event {
      :stored(_, changed) | :deleted(_, changed) | :incident(:wipe | :resize(_), changed) => changed
      else => continue
    }

    now = measure(cluster.machines[node].node) else continue
    edit disk = @disks[node]
    disk.capacity = now.capacity
    disk.peak = max(disk.peak, now.peak)
    disk.at_end = now.at_end
  }
}

// The blocks that can be read, and that some nodes could give a copy or a rack that they lack, but
// that fit on none of those. They're in the scenario's order.
pub fn blocks_with_no_room(cluster: Cluster) -> List<BlockId> {
  layout = cluster.scenario.layout
  var is_readable = List.filled(layout.blocks.size, false)
  var staying = List.filled(layout.blocks.size, List<Site>()), open = List<Site>()
  for node, machine in cluster.machines {
    if not machine.is_reachable() { continue }
    for block in machine.node.blocks { is_readable[block] = true }
    if cluster.coordinator.peers[node].is_retiring { continue }
    site = Site { node, rack: layout.nodes[node].rack }
    open.push(site)
    for block in machine.node.blocks { staying[block].push(site) }
  }

  // With the most room first, a block fits somewhere only if it fits on the first that would help.
  open.sort_by(site => cluster.machines[site.node].node.room.tightness())
  var stuck = List<BlockId>()
  for id, block in layout.blocks {
    copies = staying[id]
    if not is_readable[id] or block.need.is_met_by(copies) { continue }
    lacks_a_copy = copies.size < block.need.copies
    best = open.first_where(site => {
      copies.all(held => if lacks_a_copy { held.node != site.node } else { held.rack != site.rack })
    }) else continue

    if not cluster.machines[best.node].node.room.fits(block.chunks) { stuck.push(id) }
  }

  stuck
}
