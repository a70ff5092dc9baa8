// How full the disks really were, whatever the coordinator believed. Only finished copies count.
import ./cluster { Cluster, Step }
import ./node { Node }
import ./openings { Opening, Openings }
import ./placement { BlockId, NodeId, Site }

// All in chunks. `capacity` is the latest, and `peak` is the most that was held at the start or at
// the end of any tick.
pub data DiskUsage { capacity: Int, at_start: Int, peak: Int, at_end: Int }

// Has the nodes with a capacity, in the scenario's order.
pub type Usage { pub readonly disks: Map<NodeId, DiskUsage> }

fn measure(node: Node) -> DiskUsage? {
  (:limited(capacity), :limited(free)) = (node.capacity, node.room) else return none
  held = capacity - free
  DiskUsage { capacity, at_start: held, peak: held, at_end: held }
}

// Call this before the first step.
pub fn Usage.new(cluster: Cluster) -> Usage {
  var disks = Map<NodeId, DiskUsage>()
  for id, machine in cluster.machines {
    if measure(machine.node) is some(disk) { disks[id] = disk }
  }

  Usage { disks }
}

// Call this after each step.
pub fn Usage.record(edit self, cluster: Cluster, step: Step) {
  for event in step.events {
    node = match event {
      :stored(_, changed) | :deleted(_, changed) | :incident(:wipe | :resize(_), changed) => changed
      else => continue
    }

    now = measure(cluster.machines[node].node) else continue
    edit disk = @disks[node]
    disk.capacity = now.capacity
    disk.peak = max(disk.peak, now.peak)
    disk.at_end = now.at_end
  }
}

// The blocks that can be read, and that some nodes could give a copy or a rack that they lack, but
// that fit on none of those. They're in the scenario's order.
pub fn blocks_with_no_room(cluster: Cluster) -> List<BlockId> {
  layout = cluster.scenario.layout
  var is_readable = List.filled(layout.blocks.size, false)
  var staying = List.filled(layout.blocks.size, List<Site>()), open = List<Opening>()
  for node, machine in cluster.machines {
    if not machine.is_reachable() { continue }
    for block in machine.node.blocks { is_readable[block] = true }
    if cluster.coordinator.peers[node].is_retiring { continue }
    site = Site { node, rack: layout.nodes[node].rack }
    open.push(Opening { site, room: machine.node.room })
    for block in machine.node.blocks { staying[block].push(site) }
  }

  openings = Openings.new(open)
  var stuck = List<BlockId>()
  for id, block in layout.blocks {
    if not is_readable[id] { continue }
    room = openings.most_room_for(block.need, staying[id]) else continue
    if not room.fits(block.chunks) { stuck.push(id) }
  }

  stuck
}
