// Checks the use of each disk, by adding up its blocks afresh. It calls none of the code that keeps
// track of room.
import ./cluster { Cluster, Step }
import ./failure_audit { is_up }
import ./placement { BlockId, NodeId }

pub fn size_of(cluster: Cluster, blocks: [BlockId]) -> Int {
  blocks.sum(block => cluster.scenario.layout.blocks[block].chunks)
}

pub fn fit_on(cluster: Cluster, node: NodeId, blocks: [BlockId]) -> Bool {
  :limited(capacity) = cluster.scenario.layout.nodes[node].capacity else return true
  size_of(cluster, blocks) <= capacity
}

// Replays each node's choice of which copies to begin and to drop.
pub fn check_room(before: Cluster, after: Cluster, step: Step) {
  for id, machine in after.machines {
    finished = machine.node.blocks.keys()
    expect fit_on(after, id, finished + machine.node.downloads.keys())
    if not is_up(machine) { continue }

    is_reset = step.events.has(:incident(:power_off, id)) or step.events.has(:incident(:wipe, id))
    var unfinished = before.machines[id].node.downloads.keys()
    unfinished.retain(block => not is_reset and not step.events.has(:stored(block, id)))
    ordered =
      machine.node.transfers.keys().filter(each => each.target == id).map(each => each.block)
    for block in ordered {
      if finished.has(block) or unfinished.has(block) { continue }
      running = unfinished.filter(other => ordered.has(other))
      if fit_on(after, id, finished + unfinished + [block]) {
        unfinished.push(block)
      } else if fit_on(after, id, finished + running + [block]) {
        unfinished = running + [block]
      }
    }

    expect Set.of(machine.node.downloads.keys()) == Set.of(unfinished)
  }
}
