// Checks the use of each disk, by adding up its blocks afresh. It calls none of the code that keeps
// track of room.
import ./cluster { Cluster, Event, Step }
import ./failure_audit { is_up }
import ./placement { BlockId, NodeId }
import ./room { Room }

pub fn size_of(cluster: Cluster, blocks: [BlockId]) -> Int {
  blocks.sum(block => cluster.scenario.layout.blocks[block].chunks)
}

pub fn fit_in(cluster: Cluster, capacity: Room, blocks: [BlockId]) -> Bool {
  :limited(chunks) = capacity else return true
  size_of(cluster, blocks) <= chunks
}

pub fn fit_on(cluster: Cluster, node: NodeId, blocks: [BlockId]) -> Bool {
  fit_in(cluster, cluster.machines[node].node.capacity, blocks)
}

// Replays the tick's incidents, to find each node's capacity and what's logged for each resize.
pub fn check_resizes(before: Cluster, after: Cluster, step: Step) {
  due = before.scenario.incidents.filter(incident => incident.at == step.at)
  for id, was in before.machines {
    if step.at == 0 {
      expect was.node.capacity == before.scenario.layout.nodes[id].capacity
    }

    var capacity = was.node.capacity, is_powered = was.is_powered, is_connected = was.is_connected
    var held = was.node.blocks.keys() + was.node.downloads.keys(), expected = List<Event>()
    for incident in due.filter(each => each.node == id) {
      match incident.action {
        :power_off => {
          is_powered = false
          held.retain(block => was.node.blocks.has(block))
        }
        :power_on => is_powered = true
        :disconnect => is_connected = false
        :reconnect => is_connected = true
        :wipe => held.clear()
        :retire => {}
        :resize(chunks) if is_powered and is_connected and size_of(before, held) <= chunks => {
          capacity = :limited(chunks)
          expected.push(:incident(:resize(chunks), id))
        }
        :resize(chunks) => expected.push(:not_resized(chunks, id))
      }
    }

    expect after.machines[id].node.capacity == capacity
    expect expected == step.events.filter(event => match event {
      :incident(:resize(_), node) | :not_resized(_, node) => node == id
      else => false
    })
  }
}

// Replays each node's choice of which copies to begin and to drop.
pub fn check_room(before: Cluster, after: Cluster, step: Step) {
  for id, machine in after.machines {
    finished = machine.node.blocks.keys()
    expect fit_on(after, id, finished + machine.node.downloads.keys())
    if not is_up(machine) { continue }

    is_reset = step.events.has(:incident(:power_off, id)) or step.events.has(:incident(:wipe, id))
    var unfinished = before.machines[id].node.downloads.keys()
    unfinished.retain(block => not is_reset and not step.events.has(:stored(block, id)))
    ordered =
      machine.node.transfers.keys().filter(each => each.target == id).map(each => each.block)
    for block in ordered {
      if finished.has(block) or unfinished.has(block) { continue }
      running = unfinished.filter(other => ordered.has(other))
      if fit_on(after, id, finished + unfinished + [block]) {
        unfinished.push(block)
      } else if fit_on(after, id, finished + running + [block]) {
        unfinished = running + [block]
      }
    }

    expect Set.of(machine.node.downloads.keys()) == Set.of(unfinished)
  }
}
