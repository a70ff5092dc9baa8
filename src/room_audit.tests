// Checks the use of each disk, by adding up its blocks afresh. It calls none of the code that keeps
// track of room.
import ./audit_helpers { fit_on, is_up, size_of }
import ./cluster { Cluster, Event, Step }
import ./node { Node }
import ./placement { BlockId, NodeId }

// Replays the tick's incidents on one node, to find its capacity and what's logged for each resize.
// Returns the unfinished copies that they leave.
fn check_resizes(before: Cluster, after: Cluster, step: Step, id: NodeId) -> List<BlockId> {
  was = before.machines[id]
  if step.at == 0 {
    expect was.node.capacity == before.scenario.layout.nodes[id].capacity
  }

  var capacity = was.node.capacity, is_powered = was.is_powered, is_connected = was.is_connected
  var finished = was.node.blocks.keys(), unfinished = was.node.downloads.keys()
  var expected = List<Event>()
  for incident in before.scenario.incidents.filter(each => each.at == step.at and each.node == id) {
    match incident.action {
      :power_off => {
        is_powered = false
        unfinished.clear()
      }
      :power_on => is_powered = true
      :disconnect => is_connected = false
      :reconnect => is_connected = true
      :wipe => {
        finished.clear()
        unfinished.clear()
      }
      :retire => {}
      :resize(chunks) => {
        running = unfinished.filter(block => ordered_to(was.node).has(block))
        if is_powered and is_connected and size_of(before, finished + running) <= chunks {
          if size_of(before, finished + unfinished) > chunks { unfinished = running }
          capacity = :limited(chunks)
          expected.push(:incident(:resize(chunks), id))
        } else {
          expected.push(:not_resized(chunks, id))
        }
      }
    }
  }

  expect after.machines[id].node.capacity == capacity
  expect expected == step.events.filter(event => match event {
    :incident(:resize(_), node) | :not_resized(_, node) => node == id
    else => false
  })

  unfinished
}

fn ordered_to(node: Node) -> List<BlockId> {
  node.transfers.keys().filter(each => each.target == node.id).map(each => each.block)
}

// Replays each node's choice of which copies to begin and to drop.
pub fn check_room(before: Cluster, after: Cluster, step: Step) {
  for id, machine in after.machines {
    finished = machine.node.blocks.keys()
    expect fit_on(after, id, finished + machine.node.downloads.keys())

    var unfinished = check_resizes(before, after, step, id)
    unfinished.retain(block => not step.events.has(:stored(block, id)))
    ordered = if is_up(machine) { ordered_to(machine.node) } else { [] }
    for block in ordered {
      if finished.has(block) or unfinished.has(block) { continue }
      running = unfinished.filter(other => ordered.has(other))
      if fit_on(after, id, finished + unfinished + [block]) {
        unfinished.push(block)
      } else if fit_on(after, id, finished + running + [block]) {
        unfinished = running + [block]
      }
    }

    expect Set.of(machine.node.downloads.keys()) == Set.of(unfinished)
  }
}
