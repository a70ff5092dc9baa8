// Checks that a tick's failures did to each node what README.md says, and nothing more.
import ./audit_helpers { is_up, sent_between }
import ./cluster { Cluster, Machine, Step }
import ./network { Message }
import ./placement { NodeId }
import ./scenario { Action }

pub fn check_failures(before: Cluster, after: Cluster, step: Step) {
  due = before.scenario.incidents.filter(incident => incident.at == step.at)
  sent = sent_between(before, after)
  for id, machine in after.machines {
    was = before.machines[id]
    actions = due.filter(incident => incident.node == id).map(incident => incident.action)
    expect machine.is_powered == is_left_on(was.is_powered, actions, :power_on, :power_off)
    expect machine.is_connected == is_left_on(was.is_connected, actions, :reconnect, :disconnect)
    expect after.coordinator.peers[id].is_retiring
      == (before.coordinator.peers[id].is_retiring or actions.has(:retire))

    // The other audits go by the events, so no disk may change without one.
    var held = copy was.node.blocks
    if actions.has(:wipe) { held.clear() }
    for event in step.events {
      match event {
        :stored(block, node) if node == id => expect is_up(machine) and held.add(block)
        :deleted(block, node) if node == id => expect is_up(machine) and held.swap_remove(block)
        else => {}
      }
    }

    expect machine.node.blocks == held
    if not is_up(machine) {
      expect not sent.any(message => is_from(message, id))
      check_idle(was, machine, actions)
    }
  }
}

fn is_left_on(was_on: Bool, actions: [Action], on: Action, off: Action) -> Bool {
  last = actions.last_where(action => action == on or action == off) else return was_on
  last == on
}

fn is_from(message: Message, node: NodeId) -> Bool {
  match message {
    :report(report) => report.node == node
    :request(chunk) => chunk.transfer.target == node
    :reply(chunk) => chunk.transfer.source == node
    :orders(_, _) => false
  }
}

// A node that's down hears nothing, so only its own failures can change it.
fn check_idle(was: Machine, machine: Machine, actions: [Action]) {
  node = machine.node
  expect node.obeyed == was.node.obeyed and node.reports_written == was.node.reports_written
  expect node.transfers == if actions.has(:power_off) { Set() } else { was.node.transfers }
  if actions.has(:power_off) or actions.has(:wipe) {
    expect node.downloads.is_empty()
  } else if actions.any(action => action is :resize(_)) {
    // It may have been resized just before it was cut off. `check_room` says which copies remain.
    expect node.downloads.all((block, download) => was.node.downloads.get(block) == download)
  } else {
    expect node.downloads == was.node.downloads
  }
}
