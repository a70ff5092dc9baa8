// What a failure does to a node, in the terms that the cluster's claims use.
import ./cluster { Machine }
import ./network { Network }
import ./peer { Peer }
import ./placement { BlockId }
import ./scenario { Action, Incident }

// The table of actions in README.md.
pub spec fn has_effect(action: Action, was: Machine, now: Machine) -> Bool {
  match action {
    :power_off => {
      identical(now, Machine { ..was, node: now.node, is_powered: false })
        and identical(now.node.blocks, was.node.blocks)
        and now.node.wiped_after == was.node.wiped_after
        and now.node.downloads.is_empty()
        and now.node.capacity == was.node.capacity
    }
    :power_on => identical(now, Machine { ..was, is_powered: true })
    :disconnect => identical(now, Machine { ..was, is_connected: false })
    :reconnect => identical(now, Machine { ..was, is_connected: true })
    :wipe => {
      identical(now, Machine { ..was, node: now.node })
        and now.node.blocks.is_empty()
        and now.node.downloads.is_empty()
        and now.node.capacity == was.node.capacity
    }
    :retire => identical(now, was)
    :resize(chunks) => {
      unfinished = was.node.downloads.keys()
      running = unfinished.filter(block => was.node.is_told_to_fetch(block))
      if was.is_powered and was.is_connected and was.node.would_fit(running, chunks) {
        identical(now, Machine { ..was, node: now.node })
          and now.node.capacity == :limited(chunks)
          and identical(now.node.blocks, was.node.blocks)
          and now.node.wiped_after == was.node.wiped_after
          and every block: BlockId {
            is_kept = was.node.is_told_to_fetch(block) or was.node.would_fit(unfinished, chunks)
            identical(
              now.node.downloads.get(block),
              if is_kept { was.node.downloads.get(block) } else { none },
            )
          }
      } else {
        identical(now, was)
      }
    }
  }
}

spec fn is_left_on(done: [Incident], node: Int, on: Action, off: Action) -> Bool {
  last = done.last() else return true
  if last.node == node and (last.action == on or last.action == off) { return last.action == on }
  is_left_on(done[..done.size - 1], node, on, off)
}

pub spec fn has_had(done: [Incident], node: Int, action: Action) -> Bool {
  any incident in done { incident.node == node and incident.action == action }
}

// Each node is off, disconnected or retiring just as these incidents left it, and wiped only by
// one.
pub spec fn is_result_of(done: [Incident], machines: [Machine], peers: [Peer]) -> Bool {
  peers.size == machines.size and every id, machine in machines {
    machine.is_powered == is_left_on(done, id, :power_on, :power_off)
      and machine.is_connected == is_left_on(done, id, :reconnect, :disconnect)
      and peers[id].is_retiring == has_had(done, id, :retire)
      and (machine.node.wiped_after == 0 or has_had(done, id, :wipe))
  }
}

pub spec fn is_up(machines: [Machine], id: Int) -> Bool {
  0 <= id < machines.size and machines[id].is_powered and machines[id].is_connected
}

pub spec fn respects_failures(before: [Machine], after: [Machine]) -> Bool {
  after.size == before.size and every id, was in before {
    if is_up(before, id) {
      is_up(after, id)
        and after[id].node.wiped_after == was.node.wiped_after
        and after[id].node.capacity == was.node.capacity
    } else {
      identical(after[id], was)
    }
  }
}

pub spec fn are_senders_up(machines: [Machine], before: Network, after: Network) -> Bool {
  every sent in after.in_flight.items() {
    before.carries(sent.message) or match sent.message {
      :report(report) => is_up(machines, report.node)
      :orders(_, _) => true  // The coordinator never fails.
      :request(chunk) => is_up(machines, chunk.transfer.target)
      :reply(chunk) => is_up(machines, chunk.transfer.source)
    }
  }
}
