// Why the coordinator can trim from reports alone, however late, repeated or out of order they are.
import ./cluster { Machine }
import ./layout { Layout, Tick }
import ./network { Message, Network }
import ./node { Node }
import ./peer { Peer }
import ./placement { BlockId }
import ./survey { reported_copies }
import ./trim_history { Trims }

pub spec fn round_named(message: Message) -> Int {
  match message {
    :report(report) => report.obeyed
    :orders(_, orders) => orders.round
    :request(_) | :reply(_) => 0
  }
}

// Nothing names this round or a later one yet, so a report that does is still to be written.
pub spec fn is_unheard_of(
  round: Int,
  machines: [Machine],
  peers: [Peer],
  network: Network,
) -> Bool {
  (every machine in machines { machine.node.obeyed < round })
    and (every peer in peers { peer.obeyed < round })
    and every sent in network.in_flight.items() { round_named(sent.message) < round }
}

// Each node is timed from the arrival of its newest report, and from nothing else.
pub spec fn are_heard_at(now: Tick, before: [Peer], after: [Peer]) -> Bool {
  after.size == before.size and every id, was in before {
    after[id].sequence >= was.sequence
      and after[id].heard_at == if after[id].sequence > was.sequence { now } else { was.heard_at }
  }
}

// A report that names this round wouldn't make the coordinator count this copy.
spec fn is_written_off(peer: Peer, block: BlockId, obeyed: Int) -> Bool {
  peer.deleting.get(block) is some(round) and round > obeyed
}

// Unless the node has been wiped since it wrote a report, each copy in it is there or written off.
spec fn still_stands(
  node: Node,
  peer: Peer,
  sequence: Size,
  obeyed: Int,
  blocks: Set<BlockId>,
) -> Bool {
  sequence <= node.wiped_after or every block: BlockId {
    if blocks.has(block) {
      node.blocks.has(block) or is_written_off(peer, block, obeyed)
    }
  }
}

// Each copy that the coordinator counts is on its disk, unless that was wiped after it was
// reported.
pub spec fn known_copies_are_real(machines: [Machine], peers: [Peer]) -> Bool {
  peers.size == machines.size and every id, peer in peers {
    node = machines[id].node
    peer.sequence <= node.reports_written
      and peer.obeyed <= node.obeyed
      and still_stands(node, peer, peer.sequence, peer.obeyed, peer.blocks)
  }
}

// The same, in terms of the very lists that trims and repairs are decided from.
pub proof fn surveyed_copies_are_real(
  layout: Layout,
  machines: [Machine],
  peers: [Peer],
  block: BlockId,
  count: Int,
) {
  require known_copies_are_real(machines, peers)
  decreases count
  claim every held in reported_copies(layout, peers, block, count) {
    id = held.site.node
    id < peers.size
      and (machines[id].node.blocks.has(block)
        or peers[id].sequence <= machines[id].node.wiped_after)
  }

  if count > 0 {
    surveyed_copies_are_real(layout, machines, peers, block, count - 1)
  }
}

// Each copy that a block's latest trim counted is on its disk, unless that was wiped after it was
// reported.
pub spec fn counted_copies_remain(trims: Trims, machines: [Machine]) -> Bool {
  every block, trim in trims {
    trim.peers.size == machines.size and every id, was in trim.peers {
      if id != trim.node and was.has_known_copy(block) {
        machines[id].node.blocks.has(block) or was.sequence <= machines[id].node.wiped_after
      }
    }
  }
}

pub spec fn only_trims_delete(before: [Machine], after: [Machine], trims: Trims) -> Bool {
  after.size == before.size and every id, was in before {
    every block: BlockId {
      if was.node.blocks.has(block) { after[id].node.blocks.has(block) or trims.has(block) }
    }
  }
}

// Whenever this message arrives, the known copies will still be real.
pub spec fn is_harmless(machines: [Machine], peers: [Peer], message: Message) -> Bool {
  match message {
    :report(report) => {
      if report.node >= machines.size or report.node >= peers.size { return false }
      (node, peer) = (machines[report.node].node, peers[report.node])
      is_stale = report.sequence <= peer.sequence
      report.sequence <= node.reports_written
        and report.obeyed <= node.obeyed
        and (is_stale or still_stands(node, peer, report.sequence, report.obeyed, report.blocks))
    }
    :orders(to, orders) => {
      if to >= machines.size or to >= peers.size { return false }
      orders.round <= machines[to].node.obeyed
        or every block in orders.deletions { is_written_off(peers[to], block, orders.round - 1) }
    }
    :request(_) | :reply(_) => true
  }
}

// If this is a report, none that its node wrote later names an earlier round.
pub spec fn is_in_sequence(network: Network, message: Message) -> Bool {
  every sent in network.in_flight.items() {
    if message is :report(report) and sent.message is :report(other) {
      other.node != report.node
        or other.sequence <= report.sequence
        or other.obeyed >= report.obeyed
    }
  }
}
