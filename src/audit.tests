// Checks a running cluster against the rules in README.md and NOTES.md, slowly and from the
// outside. It calls none of the code that plans repairs or trims.
import ./audit_helpers {
  fit_in, fit_on, is_enough, is_up, known_holders, nodes_where, racks_of, sent_between,
}
import ./cluster { Cluster, Step }
import ./failure_audit { check_failures }
import ./layout { Tick }
import ./messages { Transfer }
import ./placement { BlockId, NodeId }
import ./room { Room }
import ./room_audit { check_room }
import ./trim_audit { TrimAudit }

pub type Audit {
  trims: TrimAudit,
  chunks_arrived: Map<(BlockId, NodeId), Set<Int>> = Map(),
  heard_at: Map<NodeId, Tick> = Map(),
  reported: Map<(NodeId, Size), Room> = Map(),  // Each node's capacity as it wrote each report.
  pub readonly repairs: Int = 0,
  pub readonly deletions: Int = 0,
}

pub fn Audit.new() -> Audit { Audit { trims: TrimAudit.new() } }

pub fn Audit.step(edit self, edit cluster: Cluster) {
  before = cluster
  step = cluster.step()
  check_failures(before, cluster, step)
  check_room(before, cluster, step)
  @check_known_capacities(cluster)
  @check_standing(before, cluster, step)
  talking = @heard_at.filter_map((node, at) => {
    if step.at - at < 4 * cluster.scenario.report_every { some(node) } else { none }
  })

  @trims.check(before, cluster, step, talking)
  check_requests(before, cluster)
  @note_chunks(before, cluster, step)
  for event in step.events {
    match event {
      :deleted(_, _) => @deletions += 1
      :stored(block, node) => @check_new_copy(cluster, block, node)
      :decided(:started(each, _)) => expect talking.has(each.source) and talking.has(each.target)
      else => {}
    }
  }

  for id, machine in cluster.machines {
    expect machine.node.transfers.size <= cluster.scenario.layout.nodes[id].transfer_limit
    for block, _ in machine.node.downloads { expect not machine.node.blocks.has(block) }

    // A copy that was dropped has to get all of its chunks again.
    for block, _ in before.machines[id].node.downloads {
      if not machine.node.downloads.has(block) { @chunks_arrived.swap_remove((block, id)) }
    }
  }

  // The order of repairs is judged by the events, so none may start without one.
  for transfer in cluster.coordinator.transfers {
    expect before.coordinator.transfers.has(transfer)
      or step.events.any(event => event is :decided(:started(started, _)) and started == transfer)
  }

  if step.at % cluster.scenario.report_every == 0 {
    check_kept(before, cluster, step)
    check_priority(cluster, step, talking)
  }
}

// Reads from the network which chunks have reached each node since it last lost power or data.
fn Audit.note_chunks(edit self, before: Cluster, after: Cluster, step: Step) {
  for event in step.events {
    :incident(:power_off | :wipe, struck) = event else continue
    @chunks_arrived.retain((key, _) => key.1 != struck)
  }

  for sent in before.network.in_flight.unordered() {
    :reply(chunk) = sent.message else continue
    (block, target) = (chunk.transfer.block, chunk.transfer.target)
    if sent.due <= step.at and is_up(after.machines[target]) {
      @chunks_arrived.get_or_insert((block, target), Set()).add(chunk.index)
    }
  }
}

fn Audit.check_new_copy(edit self, cluster: Cluster, block: BlockId, node: NodeId) {
  @repairs += 1
  arrived = @chunks_arrived.swap_remove((block, node)) else Set<Int>()
  for chunk in 0..cluster.scenario.layout.blocks[block].chunks { expect arrived.has(chunk) }
}

// A node asks for at most one chunk of a block in a tick, though the network may repeat that.
fn check_requests(before: Cluster, after: Cluster) {
  var asked = Map<(BlockId, NodeId), Size>()
  for message in sent_between(before, after) {
    :request(chunk) = message else continue
    first = asked.get_or_insert((chunk.transfer.block, chunk.transfer.target), chunk.index)
    expect chunk.index == first
  }
}

// A node is missing just when no new report has come from it for `missing_after` ticks.
fn Audit.check_standing(edit self, before: Cluster, after: Cluster, step: Step) {
  for id, peer in after.coordinator.peers {
    if peer.sequence > before.coordinator.peers[id].sequence { @heard_at[id] = step.at }
    silent_for = step.at - (@heard_at.get(id) else 0)
    expect (peer.standing == :missing) == (silent_for >= after.scenario.missing_after)
    expect (peer.standing == :present) == (@heard_at.has(id) and peer.standing != :missing)
  }
}

// The coordinator goes by the capacity that each node had when it wrote its newest report.
fn Audit.check_known_capacities(edit self, cluster: Cluster) {
  for id, peer in cluster.coordinator.peers {
    node = cluster.machines[id].node
    _ = @reported.get_or_insert((id, node.reports_written), node.capacity)
    if peer.sequence > 0 { expect peer.capacity == @reported[(id, peer.sequence)] }
  }
}

// The blocks that the coordinator has to count against a node's capacity.
fn promised(cluster: Cluster, running: [Transfer], node: NodeId) -> List<BlockId> {
  cluster.coordinator.peers[node].blocks.keys()
    + running.filter(each => each.target == node).map(each => each.block)
}

// Whether two of these nodes could be making a copy that the block lacks.
fn could_copy(cluster: Cluster, running: [Transfer], block: BlockId, among: [NodeId]) -> Bool {
  peers = cluster.coordinator.peers
  free = among.filter(node => {
    running.count(each => each.source == node or each.target == node)
      < cluster.scenario.layout.nodes[node].transfer_limit
  })

  holders = known_holders(cluster, block)
  planned = holders.filter(node => not peers[node].is_retiring)
    + running.filter(each => each.block == block).map(each => each.target)
  if is_enough(cluster, block, planned) or not holders.any(node => free.has(node)) { return false }
  free.any(node => {
    is_open = peers[node].standing == :present and not peers[node].is_retiring
    helps = planned.size < cluster.scenario.layout.blocks[block].need.copies
      or racks_of(cluster, planned + [node]) > racks_of(cluster, planned)
    is_open
      and helps
      and not planned.has(node)
      and fit_in(cluster, peers[node].capacity, promised(cluster, running, node) + [block])
  })
}

// A transfer under way goes on just while it's needed and possible, whether or not an end is quiet.
fn check_kept(before: Cluster, after: Cluster, step: Step) {
  var kept = List<Transfer>()
  for each in before.coordinator.transfers {
    holders = known_holders(after, each.block)
    if holders.has(each.source)
        and not holders.has(each.target)
        and could_copy(after, kept, each.block, [each.source, each.target]) {
      kept.push(each)
    }
  }

  started = step.events.count(event => event is :decided(:started(_, _)))
  expect after.coordinator.transfers[..after.coordinator.transfers.size - started] == kept
}

// The most urgent is the least.
fn urgency(cluster: Cluster, block: BlockId) -> (Int, Bool) {
  holders = known_holders(cluster, block)
  (holders.size, is_enough(cluster, block, holders))
}

// Replays the round's new repairs. None passed over a more urgent block, and none was left out.
// `talking` has the nodes that aren't quiet.
fn check_priority(cluster: Cluster, step: Step, talking: [NodeId]) {
  if cluster.coordinator.peers.any(peer => peer.standing == :awaited) { return }
  transfers = cluster.coordinator.transfers
  for each in transfers {
    capacity = cluster.coordinator.peers[each.target].capacity
    expect fit_in(cluster, capacity, promised(cluster, transfers, each.target))
  }

  started = step.events.count(event => event is :decided(:started(_, _)))
  for block in 0..cluster.scenario.layout.blocks.size {
    expect not could_copy(cluster, transfers, block, talking)
    for at in transfers.size - started..transfers.size {
      if could_copy(cluster, transfers[..at], block, talking) {
        expect urgency(cluster, transfers[at].block) <= urgency(cluster, block)
      } else {
        expect transfers[at].block != block
      }
    }
  }
}

// For a cluster that has been left in peace. Each block that can still be read has exactly the
// copies that it needs, none on a retiring node, or else is as near to that as the remaining nodes
// and their room allow.
pub fn check_settled(cluster: Cluster) {
  expect cluster.coordinator.transfers.is_empty()
  up = nodes_where(cluster, node => is_up(cluster.machines[node]))
  staying = up.filter(node => not cluster.coordinator.peers[node].is_retiring)
  for id, block in cluster.scenario.layout.blocks {
    holders = up.filter(node => cluster.machines[node].node.blocks.has(id))
    if holders.is_empty() { continue }
    kept = holders.filter(node => staying.has(node))
    open = staying.filter(node => {
      kept.has(node) or fit_on(cluster, node, cluster.machines[node].node.blocks.keys() + [id])
    })

    expect kept.size >= min(block.need.copies, open.size)
    expect racks_of(cluster, kept) >= min(block.need.racks, racks_of(cluster, open))
    if is_enough(cluster, id, open) { expect holders.size == block.need.copies }
  }
}
