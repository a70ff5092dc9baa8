// Runs the nodes and the coordinator on the simulated network, one tick at a time. They learn about
// each other only from messages. The one exception is `retire`, which the operator tells the
// coordinator directly.
import ./coordinator { Coordinator, Decision, can_lose }
import ./failure_rules {
  are_senders_up, has_effect, has_had, is_result_of, is_up, respects_failures,
}
import ./layout { Tick, total_size }
import ./network { Message, Network }
import ./node { Node }
import ./placement { BlockId, NodeId, Positive, meets }
import ./scenario { Action, Scenario, is_in_order }
import ./transfer_rules { are_chunks_allowed, message_fits, node_fits }
import ./trim_rules {
  are_heard_at, counted_copies_remain, is_harmless, is_in_sequence, is_unheard_of,
  known_copies_are_real, only_trims_delete, round_named,
}

pub data Machine { node: Node, is_powered: Bool = true, is_connected: Bool = true }

pub fn Machine.is_reachable(self) -> Bool { @is_powered and @is_connected }

pub type Event =
  | incident(action: Action, node: NodeId)
  | not_resized(capacity: Positive, node: NodeId)
  | declared_missing(NodeId)
  | heard_again(NodeId)
  | decided(Decision)
  | stored(block: BlockId, node: NodeId)
  | deleted(block: BlockId, node: NodeId)

// What happened in one tick. `touched` has each block whose copies may have changed.
pub data Step { at: Tick, events: List<Event> = [], touched: Set<BlockId> = Set() }

pub type Cluster {
  pub readonly scenario: Scenario,
  pub readonly machines: List<Machine>,
  pub readonly coordinator: Coordinator,
  pub readonly now: Tick = 0,
  pub readonly network: Network,
  incidents_done: Size = 0,
}
  claim every id, machine in @machines { machine.node.id == id }

  // The coordinator never counts a copy that a trim has deleted, or that a late order still could.
  claim known_copies_are_real(@machines, @coordinator.peers)
  claim is_unheard_of(@coordinator.round + 1, @machines, @coordinator.peers, @network)
  claim every sent in @network.in_flight.items() { is_in_sequence(@network, sent.message) }
  claim every sent in @network.in_flight.items() {
    is_harmless(@machines, @coordinator.peers, sent.message)
  }

  // Whether a node is quiet goes by the scenario's interval, and by when its reports really
  // arrived.
  claim @coordinator.report_every == @scenario.report_every
  claim every method {
    are_heard_at(old @now, (old @coordinator).peers, @coordinator.peers)
  }

  // However late a deletion is carried out, the copies that were to remain are still there.
  claim counted_copies_remain(@coordinator.latest_trims, @machines)
  claim every method {
    every block, _ in (old @coordinator).latest_trims { @coordinator.latest_trims.has(block) }
  }

  claim every method except [step, apply_next] {
    only_trims_delete(old @machines, @machines, @coordinator.latest_trims)
  }

  // No node takes part in more transfers than its limit, or waits for less than a whole block.
  claim identical(@coordinator.layout, @scenario.layout)
  claim every machine in @machines { node_fits(@scenario.layout, machine.node) }
  claim every sent in @network.in_flight.items() { message_fits(@scenario.layout, sent.message) }

  // No chunk comes from a node that hasn't the block, or goes around a limit. The two methods that
  // are let off only call the others in turn, and a node's orders may change between those calls.
  claim every method except [step, exchange_messages] {
    are_chunks_allowed(old @machines, old @network, @network)
  }

  // Each node goes by the scenario's sizes.
  claim every id, machine in @machines {
    id < @scenario.layout.nodes.size
      and identical(machine.node.specs.value, @scenario.layout.blocks)
  }

  // No unfinished copy outlasts a power cut.
  claim every machine in @machines { machine.is_powered or machine.node.downloads.is_empty() }

  // The scenario's incidents are carried out in turn, and none is early, skipped or made up.
  claim @incidents_done <= @scenario.incidents.size
  claim every incident in @scenario.incidents[..@incidents_done] { incident.at <= @now }
  claim is_result_of(@scenario.incidents[..@incidents_done], @machines, @coordinator.peers)
  claim every method { identical(@scenario, old @scenario) }
  claim every method except [step] { @now == old @now }
  claim every method except [step, apply_next] { @incidents_done == old @incidents_done }

  // Each node has the capacity that it started with, or one that the scenario has resized it to.
  claim every id, machine in @machines {
    machine.node.capacity == @scenario.layout.nodes[id].capacity
      or (machine.node.capacity is :limited(chunks)
        and chunks >= 1
        and has_had(@scenario.incidents[..@incidents_done], id, :resize(chunks)))
  }

  // Only an incident can resize a node, take it down, bring it back or change it while it's down.
  claim every method except [step, apply_next] { respects_failures(old @machines, @machines) }

  // A node that's down sends nothing.
  claim every method except [step] { are_senders_up(old @machines, old @network, @network) }

// The harm that trimming must never do. At any time after a block was trimmed, enough copies in
// enough racks are on the disks, but for those that the scenario has wiped.
pub proof fn trims_leave_enough(cluster: Cluster, block: BlockId) {
  require cluster.coordinator.latest_trims.has(block)

  spec trim = cluster.coordinator.latest_trims[block]
  spec layout = cluster.scenario.layout
  spec done = cluster.scenario.incidents[..cluster.incidents_done]
  claim meets(trim.confirmed(layout, block), layout.blocks[block].need)
  claim every site in trim.confirmed(layout, block) {
    site.rack == layout.nodes[site.node].rack
      and (cluster.machines[site.node].node.blocks.has(block) or has_had(done, site.node, :wipe))
  }
}

// At any time, a node's finished and unfinished copies are within the capacity that it has then.
pub proof fn no_disk_overflows(cluster: Cluster, id: NodeId) {
  require id < cluster.machines.size

  spec layout = cluster.scenario.layout
  spec node = cluster.machines[id].node
  claim node.capacity is :limited(_) or layout.nodes[id].capacity is :unlimited
  claim if node.capacity is :limited(capacity) {
    total_size(layout.blocks, node.blocks.keys() + node.downloads.keys()) <= capacity
  }
}

pub fn Cluster.new(take scenario: Scenario) -> Cluster {
  claim every machine in result.machines { machine.node.wiped_after == 0 }
  claim every id, machine in result.machines {
    machine.node.capacity == result.scenario.layout.nodes[id].capacity
  }

  var held = List.filled(scenario.layout.nodes.size, Set<BlockId>())
  for block, nodes in scenario.placed_on {
    for node in nodes { held[node].add(block) }
  }

  specs = Frozen.of(scenario.layout.blocks)
  Cluster {
    machines: List.filled_by(held.size, id => Machine {
      node: Node.new(id, scenario.layout.nodes[id].capacity, specs, held[id]),
    }),
    coordinator: Coordinator.new(scenario.layout, scenario.report_every, scenario.missing_after),
    network: Network.new(scenario.network, scenario.seed),
    scenario,
  }
}

pub fn Cluster.is_over(self) -> Bool { @now >= @scenario.ticks }

pub fn Cluster.step(edit self) -> Step {
  // Every incident of this tick has happened by its end, and no later one.
  claim result.at == old @now and @now == old @now + 1
  claim if is_in_order(@scenario.incidents) {
    every index, incident in @scenario.incidents {
      (index < @incidents_done) == (incident.at < @now)
    }
  }

  var step = Step { at: @now }
  while @scenario.incidents.get(@incidents_done) is some(incident) and incident.at <= @now {
    @apply_next(edit step)
  }

  @exchange_messages(edit step)
  @now += 1
  step
}

fn Cluster.apply_next(edit self, edit step: Step) {
  proved require @scenario.incidents.get(@incidents_done) is some(next) and next.at <= @now
  spec due = (old @scenario).incidents[old @incidents_done]
  claim @incidents_done == old @incidents_done + 1 and @machines.size == old @machines.size
  claim every id, was in old @machines {
    if id == due.node {
      has_effect(due.action, was, @machines[id])
    } else {
      identical(@machines[id], was)
    }
  }

  incident = @scenario.incidents[@incidents_done]
  @incidents_done += 1
  edit machine = @machines[incident.node]
  if incident.action is not :resize(_) { step.touched.add_all(machine.node.blocks) }
  match incident.action {
    :power_off => {
      machine.is_powered = false
      machine.node.lose_power()
    }
    :power_on => machine.is_powered = true
    :disconnect => machine.is_connected = false
    :reconnect => machine.is_connected = true
    :wipe => machine.node.wipe()
    :retire => @coordinator.retire(incident.node)
    :resize(capacity) => if not machine.is_reachable() or not machine.node.resize(capacity) {
      step.events.push(:not_resized(capacity, incident.node))
      return
    }
  }

  step.events.push(:incident(incident.action, incident.node))
}

fn Cluster.exchange_messages(edit self, edit step: Step) {
  while @network.receive(@now) is some(message) { @deliver(message, edit step) }
  @run_nodes()
  @run_coordinator(edit step)
}

// A message is lost if its node can't be reached when it arrives.
fn Cluster.deliver(edit self, take message: Message, edit step: Step) {
  proved require message_fits(@scenario.layout, message)
  proved require round_named(message) <= @coordinator.round and is_in_sequence(@network, message)
  proved require is_harmless(@machines, @coordinator.peers, message)

  match take message {
    :report(report) => {
      node = report.node
      if @coordinator.hear(report, @now) { step.events.push(:heard_again(node)) }
    }
    :orders(node, orders) => if @machines[node].is_reachable() {
      for block in @machines[node].node.obey(orders) {
        step.events.push(:deleted(block, node))
        step.touched.add(block)
      }
    }
    :request(chunk) => {
      source = @machines[chunk.transfer.source]
      if source.is_reachable() and source.node.will_send(chunk) {
        @network.send(@now, :reply(chunk))
      }
    }
    :reply(chunk) => {
      edit target = @machines[chunk.transfer.target]
      if target.is_reachable() and target.node.receive(chunk) {
        step.events.push(:stored(chunk.transfer.block, chunk.transfer.target))
        step.touched.add(chunk.transfer.block)
      }
    }
  }
}

// The nodes take turns to report, so the coordinator never sees them all as of one moment.
fn Cluster.run_nodes(edit self) {
  interval = @scenario.report_every
  for node in 0..@machines.size {
    if not @machines[node].is_reachable() { continue }
    @send_requests(node)
    if @now % interval == node % interval { @send_report(node) }
  }
}

fn Cluster.send_requests(edit self, node: NodeId) {
  proved require is_up(@machines, node)

  for request in @machines[node].node.requests() { @network.send(@now, :request(request)) }
}

fn Cluster.send_report(edit self, node: NodeId) {
  proved require is_up(@machines, node)

  @network.send(@now, :report(@machines[node].node.report()))
}

fn Cluster.run_coordinator(edit self, edit step: Step) {
  for node in @coordinator.check_silence(@now) { step.events.push(:declared_missing(node)) }
  if @now % @scenario.report_every == 0 { @send_orders(edit step) }
}

fn Cluster.send_orders(edit self, edit step: Step) {
  // No report that was written before a surplus was noticed can confirm a copy.
  claim every block, since in @coordinator.trimmer.noticed_in {
    (old @coordinator).trimmer.noticed_in.get(block) == since
      or is_unheard_of(since, old @machines, (old @coordinator).peers, old @network)
  }

  // Each deletion that's sent leaves enough confirmed copies and racks, on nodes that aren't quiet.
  claim every sent in @network.in_flight.items() {
    if sent.message is :orders(node, orders) and not (old @network).carries(sent.message) {
      every block in orders.deletions { can_lose(old @coordinator, block, node, @now) }
    }
  }

  outcome = @coordinator.run_round(@now)
  for decision in outcome.decisions { step.events.push(:decided(decision)) }
  for node, orders in outcome.orders { @network.send(@now, :orders(node, orders)) }
}
