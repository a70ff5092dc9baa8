// Reads a scenario: a layout, blocks and failures, written in JSON.
import json { Json }
import ./layout { BlockSpec, Layout, NodeSpec, Tick }
import ./network { Conditions }
import ./placement { Need, NodeId, Positive }
import ./room { Room }

pub type Action =
  | power_off
  | power_on
  | disconnect
  | reconnect
  | wipe
  | retire
  | resize(capacity: Positive)

// An event that names a rack becomes one of these for each of its nodes.
pub data Incident { at: Tick, action: Action, node: NodeId }

pub data Scenario {
  layout: Layout,
  placed_on: List<List<NodeId>>,  // Where each block starts.
  incidents: List<Incident>,      // In order of time.
  ticks: Positive,
  report_every: Positive,
  missing_after: Positive,
  network: Conditions,
  seed: Int,
}

pub data Invalid { message: Text }

// Names are printed as they are, so none may upset a table or a terminal.
type Name = Text where is_name(it), "must be one word of printable characters"

fn is_name(text: Str) -> Bool {
  not text.is_empty() and text.chars.all(c => not c.is_space() and not c.is_unsafe_to_print())
}

data ScenarioFile {
  racks: List<RackEntry>,
  blocks: List<BlockEntry>,
  events: List<EventEntry> = [],
  ticks: Positive,
  report_every: Positive = 5,
  missing_after: Positive = 20,
  transfer_limit: Positive = 2,
  transfer_limits: Map<Text, Positive> = Map(),
  capacity: Positive? = none,
  capacities: Map<Text, Int> = Map(),  // `parse` checks these, so as to name the node.
  network: Conditions = Conditions {},
  seed: Int = 1,
} where missing_after > report_every, "missing_after must be more than report_every"

data RackEntry { name: Name, nodes: List<Name> }

data BlockEntry {
  name: Name,
  on: List<Name>,
  size: Positive = 1,
  copies: Positive = 3,
  racks: Positive? = none,
}

type ActionName = power_off | power_on | disconnect | reconnect | wipe | retire | resize

data EventEntry {
  at: Tick,
  action: ActionName,
  node: Name? = none,
  rack: Name? = none,
  capacity: Positive? = none,
}

ScenarioFile is Json

pub spec fn is_in_order(incidents: [Incident]) -> Bool {
  every later in 0..incidents.size {
    every earlier in 0..later { incidents[earlier].at <= incidents[later].at }
  }
}

pub fn parse(source: [u8]) -> Scenario {
  claim if succeeds { is_in_order(result.incidents) }

  file = json.decode_strict<ScenarioFile>(source) catch e { fail Invalid { message: "{e}" } }
  rack_ids = number("rack", file.racks.map(rack => rack.name))
  capacity: Room = if file.capacity is some(chunks) { :limited(chunks) } else { :unlimited }
  var nodes = List<NodeSpec>()
  for rack, entry in file.racks {
    if entry.nodes.is_empty() { fail Invalid { message: "rack {entry.name} has no nodes" } }
    for name in entry.nodes {
      nodes.push(NodeSpec { name, rack, transfer_limit: file.transfer_limit, capacity })
    }
  }

  node_ids = number("node", nodes.map(node => Name(node.name)))
  for name, limit in file.transfer_limits {
    nodes[look_up("node", node_ids, name, "transfer_limits")].transfer_limit = limit
  }

  for name, chunks in file.capacities {
    node = look_up("node", node_ids, name, "capacities")
    if chunks < 1 {
      fail Invalid { message: "node {name} must have a capacity of at least 1" }
    }

    nodes[node].capacity = :limited(chunks)
  }

  _ = number("block", file.blocks.map(block => block.name))
  blocks = file.blocks.map(block => block_spec(block, nodes.size, file.racks.size))
  placed_on = file.blocks.map(block => starting_nodes(block, node_ids))
  check_starting_room(nodes, blocks, placed_on)

  var incidents = List<Incident>()
  for index, event in file.events {
    place = "events[{index}]"
    if event.at >= file.ticks {
      fail Invalid { message: "{place} is at tick {event.at}, but the last is {file.ticks - 1}" }
    }

    action = event.to_action(place)
    covered: List<NodeId> = match (event.node, event.rack) {
      (some(name), none) => [look_up("node", node_ids, name, place)]
      (none, some(name)) => {
        rack = look_up("rack", rack_ids, name, place)
        file.racks[rack].nodes.map(member => node_ids[member])
      }
      else => fail Invalid { message: "{place} must name either a node or a rack" }
    }

    for node in covered {
      if action is :resize(_) and nodes[node].capacity is :unlimited {
        fail Invalid {
          message: "{place} resizes node {nodes[node].name}, whose capacity is unlimited",
        }
      }

      incidents.push(Incident { at: event.at, action, node })
    }
  }

  incidents.sort_by(incident => incident.at)
  Scenario {
    layout: Layout { nodes, blocks },
    placed_on,
    incidents,
    ticks: file.ticks,
    report_every: file.report_every,
    missing_after: file.missing_after,
    network: file.network,
    seed: file.seed,
  }
}

fn EventEntry.to_action(self, place: Str) -> Action {
  if @capacity is not none and @action is not :resize {
    fail Invalid { message: "{place} has a capacity, but isn't a resize" }
  }

  match @action {
    :power_off => :power_off
    :power_on => :power_on
    :disconnect => :disconnect
    :reconnect => :reconnect
    :wipe => :wipe
    :retire => :retire
    :resize => :resize(@capacity else fail Invalid { message: "{place} must have a capacity" })
  }
}

fn number(kind: Str, names: [Name]) -> Map<Text, Size> {
  var ids = Map<Text, Size>()
  for id, name in names {
    if ids.put(name, id) is not none { fail Invalid { message: "two {kind}s are named {name}" } }
  }

  ids
}

fn look_up(kind: Str, ids: Map<Text, Size>, name: Str, place: Str) -> Size {
  ids.get(name) else fail Invalid { message: "{place} names an unknown {kind}, {name}" }
}

// Refuses a need that couldn't be met even with every node up.
fn block_spec(block: BlockEntry, node_count: Size, rack_count: Size) -> BlockSpec {
  need = Need { copies: block.copies, racks: block.racks else min(block.copies, 2) }
  needs = "block {block.name} needs"
  if need.racks > need.copies { fail Invalid { message: "{needs} more racks than copies" } }
  if need.copies > node_count {
    fail Invalid { message: "{needs} {need.copies} nodes, but the layout has {node_count}" }
  }

  if need.racks > rack_count {
    fail Invalid { message: "{needs} {need.racks} racks, but the layout has {rack_count}" }
  }

  BlockSpec { name: block.name, chunks: block.size, need }
}

fn starting_nodes(block: BlockEntry, node_ids: Map<Text, Size>) -> List<NodeId> {
  place = "block {block.name}"
  nodes = block.on.map(name => look_up("node", node_ids, name, place))
  if Set.of(nodes).size < nodes.size { fail Invalid { message: "{place} is on one node twice" } }
  nodes
}

fn check_starting_room(nodes: [NodeSpec], blocks: [BlockSpec], placed_on: [List<NodeId>]) {
  var free = nodes.map(node => node.capacity)
  for id, block in blocks {
    for node in placed_on[id] {
      if not free[node].fits(block.chunks) {
        fail Invalid { message: "node {nodes[node].name} starts with more than its capacity" }
      }

      free[node] = free[node].less(block.chunks)
    }
  }
}
