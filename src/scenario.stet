// Reads a scenario: a layout, blocks and failures, written in JSON.
import json { Json }
import ./layout { BlockSpec, Layout, NodeSpec, Tick }
import ./network { Conditions }
import ./placement { Need, NodeId, Positive }
import ./room { Room }

pub type Action =
  | power_off
  | power_on
  | disconnect
  | reconnect
  | wipe
  | retire
  | resize(capacity: Positive)

// An event that names a rack becomes one of these for each of its nodes.
pub data Incident { at: Tick, action: Action, node: NodeId }

pub data Scenario {
  layout: Layout,
  placed_on: List<List<NodeId>>,  // Where each block starts.
  incidents: List<Incident>,      // In order of time.
  ticks: Positive,
  report_every: Positive,
  missing_after: Positive,
  network: Conditions,
  seed: Int,
}

pub data Invalid { message: Text }

// Names are printed as they are, so none may upset a table or a terminal.
type Name = Text where is_name(it), "must be one word of printable characters"

fn is_name(text: Str) -> Bool {
  not text.is_empty() and text.chars.all(c => not c.is_space() and not c.is_unsafe_to_print())
}

data ScenarioFile {
  racks: List<RackEntry>,
  blocks: List<BlockEntry>,
  events: List<EventEntry> = [],
  ticks: Positive,
  report_every: Positive = 5,
  missing_after: Positive = 20,
  transfer_limit: Positive = 2,
  transfer_limits: Map<Text, Positive> = Map(),
  capacity: Positive? = none,
  capacities: Map<Text, Int> = Map(),  // These are checked later, so as to name the node.
  network: Conditions = Conditions {},
  seed: Int = 1,
} where missing_after > report_every, "missing_after must be more than report_every"

data RackEntry { name: Name, nodes: List<Name> }

data BlockEntry {
  name: Name,
  on: List<Name>,
  size: Positive = 1,
  copies: Positive = 3,
  racks: Positive? = none,
}

type ActionName = power_off | power_on | disconnect | reconnect | wipe | retire | resize

data EventEntry {
  at: Tick,
  action: ActionName,
  node: Name? = none,
  rack: Name? = none,
  capacity: Positive? = none,
}

ScenarioFile is Json

pub spec fn is_in_order(incidents: [Incident]) -> Bool {
  every later in 0..incidents.size {
    every earlier in 0..later { incidents[earlier].at <= incidents[later].at }
  }
}

// A scenario with several mistakes is refused for the first that these steps come to.
pub fn parse(source: [u8]) -> Scenario {
  claim if succeeds { is_in_order(result.incidents) }

  file = json.decode_strict<ScenarioFile>(source) catch e { fail Invalid { message: "{e}" } }
  var roster = read_racks(file)
  roster.set_transfer_limits(file.transfer_limits)
  roster.set_capacities(file.capacities)

  _ = number("block", file.blocks.map(block => block.name))
  blocks = file.blocks.map(block => block_spec(block, roster.nodes.size, file.racks.size))
  placed_on = file.blocks.map(block => starting_nodes(block, roster))
  check_starting_room(roster.nodes, blocks, placed_on)

  incidents = read_events(file.events, file.ticks, roster)
  Scenario {
    layout: Layout { nodes: take roster.nodes, blocks },
    placed_on,
    incidents,
    ticks: file.ticks,
    report_every: file.report_every,
    missing_after: file.missing_after,
    network: file.network,
    seed: file.seed,
  }
}

// The nodes, and what it takes to find them by their own names or by their racks'.
data Roster {
  nodes: List<NodeSpec>,
  racks: List<List<NodeId>>,
  node_ids: Map<Text, Size>,
  rack_ids: Map<Text, Size>,
}

// Gives each node the common transfer limit and capacity.
fn read_racks(file: ScenarioFile) -> Roster {
  rack_ids = number("rack", file.racks.map(rack => rack.name))
  capacity: Room = if file.capacity is some(chunks) { :limited(chunks) } else { :unlimited }
  var nodes = List<NodeSpec>(), racks = List<List<NodeId>>()
  for rack, entry in file.racks {
    if entry.nodes.is_empty() { fail Invalid { message: "rack {entry.name} has no nodes" } }
    racks.push(List.filled_by(entry.nodes.size, at => NodeId(nodes.size + at)))
    for name in entry.nodes {
      nodes.push(NodeSpec { name, rack, transfer_limit: file.transfer_limit, capacity })
    }
  }

  node_ids = number("node", nodes.map(node => Name(node.name)))
  Roster { nodes, racks, node_ids, rack_ids }
}

fn Roster.find_node(self, name: Str, place: Str) -> NodeId {
  look_up("node", @node_ids, name, place)
}

fn Roster.set_transfer_limits(edit self, limits: Map<Text, Positive>) {
  for name, limit in limits {
    node = @find_node(name, "transfer_limits")
    @nodes[node].transfer_limit = limit
  }
}

fn Roster.set_capacities(edit self, capacities: Map<Text, Int>) {
  for name, chunks in capacities {
    node = @find_node(name, "capacities")
    if chunks < 1 {
      fail Invalid { message: "node {name} must have a capacity of at least 1" }
    }

    @nodes[node].capacity = :limited(chunks)
  }
}

fn number(kind: Str, names: [Name]) -> Map<Text, Size> {
  var ids = Map<Text, Size>()
  for id, name in names {
    if ids.put(name, id) is not none { fail Invalid { message: "two {kind}s are named {name}" } }
  }

  ids
}

fn look_up(kind: Str, ids: Map<Text, Size>, name: Str, place: Str) -> Size {
  ids.get(name) else fail Invalid { message: "{place} names an unknown {kind}, {name}" }
}

// Refuses a need that couldn't be met even with every node up.
fn block_spec(block: BlockEntry, node_count: Size, rack_count: Size) -> BlockSpec {
  need = Need { copies: block.copies, racks: block.racks else min(block.copies, 2) }
  needs = "block {block.name} needs"
  if need.racks > need.copies { fail Invalid { message: "{needs} more racks than copies" } }
  if need.copies > node_count {
    fail Invalid { message: "{needs} {need.copies} nodes, but the layout has {node_count}" }
  }

  if need.racks > rack_count {
    fail Invalid { message: "{needs} {need.racks} racks, but the layout has {rack_count}" }
  }

  BlockSpec { name: block.name, chunks: block.size, need }
}

fn starting_nodes(block: BlockEntry, roster: Roster) -> List<NodeId> {
  place = "block {block.name}"
  nodes = block.on.map(name => roster.find_node(name, place))
  if Set.of(nodes).size < nodes.size { fail Invalid { message: "{place} is on one node twice" } }
  nodes
}

fn check_starting_room(nodes: [NodeSpec], blocks: [BlockSpec], placed_on: [List<NodeId>]) {
  var free = nodes.map(node => node.capacity)
  for id, block in blocks {
    for node in placed_on[id] {
      if not free[node].fits(block.chunks) {
        fail Invalid { message: "node {nodes[node].name} starts with more than its capacity" }
      }

      free[node] = free[node].less(block.chunks)
    }
  }
}

fn read_events(events: [EventEntry], ticks: Positive, roster: Roster) -> List<Incident> {
  claim if succeeds { is_in_order(result) }

  var incidents = List<Incident>()
  for index, event in events {
    place = "events[{index}]"
    if event.at >= ticks {
      fail Invalid { message: "{place} is at tick {event.at}, but the last is {ticks - 1}" }
    }

    action = event.to_action(roster, place)
    for node in event.covered_nodes(roster, place) {
      incidents.push(Incident { at: event.at, action, node })
    }
  }

  incidents.sort_by(incident => incident.at)
  incidents
}

fn EventEntry.to_action(self, roster: Roster, place: Str) -> Action {
  if @capacity is not none and @action is not :resize {
    fail Invalid { message: "{place} has a capacity, but isn't a resize" }
  }

  match @action {
    :power_off => :power_off
    :power_on => :power_on
    :disconnect => :disconnect
    :reconnect => :reconnect
    :wipe => :wipe
    :retire => :retire
    :resize => @to_resize(roster, place)
  }
}

// A resize needs a new capacity, and each node that it covers needs an old one.
fn EventEntry.to_resize(self, roster: Roster, place: Str) -> Action {
  capacity = @capacity else fail Invalid { message: "{place} must have a capacity" }
  for id in @covered_nodes(roster, place) {
    node = roster.nodes[id]
    if node.capacity is :unlimited {
      fail Invalid { message: "{place} resizes node {node.name}, whose capacity is unlimited" }
    }
  }

  :resize(capacity)
}

fn EventEntry.covered_nodes(self, roster: Roster, place: Str) -> List<NodeId> {
  match (@node, @rack) {
    (some(name), none) => [roster.find_node(name, place)]
    (none, some(name)) => roster.racks[look_up("rack", roster.rack_ids, name, place)]
    else => fail Invalid { message: "{place} must name either a node or a rack" }
  }
}
