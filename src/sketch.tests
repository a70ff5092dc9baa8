// Writes the scenarios that tests give to the command. The fields are README.md's, and one that's
// none is left out of the JSON, so the program's own default applies.
import json { Json }

pub data Sketch {
  nodes: Text,  // As in "a1 b1 b2". A node's rack is named by its first letter.
  blocks: List<Block>,
  events: List<Event> = [],
  ticks: Int,
  transfer_limit: Int? = none,
  transfer_limits: List<(Text, Int)> = [],
  capacity: Int? = none,
  capacities: List<(Text, Int)> = [],
  report_every: Int? = none,
  missing_after: Int? = none,
  network: Network = fixed_delay(1),  // So that the ticks in a log can be worked out by hand.
  seed: Int? = none,
}

pub data Block { name: Text, on: List<Text>, size: Int?, copies: Int?, racks: Int? }

pub fn block(
  name: Str,
  on: Str,
  size: Int? = none,
  copies: Int? = none,
  racks: Int? = none,
) -> Block {
  Block { name, on: names(on), size, copies, racks }
}

pub data Event { at: Int, action: Text, node: Text?, rack: Text?, capacity: Int? }

pub fn event(
  at: Int,
  action: Str,
  node: Str? = none,
  rack: Str? = none,
  capacity: Int? = none,
) -> Event {
  Event { at, action, node, rack, capacity }
}

pub data Network {
  min_delay: Int? = none,
  max_delay: Int? = none,
  loss_percent: Int? = none,
  duplicate_percent: Int? = none,
}

pub const default_network = Network {}

pub fn fixed_delay(ticks: Int) -> Network { Network { min_delay: ticks, max_delay: ticks } }

fn names(words: Str) -> List<Text> { words.words().map(word => "{word}") }

data Rack { name: Text, nodes: List<Text> }

data File {
  racks: List<Rack>,
  blocks: List<Block>,
  events: List<Event>,
  ticks: Int,
  transfer_limit: Int?,
  transfer_limits: Map<Text, Int>,
  capacity: Int?,
  capacities: Map<Text, Int>,
  report_every: Int?,
  missing_after: Int?,
  network: Network,
  seed: Int?,
}

File is Json

pub fn Sketch.to_json(self) -> Text {
  by_rack = names(@nodes).group_by(node => "{node.first_bytes(1)}")
  json.encode(File {
    racks: by_rack.map((name, nodes) => Rack { name, nodes }),
    blocks: @blocks,
    events: @events,
    ticks: @ticks,
    transfer_limit: @transfer_limit,
    transfer_limits: Map.of_pairs(@transfer_limits),
    capacity: @capacity,
    capacities: Map.of_pairs(@capacities),
    report_every: @report_every,
    missing_after: @missing_after,
    network: @network,
    seed: @seed,
  })
}

test "racks come in the order of their nodes, and a default is left to the program" {
  sketch = Sketch {
    nodes: "b1 b2 a1",
    blocks: [block("x", on: "a1 b2")],
    events: [event(3, "wipe", rack: "b")],
    ticks: 9,
    network: default_network,
  }

  expect json.equals(
    sketch.to_json(),
    `{"racks": [{"name": "b", "nodes": ["b1", "b2"]}, {"name": "a", "nodes": ["a1"]}],`
      + `"blocks": [{"name": "x", "on": ["a1", "b2"]}],`
      + `"events": [{"at": 3, "action": "wipe", "rack": "b"}],`
      + `"ticks": 9, "transfer_limits": {}, "capacities": {}, "network": {}}`,
  )
}
