const sample = """
  \{
    "racks": [\{"name": "east", "nodes": ["e1", "e2"]}, \{"name": "west", "nodes": ["w1"]}],
    "transfer_limits": \{"w1": 5},
    "blocks": [\{"name": "logs", "size": 4, "copies": 2, "on": ["w1", "e1"]}],
    "events": [
      \{"at": 9, "action": "wipe", "node": "w1"},
      \{"at": 3, "action": "power_off", "rack": "east"}
    ],
    "ticks": 10
  }
  """

test "names become numbers, defaults are filled in and events are put in order" {
  expect parse(sample) == Scenario {
    layout: Layout {
      nodes: [
        NodeSpec { name: "e1", rack: 0, transfer_limit: 2 },
        NodeSpec { name: "e2", rack: 0, transfer_limit: 2 },
        NodeSpec { name: "w1", rack: 1, transfer_limit: 5 },
      ],
      blocks: [BlockSpec { name: "logs", chunks: 4, need: Need { copies: 2, racks: 2 } }],
    },
    placed_on: [[2, 0]],
    incidents: [
      Incident { at: 3, action: :power_off, node: 0 },
      Incident { at: 3, action: :power_off, node: 1 },
      Incident { at: 9, action: :wipe, node: 2 },
    ],
    ticks: 10,
    report_every: 5,
    missing_after: 20,
    network: Conditions {},
    seed: 1,
  }
}

test "events in the same tick keep their order" {
  on = ("power_on", Action.power_on)
  off = ("power_off", Action.power_off)
  (first, second) = each((on, off), (off, on))
  events = sample.replace("power_off", second.0).replace("wipe", first.0)
  expect parse(events.replace(`"at": 9`, `"at": 3`)).incidents.map(incident => incident.action)
    == [first.1, second.1, second.1]
}

fn refusal_of(source: Str) -> Text {
  _ = parse(source) catch e { return e.message }
  "accepted"
}

// Returns why the sample is refused after one edit.
fn refusal(from: Str, to: Str) -> Text { refusal_of(sample.replace(from, to)) }

test "names are unique, known and printable" {
  expect refusal(`"west"`, `"east"`) == "two racks are named east"
  expect refusal(`"e2"`, `"w1"`) == "two nodes are named w1"
  expect refusal(`"blocks": [`, `"blocks": [{"name": "logs", "on": []},`)
    == "two blocks are named logs"
  expect refusal(`"w1", "e1"`, `"x"`) == "block logs names an unknown node, x"
  expect refusal(`"w1": 5`, `"x": 5`) == "transfer_limits names an unknown node, x"
  expect refusal(`"rack": "east"`, `"rack": "e1"`) == "events[1] names an unknown rack, e1"
  expect refusal("logs", each("", "a b", `a\u001b`))
    == `"blocks[0].name": must be one word of printable characters`
}

test "a block's need has to be possible" {
  expect refusal(`"copies": 2`, `"copies": 4`) == "block logs needs 4 nodes, but the layout has 3"
  expect refusal(`"copies": 2`, `"racks": 3`) == "block logs needs 3 racks, but the layout has 2"
  expect refusal(`"copies": 2`, `"copies": 1, "racks": 2`)
    == "block logs needs more racks than copies"
  expect refusal(`"w1", "e1"`, `"e1", "e1"`) == "block logs is on one node twice"
  expect refusal(`["w1"]`, "[]") == "rack west has no nodes"
}

test "an event has one subject, and happens during the run" {
  expect refusal(`, "node": "w1"`, each("", `, "node": "w1", "rack": "west"`))
    == "events[0] must name either a node or a rack"
  expect refusal(`"at": 9`, `"at": 10`) == "events[0] is at tick 10, but the last is 9"
}

test "numbers are in range, and a misspelled field isn't ignored" {
  expect refusal(`"size": 4`, `"size": 0`) == `"blocks[0].size": must be at least 1`
  expect refusal(`"size"`, `"sise"`)
    == `"blocks[0]": line 4: sise isn't allowed here. Did you mean size?`
  expect refusal(`"ticks"`, `"missing_after": 5, "ticks"`)
    == "missing_after must be more than report_every"
  expect refusal(`"ticks"`, `"network": {"min_delay": 3}, "ticks"`)
    == `"network": min_delay is above max_delay`
}

fn capacities(fields: Str) -> List<Room> {
  parse(sample.replace(`"ticks"`, "{fields}, \"ticks\"")).layout.nodes.map(node => node.capacity)
}

test "a node has its own capacity, or else the common one, or else is unlimited" {
  expect capacities(`"capacity": 4`) == [:limited(4), :limited(4), :limited(4)]
  expect capacities(`"capacities": {"e2": 1}`) == [:unlimited, :limited(1), :unlimited]
  expect capacities(`"capacities": {"e1": 9, "w1": 4}, "capacity": 1`)
    == [:limited(9), :limited(1), :limited(4)]
}

test "a capacity is at least 1, is for a known node and holds what the node starts with" {
  expect refusal(`"ticks"`, `"capacity": 0, "ticks"`) == `"capacity": must be at least 1`
  expect refusal(`"ticks"`, `"capacities": {"e2": 0}, "ticks"`)
    == "node e2 must have a capacity of at least 1"
  expect refusal(`"ticks"`, `"capacities": {"x": 9}, "ticks"`)
    == "capacities names an unknown node, x"
  expect refusal(`"ticks"`, `"capacities": {"e1": 3}, "ticks"`)
    == "node e1 starts with more than its capacity"
}

test "a resize has a capacity of at least 1, and no other action has one" {
  expect refusal(`"wipe"`, each(`"resize"`, `"resize", "capacity": null`))
    == "events[0] must have a capacity"
  expect refusal(`"wipe"`, `"resize", "capacity": ` + each("0", "-1"))
    == `"events[0].capacity": must be at least 1`
  other = each(ActionName.all.filter(action => action != :resize))
  expect refusal(`"wipe"`, "\"{other.name}\", \"capacity\": 9")
    == "events[0] has a capacity, but isn't a resize"
}

test "a resize covers only nodes that have a capacity" {
  expect refusal(`"wipe"`, `"resize", "capacity": 9`)
    == "events[0] resizes node w1, whose capacity is unlimited"
  resize = `"events": [{"at": 0, "action": "resize", "rack": "east", "capacity": 1},`
  expect refusal(`"events": [`, `"capacities": {"e1": 4}, ` + resize)
    == "events[0] resizes node e2, whose capacity is unlimited"
  expect refusal(`"events": [`, `"capacities": {"e1": 4, "e2": 4}, ` + resize) == "accepted"
}

test "starting blocks whose total would overflow fit only on an unlimited node" {
  huge = `"blocks": [{"name": "huge", "size": 9223372036854775807, "on": ["e1"]},`
  expect refusal(`"blocks": [`, huge) == "accepted"
  expect refusal(`"blocks": [`, `"capacity": 9223372036854775807, ` + huge)
    == "node e1 starts with more than its capacity"
}

const full_of_mistakes = """
  \{
    "ticks": 10,
    "events": [
      \{"at": 10, "action": "resize", "node": "n9", "rack": "r9"},
      \{"at": 11, "action": "wipe", "node": "n8", "capacity": 7}
    ],
    "blocks": [
      \{"name": "x", "size": 5, "copies": 2, "on": ["e1", "n7"]},
      \{"name": "x", "on": [], "copies": 9}
    ],
    "capacities": \{"e1": 0, "n6": 0},
    "transfer_limits": \{"n5": 1},
    "racks": [\{"name": "east", "nodes": ["e1", "e1"]}, \{"name": "east", "nodes": []}]
  }
  """

test "of several mistakes, the same one is always refused first" {
  // Each row has a refusal, and the edit that gets past it.
  steps = [
    ("two racks are named east", `"east", "nodes": []`, `"west", "nodes": []`),
    ("rack west has no nodes", `"nodes": []`, `"nodes": ["w1"]`),
    ("two nodes are named e1", `"e1", "e1"`, `"e1", "e2"`),
    ("transfer_limits names an unknown node, n5", "n5", "e1"),
    ("node e1 must have a capacity of at least 1", `"e1": 0`, `"e1": 4`),
    ("capacities names an unknown node, n6", `"n6": 0`, `"e2": 1`),
    ("two blocks are named x", `"x", "on"`, `"y", "on"`),
    ("block y needs 9 nodes, but the layout has 3", `"copies": 9`, `"copies": 1`),
    ("block x names an unknown node, n7", "n7", "w1"),
    ("node e1 starts with more than its capacity", `"size": 5`, `"size": 4`),
    ("events[0] is at tick 10, but the last is 9", `"at": 10`, `"at": 9`),
    ("events[0] must have a capacity", `"resize"`, `"resize", "capacity": 8`),
    ("events[0] must name either a node or a rack", `"node": "n9", `, ""),
    ("events[0] names an unknown rack, r9", "r9", "west"),
    ("events[0] resizes node w1, whose capacity is unlimited", `"rack": "west"`, `"rack": "east"`),
    ("events[1] is at tick 11, but the last is 9", `"at": 11`, `"at": 1`),
    ("events[1] has a capacity, but isn't a resize", `, "capacity": 7`, ""),
    ("events[1] names an unknown node, n8", "n8", "w1"),
  ]

  var source: Text = full_of_mistakes
  for (message, from, to) in steps {
    expect refusal_of(source) == message
    source = source.replace(from, to)
  }

  expect refusal_of(source) == "accepted"
}

test "damaged input is read or refused, and never panics" (position: u16, new_byte: u8?) {
  var input = copy sample.bytes
  index = Int(position) % input.size
  if new_byte is some(byte) { input[index] = byte } else { input.truncate(index) }
  _ = parse(input) catch e {
    expect not e.message.is_empty()
    return
  }
}
