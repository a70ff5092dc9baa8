// Makes up small, violent scenarios. Delays can be far longer than a round, and nodes that are well
// are often taken for missing.
import random
import ./layout { BlockSpec, Layout, NodeSpec }
import ./network { Conditions, Percent }
import ./placement { Need, NodeId }
import ./scenario { Action, Incident, Scenario }

// A node comes back more often than it's retired, so that most storms leave something to repair.
const actions: List<Action> = [
  :power_off,
  :power_off,
  :power_on,
  :power_on,
  :power_on,
  :disconnect,
  :reconnect,
  :reconnect,
  :wipe,
  :retire,
]

pub fn storm(seed: Int) -> Scenario {
  var rng = random.new(seed), nodes = List<NodeSpec>()
  racks = rng.between(2, 4)
  for rack in 0..racks {
    for _ in 0..rng.between(1, 3) {
      nodes.push(NodeSpec { name: "n{nodes.size}", rack, transfer_limit: rng.between(1, 3) })
    }
  }

  ids = List.filled_by(nodes.size, id => NodeId(id))
  var blocks = List<BlockSpec>(), placed_on = List<List<NodeId>>()
  for id in 0..rng.between(1, 6) {
    copies = rng.between(1, min(3, nodes.size))
    need = Need { copies, racks: rng.between(1, min(copies, racks)) }
    blocks.push(BlockSpec { name: "b{id}", chunks: rng.between(1, 4), need })
    placed_on.push(rng.sample(ids, rng.between(1, nodes.size)))
  }

  ticks = 150
  var incidents = List<Incident>()
  for _ in 0..rng.below(16) {
    (at, action, struck) =
      (rng.below(ticks), actions[rng.below(actions.size)], rng.below(nodes.size))
    is_whole_rack = rng.below(4) == 0
    for node in ids {
      if node == struck or (is_whole_rack and nodes[node].rack == nodes[struck].rack) {
        incidents.push(Incident { at, action, node })
      }
    }
  }

  report_every = rng.between(1, 4)
  Scenario {
    layout: Layout { nodes, blocks },
    placed_on,
    incidents: incidents.sorted_by(incident => incident.at),
    ticks,
    report_every,
    missing_after: report_every + rng.between(2, 12),
    network: Conditions {
      max_delay: rng.between(1, 14),
      loss_percent: Percent(rng.below(40)),
      duplicate_percent: Percent(rng.below(40)),
    },
    seed,
  }
}

// A storm with more to repair, in which most disks are nearly full.
pub fn cramped_storm(seed: Int) -> Scenario {
  var made = storm(seed), rng = random.new(~seed)
  for id in 0..rng.between(4, 8) {
    need = Need { copies: 2, racks: rng.between(1, 2) }
    made.layout.blocks.push(BlockSpec { name: "c{id}", chunks: rng.between(1, 5), need })
    made.placed_on.push([rng.below(made.layout.nodes.size)])
  }

  var held = List.filled(made.layout.nodes.size, 0)
  for block, nodes in made.placed_on {
    for node in nodes { held[node] += made.layout.blocks[block].chunks }
  }

  for id, edit node in made.layout.nodes {
    if rng.below(8) > 0 { node.capacity = :limited(max(held[id] + rng.below(8), 1)) }
  }

  // A node has to wait only if a copy is canceled while the news that it finished is on its way.
  made.missing_after = made.report_every + rng.between(2, 4)
  delay = rng.between(1, 8)
  made.network = Conditions { ..made.network, min_delay: delay, max_delay: delay + rng.below(6) }
  made
}

// A cramped storm in which disks keep growing and shrinking, often by more than they can.
pub fn resizing_storm(seed: Int) -> Scenario {
  var made = cramped_storm(seed), rng = random.new(seed ^ 0x5555)
  for node, entry in made.layout.nodes {
    :limited(capacity) = entry.capacity else continue
    for _ in 0..rng.below(10) {
      action = Action.resize(max(capacity + rng.between(-8, 8), 1))
      made.incidents.push(Incident { at: rng.below(made.ticks), action, node })
    }
  }

  rng.shuffle(edit made.incidents)  // So a resize may come before or after a failure in its tick.
  made.incidents.sort_by(incident => incident.at)
  made
}
