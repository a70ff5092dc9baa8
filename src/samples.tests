// A small scenario for tests to vary.
import ./placement { NodeId, Positive }
import ./layout { Tick }
import ./scenario { Action, Incident, Scenario }

const three_racks = """
  \{
    "racks": [
      \{"name": "a", "nodes": ["a1", "a2"]},
      \{"name": "b", "nodes": ["b1", "b2"]},
      \{"name": "c", "nodes": ["c1", "c2"]}
    ],
    "blocks": [\{"name": "x", "copies": 2, "on": ["a1", "b1"]}],
    "ticks": 200
  }
  """

// Three racks of two nodes, and one block on nodes 0 and 2 that needs two copies in two racks.
pub fn one_block(incidents: [(Tick, Action, NodeId)], size: Positive = 3) -> Scenario {
  var made = scenario.parse(three_racks)
  made.layout.blocks[0].chunks = size
  made.incidents = incidents.map(((at, action, node)) => Incident { at, action, node })
  made
}
