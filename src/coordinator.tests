import ./layout { BlockSpec, NodeSpec }
import ./placement { BlockId, Need }

// Four nodes in four racks, and one block that needs two copies. A node is missing after 10 ticks.
fn four_nodes() -> Coordinator {
  layout = Layout {
    nodes: List.filled_by(4, rack => NodeSpec { name: "n{rack}", rack, transfer_limit: 1 }),
    blocks: [BlockSpec { name: "b", chunks: 1, need: Need { copies: 2, racks: 2 } }],
  }

  Coordinator.new(layout, 10)
}

// Delivers reports that were written after the latest orders arrived.
fn Coordinator.hear_from(edit self, now: Tick, holders: [NodeId], empty: [NodeId]) {
  for node in holders + empty {
    blocks: List<BlockId> = if holders.has(node) { [0] } else { [] }
    sequence = @peers[node].sequence + 1
    _ = @hear(Report { node, sequence, obeyed: @round, blocks: Set.of(blocks) }, now)
  }
}

fn transfer(source: NodeId, target: NodeId) -> Transfer {
  Transfer { block: 0, chunks: 1, source, target }
}

test "nothing is repaired until every node has reported or gone missing" {
  var coordinator = four_nodes()
  coordinator.hear_from(1, holders: [0], empty: [2, 3])
  expect coordinator.run_round(9).decisions.is_empty()

  outcome = coordinator.run_round(10)
  expect outcome.decisions == [:declared_missing(1), :started(transfer(0, 2), 1)]
  expect outcome.orders.map(orders => orders.transfers.size) == [1, 0, 1, 0]
}

test "a transfer is ordered in every round until its target reports the copy" {
  var coordinator = four_nodes()
  coordinator.hear_from(0, holders: [0], empty: [1, 2, 3])
  _ = coordinator.run_round(0)
  again = coordinator.run_round(1)
  expect again.decisions.is_empty() and again.orders[1].transfers == [transfer(0, 1)]

  coordinator.hear_from(2, holders: [1], empty: [])
  done = coordinator.run_round(2)
  expect done.decisions == [:finished(transfer(0, 1))]
  expect done.orders.all(orders => orders.transfers.is_empty())
}

test "a transfer whose target goes missing starts again elsewhere" {
  var coordinator = four_nodes()
  coordinator.hear_from(0, holders: [0], empty: [1, 2, 3])
  _ = coordinator.run_round(0)
  coordinator.hear_from(9, holders: [0], empty: [2, 3])
  expect coordinator.run_round(10).decisions
    == [:declared_missing(1), :canceled(transfer(0, 1)), :started(transfer(0, 2), 1)]
}

test "a repair is canceled when the missing copy returns" {
  var coordinator = four_nodes()
  coordinator.hear_from(9, holders: [0], empty: [2, 3])
  _ = coordinator.run_round(10)
  expect coordinator.hear(Report { node: 1, sequence: 1, obeyed: 0, blocks: Set.of([0]) }, 11)
  expect coordinator.run_round(11).decisions == [:canceled(transfer(0, 2))]
}
