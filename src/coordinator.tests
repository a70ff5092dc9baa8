import ./layout { BlockSpec, NodeSpec }
import ./placement { BlockId, Need }

// Four nodes in four racks, and one block that needs two copies. A node is missing after 10 ticks.
fn four_nodes() -> Coordinator {
  layout = Layout {
    nodes: List.filled_by(4, rack => NodeSpec { name: "n{rack}", rack, transfer_limit: 1 }),
    blocks: [BlockSpec { name: "b", chunks: 1, need: Need { copies: 2, racks: 2 } }],
  }

  Coordinator.new(layout, report_every: 5, missing_after: 10)
}

// Delivers reports that were written after the latest orders arrived.
fn Coordinator.hear_from(edit self, now: Tick, holders: [NodeId], empty: [NodeId]) {
  for node in holders + empty {
    blocks: List<BlockId> = if holders.has(node) { [0] } else { [] }
    sequence = @peers[node].sequence + 1
    capacity = @layout.nodes[node].capacity
    _ = @hear(Report { node, sequence, obeyed: @round, blocks: Set.of(blocks), capacity }, now)
  }
}

fn transfer(source: NodeId, target: NodeId) -> Transfer {
  Transfer { block: 0, chunks: 1, source, target }
}

test "nothing is repaired until every node has reported or gone missing" {
  var coordinator = four_nodes()
  coordinator.hear_from(1, holders: [0], empty: [2, 3])
  expect coordinator.check_silence(9).is_empty() and coordinator.run_round(9).decisions.is_empty()

  expect coordinator.check_silence(10) == [1]
  outcome = coordinator.run_round(10)
  expect outcome.decisions == [:started(transfer(0, 2), 1)]
  expect outcome.orders.map(orders => orders.transfers.size) == [1, 0, 1, 0]
}

test "a transfer is ordered in every round until its target reports the copy" {
  var coordinator = four_nodes()
  coordinator.hear_from(0, holders: [0], empty: [1, 2, 3])
  _ = coordinator.run_round(0)
  again = coordinator.run_round(0)
  expect again.decisions.is_empty() and again.orders[1].transfers == [transfer(0, 1)]

  coordinator.hear_from(2, holders: [1], empty: [])
  done = coordinator.run_round(2)
  expect done.decisions == [:finished(transfer(0, 1))]
  expect done.orders.all(orders => orders.transfers.is_empty())
}

test "a transfer whose target goes missing starts again elsewhere" {
  var coordinator = four_nodes()
  coordinator.hear_from(0, holders: [0], empty: [1, 2, 3])
  _ = coordinator.run_round(0)
  coordinator.hear_from(9, holders: [0], empty: [2, 3])
  expect coordinator.check_silence(10) == [1]
  expect coordinator.run_round(10).decisions
    == [:canceled(transfer(0, 1)), :started(transfer(0, 2), 1)]
}

test "a repair is canceled when the missing copy returns" {
  var coordinator = four_nodes()
  coordinator.hear_from(9, holders: [0], empty: [2, 3])
  expect coordinator.check_silence(10) == [1]
  _ = coordinator.run_round(10)
  expect coordinator.hear(
    Report { node: 1, sequence: 1, obeyed: 0, blocks: Set.of([0]), capacity: :unlimited },
    11,
  )
  expect coordinator.run_round(11).decisions == [:canceled(transfer(0, 2))]
}

test "a repeat of an old report doesn't bring a missing node back" {
  var coordinator = four_nodes()
  report = Report { node: 0, sequence: 1, obeyed: 0, blocks: Set.of([0]), capacity: :unlimited }
  _ = coordinator.hear(report, 0)
  expect coordinator.check_silence(10).has(0)
  expect not coordinator.hear(report, 11) and coordinator.peers[0].standing == :missing
}

test "a retiring node's copy is known, and is replaced all the same" {
  var coordinator = four_nodes()
  coordinator.hear_from(0, holders: [0, 1], empty: [2, 3])
  coordinator.retire(0)
  expect coordinator.run_round(0).decisions == [:started(transfer(0, 2), 2)]
}

fn Coordinator.next_trims(edit self, now: Tick) -> List<NodeId> {
  orders = @run_round(now).orders
  List.filled_by(4, node => NodeId(node)).filter(node => orders[node].deletions == [0])
}

// Nodes 0, 1 and 2 hold the block, and node 0 has just been told to delete it in round 2.
fn while_trimming() -> Coordinator {
  var coordinator = four_nodes()
  coordinator.hear_from(0, holders: [0, 1, 2], empty: [3])
  expect coordinator.next_trims(0).is_empty()
  coordinator.hear_from(1, holders: [0, 1, 2], empty: [3])
  expect coordinator.next_trims(1) == [0]
  coordinator
}

test "a copy that's being deleted doesn't count, though a late report lists it" {
  var coordinator = while_trimming()
  for now in 2..6 {
    _ = coordinator.hear(
      Report { node: 0, sequence: now + 1, obeyed: 1, blocks: Set.of([0]), capacity: :unlimited },
      now,
    )
    coordinator.hear_from(now, holders: [1, 2], empty: [3])
    expect coordinator.next_trims(now).is_empty()
  }

  coordinator.hear_from(6, holders: [1], empty: [2])
  expect coordinator.run_round(6).decisions == [:started(transfer(1, 2), 1)]
}

test "a deletion that was lost is decided again" {
  var coordinator = while_trimming()
  expect coordinator.next_trims(1).is_empty()
  coordinator.hear_from(2, holders: [0, 1, 2], empty: [3])
  expect coordinator.next_trims(2).is_empty()
  coordinator.hear_from(3, holders: [0, 1, 2], empty: [3])
  expect coordinator.next_trims(3) == [0]
}

test "a lost deletion isn't repeated once its copy has become the last" {
  var coordinator = while_trimming()
  expect coordinator.next_trims(1).is_empty()
  coordinator.hear_from(2, holders: [0], empty: [1, 2, 3])
  expect coordinator.run_round(2).decisions == [:started(transfer(0, 1), 1)]
}

test "a node that returns as the others fall silent keeps its copy" {
  var coordinator = four_nodes()
  coordinator.hear_from(0, holders: [1, 2], empty: [3])
  for now in 1..20 {
    coordinator.hear_from(now, holders: [0], empty: [3])
    _ = coordinator.check_silence(now)
    expect coordinator.next_trims(now).is_empty()
  }
}

test "a repeated or overtaken report doesn't end a node's quiet" {
  var coordinator = Coordinator.new(four_nodes().layout, report_every: 5, missing_after: 200)
  coordinator.hear_from(0, holders: [0, 1, 2], empty: [3])
  expect coordinator.next_trims(0).is_empty()
  report = Report { node: 2, sequence: 3, obeyed: 1, blocks: Set.of([0]), capacity: :unlimited }
  _ = coordinator.hear(report, 5)

  coordinator.hear_from(24, holders: [0, 1], empty: [3])
  _ = coordinator.hear(Report { ..report, sequence: each(2, 3) }, 24)
  expect coordinator.run_round(25).decisions.is_empty()

  coordinator.hear_from(29, holders: [2], empty: [])
  expect coordinator.next_trims(30) == [0]
}

test "a repair starts once neither end is quiet, and goes on when both are again" {
  var coordinator = Coordinator.new(four_nodes().layout, report_every: 5, missing_after: 200)
  coordinator.hear_from(0, holders: [0], empty: [1, 2, 3])
  coordinator.hear_from(80, holders: [], empty: [2])
  coordinator.hear_from(99, holders: [0], empty: [])
  expect coordinator.check_silence(100).is_empty()
  expect coordinator.run_round(100).decisions.is_empty()

  coordinator.hear_from(101, holders: [], empty: [3])
  expect coordinator.run_round(120).decisions.is_empty()

  coordinator.hear_from(121, holders: [0], empty: [3])
  expect coordinator.run_round(140).decisions == [:started(transfer(0, 3), 1)]
  expect coordinator.run_round(195).orders[3].transfers == [transfer(0, 3)]
}

test "no node is quiet when four times report_every is more than any tick" {
  last = Int.max_value()
  var coordinator =
    Coordinator.new(four_nodes().layout, report_every: last / 4 + 1, missing_after: last)
  coordinator.hear_from(0, holders: [0, 1, 2], empty: [3])
  expect coordinator.next_trims(0).is_empty()
  coordinator.hear_from(1, holders: [0, 1, 2], empty: [3])
  expect coordinator.next_trims(last) == [0]
}

test "a trim goes by the room that's left once the round's repairs are planned" {
  var layout = four_nodes().layout
  layout.blocks.push(BlockSpec { name: "big", chunks: 5, need: Need { copies: 2, racks: 2 } })
  for node, chunks in [7, 9, 8] { layout.nodes[node].capacity = :limited(chunks) }
  var coordinator = Coordinator.new(layout, report_every: 5, missing_after: 10)
  coordinator.hear_from(0, holders: [0, 1, 2], empty: [3])
  _ = coordinator.run_round(0)

  coordinator.hear_from(1, holders: [0, 1, 2], empty: [])
  _ = coordinator.hear(
    Report { node: 3, sequence: 2, obeyed: 1, blocks: Set.of([1]), capacity: :unlimited },
    1,
  )
  expect coordinator.run_round(5).decisions == [
    :started(Transfer { block: 1, chunks: 5, source: 3, target: 1 }, 1),
    :trimmed(Deletion { block: 0, node: 1 }),
  ]
}
