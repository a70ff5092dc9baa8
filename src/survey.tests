import ./layout { BlockSpec, NodeSpec }
import ./messages { Report }
import ./placement { Need, NodeId }
import ./room { Room }

fn report(sequence: Size, blocks: [BlockId], capacity: Room = :limited(9)) -> Report {
  Report { node: 0, sequence, obeyed: 0, blocks: Set.of(blocks), capacity }
}

// Lists the nodes with a known copy, for each of two blocks.
fn holders(peers: [Peer]) -> List<List<NodeId>> {
  layout = Layout {
    nodes: peers.map(_ => NodeSpec { name: "node", rack: 0, transfer_limit: 1 }),
    blocks: List.filled(2, BlockSpec {
      name: "block",
      chunks: 1,
      need: Need { copies: 1, racks: 1 },
    }),
  }

  survey(layout, peers, now: 0, report_every: 5).blocks
    .map(block => block.copies.map(held => held.site.node))
}

test "each node's newest report says what it holds" {
  var peers = [Peer.new(), Peer.new(), Peer.new()]
  peers[0].hear(report(1, [0, 1]), 0)
  peers[2].hear(report(1, [0]), 0)
  expect holders(peers) == [[0, 2], [0]]

  peers[2].hear(report(3, [1]), 1)
  peers[2].hear(report(2, [0]), 2)
  expect holders(peers) == [[0], [0, 2]]
}

// The node starts with a capacity of 9, and the two blocks have 2 and 4 chunks.
fn room_of(peer: Peer) -> Room {
  layout = Layout {
    nodes: [NodeSpec { name: "node", rack: 0, transfer_limit: 1, capacity: :limited(9) }],
    blocks: [2, 4].map(chunks => BlockSpec {
      name: "b",
      chunks,
      need: Need { copies: 1, racks: 1 },
    }),
  }

  survey(layout, [peer], now: 0, report_every: 5).hosts[0].room
}

test "a deletion frees room only once it's reported" {
  var peer = Peer.new()
  peer.hear(report(1, [0, 1]), 0)
  peer.expect_deletion(1, 1)
  expect room_of(peer) == :limited(3)

  peer.hear(Report { ..report(2, [0]), obeyed: 1 }, 1)
  expect room_of(peer) == :limited(7)
}

test "room goes by the capacity in the newest report, and not the last to arrive" {
  var peer = Peer.new()
  capacity = each(2, 20)
  peer.hear(report(2, [0], :limited(capacity)), 0)
  peer.hear(report(1, [0]), 1)
  expect room_of(peer) == :limited(capacity - 2)
}

test "a silent node's copies don't count until a new report arrives" {
  var peers = [Peer.new()]
  peers[0].hear(report(1, [0]), 5)
  expect not peers[0].check_silence(14, 10) and holders(peers) == [[0], []]
  expect peers[0].check_silence(15, 10) and holders(peers) == [[], []]
  expect not peers[0].check_silence(16, 10)

  peers[0].hear(report(1, [0]), 17)
  expect holders(peers) == [[], []]

  peers[0].hear(report(2, [0]), 18)
  expect holders(peers) == [[0], []]
}
