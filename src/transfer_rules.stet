// What's true of every node's transfers at every moment, and of the orders that are on their way.
import ./cluster { Machine }
import ./layout { Layout }
import ./messages { Transfer }
import ./network { Message, Network }
import ./node { Node }
import ./placement { BlockId, NodeId }

pub spec fn is_full_size(layout: Layout, block: BlockId, chunks: Int) -> Bool {
  block < layout.blocks.size and chunks == layout.blocks[block].chunks
}

spec fn transfers_fit(layout: Layout, node: NodeId, transfers: [Transfer]) -> Bool {
  node < layout.nodes.size
    and transfers.size <= layout.nodes[node].transfer_limit
    and every transfer in transfers { is_full_size(layout, transfer.block, transfer.chunks) }
}

pub spec fn node_fits(layout: Layout, node: Node) -> Bool {
  transfers_fit(layout, node.id, node.transfers.keys())
    and every block, download in node.downloads { is_full_size(layout, block, download.chunks) }
}

pub spec fn message_fits(layout: Layout, message: Message) -> Bool {
  if message is :orders(node, orders) {
    transfers_fit(layout, node, orders.transfers)
  } else {
    true
  }
}

spec fn takes_part(machines: [Machine], id: NodeId, transfer: Transfer) -> Bool {
  id < machines.size and machines[id].node.transfers.has(transfer)
}

// Each new chunk is for one of its sender's own transfers, and is read from a finished copy.
pub spec fn are_chunks_allowed(machines: [Machine], before: Network, after: Network) -> Bool {
  every sent in after.in_flight.items() {
    before.carries(sent.message) or match sent.message {
      :request(chunk) => takes_part(machines, chunk.transfer.target, chunk.transfer)
      :reply(chunk) => {
        takes_part(machines, chunk.transfer.source, chunk.transfer)
          and machines[chunk.transfer.source].node.blocks.has(chunk.transfer.block)
      }
      :report(_) | :orders(_, _) => true
    }
  }
}
