// What's true of every node's transfers at every moment, and of the orders that are on their way.
import ./layout { Layout }
import ./messages { Transfer }
import ./network { Message }
import ./node { Node }
import ./placement { BlockId, NodeId }

pub spec fn is_full_size(layout: Layout, block: BlockId, chunks: Int) -> Bool {
  block < layout.blocks.size and chunks == layout.blocks[block].chunks
}

spec fn transfers_fit(layout: Layout, node: NodeId, transfers: [Transfer]) -> Bool {
  node < layout.nodes.size
    and transfers.size <= layout.nodes[node].transfer_limit
    and every transfer in transfers { is_full_size(layout, transfer.block, transfer.chunks) }
}

pub spec fn node_fits(layout: Layout, node: Node) -> Bool {
  transfers_fit(layout, node.id, node.transfers.keys())
    and every block, download in node.downloads { is_full_size(layout, block, download.chunks) }
}

pub spec fn message_fits(layout: Layout, message: Message) -> Bool {
  if message is :orders(node, orders) {
    transfers_fit(layout, node, orders.transfers)
  } else {
    true
  }
}
