// The rules that each storage node follows. A node decides nothing about placement: it carries out
// its latest orders, and reports what it holds.
import ./download { Download }
import ./messages { Chunk, Orders, Report, Round, Transfer }
import ./placement { BlockId, NodeId }

pub type Node {
  pub readonly id: NodeId,

  // These are on the node's disks, and outlast a power cut.
  pub readonly blocks: Set<BlockId>,  // Finished copies only.
  pub readonly obeyed: Round = 0,
  pub readonly reports_written: Size = 0,

  // These are in its memory.
  pub readonly transfers: Set<Transfer> = Set(),
  pub readonly downloads: Map<BlockId, Download> = Map(),

  // How many reports it had written when it was last wiped, or 0.
  pub readonly wiped_after: ProofOnly<Size> = proof_only(0),
}
  claim @wiped_after <= @reports_written
  claim every method except [wipe] { @wiped_after == old @wiped_after }

  // A node gains a chunk or a copy only by receiving a chunk.
  claim every method except [receive] {
    every block: BlockId {
      ((old @blocks).has(block) or not @blocks.has(block)) and every index: Size {
        (old self).has_chunk(block, index) or not @has_chunk(block, index)
      }
    }
  }

pub spec fn Node.has_chunk(self, block: BlockId, index: Size) -> Bool {
  @downloads.get(block) is some(download) and download.received.has(index)
}

pub fn Node.new(id: NodeId, blocks: [BlockId]) -> Node { Node { id, blocks: Set.of(blocks) } }

pub fn Node.report(edit self) -> Report {
  claim result.node == @id and result.blocks == @blocks and result.obeyed == @obeyed
  claim result.sequence == @reports_written == old @reports_written + 1
  claim identical(self, Node { ..old self, reports_written: @reports_written })

  @reports_written += 1
  Report { node: @id, sequence: @reports_written, obeyed: @obeyed, blocks: @blocks }
}

// Returns the blocks that it deleted. Orders that were overtaken or repeated are ignored, so once a
// node has reported a round, no deletion from that round or before can still happen.
pub fn Node.obey(edit self, orders: Orders) -> List<BlockId> {
  claim if orders.round <= old @obeyed {
    identical(self, old self)
  } else {
    @obeyed == orders.round and @transfers == Set.of(orders.transfers)
  }

  claim if orders.round > old @obeyed {
    every block: BlockId {
      @blocks.has(block) == ((old @blocks).has(block) and not orders.deletions.has(block))
    }
  }

  // A canceled transfer's chunks are kept. Otherwise a long copy would never finish on a network
  // so uneven that healthy nodes are often taken for missing.
  claim identical(@downloads, old @downloads)

  if orders.round <= @obeyed { return [] }
  @obeyed = orders.round
  @transfers = Set.of(orders.transfers)

  var deleted = List<BlockId>()
  for block in orders.deletions {
    if @blocks.swap_remove(block) { deleted.push(block) }
  }

  deleted
}

fn Node.is_fetching(self, transfer: Transfer) -> Bool {
  transfer.target == @id and @transfers.has(transfer) and not @blocks.has(transfer.block)
}

// Called once a tick. Asks for one chunk of each copy that this node is fetching.
pub fn Node.requests(edit self) -> List<Chunk> {
  claim identical(self, Node { ..old self, downloads: @downloads })
  claim every request in result {
    @transfers.has(request.transfer) and request.transfer.target == @id
  }

  var requests = List<Chunk>()
  for transfer in @transfers {
    if not @is_fetching(transfer) { continue }
    edit download = @downloads.get_or_insert(transfer.block, Download.new(transfer.chunks))
    requests.push(Chunk { transfer, index: download.next_request() })
  }

  requests
}

// A node sends only from a finished copy, and only for a transfer in its own orders.
pub fn Node.will_send(self, request: Chunk) -> Bool {
  claim if result {
    @transfers.has(request.transfer) and @blocks.has(request.transfer.block)
  }

  transfer = request.transfer
  transfer.source == @id and @transfers.has(transfer) and @blocks.has(transfer.block)
}

// Returns true if this chunk finished a copy.
pub fn Node.receive(edit self, chunk: Chunk) -> Bool {
  claim every block: BlockId {
    @blocks.has(block) == ((old @blocks).has(block) or (result and block == chunk.transfer.block))
  }

  claim every block: BlockId {
    every index: Size {
      if @has_chunk(block, index) {
        (old self).has_chunk(block, index)
          or (block == chunk.transfer.block and index == chunk.index)
      }
    }
  }

  claim (old @transfers).has(chunk.transfer) or identical(self, old self)

  // An unfinished copy never joins the inventory.
  claim if result {
    (old @downloads).get(chunk.transfer.block) is some(download)
      and every index in 0..download.chunks { index == chunk.index or download.received.has(index) }
  }

  if not @is_fetching(chunk.transfer) { return false }
  block = chunk.transfer.block
  edit download = @downloads.get(block) else return false
  download.receive(chunk.index)
  if not download.is_finished() { return false }

  @downloads.swap_remove(block)
  @blocks.add(block)
  true
}

pub fn Node.lose_power(edit self) {
  claim identical(@blocks, old @blocks) and @transfers.is_empty() and @downloads.is_empty()
  claim @obeyed == old @obeyed and @reports_written == old @reports_written

  @transfers.clear()
  @downloads.clear()
}

// The data disk is replaced with an empty one. The node's two counters are kept elsewhere.
pub fn Node.wipe(edit self) {
  claim @blocks.is_empty() and @downloads.is_empty()
  claim @obeyed == old @obeyed and @reports_written == old @reports_written
  claim @wiped_after == @reports_written

  @wiped_after = proof_only(@reports_written)
  @blocks.clear()
  @downloads.clear()
}
