// The rules that each storage node follows. A node decides nothing about placement: it carries out
// its latest orders, and reports what it holds.
import ./download { Download }
import ./layout { BlockSpec, room_left, total_size }
import ./messages { Chunk, Orders, Report, Round, Transfer }
import ./placement { BlockId, NodeId, Positive }
import ./room { Room }
import ./space { Space }

pub type Node {
  pub readonly id: NodeId,
  pub readonly capacity: Room,
  pub readonly specs: Frozen<List<BlockSpec>>,  // Where it looks up a block's size.

  // These are on the node's disks, and outlast a power cut.
  pub readonly blocks: Set<BlockId>,  // Finished copies only.
  pub readonly room: Room,            // What those leave of its capacity.
  pub readonly obeyed: Round = 0,
  pub readonly reports_written: Size = 0,

  // These are in its memory.
  pub readonly transfers: Set<Transfer> = Set(),
  pub readonly downloads: Map<BlockId, Download> = Map(),  // Its unfinished copies.

  // How many reports it had written when it was last wiped, or 0.
  pub readonly wiped_after: ProofOnly<Size> = proof_only(0),
}
  claim @wiped_after <= @reports_written
  claim every method except [wipe] { @wiped_after == old @wiped_after }

  // Its finished and unfinished copies never exceed its capacity.
  claim @capacity.holds(
    total_size(@specs.value, @blocks.keys()) + total_size(@specs.value, @downloads.keys())
  )
  claim @room.is_left_of(@capacity, total_size(@specs.value, @blocks.keys()))
  claim every method except [resize] { @capacity == old @capacity }
  claim every method { identical(@specs, old @specs) }

  // A node gains a chunk or a copy only by receiving a chunk.
  claim every method except [receive] {
    every block: BlockId {
      ((old @blocks).has(block) or not @blocks.has(block)) and every index: Size {
        (old self).has_chunk(block, index) or not @has_chunk(block, index)
      }
    }
  }

pub spec fn Node.has_chunk(self, block: BlockId, index: Size) -> Bool {
  @downloads.get(block) is some(download) and download.received.has(index)
}

// Whether its latest orders have it fetch a block that it lacks, from any source. An unfinished
// copy is running if they do, and canceled if they don't.
pub spec fn Node.is_told_to_fetch(self, block: BlockId) -> Bool {
  any transfer in @transfers.keys() {
    transfer.block == block and transfer.target == @id and not @blocks.has(block)
  }
}

pub spec fn Node.would_fit(self, unfinished: [BlockId], chunks: Int) -> Bool {
  total_size(@specs.value, @blocks.keys() + unfinished) <= chunks
}

pub fn Node.new(
  id: NodeId,
  capacity: Room,
  specs: Frozen<List<BlockSpec>>,
  take blocks: Set<BlockId>,
) -> Node {
  require room_left(capacity, specs.value, blocks.keys()).fits(0)

  room = room_left(capacity, specs.value, blocks.keys())
  Node { id, capacity, specs, blocks, room }
}

pub fn Node.report(edit self) -> Report {
  claim result.node == @id and result.blocks == @blocks and result.obeyed == @obeyed
  claim result.capacity == @capacity
  claim result.sequence == @reports_written == old @reports_written + 1
  claim identical(self, Node { ..old self, reports_written: @reports_written })

  @reports_written += 1
  Report {
    node: @id,
    sequence: @reports_written,
    obeyed: @obeyed,
    blocks: @blocks,
    capacity: @capacity,
  }
}

// Returns the blocks that it deleted. Orders that were overtaken or repeated are ignored, so once a
// node has reported a round, no deletion from that round or before can still happen.
pub fn Node.obey(edit self, orders: Orders) -> List<BlockId> {
  claim if orders.round <= old @obeyed {
    identical(self, old self)
  } else {
    @obeyed == orders.round and @transfers == Set.of(orders.transfers)
  }

  claim if orders.round > old @obeyed {
    every block: BlockId {
      @blocks.has(block) == ((old @blocks).has(block) and not orders.deletions.has(block))
    }
  }

  // A canceled transfer's chunks are kept. Otherwise a long copy would never finish on a network
  // so uneven that healthy nodes are often taken for missing.
  claim identical(@downloads, old @downloads)

  if orders.round <= @obeyed { return [] }
  @obeyed = orders.round
  @transfers = Set.of(orders.transfers)

  var deleted = List<BlockId>()
  for block in orders.deletions {
    if not @blocks.swap_remove(block) { continue }
    @room = @room.more(@specs.value[block].chunks)
    deleted.push(block)
  }

  deleted
}

fn Node.is_fetching(self, transfer: Transfer) -> Bool {
  transfer.target == @id and @transfers.has(transfer) and not @blocks.has(transfer.block)
}

fn Node.is_waiting(self, transfer: Transfer) -> Bool {
  @is_fetching(transfer) and not @downloads.has(transfer.block)
}

fn Node.to_fetch(self) -> Set<BlockId> {
  claim every block: BlockId { result.has(block) == @is_told_to_fetch(block) }

  Set.of(
    @transfers.keys().filter(transfer => @is_fetching(transfer)).map(transfer => transfer.block)
  )
}

// The size of its finished and running copies.
spec fn Node.used_without_canceled(self, to_fetch: Set<BlockId>) -> Int {
  total_size(@specs.value, @blocks.keys())
    + total_size(@specs.value, @downloads.keys().filter(block => to_fetch.has(block)))
}

// Begins each copy that it can make room for, in the order they were started.
fn Node.begin_copies(edit self) {
  claim identical(self, Node { ..old self, downloads: @downloads })
  claim every block, download in @downloads {
    identical((old @downloads).get(block), some(download)) or any transfer in @transfers.keys() {
      transfer.block == block
        and transfer.chunks == download.chunks
        and download.received.is_empty()
    }
  }

  // A canceled copy never keeps another waiting, and no other kind is dropped.
  spec to_fetch = (old self).to_fetch()
  claim every transfer in @transfers.keys() {
    if @is_waiting(transfer) {
      not @capacity.holds(
        @used_without_canceled(to_fetch) + total_size(@specs.value, [transfer.block])
      )
    }
  }

  claim every block, download in old @downloads {
    if to_fetch.has(block) { identical(@downloads.get(block), some(download)) }
  }

  if not @transfers.any(transfer => @is_waiting(transfer)) { return }
  var space = Space.new(@room, @specs.value, @downloads.keys(), @to_fetch())
  transfers = @transfers.keys()
  for at, transfer in transfers {
    invariant every block, download in @downloads {
      identical((old @downloads).get(block), some(download)) or any each in transfers {
        each.block == block and each.chunks == download.chunks and download.received.is_empty()
      }
    }

    invariant every block, download in old @downloads {
      if to_fetch.has(block) { identical(@downloads.get(block), some(download)) }
    }

    invariant space.free.is_left_of(@room, total_size(@specs.value, @downloads.keys()))
    invariant space.free_without_canceled.is_left_of(@capacity, @used_without_canceled(to_fetch))
    invariant space.free.holds(0)
    invariant every earlier in transfers[..at] {
      if @is_waiting(earlier) {
        not space.free_without_canceled.holds(total_size(@specs.value, [earlier.block]))
      }
    }

    chunks = @specs.value[transfer.block].chunks
    if not @is_waiting(transfer) or not space.make_room(edit @downloads, chunks) { continue }

    spec others = @downloads.keys()
    @downloads[transfer.block] = Download.new(transfer.chunks)
    prove @downloads.keys() == others + [transfer.block]
    space.add_running_copy(chunks)
  }
}

// Called once a tick. Asks for one chunk of each copy that this node is fetching and has room for.
pub fn Node.requests(edit self) -> List<Chunk> {
  claim identical(self, Node { ..old self, downloads: @downloads })
  claim every request in result {
    @transfers.has(request.transfer) and request.transfer.target == @id
  }

  @begin_copies()
  var requests = List<Chunk>()
  for transfer in @transfers {
    if not @is_fetching(transfer) { continue }
    edit download = @downloads.get(transfer.block) else continue
    requests.push(Chunk { transfer, index: download.next_request() })
  }

  requests
}

// A node sends only from a finished copy, and only for a transfer in its own orders.
pub fn Node.will_send(self, request: Chunk) -> Bool {
  claim if result {
    @transfers.has(request.transfer) and @blocks.has(request.transfer.block)
  }

  transfer = request.transfer
  transfer.source == @id and @transfers.has(transfer) and @blocks.has(transfer.block)
}

// Returns true if this chunk finished a copy.
pub fn Node.receive(edit self, chunk: Chunk) -> Bool {
  claim every block: BlockId {
    @blocks.has(block) == ((old @blocks).has(block) or (result and block == chunk.transfer.block))
  }

  claim every block: BlockId {
    every index: Size {
      if @has_chunk(block, index) {
        (old self).has_chunk(block, index)
          or (block == chunk.transfer.block and index == chunk.index)
      }
    }
  }

  claim (old @transfers).has(chunk.transfer) or identical(self, old self)

  // An unfinished copy never joins the inventory.
  claim if result {
    (old @downloads).get(chunk.transfer.block) is some(download)
      and every index in 0..download.chunks { index == chunk.index or download.received.has(index) }
  }

  if not @is_fetching(chunk.transfer) { return false }
  block = chunk.transfer.block
  edit download = @downloads.get(block) else return false
  download.receive(chunk.index)
  if not download.is_finished() { return false }

  @downloads.swap_remove(block)
  @blocks.add(block)
  @room = @room.less(@specs.value[block].chunks)
  true
}

pub fn Node.lose_power(edit self) {
  claim identical(@blocks, old @blocks) and @transfers.is_empty() and @downloads.is_empty()
  claim @obeyed == old @obeyed and @reports_written == old @reports_written

  @transfers.clear()
  @downloads.clear()
}

// The data disk is replaced with an empty one. The node's two counters are kept elsewhere.
pub fn Node.wipe(edit self) {
  claim @blocks.is_empty() and @downloads.is_empty()
  claim @obeyed == old @obeyed and @reports_written == old @reports_written
  claim @wiped_after == @reports_written

  @wiped_after = proof_only(@reports_written)
  @blocks.clear()
  @room = @capacity
  @downloads.clear()
}

// Returns false if its finished and running copies wouldn't fit.
pub fn Node.resize(edit self, chunks: Positive) -> Bool {
  spec unfinished = (old @downloads).keys()
  spec running = unfinished.filter(block => (old self).is_told_to_fetch(block))
  claim result == (old self).would_fit(running, chunks)
  claim if result {
    identical(self, Node {
      ..old self,
      capacity: :limited(chunks),
      room: @room,
      downloads: @downloads,
    })
  } else {
    identical(self, old self)
  }

  claim if (old self).would_fit(unfinished, chunks) { identical(@downloads, old @downloads) }
  claim if result and not (old self).would_fit(unfinished, chunks) { @downloads.keys() == running }

  // A copy that isn't canceled is never dropped, and loses no chunk.
  claim every block, download in old @downloads {
    if (old self).is_told_to_fetch(block) { identical(@downloads.get(block), some(download)) }
  }

  room = room_left(:limited(chunks), @specs.value, @blocks.keys())
  var space = Space.new(room, @specs.value, @downloads.keys(), @to_fetch())
  if not space.make_room(edit @downloads, 0) { return false }
  @capacity = :limited(chunks)
  @room = room
  true
}
