import ./placement { Need }

const transfer = Transfer { block: 7, chunks: 2, source: 0, target: 1 }

fn chunk(index: Size) -> Chunk { Chunk { transfer, index } }

fn to_copy(round: Round) -> Orders { Orders { round, transfers: [transfer], deletions: [] } }

fn to_delete(round: Round, block: BlockId) -> Orders {
  Orders { round, transfers: [], deletions: [block] }
}

// Blocks 0 to 3 have one chunk more than their numbers, and the rest have two.
fn new_node(id: NodeId, blocks: [BlockId], capacity: Room = :unlimited) -> Node {
  specs = [1, 2, 3, 4, 2, 2, 2, 2, 2].map(chunks => BlockSpec {
    name: "b",
    chunks,
    need: Need { copies: 1, racks: 1 },
  })

  Node.new(id, capacity, Frozen.of(specs), Set.of(blocks))
}

// Returns the transfer's target, once it has the second of the two chunks.
fn halfway() -> Node {
  var target = new_node(1, [])
  _ = target.obey(to_copy(1))
  expect target.requests() == [chunk(0)] and target.requests() == [chunk(1)]
  expect not target.receive(chunk(1))
  target
}

test "a copy is reported only when its last chunk has arrived" {
  var target = halfway()
  expect not target.receive(chunk(1))
  expect target.report().blocks.is_empty()
  expect target.receive(chunk(0))
  expect target.report()
    == Report { node: 1, sequence: 2, obeyed: 1, blocks: Set.of([7]), capacity: :unlimited }
  expect target.requests().is_empty() and not target.receive(chunk(0))
}

test "progress is kept while the orders still list the transfer" {
  var target = halfway()
  _ = target.obey(to_copy(2))
  expect target.receive(chunk(0))
}

test "a canceled copy stops, and goes on from where it was if it's ordered again" {
  var target = halfway()
  _ = target.obey(Orders { round: 2, transfers: [], deletions: [] })
  expect not target.receive(chunk(0)) and target.requests().is_empty()
  expect target.report().blocks.is_empty()

  _ = target.obey(to_copy(3))
  expect target.requests() == [chunk(0)]
  expect target.receive(chunk(0))
}

type Interruption = power_cut | wiped

test "an interrupted copy starts again" {
  var target = halfway()
  match each(Interruption.all) {
    :power_cut => target.lose_power()
    :wiped => target.wipe()
  }

  expect not target.receive(chunk(0))
  _ = target.obey(to_copy(3))
  expect target.requests() == [chunk(0)]
  expect not target.receive(chunk(0))
  expect target.receive(chunk(1))
}

test "a source sends only what it holds and was told to send" {
  var source = new_node(0, [7])
  expect not source.will_send(chunk(0))
  _ = source.obey(to_copy(1))
  expect source.will_send(chunk(0)) and source.requests().is_empty()
  source.wipe()
  expect not source.will_send(chunk(0))
}

test "a deletion that was overtaken is ignored, even after a power cut" {
  var node = new_node(0, [7, 8])
  expect node.obey(to_delete(2, 8)) == [8]
  node.lose_power()
  expect node.obey(to_delete(each(1, 2), 7)).is_empty()
  expect node.blocks == Set.of([7])
}

// Orders the node to fetch these blocks, and returns the ones that it then asks for.
fn Node.fetch(edit self, blocks: [BlockId]) -> ignorable List<BlockId> {
  transfers = blocks.map(block => Transfer {
    block,
    chunks: @specs.value[block].chunks,
    source: 0,
    target: @id,
  })

  _ = @obey(Orders { round: @obeyed + 1, transfers, deletions: [] })
  @requests().map(request => request.transfer.block)
}

test "copies begin in order, and one that doesn't fit holds up no other" {
  var node = new_node(1, [4], :limited(7))
  expect node.fetch([2, 3, 1, 0]) == [2, 1]
}

test "a copy that has begun keeps its room, even from one that was started earlier" {
  var node = new_node(1, [], :limited(4))
  node.fetch([1])
  expect node.fetch([2, 1]) == [1]
}

test "the canceled copies are all dropped, but only if that makes a copy fit" {
  var node = new_node(1, [], :limited(6))
  node.fetch([0, 1])
  expect node.fetch([2]) == [2] and node.downloads.keys() == [0, 1, 2]
  expect node.fetch([2, 3]) == [2] and node.downloads.keys() == [0, 1, 2]
  expect node.fetch([2, 3, 4]) == [2, 4] and node.downloads.keys() == [2, 4]
}

test "a dropped copy loses its chunks, and a waiting one takes none" {
  var node = new_node(1, [], :limited(3))
  node.fetch([7])
  expect not node.receive(chunk(1))
  node.fetch([2])
  expect node.fetch([2, 7]) == [2] and not node.receive(chunk(1))
  expect node.fetch([7]) == [7] and not node.receive(chunk(0))
  expect node.receive(chunk(1)) and node.room == :limited(1)
}

test "a waiting copy begins once a wipe or a deletion makes room" {
  var node = new_node(1, [3], :limited(4))
  expect node.fetch([7]).is_empty()
  if each(true, false) {
    node.wipe()
  } else {
    _ = node.obey(Orders { ..to_copy(2), deletions: [3] })
  }

  expect node.requests() == [chunk(0)]
}

test "a waiting copy begins as soon as the disk grows" {
  var node = new_node(1, [3], :limited(4))
  expect node.fetch([7]).is_empty()
  expect node.resize(each(6, Int.max_value())) and node.requests() == [chunk(0)]
}

// It has 4 chunks of finished copies, 3 of canceled ones, and 2 of one that's halfway.
fn with_every_kind_of_copy() -> Node {
  var node = new_node(1, [3], :limited(20))
  node.fetch([0, 1])
  node.fetch([7])
  expect not node.receive(chunk(1))
  node
}

test "a disk shrinks only as far as its finished and running copies, and otherwise drops nothing" {
  var node = with_every_kind_of_copy()
  expect not node.resize(each(1..=5))
  expect node.capacity == :limited(20) and node.downloads.keys() == [0, 1, 7]
}

test "a disk drops all of its canceled copies to shrink, but only if it must" {
  var node = with_every_kind_of_copy()
  chunks = each(6..=10)
  expect node.resize(chunks) and node.report().capacity == :limited(chunks)
  expect node.downloads.keys() == if chunks < 9 { [7] } else { [0, 1, 7] }
  expect node.receive(chunk(0)) and node.room == :limited(chunks - 6)
}

test "a copy that's ordered but not begun doesn't stop a disk from shrinking, and then waits" {
  var node = new_node(1, [], :limited(2))
  _ = node.obey(to_copy(1))
  expect node.resize(1) and node.requests().is_empty()
}

test "a new capacity outlasts a power cut and a wipe" {
  var node = new_node(1, [3], :limited(4))
  expect node.resize(9)
  node.lose_power()
  node.wipe()
  expect node.capacity == :limited(9) and node.room == :limited(9)
}
