const transfer = Transfer { block: 7, chunks: 2, source: 0, target: 1 }

fn chunk(index: Size) -> Chunk { Chunk { transfer, index } }

fn to_copy(round: Round) -> Orders { Orders { round, transfers: [transfer], deletions: [] } }

fn to_delete(round: Round, block: BlockId) -> Orders {
  Orders { round, transfers: [], deletions: [block] }
}

// Returns the transfer's target, once it has the second of the two chunks.
fn halfway() -> Node {
  var target = Node.new(1, [])
  _ = target.obey(to_copy(1))
  expect target.requests() == [chunk(0)] and target.requests() == [chunk(1)]
  expect not target.receive(chunk(1))
  target
}

test "a copy is reported only when its last chunk has arrived" {
  var target = halfway()
  expect not target.receive(chunk(1))
  expect target.report().blocks.is_empty()
  expect target.receive(chunk(0))
  expect target.report() == Report { node: 1, sequence: 2, obeyed: 1, blocks: Set.of([7]) }
  expect target.requests().is_empty() and not target.receive(chunk(0))
}

test "progress is kept while the orders still list the transfer" {
  var target = halfway()
  _ = target.obey(to_copy(2))
  expect target.receive(chunk(0))
}

test "a canceled copy stops, and goes on from where it was if it's ordered again" {
  var target = halfway()
  _ = target.obey(Orders { round: 2, transfers: [], deletions: [] })
  expect not target.receive(chunk(0)) and target.requests().is_empty()
  expect target.report().blocks.is_empty()

  _ = target.obey(to_copy(3))
  expect target.requests() == [chunk(0)]
  expect target.receive(chunk(0))
}

type Interruption = power_cut | wiped

test "an interrupted copy starts again" {
  var target = halfway()
  match each(Interruption.all) {
    :power_cut => target.lose_power()
    :wiped => target.wipe()
  }

  expect not target.receive(chunk(0))
  _ = target.obey(to_copy(3))
  expect target.requests() == [chunk(0)]
  expect not target.receive(chunk(0))
  expect target.receive(chunk(1))
}

test "a source sends only what it holds and was told to send" {
  var source = Node.new(0, [7])
  expect not source.will_send(chunk(0))
  _ = source.obey(to_copy(1))
  expect source.will_send(chunk(0)) and source.requests().is_empty()
  source.wipe()
  expect not source.will_send(chunk(0))
}

test "a deletion that was overtaken is ignored, even after a power cut" {
  var node = Node.new(0, [7, 8])
  expect node.obey(to_delete(2, 8)) == [8]
  node.lose_power()
  expect node.obey(to_delete(each(1, 2), 7)).is_empty()
  expect node.blocks == Set.of([7])
}
