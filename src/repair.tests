import ./picture { Picture }
import ./pictures { add_block, hosts_in_racks }

// Returns each transfer as (block, source, target).
fn planned(known: Picture, running: [(Int, Int, Int)] = []) -> List<(Int, Int, Int)> {
  var plan = Plan.new(known)
  for (block, source, target) in running {
    _ = plan.carry_over(Transfer { block, chunks: known.blocks[block].chunks, source, target })
  }

  fill(edit plan)
  plan.transfers.map(each => (Int(each.block), Int(each.source), Int(each.target)))
}

test "the block with the fewest known copies goes first" {
  var known = hosts_in_racks([0, 1, 2])
  add_block(edit known, [0, 1], 3, 1)
  add_block(edit known, [1], 3, 1)
  expect planned(known) == [(1, 1, 0)]
}

test "a block that can't start doesn't hold up one that can" {
  var known = hosts_in_racks([0, 1, 2, 3, 4])
  add_block(edit known, [], 3, 1)
  add_block(edit known, [0], 2, 1)
  add_block(edit known, [0], 2, 1)
  add_block(edit known, [2, 3], 3, 1)
  expect planned(known) == [(1, 0, 1), (3, 2, 4)]
}

test "an unfinished copy doesn't make a block less urgent" {
  var known = hosts_in_racks([0, 1, 2], transfer_limit: 2)
  add_block(edit known, [0, 1], 3, 1)
  add_block(edit known, [0], 3, 1)
  expect planned(known, [(1, 0, 1)]) == [(1, 0, 1), (1, 0, 2), (0, 1, 2)]
}

test "equally endangered blocks get one repair each before any gets two" {
  var known = hosts_in_racks([0, 1, 2], transfer_limit: 2)
  add_block(edit known, [0], 3, 1)
  add_block(edit known, [0], 3, 1)
  expect planned(known) == [(0, 0, 1), (1, 0, 2)]
}

test "a tie goes to fewer transfers under way, then to fewer racks, then to the earlier block" {
  var known = hosts_in_racks([0, 0, 1, 2, 3], transfer_limit: 9)
  add_block(edit known, [0, 1], 4, 1)
  add_block(edit known, [0, 2], 3, 1)
  add_block(edit known, [0, 2], 3, 1)
  add_block(edit known, [0, 1], 3, 1)
  expect planned(known, [(0, 0, 3)])[1..].map(each => each.0) == [3, 1, 2, 0]
}

test "a short block goes before a safe one with as many copies, even with a transfer under way" {
  var known = hosts_in_racks([0, 1, 2, 3, 4], transfer_limit: 9)
  known.hosts[0].is_retiring = true
  add_block(edit known, [0, 1], 2, 2)
  add_block(edit known, [1, 2], 4, 2)
  add_block(edit known, [0], 1, 1)
  expect planned(known, [(1, 1, 3)])[1..].map(each => each.0) == [2, 1, 0]
}

test "a copy is read from the least busy holder, and written to the emptiest node" {
  var known = hosts_in_racks([0, 1, 2, 3], transfer_limit: 2)
  known.hosts[2].stored = 5
  add_block(edit known, [0, 1], 3, 1)
  add_block(edit known, [0, 1], 3, 1)
  expect planned(known) == [(0, 0, 3), (1, 1, 3)]
}

test "a copy goes to a new rack if one is free, and otherwise to an old one" {
  var known = hosts_in_racks([0, 0, 1])
  add_block(edit known, [0], 2, 2)
  expect planned(known) == [(0, 0, 2)]

  known.hosts[2].is_present = false
  expect planned(known) == [(0, 0, 1)]
}

test "a block with enough copies in too few racks is only copied to a new rack" {
  var known = hosts_in_racks([0, 0, 0, 1], transfer_limit: 9)
  add_block(edit known, [0, 1], 2, 2)
  expect planned(known) == [(0, 0, 3)]

  known.hosts[3].is_present = false
  expect planned(known).is_empty()
}

test "a retiring node is copied from, and never to" {
  var known = hosts_in_racks([0, 1, 2])
  known.hosts[0].is_retiring = true
  known.hosts[1].is_retiring = true
  add_block(edit known, [0], 1, 1)
  expect planned(known) == [(0, 0, 2)]
}

test "a transfer ends when it has finished, lost its source or isn't needed" {
  var known = hosts_in_racks([0, 1, 2])
  add_block(edit known, each([0, 1], [], [0, 2]), 2, 2)
  expect planned(known, [(0, 0, 1)]).is_empty()
}

test "a block has to fit, and one that fits nowhere holds up no other" {
  var known = hosts_in_racks([0, 1, 2], transfer_limit: 9)
  known.hosts[1].room = :limited(0)
  known.hosts[2].room = :limited(5)
  add_block(edit known, [0], 2, 1, chunks: 6)
  for chunks in [3, 3, 2, 1] { add_block(edit known, [0, 1], 3, 1, chunks) }
  expect planned(known) == [(1, 0, 2), (3, 1, 2)]
}

test "a new rack comes before the most free room, and that before the fewest blocks" {
  var known = hosts_in_racks([0, 0, 1, 1], transfer_limit: 9)
  known.hosts[2].room = :limited(4)
  known.hosts[3].room = :limited(6)
  known.hosts[3].stored = 5
  for _ in 0..4 { add_block(edit known, [0], 2, 2, chunks: 3) }
  expect planned(known).map(each => each.2) == [3, 2, 3, 1]
}

test "unlimited nodes have more room than any other, and tie with each other" {
  var known = hosts_in_racks([0, 1, 1, 1], transfer_limit: 9)
  known.hosts[1].room = :limited(Int.max_value())
  known.hosts[2].stored = 2
  known.hosts[3].stored = 1
  for _ in 0..2 { add_block(edit known, [0], 2, 2, chunks: Int.max_value()) }
  expect planned(known) == [(0, 0, 3), (1, 0, 3)]
}

test "transfers under way get room first and in order, and one that no longer fits ends" {
  var known = hosts_in_racks([0, 1], transfer_limit: 9)
  known.hosts[1].room = :limited(5)
  for chunks in [2, 3, 3, 2] { add_block(edit known, [0], 2, 2, chunks) }
  expect planned(known, [(2, 0, 1), (1, 0, 1), (3, 0, 1)]) == [(2, 0, 1), (3, 0, 1)]
}

test "a block that only a quiet node would do for waits, and holds up no other" {
  var known = hosts_in_racks([0, 0, 0, 1], transfer_limit: 9)
  known.hosts[3].is_quiet = true
  add_block(edit known, [3], 2, 2)
  add_block(edit known, [0, 1], 2, 2)
  add_block(edit known, [0, 3], 3, 2)
  expect planned(known) == [(2, 0, 1)]
}
