import random
import ./pictures { add_block, hosts_in_racks }
import ./placement { RackId }

const no_limits = [Room.unlimited; 4]

// Returns the nodes that lose a copy, when every copy is confirmed after the surplus is noticed.
fn trimmed(known: Picture, free_room: [Room] = no_limits) -> List<NodeId> {
  var trimmer = Trimmer.new()
  expect trimmer.decide(known, free_room, 1).is_empty()
  trimmer.decide(known, free_room, 2).map(deletion => deletion.node)
}

test "a copy goes from the most crowded rack, and there from the fullest node" {
  var known = hosts_in_racks([0, 1, 1, 2])
  known.hosts[0].stored = 9
  known.hosts[2].stored = 5
  add_block(edit known, [0, 1, 2, 3], 3, 2)
  expect trimmed(known) == [2]
}

test "the least free room comes after retirement and the crowded rack, and before the most blocks" {
  var known = hosts_in_racks([0, 1, 1, 2])
  known.hosts[2].stored = 5
  add_block(edit known, [0, 1, 2, 3], 3, 2)
  free_room: List<Room> = [
    :limited(0),
    :limited(3),
    each(Room.limited(4), Room.unlimited),
    :unlimited,
  ]
  expect trimmed(known, free_room) == [1]
  expect trimmed(known, [Room.limited(3); 4]) == [2]

  known.blocks[0].copies[3].is_retiring = true
  expect trimmed(known, free_room) == [3]
}

test "a block with just enough copies, or too few racks, is left alone" {
  var known = hosts_in_racks([0, 0, 0, 1])
  add_block(edit known, [0, 3], 2, 2)
  add_block(edit known, [0, 1, 2], 2, 2)
  add_block(edit known, [], 1, 1)
  expect trimmed(known).is_empty()
}

test "a retiring node's copy goes first, but only when the others are enough" {
  var known = hosts_in_racks([0, 1, 1, 2])
  known.hosts[0].is_retiring = true
  add_block(edit known, [0, 1, 2], 2, 2)
  expect trimmed(known).is_empty()

  add_block(edit known, [0, 1, 2, 3], 2, 2)
  expect trimmed(known) == [0]
}

test "a trim waits until the remaining copies have been reported again" {
  var known = hosts_in_racks([0, 1, 2]), trimmer = Trimmer.new()
  add_block(edit known, [0, 1, 2], 2, 2)
  expect trimmer.decide(known, no_limits, 5).is_empty()

  known.blocks[0].copies[0].as_of = 5
  known.blocks[0].copies[1].as_of = 5
  known.blocks[0].copies[2].as_of = 4
  expect trimmer.decide(known, no_limits, 6).is_empty()

  known.blocks[0].copies[2].as_of = 5
  expect trimmer.decide(known, no_limits, 7) == [Deletion { block: 0, node: 0 }]
}

test "a surplus that comes back has to be confirmed again" {
  var surplus = hosts_in_racks([0, 1]), exact = hosts_in_racks([0, 1]), trimmer = Trimmer.new()
  add_block(edit surplus, [0, 1], 1, 1)
  add_block(edit exact, [0], 1, 1)
  for at, known in [surplus, exact, surplus, surplus] {
    expect trimmer.decide(known, no_limits, at + 1).is_empty()
  }
}

test "a quiet node's copy doesn't go toward the racks that a trim must leave" {
  var known = hosts_in_racks([0, 0, 0, 1]), trimmer = Trimmer.new()
  add_block(edit known, [0, 1, 2, 3], 2, 2)
  expect trimmer.decide(known, no_limits, 1).is_empty()

  known.hosts[3].is_quiet = true
  expect trimmer.decide(known, no_limits, 2).is_empty()

  known.hosts[3].is_quiet = false
  known.hosts[1].is_quiet = true
  expect trimmer.decide(known, no_limits, 3) == [Deletion { block: 0, node: 0 }]
}

// NOTES.md's rule, worked out for each copy in turn. Among equals, the first goes.
fn first_to_go(known: Picture, free_room: [Room]) -> NodeId? {
  block = known.blocks[0]
  spare = block.copies.filter(held => {
    left = block.copies.filter(other => other != held and not other.is_retiring)
    left.size >= block.need.copies
      and Set.of(left.map(other => other.site.rack)).size >= block.need.racks
  })

  chosen = try spare.max_by(held => {
    crowd = block.copies.count(other => other.site.rack == held.site.rack)
    node = held.site.node
    (held.is_retiring, crowd, free_room[node].tightness(), known.hosts[node].stored)
  })

  chosen.site.node
}

test "the copy that goes is the first choice of those that can be spared" (seed: Int) {
  var rng = random.new(seed)
  nodes = rng.between(1, each(6, 150))
  racks = rng.between(1, nodes)
  var known = hosts_in_racks(List.filled_by(nodes, _ => RackId(rng.below(racks))))
  retiring = rng.below(3)
  for edit host in known.hosts {
    host.is_retiring = rng.below(nodes) < retiring
    host.stored = rng.below(3)
    host.is_quiet = rng.below(3) == 0
  }

  copies = rng.between(1, nodes)
  add_block(edit known, List.filled_by(nodes, node => NodeId(node)), copies, rng.between(1, copies))
  free_room = List.filled_by(nodes, _ => if rng.below(4) == 0 {
    Room.unlimited
  } else {
    :limited(rng.below(3))
  })

  expect surplus_copy(known, free_room, known.blocks[0]) == first_to_go(known, free_room)
}
