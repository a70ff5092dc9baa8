// Decides which copies are made in a round.
import ./messages { Transfer }
import ./openings { Opening, Openings }
import ./picture { Picture }
import ./placement { BlockId, Site, rack_count }
import ./plan { Plan }
import ./repair_ends { best_source, best_target }
import ./repair_rules {
  can_run, can_start, destination, has_enough, is_most_urgent, known_copies,
  starting_enables_nothing,
}

spec fn has_target(known: Picture, openings: Openings, repair: Transfer) -> Bool {
  repair.block < known.blocks.size and any opening in openings.nodes {
    opening.site == destination(known, repair.target)
      and opening.room.holds(known.blocks[repair.block].chunks)
  }
}

// Openings may be out of date, and have nodes that have since become busy or full, but they leave
// out none that a repair could go to.
spec fn cover_all_targets(known: Picture, running: [Transfer], openings: Openings) -> Bool {
  every repair: Transfer {
    if can_start(known, running, repair) { has_target(known, openings, repair) }
  }
}

fn openings_of(plan: Plan) -> Openings {
  claim cover_all_targets(plan.known, plan.transfers, result)

  var openings = List<Opening>()
  for node, host in plan.known.hosts {
    invariant every repair: Transfer {
      if repair.target < node and can_start(plan.known, plan.transfers, repair) {
        openings.has(Opening {
          site: destination(plan.known, repair.target),
          room: plan.free_room[repair.target],
        })
      }
    }

    if host.is_quiet or not plan.can_receive(node) { continue }
    openings.push(Opening { site: Site { node, rack: host.rack }, room: plan.free_room[node] })
  }

  Openings.new(openings)
}

// If this is false, the block lacks nothing or is stuck.
fn has_opening(plan: Plan, block: BlockId, openings: Openings) -> Bool {
  claim every repair: Transfer {
    if repair.block == block
        and can_run(plan.known, plan.transfers, repair)
        and has_target(plan.known, openings, repair) {
      result
    }
  }

  room =
    openings.most_room_for(plan.known.blocks[block].need, plan.expected(block)) else return false
  room.fits(plan.known.blocks[block].chunks)
}

// A block's place in the queue. Among blocks with as few copies, one that's short of copies or
// racks goes first, then one that nothing is being done for, and then the one in the fewest racks.
data Turn { copies: Size, has_enough: Bool, under_way: Size, racks: Size, block: BlockId }

fn goes_before(a: Turn, b: Turn) -> Bool {
  (a.copies, a.has_enough, a.under_way, a.racks, a.block)
    < (b.copies, b.has_enough, b.under_way, b.racks, b.block)
}

// The turns of all the blocks that have an opening.
fn turns(plan: Plan, openings: Openings) -> List<Turn> {
  claim are_accurate(plan.known, result)
  claim every repair: Transfer {
    if can_run(plan.known, plan.transfers, repair) and has_target(plan.known, openings, repair) {
      any turn in result { turn.block == repair.block }
    }
  }

  var turns = List<Turn>()
  for id, block in plan.known.blocks {
    invariant every repair: Transfer {
      if repair.block < id
          and can_run(plan.known, plan.transfers, repair)
          and has_target(plan.known, openings, repair) {
        any turn in turns { turn.block == repair.block }
      }
    }

    if not has_opening(plan, id, openings) { continue }
    sites = block.copies.map(held => held.site)
    turns.push(Turn {
      copies: sites.size,
      has_enough: block.need.is_met_by(sites),
      under_way: plan.incoming[id].size,
      racks: rack_count(sites),
      block: id,
    })
  }

  turns
}

spec fn are_accurate(known: Picture, turns: [Turn]) -> Bool {
  every turn in turns {
    turn.copies == known_copies(known, turn.block)
      and turn.has_enough == has_enough(known, turn.block)
  }
}

spec fn cover_all_repairs(known: Picture, running: [Transfer], turns: [Turn]) -> Bool {
  every repair: Transfer {
    if can_start(known, running, repair) {
      any turn in turns { turn.block == repair.block }
    }
  }
}

// Starts repairs, the most urgent first, until no more can start.
pub fn fill(edit plan: Plan) {
  claim plan.known == (old plan).known and (old plan).transfers.is_prefix_of(plan.transfers)
  claim every at in (old plan).transfers.size..plan.transfers.size {
    is_most_urgent(plan.known, plan.transfers[..at], plan.transfers[at])
  }

  claim every repair: Transfer { not can_start(plan.known, plan.transfers, repair) }

  var openings = openings_of(plan)
  var queue = Heap.of(turns(plan, openings), goes_before)
  loop {
    invariant is_heap(queue.items(), goes_before) and are_accurate(plan.known, queue.items())
    invariant cover_all_repairs(plan.known, plan.transfers, queue.items())
    invariant cover_all_targets(plan.known, plan.transfers, openings)

    // Each repair that's been added so far was the most urgent at its turn.
    invariant every at in (old plan).transfers.size..plan.transfers.size {
      is_most_urgent(plan.known, plan.transfers[..at], plan.transfers[at])
    }

    turn = queue.pop(goes_before) else return

    // A block that can't start now can't later in this round, so it leaves the queue.
    block = turn.block
    source = best_source(plan, block) else continue
    if not has_opening(plan, block, openings) { continue }
    target = best_target(plan, block) else {
      // A repair has used up that opening. With new ones, no other block searches in vain before
      // another repair starts.
      openings = openings_of(plan)
      continue
    }

    repair = Transfer { block, chunks: plan.known.blocks[block].chunks, source, target }

    // Every block that could start is in the queue, and this one was the most urgent there.
    prove is_most_urgent(plan.known, plan.transfers, repair)
    proof starting_enables_nothing(plan.known, plan.transfers, repair)
    plan.add(repair)
    queue.push(Turn { ..turn, under_way: turn.under_way + 1 }, goes_before)
  }
}
