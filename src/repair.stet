// Decides which new copies are made in a round. The rules are in repair_rules.stet. The answer
// comes from repair_queue.stet, which picks the block, and repair_ends.stet, which picks its nodes.
// The openings only save time, as repair_shortcut.stet explains.
import ./messages { Transfer }
import ./openings { Openings }
import ./placement { BlockId }
import ./plan { Plan }
import ./repair_ends { best_source }
import ./repair_queue { Turn, cover_all_repairs, goes_before, show_true_urgency }
import ./repair_rules { can_start, is_most_urgent, is_whole, starting_enables_nothing }
import ./repair_shortcut { best_target_quickly, cover_all_targets, is_ruled_out, list_openings }

// Starts repairs, the most urgent first, until no more can start.
pub fn fill(edit plan: Plan) {
  claim plan.known == (old plan).known and (old plan).transfers.is_prefix_of(plan.transfers)
  claim every at in (old plan).transfers.size..plan.transfers.size {
    is_most_urgent(plan.known, plan.transfers[..at], plan.transfers[at])
  }

  claim every repair: Transfer { not can_start(plan.known, plan.transfers, repair) }

  var openings = list_openings(plan)
  var queue = Heap.of(first_turns(plan, openings), goes_before)
  loop {
    invariant is_heap(queue.items(), goes_before) and show_true_urgency(plan.known, queue.items())
    invariant cover_all_repairs(plan.known, plan.transfers, queue.items())

    // A repair only uses up slots and room, so old openings still have every target.
    invariant cover_all_targets(plan.known, plan.transfers, openings)

    // Each repair that's been added so far was the most urgent at its turn.
    invariant every at in (old plan).transfers.size..plan.transfers.size {
      is_most_urgent(plan.known, plan.transfers[..at], plan.transfers[at])
    }

    turn = queue.pop(goes_before) else return

    // A block that can't start now can't later in this round, so it leaves the queue.
    repair = best_repair(plan, turn.block, edit openings) else continue

    // Every block that could start is in the queue, and this one was the most urgent there.
    prove is_most_urgent(plan.known, plan.transfers, repair)
    proof starting_enables_nothing(plan.known, plan.transfers, repair)
    plan.add(repair)
    queue.push(Turn { ..turn, under_way: turn.under_way + 1 }, goes_before)
  }
}

fn first_turns(plan: Plan, openings: Openings) -> List<Turn> {
  proved require cover_all_targets(plan.known, plan.transfers, openings)
  claim show_true_urgency(plan.known, result)
  claim cover_all_repairs(plan.known, plan.transfers, result)

  var turns = List<Turn>()
  for block in 0..plan.known.blocks.size {
    invariant every repair: Transfer {
      if repair.block < block and can_start(plan.known, plan.transfers, repair) {
        any turn in turns { turn.block == repair.block }
      }
    }

    if not is_ruled_out(plan, block, openings) { turns.push(Turn.new(plan, block)) }
  }

  turns
}

// Returns none if no repair of this block can start.
fn best_repair(plan: Plan, block: BlockId, edit openings: Openings) -> Transfer? {
  proved require cover_all_targets(plan.known, plan.transfers, openings)
  claim cover_all_targets(plan.known, plan.transfers, openings)
  claim if result is some(repair) {
    repair.block == block
      and is_whole(plan.known, repair)
      and can_start(plan.known, plan.transfers, repair)
  } else {
    every repair: Transfer {
      repair.block != block or not can_start(plan.known, plan.transfers, repair)
    }
  }

  source = try best_source(plan, block)
  target = try best_target_quickly(plan, block, edit openings)
  Transfer { block, chunks: plan.known.blocks[block].chunks, source, target }
}
