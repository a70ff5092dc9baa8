// Decides the order in which blocks are offered a repair.
import ./messages { Transfer }
import ./picture { Picture }
import ./placement { BlockId, rack_count }
import ./plan { Plan }
import ./repair_rules { can_start, has_enough, known_copies }

// A block's place in the queue. Among blocks with as few copies, one that's short of copies or
// racks goes first, then one that nothing is being done for, and then the one in the fewest racks.
pub data Turn { copies: Size, has_enough: Bool, under_way: Size, racks: Size, block: BlockId }

pub fn goes_before(a: Turn, b: Turn) -> Bool {
  (a.copies, a.has_enough, a.under_way, a.racks, a.block)
    < (b.copies, b.has_enough, b.under_way, b.racks, b.block)
}

pub fn Turn.new(plan: Plan, block: BlockId) -> Turn {
  sites = plan.known.blocks[block].copies.map(held => held.site)
  Turn {
    copies: sites.size,
    has_enough: plan.known.blocks[block].need.is_met_by(sites),
    under_way: plan.incoming[block].size,
    racks: rack_count(sites),
    block,
  }
}

// Each turn says how urgent its block really is.
pub spec fn show_true_urgency(known: Picture, turns: [Turn]) -> Bool {
  every turn in turns {
    turn.copies == known_copies(known, turn.block)
      and turn.has_enough == has_enough(known, turn.block)
  }
}

// Each block that a repair could start for has a turn.
pub spec fn cover_all_repairs(known: Picture, running: [Transfer], turns: [Turn]) -> Bool {
  every repair: Transfer {
    if can_start(known, running, repair) {
      any turn in turns { turn.block == repair.block }
    }
  }
}
