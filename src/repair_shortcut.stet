// Only saves time, and changes no decision. `best_target` looks at every node, which is too slow to
// do for each safe or stuck block in each round. So the nodes that could take a copy are listed as
// openings, and a block that none of those would do for is ruled out without a search.
import ./messages { Transfer }
import ./openings { Opening, Openings }
import ./picture { Picture }
import ./placement { BlockId, NodeId, Site }
import ./plan { Plan }
import ./repair_ends { best_target }
import ./repair_rules { can_start_to, destination }

// The node is among the openings, with room for the block.
spec fn is_listed(known: Picture, openings: Openings, block: BlockId, node: NodeId) -> Bool {
  block < known.blocks.size and any opening in openings.nodes {
    opening.site == destination(known, node) and opening.room.holds(known.blocks[block].chunks)
  }
}

// Openings may be out of date, and have nodes that have since become busy or full, but they leave
// out none that a repair could go to.
pub spec fn cover_all_targets(known: Picture, running: [Transfer], openings: Openings) -> Bool {
  every block: BlockId {
    every node: NodeId {
      if can_start_to(known, running, block, node) { is_listed(known, openings, block, node) }
    }
  }
}

pub fn list_openings(plan: Plan) -> Openings {
  claim cover_all_targets(plan.known, plan.transfers, result)

  var openings = List<Opening>()
  for node, host in plan.known.hosts {
    invariant every block: BlockId {
      every done: NodeId {
        if done < node and can_start_to(plan.known, plan.transfers, block, done) {
          openings.has(Opening { site: destination(plan.known, done), room: plan.free_room[done] })
        }
      }
    }

    if host.is_quiet or not plan.can_receive(node) { continue }
    openings.push(Opening { site: Site { node, rack: host.rack }, room: plan.free_room[node] })
  }

  Openings.new(openings)
}

// If this is true, the block lacks nothing or is stuck. If it's false, a search may still fail.
pub fn is_ruled_out(plan: Plan, block: BlockId, openings: Openings) -> Bool {
  proved require cover_all_targets(plan.known, plan.transfers, openings)
  claim if result {
    every node: NodeId { not can_start_to(plan.known, plan.transfers, block, node) }
  }

  need = plan.known.blocks[block].need
  room = openings.most_room_for(need, plan.expected(block)) else return true
  not room.fits(plan.known.blocks[block].chunks)
}

// Gives the same answer as `best_target`, and searches in vain at most once between two repairs.
pub fn best_target_quickly(plan: Plan, block: BlockId, edit openings: Openings) -> NodeId? {
  proved require cover_all_targets(plan.known, plan.transfers, openings)
  claim result == best_target(plan, block)
  claim cover_all_targets(plan.known, plan.transfers, openings)

  if is_ruled_out(plan, block, openings) { return none }
  target = best_target(plan, block)

  // A search fails only if the openings are out of date. Unless they're listed again, they'd send
  // each block that's left in the queue on the same search.
  if target is none { openings = list_openings(plan) }
  target
}
