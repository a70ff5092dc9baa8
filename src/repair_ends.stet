// Decides which node a block's next copy is read from, and which it's written to.
import ./placement { BlockId, NodeId }
import ./plan { Plan }
import ./repair_rules { can_start_from, can_start_to }

// The least busy holder.
pub fn best_source(plan: Plan, block: BlockId) -> NodeId? {
  claim if result is some(node) {
    can_start_from(plan.known, plan.transfers, block, node)
  } else {
    every node: NodeId { not can_start_from(plan.known, plan.transfers, block, node) }
  }

  sources = plan.known.blocks[block].copies.filter(held => {
    plan.has_spare_slot(held.site.node) and not plan.known.hosts[held.site.node].is_quiet
  })

  (try sources.min_by(held => plan.busy[held.site.node])).site.node
}

// A node in a new rack if there's one, then the one with the most free room, and then the one with
// the fewest blocks. This looks at every node.
pub fn best_target(plan: Plan, block: BlockId) -> NodeId? {
  claim if result is some(node) {
    can_start_to(plan.known, plan.transfers, block, node)
  } else {
    every node: NodeId { not can_start_to(plan.known, plan.transfers, block, node) }
  }

  expected = plan.expected(block)
  var targets = List<NodeId>()
  for node in 0..plan.known.hosts.size {
    invariant every other: NodeId {
      targets.has(other)
        == (other < node and can_start_to(plan.known, plan.transfers, block, other))
    }

    if not plan.known.hosts[node].is_quiet and plan.would_help(block, expected, node) {
      targets.push(node)
    }
  }

  try targets.min_by(node => {
    host = plan.known.hosts[node]
    is_old_rack = expected.any(site => site.rack == host.rack)
    (is_old_rack, plan.free_room[node].tightness(), host.stored, plan.busy[node])
  })
}
