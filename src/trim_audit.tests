// Checks each trim against what was really on the disks. It works out for itself when a surplus was
// noticed, and goes by ticks and not by the round numbers that the coordinator relies on.
import ./audit_helpers { is_enough, is_up, known_holders, nodes_where }
import ./cluster { Cluster, Step }
import ./layout { Tick }
import ./placement { BlockId, NodeId }

// What a deletion may rely on, as of when it was ordered. `staying` has the nodes not yet retiring.
data Grounds { noticed_at: Tick, staying: List<NodeId> }

pub type TrimAudit {
  noticed_at: Map<BlockId, Tick> = Map(),
  ordered: Map<(BlockId, NodeId), Grounds> = Map(),

  // When each copy was last on its disk as its node wrote a report, unless it's since been trimmed.
  seen_at: Map<(BlockId, NodeId), Tick> = Map(),
}

pub fn TrimAudit.new() -> TrimAudit { TrimAudit {} }

// `talking` has the nodes that aren't quiet.
pub fn TrimAudit.check(edit self, before: Cluster, after: Cluster, step: Step, talking: [NodeId]) {
  for event in step.events {
    match event {
      :deleted(block, node) => @check_deletion(after, block, node)
      :decided(:trimmed(deletion)) => @check_order(after, deletion.block, deletion.node, talking)
      else => {}
    }
  }

  for id, machine in after.machines {
    if is_up(machine) and machine.node.reports_written > before.machines[id].node.reports_written {
      for block in machine.node.blocks { @seen_at[(block, id)] = step.at }
    }
  }

  if after.coordinator.round > before.coordinator.round { @note_surpluses(after, step) }
}

// A surplus is noticed in the first of an unbroken run of rounds that see one. A trim ends the run.
fn TrimAudit.note_surpluses(edit self, cluster: Cluster, step: Step) {
  staying = staying_nodes(cluster)
  for block in 0..cluster.scenario.layout.blocks.size {
    holders = known_holders(cluster, block)
    has_surplus = holders.any(spare => {
      is_enough(cluster, block, holders.filter(node => node != spare and staying.has(node)))
    })

    is_trimmed = step.events.any(event => event is :decided(:trimmed(trim)) and trim.block == block)
    if has_surplus and not is_trimmed {
      _ = @noticed_at.get_or_insert(block, step.at)
    } else {
      @noticed_at.swap_remove(block)
    }
  }
}

fn staying_nodes(cluster: Cluster) -> List<NodeId> {
  nodes_where(cluster, node => not cluster.coordinator.peers[node].is_retiring)
}

// The copies that were really there after the surplus was noticed. Each is still on its disk, or
// else was wiped after that, and too lately for the news to have spread.
fn TrimAudit.confirmed(self, cluster: Cluster, block: BlockId, grounds: Grounds) -> List<NodeId> {
  trusted_for = min(cluster.scenario.missing_after, 4 * cluster.scenario.report_every)
  news_takes = trusted_for + 2 * cluster.scenario.network.max_delay
  grounds.staying.filter(node => {
    seen_at = @seen_at.get((block, node)) else return false
    is_held = cluster.machines[node].node.blocks.has(block)
    seen_at > grounds.noticed_at and (is_held or cluster.now - seen_at <= news_takes)
  })
}

fn TrimAudit.check_order(
  edit self,
  cluster: Cluster,
  block: BlockId,
  node: NodeId,
  talking: [NodeId],
) {
  expect @noticed_at.has(block)
  grounds = Grounds { noticed_at: @noticed_at[block], staying: staying_nodes(cluster) }
  known = known_holders(cluster, block)
  left = @confirmed(cluster, block, grounds).filter(other => other != node and known.has(other))
  expect is_enough(cluster, block, left.filter(other => talking.has(other)))
  @ordered[(block, node)] = grounds
}

// The order may have been long on its way, and later ones may have been carried out first.
fn TrimAudit.check_deletion(edit self, cluster: Cluster, block: BlockId, node: NodeId) {
  expect @ordered.has((block, node)) and not known_holders(cluster, block).has(node)
  @seen_at.swap_remove((block, node))
  expect is_enough(cluster, block, @confirmed(cluster, block, @ordered[(block, node)]))
  @ordered.swap_remove((block, node))
}
