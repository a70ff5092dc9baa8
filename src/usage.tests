import ./audit_helpers { fit_on, is_up, nodes_where, size_of }
import ./layout { Tick }
import ./room { Room }
import ./room_audit { check_room }
import ./samples { one_block }
import ./scenario { Action }
import ./storms { cramped_storm, resizing_storm }

// The block has three chunks and is on nodes 0 and 2. It doesn't fit on the `small` nodes.
fn ending(
  incidents: [(Tick, Action, NodeId)],
  small: [NodeId],
  ticks: Tick = 100,
) -> (Usage, List<BlockId>) {
  var scenario = one_block(incidents)
  for id, edit node in scenario.layout.nodes {
    node.capacity = Room.limited(if small.has(id) { 2 } else { 3 })
  }

  var cluster = Cluster.new(scenario)
  var usage = Usage.new(cluster)
  while cluster.now < ticks {
    step = cluster.step()
    usage.record(cluster, step)
  }

  (usage, blocks_with_no_room(cluster))
}

test "the start is before the first tick's wipe, and counts toward the peak" {
  (usage, _) = ending([(0, :wipe, 0), (0, :power_off, 0)], [])
  expect usage.disks[0] == DiskUsage { capacity: 3, at_start: 3, peak: 3, at_end: 0 }
}

test "an unfinished copy takes no room in the results" {
  (usage, stuck) = ending([(0, :retire, 0)], [4, 5], ticks: each(1..=12))
  expect usage.disks[1].peak == 0 and stuck.is_empty()
}

test "room is no use to a block in a rack that it has, or on a node that's down or retiring" {
  expect ending([(0, :power_off, 0)], [1, 4, 5]).1 == [0]
  expect ending([(0, :power_off, 0), (0, each(Action.disconnect, Action.retire), 1)], [4, 5]).1
    == [0]
}

test "a block has room while any node that could give it a copy does" {
  expect ending([(0, :power_off, 0)], [1, 4, 5], ticks: 1).1.is_empty()
}

test "a block isn't short of room if it lacks nothing, can't be read or has no node to go to" {
  expect ending([], [1, 3, 4, 5]).1.is_empty()
  expect ending([(0, :power_off, 0), (0, :disconnect, 2)], [1, 3, 4, 5]).1.is_empty()
  expect ending([0, 1, 4, 5].map(node => (Tick(0), Action.power_off, NodeId(node))), [1, 4, 5]).1
    .is_empty()
}

test "the results go by a resize in the last tick, which the coordinator hasn't heard of" {
  (usage, stuck) = ending([(0, :power_off, 0), (99, :resize(3), 4)], [1, 4, 5])
  expect usage.disks[4] == DiskUsage { capacity: 3, at_start: 0, peak: 0, at_end: 0 }
  expect stuck.is_empty()
}

fn held_on(cluster: Cluster, node: NodeId) -> List<BlockId> {
  cluster.machines[node].node.blocks.keys()
}

fn is_stuck(cluster: Cluster, block: BlockId) -> Bool {
  layout = cluster.scenario.layout
  need = layout.blocks[block].need
  up = nodes_where(cluster, node => is_up(cluster.machines[node]))
  staying = up.filter(node => not cluster.coordinator.peers[node].is_retiring)
  kept = staying.filter(node => held_on(cluster, node).has(block))
  racks = Set.of(kept.map(node => layout.nodes[node].rack))
  helpers = staying.filter(node => {
    adds_a_rack = racks.size < need.racks and not racks.has(layout.nodes[node].rack)
    not kept.has(node) and (kept.size < need.copies or adds_a_rack)
  })

  up.any(node => held_on(cluster, node).has(block))
    and helpers.size > 0
    and helpers.all(node => not fit_on(cluster, node, held_on(cluster, node) + [block]))
}

test "the results match a recount of the disks after every tick of a storm" (seed: Int) {
  set_time_limit(120s)
  var cluster = Cluster.new(each(cramped_storm(seed), resizing_storm(seed)))
  var usage = Usage.new(cluster)
  limited = nodes_where(cluster, node => cluster.scenario.layout.nodes[node].capacity != :unlimited)
  var history = limited.map(node => List.filled(1, size_of(cluster, held_on(cluster, node))))
  while not cluster.is_over() {
    before = cluster
    step = cluster.step()
    check_room(before, cluster, step)
    usage.record(cluster, step)
    expect usage.disks.keys() == limited
    for at, node in limited {
      history[at].push(size_of(cluster, held_on(cluster, node)))
      (disk, held) = (usage.disks[node], history[at])
      expect cluster.machines[node].node.capacity == :limited(disk.capacity)
      expect disk.at_start == held[0] and disk.peak == held.max() and disk.at_end == held.last()
    }

    stuck = blocks_with_no_room(cluster)
    for block in 0..cluster.scenario.layout.blocks.size {
      expect stuck.has(block) == is_stuck(cluster, block)
    }
  }
}
