import ./samples { one_block }
import ./scenario { Scenario }
import ./storms { storm }

fn recorded(scenario: Scenario) -> Timeline {
  var cluster = Cluster.new(scenario), timeline = Timeline.new(scenario.layout.blocks.size)
  while not cluster.is_over() {
    step = cluster.step()
    timeline.record(cluster, step)
  }

  timeline
}

test "an outage shows from its first tick, though the coordinator never notices it" {
  worst = Reading { condition: :endangered, copies: 1, racks: 1 }
  expect recorded(one_block([(10, :power_off, 0), (13, :power_on, 0)])).periods()
    == [Period { block: 0, from: 10, safe_at: 13, ticks: 3, worst }]
}

test "a block that's out of reach isn't lost until its disks are wiped" {
  dark = recorded(one_block([(0, :power_off, 0), (0, :disconnect, 2), (50, :wipe, 0)]))
  expect dark.at_end(0) == :unreachable

  gone = recorded(one_block([(5, :wipe, 0), (6, :wipe, 2)]))
  worst = Reading { condition: :lost, copies: 0, racks: 0 }
  expect gone.periods() == [Period { block: 0, from: 5, safe_at: none, ticks: 195, worst }]
}

// Looks at every node, with no help from the list of blocks that a step touched.
fn look_at(cluster: Cluster, block: BlockId) -> Reading {
  layout = cluster.scenario.layout
  holders = cluster.machines.filter(machine => machine.node.blocks.has(block))
  up = holders.filter(machine => machine.is_powered and machine.is_connected)
  racks = Set.of(up.map(machine => layout.nodes[machine.node.id].rack)).size
  var condition = Condition.endangered
  need = layout.blocks[block].need
  if up.size >= need.copies and racks >= need.racks { condition = :safe }
  if up.is_empty() {
    condition = if holders.is_empty() { :lost } else { :unreachable }
  }

  Reading { condition, copies: up.size, racks }
}

test "the timeline matches a look at every node in every tick" (seed: Int) {
  timeline = recorded(storm(seed))
  periods = timeline.periods()
  var cluster = Cluster.new(storm(seed)), unsafe_ticks = 0
  while not cluster.is_over() {
    now = cluster.step().at
    for block in 0..cluster.scenario.layout.blocks.size {
      seen = look_at(cluster, block)
      expect timeline.worst(block, now, now + 1) == seen

      covering =
        periods.filter(each => each.block == block and each.from <= now < each.from + each.ticks)
      expect covering.size == if seen.condition == :safe { 0 } else { 1 }
      expect covering.all(
        each => each.worst.copies <= seen.copies and each.worst.racks <= seen.racks
      )
      unsafe_ticks += covering.size
    }
  }

  expect periods.sum(each => each.ticks) == unsafe_ticks
}
