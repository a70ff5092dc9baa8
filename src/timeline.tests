import ./samples { one_block }
import ./scenario { Action, Scenario }
import ./storms { storm }

fn recorded(scenario: Scenario) -> Timeline {
  var cluster = Cluster.new(scenario), timeline = Timeline.new(scenario.layout.blocks.size)
  while not cluster.is_over() {
    step = cluster.step()
    timeline.record(cluster, step)
  }

  timeline
}

test "an outage shows from its first tick, though the coordinator never notices it" {
  worst = Reading { condition: :endangered, copies: 1, racks: 1 }
  expect recorded(one_block([(10, :power_off, 0), (13, :power_on, 0)])).periods()
    == [Period { block: 0, from: 10, safe_at: 13, ticks: 3, worst }]
}

test "a block that's out of reach isn't lost until its disks are wiped" {
  dark = recorded(one_block([(0, :power_off, 0), (0, :disconnect, 2), (50, :wipe, 0)]))
  expect dark.at_end(0) == :unreachable

  gone = recorded(one_block([(5, :wipe, 0), (6, :wipe, 2)]))
  worst = Reading { condition: :lost, copies: 0, racks: 0 }
  expect gone.periods() == [Period { block: 0, from: 5, safe_at: none, ticks: 195, worst }]
}

test "a run doesn't end safe with one block that's endangered, unreachable or lost" {
  action = each(Action.power_off, Action.wipe)
  var scenario = one_block([(199, action, 3), (199, action, each(3, 4))])
  scenario.layout.blocks.push(scenario.layout.blocks[0])
  scenario.placed_on.push([3, 4])
  timeline = recorded(scenario)
  expect timeline.at_end(0) == :safe and not timeline.ends_safe()
}

// Looks at every node, with no help from the list of blocks that a step touched.
fn look_at(cluster: Cluster, block: BlockId) -> Reading {
  layout = cluster.scenario.layout
  holders = cluster.machines.filter(machine => machine.node.blocks.has(block))
  up = holders.filter(machine => machine.is_powered and machine.is_connected)
  racks = Set.of(up.map(machine => layout.nodes[machine.node.id].rack)).size
  var condition = Condition.endangered
  need = layout.blocks[block].need
  if up.size >= need.copies and racks >= need.racks { condition = :safe }
  if up.is_empty() {
    condition = if holders.is_empty() { :lost } else { :unreachable }
  }

  Reading { condition, copies: up.size, racks }
}

test "the timeline matches a look at every node in every tick" (seed: Int) {
  timeline = recorded(storm(seed))
  periods = timeline.periods()
  var cluster = Cluster.new(storm(seed)), unsafe_ticks = 0
  while not cluster.is_over() {
    now = cluster.step().at
    for block in 0..cluster.scenario.layout.blocks.size {
      seen = look_at(cluster, block)
      expect timeline.worst(block, now, now + 1) == seen

      covering =
        periods.filter(each => each.block == block and each.from <= now < each.from + each.ticks)
      expect covering.size == if seen.condition == :safe { 0 } else { 1 }
      expect covering.all(
        each => each.worst.copies <= seen.copies and each.worst.racks <= seen.racks
      )
      unsafe_ticks += covering.size
    }
  }

  expect periods.sum(each => each.ticks) == unsafe_ticks
}

fn worst_of(readings: [Reading]) -> Reading? {
  worst_first = [Condition.lost, :unreachable, :endangered, :safe]
  condition = try worst_first.first_where(worst => readings.any(each => each.condition == worst))
  counted = readings.filter(each => condition is :safe or each.condition is not :safe)
  Reading {
    condition,
    copies: try counted.map(each => each.copies).min(),
    racks: try counted.map(each => each.racks).min(),
  }
}

type Width = Int where 1 <= it <= 40

test "each period and each column shows exactly the worst of its ticks" (seed: Int, width: Width) {
  timeline = recorded(storm(seed))
  for block in 0..timeline.changes.size {
    readings = List.filled_by(timeline.ticks, now => timeline.worst(block, now, now + 1))
    for from in 0..timeline.ticks by width {
      until = min(from + width, timeline.ticks)
      expect worst_of(readings[from..until]) == timeline.worst(block, from, until)
    }

    for period in timeline.periods().filter(each => each.block == block) {
      expect worst_of(readings[period.from..period.from + period.ticks]) == period.worst
    }
  }
}

type Few = Int where 1 <= it <= 4

// The legend says that a digit means "endangered, with that many copies". A storm seldom leaves a
// block safe with fewer copies than it had in danger, so this draws the ticks themselves.
test "a column shows a state that its block was really in" (ticks: List<(Condition, Few)>) {
  if ticks.is_empty() { return }
  changes = List.filled_by(ticks.size, at => {
    (condition, held) = ticks[at]
    copies = if condition is :safe | :endangered { Size(held) } else { 0 }
    Change { at, reading: Reading { condition, copies, racks: min(copies, 1) } }
  })

  timeline = Timeline { changes: [changes], ticks: ticks.size }
  for from in 0..ticks.size {
    until = min(from + 4, ticks.size)
    shown = timeline.worst(0, from, until)
    expect changes[from..until].any(change => change.reading == shown)
  }
}
