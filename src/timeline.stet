// Records how each block really stood at the end of each tick, whatever the coordinator believed.
import ./cluster { Cluster, Step }
import ./layout { Tick }
import ./placement { BlockId, Site, rack_count }

// From best to worst.
pub type Condition =
  | safe
  | endangered   // It can be read, but has too few copies or racks.
  | unreachable  // Its only copies are on nodes that are off or disconnected.
  | lost         // No disk has it.

// Only finished copies on nodes that can be reached are counted.
pub data Reading { condition: Condition, copies: Size, racks: Size }

pub fn Reading.worst_with(self, other: Reading) -> Reading {
  // A safe tick has no say in how bad a danger was.
  claim if @condition is :safe and other.condition is not :safe { result == other }
  claim if other.condition is :safe and @condition is not :safe { result == self }

  if other.condition != @condition {
    return if Int(other.condition) > Int(@condition) { other } else { self }
  }

  Reading {
    condition: @condition,
    copies: min(@copies, other.copies),
    racks: min(@racks, other.racks),
  }
}

fn observe(cluster: Cluster, block: BlockId) -> Reading {
  layout = cluster.scenario.layout
  var sites = List<Site>(), is_on_a_disk = false
  for node, machine in cluster.machines {
    if not machine.node.blocks.has(block) { continue }
    is_on_a_disk = true
    if machine.is_reachable() { sites.push(Site { node, rack: layout.nodes[node].rack }) }
  }

  condition = if not is_on_a_disk {
    Condition.lost
  } else if sites.is_empty() {
    Condition.unreachable
  } else if layout.blocks[block].need.is_met_by(sites) {
    Condition.safe
  } else {
    Condition.endangered
  }

  Reading { condition, copies: sites.size, racks: rack_count(sites) }
}

data Change { at: Tick, reading: Reading }

// Each block's first change is at tick 0.
pub type Timeline { changes: List<List<Change>>, pub readonly ticks: Tick = 0 }

pub fn Timeline.new(blocks: Size) -> Timeline {
  Timeline { changes: List.filled(blocks, List<Change>()) }
}

// Call this after each step, starting with the first.
pub fn Timeline.record(edit self, cluster: Cluster, step: Step) {
  require step.at == @ticks

  if step.at == 0 {
    for block in 0..@changes.size { @note(block, observe(cluster, block)) }
  } else {
    for block in step.touched { @note(block, observe(cluster, block)) }
  }

  @ticks += 1
}

fn Timeline.note(edit self, block: BlockId, reading: Reading) {
  if @changes[block].last()?.reading != reading {
    @changes[block].push(Change { at: @ticks, reading })
  }
}

// The worst that the block was in the ticks from `from` up to, but not including, `until`.
pub fn Timeline.worst(self, block: BlockId, from: Tick, until: Tick) -> Reading {
  require from < until <= @ticks

  changes = @changes[block]
  first = changes.partition_point(change => change.at <= from) - 1
  var worst = changes[first].reading
  for change in changes[first..] {
    if change.at >= until { break }
    worst = worst.worst_with(change.reading)
  }

  worst
}

pub fn Timeline.at_end(self, block: BlockId) -> Condition {
  @worst(block, @ticks - 1, @ticks).condition
}

pub fn Timeline.ends_safe(self) -> Bool {
  @changes.all(changes => changes.last()?.reading.condition == :safe)
}

// An unbroken run of ticks in which a block wasn't safe.
pub data Period {
  block: BlockId,
  from: Tick,
  safe_at: Tick?,  // None if the run ended first.
  ticks: Tick,
  worst: Reading,
}

// In order of block, and then of time.
pub fn Timeline.periods(self) -> List<Period> {
  var periods = List<Period>()
  for block, changes in @changes {
    var began: Tick? = none
    for change in changes {
      if change.reading.condition is not :safe {
        began = began else change.at
      } else if began.take() is some(from) {
        periods.push(@period(block, from, change.at))
      }
    }

    if began is some(from) { periods.push(@period(block, from, none)) }
  }

  periods
}

fn Timeline.period(self, block: BlockId, from: Tick, safe_at: Tick?) -> Period {
  until = safe_at else @ticks
  Period { block, from, safe_at, ticks: until - from, worst: @worst(block, from, until) }
}
