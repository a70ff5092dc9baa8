import ./audit { Audit, check_settled }
import ./audit_helpers { size_of }
import ./network { Conditions }
import ./samples { one_block }
import ./storms { cramped_storm, resizing_storm, storm }

fn Cluster.run_until(edit self, end: Tick) -> ignorable List<Event> {
  var events = List<Event>()
  while @now < end { events.append(@step().events) }
  events
}

fn Cluster.holders(self) -> List<NodeId> {
  @machines.filter(machine => machine.node.blocks.has(0)).map(machine => machine.node.id)
}

test "a healthy cluster does nothing" {
  var cluster = Cluster.new(one_block([]))
  expect cluster.run_until(200).is_empty() and cluster.is_over()
}

test "a dark rack's copy is made again, and the extra is trimmed when it returns" {
  (away, back) = each((Action.power_off, Action.power_on), (Action.disconnect, Action.reconnect))
  var cluster = Cluster.new(one_block([(10, away, 0), (10, away, 1), (100, back, 0)]))
  expect cluster.run_until(100).has(:declared_missing(0)) and cluster.holders() == [0, 2, 4]
  expect cluster.run_until(200).has(:heard_again(0)) and cluster.holders() == [2, 4]
}

test "a short outage causes no copying" {
  var cluster = Cluster.new(one_block([(10, :power_off, 0), (15, :power_on, 0)]))
  expect cluster.run_until(100) == [:incident(:power_off, 0), :incident(:power_on, 0)]
}

test "a wiped node gets its copy back without going missing" {
  var cluster = Cluster.new(one_block([(10, :wipe, 0)]))
  events = cluster.run_until(100)
  expect events.has(:stored(0, 0)) and not events.has(:declared_missing(0))
}

test "a retiring node's copy is replaced before it's deleted" {
  var cluster = Cluster.new(one_block([(10, :retire, 0)]))
  changes = cluster.run_until(100).filter(event => event is :stored(_, _) | :deleted(_, _))
  expect changes == [:stored(0, 1), :deleted(0, 0)]
}

test "a retiring node keeps its copy while no other rack can take it" {
  var cluster = Cluster.new(one_block([
    (0, :power_off, 1),
    (0, :power_off, 4),
    (0, :power_off, 5),
    (10, :retire, 0),
  ]))

  cluster.run_until(200)
  expect cluster.holders() == [0, 2, 3]
}

test "a copy whose only source dies is never finished" {
  var cluster = Cluster.new(one_block([(10, :wipe, 0), (40, :wipe, 2)], size: 50))
  cluster.run_until(40)
  expect cluster.machines[0].node.downloads[0].received.size > 0
  cluster.run_until(200)
  expect cluster.holders().is_empty() and cluster.coordinator.transfers.is_empty()
}

// Reports are so uneven that each transfer is soon canceled, as one of its ends seems missing.
test "a long copy is finished though healthy nodes keep being taken for missing" {
  var cluster = Cluster.new(Scenario {
    ..one_block([(0, :wipe, 0)], size: 200),
    missing_after: 6,
    network: Conditions { max_delay: each(8, 14) },
    seed: each(1..=3),
  })

  events = cluster.run_until(3000)
  expect events.any(event => event is :decided(:canceled(_)))
  expect cluster.holders().any(node => cluster.scenario.layout.nodes[node].rack != 1)
}

// Node 0 is partway through fetching the block from node 2, and tick 40 is next.
fn while_copying(later: [(Tick, Action, NodeId)]) -> Cluster {
  var cluster = Cluster.new(one_block([(10, :wipe, 0)] + later, size: 50))
  cluster.run_until(40)
  expect cluster.chunks_fetched() > 0
  cluster
}

fn Cluster.chunks_fetched(self) -> Int { @machines[0].node.downloads[0].received.size }

test "a source that's down or wiped sends no more chunks, though those on their way arrive" {
  var cluster = while_copying([(40, each(Action.power_off, Action.disconnect, Action.wipe), 2)])
  at_failure = cluster.chunks_fetched()
  cluster.run_until(42)
  arrived = cluster.chunks_fetched()
  cluster.run_until(55)
  expect at_failure < arrived and cluster.chunks_fetched() == arrived
}

test "a disconnected target gets no chunks, and later goes on from where it was" {
  var cluster = while_copying([(40, :disconnect, 0), (50, :reconnect, 0)])
  at_failure = cluster.chunks_fetched()
  cluster.run_until(51)
  expect cluster.chunks_fetched() == at_failure
  expect cluster.run_until(200).has(:stored(0, 0))
}

test "even the shortest power cut loses an unfinished copy" {
  var cluster = while_copying([(40, :power_off, 0), (each(40, 45), :power_on, 0)])
  cluster.run_until(41)
  expect cluster.machines[0].node.downloads.is_empty()
  expect cluster.run_until(200).has(:stored(0, 0))
}

test "a node that's down when a deletion arrives keeps its copy until it's back" {
  (away, back) = each((Action.power_off, Action.power_on), (Action.disconnect, Action.reconnect))
  var cluster =
    Cluster.new(one_block([(10, :retire, 0), (tick_after_trim(), away, 0), (100, back, 0)]))
  cluster.run_until(100)
  expect cluster.holders() == [0, 1, 2]
  cluster.run_until(200)
  expect cluster.holders() == [1, 2]
}

test "a node that's both off and disconnected needs both mended" {
  mend = each(Action.power_on, Action.reconnect)
  var cluster = Cluster.new(one_block([(10, :power_off, 0), (10, :disconnect, 0), (11, mend, 0)]))
  events = cluster.run_until(200)
  expect events.has(:declared_missing(0)) and not events.has(:heard_again(0))
}

// The first tick at which node 0, having retired at tick 10, could get the order to delete.
fn tick_after_trim() -> Tick {
  var undisturbed = Cluster.new(one_block([(10, :retire, 0)]))
  while not undisturbed.step().events.any(event => event is :decided(:trimmed(_))) {
    expect not undisturbed.is_over()
  }

  undisturbed.now
}

// No coordinator could avoid this, since the news of the failure is still on its way.
test "a copy that's lost just as another is trimmed is made again" {
  at = tick_after_trim()
  var cluster = Cluster.new(one_block([(10, :retire, 0), (at, :wipe, 2)]))
  cluster.run_until(at + 2)
  expect cluster.holders() == [1]
  cluster.run_until(200)
  expect cluster.holders() == [1, 2]
}

// Node 0 goes dark, and only node 4 may have room for a new copy.
fn one_target(capacity: Positive, later: [(Tick, Action, NodeId)]) -> Cluster {
  var made = one_block([(0, :power_off, 0)] + later)
  for small in [1, 3, 5] { made.layout.nodes[small].capacity = :limited(2) }
  made.layout.nodes[4].capacity = :limited(capacity)
  Cluster.new(made)
}

test "a block that was stuck is repaired once a disk grows" {
  var cluster = one_target(2, [(100, :resize(3), 4)])
  cluster.run_until(100)
  expect cluster.holders() == [0, 2]
  expect cluster.run_until(200).has(:stored(0, 4))
}

test "a transfer to a disk that has just shrunk is canceled, and starts again when it grows" {
  var cluster = one_target(3, [(21, :resize(2), 4), (100, :resize(3), 4)])
  expect cluster.run_until(21).last() is some(:decided(:started(_, _)))
  cluster.run_until(100)
  expect cluster.coordinator.transfers.is_empty() and cluster.holders() == [0, 2]
  expect cluster.run_until(200).has(:stored(0, 4))
}

test "a disk isn't shrunk below a copy that's arriving or finished, then or later" {
  var cluster = one_target(3, [(each(23, 50), :resize(2), 4), (100, :wipe, 4)])
  expect cluster.run_until(100).has(:not_resized(2, 4)) and cluster.holders() == [0, 2, 4]
  expect cluster.run_until(200).has(:stored(0, 4))
}

test "a retiring node can be resized" {
  var cluster = one_target(2, [(1, :retire, 4), (2, :resize(9), 4)])
  expect cluster.run_until(100).has(:incident(:resize(9), 4)) and cluster.holders() == [0, 2]
}

// Audits every tick of a storm, and then mends the network and lets the cluster settle.
fn weather(stormy: Scenario) -> Audit {
  var cluster = Cluster.new(stormy), audit = Audit.new()
  while not cluster.is_over() { audit.step(edit cluster) }

  cluster.network = Network.new(Conditions {}, stormy.seed)
  for _ in 0..300 { audit.step(edit cluster) }
  check_settled(cluster)
  audit
}

test "every rule holds through a storm, and the cluster settles after it" (seed: Int) {
  set_time_limit(120s)
  _ = weather(storm(seed))
}

test "every rule holds through a storm on cramped disks, and what has room is repaired" (
  seed: Int,
) {
  set_time_limit(120s)
  _ = weather(cramped_storm(seed))
}

test "cramped storms make nodes wait for room, and drop canceled copies" {
  var waits = 0, drops = 0
  for seed in 0..40 {
    var cluster = Cluster.new(cramped_storm(seed))
    while not cluster.is_over() {
      before = cluster.machines
      _ = cluster.step()
      for id, machine in cluster.machines {
        node = machine.node
        present = node.blocks.keys() + node.downloads.keys()
        waits += node.transfers.count(each => each.target == id and not present.has(each.block))
        drops += before[id].node.downloads.count((block, _) => not present.has(block))
      }
    }
  }

  expect waits > 10 and drops > 10
}

test "every rule holds through a storm of resizes, and what has room is repaired" (seed: Int) {
  set_time_limit(120s)
  _ = weather(resizing_storm(seed))
}

test "storms have resizes that work, that an unfinished copy stops, and that drop a canceled one" {
  var worked = 0, stopped = 0, dropping = 0
  for seed in 0..40 {
    var cluster = Cluster.new(resizing_storm(seed))
    while not cluster.is_over() {
      before = cluster.machines
      for event in cluster.step().events {
        if event is :incident(:resize(chunks), resized) {
          worked += 1
          was = before[resized].node
          if size_of(cluster, was.blocks.keys() + was.downloads.keys()) > chunks { dropping += 1 }
        }

        :not_resized(capacity, id) = event else continue
        finished = size_of(cluster, before[id].node.blocks.keys())
        if before[id].is_reachable() and finished <= capacity { stopped += 1 }
      }
    }
  }

  expect worked > 100 and stopped > 10 and dropping > 10
}

type Patience = Int where 20 <= it <= 120

// Nodes are quiet here for long before they're missing.
test "every rule holds through a storm when missing_after is high" (seed: Int, patience: Patience) {
  set_time_limit(120s)
  _ = weather(Scenario { ..storm(seed), missing_after: patience })
}

type Delay = Int where 1 <= it <= 30

// `weather` settles on a fast network. Here a reply may take many rounds, to the very end.
test "the cluster settles on a network that stays slow" (seed: Int, delay: Delay) {
  set_time_limit(120s)
  stormy = each(storm(seed), cramped_storm(seed), resizing_storm(seed))
  var cluster = Cluster.new(Scenario {
    ..stormy,
    missing_after: stormy.report_every + 4,
    network: Conditions { min_delay: delay, max_delay: delay + 3 },
  })

  cluster.run_until(stormy.ticks + 100 * (delay + 10))
  check_settled(cluster)
}

// Nodes are often quiet here, to the very end, but those that are up are never missing.
test "the cluster settles on a network that stays lossy, when missing_after is high" (seed: Int) {
  set_time_limit(120s)
  stormy = each(storm(seed), cramped_storm(seed), resizing_storm(seed))
  var cluster = Cluster.new(Scenario {
    ..stormy,
    missing_after: 100 * stormy.report_every,
    network: Conditions { ..stormy.network, loss_percent: 60 },
  })

  cluster.run_until(5000)
  check_settled(cluster)
}

// A node is quiet in two rounds of three here, and each copy takes hundreds of rounds.
test "a long copy is never stopped on a network where nodes are mostly quiet" {
  var cluster = Cluster.new(Scenario {
    ..one_block([(0, :wipe, 0)], size: 20),
    missing_after: 10_000,
    network: Conditions { loss_percent: 90 },
    seed: each(1..=5),
  })

  expect not cluster.run_until(10_000).any(event => event is :decided(:canceled(_)))
  check_settled(cluster)
}

// The audit once took a finished copy for an unfinished one in this storm.
test "every rule holds when chunks are on their way as a transfer restarts" {
  _ = weather(storm(319))
}

test "storms give the coordinator plenty to repair and to trim" {
  audits = List.filled_by(20, seed => weather(storm(seed)))
  expect audits.sum(audit => audit.repairs) > 50 and audits.sum(audit => audit.deletions) > 50
}

test "the same scenario gives the same run" (seed: Int) {
  var first = Cluster.new(storm(seed)), second = Cluster.new(storm(seed))
  expect first.run_until(60) == second.run_until(60)
}
