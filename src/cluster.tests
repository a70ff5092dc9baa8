import ./audit { Audit, check_settled }
import ./network { Conditions }
import ./samples { one_block }
import ./storms { storm }

fn Cluster.run_until(edit self, end: Tick) -> ignorable List<Event> {
  var events = List<Event>()
  while @now < end { events.append(@step().events) }
  events
}

fn Cluster.holders(self) -> List<NodeId> {
  @machines.filter(machine => machine.node.blocks.has(0)).map(machine => machine.node.id)
}

test "a healthy cluster does nothing" {
  var cluster = Cluster.new(one_block([]))
  expect cluster.run_until(200).is_empty() and cluster.is_over()
}

test "a dark rack's copy is made again, and the extra is trimmed when it returns" {
  (away, back) = each((Action.power_off, Action.power_on), (Action.disconnect, Action.reconnect))
  var cluster = Cluster.new(one_block([(10, away, 0), (10, away, 1), (100, back, 0)]))
  expect cluster.run_until(100).has(:declared_missing(0)) and cluster.holders() == [0, 2, 4]
  expect cluster.run_until(200).has(:heard_again(0)) and cluster.holders() == [2, 4]
}

test "a short outage causes no copying" {
  var cluster = Cluster.new(one_block([(10, :power_off, 0), (15, :power_on, 0)]))
  expect cluster.run_until(100) == [:incident(:power_off, 0), :incident(:power_on, 0)]
}

test "a wiped node gets its copy back without going missing" {
  var cluster = Cluster.new(one_block([(10, :wipe, 0)]))
  events = cluster.run_until(100)
  expect events.has(:stored(0, 0)) and not events.has(:declared_missing(0))
}

test "a retiring node's copy is replaced before it's deleted" {
  var cluster = Cluster.new(one_block([(10, :retire, 0)]))
  changes = cluster.run_until(100).filter(event => event is :stored(_, _) | :deleted(_, _))
  expect changes == [:stored(0, 1), :deleted(0, 0)]
}

test "a retiring node keeps its copy while no other rack can take it" {
  var cluster = Cluster.new(one_block([
    (0, :power_off, 1),
    (0, :power_off, 4),
    (0, :power_off, 5),
    (10, :retire, 0),
  ]))

  cluster.run_until(200)
  expect cluster.holders() == [0, 2, 3]
}

test "a copy whose only source dies is never finished" {
  var cluster = Cluster.new(one_block([(10, :wipe, 0), (40, :wipe, 2)], size: 50))
  cluster.run_until(40)
  expect cluster.machines[0].node.downloads[0].received.size > 0
  cluster.run_until(200)
  expect cluster.holders().is_empty() and cluster.coordinator.transfers.is_empty()
}

// No coordinator could avoid this, since the news of the failure is still on its way.
test "a copy that's lost just as another is trimmed is made again" {
  var quiet = Cluster.new(one_block([(10, :retire, 0)]))
  while not quiet.step().events.any(event => event is :decided(:trimmed(_))) {}

  var cluster = Cluster.new(one_block([(10, :retire, 0), (quiet.now, :wipe, 2)]))
  cluster.run_until(quiet.now + 2)
  expect cluster.holders() == [1]
  cluster.run_until(200)
  expect cluster.holders() == [1, 2]
}

// Audits every tick of a storm, and then mends the network and lets the cluster settle.
fn weather(seed: Int) -> Audit {
  var cluster = Cluster.new(storm(seed)), audit = Audit.new()
  while not cluster.is_over() { audit.step(edit cluster) }

  cluster.network = Network.new(Conditions {}, seed)
  for _ in 0..300 { audit.step(edit cluster) }
  check_settled(cluster)
  audit
}

test "every rule holds through a storm, and the cluster settles after it" (seed: Int) {
  set_time_limit(120s)
  _ = weather(seed)
}

test "storms give the coordinator plenty to repair and to trim" {
  audits = List.filled_by(20, seed => weather(seed))
  expect audits.sum(audit => audit.repairs) > 50 and audits.sum(audit => audit.deletions) > 50
}

test "the same scenario gives the same run" (seed: Int) {
  var first = Cluster.new(storm(seed)), second = Cluster.new(storm(seed))
  expect first.run_until(60) == second.run_until(60)
}
