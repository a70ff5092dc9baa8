// What the coordinator remembers about one node.
import ./layout { Tick }
import ./messages { Report, Round }
import ./placement { BlockId, Positive }
import ./room { Room }

// A node is awaited until its first report arrives, or it has been silent long enough to be
// missing.
pub type Standing = awaited | present | missing

pub type Peer {
  pub readonly standing: Standing = :awaited,
  pub readonly is_retiring: Bool = false,
  pub readonly heard_at: Tick = 0,

  // These are from its newest report.
  pub readonly sequence: Size = 0,
  pub readonly obeyed: Round = 0,
  pub readonly blocks: Set<BlockId> = Set(),
  pub readonly capacity: Room = :limited(0),

  // The copies that it was told to delete, and in which round. Such a copy may vanish at any
  // moment, so it doesn't count until a report shows what became of those orders.
  pub readonly deleting: Map<BlockId, Round> = Map(),
}
  // Only a newer report changes what the node is thought to hold or have room for, or settles a
  // deletion.
  claim every method {
    @sequence > old @sequence
      or (@blocks == old @blocks and @capacity == old @capacity and @obeyed == old @obeyed)
  }
  claim every method {
    every block, round in old @deleting { round <= @obeyed or @deleting.has(block) }
  }

  // Only its own new report shows that a node is there, and only silence that it's missing.
  claim every method except [hear] { @heard_at == old @heard_at }
  claim every method except [hear, check_silence] { @standing == old @standing }

  claim @sequence > 0 or @standing is not :present

  // Retirement can't be undone.
  claim every method except [retire] { @is_retiring == old @is_retiring }

pub fn Peer.new() -> Peer { Peer {} }

// A report that was overtaken or repeated is ignored, and isn't even a sign of life.
pub fn Peer.hear(edit self, take report: Report, now: Tick) {
  claim if (old report).sequence <= old @sequence {
    identical(self, old self)
  } else {
    @blocks == (old report).blocks
      and @capacity == (old report).capacity
      and @obeyed == (old report).obeyed
      and @sequence == (old report).sequence
      and @standing == :present
      and @heard_at == now
  }

  claim every block, round in old @deleting {
    round <= (old report).obeyed or @deleting.get(block) == round
  }

  if report.sequence <= @sequence { return }
  @deleting.retain((_, round) => round > report.obeyed)
  @standing = :present
  @heard_at = now
  @sequence = report.sequence
  @obeyed = report.obeyed
  @capacity = report.capacity
  @blocks = take report.blocks
}

// Returns true if the node has just gone missing.
pub fn Peer.check_silence(edit self, now: Tick, missing_after: Positive) -> Bool {
  claim @standing == if now - @heard_at >= missing_after { :missing } else { old @standing }
  claim result == (@standing != old @standing)

  if @standing is :missing or now - @heard_at < missing_after { return false }
  @standing = :missing
  true
}

pub fn Peer.is_quiet(self, now: Tick, report_every: Positive) -> Bool {
  claim result == (now - @heard_at >= 4 * report_every)

  (now - @heard_at) / 4 >= report_every  // Four times a huge `report_every` would overflow.
}

pub fn Peer.retire(edit self) { @is_retiring = true }

pub fn Peer.expect_deletion(edit self, block: BlockId, round: Round) { @deleting[block] = round }

pub fn Peer.has_known_copy(self, block: BlockId) -> Bool {
  @standing is :present and @blocks.has(block) and not @deleting.has(block)
}
