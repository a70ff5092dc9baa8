// The rules that the coordinator follows. It hears reports at any time, and acts in rounds. Each
// round ends with new orders for every node, so orders that were lost need no retry.
import ./layout { Layout, Tick }
import ./messages { Orders, Report, Round, Transfer }
import ./peer { Peer }
import ./picture { Picture, is_talking }
import ./placement { BlockId, NodeId, Positive, meets }
import ./plan { Plan }
import ./repair { fill }
import ./repair_rules { can_run, can_start, is_most_urgent, is_whole }
import ./survey { reported_copies, survey }
import ./transfer_rules { is_full_size }
import ./trim { Deletion, Trimmer, has_surplus, is_safe, staying_elsewhere }
import ./trim_history { Trims, are_upheld, with_trims }

pub type Decision =
  | started(transfer: Transfer, known_copies: Size)
  | finished(Transfer)
  | canceled(Transfer)
  | trimmed(Deletion)

pub type Coordinator {
  pub readonly layout: Layout,
  pub readonly report_every: Positive,
  missing_after: Positive,
  pub readonly peers: List<Peer>,
  pub readonly round: Round = 0,
  pub readonly transfers: List<Transfer> = [],
  pub readonly trimmer: Trimmer,
  pub readonly latest_trims: ProofOnly<Trims> = proof_only(Trims()),
}
  claim are_upheld(@latest_trims, @layout, @peers)
  claim every method except [run_round] { identical(@latest_trims, old @latest_trims) }
  claim every transfer in @transfers { is_full_size(@layout, transfer.block, transfer.chunks) }
  claim every method {
    identical(@layout, old @layout) and @report_every == old @report_every
  }

  // Rounds are counted, repairs are started and surpluses are noticed only by `run_round`.
  claim every method except [run_round] {
    @round == old @round and @transfers == old @transfers and identical(@trimmer, old @trimmer)
  }

pub fn Coordinator.new(
  take layout: Layout,
  report_every: Positive,
  missing_after: Positive,
) -> Coordinator {
  peers = layout.nodes.map(_ => Peer.new())
  Coordinator { layout, report_every, missing_after, peers, trimmer: Trimmer.new() }
}

// Returns true if the report is from a node that was missing.
pub fn Coordinator.hear(edit self, take report: Report, now: Tick) -> Bool {
  edit peer = @peers[report.node]
  was_missing = peer.standing is :missing
  peer.hear(report, now)
  was_missing and peer.standing is :present
}

// Returns the nodes that have just gone missing.
pub fn Coordinator.check_silence(edit self, now: Tick) -> List<NodeId> {
  // No node that's been silent too long is still counted on, and no other is given up.
  claim @peers.size == old @peers.size
  claim every node, was in old @peers {
    @peers[node].standing
      == if now - was.heard_at >= @missing_after { :missing } else { was.standing }
  }

  // Unless `missing_after` is high, a quiet node is missing too, so being quiet changes nothing.
  claim if @missing_after <= 4 * @report_every {
    every peer in @peers {
      peer.standing is :missing or not peer.is_quiet(now, @report_every)
    }
  }

  var missing = List<NodeId>()
  for node in 0..@peers.size {
    if @peers[node].check_silence(now, @missing_after) { missing.push(node) }
  }

  missing
}

pub fn Coordinator.retire(edit self, node: NodeId) { @peers[node].retire() }

// `orders` has an item for each node.
pub data Outcome { orders: List<Orders>, decisions: List<Decision> }

// Whether there's such a node, and it isn't quiet. This goes by the reports, and not by a picture.
spec fn Coordinator.has_heard_lately(self, node: Int, now: Tick) -> Bool {
  0 <= node < @peers.size and now - @peers[node].heard_at < 4 * @report_every
}

pub spec fn can_lose(before: Coordinator, block: BlockId, node: NodeId, now: Tick) -> Bool {
  if block >= before.layout.blocks.size { return false }
  noticed = before.trimmer.noticed_in.get(block) else return false
  copies = reported_copies(before.layout, before.peers, block, before.peers.size)
  confirmed = copies.filter(held => {
    held.as_of >= noticed and before.has_heard_lately(held.site.node, now)
  })

  meets(staying_elsewhere(confirmed, node), before.layout.blocks[block].need)
}

// A deletion that's safe by the picture is safe by the reports that the picture was made from.
proof fn safe_by_reports(before: Coordinator, known: Picture, deletion: Deletion, now: Tick) {
  require is_safe(known, before.trimmer.noticed_in, deletion)
  require known.blocks.size == before.layout.blocks.size
  require every id, block in known.blocks {
    block.need == before.layout.blocks[id].need
      and block.copies == reported_copies(before.layout, before.peers, id, before.peers.size)
  }

  require every node: NodeId {
    is_talking(known.hosts, node) == before.has_heard_lately(node, now)
  }

  claim can_lose(before, deletion.block, deletion.node, now)
}

// No report is forgotten, and no deletion that's outstanding.
spec fn only_adds_deletions(before: [Peer], after: [Peer], round: Round) -> Bool {
  after.size == before.size and every node, was in before {
    now = after[node]
    identical(now.blocks, was.blocks)
      and now.capacity == was.capacity
      and now.sequence == was.sequence
      and now.obeyed == was.obeyed
      and now.heard_at == was.heard_at
      and now.is_retiring == was.is_retiring
      and every block: BlockId {
        now.deleting.get(block) == was.deleting.get(block) or now.deleting.get(block) == round
      }
  }
}

pub fn Coordinator.run_round(edit self, now: Tick) -> Outcome {
  claim result.orders.size == @peers.size
  claim @round == old @round + 1 and every orders in result.orders { orders.round == @round }
  claim only_adds_deletions(old @peers, @peers, @round)

  // Each new repair is the most urgent that could start, and none that could start is left out.
  spec known = survey(old @layout, old @peers, now, old @report_every)
  claim every at, transfer in @transfers {
    (old @transfers).has(transfer) or is_most_urgent(known, @transfers[..at], transfer)
  }

  // No repair starts from or to a node that's quiet.
  claim every transfer in @transfers {
    (old @transfers).has(transfer) or every node, peer in old @peers {
      not transfer.involves(node) or now - peer.heard_at < 4 * @report_every
    }
  }

  // Only a transfer that's still needed and possible is kept ahead of the queue.
  claim every at, transfer in @transfers { can_run(known, @transfers[..at], transfer) }

  claim if (old @peers).all(peer => peer.standing is not :awaited) {
    every repair: Transfer { not can_start(known, @transfers, repair) }
  }

  claim every node, orders in result.orders {
    orders.transfers == @transfers.filter(transfer => transfer.involves(node))
  }

  // No node is ordered to take part in more transfers than its limit.
  claim every node, orders in result.orders {
    orders.transfers.size <= (old @layout).nodes[node].transfer_limit
  }

  // A deletion leaves enough confirmed copies and racks, and its copy stops counting at once.
  claim every node, orders in result.orders {
    every block in orders.deletions {
      can_lose(old self, block, node, now) and @peers[node].deleting.get(block) == orders.round
    }
  }

  // A new notice bears this round's number, which no earlier orders had. It lasts only while the
  // block has a surplus, and a deletion uses it up.
  claim every block, since in @trimmer.noticed_in {
    since == ((old @trimmer).noticed_in.get(block) else @round)
      and block < known.blocks.size
      and has_surplus(known.blocks[block])
  }

  claim every orders in result.orders {
    every block in orders.deletions { not @trimmer.noticed_in.has(block) }
  }

  // A block's latest trim is never forgotten, and a new one goes by the reports as they stood.
  claim every block, _ in old @latest_trims { @latest_trims.has(block) }
  claim every block, trim in @latest_trims {
    identical((old @latest_trims).get(block), some(trim))
      or (identical(trim.peers, old @peers) and trim.hosts == known.hosts)
  }

  // No two nodes are told to delete the same block, each relying on the other's copy.
  claim every node, orders in result.orders {
    every other, others in result.orders {
      every block in orders.deletions { other == node or not others.deletions.has(block) }
    }
  }

  @round += 1
  var plan = Plan.new(survey(@layout, @peers, now, @report_every)), decisions = List<Decision>()

  // Until every node is accounted for, a block may only seem to be short of copies.
  is_ready = @peers.all(peer => peer.standing is not :awaited)
  if is_ready { schedule(edit plan, @transfers, edit decisions) }
  @transfers = plan.transfers

  deletions = @trimmer.decide(plan.known, plan.free_room, @round)
  prove every deletion in deletions { can_lose(old self, deletion.block, deletion.node, now) } by {
    safe_by_reports(old self, plan.known, deletion, now)
  }

  @latest_trims = proof_only(
    with_trims(@latest_trims, deletions, (old @trimmer).noticed_in, plan.known.hosts, @peers)
  )
  expect_deletions(edit @peers, deletions, @round)
  for deletion in deletions { decisions.push(:trimmed(deletion)) }

  orders = List.filled_by(@peers.size, node => Orders {
    round: @round,
    transfers: plan.transfers_of(node),
    deletions: deletions.filter(deletion => deletion.node == node).map(deletion => deletion.block),
  })

  Outcome { orders, decisions }
}

fn expect_deletions(edit peers: [Peer], deletions: [Deletion], round: Round) {
  claim only_adds_deletions(old peers, peers, round)
  claim every deletion in deletions {
    deletion.node < peers.size and peers[deletion.node].deleting.get(deletion.block) == round
  }

  claim every node, peer in peers {
    every block, _ in peer.deleting {
      (old peers)[node].deleting.has(block) or deletions.has(Deletion { block, node })
    }
  }

  for at, deletion in deletions {
    invariant only_adds_deletions(old peers, peers, round)
    invariant every done in deletions[..at] {
      done.node < peers.size and peers[done.node].deleting.get(done.block) == round
    }

    peers[deletion.node].expect_deletion(deletion.block, round)
  }
}

// A transfer that's under way and still useful is never interrupted for a more urgent one.
fn schedule(edit plan: Plan, under_way: [Transfer], edit decisions: List<Decision>) {
  proved require plan.transfers.is_empty()
  proved require every transfer in under_way { is_whole(plan.known, transfer) }
  claim plan.known == (old plan).known
  claim every repair: Transfer { not can_start(plan.known, plan.transfers, repair) }
  claim every at, transfer in plan.transfers { can_run(plan.known, plan.transfers[..at], transfer) }

  claim every at, transfer in plan.transfers {
    under_way.has(transfer) or is_most_urgent(plan.known, plan.transfers[..at], transfer)
  }

  for transfer in under_way {
    // The proof goes through without this, but only by a much longer search.
    invariant every at, kept in plan.transfers { can_run(plan.known, plan.transfers[..at], kept) }

    if plan.carry_over(transfer) { continue }
    has_arrived = plan.known.blocks[transfer.block].is_on(transfer.target)
    decisions.push(if has_arrived { :finished(transfer) } else { :canceled(transfer) })
  }

  carried = plan.transfers.size
  fill(edit plan)
  for transfer in plan.transfers[carried..] {
    decisions.push(:started(transfer, plan.known.blocks[transfer.block].copies.size))
  }
}
