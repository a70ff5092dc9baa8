// The rules that the coordinator follows. It hears reports at any time, and acts in rounds. Each
// round ends with new orders for every node, so orders that were lost need no retry.
import ./layout { Layout, Tick }
import ./messages { Orders, Report, Round, Transfer }
import ./peer { Peer }
import ./placement { NodeId, Positive }
import ./repair { Plan }
import ./survey { survey }

pub type Decision =
  | declared_missing(NodeId)
  | started(transfer: Transfer, known_copies: Size)
  | finished(Transfer)
  | canceled(Transfer)

pub type Coordinator {
  pub readonly layout: Layout,
  missing_after: Positive,
  pub readonly peers: List<Peer>,
  pub readonly round: Round = 0,
  pub readonly transfers: List<Transfer> = [],
}

pub fn Coordinator.new(take layout: Layout, missing_after: Positive) -> Coordinator {
  peers = layout.nodes.map(_ => Peer.new())
  Coordinator { layout, missing_after, peers }
}

// Returns true if the report is from a node that was missing.
pub fn Coordinator.hear(edit self, take report: Report, now: Tick) -> Bool {
  edit peer = @peers[report.node]
  was_missing = peer.standing is :missing
  peer.hear(report, now)
  was_missing and peer.standing is :present
}

pub fn Coordinator.retire(edit self, node: NodeId) { @peers[node].retire() }

// `orders` has an item for each node.
pub data Outcome { orders: List<Orders>, decisions: List<Decision> }

pub fn Coordinator.run_round(edit self, now: Tick) -> Outcome {
  // No node is ordered to take part in more transfers than its limit.
  claim every node, orders in result.orders {
    orders.transfers.size <= (old @layout).nodes[node].transfer_limit
  }

  @round += 1
  var decisions = List<Decision>()
  for node in 0..@peers.size {
    if @peers[node].check_silence(now, @missing_after) { decisions.push(:declared_missing(node)) }
  }

  // Until every node is accounted for, a block may only seem to be short of copies.
  is_ready = @peers.all(peer => peer.standing is not :awaited)
  var plan = Plan.new(survey(@layout, @peers))
  if is_ready { schedule(edit plan, @transfers, edit decisions) }
  @transfers = plan.transfers

  orders = List.filled_by(plan.known.hosts.size, node => Orders {
    round: @round,
    transfers: plan.transfers.filter(transfer => transfer.involves(node)),
    deletions: [],
  })

  Outcome { orders, decisions }
}

// A transfer that's under way and still useful is never interrupted for a more urgent one.
fn schedule(edit plan: Plan, under_way: [Transfer], edit decisions: List<Decision>) {
  claim plan.known == (old plan).known

  for transfer in under_way {
    if plan.carry_over(transfer) { continue }
    has_arrived = plan.known.blocks[transfer.block].is_on(transfer.target)
    decisions.push(if has_arrived { :finished(transfer) } else { :canceled(transfer) })
  }

  carried = plan.transfers.size
  plan.fill()
  for transfer in plan.transfers[carried..] {
    decisions.push(:started(transfer, plan.known.blocks[transfer.block].copies.size))
  }
}
