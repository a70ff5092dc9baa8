// What the coordinator knows at the start of a round. Repairs and trims are decided from this.
import ./messages { Round }
import ./placement { Need, NodeId, Positive, RackId, Site }
import ./room { Room }

// When no new report comes from a node, it's quiet after four times `report_every` ticks, and it's
// missing, and so not present, after `missing_after`.
pub data Host {
  rack: RackId,
  transfer_limit: Positive,
  is_present: Bool,
  is_quiet: Bool,
  is_retiring: Bool,
  stored: Size,  // How many blocks it last reported.
  room: Room,    // What those leave of its reported capacity, even if some are being deleted.
}

// Whether there's such a node, and it isn't quiet.
pub spec fn is_talking(hosts: [Host], node: NodeId) -> Bool {
  node < hosts.size and not hosts[node].is_quiet
}

// A finished copy on a node that's present.
pub data KnownCopy {
  site: Site,
  is_retiring: Bool,
  as_of: Round,  // The report that listed it was written after this round's orders arrived.
}

pub spec fn are_on_different_nodes(copies: [KnownCopy]) -> Bool {
  copies.all_distinct(held => held.site.node)
}

pub data Block { need: Need, chunks: Positive, copies: List<KnownCopy> }

pub data Picture { hosts: List<Host>, blocks: List<Block> }

// A retiring node's copy can be read, but doesn't go toward what the block needs.
pub fn Block.staying(self) -> List<Site> {
  @copies.filter(held => not held.is_retiring).map(held => held.site)
}

pub fn Block.is_on(self, node: NodeId) -> Bool { @copies.any(held => held.site.node == node) }
