// Builds small pictures for the tests of repairing and trimming.
import ./picture { Block, Host, KnownCopy, Picture }
import ./placement { Need, NodeId, Positive, RackId, Site }

pub fn hosts_in_racks(racks: [RackId], transfer_limit: Positive = 1) -> Picture {
  hosts = racks.map(rack => Host {
    rack,
    transfer_limit,
    is_present: true,
    is_quiet: false,
    is_retiring: false,
    stored: 0,
    room: :unlimited,
  })

  Picture { hosts, blocks: [] }
}

pub fn add_block(
  edit known: Picture,
  on: [NodeId],
  copies: Positive,
  racks: Positive,
  chunks: Positive = 1,
) {
  held = on.map(node => KnownCopy {
    site: Site { node, rack: known.hosts[node].rack },
    is_retiring: known.hosts[node].is_retiring,
    as_of: 1,
  })

  known.blocks.push(Block { need: Need { copies, racks }, chunks, copies: held })
}
